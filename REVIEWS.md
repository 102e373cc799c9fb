# Reviews

## 2027-01-09, at 9d205e6
I played the built program on a pseudo-terminal, by the real clock, and found two bugs. Neither is in hurrying.

### Bugs, worst first
1. **A career that's copied over the open file is overwritten, without a word.**
   - Input: run `--career A --seed 1`, sell the first chair for $40, and quit. Run `--career B --seed 77`, and press Enter. In another terminal, run `cp A B`, as if restoring a backup. Back in the game, press W, and then Q and Y.
   - Right answer: NOTES.md says that a save fails if the file has been replaced during play. So at W the game should end with one line and status 1, and leave B with A's career. That's what it does after `cp A t; mv t B`.
   - What it did: it played on, and exited with 0 and no message. B then opened on shift 77 with takings of $0, and the career that was copied there was gone. It overwrote 512 bytes that weren't a career in the same way.
2. **While the terminal takes no output, the game plays on unseen, and a chair breaks with no warning.**
   - Input: with `--seed 1`, press Enter, and W once the chair has arrived. When the gauge reads 50 kg, stop the terminal's output for three seconds (`tcflow` with TCOOFF, and then TCOON). It's the same if the terminal just stops reading for eight seconds, half a second after W, as one that has hung would.
   - Right answer: the chair is still whole when the screen comes back, or its joint is marked for a second before it breaks. Rule 10 says that no time passes while I can't see the machine, and rule 1 that no chair breaks without warning.
   - What it did: the screen went from "50 kg, pressing" to "WRECKED The front leg gave way at 101 kg". "Creak!" was never sent to the terminal. In a career, the chair counts as wrecked too.

### For the owner to decide
- **Should a failed save cost the chair?** Earn 40 kg in a career, rename its file, and press Enter. The game ends with status 1, and the renamed career comes back with that chair abandoned. NOTES.md says so, but the player did nothing to escape it, and one chair can mean the sack.
- **Should Ctrl-Z pause the game?** No time passes while it's suspended, but `fg` goes straight back to play, and a hurry carries on at five times the speed. After a small terminal, the game waits for the player instead.
- **May a hurry be slower than the ticket's 0.6 seconds?** This is the open question in NOTES.md. With `--seed 1`, hold 80 kg leaning back 3, and press D three times and then F: the count took 1.2 seconds.
- **Is one copy of a career enough?** A damaged file is refused, as README.md says, and there's no earlier save to go back to, so the week and both records are lost.

### What else I tried, and found right
- Hurrying: counts at 40, 70, 80 and 84 kg (0.6 seconds at most), F held down, and sizes up to 500 by 140. A change of lean that wrecked a hurried chair gave 1.05 seconds of warning, nine times in nine.
- Keys and signals: control keys, function keys, Alt-Q and a pasted "qy" in mid-shift, and SIGSTOP, SIGHUP, SIGINT, SIGTERM, SIGQUIT, SIGKILL and a closed terminal. Five careers had 100 seconds each of random keys and sizes, with no panic.
- A whole shift of a career at the highest shift number, with its last chair abandoned, the sack, a return to the report, and N twice.
- Career files that were empty, cut short, doubled, a folder, a pipe or a device, had odd names, or were reached by soft and hard links, with a second game on each link. Others were moved, removed, emptied or added to during play.
- Rocking: I searched thousands of chairs for the best leans, tick by tick. The best plan, 110 kg on a chair whose limit is 100 (shift 7112, chair 5), wrecked it as the ram lifted. I saw no sale gain 10%.

## 2027-01-09, at eb52525
I looked where the review above didn't. The code hasn't changed since, so its bugs and questions stand. I found no new kind of bug, but one more way to meet its second one.

### Bug
1. **On a slow line, the warning comes too late to use.** This is like bug 2 above, but the terminal never stops reading, so check a cure for that one against this too.
   - Input: run `--seed 1` at 80 by 24, on a pseudo-terminal that's read steadily at 11,520 bytes a second, as a line of 115,200 baud would be. Press Enter, W 1.5 seconds later, and S the moment that "Creak!" shows.
   - Right answer: the chair survives, as it does with the same keys at 32,000 bytes a second, or else the game waits for the screen. Rule 1 gives a second's warning by the clock.
   - What it did, three times in three: "Creak!" showed at 61 kg, but 1.75 seconds late, and "WRECKED" came 0.6 seconds after it. The leg gave way at 101 kg, just as if S had never been pressed. The game sends about 22,000 bytes a second while the ram is pressing, and nothing says that the screen is behind.

### For the owner to decide
- **Should Ctrl-Z pause the game where it can't suspend it?** Start the game with no shell over it, as `tmux new-session 'exec tmp/main --seed 1'` does, and press Enter, W and Ctrl-Z. The screen goes blank, as if the game were suspended. A second later it comes back by itself, still pressing, and wrecks the chair of a player who has walked away. This adds to the question about `fg` above.
- **May a career's chairs be looked up first?** The instructions give the shift's number, and `--seed` with that number and no `--career` has the same chairs. Its verdicts give every limit, at no cost to the career. Rules 9 and 11 allow it, but it's in effect a second go at any chair.
- **Should quitting check that the career is still there?** Remove its file during play, before loading a chair, and press Q: the question says "Nothing will be lost". Y exits with 0 and no message, and there's no career to come back to. Only a save notices that the file has gone.

### What else I tried, and found right
- Twelve whole shifts of two careers in the built program, by the real clock, with every count hurried, and each quota and till checked against my own sums. They had a finished week, shortfalls paid from the till, and the sack on a Monday and on a Friday. I killed the game and came back in the middle of the shifts and on every report.
- Job control under bash: shrinking the terminal while the game was suspended, `bg`, `kill %1`, Ctrl-Z inside a script, and a closed terminal with SIGHUP ignored.
- The clock, with and without a key held down, at sizes up to 480 by 135, 80 by 200 and 1000 by 24. At 960 by 270, a held key slowed it by 8%.
- Starting: odd and repeated options, a dumb or missing TERM, closed and piped streams, and the game piped into itself. Career files with a name of 255 bytes or one that isn't UTF-8, behind a dangling or looping link, or under a file size limit that fails the save. Of four games that raced to create one file, just one ran, 15 times in 15.
- 2,000 chairs played with random keys in a `Session`, reading every frame. Nothing panicked, no text was cut off, and every verdict marked the weak joint. All 1,481 wrecks came after 21 frames or more of "Creak!" and a `!`.
- Rocking between two neighboring leans, in nine rhythms: none of 160,000 chairs sold for 10% over its limit. Of the first 24,000, four sold for 6 or 7% over.

Not tried: a file that the player has no permission to read or write, and a real power cut.
