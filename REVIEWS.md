# Reviews

## 2027-01-09, at 9d205e6
I played the built program on a pseudo-terminal, by the real clock, and found two bugs. Neither is in hurrying.

### Bugs, worst first
1. **A career that's copied over the open file is overwritten, without a word.**
   - Input: run `--career A --seed 1`, sell the first chair for $40, and quit. Run `--career B --seed 77`, and press Enter. In another terminal, run `cp A B`, as if restoring a backup. Back in the game, press W, and then Q and Y.
   - Right answer: NOTES.md says that a save fails if the file has been replaced during play. So at W the game should end with one line and status 1, and leave B with A's career. That's what it does after `cp A t; mv t B`.
   - What it did: it played on, and exited with 0 and no message. B then opened on shift 77 with takings of $0, and the career that was copied there was gone. It overwrote 512 bytes that weren't a career in the same way.
2. **While the terminal takes no output, the game plays on unseen, and a chair breaks with no warning.**
   - Input: with `--seed 1`, press Enter, and W once the chair has arrived. When the gauge reads 50 kg, stop the terminal's output for three seconds (`tcflow` with TCOOFF, and then TCOON). It's the same if the terminal just stops reading for eight seconds, half a second after W, as one that has hung would.
   - Right answer: the chair is still whole when the screen comes back, or its joint is marked for a second before it breaks. Rule 10 says that no time passes while I can't see the machine, and rule 1 that no chair breaks without warning.
   - What it did: the screen went from "50 kg, pressing" to "WRECKED The front leg gave way at 101 kg". "Creak!" was never sent to the terminal. In a career, the chair counts as wrecked too.

### For the owner to decide
- **Should a failed save cost the chair?** Earn 40 kg in a career, rename its file, and press Enter. The game ends with status 1, and the renamed career comes back with that chair abandoned. NOTES.md says so, but the player did nothing to escape it, and one chair can mean the sack.
- **Should Ctrl-Z pause the game?** No time passes while it's suspended, but `fg` goes straight back to play, and a hurry carries on at five times the speed. After a small terminal, the game waits for the player instead.
- **May a hurry be slower than the ticket's 0.6 seconds?** This is the open question in NOTES.md. With `--seed 1`, hold 80 kg leaning back 3, and press D three times and then F: the count took 1.2 seconds.
- **Is one copy of a career enough?** A damaged file is refused, as README.md says, and there's no earlier save to go back to, so the week and both records are lost.

### What else I tried, and found right
- Hurrying: counts at 40, 70, 80 and 84 kg (0.6 seconds at most), F held down, and sizes up to 500 by 140. A change of lean that wrecked a hurried chair gave 1.05 seconds of warning, nine times in nine.
- Keys and signals: control keys, function keys, Alt-Q and a pasted "qy" in mid-shift, and SIGSTOP, SIGHUP, SIGINT, SIGTERM, SIGQUIT, SIGKILL and a closed terminal. Five careers had 100 seconds each of random keys and sizes, with no panic.
- A whole shift of a career at the highest shift number, with its last chair abandoned, the sack, a return to the report, and N twice.
- Career files that were empty, cut short, doubled, a folder, a pipe or a device, had odd names, or were reached by soft and hard links, with a second game on each link. Others were moved, removed, emptied or added to during play.
- Rocking: I searched thousands of chairs for the best leans, tick by tick. The best plan, 110 kg on a chair whose limit is 100 (shift 7112, chair 5), wrecked it as the ram lifted. I saw no sale gain 10%.
