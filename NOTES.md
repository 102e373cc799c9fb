# Notes

## Open questions
- Should rule 14's exception also cover a game that's killed after the disk has written part of a save, and before it has undone that? The career is left damaged then too, though the disk never refused the undo. Only a simulated disk has done it, and surviving it would take a second copy in the file. No test allows for it, so a long search with `--for` can fail on it. To see it, pass `replay: "cut_short(file_write, 1), crash(Disk.write_at, 2)"` to `simulate` in visits.tests' "whatever fails during a save".

## Rules that must always hold
1. No chair breaks without warning. The joint that breaks has been marked as soft for at least a second by the clock, even in a hurry, and the graph has left its dotted line.
2. My rating is the highest whole load that the chair held for the full count, no more and no less. The lean may change during the count.
3. A chair breaks only because I overloaded it. Its frame, its flaw and my lean decide that, and nothing changes after it arrives.
4. The ram can't stop dead, except at the ends of its travel, 0 and 300 kg. Anywhere else it takes time to reverse, even when I sell the chair or run out of time.
5. Every chair leaves exactly once, sold for its rating, or else wrecked or abandoned for nothing, whatever rating it had earned.
6. The weak joint is hidden until it softens, and I'm always shown it when the chair leaves.
7. No chair breaks while the gauge reads its limit for that lean, or less. Held at a higher reading, it breaks.
8. In the middle of a shift, once I'm past the opening instructions, no key but Ctrl-C quits without asking me.
9. A shift's number always gives the same chairs, however it's reached.
10. No time passes for a chair while I can't see the whole machine, except that a frozen or slow terminal may hide a fifth of a second, even of a warning. That's by the clock, so in a hurry it's up to a second of the chair's time. Only a terminal that has never answered may hide more, as README.md's limits say. Waiting for the screen earns nothing and costs nothing.
11. Leaving a career and coming back never gives me a second go at a chair that I've loaded, and never changes an outcome that I've seen. Practicing its chairs with `--seed`, outside the career, isn't a second go.
12. Each shift of a career is settled with the till exactly once, and the till is never below $0.
13. Every quota can be met.
14. However the program ends, a career's file still opens, and has every outcome that I've been shown. The one exception is a disk that writes part of a save and then refuses to undo it, which leaves the career damaged.
15. Only F speeds the game up, and hurrying earns nothing and costs nothing. The chair's rating, its outcome and its time left are just what they'd be if I had waited.
16. A save never overwrites contents that this game didn't open or write.
17. Q never quits with status 0 when my career isn't in its file.

## Other rules
Chairs and the ram:
- A chair that could hold more than the ram's 300 kg has its limit shown as 300+.
- The ram stops anywhere, and the gauge rounds down. A joint softens and breaks by what the gauge reads, though the frame bends under every gram.
- A load that's rising still earns a rating, which is the lowest load of the last three seconds.
- Selling can't be undone, and a chair can still break while the ram reverses. Before there's a rating, Enter only backs off.
- When the time runs out, the ram lifts as it does for a sale. A chair with no rating leaves unsold, rated 0.
- The ram leans one notch in a fifth of a second. Each new chair finds it upright and unloaded.
- Sound joints soften and break too, under two or three times the load, so the joint that breaks isn't always the weak one.
- A soft joint firms up again when it's relieved, half as fast as it can soften, and keeps its full strength.
- A chair's limits are for a steady lean. Rocking between leans can earn a few percent more, and on a rare chair about 8%.
- Every design comes up once in a shift before any comes up again. The next shift has the next number.

The hurry:
- F works while the load's gauge says "holding", the rating line is counting and there's time left, even if the lean is still on its way. At any other time it does nothing, and isn't remembered. Even an order that changes nothing, such as Space, ends a hurry, but a wait for the screen that's under a second doesn't.
- While a hurry slows down for a warning, the rating line still says "hurrying", and the hurry picks up again by itself. It goes by how soft a joint is and how long it's been marked, and not by whether it will break, since one more key could break it. One such joint can stretch a count to about 1.4 seconds.

The screen:
- The header marks each chair `$` if it sold, `-` if it left unsold or was abandoned, `x` if it was wrecked and `h` until then.
- The graph shows only the readings that were taken at the present lean, and joints that soften together add up on it. Its axes fit the loads since the ram came to that lean, so an older trace can run off their end.
- A chair can bend out of the picture. A soft joint that goes with it is marked at the nearest edge.
- The picture shows a joint slipping by half a radian at most, though the graph counts all of its give.
- Enter doesn't dismiss a verdict in its first second.
- Enter or P at the question about quitting goes back to play, even if the game was paused before Q. Other keys but Y do nothing there.
- P shows the instructions from the report too. Q quits at once from those, and from the instructions that a career opens on, even if its shift is part done.
- On the notice of a small terminal, Enter or P takes back the question about quitting, and the shift stays paused. A question that's left up is still there when there's room again.
- The notice wraps, and is cut off where it doesn't fit. The question about quitting comes before the sizes.

A frozen or slow terminal:
- The game waits only for what has changed on the screen, so a terminal can freeze on a verdict without pausing it.
- When I resume, nothing moves until the screen shows the machine. If a wait has lasted a second and is still going on, the game pauses again at once.
- Before it quits or is suspended, the game waits up to a second for the terminal's last answers, so that they don't reach the shell. Keys that I type in that time are dropped.
- Keys that I type while the terminal takes no output are obeyed when it comes back, before the game pauses.

Careers:
- No career is started if there's no terminal to play it on.
- Any load puts a career's chair at stake, even the few grams that the gauge reads as 0 kg. Leaning alone doesn't.
- An abandoned chair's verdict comes first on every return, until it has been shown. It marks no lean among the limits, and its graph is empty.
- A shift is settled when its report comes up. From then on, the instructions give the new till and best week too. After the sack, the till that's shown is the balance that fell short.
- A week can score $0, and that counts as a best week. The best takings include those of a shift that got me sacked.
- A save fails, and Q calls the file "gone or changed", if it has been moved, removed, replaced or written over during play, or can't be read. Writing the same bytes back in place is no change, but a new file at its name is one, even with the same bytes, since it doesn't have the game's lock. The game looks again when I quit, so putting the file back between Q and Y is in time.
- What couldn't be saved isn't shown, so a chair whose outcome couldn't be saved is abandoned.
