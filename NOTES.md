# Notes

## Open questions
- Should a line that needs a second or more for one screen be playable? Each such screen is a wait of a second, so the game pauses, as the ticket says, and again as soon as it's resumed. At 80 by 24 that's a line under about 4,000 bytes a second.
- Should the game ever give up on a terminal that has answered, and then stops for good but still shows the screen? It can't tell that from a frozen one, so rule 18 wins: the shift pauses again at each Enter, and I have to quit.
- Should a career survive a disk that writes part of its one sector, and then refuses every write? The save can't be undone then, and the file is left damaged, against rule 14. Only a simulated disk has done it. Surviving it would take a second copy in the file, and the game is to keep no backup.

## Rules that must always hold
1. No chair breaks without warning. The joint that breaks has been marked as soft for at least a second by the clock, even in a hurry, and the graph has left its dotted line. Rule 18 says how much of that a terminal may hide.
2. My rating is the highest whole load that the chair held for the full count, no more and no less. The lean may change during the count.
3. A chair breaks only because I overloaded it. Its frame, its flaw and my lean decide that, and nothing changes after it arrives.
4. The ram can't stop dead, except at the ends of its travel, 0 and 300 kg. Anywhere else it takes time to reverse, even when I sell the chair or run out of time.
5. Every chair leaves exactly once, sold for its rating, or else wrecked or abandoned for nothing, whatever rating it had earned.
6. The weak joint is hidden until it softens, and I'm always shown it when the chair leaves.
7. No chair breaks while the gauge reads its limit for that lean, or less. Held at a higher reading, it breaks.
8. In the middle of a shift, once I'm past the opening instructions, no key but Ctrl-C quits without asking me.
9. A shift's number always gives the same chairs, however it's reached.
10. No time passes for a chair while I can't see the whole machine, but for the fifth of a second in rule 18.
11. Leaving a career and coming back never gives me a second go at a chair that I've loaded, and never changes an outcome that I've seen.
12. Each shift of a career is settled with the till exactly once, and the till is never below $0.
13. Every quota can be met.
14. However the program ends, a career's file still opens, and has every outcome that I've been shown.
15. Hurrying earns nothing and costs nothing. The chair's rating, its outcome and its time left are just what they'd be if I had waited.
16. Until I press F, the game runs at its usual speed, on a terminal that keeps up.
17. A save never overwrites contents that this game didn't open or write.
18. A frozen or slow terminal never costs me more than a fifth of a second of a warning, within the README's limit.
19. Waiting for the screen earns nothing and costs nothing.
20. Q never quits with status 0 when my career isn't in its file.

## Other rules
- The ram's load goes up to 300 kg. A chair that could hold more has its limit shown as 300+.
- The ram stops anywhere, and the gauge rounds down. A joint softens and breaks by what the gauge reads, though the frame bends under every gram.
- A load that's rising still earns a rating, which is the lowest load of the last three seconds.
- F works while the load's gauge says "holding", the rating line is counting and there's time left, even if the lean is still on its way. At any other time it does nothing, and isn't remembered.
- A hurry ends when the rating reaches the load, the time runs out, the chair has an outcome or the game pauses. So it does at any order to the ram, even one that changes nothing, such as Space.
- A hurry waits for a warning: it drops to the usual speed for as long as it takes to keep a second's warning in hand. It goes by how soft a joint is and how long it's been marked, and not by whether it will break, since one more key could break it. One such joint can stretch a count to about 1.4 seconds.
- The rating line still says "hurrying" while a hurry waits for a warning, and the hurry picks up again by itself.
- Selling can't be undone, and a chair can still break while the ram reverses. Before there's a rating, Enter only backs off.
- When the time runs out, the ram lifts as it does for a sale. A chair with no rating leaves unsold, rated 0.
- The header marks each chair `$` if it sold, `-` if it left unsold or was abandoned, `x` if it was wrecked and `h` until then.
- The ram leans one notch in a fifth of a second. Each new chair finds it upright and unloaded.
- Sound joints soften and break too, under two or three times the load, so the joint that breaks isn't always the weak one.
- A soft joint firms up again when it's relieved, half as fast as it can soften, and keeps its full strength.
- A chair's limits are for a steady lean. Rocking between leans can earn a few percent more, and on a rare chair about 8%.
- The graph shows only the readings that were taken at the present lean. Joints that soften together add up on it.
- The graph's axes fit the loads since the ram came to its present lean, so an older trace can run off their end.
- A chair can bend out of the picture. A soft joint that goes with it is marked at the nearest edge.
- The picture shows a joint slipping by half a radian at most, though the graph counts all of its give.
- Enter doesn't dismiss a verdict in its first second.
- Enter or P at the question about quitting goes back to play, even if the game was paused before Q. Other keys but Y do nothing there.
- P shows the instructions from the report too. The shift is over by then, so Q there quits at once.
- On the notice of a small terminal, Enter or P takes back the question about quitting, and the shift stays paused. A question that's left up is still there when there's room again.
- The fifth of a second that the game may run past the screen is by the clock, so in a hurry it's up to a second of the chair's time. A wait that's under a second doesn't end a hurry.
- The game waits only for what has changed on the screen, so a terminal can freeze on a verdict without pausing it.
- When I resume, nothing moves until the screen shows the machine. If a wait has lasted a second and is still going on, the game pauses again at once.
- Before it quits or is suspended, the game waits up to a second for the terminal's last answers, so that they don't reach the shell. Keys that I type in that time are dropped.
- Keys that I type while the terminal takes no output are obeyed when it comes back, before the game pauses.
- The notice wraps, and is cut off where it doesn't fit. The question about quitting comes before the sizes.
- Every design comes up once in a shift before any comes up again. The next shift has the next number. Without `--career`, nothing is saved between runs.
- Q on the instructions that a career opens on quits at once, even if its shift is part done. Nothing is lost there, unless the file is.
- The sack leaves the till unchanged, so the report shows the balance that fell short.
- Any load puts a career's chair at stake, even the few grams that the gauge reads as 0 kg. Leaning alone doesn't.
- An abandoned chair's verdict comes first on every return, until it has been shown. It marks no lean among the limits, and its graph is empty.
- If I leave after the last chair's verdict, I come back to the report.
- A shift is settled when its report comes up. From then on, the instructions give the new till and best week too.
- A week can score $0, and that counts as a best week. The best takings include those of a shift that got me sacked.
- A save fails if the career's file has been moved, removed, replaced or changed during play. Writing the same bytes back in place is no change, but a new file at its name is one, even with the same bytes, since it doesn't have the game's lock. What couldn't be saved isn't shown, so a chair whose outcome couldn't be saved is abandoned.
- Q counts a file as gone or changed in those same cases, and if it can't be read. It looks again when I quit, so putting the file back between Q and Y is in time.
- A career's chairs may be practiced with `--seed`, outside the career. That isn't a second go under rule 11.
- No career is started if there's no terminal to play it on.
