# Reviews

## 2027-01-08, at ac565de

### Bugs

**1. Ctrl-Z takes the board off the screen, without asking.**
- Input: start `tmp/main` from an interactive shell, type `wwww`, and press Ctrl-Z, as someone who wants to undo a slip might.
- Right answer: the board stays up, and pauses the counters' keys. NOTES.md's rule 9 is "No key switches the board off, except a `y` when it asks whether to", and README.md says that any key that it doesn't list pauses them. The owner had Ctrl-C mended for the same harm.
- What it did: the waiting room's screen showed `[1]+ Stopped` and a shell prompt, which took the staff's next keys. Starting the board again gave an empty queue, and `w` issued a second number 1. With `--save`, it wouldn't start: "another board is using that folder". `fg` does bring the old board back whole, but neither the screen nor README.md says so.

**2. If the save folder is replaced while it's in use, two boards share it and give out the same number.** This is much less likely.
- Input: start `tmp/main --save data`, and type `www`. Run `mv data data.old; cp -a data.old data`, as in putting a copy back. Start a second `tmp/main --save data`. Type `w` in the first board, and `a` in the second.
- Right answer: the second board is refused, or the first says that it has lost its folder. NOTES.md says that a board won't start on a folder that another is using, and rule 6 is that a number is never lost or given to another family.
- What it did: both boards issued number 4 and saved to the same file, with no warning. The file kept the appointment, and lost the walk-in.

### For the owner to decide
Each of these was seen. NOTES.md or a test allows it, but it could hurt a family.

- **Should two very long services count in full?** Only the single longest is capped, but a power cut, or a lunch with the keys forgotten, lengthens one at every busy counter. Take ten document checks of 4 minutes, twelve families still to check, and 90 minutes until closing. When both counters' next checks took 64 minutes, a range of 15-17 min became 15-113, and the door said "APPOINTMENTS ONLY". Without the lost hour, it had a newcomer finishing 23 minutes before closing. Those two times count until ten more checks are done.
- **Should digits that run on from a move be refused, as they are after `c`?** `t` is next to `r`. After `wwwww`, typing `t12` Enter for `r12` Enter leaves "Move counter 1 to which step?" open. A `c2` that's meant to close counter 2 then moves counter 1 to Clerk, and sends number 2 on with its documents unchecked.
- **Should Ctrl-L pause the counters' keys, as README.md says of "any other key"?** It only redraws, so `12` after it frees counters 1 and 2. Alt and a digit also frees that counter, even in a question, since it's read as Esc and the digit.
- **Should a busy counter that's been moved still show its family's step?** Number 1 is at counter 1 for documents, but after `t1c` its tile says only "→ Clerk", and a family could read that as where to go. If it's closed too, "Last family" names neither step. This goes with the open question in NOTES.md.
- **Should the board make its save folder again if that's been removed?** It shows NOT SAVED, but its retries fail, and quitting then ends with an error and no saved day.

### What was tried, and found right
All of it was in the built program, on a terminal. Long days were loaded from files written for the purpose.

- Keys: every other control key, pasted text, a move of a free and of a busy counter, a moved counter calling the family that it had just finished with, and undoing that finish. Undoing a move after a newcomer's call is refused, as NOTES.md says.
- Bookings: check-ins 16 and 15 minutes early and 10 and 11 late, the same reference twice, a second check-in and the undo of its `x`, and an early family's promotion beside a missed number's recall. Seventeen odd or broken lists, and lists behind a link and a pipe.
- Saving: `kill -9` after moves, midnight with a question open, a file that's empty, cut short or doubled, and a second board through a link to the folder. A day's file that links outside the folder is refused.
- The screen: 3 to 9 counters, numbers of two to four digits and nine sizes from 80 by 24 to 240 by 67, with every tile's digits read back. It also survives being shrunk to 1 by 1.
- The options' limits, and several ways to give the time zone.
- Size: with 2,000 numbers, 1,000 of them waiting, and 500 bookings, an issue, a finish, a move and an undo each took under 0.2 s.

Not tried: a change of the clocks, a full disk, and the accuracy of the estimates over whole days.

## 2027-01-08, second review, at 4838f26

The code hasn't changed since the review above, so its bugs and questions still stand.

### Bug

**While the terminal's output is held up, a doubled key sends a family past a step that it was never seen for.**
- Input: type `www`, and wait three seconds. From another shell, hold the board's output with `python3 -c 'import termios as t; t.tcflow(0, t.TCOOFF)' < TTY`, where TTY is the board's terminal. Press `1` twice, 0.2 s apart. Three seconds later, let the output go with `TCOON`. This stands in for Scroll Lock on a Linux console, or a serial screen's flow control, neither of which was at hand.
- Right answer: counter 1 calls number 3, and the second press is refused as "Too quick", as it is when nothing is held up, and during a slow save. SPEC.md says that a number is never sent past an unfinished step. NOTES.md refuses a counter's key within two seconds of its call, and presses less than 0.7 s apart.
- What it did: within 50 ms of the screen's coming back, counter 1 was free and number 3 was at clerk's counter 4, with its documents unchecked. The status line said only "Counter 1 has finished." Presses one or three seconds apart did the same, as when someone tries again because the screen didn't change. README.md's proved "not within two seconds of the call" doesn't prevent it.

### For the owner to decide
Each of these was seen, and could be what was meant.

- **Should `x` free a mistyped reference once that number is registered?** README.md gives `x` as the remedy, but the slip may only come out when the real family arrives. After `a418` Enter for `a417` Enter, and `1`, `3`, `5`, the real 418 is refused as "already checked in, as number 1", and `x1` is refused too: "That family's visit is over." `b1` and then `x1` works, but nothing says so, and it calls number 1 back to signing and records it as gone home unfinished.
- **Should a `w` that's held down issue just one number?** Held for a second and a half, it issued 31, and with two hours until closing, the door of an empty room said "APPOINTMENTS ONLY". They can't be undone, so each needs its own `x`.
- **Should a command's letter be ignored, without a word, in another's question?** With 13 numbers issued, `h1`, a forgotten Enter, and `r2` Enter holds number 12. `xh3` Enter, where the `h` was meant to correct the `x`, sends number 3 home. The door's `w` during someone else's `h` or `c` issues nothing.
- **Should an appointment that never answers use up the overtakes?** With one document counter, walk-ins 1 to 5 and appointment 6, number 6 was called, missed, recalled and sent home. That spent both overtakes of those still waiting, so appointment 7 waited behind 4 and 5, though no appointment had been served.
- **Should a recall leave the status line alone, as a promotion does?** "Number 5 is issued (walk-in). It's late for its booking at 08:58." gave way to "Missed numbers are back in line." in under a second. Nothing else tells the attendant that the family was late.

### What was tried, and found right
It was in the built program on a terminal, except where it says otherwise.

- Queues and ranges, against a separate model, from days written to files, with overtaking limits of 0 to 3. The queues matched on all 810 screens. With fixed service times and moved counters, all 2,139 ranges held the true wait.
- Accuracy over 30 whole days with random times, and no holds, misses or bookings: 84% of ranges were right, and 76% when counters were moved to the busiest step through the day. Under 1% were overrun by more than ten minutes.
- Older days: random keys were typed into builds of fa989db, e2e0689, 3013693 and 23dfc97. All twelve days opened with the same counters and queues.
- The clocks going forward and back while the board ran, with bookings in the skipped and the repeated hour. In a simulation with `--save`, the clock was also set an hour and a day wrong, and then put right.
- Saving: a write that fails partway, by a limit on file size, keeps the old file, shows NOT SAVED and recovers. The day survives its terminal being closed during a question. Eighteen odd `--save` paths, including links, were each used or plainly refused.
- Keys: Esc followed at once by `X`, `P`, `O` or `[`, the keypad, a console's function keys, and letters and digits that aren't ASCII. Eight settings of TERM, the locale and NO_COLOR.
- Memory stayed under 4 MB through 400 holds and undos.

Not tried: a real console, and a disk that's really full.
