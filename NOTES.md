# Notes

## Open questions
None.

## Rules that must always hold
1. My number is never called to two counters at once.
2. I'm never sent past a step that I haven't finished. If I'm sent back, I finish that step and every later one again before I'm registered, unless the `b` is undone.
3. If I step out, miss a call or am sent back, I keep the seniority that I had.
4. As a walk-in, even an early or a late one, I'm overtaken by appointments no more than the set number of times in my whole visit.
5. I'm never left waiting while an open counter for my step is free.
6. My number is never lost, or given to another family that day.
7. Sending another family back never changes my step, or takes me from a counter.
8. An undo moves me forward only if it undoes a `b` that named me, and only by the step that the `b` took away.
9. No key takes the board off the screen, except a `y` when it asks whether to quit.
10. A booking never gives priority to two numbers at once, never earlier than 15 minutes before its time, and never to a family that checked in late.
11. A booking that hasn't been checked in never changes who's called, or when.
12. An undo never takes back my check-in, or my becoming an appointment. Once my booking has been checked in again for another number, I'm a walk-in for good.
13. Within a day, a counter's step changes only because it was moved, or its move was undone.
14. A counter that's been moved calls no new family for its old step, unless it's moved back or the move is undone.
15. A counter's key that's typed while the screen is held up never finishes a call that hasn't been shown yet. README.md says which hold-ups can't be noticed.
16. Two boards on one folder never give out the same number without a warning, or erase a family that the other has saved.

## Other rules
- Without a list of bookings, the door attendant decides who has an appointment. With or without one, seniority starts when a family gets its number.
- A list's times have exactly the form `09:30`. A heading, a field in quotes and a row of bare commas are bad lines, and only the first bad line is reported. Seven digits are never a reference, even if the first is a zero.
- With a list that has nothing for today, `a` still asks for a reference, and the line about bookings still shows.
- A reference shows while it's being typed, and nowhere else on the screen.
- A booked time that a change of the clocks repeats or skips is taken as the later choice, like the closing time.
- A booking that's checked in again is early, on time or late by the time of that second check-in, and by the current list. Until then, the number that went home keeps it, and has its standing back if it returns.
- Undoing the `x` after that second check-in can put the old number back at the counter that had called it, as a walk-in.
- An early family becomes an appointment without a word in the status line, and stays one if the clock is then set back. While it sits out a missed call, it's marked "missed" in place of "early".
- A family isn't overtaken while it's away, and it keeps the count that it had.
- An appointment's call counts as an overtake even if it never answers, and so does each recall.
- A recall replaces whatever the status line said.
- A family that returns or is sent back doesn't displace one that has already been called.
- A family that's sent back keeps its kind and its count of overtakes, and its missed calls are forgotten. Unless its place is held, it's in line at once, even if it had just missed a call.
- A service that `b` breaks off isn't timed, and the times that were already recorded stay.
- The family at a counter that's moved stays there. To put it back in line instead, hold its place with `h`, and then press `r`. Meanwhile the tile doesn't name that family's own step.
- A service that a counter finishes after it was moved is timed, and estimated, as the step that the family was called for.
- A moved counter can call the family that it has just finished with, for its next step. That's a new call.
- Undoing a finish can bring a family back to a moved counter, for the old step that it was called for.
- While a question is open, the digits answer it and free no counter. It stays open after a wrong number.
- A command's letter that's typed in another's question is ignored without a word, unless it answers that question.
- A `w` that's held down issues a number each time that it repeats.
- Digits straight after `w`, or after `a` with no list, free counters, so `w12` typed for `h12` frees counters 1 and 2. `b` is the remedy.
- Capital letters work as small ones do.
- A key that does nothing may be a mistyped command, so the digits after it free no counter until Enter or Esc is pressed, or another question has been closed. The letters still work.
- A counter's key is refused within two seconds of its call's reaching the screen, and while the key is held down, whatever else is typed. Presses less than 0.7 s apart count as holding it. Time that's spent saving, or waiting for the terminal, is left out of both. They go by the wall clock, so a press can get through just as that's corrected.
- So are digits that run on from the answer to `c`, or from the letter that moves a counter, less than 0.7 s apart, and those that are typed while a change takes that long to save.
- An undo is refused if it would take a family from a counter that the undone action left alone. That can only happen once a newcomer or a recalled number has been called since.
- A call that an undo makes or brings back is a new call: it's yellow, and its counter's key is refused for two seconds. Its length isn't known, so it's left out of the recent service times. While it lasts, the estimates date it as if the wrong key had never been pressed.
- The door's warning is advice. A number can still be issued, and counters keep calling after closing time.
- A range is the time until the number's next call. Its ends use the means of the quicker and the slower half of each step's last ten services, and the door's warning uses the mean of all ten. Once breaks have been counted as README.md says, the longest counts as no more than three times the second longest.
- The day starts with guesses of 2 to 6 minutes for documents, 5 to 11 for a clerk and 2 to 4 for signing.
- Estimates suppose that nobody arrives but the bookings to come, that held places stay held, that closed counters stay closed and that no more counters are moved. A number whose step has no open counter shows "paused".
- The ranges and the door's warning must stay at least as accurate as the tables in README.md require. Days with bookings have their own limits.
- The day changes with the local date, and starts empty, at number 1, so held places end with it. A key that's pressed as it changes is dropped, since it was meant for the old board.
- Whatever the options now say, a resumed day has its counters as they were left, and the overtaking limit that it began with. A new closing time applies at once.
- If a save fails, the board carries on, shows NOT SAVED and keeps trying. If it still fails at quitting or at midnight, the program ends with an error. A save folder that's been removed isn't made again until the next start.
- A day's file that's been changed from outside, or can no longer be read, counts as a failed save, even if the board has nothing new to save.
- The board won't start on a damaged file for today. It never removes an old day's file.
