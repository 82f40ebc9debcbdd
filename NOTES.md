# Notes

## Rules that must always hold

**Numbers and calls**
- My number is never called to two counters at once.
- My number is never lost, or given to another family that day.
- I'm never left waiting while an open counter for my step is free.

**Steps**
- I'm never sent past a step that I haven't finished. So a counter's key that's typed while the screen is held up never finishes a call that hasn't been shown yet. README.md says which hold-ups can't be noticed.
- If I'm sent back, I finish that step and every later one again before I'm registered, and no other family changes step or is taken from a counter. Undoing that `b` gives me back just the step that it took away, and no other undo moves me forward.

**Seniority**
- If I step out, miss a call or am sent back, I keep the seniority that I had.
- As a walk-in, even an early or a late one, I'm overtaken by appointments no more than the set number of times in my whole visit.

**Bookings**
- A booking never gives priority to two numbers at once, never earlier than 15 minutes before its time, and never to a family that checked in late. Until it's checked in, it never changes who's called, or when.
- An undo never takes back my check-in, or my becoming an appointment. Once my booking has been checked in again for another number, I'm a walk-in for good.

**Counters**
- Within a day, a counter's step changes only because it was moved, or its move was undone, and it calls new families only for the step that it then has.

**The board**
- No key takes the board off the screen, except a `y` when it asks whether to quit.
- Two boards on one folder never give out the same number without a warning, or erase a family that the other has saved.

## Other rules

**The queue**
- Without a list of bookings, the door attendant decides who has an appointment. With or without one, seniority starts when a family gets its number.
- A family that's away keeps its count of overtakes. An appointment's call counts as one even if it never answers, and so does each recall.
- A family that returns or is sent back doesn't displace one that has already been called.
- A family that's sent back has its missed calls forgotten. Unless its place is held, it's in line at once, even if it had just missed a call.
- A recall replaces whatever the status line said.

**Bookings**
- A list's times have exactly the form `09:30`. A heading, a field in quotes and a row of bare commas are bad lines, and only the first bad line is reported. Seven digits are never a reference, even if the first is a zero.
- With a list that has nothing for today, `a` still asks for a reference, and the line about bookings still shows.
- A reference shows while it's being typed, and nowhere else on the screen.
- A booked time that a change of the clocks repeats or skips is taken as the later choice, like the closing time.
- A number that has gone home keeps its booking, and has its standing back if it returns, until the booking is checked in again. That second check-in is early, on time or late by its own time, and by the current list. Undoing the `x` after it can put the old number back at the counter that had called it, as a walk-in.
- An early family becomes an appointment without a word in the status line, and stays one if the clock is then set back. While it sits out a missed call, it's marked "missed" in place of "early".

**Moved counters**
- The service that a counter has in hand when it's moved is timed, and estimated, as the step that the family was called for, though the tile no longer names that step. Undoing its finish can bring the family back there, for that old step. To put the family back in line instead of finishing, hold its place with `h`, and then press `r`.
- A moved counter can call the family that it has just finished with, for its next step. That's a new call.

**Keys and questions**
- While a question is open, the digits answer it and free no counter, and a letter that doesn't answer it is ignored without a word. It stays open after a wrong number.
- While a mistyped key has the counters' keys paused, the letters still work, and closing a question that one of them opens also ends the pause.
- A `w` that's held down issues a number each time that it repeats.
- Digits straight after `w`, or after `a` with no list, free counters, so `w12` typed for `h12` frees counters 1 and 2. `b` is the remedy.
- Besides its call's first two seconds, a counter's key is refused while it's held down, whatever else is typed. So are digits that run on from the answer to `c` or from the letter that moves a counter. Presses less than 0.7 s apart count as holding or running on, and digits are refused too if they're typed while a change takes that long to save. Time that's spent saving, or waiting for the terminal, is left out of those gaps and of the two seconds. All of them go by the wall clock, so a press can get through just as that's corrected.

**Undo**
- An undo that would take a family from a counter that the action left alone is refused. That can only happen once a newcomer or a recalled number has been called since.
- A call that an undo makes or brings back is a new call, so it's yellow. While it lasts, the estimates date it as if the wrong key had never been pressed.

**Estimates**
- The door's warning is advice. A number can still be issued, and counters keep calling after closing time.
- The ends of a range use the means of the quicker and the slower half of each step's last ten services, and the door's warning uses the mean of all ten. Once breaks have been counted as README.md says, the longest counts as no more than three times the second longest.
- The day starts with guesses of 2 to 6 minutes for documents, 5 to 11 for a clerk and 2 to 4 for signing.
- A service isn't timed if `b` breaks it off, or if an undo made its call or brought it back. A `b` leaves the times that were already recorded.
- Estimates suppose that nobody arrives but the bookings to come, that held places stay held, that closed counters stay closed and that no more counters are moved. A number whose step has no open counter shows "paused".

**Days and saving**
- The day changes with the local date, and starts empty, at number 1, so held places end with it. A key that's pressed as it changes is dropped, since it was meant for the old board.
- Whatever the options now say, a resumed day has its counters as they were left, and the overtaking limit that it began with. A new closing time applies at once.
- A save that fails is tried again and again. If it still fails at quitting or at midnight, the program ends with an error. A save folder that's been removed isn't made again until the next start.
- A day's file that's been changed from outside, or can no longer be read, counts as a failed save, even if the board has nothing new to save.
- The board won't start on a damaged file for today. It never removes an old day's file.
