# Registry Now Serving Board

A waiting room display for a birth registry. It issues numbers and calls each family through a document check, a clerk and a signing officer. It shows every waiting number a range for its next call, and warns the door attendant when a newcomer probably won't finish by closing time.

## Running it

    stet build
    tmp/main --save data --bookings bookings.csv
    tmp/main --documents 2 --clerks 3 --officers 1 --overtakes 1 --closes 17:30

By default there are two document checks, two clerks and one officer, a walk-in can be overtaken twice, and the office closes at 16:00 local time. Each day starts with the counters numbered in the order of the steps, up to nine. With `--save`, a restart carries on with the same day. Without it, the queue ends with the program.

A second board won't start on a save folder that's in use. It can if that folder has been replaced meanwhile, so a board only writes over what it has read or written itself. Once the other has saved, it shows NOT SAVED, and why, with its next change or in about two seconds, and carries on as after any failed save. A lone board goes on saving in an exact copy of its folder, or in an empty one. An older copy looks like another board's work, so to have the board save again, move that day's file away.

Use a terminal of 80 by 24 or more. The digits grow with the screen, a new call is yellow, and long queues turn their own pages.

| Key | What it does |
|-|-|
| `w`, `a` | Issues the next number to a walk-in, or to an appointment. With a list of bookings, `a` first asks for the reference, and Enter issues the number. |
| `1` to `9` | That counter has finished with its family, and calls the next. A counter that's already free calls by itself. |
| `m`, number, Enter | That number didn't answer. It's back in line after two minutes. If it misses two recalls as well, its place is held. |
| `h`, number, Enter | Holds the place of a family that's fetching a paper, whether it's waiting or at a counter. |
| `x`, number, Enter | Takes a family that has gone home off the screen. |
| `r`, number, Enter | That family has returned, after any of those three. |
| `b`, number, Enter | Sends that family back to the last step that it finished, even once it's registered, and can be repeated. It keeps its seniority, and a held place stays held. It's refused for a family that has gone home. |
| `c`, counter | Closes a counter once its family is done, or opens it again. |
| `t`, counter, then `d`, `c` or `s` | Moves a counter to documents, clerk or signing, until it's moved again or the day ends. It stays open or closed. If it has a family, it finishes that family's step first, and until then an open counter's tile shows the new step after an arrow, as in "→ Clerk". |
| `u`, then `y` | Undoes the latest action, and can be repeated. It never takes back an issued number, a check-in or an early family's becoming an appointment, and never takes a family from a counter that had no part in that action. |
| Esc | Cancels a question. |
| Ctrl-L | Only redraws the screen. It doesn't pause the counters' keys. |
| `q` or Ctrl-C, then `y` | Quits. Ctrl-C replaces any open question. A signal from outside stops the board without asking. |

Capitals work too. Alt with a key counts as Esc and then that key, so Alt and a digit frees that counter, even in a question. Any other key, even Ctrl-Z, may be a mistyped command, so it pauses the counters' keys until Enter or Esc. If a question is open, it stays open.

A counter's key is refused as "Too quick" until its call has been on the screen for two seconds. So if the terminal's output is held up, as by flow control, a key that's typed meanwhile can only finish a call that was already showing. The board notices a hold-up when the terminal stops taking its output. It can't notice one further on, where a buffer goes on taking it, as in ssh, tmux, a frozen terminal window or a serial driver with room to spare. A call then counts as shown once it's been sent. After a restart, the calls from before it count as shown too.

The estimates come from each step's last ten service times. Keys that are forgotten over lunch don't spoil them: a time that's over 30 minutes, and also over three times the middle one, counts as that middle one. Of two middle times, that's the shorter. A shorter break still counts, and so does one that lengthens most of the recent times.

## Bookings

`--bookings FILE` is read once, at the start. Each line has a date, a local time and a reference of one to six digits, whose leading zeros don't matter:

    2027-03-01,09:30,417

Lines can be in any order, and each day uses its own. Blank lines, spaces around fields, Windows line ends and a byte order mark are fine. An unreadable file, a bad line or a reference that's repeated on one date stops the start with status 1, and the message names the line.

| A family that checks in, by the clock's whole minutes | Is |
|-|-|
| More than 15 minutes before its booking | A walk-in that's marked "early". It becomes an appointment by itself 15 minutes before its booking. |
| From 15 minutes before to 10 after | An appointment. |
| Later | A walk-in for its whole visit. |

A reference is refused if it isn't booked today, or is checked in already. If the wrong one was typed, send that number home with `x`, and the booking can be checked in again. The old number is then a walk-in for good. If that number is already registered, `b` and then `x` frees the reference.

A line above the door's shows how many bookings are to come, the earliest of their times, and how many are no-shows. A booking that has never been checked in becomes a no-show once it would be late. The estimates suppose that each one to come arrives at its booked time, or now if that's past, but no counter is kept free for it.

Check-ins are saved with the day. After a restart with an edited list, or with none, the numbers that were issued keep their booked times and standing, and their references stay used.

## What's proved

These rules are about one board's record of one day. That the screen shows that record, and that a command acts on the number or the counter that was typed, are only tested.

**The queue,** for every layout of counters and every action but an undo, which has its own rules below. The claims are in src/board.stet, and their terms are in src/rules.stet.

- A number is never at two counters at once.
- A family is only called for its next step. It moves on by one step when its counter finishes with it, goes back by one when it's sent back, and changes step at no other time.
- Nobody is called ahead of a lower number that's waiting for the same step, except an appointment ahead of a walk-in. A returning family keeps its number and its step, and so its seniority.
- A family that's sent back keeps its number, its kind and its count of overtakes. Every other family keeps its step, and its counter if it's at one.
- A family that's sent back isn't registered until it has finished that step and every later one again, unless the `b` is undone. This claim is in src/day.stet.
- Later appointments are called ahead of a waiting walk-in no more than the set number of times in its whole visit. Each later appointment that's called while it waits in line for the same step counts as one overtake, and nothing else does. Counters that call at the same moment do so in the order of their numbers.
- A walk-in is called while an appointment waits for that step only if some walk-in ahead of the appointment has reached that limit.
- Nobody waits in line while an open counter for their step is free.
- A closed counter calls no new number, and a counter opens or closes just when it's asked to.
- No number is dropped or given out twice, and a family only leaves the line by being called or by an action that names it.
- A number can always be issued, a busy counter can always finish, and a family that's away can always return. One that has finished a step can always be sent back, unless it has gone home. A refused action changes nothing.

**Bookings.** The claims are in src/board.stet, src/app.stet and src/keys.stet, and their terms are in src/rules/bookings.stet. They take the booked time and the clock on trust. Finding a reference's time in the list is only tested.

- A check-in issues an appointment just when it's on time.
- A booking never has two numbers at once. It never makes one an appointment more than 15 minutes before its time, or if that number checked in late.
- No key takes a family's booking or its priority, unless it has gone home. A number that has lost its booking stays a walk-in.
- From 15 minutes before its booking, an early family is made an appointment when the board starts, at each tick of its clock, and before any action but an undo calls anyone. That changes nothing else about it, any other family or any counter.
- The queue's rules, such as the limit on overtakes, cover early and late families as they do other walk-ins.

**Moving a counter.** The claims are in src/board.stet, src/day.stet, src/app.stet and src/keys.stet. The queue's rules hold however the counters are moved.

- A move is refused just when the counter doesn't exist, or already has that step. It doesn't open or close the counter, or take a family from it.
- Within a day, a counter's step changes only by `d`, `c` or `s` in the question about that counter, or by the `y` that undoes its move. Time passing changes none. That each letter picks the right step is only tested.
- A counter has the step of its latest move that hasn't been undone. The only family that it can have for an old step is the one that it had when it was moved.
- A digit that's typed while the board asks which counter to move, or to which step, frees no counter and changes nothing else in the day. The board goes on asking.

**Undo,** in src/day.stet.

- An undo leaves the day as if the staff's latest action had never happened, passing over issued numbers and check-ins. The rules above hold for that corrected day, so an overtake that's undone no longer counts.
- It keeps every issued number, its kind and its check-in, and moves nobody on to a later step, except that undoing a `b` may move that one family on by one.
- A call that it makes or brings back is announced afresh, so that counter's key can't finish it for two seconds.
- Any action but issuing a number or checking one in can be undone if nothing has happened since. A refused undo changes nothing.

That an undo takes no family from a counter that the action left alone is checked on every undo, and tested over random days.

**The keys,** in src/keys.stet. The proof starts once the terminal's input has been turned into a key, and takes the clock on trust. It doesn't cover Ctrl-L, which never gets that far.

- Only the key of its own counter moves a family on, by no more than one step, and only with no question open, not within two seconds of the call, and not until the call is recorded as shown for two seconds. The one exception is the `y` that undoes a `b` for that family. That this record matches what the terminal has taken is only tested.
- Time passing moves nobody on. After each tick of the clock, no number that was missed two minutes ago or more is still sitting out.
- Any letter but `w` and `a` that's typed with no question open opens a question or pauses the counters' keys. After a question about a number or a reference, or a pause, no digit frees a counter until Enter or Esc is pressed, or another question has been closed.
- Ctrl-C always opens the question about quitting, and changes nothing in the queue. It's tested, but not proved, that no key but that question's `y` takes the board off the screen.

**Saving,** in src/storage.stet. If loading reads the bytes that saving wrote, it gives exactly the same day: the queue, the counters, the service times and what can be undone. A save only replaces a file that it found missing, or holding what this board had loaded or tried to save. The proof stops at the disk. Opening a day that an older build saved, keeping a second board out of the folder, two boards that save at the same moment, and the NOT SAVED warning are only tested.

None of the proofs rules out a panic. That the events left after an undo can all be played again is checked at run time, and tested.

## What's only tested

- That a missed number sits out the whole two minutes, and is held only after two recalls. The queue is compared with a plain model over random days, for all 84 layouts that the options allow.
- That a `b` forgets missed calls and leaves the service times alone, and that undoing it gives the step back.
- That a service that ends after its counter was moved is timed as the family's own step, and that the tile, the ranges and the door's warning follow a move. The simulated offices below move no counters.
- Reading the list, picking out each day's bookings, refusing a reference that isn't among them, and counting those to come. The built program is run with a year of 100 bookings a day.
- That a booking that hasn't been checked in changes no call. The queue is never given the list, and boards with different lists are compared as the same random keys are typed into both.
- The options and the screen, that each key does its job, and that capitals and special keys are recognized. So is the refusal of a counter's key that's held down, runs on from `c` or a move, or is delayed by a slow save or a screen that's held up.
- That each change is saved in the right day's file before it's drawn, and the start of a new day. The tests include power cuts and a full disk.
- That long breaks are left out of the service times.
- The ranges and the door's warning, in simulated registries. In a busy room with no new arrivals, at least 80% of the ranges shown turn out right.

Four offices are also played for ten whole days each, with arrivals, appointments, held places and missed calls, but no list of bookings. The estimates lean toward being too hopeful there, since they don't foresee appointments or families that step out or return.

| Over whole days | Measured | The test requires |
|-|-|-|
| Ranges that turn out right | 63% to 74% | 60% or more |
| Ranges that are overrun by more than ten minutes | 1% to 11% | under 12% |
| Families that finish after closing who had been warned | 74% to 82% | 70% or more |
| Warned families that do finish after closing | 94% to 100% | 90% or more |
| Families that weren't warned, but finish after closing | 3% to 6% | under 7% |

The same offices are played for ten days each with a list. A quarter of the families have booked, and of those, 15% come early, 10% come late and 10% never come. The estimates count on a booking until it's a no-show, so they're less hopeful: fewer ranges are badly overrun, and more of the warned families finish in time after all.

| Over whole days with bookings | Measured | The test requires |
|-|-|-|
| Ranges that turn out right | 69% to 81% | 66% or more |
| Ranges that are overrun by more than ten minutes | 1% to 2% | under 4% |
| Families that finish after closing who had been warned | 76% to 94% | 73% or more |
| Warned families that do finish after closing | 81% to 97% | 77% or more |
| Families that weren't warned, but finish after closing | 1% to 4% | under 5% |
