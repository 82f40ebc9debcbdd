# Registry Now Serving Board

This is a waiting room display for a birth registry, and it runs in a terminal. It gives each family a number, and calls that number to a document check, a clerk and a signing officer in turn. It mixes appointments with walk-ins, and holds the place of a family that steps out for a missing paper. It also shows every waiting number a range for its next call, and warns the door attendant when a newcomer probably won't finish by closing time.

## Try it

Run these from the top of the project, in a terminal of 80 by 24 or more:

    stet build
    tmp/main

The board opens with five free counters. Counters 1 and 2 check documents, 3 and 4 are clerks, and 5 is for signing. Now take one family through all three steps. Leave about three seconds between the keys, or the board will answer "Too quick".

1. Press `w` for a walk-in. Number 1 is issued, and is called to counter 1.
2. Press `1` to say that counter 1 has finished. Number 1 is called to a clerk, at counter 3.
3. Press `3`. Number 1 is called to counter 5 for signing.
4. Press `5`. The family is registered, and every counter is free again.
5. Press `q` and then `y` to quit.

A new call is yellow. The digits grow with the screen, and long queues turn their own pages.

## The keys

| Key | What it does |
|-|-|
| `w`, `a` | Issues the next number to a walk-in, or to an appointment. With a list of bookings, `a` first asks for the reference, and Enter issues the number. |
| `1` to `9` | That counter has finished with its family, and calls the next. A counter that's already free calls by itself. |
| `m`, number, Enter | That number didn't answer. It's back in line after two minutes. If it misses two recalls as well, its place is held. |
| `h`, number, Enter | Holds the place of a family that's fetching a paper, whether it's waiting or at a counter. |
| `x`, number, Enter | Takes a family that has gone home off the screen. |
| `r`, number, Enter | That family has returned, after any of those three. |
| `b`, number, Enter | Sends that family back to the last step that it finished, even once it's registered, and can be repeated. It keeps its seniority, and a held place stays held. It's refused for a family that has gone home. |
| `c`, counter | Closes a counter once its family is done, or opens it again. |
| `t`, counter, then `d`, `c` or `s` | Moves a counter to documents, clerk or signing, until it's moved again or the day ends. It stays open or closed. If it has a family, it finishes that family's step first, and until then an open counter's tile shows the new step after an arrow, as in "→ Clerk". |
| `u`, then `y` | Undoes the latest action, and can be repeated. It never takes back an issued number, a check-in or an early family's becoming an appointment, and never takes a family from a counter that had no part in that action. |
| Esc | Cancels a question. |
| Ctrl-L | Only redraws the screen. It doesn't pause the counters' keys. |
| `q` or Ctrl-C, then `y` | Quits. Ctrl-C replaces any open question. A signal from outside stops the board without asking. |

Capitals work too. Any other key, even Ctrl-Z, may be a mistyped command, so it pauses the counters' keys until Enter or Esc. If a question is open, it stays open.

A counter's key is refused as "Too quick" until its call has been on the screen for two seconds, so that a doubled press doesn't send the next family on unseen.

## The options

This runs an office with three clerks that closes at 17:30, and saves each day in the folder data:

    tmp/main --clerks 3 --closes 17:30 --save data

| Option | What it sets | Default |
|-|-|-|
| `--documents N`, `--clerks N`, `--officers N` | How many counters each step has, up to nine in all. Each day starts with them numbered in the order of the steps. | 2, 2 and 1 |
| `--overtakes N` | How often appointments may overtake one walk-in. | 2 |
| `--closes HH:MM` | The closing time, by the local clock. | 16:00 |
| `--save FOLDER` | Where the day is kept, so that a restart carries on with it. If a save fails, the board shows NOT SAVED and goes on working. | The queue ends with the program. |
| `--bookings FILE` | The list that appointments are checked in against. | There's no list. |

## Bookings

Each line of the list has a date, a local time and a reference of one to six digits, whose leading zeros don't matter. This books reference 417 for now, with a line such as `2027-03-01,09:30,417`:

    date +%Y-%m-%d,%H:%M,417 > tmp/bookings.csv
    tmp/main --bookings tmp/bookings.csv

Type `a417` and press Enter to check that family in. A reference is refused if it isn't booked today, or is checked in already.

| A family that checks in, by the clock's whole minutes | Is |
|-|-|
| More than 15 minutes before its booking | A walk-in that's marked "early". It becomes an appointment by itself 15 minutes before its booking. |
| From 15 minutes before to 10 after | An appointment. |
| Later | A walk-in for its whole visit. |

A line above the door's shows how many bookings are to come, the earliest of their times, and how many are no-shows. A booking that has never been checked in becomes a no-show once it would be late. The estimates suppose that each one to come arrives at its booked time, or now if that's past, but no counter is kept free for it.

The list is read once, at the start. Its lines can be in any order, and each day uses its own. Blank lines, spaces around fields, Windows line ends and a byte order mark are fine. An unreadable file, a bad line or a reference that's repeated on one date stops the start with status 1, and the message names the line.

## Rare cases

**The wrong reference was typed.** Send that number home with `x`, and the booking can be checked in again. The old number is then a walk-in for good. If that number is already registered, use `b` and then `x`.

**The list was edited.** Check-ins are saved with the day. After a restart with an edited list, or with none, the numbers that were issued keep their booked times and standing, and their references stay used.

**Keys were forgotten over lunch.** The estimates come from each step's last ten service times. One that's over 30 minutes, and also over three times the middle one, counts as that middle one. Of two middle times, that's the shorter. A shorter break still counts, and so does one that lengthens most of the recent times.

**Alt was held.** Alt with a key counts as Esc and then that key, so Alt and a digit frees that counter, even in a question.

**The screen is held up,** as by flow control. A key that's typed meanwhile can only finish a call that was already showing. The board notices a hold-up when the terminal stops taking its output. It can't notice one further on, where a buffer goes on taking it, as in ssh, tmux, a frozen terminal window or a serial driver with room to spare. A call then counts as shown once it's been sent. After a restart, the calls from before it count as shown too.

**The save folder was replaced.** A second board won't start on a save folder that's in use, unless that folder has been replaced meanwhile. So a board only writes over what it has read or written itself. Once another has saved, it shows NOT SAVED, and why, with its next change or in about two seconds, and carries on as after any failed save. A lone board goes on saving in an exact copy of its folder, or in an empty one. An older copy looks like another board's work, so to have the board save again, move that day's file away.

## What's proved

The compiler proves SPEC.md's three rules, for every layout of counters and however they're moved. `stet prove --thorough` checks the proofs.

1. **A number is never called to two counters at once, or sent past an unfinished step.** A family is only called for its next step. It moves on by one step when its counter finishes with it, goes back by one when it's sent back, and changes step at no other time.
2. **A returning family keeps its original seniority.** It keeps its number and its step, and nobody is called ahead of a lower number that's waiting for the same step, except an appointment ahead of a walk-in.
3. **Appointments can overtake a walk-in only the set number of times** in its whole visit, even if it came early or late for a booking. Each later appointment that's called while it waits in line for the same step counts as one overtake, and nothing else does. Counters that call at the same moment do so in the order of their numbers.

An undo leaves the day as if the staff's latest action had never happened, passing over issued numbers and check-ins. The rules hold for that corrected day, so an overtake that's undone no longer counts.

All of the proofs are about one board's record of one day, and take the clock on trust. None of them rules out a panic. That the screen shows that record, and that a command acts on the number or the counter that was typed, are only tested.

The rules below are proved too. Their claims are in src/board.stet, src/day.stet, src/app.stet, src/keys.stet and src/storage.stet.

- **The queue.** No number is dropped or given out twice, and a family only leaves the line by being called or named. Nobody waits while an open counter for their step is free, and a closed counter calls nobody new. A walk-in is only called before a waiting appointment if some walk-in ahead of that appointment has reached the limit. A number can always be issued, a busy counter can always finish, and a family that's away can always return. A refused action changes nothing. After each tick of the clock, no number that was missed two minutes ago or more is still sitting out.
- **Sending back.** A family that has finished a step can always be sent back, unless it has gone home. It keeps its number, its kind and its count of overtakes, and isn't registered until it has finished that step and every later one again, unless the `b` is undone. Every other family keeps its step and its counter.
- **Bookings.** A check-in issues an appointment just when it's on time. A booking never has two numbers at once, and gives no priority more than 15 minutes early, or after a late check-in. An early family that's due becomes an appointment at the start, at each tick and before any action but an undo calls anyone, and that changes nothing else. Only a family that has gone home can lose its booking or its priority. The booked time is taken on trust, and finding it in the list is only tested.
- **Counters.** A counter opens, closes or moves only when it's asked to, or when that's undone. A move is refused just when the counter doesn't exist, or already has that step. The only family that a counter can have for an old step is the one that it had when it was moved. That each letter picks the right step is only tested.
- **Undo.** An undo keeps every number, its kind and its check-in, announces its calls afresh, and moves nobody on but the family whose `b` it undoes. Any action but an issue or a check-in can be undone if nothing has happened since, and a refused undo changes nothing. Two things are checked on every undo and tested, but not proved: that it takes no family from a counter that the action left alone, and that the remaining events can be played again.
- **The keys.** Apart from undoing a `b`, only the key of its own counter moves a family on, with no question open, and once the call is recorded as shown for two seconds. With no question open, any letter but `w` and `a` opens one or pauses the counters' keys, and Ctrl-C only asks about quitting. The proof starts once the terminal's input has been turned into a key, so it leaves out Ctrl-L. It's only tested that the record matches what the terminal has taken, and that no key but a yes to quitting takes the board off the screen.
- **Saving.** If loading reads the bytes that saving wrote, it gives exactly the same day. A save only replaces a file that it found missing, or holding what this board had loaded or tried to save. The proof stops at the disk.

## What's only tested

`stet test --thorough --scripts` runs the tests. Besides the limits above, they cover these:

- The queue agrees with a plain model over random days, for all 84 layouts that the options allow. That shows that a missed number sits out the whole two minutes, and is held only after two recalls.
- A `b` forgets missed calls and leaves the service times alone, and undoing it gives the step back.
- Service times leave out long breaks, and a moved counter's service is timed as the family's own step. The tile, the ranges and the door's warning follow a move.
- The list of bookings is read, searched and counted correctly, even with a year of 100 a day. A booking that hasn't been checked in changes no call.
- The options, the screen and each key do their jobs. A counter's key is refused if it's held down, runs on from `c` or a move, or is delayed by a slow save or a screen that's held up.
- Each change is saved in the right day's file before it's drawn, a new day starts afresh, and an older build's day still opens. The tests include power cuts, a full disk, the NOT SAVED warning, a second board that's kept out, and two that save at the same moment.

### How accurate the estimates are

The ranges and the door's warning are tested in simulated registries. In a busy room with no new arrivals, at least 80% of the ranges shown have to turn out right.

Four offices are also played for ten whole days each, with arrivals, appointments, held places and missed calls, but no moved counters. With no list of bookings, the estimates lean toward being too hopeful, since they don't foresee appointments or families that step out or return.

The same offices are then played with a list. A quarter of the families have booked, and of those, 15% come early, 10% come late and 10% never come. The estimates count on a booking until it's a no-show, so they're less hopeful.

| Over whole days | Measured with no list | Required | Measured with a list | Required |
|-|-|-|-|-|
| Ranges that turn out right | 63% to 74% | 60% or more | 69% to 81% | 66% or more |
| Ranges that are overrun by more than ten minutes | 1% to 11% | under 12% | 1% to 2% | under 4% |
| Families that finish after closing who had been warned | 74% to 82% | 70% or more | 76% to 94% | 73% or more |
| Warned families that do finish after closing | 94% to 100% | 90% or more | 81% to 97% | 77% or more |
| Families that weren't warned, but finish after closing | 3% to 6% | under 7% | 1% to 4% | under 5% |
