# Registry Now Serving Board

A waiting room display for a birth registry. It issues numbers and calls each family through a document check, a clerk and a signing officer. It shows every waiting number a range for its next call, and warns the door attendant when a newcomer probably won't finish by closing time.

## Running it

    stet build
    tmp/main --save data
    tmp/main --documents 2 --clerks 3 --officers 1 --overtakes 1 --closes 17:30

By default there are two document checks, two clerks and one officer, a walk-in can be overtaken twice, and the office closes at 16:00 local time. Counters are numbered in the order of the steps, up to nine. With `--save`, a restart carries on with the same day. Without it, the queue ends with the program.

Use a terminal of 80 by 24 or more. The digits grow with the screen, a new call is yellow, and long queues turn their own pages.

| Key | What it does |
|-|-|
| `w`, `a` | Issues the next number to a walk-in, or to an appointment. |
| `1` to `9` | That counter has finished with its family, and calls the next. A counter that's already free calls by itself. |
| `m`, number, Enter | That number didn't answer. It's back in line after two minutes. If it misses two recalls as well, its place is held. |
| `h`, number, Enter | Holds the place of a family that's fetching a paper, whether it's waiting or at a counter. |
| `x`, number, Enter | Takes a family that has gone home off the screen. |
| `r`, number, Enter | That family has returned, after any of those three. |
| `c`, counter | Closes a counter once its family is done, or opens it again. |
| `u`, then `y` | Undoes the latest action, and can be repeated. It never takes back an issued number. |
| Esc | Cancels a question. |
| `q`, then `y` | Quits. |

## What's proved

These hold for every action on a day's queue. The claims are in src/board.stet, and their terms are in src/rules.stet.

- A number is never at two counters at once.
- A family is only called for its next step. It moves on by one step when its counter finishes with it, and at no other time.
- Nobody is called ahead of a lower number that's waiting for the same step, except an appointment ahead of a walk-in. A returning family keeps its number and its step, and so its seniority.
- Later appointments are called ahead of a waiting walk-in no more than the set number of times in its whole visit.
- Nobody waits in line while an open counter for their step is free.
- No number is dropped or given out twice, and a family only leaves the line by being called or by an action that names it.
- A number can always be issued, a busy counter can always finish, and a family that's away can always return. A refused action changes nothing.

## What's only tested

- That appointments do go first when they may, that closed counters call nobody, and when missed numbers are recalled. The queue is compared with a plain model over 200 random days.
- The ranges and the door's warning. In a simulated busy room with no new arrivals, at least 80% of the ranges shown turn out right. Appointments that arrive later, and families that return, can lengthen a wait.
- The options, the screen and the keys, including the refusal of a counter's key that's pressed twice.
- Undo, saving and the start of a new day, with power cuts and a full disk. Undo and loading replay the day through the proved queue, but which events they replay is only tested.
