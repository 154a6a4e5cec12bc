# The Warden's Last Look

A practice walk for volunteer fire wardens, in a full-screen terminal of 80 by 24 or more. You check an invented office floor during a drill, while exits close and occupants wander. The review then shows your unseen corners, the rooms that could have been reentered, the moments when you should have left, and a roll call.

    stet build
    tmp/main                                    # walk a new floor
    tmp/main --seed 7                           # walk the same drill each time
    tmp/main plans/east-wing.plan               # walk a trainer's plan
    tmp/main --seed 7 --print-plan > my.plan    # save a floor, to edit it

## Walking

| Key | Does |
|-|-|
| arrows, or `h` `j` `k` `l` | walk, open the door in your way, or leave by an exit |
| `d` | direct everyone you can see within five cells to an exit |
| `s` | shut the door beside you |
| space | wait and watch |
| `?`, `q` | show the briefing, stop |

Each action takes one second, and time stands still in between. A cell is unseen (`░`), clear (`·`) or doubtful (`?`). People open doors but never shut them, so shut each door behind you: if it's still shut at your last look, nobody went in.

In the review, Enter shows a finding on the map. There, Left and Right replay the walk with everyone where they really were. The review is printed when you quit.

## Writing a plan

[plans/east-wing.plan](plans/east-wing.plan) has one of everything. The map goes between the lines `map` and `end`. It's drawn with `#` for a wall, `.` carpet, `=` a desk, `%` a tall cabinet, `+` a shut door, `/` an open door, a space for the outside and `@` the warden. Any other character is a *mark*, which names one cell for these lines, as `@` can too:

| Line | Means |
|-|-|
| `exit 1 West stairs` | `1` is an exit. A plan needs at least one. |
| `room k Kitchen` | The room that `k` is in has this name. |
| `person P waits Priya Nair` | She starts at `P`, and `waits` or `wanders` until directed, or `leaves` by herself. |
| `coat P at k` | When she gets to an exit, she goes back to `k`. |
| `block 1 at 0:40` | That exit is blocked from then on. |
| `time 2:30` | The warden should be out by then. |
| `title East wing` | The drill has this name. |
| `// …` | A comment. |

Stand tall things against a wall. Someone could circle a free-standing one for ever, so one warden may never clear that room. Add `--print-plan` to check a plan without walking it.

## What's proved

- A cell is unseen until it has been in view, so it can't be clear before that.
- Given what the warden saw, a seen cell is doubtful exactly when she sees someone on it, or someone who walks a cell each second could have got there unnoticed. What she sees, and passing that on, are only tested.
- A step is flagged exactly when no walk from where it left her gets through an exit before that's blocked.
- The roll call has one answer for each of the plan's people, under their name, and calls them safe exactly when they're out. Turning the flags and the roll call into words and pictures is only tested.
- An occupant's move, or the warden's step, goes one cell at most, and gets them out only by an open exit.

Tests compare sight, doubt and the flags with plain versions. On whole generated drills, they check that nobody stands on a clear cell or goes through a wall, and that the review leaves nothing out. Reading plans, generating floors, the moments when she should have left, and that the screen gives nothing away are only tested too.

Memory grows by about three bytes for each cell and second. A ten-minute walk past 100 rooms and 100 people took 33 MB, and 2 ms for a typical key.
