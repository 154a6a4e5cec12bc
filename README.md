# The Warden's Last Look

A practice walk for volunteer fire wardens, in a full-screen terminal of 80 by 24 or more. You check an invented office floor during a drill, while exits close and occupants wander. The review then shows your unseen corners, the rooms that could have been reentered, the moments when you should have left, and a roll call.

    stet build
    tmp/main                                    # walk a new floor
    tmp/main --seed 7                           # walk the same drill each time
    tmp/main plans/east-wing.plan               # walk a trainer's plan
    tmp/main --seed 7 --print-plan > my.plan    # save a floor, to edit it

## Walking

| Key | Does |
|-|-|
| arrows, or `h` `j` `k` `l` | walk, open the door in your way, or leave by an exit |
| `d` | direct everyone you can see within five cells to an exit or a refuge |
| `c` | call the chief warden, to report everyone you can see who is refusing, at a refuge or stranded |
| `s` | shut one door beside you |
| space | wait and watch |
| `w` | say your way out, and mark it with `*` until your next key |
| `?`, `q` | show the briefing, stop |

Each action but `w` takes one second, unless it's refused, and time stands still in between. The radio warns you 45 seconds before an exit is blocked. The drill ends when you leave, when every exit is blocked, or when you stop it.

A cell is unseen (`░`), clear (`·`) or doubtful (`?`), and an open doorway (`/`) has to be checked too. People open doors but never shut them, so shut each door behind you: if it's still shut at your last look, nobody went in.

`s` chooses among the open doors beside you that have nobody in them. If your latest move was out of one of those, it shuts that one, even if you have waited since. Otherwise it takes the first of north, east, south and west.

Some people refuse to leave, and some can't use the stairs, which you only learn by directing them. Those who need help go to the nearest refuge (`⌂`) whose exit the radio hasn't mentioned. Report both kinds with `c`, and leave them. Until they move, their cell is marked `✓`, they spread no doubt, and they don't count against their room. If the radio then mentions their refuge's exit, direct them again and report them anew. The roll call blames you for anyone inside who is unreported, stranded, or at a refuge whose exit is blocked by the end.

Your way out is the quickest walk that gets you through an exit before that's blocked, and each shut door on it costs a second. `w` goes by what you know: each door as you last saw it, and only the blocks that the radio has mentioned. The review has hindsight, so the two can differ.

In the review, Enter shows a finding on the map, with `*` on each of its cells, whoever is on them. There, Left and Right replay the walk with everyone where they really were, and `[` and `]` jump ten seconds. If the floor is larger than the screen, `h` `j` `k` `l` move the view, and choosing a finding puts it back. If you quit from the review, it's printed. Walking again discards it.

## Writing a plan

[plans/east-wing.plan](plans/east-wing.plan) is a short example, and a generated plan has every kind of line. The map goes between the lines `map` and `end`. It's drawn with `#` for a wall, `.` carpet, `=` a desk, `%` a tall cabinet, `+` a shut door, `/` an open door, a space for the outside and `@` the warden. Any other character is a *mark*, which names one cell for these lines, as `@` can too:

| Line | Means |
|-|-|
| `exit 1 West stairs` | `1` is an exit. A plan needs at least one. |
| `room k Kitchen` | The room that `k` is in has this name. |
| `person P waits Priya Nair` | She starts at `P`, and `waits` or `wanders` until directed, or `leaves` by herself. |
| `person R refuses Rob Hale` | He never moves, and can't have a coat. |
| `person N needs-help Nia Cole` | She goes to a refuge when directed, so the plan needs one. She can't have a coat. |
| `refuge W by 1` | The carpet at `W` is a refuge, served by exit `1`. No two share a cell or an exit. |
| `coat P at k` | When she gets to an exit, she goes back to `k`. |
| `block 1 at 0:40` | That exit is blocked from then on. At least one has to be open at 0:00. |
| `time 2:30` | The warden should be out by then. |
| `title East wing` | The drill has this name. |
| `// …` | A comment, to the end of the line. It can also follow any line but a row of the map, after a space or a tab. Every line between `map` and `end` is a row, so there `//` is two open doors. |

Stand tall things against a wall. Someone could circle a free-standing one for ever, or a corridor that forms a ring, so one warden may never clear that room. Add `--print-plan` to check a plan without walking it.

## What's proved

These hold for every second of every drill, on any plan that's accepted. They don't rule out a crash. They're about the answers that the program works out, and for all of them, these jobs are only tested:

- reading the plan as the trainer wrote it, and putting every cell in a room
- working out which cells are in view
- making each key do its own job, and nothing else
- gathering the answers into the review, putting them into words and drawing them

The rules:

- **The start.** An exit is open at the alarm, though you may be too far away to reach it in time.
- **Clear cells.** A cell is unseen until it has been in view. After that it's doubtful exactly when you see someone on it, a reported person is on it, or someone unreported could have got there unnoticed. That allows them a cell each second, but not through a door that you found still shut. So no occupant ever stands on a clear cell. A room counts as clear exactly when each of its cells is clear, or doubtful only because a reported person is on it.
- **Moves.** Everyone moves one cell a second at most. Nobody is ever in a wall, a desk, a cabinet or a shut door, or leaves by a blocked exit. Someone who refuses never moves, and someone who needs help never uses an exit. It's only tested that people go where they should, and that the drill ends when every exit is blocked.
- **Shutting doors.** `s` shuts just the door that's described above, unless someone steps into it in that second, and no other action shuts any. While you walk, it's refused only if no empty open door is beside you. The words of a refusal are only tested.
- **Reports.** A call reports exactly those in view who are unreported, and refusing, at a refuge or stranded. A report lapses when that person moves. Until then they're just where you saw them, and the roll call never counts them as out. It's only tested when a call is refused, and which reports the review calls faults.
- **Your way out.** `w` goes by what you know: the doors as you last saw them, and the blocks that the radio has mentioned. On that knowledge, it finds the nearest exit that you can get through in time, the first listed on a tie, and how many seconds away it is. It finds none only if you know of none. Its route is unbroken, from where you stand to that exit, and asking leaves the drill as it was. It's only tested that the route is a quickest one.
- **Flagged steps.** A step is flagged exactly when no walk gets you through an exit before that's blocked, either from there or from anywhere you stood later. A shut door on the way costs a second.
- **Your last chance.** If you were late, the review finds your last chance to be out in time. When it gives a last chance to get out at all, it checks each time that you had a way out then. It's only tested that this one was the last.
- **Staying too long.** The review finds whether you stayed over 20 seconds too long once the floor was clear, after allowing time to shut any open doors. It ignores the seconds before a report last lapsed, and those before your latest return. A return is the first time that you direct each person at each refuge after the radio has named its exit, whether or not they move. It's only tested that the drill records whom each `d` reached. The review never says that you stayed too long unless you could have been out over 20 seconds sooner. The time allowed for doors is only tested. So are the exit that's named and the cells that are marked, here and for a last chance.
- **Rooms.** A room's findings mark exactly its unseen cells. If you looked in, they also mark the doubtful cells that count against it, unless those all hold people you see at the end. For a room in doubt, the review finds the last second that it counted as clear. It also finds who went in after a given second, and when each first did. It's only tested that those two seconds are the same.
- **The roll call** has one answer for each of the plan's people, under their name, and calls them safe exactly when they have left by an exit.
- **The map, while you walk,** places only the people who are in view or whose reports stand. It has each door as you last saw it (or as it was at the alarm), each cell's status as above, and no marks but a route from `w`. The radio has no news of an exit until 45 seconds before it's blocked. It's only tested that the route goes at your next key, and that the screen gives nothing else away, such as who will refuse.
- **The replay's view.** If some of the floor is off the screen in one direction, moving the view that way goes toward it, and skips no row or column.

## What's only tested

- Sight is compared with straight lines on every kind of tile, and never gets into a sealed space.
- On whole drills, on generated, jumbled and tiny floors, the statuses, the flags, the moments to leave, the reentry findings, the choice of refuge, the reports and the roll call's lines are compared with plain versions. The review has to leave nothing out, and a warden who leaves when and how it says has to get out in time. Praise for rooms and doors has to be true as it's worded, and a warden who shuts each door behind her is never blamed for one.
- Your way out is compared with a plain version, and with the review's wherever hindsight adds nothing. A warden who follows a route of up to 46 seconds has to be out by that exit within the time given. The marks on the screen have to lead from you to the exit that's named, and a drill with `w` before every key has to match one without.
- Two drills that differ only in what you can't see or hear are given the same keys, and have to show the same screen, colors and all, before and after `w`. That includes who will refuse or needs help, until you direct them. The map's glyphs are checked cell by cell, and so are a finding's marks, including those on occupied cells. Each message has to reach the screen whole. After any keys in the replay, a small screen has to show the right part of the floor.
- A careful warden makes a clean sweep of each of 100 generated floors, within the 7:00 that they allow. Every line of a plan that's accepted has to have an effect, and comments that are added at random have to have none. What each line means, directing people and the rest of the review's screens have examples.

Memory grows by about three bytes for each cell and second. A ten-minute walk past 100 rooms and 100 people took 34 MB, and 2 ms for a typical key.
