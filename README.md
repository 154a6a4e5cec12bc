# The Warden's Last Look

This program lets a volunteer fire warden practice checking that a floor is empty. You walk an invented office during a drill, while exits close and occupants wander. A review then shows the corners that you never saw, the rooms that could have been reentered and the moments when you should have left, and accounts for everyone by name.

## Running it

You need the Stet toolchain, and a terminal of 80 by 24 or more. `stet build` writes the program to `tmp/main`. Run that by itself to walk a new floor, or give it a trainer's plan. Add `--seed` and a number to get the same drill each time.

## A first walk

    stet build
    tmp/main plans/east-wing.plan --seed 1

Press Enter to close the briefing. You're the `@`, and `h`, `j`, `k` and `l` take you left, down, up and right. Type `llkkk` to go into the kitchen, and `jjs` to come out and shut its door. Then type `llllllllkk` to go into Accounts, and `d` to send Priya Nair out. The screen now shows this:

```
Accounts                                        1 of 6 areas clear  0:19 of 2:30


                ██Kitchen█████████Accounts████████Toilets█████
                ██· · · · · · ▓▓██· · · ▓▓· · · ██░░▓▓░░▓▓░░██
                ██· · ======· · ██· · · ▓▓· · Pr██░░▓▓░░▓▓░░██
                ██· · · · · · · ██====· @ · · · ██░░░░░░░░░░██
                ████████++██████████████/ ████████████/?██████
                E!· · ? · · · · · · · · · · · · ? ? ? ? ? ? ██
                ██· ? ? ? · · · · · · · · · · · · ? ? ? ? ? EX
                ██████++████████████████████████████++████████
                ██░░░░░░░░░░░░░░░░░░██░░░░░░░░░░░░░░░░░░░░░░██
                ██░░░░==========░░░░██░░====░░====░░====░░░░██
                ██░░░░░░░░░░░░░░░░▓▓██░░░░░░░░░░░░░░░░░░░░░░██
                ██Meeting room████████Sales███████████████████



E! West stairs to 0:40  EX East stairs
In sight: Priya Nair (leaving)

0:15 Someone has opened a door of Toilets.
0:19 You send Priya Nair to East stairs.
arrows walk  d direct  c call  s shut door  w route  space wait  ? help  q stop
```

Type `jjd` to go back to the corridor and direct the people there, and `jllllllllll` to leave by the east stairs, with half of the floor unchecked. The review opens, and `q` quits and prints it:

```
East wing (--seed 1): 8 things to work on

Your way out
  ✓ You left by East stairs at 0:33.

Unseen corners
  ! You never looked into Meeting room.
  ! You never saw 13 cells of Sales.
  ! You never saw 4 cells of Toilets.

Reentry
  ! Sales was never all clear. Someone could have reached 14 of the cells that you'd seen.
  ! Toilets was never all clear. Someone could have reached 5 of the cells that you'd seen.

Doors
  ! 3 doors were left open: Accounts, Sales, Toilets.

Roll call
  ! Priya Nair was still in Corridor, leaving. You last saw them at 0:33.
  ! Tom Okafor was still in Corridor, going back for a coat. You last saw them at 0:33.
  ✓ Wen Li left by East stairs at 0:27.
```

## Walking

Your job is to see every part of the floor, send people out, shut the doors and leave in time.

| Key | Does |
|-|-|
| arrows, or `h` `j` `k` `l` | walk, open the door in your way, or leave by an exit |
| `d` | direct everyone you can see within five cells to an exit or a refuge |
| `c` | call the chief warden, to report everyone you can see who is refusing, at a refuge or stranded |
| `s` | shut one door beside you |
| space | wait and watch |
| `w` | say your way out, and mark it with `*` until your next key |
| `?`, `q` | show the briefing, stop |

Each action but `w` takes one second, unless it's refused, and time stands still in between. The radio warns you 45 seconds before an exit is blocked. The drill ends when you leave, when every exit is blocked, or when you stop it.

A cell is unseen (`░`), clear (`·`) or doubtful (`?`), and an open doorway (`/`) has to be checked too. People open doors but never shut them, so shut each door behind you: if it's still shut at your last look, nobody went in.

`s` chooses among the open doors beside you that have nobody in them. If your latest move was out of one of those, it shuts that one, even if you have waited since. Otherwise it takes the first of north, east, south and west.

Some people refuse to leave, and some can't use the stairs, which you only learn by directing them. Those who need help go to the nearest refuge (`⌂`) whose exit the radio hasn't mentioned. Report both kinds with `c`, and leave them. Until they move, their cell is marked `✓`, they spread no doubt, and they don't count against their room. If the radio then mentions their refuge's exit, direct them again and report them anew. The roll call blames you for anyone inside who is unreported, stranded, or at a refuge whose exit is blocked by the end.

Your way out is the quickest walk that gets you through an exit before that's blocked, and each shut door on it costs a second. `w` goes by what you know: each door as you last saw it, and only the blocks that the radio has mentioned. The review has hindsight, so the two can differ.

## The review

In the review, Enter shows a finding on the map, with `*` on each of its cells, whoever is on them. There, Left and Right replay the walk with everyone where they really were, and `[` and `]` jump ten seconds. If the floor is larger than the screen, `h` `j` `k` `l` move the view, and choosing a finding puts it back. If you quit from the review, it's printed. Walking again discards it.

## Writing a plan

A trainer can write a plan from scratch, or save a generated one with `tmp/main --seed 7 --print-plan > my.plan` and edit it. [plans/east-wing.plan](plans/east-wing.plan) is a short example, and a generated plan has every kind of line. The map goes between the lines `map` and `end`. It's drawn with `#` for a wall, `.` carpet, `=` a desk, `%` a tall cabinet, `+` a shut door, `/` an open door, a space for the outside and `@` the warden. Any other character is a *mark*, which names one cell for these lines, as `@` can too:

| Line | Means |
|-|-|
| `exit 1 West stairs` | `1` is an exit. A plan needs at least one. |
| `room k Kitchen` | The room that `k` is in has this name. |
| `person P waits Priya Nair` | She starts at `P`, and `waits` or `wanders` until directed, or `leaves` by herself. |
| `person R refuses Rob Hale` | He never moves, and can't have a coat. |
| `person N needs-help Nia Cole` | She goes to a refuge when directed, so the plan needs one. She can't have a coat. |
| `refuge W by 1` | The carpet at `W` is a refuge, served by exit `1`. No two share a cell or an exit. |
| `coat P at k` | When she gets to an exit, she goes back to `k`. |
| `block 1 at 0:40` | That exit is blocked from then on. At least one has to be open at 0:00. |
| `time 2:30` | The warden should be out by then. |
| `title East wing` | The drill has this name. |
| `// …` | A comment, to the end of the line. It can also follow any line but a row of the map, after a space or a tab. Every line between `map` and `end` is a row, so there `//` is two open doors. |

Stand tall things against a wall. Someone could circle a free-standing one for ever, or a corridor that forms a ring, so one warden may never clear that room. Add `--print-plan` to check a plan without walking it.

A large plan is fine. Memory grows by about three bytes for each cell and second, and a ten-minute walk past 100 rooms and 100 people took 34 MB, and 2 ms for a typical key.

## What's proved

`stet prove` shows that these hold for every second of every drill, on any plan that's accepted. They're about the answers that the program works out, and they don't rule out a crash. They all depend on the four jobs that begin the next section. [NOTES.md](NOTES.md) has the exact rules.

- **Clear cells.** A cell is unseen until it has been in view. After that it's doubtful exactly when you see someone on it, a reported person is on it, or someone unreported could have got there unnoticed. No occupant ever stands on a clear cell. A room counts as clear exactly when it has no unseen cell, and no doubt but its reported people.
- **Moves.** An exit is open at the alarm. Nobody moves more than a cell a second, is in a wall, the furniture or a shut door, or leaves by a blocked exit. Someone who refuses never moves, and someone who needs help never uses an exit.
- **Doors.** `s` shuts just the door that's described above, unless someone steps into it, and nothing else shuts one. It's refused only if no empty open door is beside you.
- **Reports.** A call reports exactly those in view who are unreported, and refusing, at a refuge or stranded. Until they move, they're just where you saw them, and aren't counted as out.
- **Your way out.** Going by what you know, `w` finds the nearest exit that you can get through in time, if there is one, and how far it is. Its route is unbroken, and asking leaves the drill as it was.
- **When you should have left.** A step is flagged exactly when you had no way out, either from there or from anywhere you stood later. If you were late, the review finds your last chance to be out in time, if you had one.
- **Staying too long.** The review never says that you stayed too long unless you could have left a clear floor over 20 seconds sooner. Given the time that it allows for doors and the record of whom you directed, it says so whenever one of its two rules applies.
- **Rooms.** A room's findings mark exactly its unseen cells. If you looked in, they also mark the doubtful cells that count against it, unless those all hold people that you see at the end. The review finds the last second that such a room was clear, and who went in after a given second.
- **The roll call** has one answer for each person, under their name, and calls them safe exactly when they have left by an exit.
- **What you're shown.** While you walk, the map is given only the people who are in view or reported, the doors as you last saw them, each cell's status, and no marks but a route from `w`. The radio has no news of an exit until 45 seconds before it's blocked. In the replay, moving the view toward something off the screen brings it nearer, and skips no row or column.

## What's only tested

`stet test --scripts` runs the tests. Everything above depends on four jobs that aren't proved:

- reading the plan as the trainer wrote it, and putting every cell in a room
- working out which cells are in view
- making each key do its own job, and nothing else
- gathering the answers into the review, putting them into words and drawing them

These are only tested too:

- **The drill.** People go where they should, the drill records whom each `d` reached, a call with nobody to report is refused, and the drill ends when every exit is blocked.
- **Routes.** A marked route is a quickest one, and the review names the right exit.
- **The review.** It allows the right time for shutting doors, lists the doors left open, counts reentries from a room's last clear second, and blames the right people in the roll call. Your last chance to get out at all was really the last. That you had a way out then is checked on every call.
- **The screen.** It gives nothing away, such as who will refuse, and a route's marks go at your next key.
- **Generated floors.** A careful warden makes a clean sweep of 100 of them in the time that they allow.

Many of the tests play random drills on generated, jumbled and tiny floors, and compare the answers with slow, plain versions of the rules. Others give the same keys to two drills that differ only in what you can't know, and expect the same screen.
