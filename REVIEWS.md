# Reviews

## 2027-01-08, at f6d6977

Two small bugs. I found no break of SPEC.md's three rules, and no panic.

**Tried,** on the built program in a terminal:
- `w` at the edge of a block, in the dialogs, in the review and across a resize. The same drill gave the same review after `r`, with `w` between its keys, and from a saved plan.
- Plans that are cut short at every byte, doubled, piped in or reached by a link, and plans with CR LF, huge times, or wide and look-alike names. The plans of 30,000 seeds were all accepted.
- 400 drills of random keys on generated and jumbled floors, with screens from 1 by 1 to 200 by 60.
- Ten minutes among 100 rooms and 100 wanderers, ending trapped. That took 3.4 s and 35 MB with its review.

Keys below follow the Enter that closes the briefing, with `--seed 1` on a screen of 80 by 24.

### Bug 1: she can't shut an empty door while someone stands in another beside her

    map
    #######
    #.N..k#
    ##/####
    1.@..W#
    ##/####
    #....s#
    #######
    end
    exit 1 Stairs
    room @ Hall
    room k Kitchen
    room s Store
    refuge W by 1
    person N needs-help Nia Cole
    block 1 at 0:46

- **Keys:** `d` `d` `c` `s` `h` `h`. The second `d` strands Nia in the north doorway.
- **Right answer:** `s` shuts the south door. README.md says that it shuts the door beside you, and NOTES.md only rules out shutting a door on someone. The review should count one open door.
- **What it did:** `s` is refused with "Someone is in the doorway.", and the review says "2 doors were left open: Hall, Kitchen." Nia never moves again, so the south door can never be shut from the Hall.

### Bug 2: messages to a crowd are cut off

- **Input:** a room of 7 by 7 with `@` in the middle, and on its other cells 48 people who `waits`, named Colleague 1 to Colleague 48. It has `exit 1 West stairs` in its west wall, and `block 1 at 0:46`. Press `d`.
- **Right answer:** she can read all of it. NOTES.md says "Whatever she's told in a second is shown whole."
- **What it did:** the messages take the whole map, and end at "You send Colleague 38 to West stairs. You send …". Ten directions and "Radio: West stairs will be blocked at 0:46." are missing. The list of exits does show the block, and the last two rows appear, dimmed, after a wait.

### Known gaps that could hurt a learner, for the owner to decide

README.md or NOTES.md names each of these, and I saw each happen.

1. **Following `w` can trap her.** In a straight hall, West stairs is 47 steps away and blocked at 0:46, and East stairs is 50 away and blocked at 0:50. `w` says "Your way out is West stairs, 47 seconds away." The review flags her first step that way, and says that she should have left by East stairs. The ticket's "as in the review" would give East. This and the next are NOTES.md's open question.
2. **`w` can say that there's no way out when there is.** Take the rows `######`, `1.+.P#`, `####.#`, `#@...#` and `######`, where `P` `leaves` and the exit is blocked at 0:45. After 36 waits, `w` says "You can't reach any exit in time.", since she hasn't seen the door open. But `lllkkhhhh` gets her out, and no step is flagged.
3. **A plan that nobody can get out of is accepted, and counts against her.** With the row `1....@#` and `block 1 at 0:03`, walking straight for the exit gets "2 things to work on", though one of them blames the plan.
4. **So does a free-standing cabinet.** Three laps of one in a room of 5 by 3 still get "Hall was never all clear." The trainer gets no warning of this plan or the last one.
5. **Ignoring the radio about a refuge can be a clean sweep.** Take the row `1W.N@....E2`, with a refuge by each exit, where `N` `needs-help` and exit 1 is blocked at 0:50. After `d`, a wait, `c` and four waits, the radio names her refuge's exit, so the briefing says to move her. Leaving by `hhhh` gets "a clean sweep, with 1 reported inside", since the block hasn't come yet.
6. **One `r` discards a review without asking.** It can't be brought back, and quitting the new walk prints nothing.

## 2027-01-08, a second look, at 9399e3b

One more small bug. Again I found no break of SPEC.md's three rules, and no panic. The code hasn't changed, so the bugs and gaps above are still open, and the numbers go on from theirs.

**Tried,** on the built program in a terminal, apart from the last:
- 40 drills of random keys, typed one at a time and then sent all at once. Each pair gave the same review.
- Ctrl-Z and `fg`, Ctrl-C and four signals in the review, redirected input and output, bad options, and names with joiners, accents or emoji.
- The review's list and replay: a finding that's taller than the screen, and a second review after `r`.
- A drill of two hours, which took 3 s. Ten minutes on a floor of 300 by 300, with 12 exits and 20 wanderers, took 13 s and 194 MB with its review.
- The tests' careful warden on seeds 100 to 2099, in a scratch copy. She swept 1,996 cleanly. She left a door open on 663 and 1847, and stayed too long on a clear floor on 1504 and 1800.

Keys are given as above. A plan that's given as one row has a wall above and below it.

### Bug 3: the replay doesn't point out someone who was left inside

    map
    #######
    1@+A.B#
    #######
    end
    exit 1 Stairs
    room A Sales
    person A waits Maria Ruiz
    person B waits Mark Ward

- **Keys:** `h`, End and Enter show "Mark Ward was still in Sales". Up then shows Maria Ruiz's line.
- **Right answer:** each finding picks out its own person's cell. README.md says "Enter shows a finding on the map, with `*` on its cells."
- **What it did:** both draw `@ · ++Ma░░Ma██`, in the same colors and with no `*`, so she can't tell who was where. It happens on generated floors too, though initials differ there. The test of a finding's marks leaves out cells with someone on them, but neither README.md nor NOTES.md makes that exception.

### More gaps that could hurt a learner, for the owner to decide

I saw each happen. NOTES.md's rules give 7 to 10. Neither it nor README.md mentions 11 or 12.

7. **Going back as the briefing says can be a fault.** Take the row `1..............@N#`, where `N` `needs-help` and starts on the only refuge, and the exit is blocked at 1:01. After `d`, `c` and 14 `h`, the radio names that exit, so the briefing says to direct her again. Ten `l`, `d` and 11 `h` get "At 0:02 you should have left by Stairs.", since Nia had nowhere to move to. Ignoring the radio is a clean sweep. This is the other side of gap 5.
8. **A second `d` can strand someone a step from a refuge.** Take `1W..N@P#`, with the refuge at `W`, where `N` `needs-help`, `P` `refuses` and the exit is blocked at 0:47. `d`, two waits, `c` and five `h` are a clean sweep. With `d` for the second wait, as if to ask Rob again, Nia is stranded for good, and that's a fault.
9. **One second's pause can be staying too long.** In a straight hall, West stairs is a step away and blocked at 0:01, and East stairs is 24 away. A wait and 24 `l` get "At 0:00 you should have left by West stairs."
10. **A report can hide someone else for good.** Take `1P@.R#`, where `P` `waits` and has a coat at `R`, who `refuses`. After `d`, `c` and four waits, the map shows only `R✓`, though "In sight" names both. Priya isn't on the replay of her own finding either.
11. **`s` also shuts the door ahead of her, which can trap her.** Take `1././@#`, with the exit blocked at 0:06. After `h` `h`, she has just the time to shut the door behind her and leave. But `s` shuts both doors, and is flagged as the step that cut her off. README.md and the briefing say "the door beside you".
12. **A comment at the end of a line becomes part of the name.** `person R refuses Rob Hale // he refuses` is accepted, and at 0:00 she reads "In sight: Rob Hale // he refuses (not leaving)".
