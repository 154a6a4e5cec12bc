# Reviews

## 2027-01-08, at f6d6977

Two small bugs. I found no break of SPEC.md's three rules, and no panic.

**Tried,** on the built program in a terminal:
- `w` at the edge of a block, in the dialogs, in the review and across a resize. The same drill gave the same review after `r`, with `w` between its keys, and from a saved plan.
- Plans that are cut short at every byte, doubled, piped in or reached by a link, and plans with CR LF, huge times, or wide and look-alike names. The plans of 30,000 seeds were all accepted.
- 400 drills of random keys on generated and jumbled floors, with screens from 1 by 1 to 200 by 60.
- Ten minutes among 100 rooms and 100 wanderers, ending trapped. That took 3.4 s and 35 MB with its review.

Keys below follow the Enter that closes the briefing, with `--seed 1` on a screen of 80 by 24.

### Bug 1: she can't shut an empty door while someone stands in another beside her

    map
    #######
    #.N..k#
    ##/####
    1.@..W#
    ##/####
    #....s#
    #######
    end
    exit 1 Stairs
    room @ Hall
    room k Kitchen
    room s Store
    refuge W by 1
    person N needs-help Nia Cole
    block 1 at 0:46

- **Keys:** `d` `d` `c` `s` `h` `h`. The second `d` strands Nia in the north doorway.
- **Right answer:** `s` shuts the south door. README.md says that it shuts the door beside you, and NOTES.md only rules out shutting a door on someone. The review should count one open door.
- **What it did:** `s` is refused with "Someone is in the doorway.", and the review says "2 doors were left open: Hall, Kitchen." Nia never moves again, so the south door can never be shut from the Hall.

### Bug 2: messages to a crowd are cut off

- **Input:** a room of 7 by 7 with `@` in the middle, and on its other cells 48 people who `waits`, named Colleague 1 to Colleague 48. It has `exit 1 West stairs` in its west wall, and `block 1 at 0:46`. Press `d`.
- **Right answer:** she can read all of it. NOTES.md says "Whatever she's told in a second is shown whole."
- **What it did:** the messages take the whole map, and end at "You send Colleague 38 to West stairs. You send …". Ten directions and "Radio: West stairs will be blocked at 0:46." are missing. The list of exits does show the block, and the last two rows appear, dimmed, after a wait.

### Known gaps that could hurt a learner, for the owner to decide

README.md or NOTES.md names each of these, and I saw each happen.

1. **Following `w` can trap her.** In a straight hall, West stairs is 47 steps away and blocked at 0:46, and East stairs is 50 away and blocked at 0:50. `w` says "Your way out is West stairs, 47 seconds away." The review flags her first step that way, and says that she should have left by East stairs. The ticket's "as in the review" would give East. This and the next are NOTES.md's open question.
2. **`w` can say that there's no way out when there is.** Take the rows `######`, `1.+.P#`, `####.#`, `#@...#` and `######`, where `P` `leaves` and the exit is blocked at 0:45. After 36 waits, `w` says "You can't reach any exit in time.", since she hasn't seen the door open. But `lllkkhhhh` gets her out, and no step is flagged.
3. **A plan that nobody can get out of is accepted, and counts against her.** With the row `1....@#` and `block 1 at 0:03`, walking straight for the exit gets "2 things to work on", though one of them blames the plan.
4. **So does a free-standing cabinet.** Three laps of one in a room of 5 by 3 still get "Hall was never all clear." The trainer gets no warning of this plan or the last one.
5. **Ignoring the radio about a refuge can be a clean sweep.** Take the row `1W.N@....E2`, with a refuge by each exit, where `N` `needs-help` and exit 1 is blocked at 0:50. After `d`, a wait, `c` and four waits, the radio names her refuge's exit, so the briefing says to move her. Leaving by `hhhh` gets "a clean sweep, with 1 reported inside", since the block hasn't come yet.
6. **One `r` discards a review without asking.** It can't be brought back, and quitting the new walk prints nothing.
