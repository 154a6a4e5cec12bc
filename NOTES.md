# Notes

## Open questions about the spec
None.

## Rules that must always hold
1. A cell counts as clear only after I've seen it.
2. A cell that I've seen is doubtful exactly when someone is on it, or could have reached it without my noticing. No doubt spreads from someone whose report stands. Nobody, reported or not, is ever standing on a cell that's called clear.
3. The review flags every step that left me without an open exit, and no other.
4. The roll call names every occupant once, and calls nobody safe who is still inside.
5. Nobody walks through a wall, or leaves by a blocked exit.
6. While I walk, the screen shows me only what I could know.
7. I'm told that I stayed too long on a clear floor whenever one of the two rules below says so, and never unless I could have been out over 20 seconds sooner.
8. In the replay, I can bring any cell into view at any second.
9. Anyone shown as reported is exactly where I saw them when I called, and is never counted as out.
10. Nothing tells me who will refuse or needs help before I direct them.
11. Someone who refuses never moves, and someone who needs help never uses an exit.
12. Asking for my way out changes nothing in the drill or its review.
13. The route that's marked when I ask is unbroken, from where I stand to the exit that's named.
14. `s` shuts at most one door, and is never refused while an empty open door is beside me.
15. Nobody on a cell hides a finding's mark from me.
16. A comment changes nothing in a drill.

## Other rules
These are the ones that neither SPEC.md nor README.md gives.

### Sight and doubt
- The warden sees all around her, at any distance, and from the exit that she leaves by. Walls, cabinets, exits and shut doors block her view, even where two touch only at a corner. Desks and people don't.
- She isn't told how many people are in, so any cell that she hasn't seen may hold a person. Seeing someone again lifts the doubt that they cast by going out of sight. Finding a door still shut lifts any doubt that depended on it, without her going back in.
- A door between two rooms counts as part of the smaller one.

### The drill
- A step toward a shut door only opens it. If someone steps into a door as she shuts it, it stays open.
- An exit that's blocked at 1:00 can be used by a step that ends at 1:00. It never reopens. Occupants only learn of a block at the exit, or from her.
- Running out of time doesn't end the drill.

### Occupants
- People may share a cell. Someone who `leaves` sets off within about 30 seconds, and someone who `wanders` goes from room to room at half speed. Someone who `refuses` or `needs-help` is like someone who `waits` until directed.
- Directing sends most people to the nearest exit that neither she nor they know to be useless. If there's none, they're stranded, and stay put.
- Someone who needs help chooses a refuge each time that they're directed, by the fewest steps, and the first listed on a tie. They're "at a refuge" from the second that they reach it. With none to choose, anyone who is "at a refuge" stays so, and anyone else is stranded, even on a refuge's cell.
- Nobody comes back in from the stairs. Someone with a coat turns back once, just short of the exit, even if they've been directed, and stays with the coat until they're directed again.

### Reports
- A call reports those whom she sees as she presses `c`, at any distance, and is refused if none of them needs a new report. A report has the time that the call ends. Directing someone who then stays put leaves it standing.
- A reported person's cell is doubtful, in sight or not, and anyone else's doubt spreads through it. Only if that person is its only doubt does it not count against its room or the floor: in the count of clear areas, in Reentry, and in staying too long.

### Getting out
- `w` takes the first exit listed on a tie. Since the review has hindsight, `w` can give a longer time than it, another exit or none, and on a walk of over 46 seconds can name an exit that turns out to be blocked first.
- She's "without an open exit" once she has no way out. We don't count on anyone opening a door for her, but if someone did and she had a way out again, the steps before that aren't flagged. Any action counts as a step, including a wait.
- She "should have left" at her last chance to be out in time if she was late, at her last chance to get out at all if she missed it, and when she stayed too long on a clear floor.

### Staying too long
She's told by the first of these two rules that applies, even if she set off at once and only just missed an exit that was closing.
- **With the doors shut.** Take the first second that she was inside with the floor clear and every door shut. The walk ended over 20 seconds later than her shortest way out from there.
- **With a door open.** Take the first second that she was inside with the floor clear, if a door was open then. The walk ended over 20 seconds later than her door time and her way out together. Each open door, even one that she can't shut, adds to her door time twice her steps to its doorway, counted as if every door were open, and one second more. Her way out is the shortest from the same cell, with the doors as they stood, if she set off once the door time had passed. If there's none, there's no finding. The finding marks those doors and that way out.
- Both ignore the seconds before the latest lapse of a report, and those before her latest return. A return is the end of a `d` that reaches someone at a refuge whose exit the radio had named before she pressed it, whether or not they then move. Only the first counts for each person at each refuge.

### The rest of the review
- Reentry lists only the rooms that are in doubt at the end, and leaves out one whose doubtful cells, of those that count, all hold people that she sees then. If it has no fault, but a room that she looked into has a doubtful cell, even a reported person's, its praise ends "apart from the people that you could see or had reported." A reported person who was already in a room when it was last clear isn't said to have gone in, unless they went out and came back.
- Doors lists each door that's open at the end, even one that someone is stranded in, unless she stepped from it straight through an exit.
- The roll call is taken as the drill ends. She should be the last out, so anyone who is still on the way counts as inside. The verdict counts every report that stands, fault or not.

### The screen
- If what she's told in a second needs more than two rows, it takes them from the map until her next key. Once it has taken all of the map's rows, the rest is cut off.
- The answer to `w` takes the place of the latest messages, as a refusal does. It and its marks go at any key, even one that does nothing. People and reports hide those marks. The view stays on her, so a long route may run off the screen.
- A refuge is drawn as `⌂` beside its status, unless someone is drawn on it. A report's `✓` takes the right half of its cell, and nobody unreported is drawn there. In the replay, a finding's `*` takes the right half even from a `✓`. Beside either is the warden's `@` if she's there, or else the initial of the person who is drawn there, if it fits.
- The review's heading cuts a long title short, to show the verdict whole.
- While the replay moves through time, its view stays where it was at the finding's own second, or where she has moved it. Until she moves it, it follows the warden for findings under "Your way out", and for those that mark no cells. `h` `j` `k` `l` move it by five cells, or by as many as the screen shows if that's fewer, and stop at the floor's edge. A key that can't move it does nothing.

### Plans and the command
- A plan is refused if:
  - its outer wall has a gap, or the warden can't walk to every cell and exit
  - a mark is unexplained, or is on the map twice
  - it has a second `time` or `title`
  - two people share a name, apart from case and spacing
  - it has a tab or a control character, other than in a comment
- `--print-plan` prints a plan just as it's written, comments and all.
- The program exits with 0 after a quit, however the drill went, 1 for a bad plan or no terminal, 2 for a bad option, and 130 after Ctrl-C.
