# Notes

## Open questions about the spec
None.

## Rules that must always hold
1. A cell counts as clear only after I've seen it.
2. A cell that I've seen is doubtful exactly when someone is on it, or could have reached it without my noticing. No doubt spreads from someone whose report stands. Nobody, reported or not, is ever standing on a cell that's called clear.
3. The review flags every step that left me without an open exit, and no other.
4. The roll call names every occupant once, and calls nobody safe who is still inside.
5. Nobody walks through a wall, or leaves by a blocked exit.
6. While I walk, the screen shows me only what I could know.
7. I'm told that I stayed too long on a clear floor whenever one of the two rules below says so, and never unless I could have been out over 20 seconds sooner.
8. In the replay, I can bring any cell into view at any second.
9. Anyone shown as reported is exactly where I saw them when I called, and is never counted as out.
10. Nothing tells me who will refuse or needs help before I direct them.
11. Someone who refuses never moves, and someone who needs help never uses an exit.
12. Asking for my way out changes nothing in the drill or its review.
13. The route that's marked when I ask is unbroken, from where I stand to the exit that's named.
14. `s` shuts at most one door, and is never refused while an empty open door is beside me.
15. Nobody on a cell hides a finding's mark from me.
16. A comment changes nothing in a drill.

## Other rules
- The warden sees all around her, at any distance. Walls, cabinets, exits and shut doors block her view, even where two touch only at a corner. Desks and people don't.
- What she sees from an exit counts. So if an exit is in the wall between two rooms, her last step can clear a room that she never went into.
- The "someone" who could have reached a cell is anyone at all. She isn't told how many people are in, so any cell that she hasn't seen may hold a person.
- A shut door doesn't keep people out. Occupants open doors, but never shut them. So a door that she finds still shut shows that nobody came through it, and any doubt that depended on it is lifted without her going back in.
- A step toward a shut door only opens it. An action that's refused takes no time, and a door can't be shut on someone. If they step into it as she shuts it, it stays open.
- People may share a cell. Seeing someone again lifts the doubt that they cast by going out of sight.
- The radio warns her 45 seconds before an exit is blocked. Occupants only learn of it at the exit, or from her.
- Whatever she's told in a second is shown whole. If that needs more than two rows, it takes them from the map until her next key.
- An exit that's blocked at 1:00 can be used by a step that ends at 1:00. It never reopens.
- Someone who `leaves` sets off within about 30 seconds. Someone who `wanders` goes from room to room at half speed.
- Directing sends most people to the nearest exit that neither she nor they know to be useless. If there's none, they're stranded, and stay put.
- Someone who `refuses` or `needs-help` is like someone who `waits` until directed.
- Each time that someone who needs help is directed, they take the refuge fewest steps away whose exit the radio hasn't yet mentioned, the first listed on a tie. They're "at a refuge" from the second that they reach it. With none to choose, anyone who is "at a refuge" stays so, and anyone else is stranded, even on a refuge's cell.
- A call reports everyone unreported whom she sees as she presses `c`, at any distance, who is refusing, at a refuge or stranded. With nobody to report, it's refused. A report has the time that the call ends, and lapses when that person moves. Directing someone who then stays put leaves it standing.
- A reported person's cell is doubtful, in sight or not, and anyone else's doubt spreads through it. If that person is its only doubt, it doesn't count against its room or the floor: in the count of clear areas, in Reentry, or in the two rules on staying too long.
- Someone with a coat turns back once, even if they've been directed, and stays with the coat until they're directed again.
- Nobody comes back in from the stairs. A person who wants a coat turns back just short of the exit.
- The drill ends when she leaves, when every exit is blocked, or when she stops it. Running out of time doesn't end it.
- The roll call is taken at that second. She should be the last out, so anyone who is still on the way counts as inside.
- Someone inside whose report stands is a fault only if they're stranded, or their refuge's exit is blocked by the end. The verdict counts every report that stands, fault or not.
- She's "without an open exit" when every exit is blocked, and earlier, when none that's still open can be reached before it's blocked. Each door that's shut in her way costs her a second. We don't count on anyone opening it for her, but if someone did and she had a way out again, the steps before that aren't flagged.
- `w` gives the quickest walk, setting off now, through an exit before that's blocked, and the first exit listed on a tie. It takes each door as she last saw it, and an exit that the radio hasn't mentioned as staying open. Each shut door costs a second.
- `w` goes by what she knows, while the review has hindsight. So `w` can give a longer time than the review, another exit or none, and on a walk of over 46 seconds it can name an exit that turns out to be blocked first.
- The answer to `w` takes the place of the latest messages, as a refusal does. It and its marks go at any key, even one that does nothing. The view stays on her, so a long route may run off the screen.
- She "should have left" at her last chance to be out in time if she was late, at her last chance to get out at all if she missed it, and when she stayed too long on a clear floor. The review judges these, and the flagged steps, with hindsight of when exits closed.
- Two rules say that she stayed too long, and she's told by the first that applies. Both ignore the seconds before the latest lapse of a report, and those before her latest return:
  - Take the first second that she was inside with the floor clear and every door shut. The walk ended over 20 seconds later than her shortest way out from there.
  - Take the first second that she was inside with the floor clear, if a door was open then. The walk ended over 20 seconds later than her door time and her way out together. Each open door adds to her door time twice her steps to its doorway, counted as if every door were open, and one second more. Her way out is the shortest from the same cell, with the doors as they stood, if she set off once the door time had passed. If there's none, there's no finding. The finding marks those doors and that way out.
- A return is the end of a `d` that reaches someone at a refuge whose exit the radio had named before she pressed it, whether or not they then move. Only the first counts for each person at each refuge.
- A door right in front of her exit counts in her door time, though she can't shut it behind her.
- She has stayed too long even if she set off at once, if she just missed an exit that was closing and the way round to another got her out over 20 seconds later.
- Any action counts as a step, including a wait.
- The review lists only the rooms that are in doubt at the end, and so not one that was reentered and then cleared again. It also leaves out a room whose doubtful cells, of those that count, all hold people that she sees at the end.
- If Reentry has no fault, but a room that she looked into has a doubtful cell, even a reported person's, its praise ends "apart from the people that you could see or had reported."
- A reported person who was already in a room when it was last clear isn't said to have gone in, unless they went out and came back.
- The review lists each door that's open at the end, unless she stepped from it straight through an exit, and so couldn't shut it.
- A door that a stranded person is standing in counts against her, though she can't shut it: in "Doors" and, once they're reported, in her door time.
- A refuge is drawn as `⌂` beside its status, unless someone is drawn on it. A standing report puts `✓` in the right half of its cell, which is always doubtful. The left half is the warden if she's there, or else that person's initial if they're drawn. Nobody unreported is drawn on that cell.
- In the replay, a finding's `*` takes the right half of an occupied cell, even from a `✓`. The left half is the warden's `@` if she's there, or else the initial of the person who is drawn there, if it fits. While she walks, people and reports hide the marks of her route.
- The review's heading cuts a long title short, to show the verdict whole.
- While the replay moves through time, its view stays where it was at the finding's own second. Findings under "Your way out", and those that mark no cells, follow the warden.
- In the replay, `h` `j` `k` `l` move the view by five cells, and stop at the floor's edge. On a screen that shows fewer than five, they move it by as many as it shows, so that no cell is skipped. Once moved, the view stays put through time until she chooses a finding. A key that can't move it does nothing.
- A door between two rooms counts as part of the smaller one.
- A plan is refused if its outer wall has a gap, the warden can't walk to every cell and exit, every exit is blocked at 0:00, a mark is unexplained or used twice on the map, it has a second `time` or `title`, or two people share a name, apart from case and spacing.
- A plan is also refused if someone who refuses or needs help has a coat, someone needs help and there's no refuge, a refuge is on an exit or names no exit, or two refuges share a cell or an exit.
- Every line between `map` and `end` is a row of the map, even one that begins with `//`.
- A comment may hold tabs and control characters, which are refused elsewhere in a plan. `--print-plan` prints a plan just as it's written, comments and all.
- The program exits with 0 after a quit, however the drill went, 1 for a bad plan or no terminal, 2 for a bad option, and 130 after Ctrl-C.
