# Notes

## Open questions about the spec
- **Does a shut door keep people out?** We say no. Occupants open doors, but never shut them. So a door that the warden finds still shut shows that nobody came through it, and any doubt that depended on that door is lifted without her going back in.
- **Can someone come back in from the stairs?** We say no. A person who wants a coat turns back just short of the exit. Otherwise no floor with two exits could ever be clear.
- **Who is the "someone" who could have reached a cell?** Anyone at all. The warden isn't told how many people are in, so any cell that she hasn't seen may hold a person.
- **When is she "without an open exit"?** We flag both readings: when every exit is blocked, and earlier, when none that's still open can be reached before it's blocked.

## Rules that must always hold
1. A cell counts as clear only after I've seen it.
2. A cell that I've seen is doubtful exactly when someone is on it, or could have reached it without my noticing. So nobody is ever standing on a cell that's called clear.
3. The review flags every step that left me without an open exit, and no other.
4. The roll call names every occupant once, and calls nobody safe who is still inside.
5. Nobody walks through a wall, or leaves by a blocked exit.
6. While I walk, the screen shows me only what I could know.
