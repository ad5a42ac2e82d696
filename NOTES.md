# Notes

## Open questions about the spec
- **Does a stranger keep straight on at a junction that has no sign?** We say no. Any choice that
  no sign settles is a guess, even if straight on happens to be right.
- **What makes a destination "most needed" on a sign?** We count the walks that come face to face
  with the sign and have to choose there, times the destination's importance.
- **Does a stranger look round?** We say no. They read only the sign that faces them as they
  arrive, so a starting point has a direction, and so does the door of a stairwell.
- **What can be done where more than 9 destinations need one sign?** Nothing, so that gap stays
  marked. The alternatives are taller signs, or one line for a group such as "Cabins 100-199".
- **Is a sign's width limited too?** We say no. So the panel may wrap a line, as it does "Restaurant
  (down to Promenade)" on the ferry, and show more rows than the sign holds. The export never wraps.
- **Should quitting keep a copy if another program has removed or replaced the plan since my last
  save?** We say no, as with any editor. Only unsaved work is rescued.
- **Should work that can't be saved be rescued before I quit?** We say no. The screen says "Not
  saved" until then, and a kill or a power cut would lose all that was done meanwhile.
- **Are plans edited by hand?** We assume not. One that is has to name each destination under
  `importance` in lower case, or that entry is ignored.

## Rules that must always hold
1. An arrow is right for someone who stands facing the sign.
2. Nobody reads a sign from behind, or from the side.
3. No sign has more lines than it holds.
4. Following an arrow for a destination always shortens the walk that remains.
5. A destination is never left off a sign to make room for one that's needed less there.
6. Every junction where a stranger has to guess is marked, and no other is.
7. My plan is never lost: not by a slip of the finger, a failed save or a second copy of the program.

## Other rules
- Squares are joined only where a corridor was drawn between them. There are no open rooms.
- A stranger follows a corridor round its bends, and turns back only if a sign says so. At their
  starting point, the way behind them counts as a choice too.
- A stranger arrives only by standing on a destination's square. Seeing its door isn't enough.
- A stranger who has to guess is sent the right way, so that their later guesses are marked too.
- Stairs on the same side of the same square of neighboring decks are one stairwell. People come out
  of it with their backs to that side. Each deck that it serves is a choice, so a sign names the deck.
- A corridor square is 1 long. A climb is 1, plus 3 for each deck.
- Of equally short ways, an arrow takes the one with fewer junctions that have no sign facing the
  walker, whether or not those signs have room. Then it prefers ahead, then a turn, then back.
  Any tie that's left goes to forward, starboard, aft and port in that order, and then the lower deck.
- Squares with the same destination name, whatever its case, are one destination. The nearest will do.
- A walk counts 1 for a normal destination, 3 for a busy one and 10 for a vital one. It counts along
  its whole route, even after a guess. Importance stays with the name if the destination is moved.
- A name that isn't on the plan, typed over a destination's only door, renames that destination. It
  takes over the importance, unless it's busy or vital already.
- Lines that no choice needs go to walks that pass the sign, and then to what isn't behind the reader,
  what's important and what's near. Remaining ties go by name.
- A sign holds 1 to 9 lines. A new one holds 4, or as many as were last chosen. A square has at most
  one sign facing each way, and a name takes one line however long it is, though the panel may wrap it.
- No two decks have the same name. A deck that's added between two others takes their stairs through.
- Undo goes back to when the program was started.
- An export replaces its file without asking, unless that file is the plan or reads as another one.
  It can't go to a device or a pipe, but `--print` can.
- A plan that another program has changed is never overwritten. Copies of this program take turns
  to save, but any other program's write is only looked for just before each save.
- If the plan can't be saved when the program ends, it goes to `unsaved-plans/N.json` in the working
  folder, or failing that is printed. The exit code is then 1, unless a signal ended the program.
