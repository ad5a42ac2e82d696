# Notes

## Open questions about the spec
There are none.

## Rules that must always hold
1. An arrow is right for someone who stands facing the sign.
2. Nobody reads a sign from behind, or from the side.
3. No sign has more lines than it holds, counting groups' lines.
4. Whoever follows a line for their destination, by its name or by its group, always shortens the
   walk that remains.
5. A destination is never left untold by a sign to make room for one that's needed less there.
6. Every junction where a stranger has to guess is marked, and no other is.
7. The plan is never lost to a slip of the finger, a failed save or a second copy of the program.
   Within the limits under "Saving and rescue", only SIGKILL, a crash or a power cut loses an edit
   that the screen has shown.
8. Groups never make a stranger guess where they wouldn't have without them.
9. No group has the same name as a destination. An edit that would give it one is refused, and a
   plan file that has one isn't opened.
10. Leaving off idle lines changes no walk's route or guesses. It never takes a ↓ line that a walk
    follows, or that's for a vital destination.
11. Typing a new name over a door never makes that door less important, or changes its group.

## Other rules
These are the ones that neither SPEC.md nor README.md gives.

### Decks, corridors and stairs
- Squares are joined only where a corridor was drawn between them. There are no open rooms.
- Stairs on the same side of the same square of neighboring decks are one stairwell. People come out
  of it with their backs to that side. Each deck that it serves is a choice, so a sign names the deck.
- A corridor square is 1 long. A climb is 1, plus 3 for each deck.
- No two decks have the same name. A deck that's added between two others takes their stairs through.

### Names
- Squares with the same destination name, whatever its case, are one destination. The nearest will do.
- Importance and a group stay with a destination's name if that's moved. So a name that's on the plan
  already, or that's typed on a square with no destination, keeps its own.
- A new name for a destination that has no group has none either, whatever it had before. After a
  rename, the screen says what the name has, and one undo takes it all back.
- Only ordinary spaces make a blank answer, and a no-break or a wide space isn't one. Spaces of any
  kind are dropped from the ends of a name. A name with a control character in it is refused.
- A name is invisible if it has only spaces and characters of no width. Those include the ones that
  Unicode says to leave undrawn, such as a soft hyphen, and the braille blank. A saved plan may still
  have such a name. Its question looks empty, and what's typed there replaces it.

### Strangers
- A stranger doesn't look round for a sign, so a starting point has a direction.
- A stranger follows a corridor round its bends, and turns back only if a sign says so. At their
  starting point, the way behind them counts as a choice too.
- A stranger knows their destination's group and deck. They look for its name on a sign, and failing
  that for its group. Either *tells* them the way.
- A stranger who isn't told has guessed, even if straight on happens to be right. They're sent the
  right way, so that their later guesses are marked too.
- A stranger arrives only by standing on a destination's square. Seeing its door isn't enough.

### Signs
- A square has at most one sign facing each way. A new sign holds 4 lines, or as many as were last
  chosen. It can't hold more than 9, so where more destinations need one sign, the remedy is a group.
- A name takes one line however long it is. The panel may wrap a line, and the export never does.
- Of equally short ways, an arrow takes the one with fewer junctions that have no sign facing the
  walker, whether or not those signs have room. Then it prefers ahead, then a turn, then back.
  Any tie that's left goes to forward, starboard, aft and port in that order, and then the lower deck.
- A walk adds to a destination's need along its whole route, even after a guess. Lines that no choice
  needs go to walks that pass the sign, and then to what isn't behind the reader, what's important
  and what's near. Remaining ties go by name.
- A sign is filled by going through the destinations twice, in order of need. First, each one that
  some walk has to choose for is told, if any allowed wording that fits tells it and all those told
  before it. Then each one is named, if any allowed wording that fits names it and all those named
  before it, and still tells all those from the first round. The sign has those names, and just the
  groups' lines that the first round still needs.

### Groups
- A destination has at most one group. Groups are named as destinations are, ignoring case.
- A destination that joins a group takes its spelling. So that can only be changed from the group's
  last destination, or by way of another name.
- A group holds its name only while one of its destinations is on the plan. Otherwise a destination
  may take it, and while one has it, putting one of the group's destinations back is refused.
- A group's line is allowed only if each destination that it stands for, needed there or not, can be
  reached, and its own line would have had the same arrow.
- At stairs, a group's line names the deck if all that it stands for leave at the same one. If not,
  it reads "(by stairs)", which is allowed only if each has all its doors on the deck where it leaves.
- A group's line comes after the names with the same arrow, and several go by name.

### Idle lines
- A ↓ line can be idle whether it points along a corridor or to stairs. A group's line is never idle.
- A walk that sets out facing a sign comes face to face with it, whether or not it has a choice there.
- An idle line stays beside its group's line even if the group's way is just as short.

### Editing
- Undo goes back to when the program was started. `X` removes a deck without asking.
- The panel doesn't scroll, so a short one may cut a sign's lines. Two signs may hide stairs on the
  map.
- A ship with thousands of destinations is slow to edit.

### Saving and rescue
- A plan that another program has changed is never overwritten. Copies of this program take turns
  to save, but any other program's write is only looked for just before each save.
- Only unsaved work is rescued, and only when the program ends. It goes to `unsaved-plans/N.json` in
  the working folder. After a rescue or a printed plan, the exit code is 1, unless a signal ended the
  program. Quitting keeps no copy of a saved plan that another program has since removed or replaced.
- The last save is never cut short, so the program waits as long as the disk or another copy's save
  takes. After a signal, it waits only about 5 s for a terminal that has stopped taking output, unless
  it has a plan to print there. It may then end without saying where a rescued plan went.
- A crash, such as SIGSEGV, SIGABRT or running out of memory, counts with SIGKILL and a power cut.
  Each loses all since the last save, however long the screen has said "Not saved". That's also lost
  if there's nowhere to rescue to, and no terminal left to print on.
- Plans aren't edited by hand. One that is has to name each destination under `importance` or
  `groups` in lower case, or that entry is ignored.

### The export
- An export replaces its file without asking, even a damaged plan, unless that file is the open plan
  or reads as another one. It can't go to a device or a pipe. `--print` can, and ignores `--export`.
- The directory is there if any destination has a group. It has the groups and their destinations by
  name, and each one's decks from the bottom up.
