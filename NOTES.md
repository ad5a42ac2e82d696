# Notes

## Open questions about the spec
- **Is a no-break or a wide space an "ordinary" one?** We say no. A name that has only those is refused
  as invisible, rather than taken for a blank that removes a destination.
- **May a crash lose work?** Rule 13 allows only SIGKILL and a power cut. But the program can't catch
  the signals that stand for a crash, such as SIGSEGV and SIGABRT, or go on once memory runs out. We
  count those with SIGKILL.

## Rules that must always hold
1. An arrow is right for someone who stands facing the sign.
2. Nobody reads a sign from behind, or from the side.
3. No sign has more lines than it holds, counting group lines.
4. Whoever follows a line for their destination, by its name or by its group, always shortens the
   walk that remains.
5. A destination is never left untold by a sign to make room for one that's needed less there.
6. Every junction where a stranger has to guess is marked, and no other is.
7. My plan is never lost: not by a slip of the finger, a failed save or a second copy of the program.
8. Groups never make a stranger guess where they wouldn't have without them.
9. No group has the same name as a destination. An edit that would give it one is refused.
10. Leaving off idle lines changes no walk's route or guesses.
11. A ↓ line that a walk follows, or that's for a vital destination, stays on its sign.
12. Typing a new name over a door never makes that door less important, or changes its group.
13. Within the limits below, only SIGKILL or a power cut loses an edit that the screen has shown.

## Other rules
The owner has decided these:
- Any choice that no sign settles is a guess, even if straight on happens to be right.
- A destination's need at a sign is the walks that come face to face with the sign and have to
  choose there, times its importance.
- A stranger doesn't look round. They read only the sign that faces them as they arrive, so a
  starting point has a direction, and so does the door of a stairwell.
- Where more than 9 destinations need one sign, the remedy is a group.
- A sign's width isn't limited. The panel may wrap a line, and the export never does.
- Only unsaved work is rescued, and only when the program ends. Quitting keeps no copy of a saved
  plan that another program has since removed or replaced. While the screen says "Not saved", a kill
  or a power cut loses all since the last save.
- Plans aren't edited by hand. One that is has to name each destination under `importance` or
  `groups` in lower case, or that entry is ignored.
- These limits are acceptable: thousands of destinations are slow to edit, the panel doesn't scroll,
  `X` removes a deck without asking, and `--print` ignores `--export`. So are these:
  - With nowhere to rescue to and no terminal left to print on, unsaved work is lost.
  - An export replaces a file that no longer reads as a plan.
  - A short panel may cut a sign's lines, and two signs may hide stairs on the map.
  - Drawing on the liner may lag behind a held key.
- An idle line stays if its group's line would otherwise stand for it with another arrow, even if
  that way is just as short. With Kiosk in Food, "← Food / → Sport / ↓ Kiosk" keeps its last line.
- A group holds its name only while one of its destinations is on the plan. Otherwise a destination
  may take it, and while one has it, putting one of the group's destinations back is refused.
- A destination that joins a group takes its spelling. So that can only be changed from the group's
  last destination, or by way of another name.

Groups:
- A destination has at most one group. Groups are named as destinations are, ignoring case. Like
  importance, a group stays with the destination's name if that's moved.
- A stranger knows their destination's group and deck. They look for its name on a sign, and failing
  that for its group. Either *tells* them the way. Groups change no route.
- A sign has at most one line for each group. It stands for every destination in the group that the
  sign doesn't name, needed there or not, except one on the sign's own square. It's allowed only if
  each of those can be reached, and its own line would have had the same arrow.
- At stairs, a group's line names the deck if all that it stands for leave at the same one. If not,
  it reads "(by stairs)", which is allowed only if each has all its doors on the deck where it leaves.
- A sign is filled by going through the destinations twice, in order of need. First, each one that
  some walk has to choose for is told, if any allowed wording that fits tells it and all those told
  before it. Then each one is named, if any allowed wording that fits names it and all those named
  before it, and still tells all those from the first round. The sign has those names, and just the
  group lines that the first round still needs.
- A plan file in which a group and a destination have the same name isn't opened.
- A group's line comes after the names with the same arrow, and several go by name.
- If any destination has a group, the export ends with a directory. It has the groups and their
  destinations by name, and each one's decks from the bottom up.

Idle lines:
- A line is *idle* if it names a destination that isn't vital, its arrow is ↓, along a corridor or to
  stairs, and no walk to that destination comes face to face with the sign. A walk that sets out
  facing the sign counts, whether or not it has a choice there. A group's line is never idle.
- A sign is filled first, and then its idle lines are left off, but for those that stay, as above.
  Nothing takes their place, so it may have room to spare, or be blank. It still holds as many lines.

The rest:
- Squares are joined only where a corridor was drawn between them. There are no open rooms.
- A stranger follows a corridor round its bends, and turns back only if a sign says so. At their
  starting point, the way behind them counts as a choice too.
- A stranger arrives only by standing on a destination's square. Seeing its door isn't enough.
- A stranger who has to guess is sent the right way, so that their later guesses are marked too.
- Stairs on the same side of the same square of neighboring decks are one stairwell. People come out
  of it with their backs to that side. Each deck that it serves is a choice, so a sign names the deck.
- A corridor square is 1 long. A climb is 1, plus 3 for each deck.
- Of equally short ways, an arrow takes the one with fewer junctions that have no sign facing the
  walker, whether or not those signs have room. Then it prefers ahead, then a turn, then back.
  Any tie that's left goes to forward, starboard, aft and port in that order, and then the lower deck.
- Squares with the same destination name, whatever its case, are one destination. The nearest will do.
- A walk counts 1 for a normal destination, 3 for a busy one and 10 for a vital one. It counts along
  its whole route, even after a guess. Importance stays with the name if the destination is moved.
- A name that isn't on the plan, typed over any door of a destination, takes that destination's group,
  or none if it has none. It takes the higher of that destination's importance and any that the name
  had before. The screen then says what it has, and one undo takes it all back. A name that's on the
  plan already, or that's typed on a square with no destination, keeps its own.
- Lines that no choice needs go to walks that pass the sign, and then to what isn't behind the reader,
  what's important and what's near. Remaining ties go by name.
- A sign holds 1 to 9 lines. A new one holds 4, or as many as were last chosen. A square has at most
  one sign facing each way, and a name takes one line however long it is, though the panel may wrap it.
- A name is refused if it has only spaces and characters of no width. Those include the ones that
  Unicode says to leave undrawn, such as a soft hyphen, and the braille blank. A saved plan may still
  have such a name. Its question looks empty, and what's typed there replaces it.
- No two decks have the same name. A deck that's added between two others takes their stairs through.
- Undo goes back to when the program was started.
- An export replaces its file without asking, unless that file is the plan or reads as another one.
  It can't go to a device or a pipe, but `--print` can.
- A plan that another program has changed is never overwritten. Copies of this program take turns
  to save, but any other program's write is only looked for just before each save.
- If the plan can't be saved when the program ends, it goes to `unsaved-plans/N.json` in the working
  folder, or failing that is printed. The exit code is then 1, unless a signal ended the program.
- The last save is never cut short, so the program waits as long as the disk or another copy's save
  takes. After a signal, it waits only about 5 s for a terminal that has stopped taking output, unless
  it has a plan to print there. It may then end without saying where a rescued plan went.
