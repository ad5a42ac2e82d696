# Reviews

## 2027-01-09, of 5363484
One bug was found. It loses work. No wrong arrow, line or gap was found.

### Bug: closing the terminal while a large ship is busy loses work, with no rescue
Input, on the liner that test/liner.py builds (100 destinations, no groups), at 80 by 24:
1. Open the plan in two copies of the program. In the second, type `d`, `Other`, Enter and `q`.
2. In the first, type `d`, `Sickbay` and Enter. The panel shows Sickbay, and the screen says "Not
   saved: another program changed the file. When you quit, your plan goes in unsaved-plans/."
3. Press Space, and then ← 100 times (`tmux send-keys -N 100 Left`). The screen freezes.
4. A second later, close the terminal (`tmux kill-session`).

Right answer: the plan, with Sickbay in it, goes to `unsaved-plans/1.json`. It does if step 3 is left
out, or if step 4 is `q`. Rule 7 says that a plan is never lost to a failed save or a second copy,
and NOTES.md that one which can't be saved when the program ends is rescued. Its only exceptions are
a kill and a power cut.

What it did: after 5 s it ended with "stopped: the grace period after a signal ran out". There was no
`unsaved-plans/`, nothing was printed, and Sickbay was in no file. All since the last save is lost,
however long ago that was.

- It happened in every run where the 100 keys came at once, and with SIGTERM too. With ← held down,
  at about 25 a second, it depends on timing: 4 of 6 runs with 90 or 100 repeats, and none of 4 with
  150 or 200.
- It needs no second copy. Leave out step 1, and do step 3 as soon as Sickbay shows. Sickbay is then
  missing from the plan, and the screen never said "Not saved".

### For the owner to decide
These are as NOTES.md has them, but could hurt. The first two use the ticket's ship, with a sign at
2,3 that reads "← Bar / → Gym".
- **Renaming a vital destination that has two doors makes it normal.** Put Muster A at 0,3 and 1,3,
  make it vital and give it a group. Type Muster 1 over each door. It's now normal and in no group, so
  "↓ Muster A" goes and no "↓ Muster 1" comes. There's no warning.
- **A vital destination that takes a name which was once busy becomes busy.** Make Bar busy and
  rename it Pub. Later, type Bar over a vital Muster A. Its ↓ line goes, again with no warning.
- **An idle ↓ line stays beside its group's line,** which is the open question. "← Food / → Gym /
  ↓ Kiosk" was seen, though the ticket makes no exception. Without Kiosk's line it would mislead.
- **An export replaces a plan that it can't read.** With `--export` naming a plan that was cut short,
  or one with a field that this version doesn't know, `e` overwrote it without asking.
- **At 80 by 24, the panel can cut the decks off a sign at stairs.** With nine long lines, each read
  like "↑ Main Theatre (up to …". A watched walk cuts some too. The export has them whole.
- **Drawing on the liner lags far behind a held key.** After ← was held for 5 s, the screen stood
  still for 10 s, and saved nothing meanwhile. Ctrl-C waits its turn too.

### What else was tried, and was right
- `--print` against a new model, written from NOTES.md, that tries every wording. On 6,000 random
  ships of up to 4 decks, with groups, ties, broken stairs and several doors to a name, all 250,000
  signs had the model's lines, and every summary matched.
- 150 runs of random keys through the built program, at various sizes. None panicked, each export
  matched `--print`, and undoing everything gave the first wording back.
- Plans reached by a link, a dangling link or a pipe. Plans that were empty, cut short, or replaced
  or removed while open. Exports onto the plan by other names. Two copies at once. Ctrl-C and a closed
  terminal on a small ship.
- Wide, right-to-left, combining and invisible characters in names, pastes, and terminals down to
  1 by 1.
- 2,000 destinations or 2,000 starting points on the liner. `--print` took at most 3.4 s.
