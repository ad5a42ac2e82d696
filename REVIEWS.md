# Reviews

The three bugs below have since been fixed, and NOTES.md and README.md have the owner's decisions.

## 2027-01-09, second review, of f3d01d3
The code is as the review below found it, so its bug is still open. This one looked at the other ways
of ending the program, at keys typed ahead, and at long sessions. Two more bugs were found, and the
first loses work. Both use the liner that test/liner.py builds (no groups), at 80 by 24.

### Bug 1: holding Ctrl-C to get out of a busy liner can lose all unsaved work
Input:
1. Open the plan in two copies of the program. In the second, type `d`, `Other`, Enter and `q`.
2. In the first, type `d`, `Sickbay` and Enter, and wait for "Not saved: another program changed the
   file. When you quit, your plan goes in unsaved-plans/."
3. Press Space and then ← 5 times, so that the screen stands still for about a second.
4. Hold Ctrl-C down (about 30 a second) until the program ends.

Right answer: the plan, with Sickbay in it, goes to `unsaved-plans/1.json`, and the program says so.
That's what the screen promised, and what one Ctrl-C does. Rule 7 says that a plan isn't lost to a
slip of the finger or a second copy. README.md says that once the screen has closed, unsaved changes
are saved, rescued or printed.

What it did: in 10 of 50 runs under bash in tmux, it ended with no `unsaved-plans/1.json`. In 7 of
those Sickbay was in no file, and in 3 it was only in a hidden `.1.json.….saving~`. On a bare terminal
it failed in 4 of 48 runs, and ended by SIGINT with no message.

- This isn't the bug below. No grace period runs out, and the screen has already closed.
- To see it every time, leave out steps 3 and 4, type `q`, and send Ctrl-C 2 ms after the program
  leaves the screen (`ESC [?1049l`). That lost the plan in 15 of 15 runs, and SIGTERM and SIGHUP each
  did in 10 of 10. After 10 ms it was safe here, but a slower disk wasn't tried.
- It needs no second copy. Leave out step 1, and do the same as soon as Sickbay shows. Sickbay was
  missing from the plan in 10 of 10 runs.
- Holding Ctrl-C lost nothing on the ferry, or on a liner that wasn't busy.

### Bug 2: on a busy liner, Esc and then `[` are lost, and later keys change the wrong deck
Input: press `]` to go to D1, and Space. Hold ↑ for 20 repeats. Without waiting for the screen, press
Esc, `[`, ←, ← and ←, 0.3 s apart.

Right answer: Esc stops the drawing, `[` goes down to D0, and the arrows only move the cursor. That
happened in 5 of 5 runs that waited for the screen before Esc.

What it did, in 5 of 5 runs: it stayed on D1, kept drawing, and saved a corridor from 0,-20 to -3,-20.
There was no notice of the lost keys. `u` can take it back, if it's seen before quitting.

- A letter after `[` is lost too. Esc, `[`, `d`, `Bar` and Enter named no destination, and added a
  deck called "ar". Esc, `[` and `q` didn't quit.
- The ferry does it too if the keys arrive together (`tmux send-keys Escape [ Left`).

### For the owner to decide
- **With nowhere to rescue to, closing the terminal loses the plan.** With a file called
  `unsaved-plans` in the working folder, the screen still said "your plan goes in unsaved-plans/".
  Closing the terminal then left Sickbay in no file. NOTES.md's last resort is to print the plan, but
  there's no terminal left to print it on.
- **Going back to an old name brings back its old group.** Put Bar in Food, rename it Pub, and move
  Pub to Drinks. Rename it Bar, and it's in Food again, with no warning. That's as NOTES.md has it.
- **Alt-Backspace closes a name's question, and the rest of the name is taken as commands.** On the
  ferry, `d`, `Sun `, Alt-Backspace and `X` removed Main. `u` brings a deck back until you quit.
- **Two signs can hide stairs on the map.** With stairs and a sign on the forward side of a square,
  and a sign facing aft on the next square forward, the map shows `║►◄║` and no `≡`.

### What else was tried, and was right
- Ctrl-Z with unsaved work, and then `fg`, `bg`, `kill %1`, `exit` or closing the terminal. A terminal
  whose output wasn't being read, and then `q`, a signal or a close. Each saved or rescued the plan.
- A ship of 3,010 squares drawn by keys in one session. 20 undos and 20 redos took 0.3 s, and gave the
  same plan back. 240 edits on the liner kept to 33 MB.
- Resizing the terminal while saving, which gave no false "Not saved". The file kept its permissions.
- Names and groups with quotes, backslashes, braces, `null`, `ß` or a byte-order mark. The plan read
  back, and `--print` matched the export.
- Watching the last walk, removing decks, and going straight back to the list. Two names typed ahead.
- The routes and the filling of signs were read against NOTES.md, but not run against another model.

## 2027-01-09, of 5363484
One bug was found. It loses work. No wrong arrow, line or gap was found.

### Bug: closing the terminal while a large ship is busy loses work, with no rescue
Input, on the liner that test/liner.py builds (100 destinations, no groups), at 80 by 24:
1. Open the plan in two copies of the program. In the second, type `d`, `Other`, Enter and `q`.
2. In the first, type `d`, `Sickbay` and Enter. The panel shows Sickbay, and the screen says "Not
   saved: another program changed the file. When you quit, your plan goes in unsaved-plans/."
3. Press Space, and then ← 100 times (`tmux send-keys -N 100 Left`). The screen freezes.
4. A second later, close the terminal (`tmux kill-session`).

Right answer: the plan, with Sickbay in it, goes to `unsaved-plans/1.json`. It does if step 3 is left
out, or if step 4 is `q`. Rule 7 says that a plan is never lost to a failed save or a second copy,
and NOTES.md that one which can't be saved when the program ends is rescued. Its only exceptions are
a kill and a power cut.

What it did: after 5 s it ended with "stopped: the grace period after a signal ran out". There was no
`unsaved-plans/`, nothing was printed, and Sickbay was in no file. All since the last save is lost,
however long ago that was.

- It happened in every run where the 100 keys came at once, and with SIGTERM too. With ← held down,
  at about 25 a second, it depends on timing: 4 of 6 runs with 90 or 100 repeats, and none of 4 with
  150 or 200.
- It needs no second copy. Leave out step 1, and do step 3 as soon as Sickbay shows. Sickbay is then
  missing from the plan, and the screen never said "Not saved".

### For the owner to decide
These are as NOTES.md has them, but could hurt. The first two use the ticket's ship, with a sign at
2,3 that reads "← Bar / → Gym".
- **Renaming a vital destination that has two doors makes it normal.** Put Muster A at 0,3 and 1,3,
  make it vital and give it a group. Type Muster 1 over each door. It's now normal and in no group, so
  "↓ Muster A" goes and no "↓ Muster 1" comes. There's no warning.
- **A vital destination that takes a name which was once busy becomes busy.** Make Bar busy and
  rename it Pub. Later, type Bar over a vital Muster A. Its ↓ line goes, again with no warning.
- **An idle ↓ line stays beside its group's line,** which is the open question. "← Food / → Gym /
  ↓ Kiosk" was seen, though the ticket makes no exception. Without Kiosk's line it would mislead.
- **An export replaces a plan that it can't read.** With `--export` naming a plan that was cut short,
  or one with a field that this version doesn't know, `e` overwrote it without asking.
- **At 80 by 24, the panel can cut the decks off a sign at stairs.** With nine long lines, each read
  like "↑ Main Theatre (up to …". A watched walk cuts some too. The export has them whole.
- **Drawing on the liner lags far behind a held key.** After ← was held for 5 s, the screen stood
  still for 10 s, and saved nothing meanwhile. Ctrl-C waits its turn too.

### What else was tried, and was right
- `--print` against a new model, written from NOTES.md, that tries every wording. On 6,000 random
  ships of up to 4 decks, with groups, ties, broken stairs and several doors to a name, all 250,000
  signs had the model's lines, and every summary matched.
- 150 runs of random keys through the built program, at various sizes. None panicked, each export
  matched `--print`, and undoing everything gave the first wording back.
- Plans reached by a link, a dangling link or a pipe. Plans that were empty, cut short, or replaced
  or removed while open. Exports onto the plan by other names. Two copies at once. Ctrl-C and a closed
  terminal on a small ship.
- Wide, right-to-left, combining and invisible characters in names, pastes, and terminals down to
  1 by 1.
- 2,000 destinations or 2,000 starting points on the liner. `--print` took at most 3.4 s.
