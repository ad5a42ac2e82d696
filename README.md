# Signs for a Ship

Passengers and new crew get lost in corridors that all look alike. This terminal program helps a
ship's hotel manager to plan the direction signs. You draw the decks and hang the signs, and it fills
each sign with the destinations that are most needed there. An imaginary stranger then walks from
every starting point to every destination, and a `?` marks each *gap*, which is a junction where
they're left guessing. When you've closed the gaps, you export the wording for the sign maker.

## Try it on the sample ferry

Build the program, and start a new plan as a small ferry:

    stet build
    tmp/main ferry.json --sample

Below the map, it says "3 of 19 walks guided all the way, guessing at 6 junctions". Press `n` to go
to the worst gap. A terminal of 80 by 24 then shows this:

```
╭ Promenade (2 of 3), bow → ─────────────────╮╭ Square 6,4 ────────────────────╮
│                                            ││≡ Stairs to Main, Lido          │
│  ·  ·  ·  ·  ·  ·  ·  ·  ·  ·  ·  ·  ·  ·  ││                                │
│                                            ││? Guessing, looking aft         │
│  ·  ·  ·  ·  ·  ·  ·  ·  ·  ·  ·  ·  ·  ·  ││On 6 walks to Muster A,         │
│                          Muster A          ││Restaurant, Toilets: no sign    │
│  ·  ·  ·  ·  ·  ·  ╔════════●═════╗  ·  ·  ││faces them.                     │
│                    ║              ║        ││                                │
│  ·  ·  ·  ·  ·  ·  ║  ·  ·  ·  ·  ║  ·  ·  ││Sign facing aft                 │
│ Restaurant         ║              ║     ≡≡ ││ ↑ Cabins (down to Main)        │
│  ·  ◉═════════════◄?≡≡·  ·  ·  ·  ╠═════╡  ││ ↑ Reception (down to Main)     │
│                    ║              ║        ││ ↑ Medical (down to Main)       │
│  ·  ·  ·  ·  ·  ·  ║  ·  ·  ·  ·  ║  ·  ·  ││ ↑ Pool (up to Lido)            │
│        Toilets     ║              ║        ││ ← Muster A                     │
│  ·  ·  ·  ●════════?►═════════════╝  ·  ·  ││ → Toilets                      │
│                                            ││                                │
│  ·  ·  ·  ·  ·  ·  ·  ·  ·  ·  ·  ·  ·  ·  ││                                │
│                                            ││                                │
│  ·  ·  ·  ·  ·  ·  ·  ·  ·  ·  ·  ·  ·  ·  ││                                │
│                                            ││                                │
╰────────────────────────────────────────────╯╰────────────────────────────────╯
Gap 1 of 8. s and then Enter hangs a sign facing forward.
1-9 lines  r rotate  t take down  Tab next sign  s another sign
n next gap  w walks  e export  u undo  ? help  q quit
```

A sign faces its readers. The one here faces aft, so it's read by people who are walking forward, and
the map shows it as `◄`, on the side that they come from. People who come out of the stairs (`≡≡`)
see only its back, so they have to guess.

Press `s` and then Enter to hang a sign that faces them. The `?` goes, and the screen says "5 of 19
walks guided all the way, guessing at 5 junctions". Press `e` to export the wording, and `q` to quit.
The file signs.txt now lists all seven signs, and this is the new one:

```
Promenade, square 6,4, facing forward, holds 4 lines:
  ↑ Restaurant
  ← Toilets
  → Muster A
```

On a sign, ↑ is ahead and ↓ is behind you. The plan is saved as you work, so `tmp/main ferry.json`
opens it again, and `tmp/main ferry.json --print` prints the wording without opening the editor.

## Sign your own ship

`tmp/main ship.json` starts an empty plan if there's no such file. Draw the corridors and stairs, and
name the starting points and destinations. Then go from gap to gap with `n`, which says how to close
each one. `?` lists all the keys and explains the map.

| Keys | What they do |
|-|-|
| arrows, Space | Move, and start or stop drawing a corridor |
| `>` `<` | Add stairs up or down, on one side of the square |
| `]` `[`, `A` `B` | Go up or down a deck, and add one above or below |
| `o`, `d`, `i` | Name a starting point or a destination, and make a destination busy or vital |
| `g` | Put a destination in a group, so that one line can stand for them all |
| `s`, `1`-`9` | Hang a sign, and set how many lines it holds |
| `n`, `w` | Go to the next gap, and list the walks or watch one |
| `e` | Export the wording to signs.txt, or to the file that `--export` names |
| `x`, `u`, `q` | Erase a square, undo, quit |

A sign's lines go to the destinations with the most *need*. A *best route* is the shortest walk that
the program picks from a starting point to a destination. A destination's need at a sign counts its
best routes that have a choice to make while facing that sign. Each counts 1, or 3 if the destination
is busy and 10 if it's vital.

When a sign is too small to name all that's needed, it uses the groups that you've made. "← Food"
stands for everything in Food that the sign doesn't name. "↑ Food (by stairs)" means that each reader
goes to their destination's own deck. The export ends with a directory, which gives each
destination's group and decks.

## Fine points

### Renaming a destination

To rename a destination, type the new name over each of its doors. A name that isn't on the plan
takes that destination's group, and its importance unless the name had a higher one before. The
program can't tell that from a move. So to move a destination onto another's door, remove the other
first, with `d`, Ctrl-U and Enter. A name that has nothing visible in it is refused.

### Idle lines

Once a sign is filled, its idle lines are left off. A line is idle if it names a destination with a
↓, no walk to that destination comes face to face with the sign, and the destination isn't vital.
Nothing takes its place, so a sign may have room to spare, or be blank. An idle line stays only
where its group's line would otherwise stand for it, as in "← Food / ↓ Kiosk" with Kiosk in Food.

### Getting out

`q` and Ctrl-C wait their turn behind your other keys. Closing the terminal, or a signal such as
SIGTERM, drops the keys that are waiting. Either way, and however many more Ctrl-Cs or signals come,
all that the screen has shown is saved first. If it can't be, it's rescued to `unsaved-plans/`, or
else printed, and the program says which.

### Typing ahead, and Esc

On a large ship the screen may lag behind your keys, but they do the same as if you'd waited. One
limit is left. A terminal sends an arrow as Esc, `[` and a letter, so only a pause tells them apart.
If Esc, then `[`, `]`, `O`, `P` or `_`, and then a third key each arrive within 0.05 s of the one
before, they may be taken for an arrow, or be ignored along with the keys that closely follow. That
can happen over a connection that stalls, or when a script sends the keys.

Alt with a key counts as Esc and then that key, so it closes a question. The exceptions are keys
such as the arrows, which most terminals send with Alt as keys of their own.

## What's proved

These things are proved for every ship, of the signs and gaps that the screen and the export are made
from:
- They're up to date after any edit, undo or redo, and every sign that's hung is written.
- No sign has more lines than it holds, counting groups' lines, or has two for one destination or
  group.
- Someone who faces a sign and turns as an arrow says begins a shortest walk, by a corridor or stairs
  that's drawn there. Left and right are their own. A group's line does this for every destination
  in the group that the sign doesn't name, except one on the sign's own square.
- A sign names every destination that can be reached from it, unless it ran out of room or the line
  was idle. Idle lines take up room, since they're left off only after the sign is filled.
- If a sign gives a destination no line, by name or by group, all its lines are for ones that are
  needed there at least as much. Where a group has a line, that line and the group's names all count
  as its most needed destination.
- Groups never cost the most needed destinations their directions. On a sign of 4 lines, say, each of
  the 4 most needed has a line, by name or by group, if it's needed there at all.
- Only idle lines are left off a filled sign. So a line is never taken away if it's for a vital
  destination, or if a best route to its destination faces the sign. No idle line stays, unless its
  group has a line on that sign.
- A stranger reads only a sign that's on their square and faces them. They guess exactly when there's
  a choice of ways, and no such sign has their destination or its group.
- There's a gap wherever the stranger from any starting point has to guess, however often they've
  guessed before, and nowhere else. A walk is called guided only if it arrives with no guess.

Those proofs take it on trust that each destination has the doors, group and importance that you
gave it. They also rest on two things that are checked at every edit: that the distances are the
shortest there are, and that no stranger strays from a shortest walk. It's proved that only true
distances pass.

These things are proved of saving:
- Once the editor stops taking keys, at least one of three things is done with any unsaved work,
  unless the program is ended meanwhile. It's saved, it's rescued, or it's printed. The proof doesn't
  say which.
- Only a save, a rescue and an export write files. A save first checks that the file still holds
  what was last read or written. A rescue only makes a new file. An export first checks that its file
  isn't the open plan.

## What's only tested

Everything else is only tested. The signs, the walks and the export are compared with a slow, plain
model on generated ships, and the rest is tried on examples or on generated keys and signals. The
tests check these things:
- **The plan.** Every corridor and flight that's drawn can be taken, and has the right length. Every
  destination is found, with its doors, decks, group and importance, so one that you made vital is
  treated as vital. "Shortest", "can be reached" and "by stairs" rest on these. Every plan passes the
  two checks that are made at each edit.
- **Filling a sign.** A sign tells and names as many as it can, and has no group's line that it
  doesn't need. The weights are 1, 3 and 10, and ties between ways or lines go as NOTES.md says. An
  idle line stays only where its group's line points another way.
- **Walks and gaps.** A stranger walks the very route that was counted for them. Groups change no
  route and add no guess, and leaving off idle lines changes no route or guess. The list of walks and
  their count leave none out. Each gap has the right reason, count of walks and place in the order,
  and says whether it's a first guess.
- **Editing.** Each edit, undo and redo does what it should to the plan. No group gets a
  destination's name. A new name never makes a door less important or changes its group, and an
  invisible name is refused.
- **The screen.** The map's marks and signs, the panel, a watched walk and the questions show what
  they should. The keys do the same when they're typed ahead of the screen.
- **The export.** Its text and its directory are right, and it leaves other ships' plans alone. Each
  arrow in it is also followed on a ship of 18 decks, 6,900 squares, 100 starting points and 100
  destinations, with and without groups. An edit there takes about 0.2 s.
- **Saving.** The plan is saved as you work, and reads back. Saving is also tried with a full disk, a
  power cut, and several copies of the program that save one file at the same moment.
- **Getting out.** A save is tried first, then a rescue, and the plan is printed only if both fail.
  The program says where the plan went, and leaves the terminal as it found it. The editor stops at a
  signal or a closed terminal, and no signal that can be caught ends the program too soon. What the
  screen has shown is kept with many keys waiting, a slow disk, a stalled terminal or repeated
  signals, and after Ctrl-Z.

`stet prove --thorough` checks the proofs, and `stet test --thorough --scripts` runs the tests.
NOTES.md has the rules that must always hold, and the smaller ones that this page leaves out.
