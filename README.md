# Signs for a Ship

Draw a ship's decks in a terminal, hang direction signs, and have their arrows written for you. An
imaginary stranger walks from every starting point to every destination, and a `?` marks each
junction where they're left guessing.

```
╭ Promenade (2 of 3), bow → ─────────────────╮╭ Square 6,4 ────────────────────╮
│                          Muster A          ││? Guessing, looking aft         │
│  ·  ·  ·  ·  ·  ·  ╔════════●═════╗  ·  ·  ││On 6 walks to Muster A,         │
│                    ║              ║        ││Restaurant, Toilets: no sign    │
│  ·  ·  ·  ·  ·  ·  ║  ·  ·  ·  ·  ║  ·  ·  ││faces them.                     │
│ Restaurant         ║              ║     ≡≡ ││                                │
│  ·  ◉═════════════◄?≡≡·  ·  ·  ·  ╠═════╡  ││Sign facing aft                 │
│                    ║              ║        ││ ↑ Pool (up to Lido)            │
│        Toilets     ║              ║        ││ ← Muster A                     │
│  ·  ·  ·  ●════════?►═════════════╝  ·  ·  ││ → Toilets                      │
╰────────────────────────────────────────────╯╰────────────────────────────────╯
```

## Running it

    stet build                      # writes tmp/main
    tmp/main ferry.json --sample    # starts a new plan as a small ferry
    tmp/main ship.json              # opens a plan, or starts an empty one
    tmp/main ferry.json --print     # prints the wording of every sign

On the ferry, press `n` to go to the worst gap, and `s` and Enter to hang the sign that it needs.
The plan is saved as you work. `?` lists the keys and explains the map.

| Keys | What they do |
|-|-|
| arrows, Space | Move, and start or stop drawing a corridor |
| `>` `<` | Add stairs up or down, on one side of the square |
| `]` `[`, `A` `B` | Go up or down a deck, and add one above or below |
| `o`, `d`, `i` | Name a starting point or a destination, and make a destination busy or vital |
| `g` | Put a destination in a group, so that one line can stand for them all |
| `s`, `1`-`9` | Hang a sign, and set how many lines it holds |
| `n`, `w` | Go to the next gap, and list the walks or watch one |
| `e` | Export the wording to signs.txt, or to the file that `--export` names |
| `x`, `u`, `q` | Erase a square, undo, quit |

A sign faces its readers: one that faces aft is read by people who are walking forward, and the map
shows it as `◄`, on the side that they come from. On a sign, ↑ is ahead and ↓ is behind you.

To rename a destination, type the new name over each of its doors. A name that isn't on the plan
takes that destination's group, and its importance unless the name had a higher one before. The
program can't tell that from a move. So to move a destination onto another's door, remove the other
first, with `d`, Ctrl-U and Enter. A name that has nothing visible in it is refused.

When a sign is too small to name all that's needed, it uses groups: "← Food" stands for everything
in Food that the sign doesn't name. "↑ Food (by stairs)" means that each goes to their destination's
own deck. The export then ends with a directory, which gives each destination's group and decks.

Once a sign is filled, its idle lines are left off. A line is idle if it names a destination with a
↓, no walk to that destination comes face to face with the sign, and the destination isn't vital.
Nothing takes its place, so a sign may have room to spare, or be blank. An idle line stays only
where its group's line would otherwise stand for it, as in "← Food / ↓ Kiosk" with Kiosk in Food.

### Typing ahead, and getting out

On a large ship the screen may lag behind your keys, but they do the same as if you'd waited. One
limit is left. A terminal sends an arrow as Esc, `[` and a letter, so only a pause tells them apart.
If Esc, then `[`, `]`, `O`, `P` or `_`, and then a third key each arrive within 0.05 s of the one
before, they may be taken for an arrow, or be ignored along with the keys that closely follow. That
can happen over a connection that stalls, or when a script sends the keys.

Alt with a key counts as Esc and then that key, so it closes a question. The exceptions are keys
such as the arrows, which most terminals send with Alt as keys of their own.

`q` and Ctrl-C wait their turn behind your other keys. Closing the terminal, or a signal such as
SIGTERM, drops the keys that are waiting. Either way, and however many more Ctrl-Cs or signals come,
all that the screen has shown is saved first. If it can't be, it's rescued to `unsaved-plans/`, or
else printed, and the program says which.

## What's proved, and what's tested

Two terms are used below. A *best route* is the shortest walk that the program picks from a starting
point to a destination. A destination's *need* at a sign counts its best routes that have a choice
to make while facing that sign. Each counts 1, or 3 if the destination is busy and 10 if it's vital.

Proved for every ship, of the signs and gaps that the screen and the export are made from:
- They're up to date after any edit, undo or redo, and every sign that's hung is written.
- No sign has more lines than it holds, counting groups' lines, or has two for one destination or
  group.
- Someone who faces a sign and turns as an arrow says begins a shortest walk, by a corridor or stairs
  that's drawn there. Left and right are their own. A group's line does this for every destination
  in the group that the sign doesn't name, except one on the sign's own square.
- A sign names every destination that can be reached from it, unless it ran out of room or the line
  was idle. Idle lines take up room, since they're left off only after the sign is filled.
- If a sign gives a destination no line, by name or by group, all its lines are for ones that are
  needed there at least as much. Where a group has a line, that line and the group's names all count
  as its most needed destination.
- Groups never cost the most needed destinations their directions. On a sign of 4 lines, say, each of
  the 4 most needed has a line, by name or by group, if it's needed there at all.
- Only idle lines are left off a filled sign. So a line is never taken away if it's for a vital
  destination, or if a best route to its destination faces the sign. No idle line stays, unless its
  group has a line on that sign.
- A stranger reads only a sign that's on their square and faces them. They guess exactly when there's
  a choice of ways, and no such sign has their destination or its group.
- There's a gap wherever the stranger from any starting point has to guess, however often they've
  guessed before, and nowhere else. A walk is called guided only if it arrives with no guess.

Those proofs take it on trust that each destination has the doors, group and importance that you
gave it. So it's only tested that one you made vital is treated as vital. They also rest on two
checks that run at every edit: that the distances are the shortest there are, and that no stranger
strays from a shortest walk. It's proved that only true distances pass. That every plan passes both
checks is only tested.

Proved of saving:
- Once the editor stops taking keys, any unsaved changes are saved, or else rescued to
  `unsaved-plans/`, or else printed, if the program isn't ended meanwhile. That the editor does stop
  at a signal or a closed terminal, and that no signal ends the program too soon, are only tested.
- Only a save, a rescue and an export write files. A save first checks that the file still holds
  what was last read or written. A rescue only makes a new file. An export first checks that its file
  isn't the open plan. That it also leaves other ships' plans alone is only tested.

Only tested, against a plain model on generated ships and by examples:
- That every corridor and flight that's drawn can be taken, how long each is, and that every
  destination is found, with its decks. "Shortest", "can be reached" and "by stairs" rest on these.
- That a sign is filled to tell and name as many as it can, and has no group's line that it doesn't
  need. The model tries every allowed wording.
- That groups change no route and add no guess, and that leaving off idle lines changes no route or
  guess.
- That an idle line stays only where its group's line points another way.
- That the list of walks, and the count of them, leave none out.
- The weights 1, 3 and 10, ties between ways or between lines, and that a stranger walks the very
  route that was counted for them.
- A gap's reason, its count of walks, whether it's a first guess, and the order of the gaps.
- All that you see: the map's marks and signs, the panel, a watched walk, the questions and the keys.
- The exported text and its directory. Each arrow in it is also followed on a ship of 18 decks,
  6,900 squares, 100 starting points and 100 destinations, with and without groups. An edit there
  takes about 0.2 s.

Also only tested:
- What each edit, undo and redo does to the plan, and that no group gets a destination's name.
- That a new name never makes a door less important or changes its group, and that an invisible name
  is refused.
- That keys do the same when they're typed ahead of the screen.
- That a saved plan reads back, and that it's saved as you work, with a full disk, a power cut,
  signals, and several copies of the program saving one file at the same moment.
- That what the screen has shown is kept with many keys waiting, a slow disk, a stalled terminal or
  repeated signals, and that the program says where a rescued plan went.
