# Signs for a Ship

Draw a ship's decks in a terminal, hang direction signs, and have their arrows written for you. An
imaginary stranger walks from every starting point to every destination, and a `?` marks each
junction where they're left guessing.

```
╭ Promenade (2 of 3), bow → ─────────────────╮╭ Square 6,4 ────────────────────╮
│                          Muster A          ││? Guessing, looking aft         │
│  ·  ·  ·  ·  ·  ·  ╔════════●═════╗  ·  ·  ││On 6 walks to Muster A,         │
│                    ║              ║        ││Restaurant, Toilets: no sign    │
│  ·  ·  ·  ·  ·  ·  ║  ·  ·  ·  ·  ║  ·  ·  ││faces them.                     │
│ Restaurant         ║              ║     ≡≡ ││                                │
│  ·  ◉═════════════◄?≡≡·  ·  ·  ·  ╠═════╡  ││Sign facing aft                 │
│                    ║              ║        ││ ↑ Pool (up to Lido)            │
│        Toilets     ║              ║        ││ ← Muster A                     │
│  ·  ·  ·  ●════════?►═════════════╝  ·  ·  ││ → Toilets                      │
╰────────────────────────────────────────────╯╰────────────────────────────────╯
```

## Running it

    stet build                      # writes tmp/main
    tmp/main ferry.json --sample    # starts a new plan as a small ferry
    tmp/main ship.json              # opens a plan, or starts an empty one
    tmp/main ferry.json --print     # prints the wording of every sign

On the ferry, press `n` to go to the worst gap, and `s` and Enter to hang the sign that it needs.
The plan is saved as you work. `?` lists every key and explains the map.

| Keys | What they do |
|-|-|
| arrows, Space | Move, and start or stop drawing a corridor |
| `>` `<` | Add stairs up or down, on one side of the square |
| `]` `[`, `A` `B` | Go up or down a deck, and add one above or below |
| `o`, `d`, `i` | Name a starting point or a destination, and make a destination busy or vital |
| `s`, `1`-`9` | Hang a sign, and set how many lines it holds |
| `n`, `w` | Go to the next gap, and list the walks or watch one |
| `e` | Export the wording to signs.txt, or to the file that `--export` names |
| `x`, `u`, `q` | Erase a square, undo, quit |

A sign faces its readers: one that faces aft is read by people who are walking forward, and the map
shows it as `◄`, on the side that they come from. On a sign, ↑ is ahead and ↓ is behind you.

## What's proved, and what's tested

Proved, for every ship:
- No sign has more lines than it holds.
- Someone who faces a sign and turns as an arrow says takes a corridor or stairs that begins a
  shortest walk, so they always have less far to go. Left and right are theirs, and not the plan's.
- A stranger reads only a sign that's on their square and faces them.
- At each step, a stranger guesses just when they have a choice of ways, and no such sign names
  their destination.
- A sign leaves off a destination that can be reached only if it's full of ones that are needed
  there at least as much. Counting those needs is only tested.

Checked each time the plan changes: the remaining walks are the shortest that there are. It's proved
that the check passes only the true lengths.

Only tested:
- Turning the drawing into corridors, stairs and a stranger's choices, that every sign you hang is
  written, and gathering the guesses into marks. These are compared with a plain model on generated
  ships. Marks after a stranger's first guess are tested by examples.
- The exported text. Each arrow in it is followed on a ship of 18 decks, 6,900 squares, 100 starting
  points and 100 destinations, where an edit takes about 0.15 s.
- The screen, the keys and undo.
- Saving, with a full disk, a power cut, signals, and several copies of the program on one file.
