# Signs for a Ship

Draw a ship's decks in a terminal, hang direction signs, and have their arrows written for you. An
imaginary stranger walks from every starting point to every destination, and a `?` marks each
junction where they're left guessing.

```
╭ Promenade (2 of 3), bow → ─────────────────╮╭ Square 6,4 ────────────────────╮
│                          Muster A          ││? Guessing, looking aft         │
│  ·  ·  ·  ·  ·  ·  ╔════════●═════╗  ·  ·  ││On 6 walks to Muster A,         │
│                    ║              ║        ││Restaurant, Toilets: no sign    │
│  ·  ·  ·  ·  ·  ·  ║  ·  ·  ·  ·  ║  ·  ·  ││faces them.                     │
│ Restaurant         ║              ║     ≡≡ ││                                │
│  ·  ◉═════════════◄?≡≡·  ·  ·  ·  ╠═════╡  ││Sign facing aft                 │
│                    ║              ║        ││ ↑ Pool (up to Lido)            │
│        Toilets     ║              ║        ││ ← Muster A                     │
│  ·  ·  ·  ●════════?►═════════════╝  ·  ·  ││ → Toilets                      │
╰────────────────────────────────────────────╯╰────────────────────────────────╯
```

## Running it

    stet build                      # writes tmp/main
    tmp/main ferry.json --sample    # starts a new plan as a small ferry
    tmp/main ship.json              # opens a plan, or starts an empty one
    tmp/main ferry.json --print     # prints the wording of every sign

On the ferry, press `n` to go to the worst gap, and `s` and Enter to hang the sign that it needs.
The plan is saved as you work. `?` lists the keys and explains the map.

| Keys | What they do |
|-|-|
| arrows, Space | Move, and start or stop drawing a corridor |
| `>` `<` | Add stairs up or down, on one side of the square |
| `]` `[`, `A` `B` | Go up or down a deck, and add one above or below |
| `o`, `d`, `i` | Name a starting point or a destination, and make a destination busy or vital |
| `g` | Put a destination in a group, so that one line can stand for them all |
| `s`, `1`-`9` | Hang a sign, and set how many lines it holds |
| `n`, `w` | Go to the next gap, and list the walks or watch one |
| `e` | Export the wording to signs.txt, or to the file that `--export` names |
| `x`, `u`, `q` | Erase a square, undo, quit |

A sign faces its readers: one that faces aft is read by people who are walking forward, and the map
shows it as `◄`, on the side that they come from. On a sign, ↑ is ahead and ↓ is behind you.

When a sign is too small to name all that's needed, it uses groups: "← Food" stands for everything
in Food that the sign doesn't name. "↑ Food (by stairs)" means that each goes to their destination's
own deck. The export then ends with a directory, which gives each destination's group and decks.

Once a sign is filled, its idle lines are left off. A line is idle if it names a destination with a
↓, no walk to that destination comes face to face with the sign, and the destination isn't vital.
Nothing takes its place, so a sign may have room to spare, or be blank. An idle line stays only
where its group's line would otherwise stand for it, as in "← Food / ↓ Kiosk" with Kiosk in Food.

## What's proved, and what's tested

Proved for every ship, of the signs and gaps that the screen and the export are made from:
- They're those of the plan as it is now, after any edit, undo or redo. Every sign that's hung is
  written.
- No sign has more lines than it holds, counting groups' lines, or has two for one destination or
  group.
- Someone who faces a sign and turns as an arrow says takes a corridor or stairs that's drawn there
  and begins a shortest walk, so they always have less far to go. Left and right are theirs, and not
  the plan's. That holds of a group's line for every destination in the group that the sign doesn't
  name, unless it's on the sign's square.
- A sign leaves a destination that can be reached unnamed only if its line was idle, or the sign was
  full before its idle lines were left off. It leaves one untold, by name or by group, only if all
  its lines are for ones that are needed there at least as much. Where a group has a line, that line
  and the group's names count as its most needed destination. A need is the number of best routes,
  from all the starting points, that have a choice to make while facing the sign, times the
  destination's weight.
- Only idle lines are left off a filled sign, so never one for a vital destination, or one that's
  read on the best route from any starting point. No idle line stays, unless its group has a line on
  that sign. That the group's line then points another way, and that strangers go and guess just as
  they would if idle lines stayed, is only tested.
- Groups never cost the most needed destinations their directions. A sign of N lines tells each of
  the first N in order of need, if some walk has to choose there for it. That those N are the ones
  it names without groups, and that groups change no route, is only tested.
- A stranger reads only a sign that's on their square and faces them. They guess just when they have
  no single way on, and no such sign has their destination or its group.
- There's a gap wherever the stranger from any starting point has to guess, however often they've
  guessed before, and nowhere else. A walk is called guided only if it arrives with no guess.

Proved of saving:
- The editor doesn't end with unsaved changes until the plan has been saved, copied to
  `unsaved-plans/` or printed. It knows of changes by a count, which every edit, undo and redo raises.
  That says nothing of a kill, a power cut or a panic outside the screen.
- Only a save, a rescue and an export write files. A save and a rescue write the plan that they're
  given. A save goes through the library's check that the file still holds what was last read or
  written, a rescue only makes a new file, and an export first checks that its file isn't the plan.
  That it also leaves other ships' plans alone is only tested.

Checked each time the plan changes: the remaining walks are the shortest that there are, and no
stranger's step strays from one. It's proved that the first check passes only the true lengths. The
proofs above are about the edits that get past these checks. It's only tested that they all do.

Only tested, against a plain model on generated ships and by examples:
- That every corridor and flight that's drawn can be taken, how long each is, and that every
  destination is found, with its doors, its decks and its group. "Shortest", "can be reached" and
  "by stairs" rest on these.
- That a sign is filled to tell and name as many as it can, and has no group's line that it doesn't
  need. The model tries every allowed wording.
- That the list of walks, and the count of them, leave none out.
- The weights 1, 3 and 10, ties between ways or between lines, and that a stranger walks the very
  route that was counted for them.
- A gap's reason, its count of walks, whether it's a first guess, and the order of the gaps.
- All that you see: the map's marks and signs, the panel, a watched walk, the questions and the keys.
- The exported text and its directory. Each arrow in it is also followed on a ship of 18 decks,
  6,900 squares, 100 starting points and 100 destinations, with and without groups. An edit there
  takes about 0.2 s.

Also only tested:
- What each edit, undo and redo does to the plan, and that no group gets a destination's name.
- That a saved plan reads back, and that it's saved as you work, with a full disk, a power cut,
  signals, and several copies of the program saving one file at the same moment.
