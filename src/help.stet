// The page that explains the map and lists the keys.
import extra/term_ui as ui
import extra/tui { Style }
import ./deck_map

const legend: [(Str, Str, Style)] = [
  ("═╬═", "corridors", Style {}),
  ("≡≡", "stairs", Style { bold: true }),
  ("○", "starting point", deck_map.start_style),
  ("●", "destination", deck_map.destination_style),
  ("◉", "both of those", deck_map.destination_style),
  ("◄►▲▼", "a sign, pointing at its readers", deck_map.sign_style),
  ("↕", "two signs that face each other", deck_map.sign_style),
  ("?", "red: guidance runs out here", deck_map.first_guess_style),
  ("?", "yellow: a later guess", deck_map.later_guess_style),
]

const looking_keys: [(Str, Str)] = [
  ("n", "go to the next gap"),
  ("w", "list the walks, and watch one"),
  ("e", "export the signs' wording"),
  ("u U", "undo, redo"),
  ("q", "quit (it saves as you work)"),
]

const drawing_keys: [(Str, Str)] = [
  ("←↑↓→", "move (or h j k l)"),
  ("Space", "start or stop a corridor"),
  ("> <", "stairs up, stairs down"),
  ("c x", "cut one side, erase this square"),
  ("o", "starting point"),
  ("d i", "destination, its importance"),
  ("g", "its group, such as Food or Aft"),
]

const deck_keys: [(Str, Str)] = [
  ("] [", "deck above, deck below"),
  ("A B", "add a deck above, below"),
  ("R X", "rename, remove this deck"),
]

const sign_keys: [(Str, Str)] = [
  ("s", "hang a sign"),
  ("1-9", "how many lines it holds"),
  ("r t", "rotate it, take it down"),
  ("Tab", "the next sign here"),
]

pub fn show() {
  ui.scroll("help", () => ui.row(gap: 2, () => {
    ui.column(width: :fill, gap: 1, () => {
      key_list("Drawing", drawing_keys)
      key_list("Decks", deck_keys)
      key_list("Signs", sign_keys)
    })

    ui.column(width: :fill, gap: 1, () => {
      key_list("Checking", looking_keys)
      ui.column(() => {
        ui.label("The map", style: Style { underline: true })
        for (glyphs, meaning, style) in legend { entry(glyphs, meaning, style) }
      })

      ui.label("One line can stand for a group (g).")
    })
  }))
}

fn key_list(title: Str, keys: [(Str, Str)]) {
  ui.column(() => {
    ui.label(title, style: Style { underline: true })
    for (key, meaning) in keys { entry(key, meaning, Style { bold: true }) }
  })
}

fn entry(symbol: Str, meaning: Str, style: Style) {
  ui.row(() => {
    ui.label(symbol, style: style, width: :fixed(6))
    ui.label(meaning)
  })
}
