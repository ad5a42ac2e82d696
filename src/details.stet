// The panel beside the map, which says what's at the cursor.
import extra/term_ui as ui
import extra/tui { Style }
import ./app { App }
import ./compass { Side }
import ./deck_map
import ./sign { Sign }
import ./survey { Gap, Survey }
import ./wording

const muted = Style { dim: true }

// Signs are white on blue, like real ones.
const board = Style { color: :numbered(15), background: :blue, bold: true }

pub fn show(state: App) {
  places(state)
  node = state.draft.survey.signage.chart.walkways.find(state.cursor) else {
    ui.text("Nothing is drawn here.", style: muted)
    return
  }

  // What's about the chosen side comes first, in case the panel is too short for it all.
  gaps = state.draft.survey.gaps_at(state.cursor).sorted_by(gap => gap.from != state.side)
  is_gap_first = gaps.first()?.from == state.side and state.chosen_sign() != state.side
  if is_gap_first { show_gap(state.draft.survey.value, gaps[0]) }
  with_leftover_rows(() => {
    show_signs(state, node)
    with_leftover_rows(() => {
      for gap in gaps[if is_gap_first { 1 } else { 0 }..] {
        show_gap(state.draft.survey.value, gap)
      }
    })
  })
}

// Otherwise, a panel that's too short takes rows from everything in it.
fn with_leftover_rows(children: fn()) { ui.column(height: :fill, gap: 1, children) }

fn places(state: App) {
  square = state.square()
  if square.destination is some(name) {
    importance = state.draft.plan.importance_of(name)
    suffix = if importance is :normal { "" } else { " ({importance.name})" }
    group = state.draft.plan.group_of(name).map(named => ", in {named}") else ""
    ui.text("● {name}{suffix}{group}", style: deck_map.destination_style)
  }

  if square.start is some(start) {
    ui.text("○ {start.name}, looking {start.looking.toward}", style: deck_map.start_style)
  }

  for side in square.exits.sides() {
    if square.exits.get(side) == :stairs { ui.text("≡ {stairs_text(state, side)}") }
  }
}

fn stairs_text(state: App, side: Side) -> Text {
  ways = state.draft.survey.signage.chart.walkways
  node = ways.nodes[ways.find(state.cursor) else panic("stairs are on a square")]
  served = node.ways.filter(way => way.side == side).filter_map(way => way.stairs_to)
  if served.is_empty() { return "Stairs that lead nowhere" }
  "Stairs to {served.map(level => Text(state.draft.plan.decks[level].name)).join(", ")}"
}

fn show_signs(state: App, node: Size) {
  chosen = state.chosen_sign() else return
  found = state.draft.survey.value
  written = found.signage.signs.get((node, chosen)) else panic("every sign is written")
  others = state.square().signs.sides().size - 1
  ui.column(() => {
    ui.label("Sign facing {chosen.toward}", style: deck_map.sign_style)
    show_board(state, written)
    if others > 0 {
      ui.label("Tab: {others.with_noun("more sign", "more signs")} here", style: muted)
    }
  })
}

// Draws a sign as its reader sees it, with a row for each line that it holds.
pub fn show_board(state: App, written: Sign) {
  found = state.draft.survey.value
  ui.column(padding: (1, 0), style: board, () => {
    for line in wording.in_reading_order(written) {
      ui.text(wording.line_text(state.draft.plan.value, found, written.node, line))
    }

    for _ in written.lines().size..written.line_count { ui.label("·") }
  })
}

fn show_gap(found: Survey, gap: Gap) {
  style = if gap.is_first_guess { deck_map.first_guess_style } else { deck_map.later_guess_style }
  names = gap.destinations.map(index => Text(found.signage.chart.destinations[index].name))
  when = if gap.is_first_guess { "" } else { ", after an earlier guess" }
  ui.column(() => {
    ui.text("? Guessing, looking {gap.from.opposite().toward}", style: style)
    ui.text(
      "On {gap.walk_count.with_noun("walk", "walks")} to {names.join(", ")}{when}: {gap.lapse.message}."
    )
  })
}
