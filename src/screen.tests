// Helpers that type into the editor and read its screen. A Session runs the view with no terminal.
import extra/term_ui as ui
import ./app { App }
import ./ship { Ship, Spot }
import ./view

// An editor that's kept open. `screen` is what it last drew.
pub data Desk { state: App, session: ui.Session, screen: Text = "" }

// By default, its screen is tall enough for all that a square of a maze can have to say.
pub fn Desk.new(plan: Ship, rows: Int = 40) -> Desk {
  var desk = Desk { state: App.new(plan), session: ui.Session.new((80, rows)) }
  desk.render()
  desk
}

pub fn Desk.render(edit self) {
  @screen = @session
    .render((edit provider) => with ui.View = edit provider { view.show(edit @state) })
    .text()
}

// Returns the rows of the panel beside the map, without its border.
pub fn Desk.press(edit self, keys: Str) -> List<Text> {
  @session.send_keys(keys, uses_alt: false)
  @render()
  @screen.lines().filter_map(row => {
    (_, panel) = row.cut_text("││")
    Text((try panel).trim_suffix("│").trim())
  })
}

pub fn Desk.plan(self) -> Ship { @state.draft.plan.value }

// A new desk of 80 by 24, once these keys have been pressed.
pub fn desk_after(plan: Ship, keys: Str) -> Desk {
  var desk = Desk.new(plan, rows: 24)
  _ = desk.press(keys)
  desk
}

pub fn screen_after(plan: Ship, keys: Str) -> Text { desk_after(plan, keys).screen }

pub fn Desk.go_to(edit self, spot: Spot) -> List<Text> {
  from = @state.cursor
  @press(
    keys_for(spot.deck - from.deck, "[", "]")
      + keys_for(spot.point.x - from.point.x, "h", "l")
      + keys_for(spot.point.y - from.point.y, "k", "j")
  )
}

fn keys_for(change: Int, less: Str, more: Str) -> Text {
  (if change < 0 { less } else { more }).repeat(change.abs())
}

// The panel's paragraphs, each on one line.
pub fn paragraphs(panel: [Text]) -> List<Text> {
  panel.split_where(row => row.is_empty()).map(rows => rows.join(" ")).filter(text => text != "")
}

// The rows of the sign that the panel shows, in sorted order. A spare row is a dot.
pub fn board(panel: [Text]) -> List<Text> {
  panel.filter(row => ["↑", "←", "→", "↓", "·"].any(glyph => row.starts_with(glyph))).sorted()
}
