// Helpers that type into the editor and read its screen. A Session runs the view with no terminal.
import extra/term_ui as ui
import ./app { App }
import ./ship { Ship, Spot }
import ./view

pub fn render(edit session: ui.Session, edit state: App) -> Text {
  session.render((edit provider) => with ui.View = edit provider { view.show(edit state) }).text()
}

// Returns the state and the screen after these keys are typed.
pub fn after(plan: Ship, keys: Str) -> (App, Text) {
  var state = App.new(plan), session = ui.Session.new((80, 24))
  _ = render(edit session, edit state)
  session.send_keys(keys, uses_alt: false)
  screen = render(edit session, edit state)
  (state, screen)
}

pub fn screen_after(plan: Ship, keys: Str) -> Text { after(plan, keys).1 }

// An editor that's kept open. By default, its screen is tall enough for all that a square of a maze
// can have to say.
pub data Desk { state: App, session: ui.Session }

pub fn Desk.new(plan: Ship, rows: Int = 40) -> Desk {
  var desk = Desk { state: App.new(plan), session: ui.Session.new((80, rows)) }
  _ = desk.press("")
  desk
}

// Returns the rows of the panel beside the map, without its border.
pub fn Desk.press(edit self, keys: Str) -> List<Text> {
  @session.send_keys(keys, uses_alt: false)
  render(edit @session, edit @state).lines().filter_map(row => {
    (_, panel) = row.cut_text("││")
    Text((try panel).trim_suffix("│").trim())
  })
}

pub fn Desk.go_to(edit self, spot: Spot) -> List<Text> {
  from = @state.cursor
  @press(
    keys_for(spot.deck - from.deck, "[", "]")
      + keys_for(spot.point.x - from.point.x, "h", "l")
      + keys_for(spot.point.y - from.point.y, "k", "j")
  )
}

fn keys_for(change: Int, less: Str, more: Str) -> Text {
  (if change < 0 { less } else { more }).repeat(change.abs())
}

// The panel's paragraphs, each on one line.
pub fn paragraphs(panel: [Text]) -> List<Text> {
  panel.split_where(row => row.is_empty()).map(rows => rows.join(" ")).filter(text => text != "")
}

// The rows of the sign that the panel shows, in sorted order. A spare row is a dot.
pub fn board(panel: [Text]) -> List<Text> {
  panel.filter(row => ["↑", "←", "→", "↓", "·"].any(glyph => row.starts_with(glyph))).sorted()
}
