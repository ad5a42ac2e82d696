// A Session runs the view with no terminal.
import ./sample { ferry }
import ./ship { Ship }
import ./sketch { at, crossroads }

fn render(edit session: ui.Session, edit state: App) -> Text {
  session.render((edit provider) => with ui.View = edit provider { show(edit state) }).text()
}

// Returns the state and the screen after these keys are typed.
fn after(plan: Ship, keys: Str) -> (App, Text) {
  var state = App.new(plan), session = ui.Session.new((80, 24))
  _ = render(edit session, edit state)
  session.send_keys(keys, uses_alt: false)
  screen = render(edit session, edit state)
  (state, screen)
}

fn screen_after(plan: Ship, keys: Str) -> Text { after(plan, keys).1 }

test "arrows and letters move the cursor, and brackets change deck" {
  expect after(ferry(), "\x1b[C\x1b[C\x1b[B\x1b[Dljk]").0.cursor == at(3, 3, 1)
  expect screen_after(ferry(), "]]]").contains("This is the top deck.")
  expect not screen_after(ferry(), "]]]l").contains("This is the top deck.")
}

test "the map scrolls to follow the cursor" {
  expect screen_after(ferry(), "").contains("Gangway")
  expect not screen_after(ferry(), "l".repeat(30)).contains("Gangway")
}

test "n visits each gap in turn, and says who is guessing there" {
  gaps = App.new(ferry()).draft.survey.gaps
  for count in 1..=gaps.size + 1 {
    (state, _) = after(ferry(), "n".repeat(count))
    gap = gaps[(count - 1) % gaps.size]
    expect state.cursor == gap.spot and state.side == gap.from
  }

  expect screen_after(crossroads(), "n").contains("3 walks to Bar, Gym, Spa")
}

test "the panel shows a sign's wording, and Tab shows the next sign" {
  var plan = crossroads()
  plan.apply(:set_sign(at(0, 0), :aft, 3))
  plan.apply(:set_sign(at(0, 0), :fore, 3))
  expect screen_after(plan, "ll").contains("← Bar")
  expect screen_after(plan, "ll\t").contains("→ Bar")
}

test "a screen of any size can be drawn" (columns: u8, rows: u8) {
  var state = App.new(ferry()), session = ui.Session.new((Int(columns), Int(rows)))
  session.send_keys("n")
  expect render(edit session, edit state).lines().size <= rows
}
