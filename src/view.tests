// A Session runs the view with no terminal.
import ./sample { draw, ferry }
import ./ship { Ship }
import ./sketch { at, crossroads, empty_ship }

fn render(edit session: ui.Session, edit state: App) -> Text {
  session.render((edit provider) => with ui.View = edit provider { show(edit state) }).text()
}

// Returns the state and the screen after these keys are typed.
fn after(plan: Ship, keys: Str) -> (App, Text) {
  var state = App.new(plan), session = ui.Session.new((80, 24))
  _ = render(edit session, edit state)
  session.send_keys(keys, uses_alt: false)
  screen = render(edit session, edit state)
  (state, screen)
}

fn screen_after(plan: Ship, keys: Str) -> Text { after(plan, keys).1 }

test "arrows and letters move the cursor, and brackets change deck" {
  expect after(ferry(), "\x1b[C\x1b[C\x1b[B\x1b[Dljk]").0.cursor == at(3, 3, 1)
  expect screen_after(ferry(), "]]]").contains("This is the top deck.")
  expect not screen_after(ferry(), "]]]l").contains("This is the top deck.")
}

test "the map scrolls to follow the cursor" {
  expect screen_after(ferry(), "").contains("Gangway")
  expect not screen_after(ferry(), "l".repeat(30)).contains("Gangway")
}

test "n visits each gap in turn, and says who is guessing there" {
  gaps = App.new(ferry()).draft.survey.gaps
  for count in 1..=gaps.size + 1 {
    (state, _) = after(ferry(), "n".repeat(count))
    gap = gaps[(count - 1) % gaps.size]
    expect state.cursor == gap.spot and state.side == gap.from
  }

  expect screen_after(crossroads(), "n").contains("3 walks to Bar, Gym, Spa")
}

test "the panel shows a sign's wording, and Tab shows the next sign" {
  var plan = crossroads()
  plan.apply(:set_sign(at(0, 0), :aft, 3))
  plan.apply(:set_sign(at(0, 0), :fore, 3))
  expect screen_after(plan, "ll").contains("← Bar")
  expect screen_after(plan, "ll\t").contains("→ Bar")
}

fn plan_after(plan: Ship, keys: Str) -> Ship { after(plan, keys).0.draft.plan.value }

test "moving draws a corridor between two presses of Space" {
  var expected = Ship.new()
  draw(edit expected, at(2, 4), "ffs")
  expect plan_after(Ship.new(), "l llj hh") == expected
}

test "stairs take the cursor with them, and Enter carries on the same stairwell" {
  var expected = empty_ship(["A", "B", "C"])
  for level in 0..2 { expected.apply(:draw_stairs(at(1, 4, level), :port, :up)) }
  (state, screen) = after(empty_ship(["A", "B", "C"]), ">k>\r>")
  expect state.draft.plan.value == expected and state.cursor == at(1, 4, 2)
  expect screen.contains("Stairs to A, B") and screen.contains("There's no deck to go up to.")
}

test "a corridor stops at stairs, and says why" {
  (state, screen) = after(empty_ship(["A", "B"]), ">l l")
  expect state.cursor == at(1, 4, 1) and screen.contains("There are stairs in the way.")
}

test "c cuts one side, x erases a square, and Esc cancels" {
  expect screen_after(crossroads(), "llck").contains("1 with no route")
  expect screen_after(crossroads(), "llx").contains("3 with no route")
  expect plan_after(crossroads(), "llc\x1bk") == crossroads()
}

test "undo takes the cursor to what it puts back" {
  (state, _) = after(crossroads(), "llxjjju")
  expect state.draft.plan.value == crossroads() and state.cursor == at(0, 0)
  expect plan_after(crossroads(), "llxuU") == plan_after(crossroads(), "llx")
}

test "a screen of any size can be drawn" (columns: u8, rows: u8) {
  var state = App.new(ferry()), session = ui.Session.new((Int(columns), Int(rows)))
  session.send_keys("n")
  expect render(edit session, edit state).lines().size <= rows
}
