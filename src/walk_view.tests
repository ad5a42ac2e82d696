import ./deck { LineCount, Start }
import ./model { side_words }
import ./sample { draw }
import ./screen { Desk, paragraphs, screen_after }
import ./ship { Ship }
import ./sketch { at, crossroads, each_maze, empty_ship, stairwell, tee }

test "each turn is told in the stranger's own left and right" {
  (downs, words) = each((0, "left"), (1, "ahead"), (2, "right"))
  choose = "\x1b[B".repeat(downs)
  expect screen_after(crossroads(), "nshw{choose}\r ").contains("The sign says to go {words}.")
}

test "a watched walk shows the line that was followed" {
  (line_count, downs, line) = each((2, 1, "← Food"), (3, 1, "← Food"), (3, 0, "← Bar"))
  var desk = Desk.new(tee(LineCount(line_count)))
  expect paragraphs(desk.press("w{"\x1b[B".repeat(downs)}\r "))[2]
    == "The sign says to go left. They follow \"{line}\"."
}

test "a small terminal shows the line that was followed, and all of its sign" {
  var plan = stairwell()
  plan.apply(:rename_deck(1, "Promenade"))
  plan.apply(:set_destination(at(1, 3, 1), "A la carte Restaurant"))
  plan.apply(:set_sign(at(2, 3), :aft, each(1..=9)))
  var small = Desk.new(plan, rows: 24), tall = Desk.new(plan)
  (shown, whole) = (small.press("w\r "), tall.press("w\r "))
  expect shown.filter(row => row != "") == whole.filter(row => row != "")
}

test "a stranger who sets out facing a wall is told to go back" {
  var plan = crossroads()
  plan.apply(:set_start(at(-2, 0), Start { name: "Gangway", looking: :aft }))
  expect screen_after(plan, "w\r").contains("The only way on is back.")
}

test "stairs are up or down from the deck that the stranger is on" {
  (from, words) = each((Size(0), "up"), (Size(2), "down"))
  var plan = empty_ship(["A", "B", "C"])
  for level in 0..2 { plan.apply(:draw_stairs(at(0, 0, level), :fore, :up)) }
  plan.apply(:set_start(at(0, 0, from), Start { name: "Gangway", looking: :fore }))
  plan.apply(:set_destination(at(0, 0, 1), "Bar"))
  var desk = Desk.new(plan)
  expect paragraphs(desk.press("w\r"))[2].ends_with("They ought to go ahead, and {words} to B.")
}

test "a watched walk tells each of the model's steps, and shows only the sign that's read" (
  seed: u64,
  choice: u8,
) {
  plan = each_maze(seed)
  lines = model.sign_lines(plan)
  var desk = Desk.new(plan)
  found = desk.state.draft.survey
  row = choice % found.journeys.size
  journey = found.journeys[row]
  name = found.signage.chart.destinations[journey.destination].name
  start = found.signage.chart.walkways.nodes[found.signage.chart.origins[journey.origin].node].spot
  walk = model.walks(plan, name).first_where(walk => walk.start == start) else panic("it's a walk")

  var panel = desk.press("w{"\x1b[B".repeat(row)}\r")
  for taken, visit in walk.visits {
    expect desk.state.cursor == visit.spot
    seen = lines.get((visit.spot, visit.from))
    left = walk.visits[taken..].sum(later => later.move.length).with_noun("square", "squares")
    followed = if seen is some(listed) {
      model.followed_line(plan, visit, listed, name)
    } else {
      none
    }

    expect paragraphs(panel)[..3] == [
      "Cabin to {name}",
      "Looking {side_words(visit.from.opposite())}, with {left} to go.",
      advice(plan, visit, followed),
    ]

    rows = seen.map(listed => model.board(plan, visit.spot, visit.from, listed)) else []
    expect screen.board(panel) == rows
    panel = desk.press("l")
  }

  expect panel.has("They've arrived.") == not walk.visits.is_empty()
}

fn advice(plan: Ship, visit: model.Visit, followed: Text?) -> Text {
  var course = Text(model.turn(visit.from, visit.move).1)
  if model.climb(plan, visit.spot, visit.move) is some(stairs) { course.add(", and {stairs}") }
  if followed is some(line) {
    return "The sign says to go {course}. They follow \"{line}\"."
  }

  if not visit.has_choice { return "The only way on is {course}." }

  reason = model.lapse_words(model.lapse(plan, visit.spot, visit.from))
  "They have to guess, as {reason}. They ought to go {course}."
}

test "the list counts a walk's guesses, and tells one that has no route" {
  var plan = crossroads()
  draw(edit plan, at(0, 2), "f")
  plan.apply(:wall_off(at(1, 0), :fore))
  rows = screen_after(plan, "w").lines().map(line => line.words().list().join(" "))
  for row in ["Gangway Bar 1 guess ", "Gangway Gym no route", "Gangway Spa 2 guesses"] {
    expect rows.any(shown => shown.contains(row))
  }
}
