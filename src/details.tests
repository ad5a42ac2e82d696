import ./compass { BySide }
import ./deck { LineCount, Name, Start }
import ./model { side_words }
import ./sample { draw }
import ./screen { Desk, desk_after, paragraphs, screen_after }
import ./ship { Ship }
import ./sketch { Three, at, crossroads, drawn_spots, each_maze, maze, shop_tee }

test "a full sign shows its own lines, and not those that it had no room for" {
  var plan = crossroads()
  plan.apply(:set_sign(at(0, 0), :aft, 2))
  var desk = Desk.new(plan)
  expect paragraphs(desk.go_to(at(0, 0))) == [
    "Sign facing aft ↑ Gym ← Bar",
    "? Guessing, looking forward On 1 walk to Spa: the sign is full.",
  ]
}

test "an idle line leaves an empty row, and comes and goes with each edit and undo" {
  var desk = Desk.new(shop_tee())
  for (keys, rows) in [
    ("", "← Bar → Gym · ·"),
    ("i", "← Bar → Gym · ·"),
    ("i", "← Bar → Gym ↓ Shop ·"),
    ("u", "← Bar → Gym · ·"),
  ] {
    _ = (desk.go_to(at(0, 3)), desk.press(keys))
    expect paragraphs(desk.go_to(at(2, 3))) == ["Sign facing aft {rows}"]
  }
}

test "Tab shows each sign of a square, with the model's lines and no more rows than it holds" (
  seed: u64,
  level: Three,
) {
  plan = each_maze(seed)
  lines = model.sign_lines(plan)
  var desk = Desk.new(plan)
  for spot in drawn_spots(plan).filter(spot => spot.deck == level) {
    facings = plan.square(spot).signs.sides()
    var panel = desk.go_to(spot), shown = List<Side>()
    if facings.is_empty() { expect screen.board(panel).is_empty() }

    for _ in facings {
      [facing] = facings.filter(side => panel.has("Sign facing {side_words(side)}"))
        else panic("one sign is shown at a time")
      expect screen.board(panel) == model.board(plan, spot, facing, lines[(spot, facing)])
      shown.push(facing)
      panel = desk.press("\t")
    }

    expect Set.of(shown) == Set.of(facings)
  }
}

test "a square tells of each of its gaps, and of no others" (seed: u64, level: Three) {
  plan = maze(seed)
  found = Survey.new(plan)
  var desk = Desk.new(plan)
  for spot in drawn_spots(plan).filter(spot => spot.deck == level) {
    expected = found.gaps.filter(gap => gap.spot == spot).map(gap => {
      names = gap.destinations.map(index => Text(found.signage.chart.destinations[index].name))
      walks = "{gap.walk_count.with_noun("walk", "walks")} to {names.join(", ")}"
      when = if gap.is_first_guess { "" } else { ", after an earlier guess" }
      looking = side_words(gap.from.opposite())
      "? Guessing, looking {looking} On {walks}{when}: {model.lapse_words(gap.lapse)}."
    })

    told = paragraphs(desk.go_to(spot)).filter(text => text.starts_with("?"))
    expect told.sorted() == expected.sorted()
  }
}

// A crossroads that has this many more destinations ahead of it.
fn crowded_crossroads(room_count: Int) -> Ship {
  var plan = crossroads()
  draw(edit plan, at(2, 0), "f".repeat(room_count))
  for room in 1..=room_count {
    plan.apply(:set_destination(at(i32(2 + room), 0), Name("Room {room}")))
  }

  plan
}

test "a full sign isn't cut short by a long list of the destinations that didn't fit" {
  expect screen_after(crowded_crossroads(60), "ns\r9").contains("→ Spa")
}

test "at a full sign, n suggests a group, and a digit unless it has nine lines" {
  digit = each(1..=9)
  notice = desk_after(crowded_crossroads(9), "ns\r{digit}n").state.notice
  expect notice.contains(". g ") and notice.contains("group")
  expect notice.contains("A digit") == (digit < 9)
  expect not desk_after(crowded_crossroads(9), "n").state.notice.contains("group")
}

type RoomCount = Int where 0 <= it <= 40

test "the chosen sign is shown whole on a small terminal, however many gaps it's with" (
  room_count: RoomCount,
  signs: BySide<LineCount>,
  looking: Side?,
) {
  var plan = crowded_crossroads(room_count)
  for spot in [at(0, -1), at(0, 3), at(2, 0)] {
    plan.apply(:set_start(spot, Start { name: "Cabin", looking: :fore }))
  }

  plan.apply(:set_start(at(0, 0), looking.map(side => Start { name: "Lobby", looking: side })))
  for facing in Side.all { plan.apply(:set_sign(at(0, 0), facing, signs.get(facing))) }
  var small = Desk.new(plan, rows: 24), tall = Desk.new(plan, rows: 80)
  _ = (small.go_to(at(0, 0)), tall.go_to(at(0, 0)))
  for _ in signs.sides() {
    expect screen.board(small.press("\t")) == screen.board(tall.press("\t"))
  }
}
