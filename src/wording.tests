import ./model
import ./sample { draw, ferry }
import ./sketch { at, crossroads, each_maze, grouped_maze, stairwell, tee, tower }

test "the schedule says where each sign hangs, and what's on it" {
  var plan = crossroads()
  plan.apply(:insert_deck(1, "Lido"))
  plan.apply(:draw_stairs(at(0, -1), :port, :up))
  draw(edit plan, at(0, -1, 1), "a")
  plan.apply(:set_destination(at(-1, -1, 1), "Pool"))
  plan.apply(:set_sign(at(0, -1), :starboard, 1))
  plan.apply(:set_sign(at(0, -1, 1), :aft, 1))
  plan.apply(:set_sign(at(0, 0), :aft, 4))
  plan.apply(:set_sign(at(7, 7), :fore, 2))
  expect schedule(plan, Survey.new(plan)) == """
    4 signs. 4 of 4 walks guided all the way.
    Each arrow is as seen by someone who stands facing the sign: ↑ is ahead and ↓ is behind them.
    A sign that faces aft is read by people who are looking forward.
    A square is given as x,y. x grows toward the bow, and y toward starboard.

    Deck 1, square 0,-1, facing to starboard, holds 1 line:
      ↑ Pool (up to Lido)

    Deck 1, square 0,0, facing aft, holds 4 lines:
      ↑ Gym
      ← Bar
      ← Pool
      → Spa

    Deck 1, square 7,7, facing forward, holds 2 lines, blank

    Lido, square 0,-1, facing aft, holds 1 line:
      ← Bar (down to Deck 1)

    """
}

test "the directory follows the last sign, and gives each destination's decks" {
  var plan = stairwell()
  plan.apply(:set_destination(at(0, 3, 2), "Cafe"))
  expect schedule(plan, Survey.new(plan)).ends_with("""
    Main, square 2,3, facing aft, holds 1 line:
      ↑ Bar (up to Upper)

    Group Food:
      Bar (Upper)
      Cafe (Upper, Top)
      Grill (Top)

    """)
}

test "the directory goes by name whatever the case, and has only what's on the plan" {
  var plan = tee(2)
  plan.apply(:set_group("Spa", "beauty"))
  plan.apply(:set_group("Gym", none))
  plan.apply(:set_destination(at(2, 5), none))
  plan.apply(:set_destination(at(2, 2), "bar"))
  plan.apply(:set_destination(at(7, 7), "Cafe"))
  expect schedule(plan, Survey.new(plan)).ends_with("""

    Group beauty:
      Spa (Main)

    Group Food:
      bar (Main)
      Cafe (Main)
      Grill (Main)

    """)
  expect not schedule(plan, Survey.new(plan)).contains("Sport")
}

fn check_against_model(plan: Ship) {
  expected = model.sign_lines(plan)
  entries = schedule(plan, Survey.new(plan)).split_text("\n\n").map(entry => Text(entry))
  expect entries[1 + expected.size..].map(entry => Text(entry.trim_end())) == model.directory(plan)
  for (spot, facing), lines in expected {
    place = "{plan.decks[spot.deck].name}, square {spot.point.x},{spot.point.y}"
    heading = "{place}, facing {model.side_words(facing)},"
    entry = entries.first_where(entry => entry.starts_with(heading)) else panic("no {heading}")
    printed = entry.lines()[1..].map(line => Text(line.trim()))
    expect printed == model.sign_text(plan, spot, facing, lines)
  }
}

test "the schedule has the model's wording for every sign, and then its directory" (seed: u64) {
  check_against_model(each_maze(seed))
}

test "the ferry's schedule is the model's too" { check_against_model(ferry()) }

test "the generated ships have every kind of group's line" {
  plans = List.filled_by(20, seed => grouped_maze(u64(seed)))
    + List.filled_by(20, seed => tower(u64(seed)))
  texts = plans.map(plan => schedule(plan, Survey.new(plan)))

  for line in ["← G1\n", "G0 (by stairs)", "G0 (up to", "G0 (down to"] {
    expect texts.sum(text => text.count(line)) >= 5
  }
}
