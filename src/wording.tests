import ./sample { draw, ferry }
import ./sketch { at, crossroads }

test "the schedule says where each sign hangs, and what's on it" {
  var plan = crossroads()
  plan.apply(:insert_deck(1, "Lido"))
  plan.apply(:draw_stairs(at(0, -1), :port, :up))
  draw(edit plan, at(0, -1, 1), "a")
  plan.apply(:set_destination(at(-1, -1, 1), "Pool"))
  plan.apply(:set_sign(at(0, -1), :starboard, 1))
  plan.apply(:set_sign(at(0, -1, 1), :aft, 1))
  plan.apply(:set_sign(at(0, 0), :aft, 4))
  plan.apply(:set_sign(at(7, 7), :fore, 2))
  expect schedule(plan, Survey.new(plan)) == """
    4 signs. 4 of 4 walks guided all the way.
    {preamble}

    Deck 1, square 0,-1, facing to starboard, holds 1 line:
      ↑ Pool (up to Lido)

    Deck 1, square 0,0, facing aft, holds 4 lines:
      ↑ Gym
      ← Bar
      ← Pool
      → Spa

    Deck 1, square 7,7, facing forward, holds 2 lines, blank

    Lido, square 0,-1, facing aft, holds 1 line:
      ← Bar (down to Deck 1)

    """
}

test "the schedule has each line of each sign once" {
  found = Survey.new(ferry())
  printed = schedule(ferry(), found).lines().count(line => line.starts_with("  "))
  expect printed == found.signage.signs.values().sum(written => written.lines.size)
}
