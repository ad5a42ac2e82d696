import ./sample { draw }
import ./sketch { at, empty_ship }

fn node_at(plan: Ship, spot: Spot) -> Node {
  walkways = Walkways.new(plan)
  walkways.nodes[walkways.find(spot) else panic("it's drawn")]
}

test "corridors that run side by side aren't joined" {
  var plan = Ship.new()
  draw(edit plan, at(0, 0), "ffsaa")
  expect node_at(plan, at(1, 0)).ways.map(way => way.side) == [:fore, :aft]
  expect node_at(plan, at(1, 0)).ways_on(:fore).map(way => way.side) == [:fore]
}

test "stairs reach every deck of their stairwell, and none past a break in it" {
  var plan = empty_ship(["A", "B", "C", "D", "E", "F"])
  for level in [0, 1, 4] { plan.apply(:draw_stairs(at(0, 0, level), :port, :up)) }
  ways = node_at(plan, at(0, 0)).ways
  expect ways.map(way => (way.stairs_to, Int(way.length))) == [(1, 4), (2, 7)]
  expect ways.all(way => way.looking_after() == :starboard)
}
