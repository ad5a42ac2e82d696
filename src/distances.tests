import ./sample { draw }
import ./sketch { at, empty_ship }
import ./walkways { Walkways }

// A corridor of five squares, and one of two that isn't joined to it.
fn two_corridors() -> List<Node> {
  var plan = empty_ship(["Main"])
  draw(edit plan, at(0, 0), "ffff")
  draw(edit plan, at(9, 0), "f")
  Walkways.new(plan).nodes
}

test "each square is measured to the nearest door" {
  nodes = two_corridors()
  expect measure(nodes, Network.new(nodes), [0]) == [0, 1, 2, 3, 4, none, none]
  expect measure(nodes, Network.new(nodes), [0, 3]) == [0, 1, 1, 0, 1, none, none]
}

test "the check rejects a distance that's too long, too short, missing or made up" {
  nodes = two_corridors()
  expect not are_exact(nodes, [0], [0, 1, 2, 3, 5, none, none])
  expect not are_exact(nodes, [0], [0, 1, 2, 3, 3, none, none])
  expect not are_exact(nodes, [0], [0, 1, 2, 3, none, none, none])
  expect not are_exact(nodes, [0], [0, 1, 2, 3, 4, 8, 9])
}
