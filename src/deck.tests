const origin = Point { x: 0, y: 0 }
const ahead = Point { x: 1, y: 0 }

test "a corridor is open at both ends, and walling off either end removes it" {
  var deck = Deck.new("Main")
  deck.draw_corridor(origin, :fore)
  expect deck.exit(origin, :fore) == :corridor and deck.exit(ahead, :aft) == :corridor
  deck.wall_off(ahead, :aft)
  expect deck.squares.is_empty()
}

test "stairs and a corridor can't share a side" {
  var deck = Deck.new("Main")
  deck.draw_stairs(origin, :fore)
  expect deck.draw_corridor(origin, :fore) fails Blocked.by_stairs
  expect deck.draw_corridor(ahead, :aft) fails Blocked.by_stairs
  deck.draw_corridor(origin, :port)
  expect deck.draw_stairs(origin, :port) fails Blocked.by_corridor
}

test "a corridor can't leave the grid" {
  var deck = Deck.new("Main")
  expect deck.draw_corridor(Point { x: i32.max_value(), y: 0 }, :fore) fails Blocked.by_edge
}

test "clearing a square keeps what's on its neighbor" {
  var deck = Deck.new("Main")
  deck.draw_corridor(origin, :fore)
  deck.set_sign(origin, :aft, 3)
  deck.set_destination(ahead, "Spa")
  deck.clear(origin)
  expect deck.squares.keys() == [ahead] and deck.square(ahead) == Square { destination: "Spa" }
}

test "a name is one line, with something on it" {
  expect Name.of(each("", " ", " Spa", "Spa\u{a0}", "a\nb", "a\tb", "a\x1bb", "a\rb")) is none
  expect Name.of(each("Spa", "Café Nord", "大浴場")) is not none
}

test "a point reads back from its text" (point: Point) { expect Point.read("{point}") == point }
