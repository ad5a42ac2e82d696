test "port is on the left looking forward, and on the right looking aft" {
  expect Side.fore.arrow_to(:port) == :left and Side.aft.arrow_to(:port) == :right
  expect Side.port.arrow_to(:fore) == :right and Side.starboard.arrow_to(:fore) == :left
}

test "each glyph points the way that its arrow turns" {
  expect Side.all.map(goal => Side.port.arrow_to(goal).glyph) == ["→", "↓", "←", "↑"]
}

test "setting one side leaves the others alone" {
  side = each(Side.all)
  var values = BySide<Int> {}
  values.set(side, 7)
  expect values.sides() == [side] and values.get(side) == 7
}
