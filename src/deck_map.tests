import ./sample { ferry }
import ./sketch { at, crossroads }

fn picture(plan: Ship, cursor: Spot, size: (Size, Size)) -> Text {
  var frame = Frame.new(size)
  viewport = Viewport {}.following(cursor.point, size.0, size.1)
  draw(edit frame, viewport, plan, Survey.new(plan), cursor)
  frame.text()
}

test "the map shows corridors, stairs, signs, places and gaps" {
  var plan = crossroads()
  plan.apply(:insert_deck(1, "Lido"))
  plan.apply(:draw_stairs(at(2, 0), :fore, :up))
  plan.apply(:set_sign(at(0, 0), :fore, 3))
  plan.apply(:set_sign(at(0, 1), :starboard, 3))
  plan.apply(:set_sign(at(0, 2), :port, 3))
  var frame = Frame.new((24, 12))
  draw(edit frame, Viewport { x: -3, y: -2 }, plan, Survey.new(plan), at(0, 0))
  expect frame.text().trim_end() == """

      ·  ·  ·  ·  ·  ·  ·  ·
              Bar
      ·  ·  ·  ●  ·  ·  ·  ·
      Gangway  ║    Gym
      ·  ○═════?►════●≡≡·  ·
               ║
      ·  ·  ·  ║  ·  ·  ·  ·
               ↕
      ·  ·  ·  ║  ·  ·  ·  ·
               ║
      ·  ·  ·  ● Spa ·  ·  ·
    """
}

test "a name that has no room is shortened, and covers nothing" {
  var plan = Ship.new()
  sample.draw(edit plan, at(1, 1), "ffssaappsff")
  plan.apply(:set_destination(at(2, 2), "Photo gallery"))
  expect picture(plan, at(2, 2), (16, 10)).contains("║Phot…║")
}

test "the cursor is in view on a map of any size" (x: i32, y: i32, columns: u8, rows: u8) {
  viewport = Viewport {}.following(Point { x, y }, columns + Size(3), rows + Size(2))
  (column, row) = viewport.cell(Point { x, y })
  expect 0 <= column < columns + Size(3) and 0 <= row < rows + Size(2)
}

test "the ferry can be drawn at any size" (columns: u8, rows: u8) {
  expect picture(ferry(), at(6, 4), (columns, rows)).lines().size <= rows
}
