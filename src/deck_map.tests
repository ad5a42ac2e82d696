import ./sample { ferry }
import ./sketch { Three, at, crossroads, drawn_spots, maze }

fn picture(plan: Ship, cursor: Spot, size: (Size, Size)) -> Text {
  var frame = Frame.new(size)
  viewport = Viewport {}.following(cursor.point, size.0, size.1)
  draw(edit frame, viewport, plan, Survey.new(plan), cursor)
  frame.text()
}

test "the map shows corridors, stairs, signs, places and gaps" {
  var plan = crossroads()
  plan.apply(:insert_deck(1, "Lido"))
  plan.apply(:draw_stairs(at(2, 0), :fore, :up))
  plan.apply(:set_sign(at(0, 0), :fore, 3))
  plan.apply(:set_sign(at(0, 1), :starboard, 3))
  plan.apply(:set_sign(at(0, 2), :port, 3))
  var frame = Frame.new((24, 12))
  draw(edit frame, Viewport { x: -3, y: -2 }, plan, Survey.new(plan), at(0, 0))
  expect frame.text().trim_end() == """

      ·  ·  ·  ·  ·  ·  ·  ·
              Bar
      ·  ·  ·  ●  ·  ·  ·  ·
      Gangway  ║    Gym
      ·  ○═════?►════●≡≡·  ·
               ║
      ·  ·  ·  ║  ·  ·  ·  ·
               ↕
      ·  ·  ·  ║  ·  ·  ·  ·
               ║
      ·  ·  ·  ● Spa ·  ·  ·
    """
}

test "a name that has no room is shortened, and covers nothing" {
  var plan = Ship.new()
  sample.draw(edit plan, at(1, 1), "ffssaappsff")
  plan.apply(:set_destination(at(2, 2), "Photo gallery"))
  expect picture(plan, at(2, 2), (16, 10)).contains("║Phot…║")
}

test "the cursor is in view on a map of any size" (x: i32, y: i32, columns: u8, rows: u8) {
  viewport = Viewport {}.following(Point { x, y }, columns + Size(3), rows + Size(2))
  (column, row) = viewport.cell(Point { x, y })
  expect 0 <= column < columns + Size(3) and 0 <= row < rows + Size(2)
}

test "the ferry can be drawn at any size" (columns: u8, rows: u8) {
  expect picture(ferry(), at(6, 4), (columns, rows)).lines().size <= rows
}

// What a deck of a maze looks like, cell by cell. The square (0, 0) is at column 8 and row 3.
fn cells(plan: Ship, found: Survey, cursor: Spot, walk: [Step] = []) -> Map<Cell, Mark> {
  var frame = Frame.new((30, 14)), seen = Map<Cell, Mark>()
  draw(edit frame, Viewport { x: -2, y: -1 }, plan, found, cursor, walk)
  for row, runs in frame.runs() {
    var column = 0
    for run in runs {
      for char in run.text.chars {
        seen[(column, row)] = Mark { glyph: "{char}", style: run.style }
        column += 1
      }
    }
  }

  seen
}

fn cell_of(spot: Spot) -> Cell { (8 + 3 * Int(spot.point.x), 3 + 2 * Int(spot.point.y)) }

// The bow is to the right, so port is up. A triangle's tip points the same way.
table on_screen(side: Side) -> (Int, Int, Str) {
  :fore      => (1, 0, "►")
  :starboard => (0, 1, "▼")
  :aft       => (-1, 0, "◄")
  :port      => (0, -1, "▲")
}

test "a deck shows its own guesses and no others, in red if one is a walk's first" (seed: u64) {
  plan = maze(seed)
  found = Survey.new(plan)
  for level in 0..plan.decks.size {
    gaps = found.gaps.filter(gap => gap.spot.deck == level)
    expected = Map.of(gaps, gap => {
      is_first = gaps.any(other => other.spot == gap.spot and other.is_first_guess)
      (cell_of(gap.spot), if is_first { tui.Color.red } else { tui.Color.yellow })
    })

    var marked = cells(plan, found, at(2, 1, level))
    marked.retain((_, mark) => mark.glyph == "?")
    expect Map.of(marked.entry_list(), entry => (entry.key, entry.value.style.color)) == expected
  }
}

test "each sign is drawn on its readers' side, and points at them" (seed: u64) {
  plan = maze(seed)
  found = Survey.new(plan)
  for level in 0..plan.decks.size {
    var expected = Map<Cell, Text>()
    for spot in drawn_spots(plan).filter(spot => spot.deck == level) {
      for facing in plan.square(spot).signs.sides() {
        (right, down, glyph) = on_screen(facing)
        cell = (cell_of(spot).0 + right, cell_of(spot).1 + down)
        expected[cell] = if expected.has(cell) { "↕" } else { glyph }
      }
    }

    var drawn = cells(plan, found, at(2, 1, level))
    drawn.retain((_, mark) => "►▼◄▲↕".contains(mark.glyph))
    expect Map.of(drawn.entry_list(), entry => (entry.key, entry.value.glyph)) == expected
  }
}

test "every shape of junction is drawn with the arms that it has" {
  var plan = Ship.new()
  sample.draw(edit plan, at(0, 0), "ffssaappfssapff")
  sample.draw(edit plan, at(4, 0), "ss")
  sample.draw(edit plan, at(5, 1), "f")
  expect picture(plan, at(0, 0), (25, 8)).lines()[3..] == [
    "  ·  ╔══╦══╗  ·  ╥  ·  ·",
    "     ║  ║  ║     ║",
    "  ·  ╠══╬══╣  ·  ║  ╞══╡",
    "     ║  ║  ║     ║",
    "  ·  ╚══╩══╝  ·  ╨  ·  ·",
  ]
}

test "a watched walk is picked out only on the decks that it crosses" {
  var plan = crossroads()
  plan.apply(:insert_deck(1, "Lido"))
  sample.draw(edit plan, at(-2, 0, 1), "ffff")
  found = Survey.new(plan)
  walk = stranger.walk(found.signage, found.signage.chart.origins[0], 0)
  below = cells(plan, found, at(-2, 0), walk)
  expect below.get(cell_of(at(-2, 0)))?.glyph == "@"
  expect below.get(cell_of(at(-1, 0)))?.style == start_style
  expect below.get(cell_of(at(0, 0)))?.style == first_guess_style
  expect below.get(cell_of(at(1, 0)))?.style == Style {}
  expect cells(plan, found, at(2, 0, 1), walk).get(cell_of(at(-1, 0)))?.style == Style {}
}

test "the cursor shows on an empty square that a name is written across" {
  var plan = Ship.new()
  sample.draw(edit plan, at(0, 0), "ss")
  plan.apply(:set_destination(at(0, 1), "Library"))
  expect cells(plan, Survey.new(plan), at(1, 1)).get(cell_of(at(1, 1)))?.style.reverse == true
}

test "the cursor's cell is the one that's highlighted, wherever it is" (seed: u64, level: Three) {
  plan = maze(seed)
  found = Survey.new(plan)
  for x in -2..=6 {
    for y in -1..=4 {
      cursor = at(i32(x), i32(y), level)
      var highlighted = cells(plan, found, cursor)
      highlighted.retain((_, mark) => mark.style.reverse)
      expect highlighted.keys() == [cell_of(cursor)]
    }
  }
}
