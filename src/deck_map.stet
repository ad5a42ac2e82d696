// Draws one deck from above, with the bow to the right.
import unicode
import extra/tui { Frame, Style }
import ./compass { Side }
import ./deck { Point, Square }
import ./ship { Ship, Spot }
import ./stranger { Step }
import ./survey { Survey }

// A square is a cell in the middle of this many, with an arm toward each of its neighbors.
const square_width = 3
const square_height = 2

pub const sign_style = Style { color: :cyan, bold: true }
pub const destination_style = Style { color: :green, bold: true }
pub const start_style = Style { color: :magenta, bold: true }
pub const first_guess_style = Style { color: :red, bold: true }
pub const later_guess_style = Style { color: :yellow, bold: true }

// This is indexed by the sides that have corridors: 1 is fore, 2 starboard, 4 aft and 8 port.
const corridor_glyphs = [
  "□", "╞", "╥", "╔", "╡", "═", "╗", "╦", "╨", "╚", "║", "╠", "╝", "╩", "╣", "╬",
]

// A sign points at its readers.
table sign_glyph(facing: Side) -> Str {
  :fore      => "►"
  :starboard => "▼"
  :aft       => "◄"
  :port      => "▲"
}

// The square at the top left of the map.
pub data Viewport { x: Int = 0, y: Int = 0 }

// Scrolls as little as it can to keep the point in view, with a square to spare if there's room.
pub fn Viewport.following(self, point: Point, columns: Size, rows: Size) -> Viewport {
  Viewport {
    x: scrolled(@x, point.x, (columns - 1) / square_width),
    y: scrolled(@y, point.y, rows / square_height),
  }
}

fn scrolled(first: Int, target: Int, square_count: Int) -> Int {
  if square_count < 3 { return target }
  first.clamp(target + 2 - square_count, target - 1)
}

// A screen cell, as its column and row.
type Cell = (Int, Int)

fn Viewport.cell(self, point: Point) -> Cell {
  ((point.x - @x) * square_width + 2, (point.y - @y) * square_height + 1)
}

data Mark { glyph: Text, style: Style }

// The cells that have been drawn so far. A later mark covers an earlier one.
type Sheet {
  viewport: Viewport,
  columns: Size,
  rows: Size,
  marks: Map<Cell, Mark> = Map(),
  // The cells of the names, and a space at each end, which later names keep away from.
  named: Set<Cell> = Set(),
}

fn Sheet.shows(self, cell: Cell) -> Bool { 0 <= cell.0 < @columns and 0 <= cell.1 < @rows }

fn Sheet.mark(edit self, cell: Cell, glyph: Str, style: Style = Style {}) {
  if @shows(cell) { @marks[cell] = Mark { glyph, style } }
}

fn shifted(cell: Cell, side: Side, distance: Int = 1) -> Cell {
  (cell.0 + side.dx * distance, cell.1 + side.dy * distance)
}

// If there's a `walk`, its route is picked out, and the cursor is its stranger.
pub fn draw(
  edit frame: Frame,
  viewport: Viewport,
  plan: Ship,
  found: Survey,
  cursor: Spot,
  walk: [Step] = [],
) {
  squares = plan.decks[cursor.deck].squares
  var sheet = Sheet { viewport, columns: frame.columns, rows: frame.rows }
  for point, square in squares { sheet.mark_floor(viewport.cell(point), square) }
  for point, square in squares { sheet.mark_fittings(point, square, squares) }

  // The worst gap at a junction is marked last, so that it's the one that shows.
  for gap in reverse found.gaps {
    style = if gap.is_first_guess { first_guess_style } else { later_guess_style }
    if gap.spot.deck == cursor.deck { sheet.mark(viewport.cell(gap.spot.point), "?", style) }
  }

  for row in 1..frame.rows by square_height {
    for column in 2..frame.columns by square_width {
      frame.put(column, row, "·", Style { dim: true })
    }
  }

  for point, square in squares { sheet.write_names(edit frame, viewport.cell(point), square) }

  for step in walk {
    spot = found.signage.chart.walkways.nodes[step.stance.node].spot
    if spot.deck == cursor.deck { sheet.pick_out(viewport.cell(spot.point), step.way.side) }
  }

  here = viewport.cell(cursor.point)
  if not walk.is_empty() { sheet.mark(here, "@", start_style) }
  under = sheet.marks.get(here) else Mark { glyph: " ", style: Style {} }
  sheet.mark(here, under.glyph, Style { ..under.style, reverse: true })
  for (column, row), mark in sheet.marks { frame.put(column, row, mark.glyph, mark.style) }
}

fn Sheet.mark_floor(edit self, middle: Cell, square: Square) {
  var corridors = 0
  for side in square.exits.sides() {
    arm = shifted(middle, side)
    is_lengthwise = side.dx != 0
    if square.exits.get(side) == :corridor {
      corridors += 1 << Int(side)
      @mark(arm, if is_lengthwise { "═" } else { "║" })
    } else {
      // Stairs take more than one cell, so that they still show when a sign faces them.
      treads = if is_lengthwise { [arm, shifted(arm, side)] } else { [arm, shifted(arm, :fore)] }
      for tread in treads { @mark(tread, "≡", Style { bold: true }) }
    }
  }

  @mark(middle, corridor_glyphs[corridors])
}

fn Sheet.mark_fittings(edit self, point: Point, square: Square, squares: Map<Point, Square>) {
  middle = @viewport.cell(point)
  if square.start is not none { @mark(middle, "○", start_style) }
  if square.destination is not none {
    @mark(middle, if square.start is none { "●" } else { "◉" }, destination_style)
  }

  for facing in square.signs.sides() {
    // Squares that are side by side across the ship share the cell between them.
    is_shared = facing.dy != 0
      and point.next(facing) is some(next)
      and squares.get(next) is some(neighbor)
      and neighbor.signs.get(facing.opposite()) is not none
    @mark(shifted(middle, facing), if is_shared { "↕" } else { sign_glyph(facing) }, sign_style)
  }
}

// Colors the way from the middle of a square to the edge of the next.
fn Sheet.pick_out(edit self, middle: Cell, side: Side) {
  for distance in 0..if side.dx != 0 { square_width } else { square_height } {
    edit mark = @marks.get(shifted(middle, side, distance)) else continue
    if mark.style.color is :usual { mark.style = start_style }
  }
}

fn Sheet.write_names(edit self, edit frame: Frame, middle: Cell, square: Square) {
  if not @shows(middle) { return }
  if square.destination is some(name) { @write_name(edit frame, middle, name, destination_style) }
  if square.start is some(start) and square.destination != start.name {
    @write_name(edit frame, middle, start.name, start_style)
  }
}

// Puts a name in the first clear place beside its square, and shortens it if it has to.
fn Sheet.write_name(edit self, edit frame: Frame, middle: Cell, name: Str, style: Style) {
  (x, y) = middle
  full_width = min(unicode.display_width(name), @columns)
  for width in reverse min(full_width, 3)..full_width + 1 {
    centered = max(min(x - (width - 1) / 2, @columns - width), 0)
    places = [
      (centered, y - 1),
      (centered, y + 1),
      (x + 2, y),
      (x - 1 - width, y),
      (x + 1, y - 1),
      (x - width, y - 1),
      (x + 1, y + 1),
      (x - width, y + 1),
    ]
    (left, row) = places.first_where(place => @is_clear(place, width)) else continue
    frame.put(left, row, unicode.truncate(name, width), Style { ..style, bold: false })
    for column in left - 1..=left + width { _ = @named.add((column, row)) }
    return
  }
}

fn Sheet.is_clear(self, first: Cell, width: Int) -> Bool {
  (left, row) = first
  every column in left..left + width {
    @shows((column, row)) and not @marks.has((column, row)) and not @named.has((column, row))
  }
}
