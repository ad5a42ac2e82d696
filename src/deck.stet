// One deck's plan. It's a grid of squares, which corridors join.
import json { Json }
import unicode
import ./compass { BySide, Side }

// A name has to fit on one line of a sign.
pub type Name = Text where is_name(it), "must be one line of text, with no space at either end"

fn is_name(text: Str) -> Bool {
  not text.is_empty()
    and unicode.trim(text) == text
    and not text.char_list().any(char => char.is_unsafe_to_print() or char is '\n' | '\t')
}

// How many lines a sign holds. It's typed as one digit.
pub type LineCount = Int where 1 <= it <= 9

pub data Point { x: i32, y: i32 }

// In a file, a point is written as "12,-3".
pub Point is Shown {
  fn text(self) -> Text { "{@x},{@y}" }
}

pub Point is FromText {
  fn read(text: Str) -> Point? {
    (x, y) = text.cut(',')
    Point { x: try i32.of(try x.to_int()), y: try i32.of(try (try y).to_int()) }
  }
}

// The neighbor on that side, or none at the edge of the grid.
pub fn Point.next(self, side: Side) -> Point? {
  Point { x: try i32.of(Int(@x) + side.dx), y: try i32.of(Int(@y) + side.dy) }
}

// A corridor leads to the next square. Stairs lead to the same side of the same square, on the
// decks above and below that have them too.
pub type Exit = corridor | stairs

// A stranger begins here, looking this way.
pub data Start { name: Name, looking: Side }

pub data Square is Json {
  exits: BySide<Exit> = BySide {},
  // Each sign is under the side that it faces, which is the side that its readers come from.
  signs: BySide<LineCount> = BySide {},
  destination: Name? = none,
  start: Start? = none,
}

pub table Blocked | message: Str {
  by_edge         | "That's the edge of the plan."
  by_stairs       | "There are stairs in the way."
  by_corridor     | "There's a corridor in the way."
}

pub type Deck { pub name: Name, pub readonly squares: Map<Point, Square> = Map() }

pub Deck is Json

pub fn Deck.new(name: Name) -> Deck { Deck { name } }

// A square that nothing has been drawn on is empty.
pub fn Deck.square(self, point: Point) -> Square { @squares.get(point) else Square {} }

pub fn Deck.exit(self, point: Point, side: Side) -> Exit? {
  (try @squares.get(point)).exits.get(side)
}

// Whether every corridor is open at both ends. Editing keeps that so, but a file may not.
pub fn Deck.has_two_way_corridors(self) -> Bool {
  @squares.all((point, square) => Side.all.all(side => {
    square.exits.get(side) != :corridor
      or (point.next(side) is some(next) and @exit(next, side.opposite()) == :corridor)
  }))
}

fn Deck.change_square(edit self, point: Point, change: fn(edit Square)) {
  var square = @square(point)
  change(edit square)
  if square == (Square {}) { _ = @squares.swap_remove(point) } else { @squares[point] = square }
}

pub fn Deck.draw_corridor(edit self, point: Point, side: Side) {
  next = point.next(side) else fail Blocked.by_edge
  if @exit(point, side) == :stairs or @exit(next, side.opposite()) == :stairs {
    fail Blocked.by_stairs
  }

  @change_square(point, square => square.exits.set(side, :corridor))
  @change_square(next, square => square.exits.set(side.opposite(), :corridor))
}

pub fn Deck.draw_stairs(edit self, point: Point, side: Side) {
  if @exit(point, side) == :corridor { fail Blocked.by_corridor }
  @change_square(point, square => square.exits.set(side, :stairs))
}

// Removes the corridor or the stairs on that side.
pub fn Deck.wall_off(edit self, point: Point, side: Side) {
  if @exit(point, side) == :corridor {
    next = point.next(side) else panic("a corridor leads to a square")
    @change_square(next, square => square.exits.set(side.opposite(), none))
  }

  @change_square(point, square => square.exits.set(side, none))
}

pub fn Deck.clear(edit self, point: Point) {
  for side in Side.all { @wall_off(point, side) }
  _ = @squares.swap_remove(point)
}

pub fn Deck.set_sign(edit self, point: Point, facing: Side, line_count: LineCount?) {
  @change_square(point, square => square.signs.set(facing, line_count))
}

pub fn Deck.set_destination(edit self, point: Point, name: Name?) {
  @change_square(point, square => square.destination = name)
}

pub fn Deck.set_start(edit self, point: Point, start: Start?) {
  @change_square(point, square => square.start = start)
}
