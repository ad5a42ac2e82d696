// Helpers that draw ships for the tests.
import ./compass { Side }
import ./deck { LineCount, Name, Point, Start }
import ./ship { Change, Flight, Importance, Ship, Spot }

pub fn at(x: i32, y: i32, deck: Size = 0) -> Spot { Spot { deck, point: Point { x, y } } }

// A ship that has these decks, from the bottom up, and nothing on them.
pub fn empty_ship(deck_names: [Name]) -> Ship {
  var drawn = Ship.new()
  drawn.apply(:rename_deck(0, deck_names[0]))
  for level in 1..deck_names.size { drawn.apply(:insert_deck(level, deck_names[level])) }
  drawn
}

// Generated changes are made on three small decks, so that they often meet.
pub type Three = Int where 0 <= it <= 2
pub data Near { x: Three, y: Three, deck: Three }
pub type Place = bar | gym | spa | theatre

pub type Doodle =
  | corridor(Near, Side)
  | stairs(Near, Side, Flight)
  | wall(Near, Side)
  | clear(Near)
  | sign(Near, Side, Three)
  | destination(Near, Place)
  | start(Near, Side)
  | importance(Place, Importance)
  | insert_deck(Three, Place)
  | rename_deck(Three, Place)
  | remove_deck(Three)

fn Near.spot(self) -> Spot { at(i32(@x), i32(@y), @deck) }

pub fn Doodle.change(self) -> Change {
  match self {
    :corridor(near, side) => :draw_corridor(near.spot(), side)
    :stairs(near, side, flight) => :draw_stairs(near.spot(), side, flight)
    :wall(near, side) => :wall_off(near.spot(), side)
    :clear(near) => :clear(near.spot())
    :sign(near, facing, lines) => :set_sign(near.spot(), facing, LineCount.of(lines))
    :destination(near, place) => :set_destination(near.spot(), Name.of(place.name))
    :start(near, looking) => :set_start(near.spot(), Start { name: "Cabin", looking })
    :importance(place, importance) => :set_importance(Name(place.name), importance)
    :insert_deck(level, place) => :insert_deck(level, Name(place.name))
    :rename_deck(level, place) => :rename_deck(level, Name(place.name))
    :remove_deck(level) => :remove_deck(level)
  }
}
