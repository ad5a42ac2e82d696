// Helpers that draw ships for the tests.
import ./compass { Side }
import ./deck { LineCount, Name, Point, Start }
import ./sample { draw }
import ./ship { Change, Flight, Importance, Ship, Spot }

pub fn at(x: i32, y: i32, deck: Size = 0) -> Spot { Spot { deck, point: Point { x, y } } }

// A ship that has these decks, from the bottom up, and nothing on them.
pub fn empty_ship(deck_names: [Name]) -> Ship {
  var drawn = Ship.new()
  drawn.apply(:rename_deck(0, deck_names[0]))
  for level in 1..deck_names.size { drawn.apply(:insert_deck(level, deck_names[level])) }
  drawn
}

// A crossroads at (0, 0), with a stranger who comes to it from aft:
//
//                 Bar
//                  |
//     Gangway ---- + ---- Gym
//                  |
//                 Spa
pub fn crossroads() -> Ship {
  var plan = Ship.new()
  draw(edit plan, at(-2, 0), "ffff")
  draw(edit plan, at(0, -1), "ssss")
  plan.apply(:set_start(at(-2, 0), Start { name: "Gangway", looking: :fore }))
  plan.apply(:set_destination(at(0, -1), "Bar"))
  plan.apply(:set_destination(at(2, 0), "Gym"))
  plan.apply(:set_destination(at(0, 3), "Spa"))
  plan
}

// Generated changes are made on three small decks, so that they often meet.
pub type Three = Int where 0 <= it <= 2
pub data Near { x: Three, y: Three, deck: Three }
pub type Place = bar | gym | spa | theatre

pub type Doodle =
  | corridor(Near, Side)
  | stairs(Near, Side, Flight)
  | wall(Near, Side)
  | clear(Near)
  | sign(Near, Side, Three)
  | destination(Near, Place)
  | start(Near, Side)
  | importance(Place, Importance)
  | insert_deck(Three, Place)
  | rename_deck(Three, Place)
  | remove_deck(Three)

fn Near.spot(self) -> Spot { at(i32(@x), i32(@y), @deck) }

pub fn Doodle.change(self) -> Change {
  match self {
    :corridor(near, side) => :draw_corridor(near.spot(), side)
    :stairs(near, side, flight) => :draw_stairs(near.spot(), side, flight)
    :wall(near, side) => :wall_off(near.spot(), side)
    :clear(near) => :clear(near.spot())
    :sign(near, facing, lines) => :set_sign(near.spot(), facing, LineCount.of(lines))
    :destination(near, place) => :set_destination(near.spot(), Name.of(place.name))
    :start(near, looking) => :set_start(near.spot(), Start { name: "Cabin", looking })
    :importance(place, importance) => :set_importance(Name(place.name), importance)
    :insert_deck(level, place) => :insert_deck(level, Name(place.name))
    :rename_deck(level, place) => :rename_deck(level, Name(place.name))
    :remove_deck(level) => :remove_deck(level)
  }
}

// Three decks that are full of corridors and stairs, with the doodles drawn over them. Doodles
// alone would seldom join a start to a destination.
pub fn doodled_ship(doodles: [Doodle]) -> Ship {
  var plan = empty_ship(["A", "B", "C"])
  for level in 0..3 { draw(edit plan, at(0, 0, level), "ffssaappfssapf") }
  for level in 0..2 {
    plan.apply(:draw_stairs(at(0, 1, level), :aft, :up))
    plan.apply(:draw_stairs(at(2, 2, level), :fore, :up))
  }

  plan.apply(:set_start(at(1, 0), Start { name: "Gangway", looking: :starboard }))
  plan.apply(:set_destination(at(2, 0, 2), "spa"))
  plan.apply(:set_destination(at(1, 2, 1), "bar"))
  for doodle in doodles {
    plan.apply(doodle.change()) catch _ {}
  }

  plan
}
