// Helpers that draw ships for the tests.
import random
import ./compass { Side }
import ./deck { LineCount, Name, Point, Start }
import ./sample { draw }
import ./ship { Change, Flight, Importance, Ship, Spot }

pub fn at(x: i32, y: i32, deck: Size = 0) -> Spot { Spot { deck, point: Point { x, y } } }

// A ship that has these decks, from the bottom up, and nothing on them.
pub fn empty_ship(deck_names: [Name]) -> Ship {
  var drawn = Ship.new()
  drawn.apply(:rename_deck(0, deck_names[0]))
  for level in 1..deck_names.size { drawn.apply(:insert_deck(level, deck_names[level])) }
  drawn
}

// A crossroads at (0, 0), with a stranger who comes to it from aft:
//
//                 Bar
//                  |
//     Gangway ---- + ---- Gym
//                  |
//                 Spa
pub fn crossroads() -> Ship {
  var plan = Ship.new()
  draw(edit plan, at(-2, 0), "ffff")
  draw(edit plan, at(0, -1), "ssss")
  plan.apply(:set_start(at(-2, 0), Start { name: "Gangway", looking: :fore }))
  plan.apply(:set_destination(at(0, -1), "Bar"))
  plan.apply(:set_destination(at(2, 0), "Gym"))
  plan.apply(:set_destination(at(0, 3), "Spa"))
  plan
}

// A T, with a sign of this many lines where its corridors meet, at (2, 3):
//
//                Grill
//                Cafe
//                Bar
//     Gangway --- +
//                Gym
//                Pool
//                Spa
pub fn ungrouped_tee(line_count: LineCount) -> Ship {
  var plan = empty_ship(["Main"])
  draw(edit plan, at(0, 3), "ff")
  draw(edit plan, at(2, 0), "ssssss")
  plan.apply(:set_start(at(0, 3), Start { name: "Gangway", looking: :fore }))
  plan.apply(:set_sign(at(2, 3), :aft, line_count))
  for (y, name) in [(0, "Grill"), (1, "Cafe"), (2, "Bar"), (4, "Gym"), (5, "Pool"), (6, "Spa")] {
    plan.apply(:set_destination(at(2, i32(y)), Name(name)))
  }

  plan
}

// The same, with Food to port and Sport to starboard.
pub fn tee(line_count: LineCount) -> Ship {
  var plan = ungrouped_tee(line_count)
  for name in ["Bar", "Cafe", "Grill"] { plan.apply(:set_group(Name(name), "Food")) }
  for name in ["Gym", "Pool", "Spa"] { plan.apply(:set_group(Name(name), "Sport")) }
  plan
}

// A smaller T, with a sign of four lines at (2, 3), and a Shop that's behind its readers:
//
//                       Bar
//     Gangway, Shop ---- +
//                       Gym
pub fn shop_tee() -> Ship {
  var plan = empty_ship(["Main"])
  draw(edit plan, at(0, 3), "ff")
  draw(edit plan, at(2, 2), "ss")
  plan.apply(:set_start(at(0, 3), Start { name: "Gangway", looking: :fore }))
  plan.apply(:set_sign(at(2, 3), :aft, 4))
  for (spot, name) in [(at(0, 3), "Shop"), (at(2, 2), "Bar"), (at(2, 4), "Gym")] {
    plan.apply(:set_destination(spot, Name(name)))
  }

  plan
}

// Three decks that one stairwell joins. Its sign, at (2, 3) on Main, holds one line. The Cafe and
// the Bar are on Upper and the Grill is on Top, and all three are in Food.
pub fn stairwell() -> Ship {
  var plan = empty_ship(["Main", "Upper", "Top"])
  for level in 0..3 { draw(edit plan, at(0, 3, level), "ff") }
  for level in 0..2 { plan.apply(:draw_stairs(at(2, 3, level), :fore, :up)) }
  plan.apply(:set_start(at(0, 3), Start { name: "Gangway", looking: :fore }))
  plan.apply(:set_sign(at(2, 3), :aft, 1))
  for (spot, name) in [(at(1, 3, 1), "Bar"), (at(0, 3, 1), "Cafe"), (at(1, 3, 2), "Grill")] {
    plan.apply(:set_destination(spot, Name(name)))
    plan.apply(:set_group(Name(name), "Food"))
  }

  plan
}

// Generated changes are made on three small decks, so that they often meet.
pub type Three = Int where 0 <= it <= 2
pub data Near { x: Three, y: Three, deck: Three }
pub type Place = bar | gym | spa | theatre

pub type Doodle =
  | corridor(Near, Side)
  | stairs(Near, Side, Flight)
  | wall(Near, Side)
  | clear(Near)
  | sign(Near, Side, Three)
  | destination(Near, Place)
  | start(Near, Side)
  | importance(Place, Importance)
  | group(Place, Place?)
  | insert_deck(Three, Place)
  | rename_deck(Three, Place)
  | remove_deck(Three)

fn Near.spot(self) -> Spot { at(i32(@x), i32(@y), @deck) }

pub fn Doodle.change(self) -> Change {
  match self {
    :corridor(near, side) => :draw_corridor(near.spot(), side)
    :stairs(near, side, flight) => :draw_stairs(near.spot(), side, flight)
    :wall(near, side) => :wall_off(near.spot(), side)
    :clear(near) => :clear(near.spot())
    :sign(near, facing, lines) => :set_sign(near.spot(), facing, LineCount.of(lines))
    :destination(near, place) => :set_destination(near.spot(), Name.of(place.name))
    :start(near, looking) => :set_start(near.spot(), Start { name: "Cabin", looking })
    :importance(place, importance) => :set_importance(Name(place.name), importance)
    :group(place, group) => :set_group(Name(place.name), group.map(named => Name(named.name)))
    :insert_deck(level, place) => :insert_deck(level, Name(place.name))
    :rename_deck(level, place) => :rename_deck(level, Name(place.name))
    :remove_deck(level) => :remove_deck(level)
  }
}

// Three decks that are full of corridors and stairs, with the doodles drawn over them. Doodles
// alone would seldom join a start to a destination.
pub fn doodled_ship(doodles: [Doodle]) -> Ship {
  var plan = empty_ship(["A", "B", "C"])
  for level in 0..3 { draw(edit plan, at(0, 0, level), "ffssaappfssapf") }
  for level in 0..2 {
    plan.apply(:draw_stairs(at(0, 1, level), :aft, :up))
    plan.apply(:draw_stairs(at(2, 2, level), :fore, :up))
  }

  plan.apply(:set_start(at(1, 0), Start { name: "Gangway", looking: :starboard }))
  plan.apply(:set_destination(at(2, 0, 2), "spa"))
  plan.apply(:set_destination(at(1, 2, 1), "bar"))
  for doodle in doodles {
    plan.apply(doodle.change()) catch _ {}
  }

  plan
}

// The squares that have something on them, deck by deck, and from the stern to the bow.
pub fn drawn_spots(plan: Ship) -> List<Spot> {
  var spots = List<Spot>()
  for level, each_deck in plan.decks {
    for point, _ in each_deck.squares { spots.push(Spot { deck: level, point }) }
  }

  spots.sorted_by(spot => (spot.deck, spot.point.x, spot.point.y))
}

// Doodles hang few signs, so this adds one to most sides of most squares.
pub fn signed_ship(doodles: [Doodle], seed: u64) -> Ship {
  var plan = doodled_ship(doodles), rng = random.new(seed)
  for spot in drawn_spots(plan) {
    for facing in Side.all {
      if rng.below(3) > 0 { plan.apply(:set_sign(spot, facing, 1 + rng.below(3))) }
    }
  }

  plan
}

// Three decks of 5 by 4 squares, with most of their corridors. Its walks are longer than a doodled
// ship's and more of them meet, and it may have anything from no signs to nearly all.
pub fn maze(seed: u64) -> Ship {
  var plan = empty_ship(["A", "B", "C"]), rng = random.new(seed)
  sign_tenths = rng.below(10)
  for index in 0..60 {
    spot = at(i32(index % 5), i32(index / 5 % 4), index / 20)
    if spot.point.x < 4 and rng.below(4) > 0 { plan.apply(:draw_corridor(spot, :fore)) }
    if spot.point.y < 3 and rng.below(4) > 0 { plan.apply(:draw_corridor(spot, :starboard)) }
    for facing in Side.all {
      if rng.below(10) < sign_tenths { plan.apply(:set_sign(spot, facing, 1 + rng.below(4))) }
    }
  }

  spots = drawn_spots(plan)
  for _ in 0..12 {
    spot = spots[rng.below(spots.size)]
    side = Side.all[rng.below(4)]
    for flight in Flight.all {
      plan.apply(:draw_stairs(spot, side, flight)) catch _ {}
    }
  }

  for _ in 0..6 {
    name = Name(Place.all[rng.below(4)].name)
    plan.apply(:set_destination(spots[rng.below(spots.size)], name))
    plan.apply(:set_importance(name, Importance.all[rng.below(3)]))
    start = Start { name: "Cabin", looking: Side.all[rng.below(4)] }
    plan.apply(:set_start(spots[rng.below(spots.size)], start))
  }

  plan
}

// A maze with more destinations, most of which are in groups.
pub fn grouped_maze(seed: u64) -> Ship {
  var plan = maze(seed), rng = random.new(~seed)
  spots = drawn_spots(plan)
  for name in ["cafe", "deli", "pool", "shop"] {
    plan.apply(:set_destination(spots[rng.below(spots.size)], Name(name)))
  }

  group_count = 1 + rng.below(3)
  for spot in spots {
    name = plan.square(spot).destination else continue
    if rng.below(8) > 0 {
      plan.apply(:set_group(name, Name("G{rng.below(group_count)}")))
    }
  }

  plan
}

// Three short decks with stairs at both ends, and ten destinations that compete for the signs
// there. Few of a maze's signs have a group to send up or down.
pub fn tower(seed: u64) -> Ship {
  var plan = empty_ship(["A", "B", "C"]), rng = random.new(seed)
  for level in 0..3 { draw(edit plan, at(0, 0, level), "ffff") }
  for level in 0..2 {
    plan.apply(:draw_stairs(at(0, 0, level), :aft, :up))
    if rng.below(2) == 0 { plan.apply(:draw_stairs(at(4, 0, level), :fore, :up)) }
  }

  spots = drawn_spots(plan)
  group_count = 1 + rng.below(3)
  for _ in 0..14 {
    name = Name("room {rng.below(10)}")
    plan.apply(:set_destination(spots[rng.below(spots.size)], name))
    plan.apply(:set_importance(name, Importance.all[rng.below(3)]))
    if rng.below(4) > 0 {
      plan.apply(:set_group(name, Name("G{rng.below(group_count)}")))
    }
  }

  for spot in spots.filter(spot => spot.point.x % 4 == 0) {
    plan.apply(:set_sign(spot, if spot.point.x == 0 { :fore } else { :aft }, 1 + rng.below(6)))
    plan.apply(:set_start(spot, Start { name: "Cabin", looking: Side.all[2 * rng.below(2)] }))
  }

  if rng.below(4) == 0 { plan.apply(:wall_off(spots[rng.below(spots.size)], :fore)) }
  plan
}

// A T whose arms are mostly a group each, with a few destinations on its stem, behind the readers
// of the sign. Few of a maze's or a tower's signs have an idle name beside its group's line.
pub fn fork(seed: u64) -> Ship {
  var plan = empty_ship(["A"]), rng = random.new(seed)
  draw(edit plan, at(0, 4), "ffff")
  draw(edit plan, at(4, 0), "ssssssss")
  plan.apply(:set_sign(at(4, 4), :aft, 2 + rng.below(8)))
  for _ in 0..2 {
    start = Start { name: "Cabin", looking: Side.all[rng.below(4)] }
    plan.apply(:set_start(at(i32(rng.below(5)), 4), start))
  }

  for index, spot in drawn_spots(plan) {
    is_on_stem = spot.point.y == 4
    if is_on_stem and rng.below(3) > 0 { continue }

    name = Name("room {index.zero_pad(2)}")
    group = if is_on_stem or rng.below(8) == 0 { rng.below(3) } else { spot.point.y / 5 }
    plan.apply(:set_destination(spot, name))
    plan.apply(:set_importance(name, Importance.all[rng.below(3)]))
    plan.apply(:set_group(name, Name("G{group}")))
  }

  plan
}

// A test that calls this runs on each of them.
pub fn each_maze(seed: u64) -> Ship {
  match each("plain", "grouped", "fork", "tower") {
    "plain" => maze(seed)
    "grouped" => grouped_maze(seed)
    "fork" => fork(seed)
    else => tower(seed)
  }
}
