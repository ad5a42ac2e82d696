// A ship's plan, and the changes that can be made to it.
import json { Json }
import unicode
import ./compass { Side }
import ./deck { Deck, LineCount, Name, Point, Square, Start }

// A square on a deck. Decks are numbered from 0, at the bottom.
pub data Spot { deck: Size, point: Point }

// How many times a walk to a destination counts, when destinations compete for a sign's lines.
pub table Importance | weight: Int {
  normal             | 1
  busy               | 3
  vital              | 10
}

pub type Ship {
  pub readonly decks: List<Deck>,
  // This is by `unicode.name_key`, so a destination keeps its importance when it's moved.
  importance: Map<Text, Importance> = Map(),
  // The group that each destination is in, by the same key. A group is only on the plan while one
  // of its destinations is.
  groups: Map<Text, Name> = Map(),
} where decks.size > 0, "must have a deck"

// Without its defaults, a plan that has no groups can still be read by versions that have none.
pub Ship is Json {
  is_saved = true
  omits_defaults = true
}

pub type Change =
  | draw_corridor(Spot, Side)
  | draw_stairs(Spot, Side, Flight)
  | wall_off(Spot, Side)
  | clear(Spot)
  | set_sign(Spot, Side, LineCount?)
  | set_destination(Spot, Name?)
  | set_start(Spot, Start?)
  | set_importance(Name, Importance)
  | set_group(Name, Name?)
  | insert_deck(Size, Name)
  | rename_deck(Size, Name)
  | remove_deck(Size)

pub table Flight | decks_up: Int {
  up             | 1
  down           | -1
}

pub table Refusal | message: Str {
  no_such_deck    | "There's no deck there."
  name_taken      | "Another deck has that name."
  only_deck       | "A ship needs at least one deck."
}

// A group and a destination would both have this name.
pub data SharedName { name: Name }

pub fn Ship.new() -> Ship { Ship { decks: [Deck.new("Deck 1")] } }

pub fn Ship.square(self, spot: Spot) -> Square { @decks[spot.deck].square(spot.point) }

pub fn Ship.importance_of(self, destination: Str) -> Importance {
  @importance.get(unicode.name_key(destination)) else :normal
}

pub fn Ship.group_of(self, destination: Str) -> Name? { @groups.get(unicode.name_key(destination)) }

// Finds a deck by its name, whatever the case of its letters.
pub fn Ship.find_deck(self, name: Str) -> Size? {
  @decks.find_where(deck => unicode.name_key(deck.name) == unicode.name_key(name))
}

// Fails with a Refusal, a SharedName or a deck.Blocked, and then changes nothing.
pub fn Ship.apply(edit self, change: Change) {
  match change {
    :draw_corridor(spot, side) => {
      @change_deck(spot.deck, deck => deck.draw_corridor(spot.point, side))
    }
    :draw_stairs(spot, side, flight) => @draw_flight(spot, side, flight)
    :wall_off(spot, side) => @change_deck(spot.deck, deck => deck.wall_off(spot.point, side))
    :clear(spot) => @change_deck(spot.deck, deck => deck.clear(spot.point))
    :set_sign(spot, facing, line_count) => {
      @change_deck(spot.deck, deck => deck.set_sign(spot.point, facing, line_count))
    }
    :set_destination(spot, name) => @set_destination(spot, name)
    :set_start(spot, start) => @change_deck(spot.deck, deck => deck.set_start(spot.point, start))
    :set_importance(name, importance) => @importance[unicode.name_key(name)] = importance
    :set_group(name, none) => _ = @groups.swap_remove(unicode.name_key(name))
    :set_group(name, some(group)) => @join_group(name, group)
    :insert_deck(level, name) => @insert_deck(level, name)
    :rename_deck(level, name) => {
      if @find_deck(name) is some(other) and other != level { fail Refusal.name_taken }
      @change_deck(level, deck => deck.name = name)
    }
    :remove_deck(level) => {
      if level >= @decks.size { fail Refusal.no_such_deck }
      if @decks.size == 1 { fail Refusal.only_deck }
      _ = @decks.remove(level)
    }
  }
}

fn Ship.change_deck<E>(edit self, level: Size, change: fn(edit Deck) fails E) {
  if level >= @decks.size { fail Refusal.no_such_deck }
  change(edit @decks[level])
}

// The destination at each square that has one.
fn Ship.doors(self) -> Map<Spot, Name> {
  var doors = Map<Spot, Name>()
  for level, each_deck in @decks {
    for point, square in each_deck.squares {
      if square.destination is some(name) { doors[Spot { deck: level, point }] = name }
    }
  }

  doors
}

// The name of a group of these destinations, if one of them has it too.
fn shared_name(doors: Map<Spot, Name>, groups: Map<Text, Name>) -> Name? {
  keys = Set.of(doors.map((_, name) => unicode.name_key(name)))
  for member, group in groups {
    if keys.has(member) and keys.has(unicode.name_key(group)) { return group }
  }

  none
}

// A destination that's put back brings its group with it, so that's checked as well as its name.
fn Ship.set_destination(edit self, spot: Spot, name: Name?) {
  if name is some(given) and not @groups.is_empty() {
    var doors = @doors()
    doors[spot] = given
    if shared_name(doors, @groups) is some(taken) { fail SharedName { name: taken } }
  }

  @change_deck(spot.deck, deck => deck.set_destination(spot.point, name))
}

// The changes that give a door a new name, and the importance and group that it's left with.
pub data Renaming { changes: List<Change>, importance: Importance, group: Name? }

// The door keeps its group and at least its importance. The name may be more important than that,
// as when it's off the plan to be moved. Returns none if there's no door at the spot, or if the
// name is on the plan already, since it then keeps its own.
pub fn Ship.renaming(self, spot: Spot, given: Name) -> Renaming? {
  former = try @square(spot).destination
  key = unicode.name_key(given)
  if @doors().any((_, name) => unicode.name_key(name) == key) { return none }

  // The name leaves its old group first, since bringing that back to the plan could be refused.
  group = @group_of(former)
  var changes: List<Change> = [
    :set_group(given, none),
    :set_destination(spot, given),
    :set_group(given, group),
  ]

  var importance = @importance_of(given)
  if @importance_of(former).weight > importance.weight {
    importance = @importance_of(former)
    changes.push(:set_importance(given, importance))
  }

  Renaming { changes, importance, group }
}

// A group has one spelling. If it has another destination on the plan, that spelling stands.
fn Ship.join_group(edit self, destination: Name, group: Name) {
  (key, group_key) = (unicode.name_key(destination), unicode.name_key(group))
  doors = @doors()
  others = doors.values().filter(name => unicode.name_key(name) != key)
  spelling = others
      .filter_map(name => @group_of(name))
      .first_where(known => unicode.name_key(known) == group_key)
    else group

  var groups = @groups
  groups[key] = spelling
  for _, edit known in groups {
    if unicode.name_key(known) == group_key { known = spelling }
  }

  if shared_name(doors, groups) is some(taken) { fail SharedName { name: taken } }
  @groups = groups
}

fn Ship.draw_flight(edit self, spot: Spot, side: Side, flight: Flight) {
  other = Size.of(spot.deck + flight.decks_up) else fail Refusal.no_such_deck
  if max(spot.deck, other) >= @decks.size { fail Refusal.no_such_deck }

  // Both ends are checked first, so that half a flight is never left behind.
  if [spot.deck, other].any(level => @decks[level].exit(spot.point, side) == :corridor) {
    fail deck.Blocked.by_corridor
  }

  for level in [spot.deck, other] { @decks[level].draw_stairs(spot.point, side) }
}

// Stairs that joined the decks on either side are carried through the new one.
fn Ship.insert_deck(edit self, level: Size, name: Name) {
  if level > @decks.size { fail Refusal.no_such_deck }
  if @find_deck(name) is not none { fail Refusal.name_taken }

  var inserted = Deck.new(name)
  if 0 < level < @decks.size {
    for point, square in @decks[level - 1].squares {
      for side in Side.all {
        if square.exits.get(side) == :stairs and @decks[level].exit(point, side) == :stairs {
          inserted.draw_stairs(point, side)
        }
      }
    }
  }

  @decks.insert(level, inserted)
}

pub fn Ship.to_json(self) -> Text { json.pretty(json.encode(self)) + "\n" }

pub type Flaw = one_way_corridor(Name) | repeated_deck(Name) | shared_name(Name)

pub Flaw is Shown {
  fn text(self) -> LogLine {
    match self {
      :one_way_corridor(name) => "a corridor on {name} is open at only one end"
      :repeated_deck(name) => "two decks are called {name}"
      :shared_name(name) => "a group and a destination are both called {name}"
    }
  }
}

// Fails with a json.Error, or with a Flaw if it's a plan that no changes could have made.
pub fn Ship.from_json(bytes: [u8]) -> Ship {
  ship = json.decode_saved<Ship>(bytes)
  for level, saved in ship.decks {
    if not saved.has_two_way_corridors() { fail Flaw.one_way_corridor(saved.name) }
    if ship.find_deck(saved.name) != level { fail Flaw.repeated_deck(saved.name) }
  }

  if shared_name(ship.doors(), ship.groups) is some(name) { fail Flaw.shared_name(name) }
  ship
}
