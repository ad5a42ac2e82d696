import ./sketch { Doodle, at, empty_ship, tee, ungrouped_tee }

fn stair_decks(ship: Ship) -> List<Text> {
  ship.decks.filter(deck => deck.exit(at(0, 0).point, :port) == :stairs).map(deck => deck.name)
}

test "a flight of stairs is drawn on both of its decks" {
  var ship = empty_ship(["A", "B", "C"])
  ship.apply(:draw_stairs(at(0, 0, 2), :port, :down))
  expect stair_decks(ship) == ["B", "C"]
  expect ship.apply(:draw_stairs(at(0, 0, 2), :port, :up)) fails Refusal.no_such_deck
  expect ship.apply(:draw_stairs(at(0, 0, 0), :port, :down)) fails Refusal.no_such_deck
}

test "a flight that's blocked at the top isn't drawn at the bottom" {
  var ship = empty_ship(["A", "B"])
  ship.apply(:draw_corridor(at(0, 0, 1), :port))
  expect ship.apply(:draw_stairs(at(0, 0), :port, :up)) fails deck.Blocked.by_corridor
  expect stair_decks(ship).is_empty()
}

test "stairs are carried through a new deck, but not extended to one" {
  var ship = empty_ship(["A", "B"])
  ship.apply(:draw_stairs(at(0, 0), :port, :up))
  ship.apply(:insert_deck(1, "Between"))
  ship.apply(:insert_deck(3, "Top"))
  expect stair_decks(ship) == ["A", "Between", "B"]
}

test "decks have different names, and there's always one" {
  var ship = empty_ship(["Main", "Lido"])
  expect ship.apply(:insert_deck(0, "LIDO")) fails Refusal.name_taken
  expect ship.apply(:rename_deck(0, "lido")) fails Refusal.name_taken
  ship.apply(:rename_deck(1, "LIDO"))
  ship.apply(:remove_deck(0))
  expect ship.apply(:remove_deck(0)) fails Refusal.only_deck
}

test "importance goes with a name, however it's capitalized" {
  var ship = Ship.new()
  ship.apply(:set_importance("Muster A", :vital))
  expect ship.importance_of("muster a") == :vital and ship.importance_of("Spa") == :normal
}

test "a destination has one group, whose spelling stands while it has another destination" {
  var ship = tee(2)
  ship.apply(:set_group("SPA", "food"))
  expect ship.group_of("Spa") == "Food" and ship.group_of("Gym") == "Sport"
  ship.apply(:set_destination(at(2, 5), none))
  ship.apply(:set_group("Gym", "SPORT"))
  expect ship.group_of("Gym") == "SPORT" and ship.group_of("Pool") == "SPORT"
  ship.apply(:set_group("Gym", none))
  expect ship.group_of("Gym") is none
}

test "a group and a destination can't have the same name" {
  var ship = tee(2)
  expect ship.apply(:set_group("Cafe", "gym")) fails SharedName { name: "gym" }
  expect ship.apply(:set_group("Cafe", "Cafe")) fails SharedName { name: "Cafe" }
  expect ship.apply(:set_destination(at(1, 3), "SPORT")) fails SharedName { name: "Sport" }
  expect ship == tee(2)
}

test "a group's name is free while it's off the plan, and it can't come back while that's taken" {
  var ship = ungrouped_tee(2)
  ship.apply(:set_group("Bar", "Food"))
  ship.apply(:clear(at(2, 2)))
  ship.apply(:set_destination(at(1, 3), "Food"))
  expect ship.apply(:set_destination(at(2, 2), "Bar")) fails SharedName { name: "Food" }
  ship.apply(:set_destination(at(1, 3), "Bar"))
  expect ship.group_of("Bar") == "Food"
}

test "a plan without groups is saved without them" {
  expect not ungrouped_tee(2).to_json().contains("groups")
  expect Ship.from_json(`{"decks":[{"name":"Deck 1","squares":{}}],"importance":{}}`) == Ship.new()
}

test "a refused change does nothing, and any plan reads back" (doodles: List<Doodle>) {
  var ship = empty_ship(["A", "B", "C"])
  for doodle in doodles {
    earlier = ship
    ship.apply(doodle.change()) catch _ { expect ship == earlier }
  }

  expect Ship.from_json(ship.to_json()) == ship
}

test "a damaged plan is refused" {
  one_way = `{"decks":[{"name":"A","squares":{"0,0":{"exits":{"fore":"corridor"}}}}]}`
  expect Ship.from_json(one_way) fails Flaw.one_way_corridor("A")
  expect Ship.from_json(`{"decks":[{"name":"A"},{"name":"a"}]}`) fails Flaw.repeated_deck("a")
  expect Ship.from_json(tee(2).to_json().replace("Sport", "BAR")) fails Flaw.shared_name("BAR")
  expect Ship.from_json(
    each(
      "",
      `{"decks":[]}`,
      `{"decks":[{"name":""}]}`,
      `{"decks":[{"name":"A"}],"lifts":[]}`,
      `{"decks":[{"name":"A","squares":{"0,0":{"signs":{"aft":0}}}}]}`,
      `{"decks":[{"name":"A","squares":{"0,9999999999":{}}}]}`,
    )
  ) fails json.Error { .. }
}
