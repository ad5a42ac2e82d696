import ./deck { Name }
import ./readout { readings, summary }
import ./sketch { at, stairwell, tee, ungrouped_tee }
import ./survey { Survey }

test "two groups' lines guide everyone, where two names guide two" {
  expect readings(ungrouped_tee(2)) == ["← Bar / → Gym"]
  expect summary(ungrouped_tee(2)) == "2 of 6 walks guided all the way, guessing at 1 junction"
  expect readings(tee(2)) == ["← Food / → Sport"]
  expect summary(tee(2)) == "6 of 6 walks guided all the way" and Survey.new(tee(2)).gaps.is_empty()
}

test "spare lines go to names, and a group's line goes once it isn't needed" {
  expect readings(tee(3)) == ["← Bar / ← Food / → Sport"]
  expect readings(tee(5)) == ["← Bar / ← Cafe / ← Grill / → Gym / → Sport"]
  expect readings(tee(6)) == ["← Bar / ← Cafe / ← Grill / → Gym / → Pool / → Spa"]

  var plan = tee(3)
  plan.apply(:set_importance("Spa", :vital))
  expect readings(plan) == ["← Food / → Spa / → Sport"]
}

test "a group has a line only if there's room to name what lies another way" {
  var plan = tee(3)
  plan.apply(:set_group("Spa", "Food"))
  expect readings(plan) == ["← Food / → Spa / → Sport"]
  expect summary(plan) == "6 of 6 walks guided all the way"

  plan.apply(:set_sign(at(2, 3), :aft, 2))
  expect readings(plan) == ["← Bar / → Sport"]
  expect summary(plan) == "3 of 6 walks guided all the way, guessing at 1 junction"
}

test "a group has no line if one of its destinations can't be reached" {
  var plan = tee(2)
  plan.apply(:wall_off(at(2, 1), :port))
  expect readings(plan) == ["← Bar / → Sport"]
  expect summary(plan) == "4 of 6 walks guided all the way, guessing at 1 junction, 1 with no route"
  found = Survey.new(plan)
  expect found.gaps is [gap]
    and gap.destinations is [index]
    and found.signage.chart.destinations[index].name == "Cafe"
}

test "a destination on the sign's own square doesn't count against its group" {
  var plan = tee(2)
  plan.apply(:set_destination(at(2, 3), "Kiosk"))
  plan.apply(:set_group("Kiosk", "Food"))
  expect readings(plan) == ["← Food / → Sport"]
}

test "a destination that nobody needs here is still named, if its group's line would mislead" {
  var plan = tee(3)
  plan.apply(:set_destination(at(1, 3), "Kiosk"))
  plan.apply(:set_group("Kiosk", "Food"))
  expect readings(plan) == ["← Food / → Sport / ↓ Kiosk"]
}

test "groups that point the same way go by name" {
  var plan = tee(3)
  plan.apply(:set_destination(at(2, 7), "Tea"))
  plan.apply(:draw_corridor(at(2, 6), :starboard))
  for name in ["Spa", "Tea"] { plan.apply(:set_group(Name(name), "calm")) }
  expect readings(plan) == ["← Food / → calm / → Sport"]
}

test "at stairs, a group's line names the deck if all that it stands for leave there" {
  var plan = stairwell()
  plan.apply(:set_group("Grill", none))
  expect readings(plan) == ["↑ Food (up to Upper)"]
  expect summary(plan).starts_with("2 of 3 walks guided")
}

test "a group that leaves at different decks goes by stairs, if each is on just its deck" {
  var plan = stairwell()
  expect readings(plan) == ["↑ Food (by stairs)"]
  expect summary(plan) == "3 of 3 walks guided all the way"

  plan.apply(:set_destination(at(0, 3, 2), "Cafe"))
  expect readings(plan) == ["↑ Bar (up to Upper)"]
  expect summary(plan).starts_with("1 of 3 walks guided")
}

test "once the rest are named, a group that leaves at one deck says which" {
  var plan = stairwell()
  plan.apply(:set_importance("Grill", :busy))
  plan.apply(:set_sign(at(2, 3), :aft, 2))
  expect readings(plan) == ["↑ Grill (up to Top) / ↑ Food (up to Upper)"]
}

test "by stairs isn't for a destination that's on another deck than the one where it leaves" {
  var plan = stairwell()
  plan.apply(:insert_deck(3, "Sun"))
  plan.apply(:draw_stairs(at(0, 3, 2), :aft, :up))
  plan.apply(:set_destination(at(1, 3, 2), none))
  plan.apply(:set_destination(at(0, 3, 3), "Grill"))
  expect readings(plan) == ["↑ Bar (up to Upper)"]
}
