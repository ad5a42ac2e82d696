import ./compass { Side }
import ./deck { Start }
import ./ship { Ship }
import ./sample { draw }
import ./sketch { at, crossroads, empty_ship, tee }

// What the stranger from the first origin goes by at each step.
fn cues(plan: Ship, name: Str) -> List<Text> {
  signs = Signage.new(plan)
  destination =
    signs.chart.destinations.find_where(place => place.name == name) else panic("it's drawn")
  walk(signs, signs.chart.origins[0], destination).map(step => match step.cue {
    :sign(:name(line)) => Text(line.arrow.glyph)
    :sign(:group(line)) => "{line.arrow.glyph} {signs.chart.groups[line.group].name}"
    :only_way => "-"
    :guess(lapse) => lapse.name
  })
}

test "a junction without a sign is a guess, even if straight on is right" {
  expect cues(crossroads(), "Gym") == ["-", "-", "no_sign", "-"]
}

test "a sign is read from the front only" {
  facing = each(Side.all)
  var plan = crossroads()
  plan.apply(:set_sign(at(0, 0), facing, 3))
  expect cues(plan, "Bar") == ["-", "-", if facing == :aft { "←" } else { "sign_faces_away" }]
}

test "a full sign leaves some strangers guessing" {
  var plan = crossroads()
  plan.apply(:set_sign(at(0, 0), :aft, 2))
  expect cues(plan, "Spa") == ["-", "-", "sign_is_full", "-", "-"]
}

test "a bend needs no sign, but setting out from the middle of a corridor does" {
  var plan = Ship.new()
  draw(edit plan, at(0, 0), "ffs")
  plan.apply(:set_start(at(1, 0), Start { name: "Cabins", looking: :aft }))
  plan.apply(:set_destination(at(2, 1), "Bar"))
  expect cues(plan, "Bar") == ["no_sign", "-"]
  plan.apply(:set_sign(at(1, 0), :fore, 1))
  expect cues(plan, "Bar") == ["↓", "-"]
}

test "stairs to several decks are a choice, and people come out of them turned round" {
  var plan = empty_ship(["A", "B", "C"])
  for level in 0..2 { plan.apply(:draw_stairs(at(0, 0, level), :fore, :up)) }
  draw(edit plan, at(0, -1, 2), "ss")
  plan.apply(:set_start(at(0, 0), Start { name: "Gangway", looking: :fore }))
  plan.apply(:set_destination(at(0, 1, 2), "Pool"))
  expect cues(plan, "Pool") == ["no_sign", "no_sign"]
  plan.apply(:set_sign(at(0, 0), :aft, 1))
  plan.apply(:set_sign(at(0, 0, 2), :fore, 1))
  expect cues(plan, "Pool") == ["↑", "←"]
}

test "a stranger goes by their destination's name, and failing that by its group" {
  var plan = tee(3)
  plan.apply(:set_group("Spa", "Food"))
  expect cues(plan, "Cafe") == ["-", "-", "← Food", "-"]
  expect cues(plan, "Spa") == ["-", "-", "→", "-", "-"]
}
