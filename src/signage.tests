import ./deck { Start }
import ./sample { draw }
import ./sketch { at, crossroads }

// The destinations on the sign at (0, 0) that faces aft.
fn listed(plan: Ship) -> List<Text> {
  signage = Signage.new(plan)
  node = signage.chart.walkways.find(at(0, 0)) else panic("it's drawn")
  seen = signage.sign_facing(Stance { node, looking: :fore }) else panic("it's hung")
  seen.lines.map(line => signage.chart.destinations[line.destination].name)
}

// There's a second Bar and a second Gym aft of the crossroads, so only the Spa's walk gets there.
test "a line goes to a far destination that's needed, and not to a near one that isn't" {
  var plan = crossroads()
  plan.apply(:set_destination(at(-2, 0), "Bar"))
  plan.apply(:set_destination(at(-1, 0), "Gym"))
  plan.apply(:set_sign(at(0, 0), :aft, 1))
  expect listed(plan) == ["Spa"]
}

// A second Gym is nearer to the Gangway than the first, but not to the Cabins.
test "two walks outweigh one, unless that one's destination is busy" {
  var plan = crossroads()
  draw(edit plan, at(-2, 0), "aaa")
  plan.apply(:set_destination(at(-5, 0), "Gym"))
  plan.apply(:set_start(at(-1, 0), Start { name: "Cabins", looking: :fore }))
  plan.apply(:set_sign(at(0, 0), :aft, 2))
  expect listed(plan) == ["Bar", "Spa"]
  plan.apply(:set_importance("Gym", :busy))
  expect listed(plan) == ["Gym", "Bar"]
}

test "walks that come from behind a sign have no say in it" {
  var plan = crossroads()
  plan.apply(:set_sign(at(0, 0), :fore, 3))
  signage = Signage.new(plan)
  expect signage.signs.size == 1
  expect signage.signs.all((_, written) => written.lines.all(line => line.need == (Need {})))
}
