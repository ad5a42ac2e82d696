import ./deck { Start }
import ./model
import ./sample { draw }
import ./sketch { at, crossroads, each_maze }

// The destinations on the sign at (0, 0) that faces aft.
fn listed(plan: Ship) -> List<Text> {
  signage = Signage.new(plan)
  node = signage.chart.walkways.find(at(0, 0)) else panic("it's drawn")
  seen = signage.sign_facing(Stance { node, looking: :fore }) else panic("it's hung")
  seen.names.map(line => signage.chart.destinations[line.destination].name)
}

// There's a second Bar and a second Gym aft of the crossroads, so only the Spa's walk gets there.
test "a line goes to a far destination that's needed, and not to a near one that isn't" {
  var plan = crossroads()
  plan.apply(:set_destination(at(-2, 0), "Bar"))
  plan.apply(:set_destination(at(-1, 0), "Gym"))
  plan.apply(:set_sign(at(0, 0), :aft, 1))
  expect listed(plan) == ["Spa"]
}

// A second Gym is nearer to the Gangway than the first, but not to the Cabins.
test "two walks outweigh one, unless that one's destination is busy" {
  var plan = crossroads()
  draw(edit plan, at(-2, 0), "aaa")
  plan.apply(:set_destination(at(-5, 0), "Gym"))
  plan.apply(:set_start(at(-1, 0), Start { name: "Cabins", looking: :fore }))
  plan.apply(:set_sign(at(0, 0), :aft, 2))
  expect listed(plan) == ["Bar", "Spa"]
  plan.apply(:set_importance("Gym", :busy))
  expect listed(plan) == ["Gym", "Bar"]
}

test "walks that come from behind a sign have no say in it" {
  var plan = crossroads()
  plan.apply(:set_sign(at(0, 0), :fore, 3))
  signage = Signage.new(plan)
  expect signage.signs.size == 1
  expect signage.signs.all((_, written) => written.names.all(line => line.need == (Need {})))
}

// A crossroads whose sign holds one line. One walk comes to it for the Spa, and `bar_walks` for the
// Bar. A second Spa and Gym draw the other walks away.
fn contested_sign(bar_walks: Int) -> Ship {
  var plan = crossroads()
  draw(edit plan, at(-2, 0), "a".repeat(4 + bar_walks))
  plan.apply(:set_start(at(-2, 0), none))
  plan.apply(:set_start(at(-1, 0), Start { name: "Gangway", looking: :fore }))
  plan.apply(:set_destination(at(-2, 0), "Gym"))
  plan.apply(:set_destination(at(-6, 0), "Spa"))
  for walk in 1..bar_walks {
    plan.apply(:set_start(at(i32(-6 - walk), 0), Start { name: "Cabin", looking: :fore }))
  }

  plan.apply(:set_sign(at(0, 0), :aft, 1))
  plan
}

test "a walk counts as 3 if its destination is busy, and as 10 if it's vital" {
  (importance, walks) = each((ship.Importance.busy, 3), (ship.Importance.vital, 10))
  var plan = contested_sign(walks)
  plan.apply(:set_importance("Spa", importance))
  expect listed(plan) == ["Spa"]  // They tie, and the Spa is more important.

  plan = contested_sign(walks + 1)
  plan.apply(:set_importance("Spa", importance))
  expect listed(plan) == ["Bar"]
}

test "every sign has the model's lines, which point the model's way" (seed: u64) {
  plan = each_maze(seed)
  signage = Signage.new(plan)
  expected = model.sign_lines(plan)
  expect signage.signs.size == expected.size
  for (spot, facing), wording in expected {
    node = signage.chart.walkways.find(spot) else panic("it's drawn")
    written = signage.signs.get((node, facing)) else panic("a sign wasn't written")
    found = written.names.map(line => {
      name = Text(signage.chart.destinations[line.destination].name)
      (name, model.follow(plan, spot, (-facing.dx, -facing.dy), line.arrow, line.stairs_to))
    })

    expect found == wording.names.map(line => (line.name, line.move))
    expect written.group_lines.map(line => Text(signage.chart.groups[line.group].name))
      == wording.groups.map(line => line.group)
    for member in wording.groups.flat_map(line => line.members) {
      expect model.told_move(plan, signage, written, member.name) == member.move
    }
  }
}
