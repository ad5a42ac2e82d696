import ./deck { Start }
import ./model
import ./readout { readings, summary }
import ./sample { draw }
import ./sketch { at, crossroads, each_maze, fork, shop_tee, tee }
import ./survey { Survey }
import ./wording { schedule }

// The destinations on the sign at (0, 0) that faces aft.
fn listed(plan: Ship) -> List<Text> {
  signage = Signage.new(plan)
  node = signage.chart.walkways.find(at(0, 0)) else panic("it's drawn")
  seen = signage.sign_facing(Stance { node, looking: :fore }) else panic("it's hung")
  seen.names.map(line => signage.chart.destinations[line.destination].name)
}

// There's a second Bar and a second Gym aft of the crossroads, so only the Spa's walk gets there.
test "a line goes to a far destination that's needed, and not to a near one that isn't" {
  var plan = crossroads()
  plan.apply(:set_destination(at(-2, 0), "Bar"))
  plan.apply(:set_destination(at(-1, 0), "Gym"))
  plan.apply(:set_sign(at(0, 0), :aft, 1))
  expect listed(plan) == ["Spa"]
}

// A second Gym is nearer to the Gangway than the first, but not to the Cabins.
test "two walks outweigh one, unless that one's destination is busy" {
  var plan = crossroads()
  draw(edit plan, at(-2, 0), "aaa")
  plan.apply(:set_destination(at(-5, 0), "Gym"))
  plan.apply(:set_start(at(-1, 0), Start { name: "Cabins", looking: :fore }))
  plan.apply(:set_sign(at(0, 0), :aft, 2))
  expect listed(plan) == ["Bar", "Spa"]
  plan.apply(:set_importance("Gym", :busy))
  expect listed(plan) == ["Gym", "Bar"]
}

test "walks that come from behind a sign have no say in it" {
  var plan = crossroads()
  plan.apply(:set_sign(at(0, 0), :fore, 3))
  signage = Signage.new(plan)
  expect signage.signs.size == 1
  expect signage.signs.all((_, written) => written.names.all(line => line.need == (Need {})))
}

// A crossroads whose sign holds one line. One walk comes to it for the Spa, and `bar_walks` for the
// Bar. A second Spa and Gym draw the other walks away.
fn contested_sign(bar_walks: Int) -> Ship {
  var plan = crossroads()
  draw(edit plan, at(-2, 0), "a".repeat(4 + bar_walks))
  plan.apply(:set_start(at(-2, 0), none))
  plan.apply(:set_start(at(-1, 0), Start { name: "Gangway", looking: :fore }))
  plan.apply(:set_destination(at(-2, 0), "Gym"))
  plan.apply(:set_destination(at(-6, 0), "Spa"))
  for walk in 1..bar_walks {
    plan.apply(:set_start(at(i32(-6 - walk), 0), Start { name: "Cabin", looking: :fore }))
  }

  plan.apply(:set_sign(at(0, 0), :aft, 1))
  plan
}

test "a walk counts as 3 if its destination is busy, and as 10 if it's vital" {
  (importance, walks) = each((ship.Importance.busy, 3), (ship.Importance.vital, 10))
  var plan = contested_sign(walks)
  plan.apply(:set_importance("Spa", importance))
  expect listed(plan) == ["Spa"]  // They tie, and the Spa is more important.

  plan = contested_sign(walks + 1)
  plan.apply(:set_importance("Spa", importance))
  expect listed(plan) == ["Bar"]
}

test "every sign has the model's lines, which point the model's way" (seed: u64) {
  plan = each_maze(seed)
  signage = Signage.new(plan)
  expected = model.sign_lines(plan)
  expect signage.signs.size == expected.size
  for (spot, facing), wording in expected {
    node = signage.chart.walkways.find(spot) else panic("it's drawn")
    written = signage.signs.get((node, facing)) else panic("a sign wasn't written")
    found = written.names.map(line => {
      name = Text(signage.chart.destinations[line.destination].name)
      (name, model.follow(plan, spot, (-facing.dx, -facing.dy), line.arrow, line.stairs_to))
    })

    expect found == wording.names.map(line => (line.name, line.move))
    expect written.group_lines.map(line => Text(signage.chart.groups[line.group].name))
      == wording.groups.map(line => line.group)
    for member in wording.groups.flat_map(line => line.members) {
      expect model.told_move(plan, signage, written, member.name) == member.move
    }
  }
}

test "a ↓ line that nobody follows is left off, and the sign holds as many as it did" {
  expect schedule(shop_tee(), Survey.new(shop_tee()))
    .ends_with("Main, square 2,3, facing aft, holds 4 lines:\n  ← Bar\n  → Gym\n")
  expect summary(shop_tee()) == "2 of 2 walks guided all the way"
}

test "a ↓ line stays for a vital destination, but not for a busy one" {
  var plan = shop_tee()
  plan.apply(:set_importance("Shop", :busy))
  expect readings(plan) == ["← Bar / → Gym"]
  plan.apply(:set_importance("Shop", :vital))
  expect readings(plan) == ["← Bar / → Gym / ↓ Shop"]
}

test "a ↓ line stays for a walk that sets out facing the sign" {
  var plan = shop_tee()
  plan.apply(:set_start(at(2, 3), Start { name: "Lobby", looking: :fore }))
  expect readings(plan) == ["← Bar / → Gym / ↓ Shop"]
  expect summary(plan) == "5 of 5 walks guided all the way"

  plan.apply(:set_start(at(2, 3), Start { name: "Lobby", looking: :aft }))
  expect readings(plan) == ["← Bar / → Gym"]
  expect summary(plan) == "2 of 5 walks guided all the way, guessing at 1 junction"
}

test "other arrows stay though nobody follows them, and a sign of idle lines is blank" {
  var plan = shop_tee()
  plan.apply(:set_start(at(0, 3), none))
  expect readings(plan) == ["← Bar / → Gym"]

  for spot in [at(2, 2), at(2, 4)] { plan.apply(:set_destination(spot, none)) }
  expect schedule(plan, Survey.new(plan))
    .ends_with("\nMain, square 2,3, facing aft, holds 4 lines, blank\n")
}

test "a ↓ line stays for a walk that has no choice to make" {
  var plan = shop_tee()
  plan.apply(:set_sign(at(0, 3), :fore, 4))
  expect readings(plan) == ["", "← Bar / → Gym"]
  plan.apply(:set_start(at(0, 3), Start { name: "Gangway", looking: :aft }))
  expect readings(plan) == ["↓ Bar / ↓ Gym", "← Bar / → Gym"]
}

test "a ↓ line to stairs is left off too" {
  var plan = shop_tee()
  plan.apply(:insert_deck(1, "Upper"))
  draw(edit plan, at(0, 3, 1), "ff")
  plan.apply(:set_destination(at(0, 3, 1), "Pool"))
  plan.apply(:draw_stairs(at(2, 3), :fore, :up))
  plan.apply(:set_sign(at(2, 3), :fore, 4))
  expect readings(plan) == ["↑ Shop / ← Gym / → Bar", "↑ Pool (up to Upper) / ← Bar / → Gym"]
  expect summary(plan) == "3 of 3 walks guided all the way"
}

test "an idle line stays if its group's line would send its readers the wrong way" {
  var plan = tee(3)
  plan.apply(:set_destination(at(1, 3), "Kiosk"))
  plan.apply(:set_group("Kiosk", "Food"))
  expect readings(plan) == ["← Food / → Sport / ↓ Kiosk"]

  // Here Food has no line, so it can't mislead anyone.
  plan.apply(:set_sign(at(2, 3), :aft, 7))
  expect readings(plan) == ["← Bar / ← Cafe / ← Grill / → Gym / → Pool / → Spa"]
}

// The Kiosk is as near by the left as by going back, but only going back is signed.
test "an idle line stays if its group's line points another way that's just as short" {
  var plan = tee(3)
  draw(edit plan, at(1, 3), "pf")
  plan.apply(:set_sign(at(1, 3), :fore, 1))
  plan.apply(:set_destination(at(1, 2), "Kiosk"))
  plan.apply(:set_group("Kiosk", "Food"))
  expect readings(plan)[1] == "← Food / → Sport / ↓ Kiosk"
}

test "the generated ships have idle lines that go, and some that stay for a group's sake" {
  var gone = 0, kept = 0
  for seed in 0..100 {
    signage = Signage.new(fork(u64(seed)))
    for _, written in signage.signs {
      gone += written.left_off.size
      kept += written.names.count(line => {
        goal = signage.chart.destinations[line.destination]
        line.arrow == :back and line.need == (Need {}) and goal.importance != :vital
      })
    }
  }

  expect gone >= 5 and kept >= 5
}
