import ./ship { Ship }
import ./sketch { at, crossroads }

const unneeded = [Need {}, Need {}, Need {}]

// The lines of a sign at (0, 0).
fn wording(plan: Ship, facing: Side, line_count: LineCount, needs: [Need]) -> List<Text> {
  ways = Chart.new(plan)
  node = ways.walkways.find(at(0, 0)) else panic("it's drawn")
  Sign.write(ways, node, facing, line_count, needs).names.map(line => {
    "{line.arrow.glyph} {ways.destinations[line.destination].name}"
  })
}

test "the arrows turn with the sign" {
  expect wording(crossroads(), :aft, 3, unneeded) == ["← Bar", "↑ Gym", "→ Spa"]
  expect wording(crossroads(), :fore, 3, unneeded) == ["→ Bar", "← Spa", "↓ Gym"]
  expect wording(crossroads(), :port, 3, unneeded) == ["← Gym", "↑ Spa", "↓ Bar"]
  expect wording(crossroads(), :starboard, 3, unneeded) == ["↑ Bar", "→ Gym", "↓ Spa"]
}

test "those who have to choose come before those who are only passing" {
  needs = [Need {}, Need { passing: 9 }, Need { choosing: 1, passing: 1 }]
  expect wording(crossroads(), :aft, 1, needs) == ["→ Spa"]
  expect wording(crossroads(), :aft, 2, needs) == ["→ Spa", "↑ Gym"]
}

test "a spare line goes to an important destination before a near one" {
  var plan = crossroads()
  plan.apply(:set_importance("Spa", :busy))
  expect wording(plan, :aft, 2, unneeded) == ["→ Spa", "← Bar"]
}

test "a sign leaves out where it hangs, and what can't be reached" {
  var plan = crossroads()
  plan.apply(:set_destination(at(0, 0), "Bar"))
  plan.apply(:wall_off(at(1, 0), :fore))
  expect wording(plan, :aft, 9, unneeded) == ["→ Spa"]
}
