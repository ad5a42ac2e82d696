import ./sample { draw }
import ./sketch { Doodle, at, doodled_ship, empty_ship }
import ./deck { Start }
import ./ship { Spot }

fn first_route(plan: Ship) -> List<Spot> {
  chart = Chart.new(plan)
  chart.route(chart.origins[0], 0).map(stance => chart.walkways.nodes[stance.node].spot)
}

test "of two equal ways round a block, the one that starts straight ahead is taken" {
  (looking, second) = each((Side.fore, at(1, 0)), (Side.starboard, at(0, 1)))
  var plan = Ship.new()
  draw(edit plan, at(0, 0), "fsap")
  plan.apply(:set_start(at(0, 0), Start { name: "Gangway", looking }))
  plan.apply(:set_destination(at(1, 1), "Spa"))
  expect first_route(plan) == [at(0, 0), second]
}

test "of two equal ways, the one whose junctions have signs is taken" {
  var plan = Ship.new()
  draw(edit plan, at(0, 0), "ffssaapp")
  draw(edit plan, at(2, 1), "f")
  draw(edit plan, at(1, 2), "s")
  plan.apply(:set_start(at(0, 0), Start { name: "Gangway", looking: :fore }))
  plan.apply(:set_destination(at(2, 2), "Spa"))
  expect first_route(plan)[1] == at(1, 0)
  plan.apply(:set_sign(at(1, 2), :fore, 1))
  expect first_route(plan)[1] == at(1, 0)
  plan.apply(:set_sign(at(1, 2), :aft, 1))
  expect first_route(plan)[1] == at(0, 1)
}

test "squares with one name are one destination, and the nearest is chosen" {
  var plan = Ship.new()
  draw(edit plan, at(0, 0), "fffff")
  plan.apply(:set_start(at(3, 0), Start { name: "Gangway", looking: :aft }))
  plan.apply(:set_destination(at(0, 0), "Toilets"))
  plan.apply(:set_destination(at(5, 0), "toilets"))
  expect Chart.new(plan).destinations.map(each_one => each_one.name) == ["Toilets"]
  expect first_route(plan) == [at(3, 0), at(4, 0)]
}

test "nobody steps out of a stairwell on the way up" {
  var plan = empty_ship(["A", "B", "C"])
  for level in 0..2 { plan.apply(:draw_stairs(at(0, 0, level), :aft, :up)) }
  draw(edit plan, at(0, 0, 2), "f")
  plan.apply(:set_start(at(0, 0), Start { name: "Gangway", looking: :aft }))
  plan.apply(:set_destination(at(1, 0, 2), "Pool"))
  expect first_route(plan) == [at(0, 0, 0), at(0, 0, 2)]
}

test "a route never turns back on itself" (doodles: List<Doodle>) {
  chart = Chart.new(doodled_ship(doodles))
  for origin in chart.origins {
    for destination in 0..chart.destinations.size {
      for stance in chart.route(origin, destination) {
        expect chart.best_way(stance, destination) is some(way) and chart.choices(stance).has(way)
      }
    }
  }
}
