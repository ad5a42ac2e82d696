// All of a ship's signs, each filled with the destinations that are most needed where it hangs.
import ./chart { Chart, Origin, Stance, choice_count, is_chart_of }
import ./compass { Side }
import ./ship { Ship }
import ./sign { NameLine, Need, Sign, is_well_filled, loses_nothing_to_groups, misleads_nobody }

// The signs are by their node and the side that they face, and in that order. The screen, the
// stranger and the export all take their wording from here.
pub type Signage { pub readonly chart: Chart, pub readonly signs: Map<(Size, Side), Sign> }
  claim every (node, facing), each_sign in @signs { is_sound(@chart, node, facing, each_sign) }
  claim every place, each_sign in @signs { has_the_most_needed(@chart, place, each_sign) }
  claim every place, each_sign in @signs { leaves_off_idle_lines(@chart, place, each_sign) }
  claim every place, each_sign in @signs { takes_nothing_from_a_walk(@chart, place, each_sign) }
  // Every sign that's hung is written.
  claim every index, node in @chart.walkways.nodes {
    every facing: Side {
      if node.square.signs.get(facing) is not none { @signs.has((index, facing)) }
    }
  }

// The place of the only sign that someone can read: on their square, and facing back at them.
pub spec fn place_faced(stance: Stance) -> (Size, Side) { (stance.node, stance.looking.opposite()) }

pub spec fn is_sound(chart: Chart, node: Size, facing: Side, written: Sign) -> Bool {
  written.node == node
    and written.facing == facing
    and node < chart.walkways.nodes.size
    and chart.walkways.nodes[node].square.signs.get(facing) is some(line_count)
    and written.line_count == line_count
    and written.size() + written.left_off.size <= line_count
    and is_well_filled(chart, written, line_count)
    and loses_nothing_to_groups(chart, written, line_count)
    and misleads_nobody(chart, written)
}

// Whether the sign goes by the needs of the walks that really come to it.
spec fn has_the_most_needed(chart: Chart, place: (Size, Side), written: Sign) -> Bool {
  sign.goes_by_need(chart, written, index => need_at(chart, place, index, chart.origins))
}

// Whether the lines that were left off are the idle ones, but for those whose group has a line.
spec fn leaves_off_idle_lines(chart: Chart, place: (Size, Side), written: Sign) -> Bool {
  (every line in written.left_off { is_idle(chart, place, line) }) and every line in written.names {
    not is_idle(chart, place, line) or written.has_line_for_group_of(chart, line.destination)
  }
}

spec fn is_idle(chart: Chart, place: (Size, Side), line: NameLine) -> Bool {
  line.arrow == :back
    and not is_faced(chart, place, line.destination, chart.origins)
    and chart.destinations.get(line.destination) is some(goal)
    and goal.importance != :vital
}

// Whether nobody on their way, and nobody who looks for a vital destination, finds its line gone.
spec fn takes_nothing_from_a_walk(chart: Chart, place: (Size, Side), written: Sign) -> Bool {
  every index, destination in chart.destinations {
    if written.has_left_off(index) {
      destination.importance != :vital and every origin in chart.origins {
        every stance in known_route(chart, origin, index) else [] { place_faced(stance) != place }
      }
    }
  }
}

// Whether a walk to this destination, from one of these origins, comes face to face with a sign.
spec fn is_faced(chart: Chart, place: (Size, Side), destination: Size, origins: [Origin]) -> Bool {
  any origin in origins {
    faces(place, known_route(chart, origin, destination) else [])
  }
}

spec fn faces(place: (Size, Side), route: [Stance]) -> Bool {
  route.any(stance => place_faced(stance) == place)
}

// What a destination's walks count for at a sign: its weight, for each time that one from these
// origins comes face to face with the sign and has a choice to make.
spec fn need_at(chart: Chart, place: (Size, Side), destination: Size, origins: [Origin]) -> Int {
  goal = chart.destinations.get(destination) else return 0
  origins.sum(origin => {
    goal.importance.weight
      * choices_at(chart, place, known_route(chart, origin, destination) else [])
  })
}

spec fn choices_at(chart: Chart, place: (Size, Side), route: [Stance]) -> Int {
  route.count(stance => {
    place_faced(stance) == place and choice_count(chart, stance) > 1
  })
}

// A proof can add up the results of a call only if they're optional, as it might not return.
fn known_route(chart: Chart, origin: Origin, destination: Size) -> List<Stance>? {
  chart.route(origin, destination)
}

pub fn Signage.new(plan: Ship) -> Signage {
  claim is_chart_of(result.chart, plan)

  ways = Chart.new(plan)
  var signs = Map<(Size, Side), Sign>()
  for (node, facing), needs in count_needs(ways) {
    signs[(node, facing)] = finished_sign(ways, node, facing, needs)
  }

  Signage { chart: ways, signs }
}

fn finished_sign(ways: Chart, node: Size, facing: Side, needs: [Need]) -> Sign {
  proved require are_the_needs(ways, (node, facing), needs)

  claim is_sound(ways, node, facing, result)
  claim has_the_most_needed(ways, (node, facing), result)
  claim leaves_off_idle_lines(ways, (node, facing), result)
  claim takes_nothing_from_a_walk(ways, (node, facing), result)

  line_count = ways.walkways.nodes[node].square.signs.get(facing)
    else panic("needs are counted only where there's a sign")
  Sign.write(ways, node, facing, line_count, needs).without_idle_lines(ways)
}

spec fn are_the_needs(chart: Chart, place: (Size, Side), needs: [Need]) -> Bool {
  needs.size == chart.destinations.size and every index, need in needs {
    need.choosing == need_at(chart, place, index, chart.origins)
      and need.choosing <= need.passing
      and (need.passing > 0) == is_faced(chart, place, index, chart.origins)
  }
}

// Each route is counted to its end, even past a junction where guidance runs out. That way, mending
// one junction doesn't uncover needs at signs that seemed to be finished.
fn count_needs(ways: Chart) -> Map<(Size, Side), List<Need>> {
  claim every index, node in ways.walkways.nodes {
    every facing: Side {
      if node.square.signs.get(facing) is not none { result.has((index, facing)) }
    }
  }

  claim every place, at_sign in result { are_the_needs(ways, place, at_sign) }

  var needs = Map<(Size, Side), List<Need>>()
  for index, node in ways.walkways.nodes {
    for facing in node.square.signs.sides() {
      needs[(index, facing)] = List.filled(ways.destinations.size, Need {})
    }
  }

  for index, destination in ways.destinations {
    invariant is_counted_up_to(ways, needs, index, [], [])

    for done, origin in ways.origins {
      invariant is_counted_up_to(ways, needs, index, ways.origins[..done], [])

      route = ways.route(origin, index)
      for taken, stance in route {
        invariant is_counted_up_to(ways, needs, index, ways.origins[..done], route[..taken])

        edit at_sign = needs.get((stance.node, stance.looking.opposite())) else continue
        at_sign[index].passing += destination.importance.weight
        if ways.choices(stance).size > 1 {
          at_sign[index].choosing += destination.importance.weight
        }
      }
    }
  }

  needs
}

// Whether `needs` has all the walks to earlier destinations, those to this one from `origins`, this
// much of the next one's route, and nothing else.
spec fn is_counted_up_to(
  chart: Chart,
  needs: Map<(Size, Side), List<Need>>,
  destination: Size,
  origins: [Origin],
  route: [Stance],
) -> Bool {
  every place, at_sign in needs {
    at_sign.size == chart.destinations.size and every index, goal in chart.destinations {
      at_sign[index].choosing
          == if index < destination {
            need_at(chart, place, index, chart.origins)
          } else if index == destination {
            need_at(chart, place, index, origins)
              + goal.importance.weight * choices_at(chart, place, route)
          } else {
            0
          }
        and at_sign[index].choosing <= at_sign[index].passing
        and (at_sign[index].passing > 0)
          == if index < destination {
            is_faced(chart, place, index, chart.origins)
          } else {
            index == destination and (is_faced(chart, place, index, origins) or faces(place, route))
          }
    }
  }
}

// The sign that someone can read from where they stand.
pub fn Signage.sign_facing(self, stance: Stance) -> read Sign? {
  claim if result is some(seen) {
    seen.node == stance.node
      and seen.facing.dx == -stance.looking.dx
      and seen.facing.dy == -stance.looking.dy
  }

  @signs.get((stance.node, stance.looking.opposite()))
}
