// All of a ship's signs, each filled with the destinations that are most needed where it hangs.
import ./chart { Chart, Origin, Stance, choice_count, is_chart_of }
import ./compass { Side }
import ./ship { Ship }
import ./sign { Need, Sign, is_well_filled, loses_nothing_to_groups, misleads_nobody }

// The signs are by their node and the side that they face, and in that order. The screen, the
// stranger and the export all take their wording from here.
pub type Signage { pub readonly chart: Chart, pub readonly signs: Map<(Size, Side), Sign> }
  claim every (node, facing), each_sign in @signs { is_sound(@chart, node, facing, each_sign) }
  claim every place, each_sign in @signs { has_the_most_needed(@chart, place, each_sign) }
  // Every sign that's hung is written.
  claim every index, node in @chart.walkways.nodes {
    every facing: Side {
      if node.square.signs.get(facing) is not none { @signs.has((index, facing)) }
    }
  }

pub spec fn is_sound(chart: Chart, node: Size, facing: Side, written: Sign) -> Bool {
  written.node == node
    and written.facing == facing
    and node < chart.walkways.nodes.size
    and chart.walkways.nodes[node].square.signs.get(facing) is some(line_count)
    and written.size() <= line_count
    and is_well_filled(chart, written, line_count)
    and loses_nothing_to_groups(chart, written, line_count)
    and misleads_nobody(chart, written)
}

// Whether nothing that can be reached, and isn't told, is needed more than something that has a
// line. The lines of a group that has a line count together, as its most needed destination.
spec fn has_the_most_needed(chart: Chart, place: (Size, Side), written: Sign) -> Bool {
  every index, destination in chart.destinations {
    if destination.is_beyond(place.0) and not written.tells(chart, index) {
      need = need_at(chart, place, index, chart.origins)
      (every line in written.names {
        need_at(chart, place, line.destination, chart.origins) >= need
          or written.has_line_for_group_of(chart, line.destination)
      })
        and every line in written.group_lines {
          any other, member in chart.destinations {
            member.group == line.group and need_at(chart, place, other, chart.origins) >= need
          }
        }
    }
  }
}

// What a destination's walks count for at a sign: its weight, for each time that one from these
// origins comes face to face with the sign and has a choice to make.
spec fn need_at(chart: Chart, place: (Size, Side), destination: Size, origins: [Origin]) -> Int {
  goal = chart.destinations.get(destination) else return 0
  origins.sum(origin => {
    goal.importance.weight
      * choices_at(chart, place, known_route(chart, origin, destination) else [])
  })
}

spec fn choices_at(chart: Chart, place: (Size, Side), route: [Stance]) -> Int {
  route.count(stance => {
    (stance.node, stance.looking.opposite()) == place and choice_count(chart, stance) > 1
  })
}

// A proof can add up the results of a call only if they're optional, as it might not return.
fn known_route(chart: Chart, origin: Origin, destination: Size) -> List<Stance>? {
  chart.route(origin, destination)
}

pub fn Signage.new(plan: Ship) -> Signage {
  claim is_chart_of(result.chart, plan)

  ways = Chart.new(plan)
  var signs = Map<(Size, Side), Sign>()
  for (node, facing), needs in count_needs(ways) {
    line_count = ways.walkways.nodes[node].square.signs.get(facing)
      else panic("needs are counted only where there's a sign")
    filled = Sign.write(ways, node, facing, line_count, needs)
    signs[(node, facing)] = filled.without_idle_lines(ways)
  }

  Signage { chart: ways, signs }
}

// Each route is counted to its end, even past a junction where guidance runs out. That way, mending
// one junction doesn't uncover needs at signs that seemed to be finished.
fn count_needs(ways: Chart) -> Map<(Size, Side), List<Need>> {
  claim every index, node in ways.walkways.nodes {
    every facing: Side {
      if node.square.signs.get(facing) is not none { result.has((index, facing)) }
    }
  }

  claim every place, at_sign in result {
    at_sign.size == ways.destinations.size and every index in 0..at_sign.size {
      at_sign[index].choosing == need_at(ways, place, index, ways.origins)
    }
  }

  var needs = Map<(Size, Side), List<Need>>()
  for index, node in ways.walkways.nodes {
    for facing in node.square.signs.sides() {
      needs[(index, facing)] = List.filled(ways.destinations.size, Need {})
    }
  }

  for index, destination in ways.destinations {
    invariant is_counted_up_to(ways, needs, index, [], [])

    for done, origin in ways.origins {
      invariant is_counted_up_to(ways, needs, index, ways.origins[..done], [])

      route = ways.route(origin, index)
      for taken, stance in route {
        invariant is_counted_up_to(ways, needs, index, ways.origins[..done], route[..taken])

        edit at_sign = needs.get((stance.node, stance.looking.opposite())) else continue
        at_sign[index].passing += destination.importance.weight
        if ways.choices(stance).size > 1 {
          at_sign[index].choosing += destination.importance.weight
        }
      }
    }
  }

  needs
}

// Whether `needs` has all the walks to earlier destinations, those to this one from `origins`, this
// much of the next one's route, and nothing else.
spec fn is_counted_up_to(
  chart: Chart,
  needs: Map<(Size, Side), List<Need>>,
  destination: Size,
  origins: [Origin],
  route: [Stance],
) -> Bool {
  every place, at_sign in needs {
    at_sign.size == chart.destinations.size and every index, goal in chart.destinations {
      at_sign[index].choosing
        == if index < destination {
          need_at(chart, place, index, chart.origins)
        } else if index == destination {
          need_at(chart, place, index, origins)
            + goal.importance.weight * choices_at(chart, place, route)
        } else {
          0
        }
    }
  }
}

// The sign that someone can read from where they stand.
pub fn Signage.sign_facing(self, stance: Stance) -> read Sign? {
  claim if result is some(seen) {
    seen.node == stance.node
      and seen.facing.dx == -stance.looking.dx
      and seen.facing.dy == -stance.looking.dy
  }

  @signs.get((stance.node, stance.looking.opposite()))
}
