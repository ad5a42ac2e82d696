// All of a ship's signs, each filled with the destinations that are most needed where it hangs.
import ./chart { Chart, Stance }
import ./compass { Side }
import ./ship { Ship }
import ./sign { Need, Sign, is_well_filled, shortens_the_walk }

// The signs are by their node and the side that they face, and in that order. The screen, the
// stranger and the export all take their wording from here.
pub type Signage { pub readonly chart: Chart, pub readonly signs: Map<(Size, Side), Sign> }
  claim every (node, facing), each_sign in @signs { is_sound(@chart, node, facing, each_sign) }
  // Every sign that's hung is written.
  claim every index, node in @chart.walkways.nodes {
    every facing: Side {
      if node.square.signs.get(facing) is not none { @signs.has((index, facing)) }
    }
  }

pub spec fn is_sound(chart: Chart, node: Size, facing: Side, written: Sign) -> Bool {
  written.node == node
    and written.facing == facing
    and node < chart.walkways.nodes.size
    and chart.walkways.nodes[node].square.signs.get(facing) is some(line_count)
    and written.lines.size <= line_count
    and is_well_filled(chart, written, line_count)
    and every line in written.lines { shortens_the_walk(chart, node, facing, line) }
}

pub fn Signage.new(plan: Ship) -> Signage {
  ways = Chart.new(plan)
  var signs = Map<(Size, Side), Sign>()
  for (node, facing), needs in count_needs(ways) {
    line_count = ways.walkways.nodes[node].square.signs.get(facing)
      else panic("needs are counted only where there's a sign")
    signs[(node, facing)] = Sign.write(ways, node, facing, line_count, needs)
  }

  Signage { chart: ways, signs }
}

// Each route is counted to its end, even past a junction where guidance runs out. That way, mending
// one junction doesn't uncover needs at signs that seemed to be finished.
fn count_needs(ways: Chart) -> Map<(Size, Side), List<Need>> {
  claim every index, node in ways.walkways.nodes {
    every facing: Side {
      if node.square.signs.get(facing) is not none { result.has((index, facing)) }
    }
  }

  var needs = Map<(Size, Side), List<Need>>()
  for index, node in ways.walkways.nodes {
    for facing in node.square.signs.sides() {
      needs[(index, facing)] = List.filled(ways.destinations.size, Need {})
    }
  }

  for index, destination in ways.destinations {
    for origin in ways.origins {
      for stance in ways.route(origin, index) {
        edit at_sign = needs.get((stance.node, stance.looking.opposite())) else continue
        at_sign[index].passing += destination.importance.weight
        if ways.choices(stance).size > 1 {
          at_sign[index].choosing += destination.importance.weight
        }
      }
    }
  }

  needs
}

// The sign that someone can read from where they stand.
pub fn Signage.sign_facing(self, stance: Stance) -> read Sign? {
  claim if result is some(seen) {
    seen.node == stance.node
      and seen.facing.dx == -stance.looking.dx
      and seen.facing.dy == -stance.looking.dy
  }

  @signs.get((stance.node, stance.looking.opposite()))
}
