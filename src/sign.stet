// What one sign says, and where that sends its reader.
import ./chart { Chart, Stance }
import ./compass { Arrow, Side }
import ./deck { LineCount }
import ./walkways { Node, Way }

// The walks to one destination that come face to face with a sign, weighted by its importance.
// `choosing` counts only those that have a choice to make there.
pub data Need { choosing: Size = 0, passing: Size = 0 }

// If the arrow points at stairs, `stairs_to` is the deck to leave them at.
pub data NameLine { destination: Size, arrow: Arrow, stairs_to: Size?, need: Need }

// `left_off` has the lines that there's no room for. Both lists begin with the most needed.
pub data Sign { node: Size, facing: Side, names: List<NameLine>, left_off: List<NameLine> }

// The way that this line sends someone who reads it here, while looking that way.
pub fn NameLine.follow(self, node: Node, looking: Side) -> Way? {
  claim if result is some(way) {
    node.ways.has(way) and looking.arrow_to(way.side) == @arrow and way.stairs_to == @stairs_to
  }

  node.ways.first_where(way => way.side == looking.turned(@arrow) and way.stairs_to == @stairs_to)
}

// Whether a reader who stands facing the sign, and does as the line says, gets closer by every step
// of the way that they take.
pub spec fn shortens_the_walk(chart: Chart, node: Size, facing: Side, line: NameLine) -> Bool {
  node < chart.walkways.nodes.size
    and line.destination < chart.destinations.size
    and line.follow(chart.walkways.nodes[node], facing.opposite()) is some(way)
    and chart.destinations[line.destination].remaining[node] is some(before)
    and chart.destinations[line.destination].remaining.get(way.to) is some(some(after))
    and after < before
    and after + way.length == before
}

// Whether each destination that can be reached has a line, or else was left off a sign that's full
// of lines that are needed at least as much. A sign isn't filled by saying one thing twice.
pub spec fn is_well_filled(chart: Chart, written: Sign, line_count: LineCount) -> Bool {
  is_complete = every index, destination in chart.destinations {
    if destination.is_beyond(written.node) {
      written.names.any(line => line.destination == index)
        or written.left_off.any(line => line.destination == index)
    }
  }

  is_complete and has_no_repeats(written.names) and every dropped in written.left_off {
    written.names.size == line_count
      and every line in written.names { line.need.choosing >= dropped.need.choosing }
  }
}

spec fn has_no_repeats(lines: [NameLine]) -> Bool {
  every line in lines {
    lines.count(other => other.destination == line.destination) == 1
  }
}

spec fn has_its_need(line: NameLine, needs: [Need]) -> Bool {
  needs.get(line.destination) == line.need
}

// `needs` has an entry for each of the chart's destinations.
pub fn Sign.write(
  chart: Chart,
  node: Size,
  facing: Side,
  line_count: LineCount,
  needs: [Need],
) -> Sign {
  require node < chart.walkways.nodes.size, needs.size == chart.destinations.size

  claim result.node == node and result.facing == facing
  claim result.names.size <= line_count
  claim every line in result.names { shortens_the_walk(chart, node, facing, line) }
  claim is_well_filled(chart, result, line_count)
  claim every line in result.names { has_its_need(line, needs) }
  claim every line in result.left_off { has_its_need(line, needs) }

  // A destination that can be reached is left off only if the sign is full of ones that are needed
  // at least as much.
  claim every index, destination in chart.destinations {
    if destination.is_beyond(node) and not result.names.any(line => line.destination == index) {
      result.names.size == line_count
        and every line in result.names { needs[line.destination].choosing >= needs[index].choosing }
    }
  }

  var lines = possible_lines(chart, node, facing, needs)
  lines.sort_by(line => rank(chart, node, line))
  left_off = lines.split_off(min(line_count, lines.size))
  Sign { node, facing, names: lines, left_off }
}

// A line for each destination that can be reached from here.
fn possible_lines(chart: Chart, node: Size, facing: Side, needs: [Need]) -> List<NameLine> {
  require node < chart.walkways.nodes.size, needs.size == chart.destinations.size

  claim every line in result {
    shortens_the_walk(chart, node, facing, line) and line.need == needs[line.destination]
  }

  claim has_no_repeats(result)
  claim every index, destination in chart.destinations {
    if destination.is_beyond(node) { result.any(line => line.destination == index) }
  }

  reader = Stance { node, looking: facing.opposite() }
  var lines = List<NameLine>()
  for destination, need in needs {
    invariant every line in lines { line.destination < destination }
    invariant has_no_repeats(lines)

    way = chart.best_way(reader, destination) else continue
    arrow = reader.looking.arrow_to(way.side)
    lines.push(NameLine { destination, arrow, stairs_to: way.stairs_to, need })
  }

  lines
}

// The lowest rank gets a line first. Lines that no walk needs go to what lies onward, and then to
// what's important and near.
fn rank(chart: Chart, node: Size, line: NameLine) -> (Int, Int, Bool, Int, Int) {
  destination = chart.destinations[line.destination]
  (
    -line.need.choosing,
    -line.need.passing,
    line.arrow == :back,
    -destination.importance.weight,
    destination.remaining[node] else panic("a line is for a destination that can be reached"),
  )
}
