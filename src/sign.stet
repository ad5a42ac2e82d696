// What one sign says, and where that sends its reader.
import ./chart { Chart, Stance }
import ./compass { Arrow, Side }
import ./deck { LineCount }
import ./filling
import ./walkways { Node, Way }

// The walks to one destination that come face to face with a sign, weighted by its importance.
// `choosing` counts only those that have a choice to make there.
pub data Need { choosing: Size = 0, passing: Size = 0 }

// If the arrow points at stairs, `stairs_to` is the deck to leave them at.
pub data NameLine { destination: Size, arrow: Arrow, stairs_to: Size?, need: Need }

// Where a group's line says to leave the stairs: at one deck, or each at their destination's.
pub type Landing = deck(Size) | own_deck

// This stands for each destination in the group that the sign doesn't name, unless it's right here.
pub data GroupLine { group: Size, arrow: Arrow, landing: Landing? }

pub type Line = name(NameLine) | group(GroupLine)

// `names` begins with the most needed.
pub data Sign {
  node: Size,
  facing: Side,
  // How many lines it holds. It may have fewer.
  line_count: LineCount,
  names: List<NameLine>,
  group_lines: List<GroupLine>,
  // Only claims and tests read these last two, which record how the sign was filled. `ranked` has
  // the line that each destination would have by name, most needed first, whether or not there's
  // room for it. `left_off` has the names that there was room for, but which were idle.
  ranked: List<NameLine>,
  left_off: List<NameLine> = [],
}

pub fn Sign.lines(self) -> List<Line> {
  @names.map(line => Line.name(line)) + @group_lines.map(line => Line.group(line))
}

// A reader looks for their destination's name, and failing that for its group.
pub fn Sign.line_for(self, destination: Size, group: Size?) -> Line? {
  if @names.first_where(line => line.destination == destination) is some(line) {
    return :name(line)
  }

  :group(try @group_lines.first_where(line => line.group == group))
}

// The way that this line sends someone who reads it here, while looking that way.
pub fn NameLine.follow(self, node: Node, looking: Side) -> Way? {
  claim if result is some(way) {
    node.ways.has(way) and looking.arrow_to(way.side) == @arrow and way.stairs_to == @stairs_to
  }

  node.ways.first_where(way => way.side == looking.turned(@arrow) and way.stairs_to == @stairs_to)
}

// The same, for someone who knows that their destination has doors on these decks.
pub fn GroupLine.follow(self, node: Node, looking: Side, decks: [Size]) -> Way? {
  claim if result is some(way) {
    node.ways.has(way) and looking.arrow_to(way.side) == @arrow and match @landing {
      none => way.stairs_to is none
      some(:deck(level)) => way.stairs_to == level
      some(:own_deck) => decks is [only] and way.stairs_to == only
    }
  }

  node.ways.first_where(way => way.side == looking.turned(@arrow) and @lands(way.stairs_to, decks))
}

fn GroupLine.lands(self, stairs_to: Size?, decks: [Size]) -> Bool {
  match @landing {
    none => stairs_to is none
    some(:deck(level)) => stairs_to == level
    some(:own_deck) => decks is [only] and stairs_to == only
  }
}

pub fn Line.follow(self, node: Node, looking: Side, decks: [Size]) -> Way? {
  match self {
    :name(line) => line.follow(node, looking)
    :group(line) => line.follow(node, looking, decks)
  }
}

// Whether this sends someone just where their destination's own line would.
pub fn GroupLine.agrees_with(self, chart: Chart, own: NameLine) -> Bool {
  @arrow == own.arrow and @lands(own.stairs_to, chart.destinations[own.destination].decks)
}

// Whether a reader who stands facing the sign, and does as the line says, gets closer to this
// destination by every step of the way that they take.
pub spec fn shortens_the_walk(
  chart: Chart,
  node: Size,
  facing: Side,
  line: Line,
  destination: Size,
) -> Bool {
  node < chart.walkways.nodes.size
    and chart.destinations.get(destination) is some(goal)
    and line.follow(chart.walkways.nodes[node], facing.opposite(), goal.decks) is some(way)
    and goal.remaining[node] is some(before)
    and goal.remaining.get(way.to) is some(some(after))
    and after < before
    and after + way.length == before
}

// Whether each line shortens the walk to all that it stands for.
pub spec fn misleads_nobody(chart: Chart, written: Sign) -> Bool {
  are_names_right = every line in written.names {
    shortens_the_walk(chart, written.node, written.facing, :name(line), line.destination)
  }

  are_names_right and every line in written.group_lines {
    every index, destination in chart.destinations {
      if destination.group == line.group and not written.has_name(index) {
        destination.remaining.get(written.node) is some(some(0))
          or shortens_the_walk(chart, written.node, written.facing, :group(line), index)
      }
    }
  }
}

pub spec fn Sign.size(self) -> Int { @names.size + @group_lines.size }

pub spec fn Sign.has_name(self, destination: Size) -> Bool {
  @names.any(line => line.destination == destination)
}

pub spec fn Sign.has_line_for_group_of(self, chart: Chart, destination: Size) -> Bool {
  chart.destinations.get(destination) is some(goal)
    and @group_lines.any(line => goal.group == line.group)
}

pub spec fn Sign.tells(self, chart: Chart, destination: Size) -> Bool {
  @has_name(destination) or @has_line_for_group_of(chart, destination)
}

pub spec fn Sign.has_left_off(self, destination: Size) -> Bool {
  @left_off.any(line => line.destination == destination)
}

// Whether each destination that can be reached is named, or was until idle lines were left off, or
// else found the sign full. A sign isn't filled by saying one thing twice.
pub spec fn is_well_filled(chart: Chart, written: Sign, line_count: LineCount) -> Bool {
  is_complete = every index, destination in chart.destinations {
    if destination.is_beyond(written.node)
        and not written.has_name(index)
        and not written.has_left_off(index) {
      written.size() + written.left_off.size == line_count
        and written.ranked.any(line => line.destination == index)
    }
  }

  is_complete and has_no_repeats(written.names) and has_one_line_a_group(written.group_lines)
}

// Without groups, a sign has the first of its ranked lines, as many as it holds. This is whether it
// still tells each of those that some walk has to choose for.
pub spec fn loses_nothing_to_groups(chart: Chart, written: Sign, line_count: LineCount) -> Bool {
  is_by_need(written.ranked) and every place, line in written.ranked {
    if place < line_count and line.need.choosing > 0 { written.tells(chart, line.destination) }
  }
}

pub spec fn has_one_line_a_group(lines: [GroupLine]) -> Bool {
  every line in lines { lines.count(other => other.group == line.group) == 1 }
}

pub spec fn is_by_need(lines: [NameLine]) -> Bool {
  every later in 0..lines.size {
    every earlier in 0..later { lines[earlier].need.choosing >= lines[later].need.choosing }
  }
}

pub spec fn has_no_repeats(lines: [NameLine]) -> Bool {
  every line in lines {
    lines.count(other => other.destination == line.destination) == 1
  }
}

spec fn has_its_need(line: NameLine, needs: [Need]) -> Bool {
  needs.get(line.destination) == line.need
}

// Whether a destination that can be reached goes untold only if each line is for one that's needed
// at least as much. The lines of a group that has a line count together, as its most needed
// destination.
pub spec fn goes_by_need(chart: Chart, written: Sign, need_of: fn(Size) -> Int) -> Bool {
  every index, destination in chart.destinations {
    if destination.is_beyond(written.node) and not written.tells(chart, index) {
      are_names_needed = every line in written.names {
        need_of(line.destination) >= need_of(index)
          or written.has_line_for_group_of(chart, line.destination)
      }

      are_names_needed and every line in written.group_lines {
        any other, member in chart.destinations {
          member.group == line.group and need_of(other) >= need_of(index)
        }
      }
    }
  }
}

// `needs` has an entry for each of the chart's destinations.
pub fn Sign.write(
  chart: Chart,
  node: Size,
  facing: Side,
  line_count: LineCount,
  needs: [Need],
) -> Sign {
  require node < chart.walkways.nodes.size, needs.size == chart.destinations.size

  claim result.node == node and result.facing == facing and result.line_count == line_count
  claim result.size() <= line_count and result.left_off.is_empty()
  claim misleads_nobody(chart, result)
  claim is_well_filled(chart, result, line_count)
  claim loses_nothing_to_groups(chart, result, line_count)
  claim every line in result.names { has_its_need(line, needs) }
  claim every line in result.ranked { has_its_need(line, needs) }
  claim goes_by_need(chart, result, index => needs.get(index)?.choosing else 0)
  claim every line in result.group_lines {
    chart.destinations.any(member => member.group == line.group)
  }

  var ranked = possible_lines(chart, node, facing, needs)
  ranked.sort_by(line => rank(chart, node, line))
  (names, group_lines) = filling.fill(chart, node, ranked, line_count)
  written = Sign {
    node,
    facing,
    line_count,
    names: names.sorted_by(line => rank(chart, node, line)),
    group_lines,
    ranked,
  }

  proof filling_goes_by_need(chart, written, line_count, needs)
  written
}

proof fn filling_goes_by_need(chart: Chart, written: Sign, line_count: LineCount, needs: [Need]) {
  require filling.is_filled(
    chart, written.node, written.ranked, line_count, written.names, written.group_lines,
  )
  require needs.size == chart.destinations.size
  require every line in written.ranked { has_its_need(line, needs) }
  require every index, destination in chart.destinations {
    if destination.is_beyond(written.node) { written.ranked.any(line => line.destination == index) }
  }

  claim goes_by_need(chart, written, index => needs.get(index)?.choosing else 0)
}

// Nothing takes their place.
pub fn Sign.without_idle_lines(take self, chart: Chart) -> Sign {
  claim identical(result, Sign { ..self, names: result.names, left_off: result.left_off })
  claim result.names.size + result.left_off.size == @names.size
  claim every line in @names { result.names.has(line) or result.left_off.has(line) }
  claim every line in result.names { @names.has(line) and not @can_do_without(chart, line) }
  claim every line in result.left_off { @names.has(line) and @can_do_without(chart, line) }
  claim if has_no_repeats(@names) { has_no_repeats(result.names) }
  claim if misleads_nobody(chart, self) { misleads_nobody(chart, result) }

  left_off = @names.filter(line => @can_do_without(chart, line))
  names = @names.filter(line => not @can_do_without(chart, line))
  Sign { ..self, names, left_off }
}

// An idle name is beside its group's line only because that points another way. So it has to stay,
// or the group's line would stand for it.
fn Sign.can_do_without(self, chart: Chart, line: NameLine) -> Bool {
  goal = chart.destinations[line.destination]
  is_idle = line.arrow == :back and line.need.passing == 0 and goal.importance != :vital
  is_idle and not @group_lines.any(shared => goal.group == shared.group)
}

// A line for each destination that can be reached from here.
fn possible_lines(chart: Chart, node: Size, facing: Side, needs: [Need]) -> List<NameLine> {
  require node < chart.walkways.nodes.size, needs.size == chart.destinations.size

  claim every line in result {
    shortens_the_walk(chart, node, facing, :name(line), line.destination)
      and line.need == needs[line.destination]
  }

  claim has_no_repeats(result)
  claim every index, destination in chart.destinations {
    if destination.is_beyond(node) { result.any(line => line.destination == index) }
  }

  reader = Stance { node, looking: facing.opposite() }
  var lines = List<NameLine>()
  for destination, need in needs {
    invariant every line in lines { line.destination < destination }
    invariant has_no_repeats(lines)

    way = chart.best_way(reader, destination) else continue
    arrow = reader.looking.arrow_to(way.side)
    lines.push(NameLine { destination, arrow, stairs_to: way.stairs_to, need })
  }

  lines
}

// The lowest rank gets a line first. Lines that no walk needs go to what lies onward, and then to
// what's important and near. Ties go by name.
fn rank(chart: Chart, node: Size, line: NameLine) -> (Int, Int, Bool, Int, Int, Size) {
  destination = chart.destinations[line.destination]
  (
    -line.need.choosing,
    -line.need.passing,
    line.arrow == :back,
    -destination.importance.weight,
    destination.remaining[node] else panic("a line is for a destination that can be reached"),
    line.destination,
  )
}
