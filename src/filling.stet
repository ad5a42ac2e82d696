// Chooses what goes on a sign, where one line may stand for a group of destinations.
//
// A sign has a part for each group, and one for the destinations that have none. The parts compete
// only for room, so the shortest wording of the sign is the shortest wording of each.
import ./chart { Chart }
import ./deck { LineCount }
import ./sign { GroupLine, Landing, NameLine }

// What a sign is asked to do for a destination.
type Demand = tell | name

// One allowed way to word a part. If it has a group's line, it names each destination that the line
// would mislead, so it tells them all.
data Wording { names: List<NameLine> = [], group_line: GroupLine? = none }

fn Wording.size(self) -> Int {
  @names.size + if @group_line is none { 0 } else { 1 }
}

fn Wording.meets(self, demand: Demand, line: NameLine) -> Bool {
  (demand is :tell and @group_line is not none)
    or @names.any(named => named.destination == line.destination)
}

// The wordings that meet every demand that's been granted. `size` is that of the shortest.
type Part { wordings: List<Wording>, size: Size = 0 }

// `members` has a line for each of the group's destinations that can be reached from this node.
fn Part.for_group(chart: Chart, node: Size, group: Size, members: [NameLine]) -> Part {
  var wordings: List<Wording> = [Wording {}]

  // What can't be reached can't be named, so a group's line would have to stand for it.
  if chart.groups[group].members.all(
    index => chart.destinations[index].remaining[node] is not none
  ) {
    for group_line in possible_group_lines(group, members) {
      names = members.filter(line => not group_line.agrees_with(chart, line))
      wordings.push(Wording { names, group_line })
    }
  }

  Part { wordings }
}

// Those that name a deck come first, since they're preferred where both would do.
fn possible_group_lines(group: Size, members: [NameLine]) -> List<GroupLine> {
  var group_lines = List<GroupLine>()
  for line in members {
    landing = line.stairs_to.map(level => Landing.deck(level))
    group_lines.push_unique(GroupLine { group, arrow: line.arrow, landing })
  }

  for line in members {
    if line.stairs_to is none { continue }
    group_lines.push_unique(GroupLine { group, arrow: line.arrow, landing: :own_deck })
  }

  group_lines
}

// Grants a demand if there's room. That takes one spare line at most, since a name would meet it.
fn Part.ask(edit self, demand: Demand, line: NameLine, edit spare: Size) {
  if not @wordings.any(wording => wording.size() == @size and wording.meets(demand, line)) {
    if spare == 0 { return }
    spare -= 1
    @size += 1
  }

  for edit wording in @wordings {
    if not wording.meets(demand, line) { wording.names.push(line) }
  }

  room = @size + spare
  @wordings.retain(wording => wording.size() <= room)
}

fn part_index(chart: Chart, line: NameLine) -> Size {
  chart.destinations[line.destination].group else chart.groups.size
}

fn parts_of(chart: Chart, node: Size, lines: [NameLine]) -> List<Part> {
  var members = List.filled(chart.groups.size, List<NameLine>())
  for line in lines {
    if chart.destinations[line.destination].group is some(group) { members[group].push(line) }
  }

  var parts =
    List.filled_by(members.size, group => Part.for_group(chart, node, group, members[group]))
  parts.push(Part { wordings: [Wording {}] })
  parts
}

// Returns the names and the groups' lines of a sign at this node. `ranked` has a line for each
// destination that can be reached, in order of need.
pub fn fill(
  chart: Chart,
  node: Size,
  ranked: [NameLine],
  line_count: LineCount,
) -> (List<NameLine>, List<GroupLine>) {
  var parts = parts_of(chart, node, ranked), spare: Size = line_count
  for line in ranked {
    if line.need.choosing > 0 { parts[part_index(chart, line)].ask(:tell, line, edit spare) }
  }

  for line in ranked { parts[part_index(chart, line)].ask(:name, line, edit spare) }

  // Each name that could fit has now been granted, so a shortest wording has no others.
  var names = List<NameLine>(), group_lines = List<GroupLine>()
  for part in parts {
    shortest = part.wordings.first_where(wording => wording.size() == part.size)
      else panic("a part keeps its shortest wording")
    names.extend(shortest.names)
    if shortest.group_line is some(line) { group_lines.push(line) }
  }

  (names, group_lines)
}
