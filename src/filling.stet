// Chooses what goes on a sign, where one line may stand for a group of destinations.
//
// A sign has a part for each group, and one for the destinations that have none. The parts compete
// only for room, so the shortest wording of the sign is the shortest wording of each.
import ./chart { Chart }
import ./deck { LineCount }
import ./sign { GroupLine, Landing, NameLine, has_no_repeats, has_one_line_a_group, is_by_need }

part filling_rules

// What a sign is asked to do for a destination.
type Demand = tell | name

// One allowed way to word a part. If it has a group's line, it names each destination that the line
// would mislead, so it tells them all.
data Wording { names: List<NameLine> = [], group_line: GroupLine? = none }

fn Wording.size(self) -> Int {
  @names.size + if @group_line is none { 0 } else { 1 }
}

fn Wording.meets(self, demand: Demand, line: NameLine) -> Bool {
  (demand is :tell and @group_line is not none)
    or @names.any(named => named.destination == line.destination)
}

// The wordings that meet every demand that's been granted. `size` is that of the shortest.
type Part { wordings: List<Wording>, size: Size = 0 }
  claim every wording in @wordings { wording.size() >= @size }

// `members` has a line for each of the group's destinations that can be reached from this node.
fn Part.for_group(chart: Chart, node: Size, group: Size, members: [NameLine]) -> Part {
  claim result.size == 0
  claim every wording in result.wordings {
    match wording.group_line {
      none => wording.names.is_empty()
      some(shared) => shared.group == group
        and can_all_be_reached(chart, node, group)
        and wording.names == members.filter(line => not shared.agrees_with(chart, line))
    }
  }

  var wordings: List<Wording> = [Wording {}]

  // What can't be reached can't be named, so a group's line would have to stand for it.
  if chart.groups[group].members.all(
    index => chart.destinations[index].remaining[node] is not none
  ) {
    for group_line in possible_group_lines(group, members) {
      names = members.filter(line => not group_line.agrees_with(chart, line))
      wordings.push(Wording { names, group_line })
    }
  }

  Part { wordings }
}

// Those that name a deck come first, since they're preferred where both would do.
fn possible_group_lines(group: Size, members: [NameLine]) -> List<GroupLine> {
  claim every line in result { line.group == group }

  var group_lines = List<GroupLine>()
  for line in members {
    landing = line.stairs_to.map(level => Landing.deck(level))
    group_lines.push_unique(GroupLine { group, arrow: line.arrow, landing })
  }

  for line in members {
    if line.stairs_to is none { continue }
    group_lines.push_unique(GroupLine { group, arrow: line.arrow, landing: :own_deck })
  }

  group_lines
}

// Grants a demand if there's room. That takes one spare line at most, since a name would meet it.
fn Part.ask(edit self, demand: Demand, line: NameLine, edit spare: Size) {
  claim @size + spare == old @size + old spare and old spare - 1 <= spare <= old spare
  claim old spare == 0 or @meets(demand, line)
  claim every wording in @wordings {
    any earlier in old @wordings {
      wording == earlier or (old spare > 0 and wording.adds(earlier, line))
    }
  }

  if not @wordings.any(wording => wording.size() == @size and wording.meets(demand, line)) {
    if spare == 0 { return }
    spare -= 1
    @size += 1
  }

  for edit wording in @wordings {
    if not wording.meets(demand, line) { wording.names.push(line) }
  }

  room = @size + spare
  @wordings.retain(wording => wording.size() <= room)
}

fn part_index(chart: Chart, line: NameLine) -> Size {
  claim result == part_of(chart, line)

  chart.destinations[line.destination].group else chart.groups.size
}

fn parts_of(chart: Chart, node: Size, ranked: [NameLine]) -> List<Part> {
  proved require has_no_repeats(ranked)

  claim result.size == chart.groups.size + 1
  claim every index, part in result {
    part.size == 0 and part.is_sound(chart, node, ranked, [], index)
  }

  var members = List.filled(chart.groups.size, List<NameLine>())
  for done, line in ranked {
    invariant members.size == chart.groups.size
    invariant every group, lines in members {
      lines == ranked[..done].filter(earlier => part_of(chart, earlier) == group)
    }

    if chart.destinations[line.destination].group is some(group) { members[group].push(line) }
  }

  var parts = List<Part>()
  for group, lines in members {
    invariant parts.size == group

    part = Part.for_group(chart, node, group, lines)
    prove has_no_repeats(lines)
    prove every wording in part.wordings { has_no_repeats(wording.names) }
    prove every wording in part.wordings { wording.is_allowed(chart, node, ranked, group) }
    parts.push(part)
  }

  parts.push(Part { wordings: [Wording {}] })
  parts
}

// Returns the wording of each part.
fn choose(chart: Chart, node: Size, ranked: [NameLine], line_count: LineCount) -> List<Wording> {
  proved require has_no_repeats(ranked) and is_by_need(ranked)

  claim result.size == chart.groups.size + 1
  claim every index, wording in result {
    wording.is_allowed(chart, node, ranked, index) and wording.is_needed(chart, ranked, index, 0)
  }

  claim result.sum(wording => wording.size()) <= line_count
  claim result.sum(wording => wording.size()) == line_count
    or every line in ranked { is_met(chart, result, :name, line) }
  claim every place, line in ranked {
    if line.need.choosing > 0 and not is_met(chart, result, :tell, line) {
      place >= line_count and every index, wording in result {
        wording.is_needed(chart, ranked, index, line.need.choosing)
      }
    }
  }

  var parts = parts_of(chart, node, ranked), spare: Size = line_count

  // How many destinations had their turn before the sign was full.
  spec var heard = 0
  for done, line in ranked {
    invariant parts.size == chart.groups.size + 1
    invariant 0 <= heard <= done and (spare == 0 or heard == done) and heard + spare >= line_count
    invariant parts.sum(part => part.size) + spare == line_count
    invariant every index, part in parts {
      part.is_sound(chart, node, ranked, ranked[..heard], index)
    }

    invariant are_told(chart, parts, ranked[..heard])

    spec heard += if spare > 0 { 1 } else { 0 }
    if line.need.choosing > 0 { parts[part_index(chart, line)].ask(:tell, line, edit spare) }
  }

  for done, line in ranked {
    invariant parts.size == chart.groups.size + 1
    invariant spare == 0 or heard == ranked.size
    invariant parts.sum(part => part.size) + spare == line_count
    invariant every index, part in parts {
      part.is_sound(chart, node, ranked, ranked[..heard], index)
    }

    invariant are_told(chart, parts, ranked[..heard])
    invariant spare == 0 or every named in ranked[..done] { is_granted(chart, parts, :name, named) }

    parts[part_index(chart, line)].ask(:name, line, edit spare)
  }

  // Each name that could fit has now been granted, so a shortest wording has no others.
  parts.map(part => part.shortest())
}

fn Part.shortest(self) -> Wording {
  claim @wordings.has(result) and result.size() == @size

  @wordings.first_where(wording => wording.size() == @size)
    else panic("a part keeps its shortest wording")
}

// Returns the names and the groups' lines of a sign at this node. `ranked` has a line for each
// destination that can be reached, in order of need.
pub fn fill(
  chart: Chart,
  node: Size,
  ranked: [NameLine],
  line_count: LineCount,
) -> (List<NameLine>, List<GroupLine>) {
  proved require has_no_repeats(ranked) and is_by_need(ranked)

  claim is_filled(chart, node, ranked, line_count, result.0, result.1)

  join(chart, node, ranked, choose(chart, node, ranked, line_count))
}

fn join(
  chart: Chart,
  node: Size,
  ranked: [NameLine],
  chosen: [Wording],
) -> (List<NameLine>, List<GroupLine>) {
  proved require every index, wording in chosen { wording.is_allowed(chart, node, ranked, index) }
  claim are_joined(chart, chosen, result.0, result.1)

  var names = List<NameLine>(), group_lines = List<GroupLine>()
  for done, wording in chosen {
    invariant are_joined(chart, chosen[..done], names, group_lines)

    names.extend(wording.names)
    if wording.group_line is some(line) { group_lines.push(line) }
  }

  (names, group_lines)
}
