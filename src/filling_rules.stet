// The terms that the claims on filling a sign are stated in.
part of filling

// Whether these names and groups' lines are a fair choice for a sign that holds this many lines.
pub spec fn is_filled(
  chart: Chart,
  node: Size,
  ranked: [NameLine],
  line_count: LineCount,
  names: [NameLine],
  group_lines: [GroupLine],
) -> Bool {
  size = names.size + group_lines.size
  size <= line_count
    and (size == line_count or every line in ranked { has_name(names, line) })
    and has_no_repeats(names)
    and has_one_line_a_group(group_lines)
    and (every line in names { ranked.has(line) })
    and (every shared in group_lines {
      is_allowed_beside(chart, node, ranked, names, shared)
        and has_need(chart, ranked, shared.group, 0)
    })
    and every place, line in ranked {
      if line.need.choosing > 0
          and not has_name(names, line)
          and not has_group(chart, group_lines, line) {
        place >= line_count
          and (every named in names {
            named.need.choosing >= line.need.choosing or has_group(chart, group_lines, named)
          })
          and every shared in group_lines {
            has_need(chart, ranked, shared.group, line.need.choosing)
          }
      }
    }
}

spec fn has_name(names: [NameLine], line: NameLine) -> Bool {
  names.any(named => named.destination == line.destination)
}

spec fn has_group(chart: Chart, group_lines: [GroupLine], line: NameLine) -> Bool {
  group_lines.any(shared => shared.group == part_of(chart, line))
}

spec fn has_need(chart: Chart, ranked: [NameLine], part: Int, need: Int) -> Bool {
  ranked.any(line => part_of(chart, line) == part and line.need.choosing >= need)
}

spec fn part_of(chart: Chart, line: NameLine) -> Int {
  chart.destinations.get(line.destination)?.group else chart.groups.size
}

spec fn can_all_be_reached(chart: Chart, node: Size, group: Size) -> Bool {
  group < chart.groups.size and every destination in chart.destinations {
    if destination.group == group { destination.remaining.get(node) is some(some(_)) }
  }
}

spec fn is_allowed_beside(
  chart: Chart,
  node: Size,
  ranked: [NameLine],
  names: [NameLine],
  shared: GroupLine,
) -> Bool {
  can_all_be_reached(chart, node, shared.group) and every line in ranked {
    if part_of(chart, line) == shared.group {
      has_name(names, line) or shared.agrees_with(chart, line)
    }
  }
}

spec fn Wording.is_allowed(self, chart: Chart, node: Size, ranked: [NameLine], part: Int) -> Bool {
  has_no_repeats(@names)
    and (every line in @names { ranked.has(line) and part_of(chart, line) == part })
    and if @group_line is some(shared) {
      shared.group == part and is_allowed_beside(chart, node, ranked, @names, shared)
    }
}

// Whether it spends its lines only on destinations that are needed at least this much.
spec fn Wording.is_needed(self, chart: Chart, ranked: [NameLine], part: Int, need: Int) -> Bool {
  if @group_line is not none { return has_need(chart, ranked, part, need) }
  every line in @names { line.need.choosing >= need }
}

// Whether it's the earlier wording with one more name.
spec fn Wording.adds(self, earlier: Wording, line: NameLine) -> Bool {
  @group_line == earlier.group_line
    and @names == earlier.names + [line]
    and not has_name(earlier.names, line)
}

spec fn Part.meets(self, demand: Demand, line: NameLine) -> Bool {
  every wording in @wordings { wording.meets(demand, line) }
}

// Whether its wordings are allowed, and it takes up room only for destinations that were `heard`.
spec fn Part.is_sound(
  self,
  chart: Chart,
  node: Size,
  ranked: [NameLine],
  heard: [NameLine],
  index: Int,
) -> Bool {
  (@size == 0 or heard.any(line => part_of(chart, line) == index)) and every wording in @wordings {
    wording.is_allowed(chart, node, ranked, index)
      and (wording.group_line is not none or every line in wording.names { heard.has(line) })
  }
}

spec fn is_granted(chart: Chart, parts: [Part], demand: Demand, line: NameLine) -> Bool {
  parts.get(part_of(chart, line)) is some(part) and part.meets(demand, line)
}

spec fn are_told(chart: Chart, parts: [Part], lines: [NameLine]) -> Bool {
  every line in lines {
    line.need.choosing == 0 or is_granted(chart, parts, :tell, line)
  }
}

spec fn is_met(chart: Chart, chosen: [Wording], demand: Demand, line: NameLine) -> Bool {
  chosen.get(part_of(chart, line)) is some(wording) and wording.meets(demand, line)
}

// Whether these are the lines of all the parts, and no others.
spec fn are_joined(
  chart: Chart,
  chosen: [Wording],
  names: [NameLine],
  group_lines: [GroupLine],
) -> Bool {
  names.size + group_lines.size == chosen.sum(wording => wording.size())
    and has_no_repeats(names)
    and has_one_line_a_group(group_lines)
    and (every line in names {
      chosen.get(part_of(chart, line)) is some(wording) and wording.names.has(line)
    })
    and (every shared in group_lines {
      chosen.get(shared.group) is some(wording) and wording.group_line == shared
    })
    and every wording in chosen {
      (every line in wording.names { names.has(line) })
        and if wording.group_line is some(shared) { group_lines.has(shared) }
    }
}
