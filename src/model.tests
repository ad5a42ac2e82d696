// A slow model of the rules: the strangers' walks, how a sign is filled, which idle lines are left
// off, and the words on the screen and in the export. It's written from SPEC.md, README.md and
// NOTES.md. It reads the plan and the signs' lines, and calls none of the code that it checks.
import ./compass { Arrow, Side }
import ./ship { Importance, Ship, Spot }
import ./sign { Sign }
import ./signage { Signage }
import ./sketch { at, drawn_spots }
import ./stranger { Lapse }

pub data Move { heading: (Int, Int), stairs_to: Size?, to: Spot, length: Int }

pub fn moves(plan: Ship, spot: Spot) -> List<Move> {
  var found = List<Move>()
  for side in plan.square(spot).exits.sides() {
    heading = (side.dx, side.dy)
    if plan.square(spot).exits.get(side) == :corridor {
      to = at(i32(spot.point.x + side.dx), i32(spot.point.y + side.dy), spot.deck)
      found.push(Move { heading, stairs_to: none, to, length: 1 })
      continue
    }

    for level in 0..plan.decks.size {
      (low, high) = (min(level, spot.deck), max(level, spot.deck))
      is_joined = plan.decks[low..high + 1].all(deck => deck.exit(spot.point, side) == :stairs)
      if low < high and is_joined {
        to = Spot { ..spot, deck: level }
        found.push(Move { heading, stairs_to: level, to, length: 1 + 3 * (high - low) })
      }
    }
  }

  found
}

pub fn walk_lengths(plan: Ship, spots: [Spot], name: Str) -> Map<Spot, Int> {
  var lengths = Map<Spot, Int>()
  for spot in spots {
    if plan.square(spot).destination is some(here) and here == name { lengths[spot] = 0 }
  }

  loop {
    earlier = lengths
    for spot in spots {
      for move in moves(plan, spot) {
        length = (earlier.get(move.to) else continue) + move.length
        if lengths.get(spot) is not some(known) or length < known { lengths[spot] = length }
      }
    }

    if lengths == earlier { return lengths }
  }
}

// Reads an arrow by its glyph, on a plan whose y grows downward.
pub fn follow(plan: Ship, spot: Spot, looking: (Int, Int), arrow: Arrow, stairs_to: Size?) -> Move {
  (x, y) = looking
  heading = match arrow.glyph {
    "↑" => (x, y)
    "←" => (y, -x)
    "→" => (-y, x)
    else => (-x, -y)
  }

  moves(plan, spot).first_where(move => move.heading == heading and move.stairs_to == stairs_to)
    else panic("an arrow points at a wall")
}

// Where a sign sends someone who looks on it for this name, and failing that for its group.
pub fn told_move(plan: Ship, signs: Signage, written: Sign, name: Str) -> Move? {
  spot = signs.chart.walkways.nodes[written.node].spot
  looking = (-written.facing.dx, -written.facing.dy)
  for line in written.names {
    if signs.chart.destinations[line.destination].name == name {
      return follow(plan, spot, looking, line.arrow, line.stairs_to)
    }
  }

  group = try plan.group_of(name)
  line = try written.group_lines.first_where(line => signs.chart.groups[line.group].name == group)
  stairs_to = line.landing.map(landing => match landing {
    :deck(level) => level
    :own_deck => {
      [only] = decks_of(plan, name) else panic("a stranger can't tell which deck to go to")
      only
    }
  })

  follow(plan, spot, looking, line.arrow, stairs_to)
}

// The decks that a destination has doors on, from the bottom up.
pub fn decks_of(plan: Ship, name: Str) -> List<Size> {
  var levels = List<Size>()
  for level, each_deck in plan.decks {
    has_door =
      each_deck.squares.any((_, square) => square.destination is some(here) and here == name)
    if has_door { levels.push(level) }
  }

  levels
}

fn side_toward(heading: (Int, Int)) -> Side {
  Side.all.first_where(side => (side.dx, side.dy) == heading) else panic("it's along the grid")
}

// The side of the next square that this move comes in by.
fn Move.entrance(self) -> Side {
  side_toward(if @stairs_to is none { (-@heading.0, -@heading.1) } else { @heading })
}

fn moves_on(plan: Ship, spot: Spot, from: Side) -> List<Move> {
  moves(plan, spot).filter(move => side_toward(move.heading) != from)
}

fn shortest_moves(plan: Ship, lengths: Map<Spot, Int>, spot: Spot) -> List<Move> {
  moves(plan, spot).filter(move => {
    lengths.get(move.to) is some(rest) and lengths.get(spot) == rest + move.length
  })
}

// The fewest junctions with no sign facing the walker, on a shortest walk that begins so.
fn unsigned_junctions(plan: Ship, lengths: Map<Spot, Int>, move: Move) -> Int {
  later = shortest_moves(plan, lengths, move.to)
      .map(next => unsigned_junctions(plan, lengths, next))
      .min()
    else return 0
  is_junction = moves_on(plan, move.to, move.entrance()).size > 1
  is_signed = plan.square(move.to).signs.get(move.entrance()) is not none
  if is_junction and not is_signed { later + 1 } else { later }
}

// Where to send someone who has their back to the side `from`. It's none if they've arrived, or
// can't.
pub fn best_move(plan: Ship, lengths: Map<Spot, Int>, spot: Spot, from: Side) -> Move? {
  shortest_moves(plan, lengths, spot).min_by(move => {
    backwardness = move.heading.0 * from.dx + move.heading.1 * from.dy
    (unsigned_junctions(plan, lengths, move), backwardness)
  })
}

// A square on a walk, which the stranger leaves by `move`.
pub data Visit { spot: Spot, from: Side, has_choice: Bool, move: Move }

// It has no visits if there's no route.
pub data Walk { start: Spot, visits: List<Visit> }

// A walk to this destination from each starting point that isn't at it.
pub fn walks(plan: Ship, name: Str) -> List<Walk> {
  spots = drawn_spots(plan)
  lengths = walk_lengths(plan, spots, name)
  var found = List<Walk>()
  for start in spots {
    looking = plan.square(start).start?.looking else continue
    if lengths.get(start) == 0 { continue }

    var visits = List<Visit>(), spot = start, from = side_toward((-looking.dx, -looking.dy))
    while best_move(plan, lengths, spot, from) is some(move) {
      choices = if spot == start { moves(plan, spot) } else { moves_on(plan, spot, from) }
      visits.push(Visit { spot, from, has_choice: choices.size > 1, move })
      (spot, from) = (move.to, move.entrance())
    }

    found.push(Walk { start, visits })
  }

  found
}

pub fn is_guess(plan: Ship, signs: Signage, visit: Visit, name: Str) -> Bool {
  visit.has_choice and not signs.signs.any((_, written) => {
    signs.chart.walkways.nodes[written.node].spot == visit.spot
      and written.facing == visit.from
      and told_move(plan, signs, written, name) is not none
  })
}

table walk_weight(importance: Importance) -> Int {
  :normal => 1
  :busy   => 3
  :vital  => 10
}

// A name that a sign could have.
pub data Candidate {
  name: Text,
  move: Move,
  // Whether a walk to it comes face to face with the sign, and whether one has to choose there.
  has_readers: Bool,
  is_needed: Bool,
  // This is only for sorting. The lowest rank has the best right to be on the sign.
  rank: (Int, Int, Bool, Int, Int, Text),
}

// A group's line, with the destinations that it stands for.
pub data SharedLine { group: Text, members: List<Candidate> }

// What a sign says. Its names are from the most needed down, and its groups go by name.
pub data Wording { names: List<Candidate>, groups: List<SharedLine> }

pub fn Wording.has_name(self, name: Str) -> Bool { @names.any(line => line.name == name) }

pub fn Wording.tells(self, name: Str) -> Bool {
  @has_name(name) or @groups.any(line => line.members.any(member => member.name == name))
}

// A destination, with what a sign has to know to say whether its group may have a line.
data Place { name: Text, group: Text?, doors: List<Spot> }

fn places(plan: Ship) -> List<Place> {
  spots = drawn_spots(plan)
  names = Set.of(spots.filter_map(spot => plan.square(spot).destination)).keys().sorted()
  names.map(name => Place {
    name,
    group: plan.group_of(name).map(group => Text(group)),
    doors: spots.filter(spot => plan.square(spot).destination == name),
  })
}

fn group_names(all: [Place]) -> List<Text> {
  Set.of(all.filter_map(place => place.group)).keys().sorted()
}

// Every way to choose at most `limit` of the items, each in their order.
fn selections<T: Copy + Owned>(items: [T], limit: Int) -> List<List<T>> {
  var found: List<List<T>> = [[]]
  for item in items {
    found += found.filter(chosen => chosen.size < limit).map(chosen => chosen + [item])
  }

  found
}

// The line that a group may have at this spot, beside these names.
fn allowed_line(
  all: [Place],
  spot: Spot,
  candidates: [Candidate],
  names: [Candidate],
  group: Str,
) -> SharedLine? {
  var members = List<Candidate>(), are_on_their_decks = true
  for place in all {
    if place.group is not some(its_group) or its_group != group { continue }
    if place.doors.has(spot) or names.any(line => line.name == place.name) { continue }

    own = try candidates.first_where(line => line.name == place.name)
    if place.doors.any(door => door.deck != own.move.to.deck) { are_on_their_decks = false }
    members.push(own)
  }

  first = (try members.first()).move
  if members.any(member => member.move.heading != first.heading) { return none }
  if members.any(member => member.move != first) and not are_on_their_decks { return none }
  SharedLine { group, members }
}

// Lists every allowed wording that fits, and then narrows them down a destination at a time.
fn choose_wording(all: [Place], spot: Spot, ranked: [Candidate], line_count: Int) -> Wording {
  var wordings = List<Wording>()
  every_group = group_names(all)
  for names in selections(ranked, line_count) {
    allowed = every_group.filter_map(group => allowed_line(all, spot, ranked, names, group))
    for groups in selections(allowed, line_count - names.size) {
      wordings.push(Wording { names, groups })
    }
  }

  for line in ranked {
    if line.is_needed and wordings.any(wording => wording.tells(line.name)) {
      wordings.retain(wording => wording.tells(line.name))
    }
  }

  for line in ranked {
    if wordings.any(wording => wording.has_name(line.name)) {
      wordings.retain(wording => wording.has_name(line.name))
    }
  }

  wordings.min_by(wording => wording.groups.size) else panic("a sign can be blank")
}

// The wording of every sign, by its spot and the side that it faces.
pub fn sign_lines(plan: Ship) -> Map<(Spot, Side), Wording> {
  Map.of(filled_signs(plan).entry_list(), entry => {
    (spot, facing) = entry.key
    (entry.key, leave_off_idle(plan, spot, facing, entry.value))
  })
}

fn is_idle(plan: Ship, facing: Side, line: Candidate) -> Bool {
  turn(facing, line.move).0 == "↓"
    and not line.has_readers
    and plan.importance_of(line.name) != :vital
}

// An idle line goes if each group's line is still allowed without it, and still reads the same.
fn leave_off_idle(plan: Ship, spot: Spot, facing: Side, filled: Wording) -> Wording {
  all = places(plan)
  candidates = filled.names + filled.groups.flat_map(line => line.members)
  var wording = filled
  for idle in filled.names.filter(line => is_idle(plan, facing, line)) {
    names = wording.names.filter(line => line != idle)
    groups =
      filled.groups.filter_map(line => allowed_line(all, spot, candidates, names, line.group))
    if groups.map(line => line.text(plan, spot, facing))
        == filled.groups.map(line => line.text(plan, spot, facing)) {
      wording = Wording { names, groups }
    }
  }

  wording
}

// What each sign is filled with, before its idle lines are left off.
pub fn filled_signs(plan: Ship) -> Map<(Spot, Side), Wording> {
  (spots, all) = (drawn_spots(plan), places(plan))
  var lines = Map<(Spot, Side), List<Candidate>>()
  for spot in spots {
    for facing in plan.square(spot).signs.sides() { lines[(spot, facing)] = [] }
  }

  for name in all.map(place => place.name) {
    lengths = walk_lengths(plan, spots, name)
    visits = walks(plan, name).flat_map(walk => walk.visits)
    weight = walk_weight(plan.importance_of(name))
    for (spot, facing) in lines.keys() {
      move = best_move(plan, lengths, spot, facing) else continue
      readers = visits.filter(visit => visit.spot == spot and visit.from == facing)
      rank = (
        -weight * readers.count(visit => visit.has_choice),
        -weight * readers.size,
        side_toward(move.heading) == facing,
        -weight,
        lengths.get(spot) else panic("it can be reached"),
        Text(name),
      )
      lines.get_or_insert((spot, facing), []).push(Candidate {
        name,
        move,
        has_readers: not readers.is_empty(),
        is_needed: readers.any(visit => visit.has_choice),
        rank,
      })
    }
  }

  Map.of(lines.entry_list(), entry => {
    (spot, facing) = entry.key
    line_count = plan.square(spot).signs.get(facing) else panic("it's hung")
    (entry.key, choose_wording(all, spot, entry.value.sorted_by(line => line.rank), line_count))
  })
}

pub table side_words(side: Side) -> Str {
  :fore      => "forward"
  :starboard => "to starboard"
  :aft       => "aft"
  :port      => "to port"
}

// The arrow and the word for a move, to someone who has their back to the side `from`.
pub fn turn(from: Side, move: Move) -> (Str, Str) {
  (x, y) = (-from.dx, -from.dy)
  if move.heading == (x, y) { return ("↑", "ahead") }
  if move.heading == (y, -x) { return ("←", "left") }
  if move.heading == (-y, x) { ("→", "right") } else { ("↓", "back") }
}

pub fn climb(plan: Ship, spot: Spot, move: Move) -> Text? {
  if move.to.deck == spot.deck { return none }
  "{if move.to.deck > spot.deck { "up" } else { "down" }} to {plan.decks[move.to.deck].name}"
}

// A line for a destination or a group, whose readers make these moves.
fn line_text(plan: Ship, spot: Spot, facing: Side, name: Str, readers: [Move]) -> Text {
  text = "{turn(facing, readers[0]).0} {name}"
  if readers.any(move => move != readers[0]) { return "{text} (by stairs)" }
  if climb(plan, spot, readers[0]) is some(stairs) { "{text} ({stairs})" } else { text }
}

fn SharedLine.text(self, plan: Ship, spot: Spot, facing: Side) -> Text {
  line_text(plan, spot, facing, @group, @members.map(member => member.move))
}

// The line that someone follows to this destination, if the sign has one.
pub fn followed_line(plan: Ship, visit: Visit, wording: Wording, name: Str) -> Text? {
  if wording.has_name(name) {
    return line_text(plan, visit.spot, visit.from, name, [visit.move])
  }

  line = try wording.groups.first_where(line => line.members.any(member => member.name == name))
  line.text(plan, visit.spot, visit.from)
}

// What a sign says, from top to bottom.
pub fn sign_text(plan: Ship, spot: Spot, facing: Side, wording: Wording) -> List<Text> {
  names = wording.names
    .sorted_by(line => line.move.to.deck)
    .map(line => line_text(plan, spot, facing, line.name, [line.move]))
  groups = wording.groups.map(line => line.text(plan, spot, facing))

  ["↑", "←", "→", "↓"].flat_map(arrow => (names + groups).filter(text => text.starts_with(arrow)))
}

// The same in sorted order, for the screen, where each line that the sign holds has a row.
pub fn board(plan: Ship, spot: Spot, facing: Side, wording: Wording) -> List<Text> {
  line_count = plan.square(spot).signs.get(facing) else panic("it's hung")
  rows = sign_text(plan, spot, facing, wording)
  (rows + List.filled(line_count - rows.size, Text("·"))).sorted()
}

// What the export says of each group.
pub fn directory(plan: Ship) -> List<Text> {
  all = places(plan)
  group_names(all).map(group => {
    rows = all.filter(place => place.group == group).map(place => {
      decks = decks_of(plan, place.name).map(level => Text(plan.decks[level].name))
      "  {place.name} ({decks.join(", ")})"
    })

    "Group {group}:\n{rows.join("\n")}"
  })
}

pub table lapse_words(lapse: Lapse) -> Str {
  :no_sign         => "there's no sign"
  :sign_faces_away => "no sign faces them"
  :sign_is_full    => "the sign is full"
}

// Why someone who comes to a square from this side, and has to guess, wasn't told.
pub fn lapse(plan: Ship, spot: Spot, from: Side) -> Lapse {
  signs = plan.square(spot).signs
  if signs.get(from) is not none { return :sign_is_full }
  if signs.sides().is_empty() { :no_sign } else { :sign_faces_away }
}
