// The best way to every destination, from anywhere on a ship.
import unicode
import ./compass { Side }
import ./deck { Name }
import ./distances { Network, are_exact, is_shortest }
import ./ship { Importance, Ship }
import ./walkways { Node, Walkways, Way, are_squares_of, is_drawn, is_unbroken }

// Squares that have the same name are doors of one destination, and the nearest will do.
pub data Destination {
  name: Name,
  importance: Importance,
  group: Size?,
  doors: List<Size>,
  // The decks that its doors are on, from the bottom up.
  decks: List<Size>,
  remaining: List<Int?>,
  // For each node, the fewest junctions without a sign that a shortest walk goes on to meet.
  unsigned_ahead: List<Size>,
}

// Whether someone at this node has further to go, and can get there.
pub fn Destination.is_beyond(self, node: Size) -> Bool {
  @remaining.get(node) is some(some(distance)) and distance > 0
}

// The members are indexes of destinations, in order.
pub data Group { name: Name, members: List<Size> }

pub data Origin { name: Name, node: Size, looking: Side }

// Where someone stands, and which way they're looking.
pub data Stance { node: Size, looking: Side, is_setting_out: Bool = false }

// The destinations and the groups are in order of their names, and the origins in the order of
// their nodes.
pub type Chart {
  pub readonly walkways: Walkways,
  pub readonly destinations: List<Destination>,
  pub readonly groups: List<Group>,
  pub readonly origins: List<Origin>,
}
  claim every destination in @destinations {
    are_exact(@walkways.nodes, destination.doors, destination.remaining)
  }
  claim every index, destination in @destinations {
    if destination.group is some(group) {
      @groups.get(group) is some(its_own) and its_own.members.has(index)
    }
  }

// Whether the chart has the plan's squares and starting points, and no way that isn't drawn.
pub spec fn is_chart_of(chart: Chart, plan: Ship) -> Bool {
  nodes = chart.walkways.nodes
  are_squares_of(nodes, plan) and are_origins_of(chart.origins, nodes) and every node in nodes {
    every way in node.ways {
      is_drawn(nodes, node, way) and is_unbroken(plan, node.spot, way)
    }
  }
}

spec fn are_origins_of(origins: [Origin], nodes: [Node]) -> Bool {
  are_starts = every origin in origins {
    nodes.get(origin.node) is some(node) and node.square.start?.looking == origin.looking
  }

  are_starts and every index, node in nodes {
    if node.square.start is not none { origins.any(origin => origin.node == index) }
  }
}

pub fn Chart.new(plan: Ship) -> Chart {
  claim is_chart_of(result, plan)

  ways = Walkways.new(plan)
  network = Network.new(ways.nodes)
  places = doors_by_name(ways.nodes)
  groups = groups_among(plan, places.map(place => place.0))
  var destinations = List<Destination>()
  for index, (name, doors) in places {
    remaining = distances.measure(ways.nodes, network, doors)
    unsigned_ahead = count_unsigned_ahead(ways.nodes, remaining)
    destinations.push(Destination {
      name,
      importance: plan.importance_of(name),
      group: groups.find_where(group => group.members.has(index)),
      doors,
      decks: Set.of(doors.map(door => ways.nodes[door].spot.deck)).keys().sorted(),
      remaining,
      unsigned_ahead,
    })
  }

  origins = origins_among(ways.nodes)
  Chart { walkways: ways, destinations, groups, origins }
}

fn doors_by_name(nodes: [Node]) -> List<(Name, List<Size>)> {
  var by_key = Map<Text, (Name, List<Size>)>()
  for door, node in nodes {
    name = node.square.destination else continue
    by_key.get_or_insert(unicode.name_key(name), (name, [])).1.push(door)
  }

  by_key.values().sorted_by(named => unicode.name_key(named.0))
}

fn groups_among(plan: Ship, destinations: [Name]) -> List<Group> {
  var by_key = Map<Text, Group>()
  for index, destination in destinations {
    name = plan.group_of(destination) else continue
    by_key.get_or_insert(unicode.name_key(name), Group { name, members: [] }).members.push(index)
  }

  by_key.values().sorted_by(group => unicode.name_key(group.name))
}

// Works outward from the doors, so that each node's count can build on those of the nodes after it.
fn count_unsigned_ahead(nodes: [Node], remaining: [Int?]) -> List<Size> {
  var nearest_first = List<(Size, Int)>()
  for node, distance in remaining {
    if distance is some(length) and length > 0 { nearest_first.push((node, length)) }
  }

  nearest_first.sort_by_int(entry => entry.1)
  var counts = List.filled(nodes.size, Size(0))
  for (node, _) in nearest_first {
    counts[node] = nodes[node].ways
        .filter(way => is_shortest(way, node, remaining))
        .map(way => unsigned_along(way, nodes, remaining, counts))
        .min()
      else panic("a shortest walk has a first way")
  }

  counts
}

fn unsigned_along(way: Way, nodes: [Node], remaining: [Int?], unsigned_ahead: [Size]) -> Size {
  if remaining[way.to] == 0 { return 0 }

  next = nodes[way.to]
  looking = way.looking_after()
  is_unsigned = next.square.signs.get(looking.opposite()) is none and next.ways_on(looking).size > 1
  unsigned_ahead[way.to] + if is_unsigned { 1 } else { 0 }
}

fn origins_among(nodes: [Node]) -> List<Origin> {
  claim are_origins_of(result, nodes)

  var origins = List<Origin>()
  for index, node in nodes {
    start = node.square.start else continue
    origins.push(Origin { name: start.name, node: index, looking: start.looking })
  }

  origins
}

pub fn Origin.stance(self) -> Stance {
  Stance { node: @node, looking: @looking, is_setting_out: true }
}

pub fn stance_after(way: Way) -> Stance {
  // They look on along a corridor, and have their back to the stairs that they've come out of.
  claim result.node == way.to and not result.is_setting_out
  claim (result.looking.dx, result.looking.dy)
    == if way.stairs_to is none { (way.side.dx, way.side.dy) } else { (-way.side.dx, -way.side.dy) }

  Stance { node: way.to, looking: way.looking_after() }
}

// How many ways don't lead straight back, or at the very start how many there are in all.
pub spec fn choice_count(chart: Chart, stance: Stance) -> Int {
  node = chart.walkways.nodes.get(stance.node) else return 0
  node.ways.count(way => {
    stance.is_setting_out or way.side.dx != -stance.looking.dx or way.side.dy != -stance.looking.dy
  })
}

// The ways that someone here would think of taking. Only at the very start is going back one.
pub fn Chart.choices(self, stance: Stance) -> List<Way> {
  claim result.size == choice_count(self, stance)

  node = @walkways.nodes[stance.node]
  if stance.is_setting_out { node.ways } else { node.ways_on(stance.looking) }
}

// The first way of a shortest walk. A ship often has two, such as one down each side, so the one
// with fewer unsigned junctions is preferred, and then the one that needs less turning here.
pub fn Chart.best_way(self, stance: Stance, destination: Size) -> Way? {
  require stance.node < @walkways.nodes.size, destination < @destinations.size

  claim (result is not none) == @destinations[destination].is_beyond(stance.node)
  claim if result is some(way) {
    @walkways.nodes[stance.node].ways.has(way)
      and is_shortest(way, stance.node, @destinations[destination].remaining)
  }

  goal = @destinations[destination]
  @walkways.nodes[stance.node].ways
    .filter(way => is_shortest(way, stance.node, goal.remaining))
    .min_by(
      way => (
        unsigned_along(way, @walkways.nodes, goal.remaining, goal.unsigned_ahead),
        stance.looking.arrow_to(way.side).awkwardness,
      )
    )
}

// Each stance from which a well-guided stranger has further to go, in order.
pub fn Chart.route(self, origin: Origin, destination: Size) -> List<Stance> {
  require origin.node < @walkways.nodes.size, destination < @destinations.size

  // It begins at the origin, keeps to the best ways, and goes on until it arrives.
  claim result.first()
    == if @destinations[destination].is_beyond(origin.node) { origin.stance() } else { none }
  claim every index, stance in result {
    stance.node < @walkways.nodes.size
      and @best_way(stance, destination) is some(way)
      and result.get(index + 1)
        == if @destinations[destination].is_beyond(way.to) { stance_after(way) } else { none }
  }

  var stances = List<Stance>(), stance = origin.stance()
  while @best_way(stance, destination) is some(way) {
    invariant stance.node < @walkways.nodes.size
    invariant (stances.first() else stance) == origin.stance()
    invariant every index, earlier in stances {
      earlier.node < @walkways.nodes.size
        and @best_way(earlier, destination) is some(taken)
        and (stances.get(index + 1) else stance) == stance_after(taken)
    }

    stances.push(stance)
    stance = stance_after(way)
  }

  stances
}
