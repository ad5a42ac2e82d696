// How far it is from every square to a destination.
import graph
import ./walkways { Node, Way }

// The length of the shortest walk from each node to the nearest of `doors`, or none if there's no
// such walk. The lemmas below show that `are_exact` means just that.
pub fn measure(nodes: [Node], network: Network, doors: [Size]) -> List<Int?> {
  claim are_exact(nodes, doors, result)

  // Every way can be walked in both directions, so one search from the doors will do.
  // allow(slow-guard): a destination has only a few doors.
  paths = network.edges.shortest_paths(doors.map(door => Int(door)), network.lengths)
  remaining = List.filled_by(nodes.size, node => paths.cost(node))
  if not are_exact(nodes, doors, remaining) { panic("a way is longer in one direction") }
  remaining
}

// The ways, in the form that the search needs.
pub type Network { edges: graph.Network, lengths: List<u32> }

pub fn Network.new(nodes: [Node]) -> Network {
  var pairs = List<(Int, Int)>(), lengths = List<u32>()
  for from, node in nodes {
    for way in node.ways {
      pairs.push((from, way.to))
      lengths.push(u32(way.length))
    }
  }

  edges = graph.Network.from_edges(nodes.size, pairs) else panic("every way leads to a node")
  Network { edges, lengths }
}

// Whether this way begins a shortest walk from the node `from`.
pub fn is_shortest(way: Way, from: Size, remaining: [Int?]) -> Bool {
  remaining.get(from) is some(some(here))
    and remaining.get(way.to) is some(some(there))
    and 0 <= there < here
    and here - there == way.length
}

pub fn are_exact(nodes: [Node], doors: [Size], remaining: [Int?]) -> Bool {
  remaining.size == nodes.size and every from in 0..nodes.size {
    is_exact_at(from, nodes[from].ways, doors.has(from), remaining)
  }
}

fn is_exact_at(from: Size, ways: [Way], is_door: Bool, remaining: [Int?]) -> Bool {
  some(distance) = remaining.get(from) else return false
  if ways.any(way => way.to >= remaining.size) { return false }
  here = distance else return not is_door and ways.all(way => remaining[way.to] is none)
  if is_door { return here == 0 }

  ways.any(way => is_shortest(way, from, remaining))
    and ways.all(way => remaining[way.to] is not some(there) or here - way.length <= there)
}

// Whether these ways can be taken one after another, and end at a door.
pub spec fn is_walk(nodes: [Node], doors: [Size], from: Size, walk: [Way]) -> Bool {
  if from >= nodes.size { return false }
  if walk.is_empty() { return doors.has(from) }
  nodes[from].ways.has(walk[0]) and is_walk(nodes, doors, walk[0].to, walk[1..])
}

pub spec fn length_of(walk: [Way]) -> Int {
  claim result >= 0

  if walk.is_empty() { 0 } else { walk[0].length + length_of(walk[1..]) }
}

pub proof fn no_walk_is_shorter(
  nodes: [Node],
  doors: [Size],
  remaining: [Int?],
  from: Size,
  walk: [Way],
) {
  require are_exact(nodes, doors, remaining), is_walk(nodes, doors, from, walk)

  claim remaining[from] is some(distance) and distance <= length_of(walk)

  if not walk.is_empty() {
    no_walk_is_shorter(nodes, doors, remaining, walk[0].to, walk[1..])
  }
}

// A walk that's exactly as long as `remaining` says.
pub spec fn shortest_walk(
  nodes: [Node],
  doors: [Size],
  remaining: [Int?],
  from: Size,
  distance: Size,
) -> [Way] {
  require are_exact(nodes, doors, remaining), from < nodes.size, remaining[from] == Int(distance)
  decreases distance

  claim is_walk(nodes, doors, from, result) and length_of(result) == distance

  if doors.has(from) { return [] }
  way = nodes[from].ways.first_where(way => is_shortest(way, from, remaining)) else return []
  [way] + shortest_walk(nodes, doors, remaining, way.to, distance - way.length)
}
