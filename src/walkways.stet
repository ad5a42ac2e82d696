// A ship as someone on foot meets it: the squares to stand on, and the ways out of each.
import ./compass { Side }
import ./deck { Square }
import ./ship { Ship, Spot }

// A flight of stairs is as long as this many squares of corridor.
const flight_length = 3

// Entering a stairwell costs something too. Otherwise, stepping out at a deck on the way and
// straight back in would tie with staying on the stairs.
const stairwell_door_length = 1

pub type Length = Int where 1 <= it <= u32.max_value()

// A way leaves a square by one side. Stairs are one way for each deck that they serve, and
// `stairs_to` is that deck.
pub data Way { side: Side, stairs_to: Size?, to: Size, length: Length }

// Where someone is looking when they get to the other end. Stairs turn back on themselves, so they
// let people out by the same side that they took them in.
pub fn Way.looking_after(self) -> Side {
  if @stairs_to is none { @side } else { @side.opposite() }
}

// A side and a deck are all that a sign can say, so they have to be enough to pick one way.
pub data Node { spot: Spot, square: Square, ways: List<Way> }
  where ways.all(a => ways.all(b => a == b or a.side != b.side or a.stairs_to != b.stairs_to))

// The ways on, for someone who has just arrived and wouldn't think of turning back.
pub fn Node.ways_on(self, looking: Side) -> List<Way> {
  @ways.filter(way => way.side != looking.opposite())
}

// Nodes are in order from the bottom deck up, and on each from the stern to the bow.
pub type Walkways { pub readonly nodes: List<Node>, by_spot: Map<Spot, Size> }

// Whether the nodes are the plan's squares, with all that's on them.
pub spec fn are_squares_of(nodes: [Node], plan: Ship) -> Bool {
  are_drawn = every node in nodes {
    plan.decks.get(node.spot.deck) is some(drawn)
      and drawn.squares.get(node.spot.point) == node.square
  }

  are_drawn and every level, drawn in plan.decks {
    every point, _ in drawn.squares {
      nodes.any(node => node.spot.deck == level and node.spot.point == point)
    }
  }
}

// Whether a way leaves by a corridor for the next square, or by stairs for the deck that it names.
pub spec fn is_drawn(nodes: [Node], from: Node, way: Way) -> Bool {
  to = nodes.get(way.to) else return false
  match way.stairs_to {
    none => from.square.exits.get(way.side) == :corridor
      and to.spot.deck == from.spot.deck
      and to.spot.point.x == from.spot.point.x + way.side.dx
      and to.spot.point.y == from.spot.point.y + way.side.dy
    some(level) => from.square.exits.get(way.side) == :stairs
      and to.square.exits.get(way.side) == :stairs
      and to.spot.deck == level
      and to.spot.point == from.spot.point
  }
}

// Whether the stairs that a way takes, if any, are on every deck that it passes.
pub spec fn is_unbroken(plan: Ship, from: Spot, way: Way) -> Bool {
  way.stairs_to is not some(level) or has_stairs_to(plan, from, way.side, level)
}

spec fn has_stairs_to(plan: Ship, from: Spot, side: Side, level: Size) -> Bool {
  every passed, drawn in plan.decks {
    if min(from.deck, level) <= passed <= max(from.deck, level) {
      drawn.exit(from.point, side) == :stairs
    }
  }
}

pub fn Walkways.new(plan: Ship) -> Walkways {
  claim are_squares_of(result.nodes, plan)
  claim every node in result.nodes {
    every way in node.ways {
      is_drawn(result.nodes, node, way) and is_unbroken(plan, node.spot, way)
    }
  }

  spots = spots_of(plan)
  var by_spot = Map<Spot, Size>()
  for node, spot in spots {
    invariant every found, index in by_spot { spots.get(index) == found }

    by_spot[spot] = node
  }

  nodes = spots.map(spot => {
    Node { spot, square: plan.square(spot), ways: ways_from(plan, spot, by_spot) }
  })

  prove every index, spot in spots {
    nodes[index].spot == spot and nodes[index].square == plan.square(spot)
  }

  Walkways { nodes, by_spot }
}

fn spots_of(plan: Ship) -> List<Spot> {
  claim every spot in result {
    plan.decks.get(spot.deck) is some(drawn) and drawn.squares.has(spot.point)
  }

  claim every level, drawn in plan.decks {
    every point, _ in drawn.squares { result.has(Spot { deck: level, point }) }
  }

  var spots = List<Spot>()
  for level, each_deck in plan.decks {
    for point, _ in each_deck.squares { spots.push(Spot { deck: level, point }) }
  }

  spots.sort_by(spot => (spot.deck, spot.point.x, spot.point.y))
  spots
}

pub fn Walkways.find(self, spot: Spot) -> Size? { @by_spot.get(spot) }

fn ways_from(plan: Ship, spot: Spot, by_spot: Map<Spot, Size>) -> List<Way> {
  require spot.deck < plan.decks.size

  claim every way in result {
    match way.stairs_to {
      none => plan.decks[spot.deck].exit(spot.point, way.side) == :corridor
        and spot.point.next(way.side) is some(point)
        and by_spot.get(Spot { ..spot, point }) == way.to
      some(level) => plan.decks[spot.deck].exit(spot.point, way.side) == :stairs
        and level < plan.decks.size
        and plan.decks[level].exit(spot.point, way.side) == :stairs
        and by_spot.get(Spot { ..spot, deck: level }) == way.to
    }
  }

  claim every way in result { is_unbroken(plan, spot, way) }

  var ways = List<Way>()
  for side in Side.all {
    match plan.decks[spot.deck].exit(spot.point, side) else continue {
      :corridor => {
        point = spot.point.next(side) else panic("a corridor leads to a square")
        to = by_spot.get(Spot { ..spot, point }) else panic("a corridor is open at both ends")
        ways.push(Way { side, stairs_to: none, to, length: 1 })
      }
      :stairs => for level in decks_served(plan, spot, side) {
        to = by_spot.get(Spot { ..spot, deck: level }) else panic("stairs are on a square")
        length = stairwell_door_length + flight_length * (level - spot.deck).abs()
        ways.push(Way { side, stairs_to: level, to, length })
      }
    }
  }

  ways
}

// The other decks that the stairs on this side reach without a break.
fn decks_served(plan: Ship, spot: Spot, side: Side) -> List<Size> {
  proved require spot.deck < plan.decks.size
    and plan.decks[spot.deck].exit(spot.point, side) == :stairs

  claim every level in result {
    level < plan.decks.size and has_stairs_to(plan, spot, side, level)
  }

  has_stairs = plan.decks.map(each_deck => each_deck.exit(spot.point, side) == :stairs)
  var level = spot.deck, served = List<Size>()
  while level > 0 and has_stairs[level - 1] { level -= 1 }
  while has_stairs.get(level) == true {
    if level != spot.deck { served.push(level) }
    level += 1
  }

  served
}
