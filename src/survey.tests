import random
import ./sign
import ./walkways { Walkways }
import ./deck { Start }
import ./sample { draw }
import ./sketch { Doodle, at, crossroads, doodled_ship }

test "a junction is marked until a sign there has every destination" {
  var plan = crossroads()
  expect Survey.new(plan).summary() == "0 of 3 walks guided all the way, guessing at 1 junction"
  plan.apply(:set_sign(at(0, 0), :aft, 2))
  expect Survey.new(plan).gaps == [
    Gap {
      spot: at(0, 0),
      from: :aft,
      lapse: :sign_is_full,
      destinations: [2],
      walk_count: 1,
      is_first_guess: true,
    },
  ]
  plan.apply(:set_sign(at(0, 0), :aft, 3))
  expect Survey.new(plan).summary() == "3 of 3 walks guided all the way"
}

test "a junction past the first guess is marked too, and comes after it" {
  var plan = crossroads()
  draw(edit plan, at(0, 2), "f")
  expect Survey.new(plan).gaps.map(gap => (gap.spot, gap.from, gap.is_first_guess))
    == [(at(0, 0), :aft, true), (at(0, 2), :port, false)]
}

test "a destination that's cut off is reported, and one that's at the start isn't a walk" {
  var plan = Ship.new()
  expect Survey.new(plan).summary().starts_with("No walks yet")
  plan.apply(:set_start(at(0, 0), Start { name: "Cabins", looking: :fore }))
  plan.apply(:set_destination(at(0, 0), "Cabins"))
  plan.apply(:set_destination(at(5, 5), "Bar"))
  expect Survey.new(plan).summary() == "0 of 1 walk guided all the way, 1 with no route"
}

// The rest is a slow model, written from the spec's words. It reads the plan and the signs' lines,
// and calls none of the code that finds ways, measures them or turns arrows.

data Move { heading: (Int, Int), stairs_to: Size?, to: Spot, length: Int }

fn moves(plan: Ship, spot: Spot) -> List<Move> {
  var found = List<Move>()
  for side in plan.square(spot).exits.sides() {
    heading = (side.dx, side.dy)
    if plan.square(spot).exits.get(side) == :corridor {
      to = at(i32(spot.point.x + side.dx), i32(spot.point.y + side.dy), spot.deck)
      found.push(Move { heading, stairs_to: none, to, length: 1 })
      continue
    }

    for level in 0..plan.decks.size {
      (low, high) = (min(level, spot.deck), max(level, spot.deck))
      is_joined = plan.decks[low..high + 1].all(deck => deck.exit(spot.point, side) == :stairs)
      if low < high and is_joined {
        to = Spot { ..spot, deck: level }
        found.push(Move { heading, stairs_to: level, to, length: 1 + 3 * (high - low) })
      }
    }
  }

  found
}

fn walk_lengths(plan: Ship, spots: [Spot], name: Str) -> Map<Spot, Int> {
  var lengths = Map<Spot, Int>()
  for spot in spots {
    if plan.square(spot).destination is some(here) and here == name { lengths[spot] = 0 }
  }

  loop {
    earlier = lengths
    for spot in spots {
      for move in moves(plan, spot) {
        length = (earlier.get(move.to) else continue) + move.length
        if lengths.get(spot) is not some(known) or length < known { lengths[spot] = length }
      }
    }

    if lengths == earlier { return lengths }
  }
}

// Reads an arrow by its glyph, on a plan whose y grows downward.
fn follow(plan: Ship, spot: Spot, looking: (Int, Int), line: sign.Line) -> Move {
  (x, y) = looking
  heading = match line.arrow.glyph {
    "↑" => (x, y)
    "←" => (y, -x)
    "→" => (-y, x)
    else => (-x, -y)
  }

  moves(plan, spot)
      .first_where(move => move.heading == heading and move.stairs_to == line.stairs_to)
    else panic("an arrow points at a wall")
}

// Returns where a stranger first has to guess, and the side that they came from.
fn first_guess(plan: Ship, signs: Signage, start: Spot, destination: Size) -> (Spot, (Int, Int))? {
  side = (plan.square(start).start else panic("it's a start")).looking
  var spot = start, looking = (side.dx, side.dy)
  while plan.square(spot).destination != signs.chart.destinations[destination].name {
    behind = (-looking.0, -looking.1)
    seen = signs.signs.values().filter(written => {
      signs.chart.walkways.nodes[written.node].spot == spot
        and (written.facing.dx, written.facing.dy) == behind
    })

    told = seen.flat_map(written => written.lines).filter(line => line.destination == destination)
    options = if told is [line] {
      [follow(plan, spot, looking, line)]
    } else {
      moves(plan, spot).filter(move => spot == start or move.heading != behind)
    }

    [move] = options else return (spot, behind)
    spot = move.to
    looking = if move.stairs_to is none { move.heading } else { (-move.heading.0, -move.heading.1) }
  }

  none
}

// Doodles hang few signs, so this adds one to most sides of most squares.
fn signed_ship(doodles: [Doodle], seed: u64) -> Ship {
  var plan = doodled_ship(doodles), rng = random.new(seed)
  for node in Walkways.new(plan).nodes {
    for facing in Side.all {
      if rng.below(3) > 0 { plan.apply(:set_sign(node.spot, facing, 1 + rng.below(3))) }
    }
  }

  plan
}

test "every arrow shortens the walk, and every sign is as full as it can be" (
  doodles: List<Doodle>,
  seed: u64,
) {
  plan = signed_ship(doodles, seed)
  signs = Survey.new(plan).signage
  spots = signs.chart.walkways.nodes.map(node => node.spot)
  lengths = signs.chart.destinations.map(place => walk_lengths(plan, spots, place.name))
  for node, spot in spots {
    for facing in plan.square(spot).signs.sides() {
      written = signs.signs.get((node, facing)) else panic("a sign wasn't written")
      reachable = lengths.count(to_place => to_place.get(spot) is some(length) and length > 0)
      line_count = plan.square(spot).signs.get(facing) else panic("it's hung")
      expect written.lines.size == min(reachable, line_count)
      expect Set.of(written.lines.map(line => line.destination)).size == written.lines.size
      for line in written.lines {
        move = follow(plan, spot, (-facing.dx, -facing.dy), line)
        expect lengths[line.destination].get(spot)
          == lengths[line.destination].get(move.to).map(rest => rest + move.length)
      }
    }
  }
}

test "the first guesses are marked, just where the model's strangers make them" (
  doodles: List<Doodle>,
  seed: u64,
) {
  plan = signed_ship(doodles, seed)
  found = Survey.new(plan)
  spots = found.signage.chart.walkways.nodes.map(node => node.spot)
  starts = spots.filter(spot => plan.square(spot).start is not none)
  var guesses = Set<(Spot, (Int, Int))>()
  for destination, place in found.signage.chart.destinations {
    lengths = walk_lengths(plan, spots, place.name)
    for origin, start in starts {
      reported = found.journeys.first_where(
        journey => journey.origin == origin and journey.destination == destination
      )?.outcome
      if lengths.get(start) is none {
        expect reported == :no_route
      } else if first_guess(plan, found.signage, start, destination) is some(guess) {
        guesses.add(guess)
        expect reported is some(:guesses(_))
      } else {
        expect reported == if lengths.get(start) == 0 { none } else { Outcome.guided }
      }
    }
  }

  marked = found.gaps.filter(gap => gap.is_first_guess)
  expect Set.of(marked.map(gap => (gap.spot, (gap.from.dx, gap.from.dy)))) == guesses
}

test "a sign's needs are those of the strangers who really come to it" (
  doodles: List<Doodle>,
  seed: u64,
) {
  plan = signed_ship(doodles, seed)
  signs = Survey.new(plan).signage
  for destination, place in signs.chart.destinations {
    steps = signs.chart.origins.flat_map(origin => stranger.walk(signs, origin, destination))
    for _, written in signs.signs {
      spot = signs.chart.walkways.nodes[written.node].spot
      readers = steps.filter(step => {
        step.stance.node == written.node and step.stance.looking == written.facing.opposite()
      })

      choosers = readers.count(step => {
        behind = (written.facing.dx, written.facing.dy)
        moves(plan, spot).count(move => step.stance.is_setting_out or move.heading != behind) > 1
      })

      line = (written.lines + written.left_off).first_where(line => line.destination == destination)
      weight = plan.importance_of(place.name).weight
      expect (line?.need else sign.Need {})
        == sign.Need { choosing: choosers * weight, passing: readers.size * weight }
    }
  }
}
