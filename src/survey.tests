import ./model { moves, told_move, walk_lengths }
import ./sign
import ./deck { Start }
import ./sample { draw }
import ./sketch { Doodle, at, crossroads, each_maze, signed_ship }

test "a junction is marked until a sign there has every destination" {
  var plan = crossroads()
  expect Survey.new(plan).summary() == "0 of 3 walks guided all the way, guessing at 1 junction"
  plan.apply(:set_sign(at(0, 0), :aft, 2))
  expect Survey.new(plan).gaps == [
    Gap {
      spot: at(0, 0),
      from: :aft,
      lapse: :sign_is_full,
      destinations: [2],
      walk_count: 1,
      is_first_guess: true,
    },
  ]
  plan.apply(:set_sign(at(0, 0), :aft, 3))
  expect Survey.new(plan).summary() == "3 of 3 walks guided all the way"
}

test "a junction past the first guess is marked too, and comes after it" {
  var plan = crossroads()
  draw(edit plan, at(0, 2), "f")
  expect Survey.new(plan).gaps.map(gap => (gap.spot, gap.from, gap.is_first_guess))
    == [(at(0, 0), :aft, true), (at(0, 2), :port, false)]
}

test "every guess of a long walk is marked and counted" {
  var plan = Ship.new()
  draw(edit plan, at(0, 0), "f".repeat(41))
  for x in 1..=40 { draw(edit plan, at(i32(x), 0), "s") }
  plan.apply(:set_start(at(0, 0), Start { name: "Gangway", looking: :fore }))
  plan.apply(:set_destination(at(41, 0), "Bar"))
  found = Survey.new(plan)
  expect found.gaps.map(gap => gap.spot) == List.filled_by(40, index => at(i32(index + 1), 0))
  expect found.journeys.map(journey => journey.outcome) == [:guesses(40)]
  expect found.summary() == "0 of 1 walk guided all the way, guessing at 40 junctions"
}

test "a destination that's cut off is reported, and one that's at the start isn't a walk" {
  var plan = Ship.new()
  expect Survey.new(plan).summary().starts_with("No walks yet")
  plan.apply(:set_start(at(0, 0), Start { name: "Cabins", looking: :fore }))
  plan.apply(:set_destination(at(0, 0), "Cabins"))
  plan.apply(:set_destination(at(5, 5), "Bar"))
  expect Survey.new(plan).summary() == "0 of 1 walk guided all the way, 1 with no route"
}

// Returns where a stranger first has to guess, and the side that they came from.
//
// The strangers of `model.walks` know the best route, and only ask whether a sign would have told
// them. This one knows no route, and goes wherever the arrows point. So it shows that signs alone
// get a guided stranger there, even if the model and the code share a mistake about routes.
fn first_guess(plan: Ship, signs: Signage, start: Spot, destination: Size) -> (Spot, (Int, Int))? {
  side = (plan.square(start).start else panic("it's a start")).looking
  var spot = start, looking = (side.dx, side.dy)
  name = signs.chart.destinations[destination].name
  while plan.square(spot).destination != name {
    behind = (-looking.0, -looking.1)
    seen = signs.signs.values().filter(written => {
      signs.chart.walkways.nodes[written.node].spot == spot
        and (written.facing.dx, written.facing.dy) == behind
    })

    told = seen.filter_map(written => told_move(plan, signs, written, name))
    options = if told is [move] {
      [move]
    } else {
      moves(plan, spot).filter(move => spot == start or move.heading != behind)
    }

    [move] = options else return (spot, behind)
    spot = move.to
    looking = if move.stairs_to is none { move.heading } else { (-move.heading.0, -move.heading.1) }
  }

  none
}

test "every arrow shortens the walk, and every sign is filled as far as it can be" (
  doodles: List<Doodle>,
  seed: u64,
) {
  plan = signed_ship(doodles, seed)
  signs = Survey.new(plan).signage
  spots = signs.chart.walkways.nodes.map(node => node.spot)
  lengths = signs.chart.destinations.map(place => walk_lengths(plan, spots, place.name))
  for node, spot in spots {
    for facing in plan.square(spot).signs.sides() {
      written = signs.signs.get((node, facing)) else panic("a sign wasn't written")
      reachable = lengths.count(to_place => to_place.get(spot) is some(length) and length > 0)
      line_count = plan.square(spot).signs.get(facing) else panic("it's hung")
      expect written.lines().size + written.left_off.size == min(reachable, line_count)
      expect Set.of(written.names.map(line => line.destination)).size == written.names.size
      expect Set.of(written.group_lines.map(line => line.group)).size == written.group_lines.size
      for index, place in signs.chart.destinations {
        if lengths[index].get(spot) == 0 {
          expect written.names.all(line => line.destination != index)
          continue
        }

        move = told_move(plan, signs, written, place.name) else continue
        rest = lengths[index].get(move.to) else panic("it points at what can't be reached")
        expect lengths[index].get(spot) == rest + move.length
      }
    }
  }
}

test "the first guesses are marked, just where a stranger who has only the signs makes them" (
  doodles: List<Doodle>,
  seed: u64,
) {
  plan = signed_ship(doodles, seed)
  found = Survey.new(plan)
  spots = found.signage.chart.walkways.nodes.map(node => node.spot)
  starts = spots.filter(spot => plan.square(spot).start is not none)
  var guesses = Set<(Spot, (Int, Int))>()
  for destination, place in found.signage.chart.destinations {
    lengths = walk_lengths(plan, spots, place.name)
    for origin, start in starts {
      reported = found.journeys.first_where(
        journey => journey.origin == origin and journey.destination == destination
      )?.outcome
      if lengths.get(start) is none {
        expect reported == :no_route
      } else if first_guess(plan, found.signage, start, destination) is some(guess) {
        guesses.add(guess)
        expect reported is some(:guesses(_))
      } else {
        expect reported == if lengths.get(start) == 0 { none } else { Outcome.guided }
      }
    }
  }

  marked = found.gaps.filter(gap => gap.is_first_guess)
  expect Set.of(marked.map(gap => (gap.spot, (gap.from.dx, gap.from.dy)))) == guesses
}

test "a sign's needs are those of the strangers who really come to it" (
  doodles: List<Doodle>,
  seed: u64,
) {
  plan = signed_ship(doodles, seed)
  signs = Survey.new(plan).signage
  for destination, place in signs.chart.destinations {
    steps = signs.chart.origins.flat_map(origin => stranger.walk(signs, origin, destination))
    for _, written in signs.signs {
      spot = signs.chart.walkways.nodes[written.node].spot
      readers = steps.filter(step => {
        step.stance.node == written.node and step.stance.looking == written.facing.opposite()
      })

      choosers = readers.count(step => {
        behind = (written.facing.dx, written.facing.dy)
        moves(plan, spot).count(move => step.stance.is_setting_out or move.heading != behind) > 1
      })

      line = written.ranked.first_where(line => line.destination == destination)
      weight = plan.importance_of(place.name).weight
      expect (line?.need else sign.Need {})
        == sign.Need { choosing: choosers * weight, passing: readers.size * weight }
    }
  }
}

test "every guess is marked, with its reason and its walks, and nothing else is" (seed: u64) {
  plan = each_maze(seed)
  found = Survey.new(plan)
  chart = found.signage.chart
  var expected = Map<(Spot, Side), Gap>(), journeys = List<Journey>()
  for destination, place in chart.destinations {
    for walk in model.walks(plan, place.name) {
      guesses = walk.visits.filter(visit => model.is_guess(plan, found.signage, visit, place.name))
      for index, guess in guesses {
        lapse = model.lapse(plan, guess.spot, guess.from)
        blank = Gap { spot: guess.spot, from: guess.from, lapse }
        edit gap = expected.get_or_insert((guess.spot, guess.from), blank)
        gap.destinations.push_unique(destination)
        gap.walk_count += 1
        gap.is_first_guess = gap.is_first_guess or index == 0
      }

      origin = chart.origins.find_where(
        start => chart.walkways.nodes[start.node].spot == walk.start
      ) else panic("every start is an origin")
      journeys.push(Journey { origin, destination, outcome: model_outcome(walk, guesses.size) })
    }
  }

  expect found.journeys == journeys.sorted_by(journey => (journey.origin, journey.destination))
  expect found.gaps.size == expected.size
  expect Map.of(found.gaps, gap => ((gap.spot, gap.from), gap)) == expected
  expect found.gaps.map(gap => (not gap.is_first_guess, -gap.walk_count)).is_sorted()

  junctions = Set.of(expected.keys().map(key => key.0)).size
  expect found.summary().contains("guessing at {junctions} junction") == (junctions > 0)
}

test "groups change no route, and add no guess" (seed: u64) {
  plan = each_maze(seed)
  var plain = copy plan
  signs = Signage.new(plan)
  for place in signs.chart.destinations { plain.apply(:set_group(place.name, none)) }
  plain_signs = Signage.new(plain)
  var guessed_at = Set<(Size, Side)>()
  for destination in 0..signs.chart.destinations.size {
    for origin in signs.chart.origins {
      steps = stranger.walk(signs, origin, destination)
      plain_steps = stranger.walk(plain_signs, origin, destination)
      expect steps.map(step => step.way) == plain_steps.map(step => step.way)
      for index, step in plain_steps {
        if step.cue is :guess(_) {
          guessed_at.add((step.stance.node, step.stance.looking.opposite()))
        } else {
          expect steps[index].cue is not :guess(_)
        }
      }
    }
  }

  // A sign that left nobody guessing reads as before.
  for place, written in plain_signs.signs {
    if not guessed_at.has(place) { expect signs.signs[place] == written }
  }
}

test "every walk goes the way, and follows the lines, that it would if idle lines stayed" (
  seed: u64,
) {
  plan = each_maze(seed)
  signs = Signage.new(plan)
  filled = model.filled_signs(plan)
  nodes = signs.chart.walkways.nodes
  for destination, place in signs.chart.destinations {
    for walk in model.walks(plan, place.name) {
      origin = signs.chart.origins.first_where(start => nodes[start.node].spot == walk.start)
        else panic("every start is an origin")
      steps = stranger.walk(signs, origin, destination)
      expect steps.map(step => nodes[step.way.to].spot) == walk.visits.map(visit => visit.move.to)
      for index, visit in walk.visits {
        seen = filled.get((visit.spot, visit.from))
        is_named = seen is some(wording) and wording.has_name(place.name)
        is_told = seen is some(wording) and wording.tells(place.name)
        expect (steps[index].cue is :sign(:name(_))) == is_named
        expect (steps[index].cue is :sign(_)) == is_told
        expect (steps[index].cue is :guess(_)) == (visit.has_choice and not is_told)
      }
    }
  }
}

test "a sign that a gap calls full has no room to spare" (seed: u64) {
  plan = each_maze(seed)
  found = Survey.new(plan)
  for gap in found.gaps.filter(gap => gap.lapse == :sign_is_full) {
    node = found.signage.chart.walkways.find(gap.spot) else panic("it's drawn")
    expect found.signage.signs[(node, gap.from)].lines().size
      == plan.square(gap.spot).signs.get(gap.from)
  }
}

fn model_outcome(walk: model.Walk, guess_count: Size) -> Outcome {
  if walk.visits.is_empty() { return :no_route }
  if guess_count > 0 { :guesses(guess_count) } else { :guided }
}
