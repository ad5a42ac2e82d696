// Walks a stranger from every starting point to every destination, and gathers where they guessed.
import ./chart { Origin, is_chart_of }
import ./compass { Side }
import ./ship { Ship, Spot }
import ./signage { Signage }
import ./stranger { Lapse, Step, must_guess }

pub type Outcome = no_route | guesses(Size) | guided

pub data Journey { origin: Size, destination: Size, outcome: Outcome }

// A junction where strangers who arrive from one side have to guess. That's the side that a sign
// would have to face.
pub data Gap {
  spot: Spot,
  from: Side,
  lapse: Lapse,
  destinations: List<Size> = [],
  walk_count: Size = 0,
  // Whether it's some stranger's first guess. If not, they only get here after an earlier one.
  is_first_guess: Bool = false,
}

// The worst gaps come first. There's no journey to a destination that's at its own starting point.
pub type Survey {
  pub readonly signage: Signage,
  pub readonly journeys: List<Journey>,
  pub readonly gaps: List<Gap>,
}
  // Wherever a stranger has to guess, there's a gap.
  claim every destination in 0..@signage.chart.destinations.size {
    every origin in @signage.chart.origins { is_marked(@signage, @gaps, origin, destination) }
  }
  // There's a gap nowhere else.
  claim every gap in @gaps { is_guessed_at(@signage, (gap.spot, gap.from)) }
  claim every journey in @journeys { is_truthful(@signage, journey) }

// A proof can use the result of a call in a spec function only if it's optional, as it might not
// return.
fn known_walk(signs: Signage, origin: Origin, destination: Size) -> List<Step>? {
  stranger.walk(signs, origin, destination)
}

spec fn steps_of(signs: Signage, origin: Origin, destination: Size) -> [Step] {
  known_walk(signs, origin, destination) else []
}

// The square that a step begins on, and the side that the stranger has their back to.
spec fn place_of(signs: Signage, step: Step) -> (Spot, Side)? {
  node = try signs.chart.walkways.nodes.get(step.stance.node)
  (node.spot, step.stance.looking.opposite())
}

spec fn is_marked(signs: Signage, gaps: [Gap], origin: Origin, destination: Size) -> Bool {
  every step in steps_of(signs, origin, destination) {
    if must_guess(signs, step.stance, destination) {
      gaps.any(gap => place_of(signs, step) == (gap.spot, gap.from))
    }
  }
}

spec fn is_guessed_at(signs: Signage, place: (Spot, Side)) -> Bool {
  any destination in 0..signs.chart.destinations.size {
    any origin in signs.chart.origins {
      any step in steps_of(signs, origin, destination) {
        must_guess(signs, step.stance, destination) and place_of(signs, step) == place
      }
    }
  }
}

// Nobody is called guided who has to guess, or who can't get there at all.
spec fn is_truthful(signs: Signage, journey: Journey) -> Bool {
  origin = signs.chart.origins.get(journey.origin) else return false
  steps = steps_of(signs, origin, journey.destination)
  guess_count = steps.count(step => must_guess(signs, step.stance, journey.destination))
  match journey.outcome {
    :no_route => steps.is_empty()
    :guesses(count) => count == guess_count and count > 0
    :guided => not steps.is_empty() and guess_count == 0
  }
}

pub fn Survey.new(plan: Ship) -> Survey {
  claim is_chart_of(result.signage.chart, plan)

  signs = Signage.new(plan)
  var journeys = List<Journey>(), gaps = Gaps {}
  for destination, goal in signs.chart.destinations {
    invariant every place, _ in gaps.by_place { is_guessed_at(signs, place) }
    invariant every earlier in 0..destination { gaps.cover(signs, signs.chart.origins, earlier) }
    invariant every journey in journeys { is_truthful(signs, journey) }

    for index, origin in signs.chart.origins {
      invariant every place, _ in gaps.by_place { is_guessed_at(signs, place) }
      invariant every earlier in 0..destination { gaps.cover(signs, signs.chart.origins, earlier) }
      invariant gaps.cover(signs, signs.chart.origins[..index], destination)
      invariant every journey in journeys { is_truthful(signs, journey) }

      if goal.doors.has(origin.node) { continue }

      steps = stranger.walk(signs, origin, destination)
      prove known_walk(signs, origin, destination) == steps
      guess_count = gaps.mark_guesses(signs, steps, destination)
      journeys.push(Journey {
        origin: index,
        destination,
        outcome: outcome(steps.size, guess_count),
      })
    }
  }

  journeys.sort_by(journey => journey.origin)
  listed = gaps.worst_first()

  // Without this step, the proof takes a long search.
  prove every destination in 0..signs.chart.destinations.size {
    every origin in signs.chart.origins { is_marked(signs, listed, origin, destination) }
  } by {
    listing_keeps_the_marks(signs, gaps, listed, destination)
  }

  Survey { signage: signs, journeys, gaps: listed }
}

// The gaps that have been found so far.
type Gaps { by_place: Map<(Spot, Side), Gap> = Map() }
  claim every place, gap in @by_place { (gap.spot, gap.from) == place }

// Whether each guess on the way from these origins has a gap.
spec fn Gaps.cover(self, signs: Signage, origins: [Origin], destination: Size) -> Bool {
  every origin in origins {
    @has_guesses(signs, steps_of(signs, origin, destination), destination)
  }
}

spec fn Gaps.has_guesses(self, signs: Signage, steps: [Step], destination: Size) -> Bool {
  every step in steps {
    if must_guess(signs, step.stance, destination) {
      place_of(signs, step) is some(place) and @by_place.has(place)
    }
  }
}

// Returns how many guesses the walk has.
fn Gaps.mark_guesses(edit self, signs: Signage, steps: [Step], destination: Size) -> Size {
  proved require every step in steps {
    (step.cue is :guess(_)) == must_guess(signs, step.stance, destination)
  }

  claim result == steps.count(step => must_guess(signs, step.stance, destination))
  claim @has_guesses(signs, steps, destination)
  claim every place, _ in old @by_place { @by_place.has(place) }
  claim every place, _ in @by_place {
    (old @by_place).has(place)
      or steps.any(
        step => must_guess(signs, step.stance, destination) and place_of(signs, step) == place
      )
  }

  var guess_count: Size = 0
  for step in steps {
    :guess(lapse) = step.cue else continue
    spot = signs.chart.walkways.nodes[step.stance.node].spot
    from = step.stance.looking.opposite()
    edit gap = @by_place.get_or_insert((spot, from), Gap { spot, from, lapse })
    gap.add_walk(destination, is_first_guess: guess_count == 0)
    guess_count += 1
  }

  guess_count
}

fn Gaps.worst_first(self) -> List<Gap> {
  claim every place, _ in @by_place { result.any(gap => (gap.spot, gap.from) == place) }
  claim every gap in result { @by_place.has((gap.spot, gap.from)) }

  @by_place.values().sorted_by(gap => (not gap.is_first_guess, -gap.walk_count))
}

proof fn listing_keeps_the_marks(signs: Signage, gaps: Gaps, listed: [Gap], destination: Size) {
  require gaps.cover(signs, signs.chart.origins, destination)
  require every place, _ in gaps.by_place { listed.any(gap => (gap.spot, gap.from) == place) }

  claim every origin in signs.chart.origins { is_marked(signs, listed, origin, destination) }
}

fn outcome(step_count: Size, guess_count: Size) -> Outcome {
  if step_count == 0 {
    :no_route
  } else if guess_count == 0 {
    :guided
  } else {
    :guesses(guess_count)
  }
}

fn Gap.add_walk(edit self, destination: Size, is_first_guess: Bool) {
  @destinations.push_unique(destination)
  @walk_count += 1
  if is_first_guess { @is_first_guess = true }
}

pub fn Survey.gaps_at(self, spot: Spot) -> List<Gap> { @gaps.filter(gap => gap.spot == spot) }

// One line on how the ship is doing.
pub fn Survey.summary(self) -> Text {
  if @journeys.is_empty() {
    return "No walks yet: they need a starting point and a destination"
  }

  guided = @journeys.count(journey => journey.outcome is :guided)
  cut_off = @journeys.count(journey => journey.outcome is :no_route)
  junctions = Set.of(@gaps.map(gap => gap.spot)).size
  var text = "{guided} of {@journeys.size.with_noun("walk", "walks")} guided all the way"
  if junctions > 0 {
    text.add(", guessing at {junctions.with_noun("junction", "junctions")}")
  }

  if cut_off > 0 { text.add(", {cut_off} with no route") }
  text
}
