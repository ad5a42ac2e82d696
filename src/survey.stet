// Walks a stranger from every starting point to every destination, and gathers where they guessed.
import ./compass { Side }
import ./ship { Ship, Spot }
import ./signage { Signage }
import ./stranger { Lapse }

pub type Outcome = no_route | guesses(Size) | guided

pub data Journey { origin: Size, destination: Size, outcome: Outcome }

// A junction where strangers who arrive from one side have to guess. That's the side that a sign
// would have to face.
pub data Gap {
  spot: Spot,
  from: Side,
  lapse: Lapse,
  destinations: List<Size> = [],
  walk_count: Size = 0,
  // Whether it's some stranger's first guess. If not, they only get here after an earlier one.
  is_first_guess: Bool = false,
}

// The worst gaps come first. There's no journey to a destination that's at its own starting point.
pub type Survey {
  pub readonly signage: Signage,
  pub readonly journeys: List<Journey>,
  pub readonly gaps: List<Gap>,
}

pub fn Survey.new(plan: Ship) -> Survey {
  signs = Signage.new(plan)
  var journeys = List<Journey>(), gaps = Map<(Spot, Side), Gap>()
  for destination, goal in signs.chart.destinations {
    for index, origin in signs.chart.origins {
      if goal.doors.has(origin.node) { continue }

      steps = stranger.walk(signs, origin, destination)
      var guess_count: Size = 0
      for step in steps {
        :guess(lapse) = step.cue else continue
        spot = signs.chart.walkways.nodes[step.stance.node].spot
        from = step.stance.looking.opposite()
        edit gap = gaps.get_or_insert((spot, from), Gap { spot, from, lapse })
        gap.add_walk(destination, is_first_guess: guess_count == 0)
        guess_count += 1
      }

      journeys.push(Journey {
        origin: index,
        destination,
        outcome: outcome(steps.size, guess_count),
      })
    }
  }

  journeys.sort_by(journey => journey.origin)
  Survey {
    signage: signs,
    journeys,
    gaps: gaps.values().sorted_by(gap => (not gap.is_first_guess, -gap.walk_count)),
  }
}

fn outcome(step_count: Size, guess_count: Size) -> Outcome {
  if step_count == 0 {
    :no_route
  } else if guess_count == 0 {
    :guided
  } else {
    :guesses(guess_count)
  }
}

fn Gap.add_walk(edit self, destination: Size, is_first_guess: Bool) {
  @destinations.push_unique(destination)
  @walk_count += 1
  if is_first_guess { @is_first_guess = true }
}

pub fn Survey.gaps_at(self, spot: Spot) -> List<Gap> { @gaps.filter(gap => gap.spot == spot) }

// One line on how the ship is doing.
pub fn Survey.summary(self) -> Text {
  if @journeys.is_empty() {
    return "No walks yet: they need a starting point and a destination"
  }

  guided = @journeys.count(journey => journey.outcome is :guided)
  cut_off = @journeys.count(journey => journey.outcome is :no_route)
  junctions = Set.of(@gaps.map(gap => gap.spot)).size
  var text = "{guided} of {@journeys.size.with_noun("walk", "walks")} guided all the way"
  if junctions > 0 {
    text.add(", guessing at {junctions.with_noun("junction", "junctions")}")
  }

  if cut_off > 0 { text.add(", {cut_off} with no route") }
  text
}
