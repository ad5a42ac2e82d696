// An imaginary passenger, who knows nothing about the ship but what its signs say.
import ./chart { Origin, Stance, choice_count, stance_after }
import ./distances { is_shortest }
import ./sign { Line }
import ./signage { Signage, place_faced }
import ./walkways { Way }

pub table Lapse   | message: Str {
  no_sign         | "there's no sign"
  sign_faces_away | "no sign faces them"
  sign_is_full    | "the sign is full"
}

// Why the stranger went the way that they did.
pub type Cue = sign(Line) | only_way | guess(Lapse)

pub data Step { stance: Stance, cue: Cue, way: Way }

// Whether a sign on this square, turned toward the stranger, has this line, and it's the one for
// their destination.
spec fn can_read(signage: Signage, stance: Stance, destination: Size, line: Line) -> Bool {
  seen = signage.signs.get(place_faced(stance)) else return false
  match line {
    :name(own) => seen.names.has(own) and own.destination == destination
    :group(shared) => seen.group_lines.has(shared)
      and signage.chart.destinations.get(destination)?.group == shared.group
      and not seen.has_name(destination)
  }
}

spec fn is_told(signage: Signage, stance: Stance, destination: Size) -> Bool {
  signage.signs.get(place_faced(stance)) is some(seen) and seen.tells(signage.chart, destination)
}

// Whether there's no one way on, and no sign that they can read tells them the way.
pub spec fn must_guess(signage: Signage, stance: Stance, destination: Size) -> Bool {
  not is_told(signage, stance, destination) and choice_count(signage.chart, stance) != 1
}

// A stranger who has to guess is made to guess right, so that one walk finds all of its gaps.
pub fn next_step(signage: Signage, stance: Stance, destination: Size) -> Step {
  require stance.node < signage.chart.walkways.nodes.size
  require destination < signage.chart.destinations.size
  require signage.chart.destinations[destination].is_beyond(stance.node)

  claim result.stance == stance
  claim if result.cue is :sign(line) {
    can_read(signage, stance, destination, line)
      and line.follow(
        signage.chart.walkways.nodes[stance.node],
        stance.looking,
        signage.chart.destinations[destination].decks,
      ) == result.way
  }

  claim (result.cue is :guess(_)) == must_guess(signage, stance, destination)

  node = signage.chart.walkways.nodes[stance.node]
  goal = signage.chart.destinations[destination]
  seen = signage.sign_facing(stance)
  if seen is some(facing) and facing.line_for(destination, goal.group) is some(line) {
    way = line.follow(node, stance.looking, goal.decks) else panic("an arrow points along a way")
    return Step { stance, cue: :sign(line), way }
  }

  if signage.chart.choices(stance) is [way] { return Step { stance, cue: :only_way, way } }

  lapse: Lapse = if seen is not none {
    :sign_is_full
  } else if node.square.signs.sides().is_empty() {
    :no_sign
  } else {
    :sign_faces_away
  }

  way = signage.chart.best_way(stance, destination) else panic("the destination can be reached")
  Step { stance, cue: :guess(lapse), way }
}

// Has no steps if the stranger is there already, or if there's no way to get there.
pub fn walk(signage: Signage, origin: Origin, destination: Size) -> List<Step> {
  require destination < signage.chart.destinations.size

  // It begins at the origin, each step begins where the last one ended, and it ends on arriving.
  spec place = signage.chart.destinations[destination]
  claim result.first()?.stance == if place.is_beyond(origin.node) { origin.stance() } else { none }
  claim every index, step in result {
    result.get(index + 1)?.stance
      == if place.is_beyond(step.way.to) { stance_after(step.way) } else { none }
  }

  claim every step in result {
    step.stance.node < signage.chart.walkways.nodes.size
      and is_shortest(step.way, step.stance.node, place.remaining)
      and (step.cue is :guess(_)) == must_guess(signage, step.stance, destination)
  }

  goal = signage.chart.destinations[destination]
  var steps = List<Step>(), stance = origin.stance()
  while goal.is_beyond(stance.node) {
    invariant (steps.first()?.stance else stance) == origin.stance()
    invariant every index, earlier in steps {
      (steps.get(index + 1)?.stance else stance) == stance_after(earlier.way)
        and goal.is_beyond(earlier.stance.node)
    }

    step = next_step(signage, stance, destination)
    if not is_shortest(step.way, stance.node, goal.remaining) { panic("a stranger went astray") }
    stance = stance_after(step.way)
    steps.push(step)
  }

  steps
}
