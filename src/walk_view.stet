// The list of walks, and the story of one walk as its stranger takes it.
import extra/term_ui as ui
import extra/tui { Style }
import ./app { App, Tour }
import ./deck_map
import ./details
import ./stranger { Step }
import ./survey { Journey }
import ./wording

const columns = [
  ui.TableColumn { title: "From" },
  ui.TableColumn { title: "To" },
  ui.TableColumn { title: "How it goes", width: :fixed(18) },
]

// Returns the walk that's selected.
pub fn list(state: App) -> Size {
  found = state.draft.survey
  ui.table_list("walks", columns, found.journeys.size, state.chosen_walk, (row, column) => {
    journey = found.journeys[row]
    match column {
      0 => ui.label(found.signage.chart.origins[journey.origin].name)
      1 => ui.label(found.signage.chart.destinations[journey.destination].name)
      else => outcome_label(journey)
    }
  })
}

fn outcome_label(journey: Journey) {
  match journey.outcome {
    :guided => ui.label("guided", style: deck_map.destination_style)
    :guesses(count) =>
      ui.label(count.with_noun("guess", "guesses"), style: deck_map.first_guess_style)
    :no_route => ui.label("no route", style: deck_map.first_guess_style)
  }
}

// The rows that a story takes apart from its sign, with long names and a line to quote.
const story_rows = 14

// What the stranger sees and does, where they stand now. If the panel is too short for that and the
// sign, the paragraphs close up.
pub fn story(state: App, tour: Tour) {
  sign_rows = state.square().signs.get(state.side) else 0
  ui.with_size((_, rows) => {
    ui.column(gap: if rows < story_rows + sign_rows { 0 } else { 1 }, () => tell_step(state, tour))
  })
}

fn tell_step(state: App, tour: Tour) {
  signs = state.draft.survey.signage
  goal = signs.chart.destinations[tour.journey.destination]
  ui.text("{signs.chart.origins[tour.journey.origin].name} to {goal.name}", style: Style {
    bold: true,
  })

  step = tour.steps.get(tour.taken) else {
    ui.text("They've arrived.", style: deck_map.destination_style)
    return
  }

  left = tour.steps[tour.taken..].sum(each_step => each_step.way.length)
  ui.text("Looking {step.stance.looking.toward}, with {left.with_noun("square", "squares")} to go.")
  match step.cue {
    :sign(line) => {
      words =
        wording.line_text(state.draft.plan.value, state.draft.survey.value, step.stance.node, line)
      ui.text("The sign says to go {course(state, step)}.\nThey follow \"{words}\".")
    }
    :only_way => ui.text("The only way on is {course(state, step)}.")
    :guess(lapse) => ui.text(
      "They have to guess, as {lapse.message}. They ought to go {course(state, step)}.",
      style: deck_map.first_guess_style,
    )
  }

  if signs.sign_facing(step.stance) is some(seen) { details.show_board(state, seen) }
}

fn course(state: App, step: Step) -> Text {
  words = step.stance.looking.arrow_to(step.way.side).words
  level = step.way.stairs_to else return words
  "{words}, and {wording.climb(state.draft.plan.value, state.cursor.deck, level)}"
}
