// What the screen shows, and what each key does.
import extra/term_ui as ui
import extra/tui { Style }
import ./app { App, Fitting, Subject, Tour }
import ./compass { Side }
import ./deck_map
import ./details
import ./help
import ./walk_view

const details_width = 34
const general_hints = "n next gap  w walks  e export  u undo  ? help  q quit"
const prompt_style = Style { color: :cyan, bold: true }

// This runs again after every key or timer, so change the state only inside a handler, such as
// `if ui.is_pressed(…)` or `if ui.every(…)`.
pub fn show(edit state: App) {
  ui.intercept_keys(_ => {
    state.notice.clear()
    false
  })

  if state.mode is :reading_help {
    ui.panel("Help", height: :fill, () => help.show())
  } else if state.mode is :listing_walks {
    ui.panel("Walks", height: :fill, () => state.chosen_walk = walk_view.list(state))
  } else {
    ui.row(height: :fill, () => {
      map_panel(edit state)
      ui.panel("Square {state.cursor.point}", width: :fixed(details_width), gap: 1, () => {
        if state.mode is :touring(tour) {
          walk_view.story(state, tour)
        } else {
          details.show(state)
        }
      })
    })
  }

  status_line(state)
  match state.mode {
    :editing => editing_keys(edit state)
    :asking_side(fitting) => side_question(edit state, fitting)
    :asking_name(subject) => name_question(edit state, subject)
    :listing_walks => walk_list_keys(edit state)
    :touring(tour) => tour_keys(edit state, tour)
    :reading_help => help_keys(edit state)
  }
}

// The keys that matter most now. It always takes two rows, so that the map stays still.
fn hints(first: Str, second: Str, style: Style = Style { dim: true }) {
  ui.label(first, style: style)
  ui.label(second, style: Style { dim: true })
}

fn map_panel(edit state: App) {
  decks = state.draft.plan.decks
  title = "{decks[state.cursor.deck].name} ({state.cursor.deck + 1} of {decks.size}), bow →"
  ui.panel(title, width: :fill, () => ui.with_size((columns, rows) => {
    // The size is 0 until the first layout, and scrolling to fit that would lose the viewport.
    if columns > 0 and rows > 0 {
      state.viewport = state.viewport.following(state.cursor.point, columns, rows)
    }

    ui.canvas((edit frame) => {
      deck_map.draw(
        edit frame,
        state.viewport,
        state.draft.plan.value,
        state.draft.survey.value,
        state.cursor,
        if state.mode is :touring(tour) { tour.steps[..] } else { [] },
      )
    })
  }))
}

fn status_line(state: App) {
  if state.save_failure is some(reason) {
    ui.text("Not saved: {reason}", style: Style { color: :red, bold: true })
  }

  if state.notice.is_empty() {
    ui.label(state.draft.survey.summary(), style: Style { bold: true })
  } else {
    ui.text(state.notice, style: Style { color: :yellow, bold: true })
  }
}

table side_keys(side: Side) -> (tui.Key, Char) {
  :fore      => (:right, 'l')
  :starboard => (:down, 'j')
  :aft       => (:left, 'h')
  :port      => (:up, 'k')
}

fn pressed_side() -> Side? {
  for side in Side.all {
    (arrow, letter) = side_keys(side)
    if ui.is_pressed(arrow) or is_typed(letter) { return side }
  }

  none
}

fn is_typed(char: Char) -> Bool { ui.is_pressed(:char(char)) }

fn editing_keys(edit state: App) {
  if state.is_drawing {
    hints("Drawing: the arrows lay a corridor.", "Space stop  u undo", prompt_style)
  } else if state.chosen_sign() is not none {
    hints("1-9 lines  r rotate  t take down  Tab next sign  s another sign", general_hints)
  } else {
    hints(
      "Space draw  < > stairs  d destination  o start  s sign  x erase  [ ] deck",
      general_hints,
    )
  }

  if pressed_side() is some(side) { state.move(side) }
  if is_typed(']') or ui.is_pressed(:page_up) { state.change_deck(:up) }
  if is_typed('[') or ui.is_pressed(:page_down) { state.change_deck(:down) }
  if is_typed(' ') { state.is_drawing = not state.is_drawing }

  if ui.is_pressed(:escape) { state.is_drawing = false }
  if is_typed('>') { state.ask_side(:stairs(:up)) }
  if is_typed('<') { state.ask_side(:stairs(:down)) }
  if is_typed('c') { state.ask_side(:wall) }
  if is_typed('x') or ui.is_pressed(:delete) { state.erase() }
  if is_typed('d') { state.ask_name(:destination) }
  if is_typed('i') { state.cycle_importance() }
  if is_typed('g') { state.ask_name(:group) }
  if is_typed('o') { state.ask_name(:start) }
  if is_typed('A') { state.ask_name(:new_deck(:up)) }
  if is_typed('B') { state.ask_name(:new_deck(:down)) }
  if is_typed('R') { state.ask_name(:this_deck) }
  if is_typed('X') { state.remove_deck() }
  sign_keys(edit state)
  if is_typed('n') { state.go_to_next_gap() }
  if is_typed('w') { state.list_walks() }
  if is_typed('e') { state.wants_export = true }
  if is_typed('u') { state.undo() }
  if is_typed('U') { state.redo() }
  if is_typed('?') { state.mode = :reading_help }
  if is_typed('q') { ui.quit() }
}

fn sign_keys(edit state: App) {
  if is_typed('s') { state.ask_side(:sign) }
  if is_typed('r') { state.rotate_sign() }
  if is_typed('t') { state.take_sign_down() }
  if ui.is_pressed(:tab) { state.choose_next_sign() }
  for line_count in 1..=9 {
    if is_typed(Char(u8('0') + u8(line_count))) { state.resize_sign(line_count) }
  }
}

fn side_question(edit state: App, fitting: Fitting) {
  question = match fitting {
    :stairs(flight) => "Which side of this square are the stairs {flight.name} on?"
    :wall => "Which side's corridor or stairs should be cut?"
    :start(name) => "Which way is a stranger looking as they set out from {name}?"
    :sign => "Which way does the sign face? Point toward where its readers come from."
  }

  hints(
    question,
    "← aft  → forward  ↑ port  ↓ starboard  Enter {state.side.toward}  Esc cancel",
    prompt_style,
  )
  if pressed_side() is some(side) { state.fit(fitting, side) }
  if ui.is_pressed(:enter) { state.fit(fitting, state.side) }
  if ui.is_pressed(:escape) { state.mode = :editing }
}

table name_title(subject: Subject) -> Str {
  :destination     => "Destination (leave it blank to remove it)"
  :group           => "Its group (leave it blank for none)"
  :start           => "Starting point (leave it blank to remove it)"
  :this_deck       => "This deck's name"
  :new_deck(:up)   => "New deck above"
  :new_deck(:down) => "New deck below"
}

fn name_question(edit state: App, subject: Subject) {
  hints("Type a name.", "Enter accept  Ctrl-U clear  Esc cancel", prompt_style)
  ui.dialog("name", name_title(subject), () => {
    if ui.text_input("name", edit state.typed_name) { state.accept_name(subject) }
    if ui.is_pressed(:escape) { state.mode = :editing }
  })
}

fn walk_list_keys(edit state: App) {
  hints("↑ ↓ choose  Enter watch the walk", "Esc back to the map")
  if ui.is_pressed(:enter) { state.begin_tour() }
  if ui.is_pressed(:escape) or is_typed('w') or is_typed('q') { state.mode = :editing }
}

fn tour_keys(edit state: App, tour: Tour) {
  hints(
    "Space on to the next sign or guess  → one step  ← one step back",
    "w walks  Esc edit from here",
  )
  if is_typed(' ') or ui.is_pressed(:enter) { state.skip_tour(tour) }
  if ui.is_pressed(:right) or is_typed('l') { state.step_tour(tour, 1) }
  if ui.is_pressed(:left) or is_typed('h') { state.step_tour(tour, -1) }
  if is_typed('w') { state.list_walks() }
  if ui.is_pressed(:escape) or is_typed('q') { state.mode = :editing }
}

fn help_keys(edit state: App) {
  hints("A stranger follows a corridor, but needs a sign at every junction.", "Esc back to the map")
  if ui.is_pressed(:escape) or is_typed('?') or is_typed('q') { state.mode = :editing }
}
