// The editor's state, and what its commands do. This module doesn't draw anything.
import ./chart
import ./compass { Side }
import ./deck { LineCount, Name, Point, Square, Start }
import ./deck_map { Viewport }
import ./draft { Draft }
import ./ship { Change, Flight, Importance, Ship, Spot }
import ./stranger { Step }
import ./survey { Journey }
import ./typed_name

// What the keys are for at the moment.
pub type Mode =
  | editing
  | asking_side(Fitting)
  | asking_name(Subject)
  | listing_walks
  | touring(Tour)
  | reading_help

// A walk that's being watched. The plan can't be changed meanwhile.
pub data Tour { journey: Journey, steps: List<Step>, taken: Size }
  where 0 < steps.size, taken <= steps.size

// What's waiting to be told which side of the square it's for.
pub type Fitting = stairs(Flight) | wall | start(Name) | sign

pub type Subject = destination | group | start | this_deck | new_deck(Flight)

pub type App {
  pub readonly draft: Draft,
  pub readonly cursor: Spot,
  // The side of the cursor's square that's of interest, such as the one that a chosen sign faces.
  pub readonly side: Side = :aft,
  // A new sign holds as many lines as were last chosen.
  line_count: LineCount = 4,
  pub mode: Mode = :editing,
  // Whether moving draws a corridor. It outlasts a question, so places can be named along the way.
  pub is_drawing: Bool = false,
  pub viewport: Viewport = Viewport {},
  pub chosen_walk: Size = 0,
  pub typed_name: Text = "",
  // Why the plan couldn't be saved. This is shown until it has been.
  pub save_failure: Text? = none,
  // The view sets this, and main does the export.
  pub wants_export: Bool = false,
  // This is shown until the next key.
  pub notice: Text = "",
}

pub fn App.new(take plan: Ship) -> App {
  first_point = plan.decks[0].squares.keys().min_by(point => (point.x, point.y))
  cursor = Spot { deck: 0, point: first_point else Point { x: 1, y: 4 } }
  App { draft: Draft.new(plan), cursor }
}

pub fn App.square(self) -> Square { @draft.plan.square(@cursor) }

// Returns false, with the reason in the notice, if the changes are refused.
fn App.revise(edit self, take changes: List<Change>) -> Bool {
  @draft.revise(changes, @cursor) catch e {
    @notice = match e {
      ship.Refusal(refusal) => refusal.message
      ship.SharedName(clash) => "A group and a destination can't both be called {clash.name}."
      deck.Blocked(blocked) => blocked.message
    }

    return false
  }

  true
}

pub fn App.undo(edit self) {
  if @draft.undo() is some(spot) { @go_near(spot) } else { @notice = "There's nothing to undo." }
}

pub fn App.redo(edit self) {
  if @draft.redo() is some(spot) { @go_near(spot) } else { @notice = "There's nothing to redo." }
}

// If the spot's deck was the top one and has been removed, this goes to the new top one.
fn App.go_near(edit self, spot: Spot) {
  @cursor = Spot { ..spot, deck: min(spot.deck, @draft.plan.decks.size - 1) }
}

pub fn App.erase(edit self) { _ = @revise([:clear(@cursor)]) }

pub fn App.ask_side(edit self, fitting: Fitting) {
  if fitting is :stairs(flight) {
    if not 0 <= @cursor.deck + flight.decks_up < @draft.plan.decks.size {
      @notice = "There's no deck to go {flight.name} to. A adds one above, and B one below."
      return
    }

    // Enter then carries on the stairwell that's here.
    exits = @square().exits
    @side = exits.sides().first_where(side => exits.get(side) == :stairs)
      else Side.all.first_where(side => exits.get(side) is none)
      else @side
  }

  @mode = :asking_side(fitting)
}

pub fn App.fit(edit self, fitting: Fitting, side: Side) {
  (@mode, @side) = (:editing, side)
  match fitting {
    :stairs(flight) => if @revise([:draw_stairs(@cursor, side, flight)]) { @change_deck(flight) }
    :wall => _ = @revise([:wall_off(@cursor, side)])
    :start(name) => _ = @revise([:set_start(@cursor, Start { name, looking: side })])
    :sign => if @square().signs.get(side) is none {
      _ = @revise([:set_sign(@cursor, side, @line_count)])
    } else {
      @notice = "There's a sign facing {side.toward} already."
    }
  }
}

pub fn App.ask_name(edit self, subject: Subject) {
  if subject is :group and @destination_to_change() is none { return }
  @typed_name = @offered_name(subject)
  @mode = :asking_name(subject)
}

// The text that a question opens with. The plan and the cursor can't change while it's open.
fn App.offered_name(self, subject: Subject) -> Text {
  square = @square()
  match subject {
    :destination => square.destination else ""
    :group => @draft.plan.group_of(square.destination else return "") else ""
    :start => square.start?.name else square.destination else ""
    :this_deck => @draft.plan.decks[@cursor.deck].name
    :new_deck(_) => ""
  }
}

// A blank name removes a destination or a start, or takes a destination out of its group. If the
// name is refused, the question stays open.
pub fn App.accept_name(edit self, subject: Subject) {
  name = typed_name.read(@typed_name, @offered_name(subject)) catch refusal {
    @notice = refusal.message
    return
  }

  match subject {
    :destination => @name_destination(name)
    :group => @name_group(name)
    :start => @name_start(name)
    :this_deck => @rename_deck(name)
    :new_deck(flight) => @add_deck(flight, name)
  }
}

// Like `revise`, but it closes the question if the changes are made.
fn App.answer_with(edit self, take changes: List<Change>) -> Bool {
  is_accepted = @revise(changes)
  if is_accepted { @mode = :editing }
  is_accepted
}

fn App.name_destination(edit self, name: Name?) {
  if name is some(given) and @draft.plan.renaming(@cursor, given) is some(renaming) {
    if @answer_with(renaming.changes) {
      @notice = "{given} is {renaming.importance.name}, in {renaming.group else "no group"}."
    }
  } else {
    _ = @answer_with([:set_destination(@cursor, name)])
  }
}

fn App.name_group(edit self, name: Name?) {
  _ = @answer_with([:set_group(@destination_to_change() else return, name)])
}

// A start that has a name needs a direction too, so that's asked next.
fn App.name_start(edit self, name: Name?) {
  if name is some(given) {
    @side = @square().start?.looking else @square().exits.sides().first() else :fore
    @mode = :asking_side(:start(given))
  } else {
    _ = @answer_with([:set_start(@cursor, none)])
  }
}

// The destination at the cursor. If there's none, the notice says so.
fn App.destination_to_change(edit self) -> Name? {
  name = @square().destination
  if name is none { @notice = "There's no destination here. d adds one." }
  name
}

pub fn App.cycle_importance(edit self) {
  name = @destination_to_change() else return
  next = Importance.all[(Int(@draft.plan.importance_of(name)) + 1) % Importance.all.size]
  if @revise([:set_importance(name, next)]) {
    @notice = "{name} is {next.name}, so each walk to it counts as {next.weight} on a sign."
  }
}

// If the name is blank, the notice says that it can't be.
fn App.deck_name(edit self, name: Name?) -> Name? {
  if name is none { @notice = "A deck needs a name." }
  name
}

fn App.rename_deck(edit self, name: Name?) {
  given = @deck_name(name) else return
  _ = @answer_with([:rename_deck(@cursor.deck, given)])
}

fn App.add_deck(edit self, flight: Flight, name: Name?) {
  given = @deck_name(name) else return
  level = if flight is :up { @cursor.deck + 1 } else { @cursor.deck }
  if @answer_with([:insert_deck(level, given)]) { @cursor.deck = level }
}

pub fn App.remove_deck(edit self) {
  name = @draft.plan.decks[@cursor.deck].name
  if @revise([:remove_deck(@cursor.deck)]) {
    @go_near(@cursor)
    @notice = "Removed {name}. u brings it back."
  }
}

pub fn App.move(edit self, side: Side) {
  if @is_drawing and not @revise([:draw_corridor(@cursor, side)]) { return }
  @cursor.point = @cursor.point.next(side) else return

  // A sign here would most likely be for someone who came the same way.
  @side = side.opposite()
}

pub fn App.change_deck(edit self, flight: Flight) {
  level = @cursor.deck + flight.decks_up
  if 0 <= level < @draft.plan.decks.size {
    @cursor.deck = level
  } else {
    @notice = if flight is :up { "This is the top deck." } else { "This is the bottom deck." }
  }
}

// The side that the chosen sign faces, if there are any signs at the cursor.
pub fn App.chosen_sign(self) -> Side? {
  facings = @square().signs.sides()
  if facings.has(@side) { @side } else { facings.first() }
}

pub fn App.choose_next_sign(edit self) {
  facings = @square().signs.sides()
  chosen = facings.find(@chosen_sign() else return) else panic("the chosen sign is here")
  @side = facings[(chosen + 1) % facings.size]
}

// The chosen sign's side and size. If there's no sign, the notice says so.
fn App.sign_to_change(edit self) -> (Side, LineCount)? {
  facing = @chosen_sign() else {
    @notice = "There's no sign here. s hangs one."
    return none
  }

  (facing, @square().signs.get(facing) else panic("the chosen sign is here"))
}

pub fn App.resize_sign(edit self, line_count: LineCount) {
  (facing, _) = @sign_to_change() else return
  if @revise([:set_sign(@cursor, facing, line_count)]) { @line_count = line_count }
}

// Turns it clockwise, to the next side that has no sign.
pub fn App.rotate_sign(edit self) {
  (facing, line_count) = @sign_to_change() else return
  clockwise = [facing.turned(:right), facing.opposite(), facing.turned(:left)]
  free = clockwise.first_where(side => @square().signs.get(side) is none) else {
    @notice = "There's a sign facing each way already."
    return
  }

  if @revise([:set_sign(@cursor, facing, none), :set_sign(@cursor, free, line_count)]) {
    @side = free
  }
}

pub fn App.take_sign_down(edit self) {
  (facing, _) = @sign_to_change() else return
  _ = @revise([:set_sign(@cursor, facing, none)])
}

// Goes to the worst gap, or to the next one if the cursor is at one already.
pub fn App.go_to_next_gap(edit self) {
  gaps = @draft.survey.gaps
  if gaps.is_empty() {
    @notice = "Nobody is left guessing."
    return
  }

  current = gaps.find_where(gap => gap.spot == @cursor and gap.from == @side)
  index = if current is some(last) { (last + 1) % gaps.size } else { 0 }
  (@cursor, @side) = (gaps[index].spot, gaps[index].from)
  remedy = match @square().signs.get(@side) {
    none => "s and then Enter hangs a sign facing {@side.toward}."
    some(9) => "g on a destination puts it in a group, which takes one line."
    some(_) => "A digit sets how many lines the sign holds. g groups destinations."
  }

  @notice = "Gap {index + 1} of {gaps.size}. {remedy}"
}

pub fn App.list_walks(edit self) {
  if @draft.survey.journeys.is_empty() {
    @notice = "A walk needs a starting point (o), and a destination somewhere else (d)."
  } else {
    @mode = :listing_walks
  }
}

pub fn App.begin_tour(edit self) {
  journey = @draft.survey.journeys[@chosen_walk]
  signs = @draft.survey.signage
  steps = stranger.walk(signs, signs.chart.origins[journey.origin], journey.destination)
  if steps.is_empty() {
    @notice = "No corridors or stairs join those two."
  } else {
    @show_tour(Tour { journey, steps, taken: 0 })
  }
}

// Moves the stranger by one step. It stops at the ends of the walk.
pub fn App.step_tour(edit self, tour: Tour, change: Int) {
  @show_tour(Tour { ..tour, taken: (tour.taken + change).clamp(0, tour.steps.size) })
}

// Moves the stranger on to their next sign, guess or flight of stairs, or else to the end.
pub fn App.skip_tour(edit self, tour: Tour) {
  if tour.taken == tour.steps.size { return }

  later = tour.steps[tour.taken + 1..]
  plain_steps =
    later.find_where(step => step.cue is not :only_way or step.way.stairs_to is not none)
  @step_tour(tour, 1 + (plain_steps else later.size))
}

// The cursor goes with the stranger, so that a sign can be hung for them straight afterward.
fn App.show_tour(edit self, take tour: Tour) {
  stance =
    tour.steps.get(tour.taken)?.stance else chart.stance_after(tour.steps[tour.taken - 1].way)
  @cursor = @draft.survey.signage.chart.walkways.nodes[stance.node].spot
  @side = stance.looking.opposite()
  @mode = :touring(tour)
}
