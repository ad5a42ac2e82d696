// The editor's state, and what its commands do. This module doesn't draw anything.
import ./compass { Side }
import ./deck { Point, Square }
import ./deck_map { Viewport }
import ./draft { Draft }
import ./ship { Change, Flight, Ship, Spot }

// What the keys are for at the moment.
pub type Mode =
  | editing
  // Moving draws a corridor.
  | drawing
  | asking_side(Fitting)

// What's waiting to be told which side of the square it's for.
pub type Fitting = stairs(Flight) | wall

pub type App {
  pub readonly draft: Draft,
  pub readonly cursor: Spot,
  // The side of the cursor's square that's of interest, such as the one that a chosen sign faces.
  pub readonly side: Side = :aft,
  pub mode: Mode = :editing,
  pub viewport: Viewport = Viewport {},
  // This is shown until the next key.
  pub notice: Text = "",
}

pub fn App.new(take plan: Ship) -> App {
  first_point = plan.decks[0].squares.keys().min_by(point => (point.x, point.y))
  cursor = Spot { deck: 0, point: first_point else Point { x: 1, y: 4 } }
  App { draft: Draft.new(plan), cursor }
}

pub fn App.square(self) -> Square { @draft.plan.square(@cursor) }

// Returns false, with the reason in the notice, if the changes are refused.
fn App.revise(edit self, take changes: List<Change>) -> Bool {
  @draft.revise(changes, @cursor) catch e {
    @notice = match e {
      ship.Refusal(refusal) => refusal.message
      deck.Blocked(blocked) => blocked.message
    }

    return false
  }

  true
}

pub fn App.undo(edit self) {
  if @draft.undo() is some(spot) { @go_near(spot) } else { @notice = "There's nothing to undo." }
}

pub fn App.redo(edit self) {
  if @draft.redo() is some(spot) { @go_near(spot) } else { @notice = "There's nothing to redo." }
}

// If the spot's deck was the top one and has been removed, this goes to the new top one.
fn App.go_near(edit self, spot: Spot) {
  @cursor = Spot { ..spot, deck: min(spot.deck, @draft.plan.decks.size - 1) }
}

pub fn App.erase(edit self) { _ = @revise([:clear(@cursor)]) }

pub fn App.ask_side(edit self, fitting: Fitting) {
  if fitting is :stairs(flight) {
    if not 0 <= @cursor.deck + flight.decks_up < @draft.plan.decks.size {
      @notice = "There's no deck to go {flight.name} to."
      return
    }

    // Enter then carries on the stairwell that's here.
    exits = @square().exits
    @side = exits.sides().first_where(side => exits.get(side) == :stairs)
      else Side.all.first_where(side => exits.get(side) is none)
      else @side
  }

  @mode = :asking_side(fitting)
}

pub fn App.fit(edit self, fitting: Fitting, side: Side) {
  (@mode, @side) = (:editing, side)
  match fitting {
    :stairs(flight) => if @revise([:draw_stairs(@cursor, side, flight)]) { @change_deck(flight) }
    :wall => _ = @revise([:wall_off(@cursor, side)])
  }
}

pub fn App.move(edit self, side: Side) {
  if @mode is :drawing and not @revise([:draw_corridor(@cursor, side)]) { return }
  @cursor.point = @cursor.point.next(side) else return

  // A sign here would most likely be for someone who came the same way.
  @side = side.opposite()
}

pub fn App.change_deck(edit self, flight: Flight) {
  level = @cursor.deck + flight.decks_up
  if 0 <= level < @draft.plan.decks.size {
    @cursor.deck = level
  } else {
    @notice = if flight is :up { "This is the top deck." } else { "This is the bottom deck." }
  }
}

// The side that the chosen sign faces, if there are any signs at the cursor.
pub fn App.chosen_sign(self) -> Side? {
  facings = @square().signs.sides()
  if facings.has(@side) { @side } else { facings.first() }
}

pub fn App.choose_next_sign(edit self) {
  facings = @square().signs.sides()
  chosen = facings.find(@chosen_sign() else return) else panic("the chosen sign is here")
  @side = facings[(chosen + 1) % facings.size]
}

// Goes to the worst gap, or to the next one if the cursor is at one already.
pub fn App.go_to_next_gap(edit self) {
  gaps = @draft.survey.gaps
  if gaps.is_empty() {
    @notice = "Nobody is left guessing."
    return
  }

  current = gaps.find_where(gap => gap.spot == @cursor and gap.from == @side)
  index = if current is some(last) { (last + 1) % gaps.size } else { 0 }
  (@cursor, @side) = (gaps[index].spot, gaps[index].from)
  @notice = "Gap {index + 1} of {gaps.size}. They need a sign facing {@side.toward}."
}
