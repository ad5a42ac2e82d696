// The editor's state, and what its commands do. This module doesn't draw anything.
import ./compass { Side }
import ./deck { Point, Square }
import ./deck_map { Viewport }
import ./draft { Draft }
import ./ship { Ship, Spot }

pub type App {
  pub readonly draft: Draft,
  pub readonly cursor: Spot,
  // The side of the cursor's square that's of interest, such as the one that a chosen sign faces.
  pub readonly side: Side = :aft,
  pub viewport: Viewport = Viewport {},
  // This is shown until the next key.
  pub notice: Text = "",
}

pub fn App.new(take plan: Ship) -> App {
  first_point = plan.decks[0].squares.keys().min_by(point => (point.x, point.y))
  cursor = Spot { deck: 0, point: first_point else Point { x: 1, y: 4 } }
  App { draft: Draft.new(plan), cursor }
}

pub fn App.square(self) -> Square { @draft.plan.square(@cursor) }

pub fn App.move(edit self, side: Side) {
  @cursor.point = @cursor.point.next(side) else return

  // A sign here would most likely be for someone who came the same way.
  @side = side.opposite()
}

pub fn App.change_deck(edit self, flight: ship.Flight) {
  level = @cursor.deck + flight.decks_up
  if 0 <= level < @draft.plan.decks.size {
    @cursor.deck = level
  } else {
    @notice = if flight is :up { "This is the top deck." } else { "This is the bottom deck." }
  }
}

// The side that the chosen sign faces, if there are any signs at the cursor.
pub fn App.chosen_sign(self) -> Side? {
  facings = @square().signs.sides()
  if facings.has(@side) { @side } else { facings.first() }
}

pub fn App.choose_next_sign(edit self) {
  facings = @square().signs.sides()
  chosen = facings.find(@chosen_sign() else return) else panic("the chosen sign is here")
  @side = facings[(chosen + 1) % facings.size]
}

// Goes to the worst gap, or to the next one if the cursor is at one already.
pub fn App.go_to_next_gap(edit self) {
  gaps = @draft.survey.gaps
  if gaps.is_empty() {
    @notice = "Nobody is left guessing."
    return
  }

  current = gaps.find_where(gap => gap.spot == @cursor and gap.from == @side)
  index = if current is some(last) { (last + 1) % gaps.size } else { 0 }
  (@cursor, @side) = (gaps[index].spot, gaps[index].from)
  @notice = "Gap {index + 1} of {gaps.size}. They need a sign facing {@side.toward}."
}
