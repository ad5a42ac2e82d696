// The plan that's being worked on, with its survey and the changes that can be undone.
import ./ship { Change, Ship, Spot }
import ./survey { Survey }

// The changes that one key made, and where the cursor was before it.
data Revision { changes: List<Change>, cursor: Spot }

// The screen copies its state for every key, so all that can be large is Frozen. Undo replays the
// revisions from the start, which takes less memory than a plan for each and less time than a
// survey.
pub type Draft {
  pub readonly plan: Frozen<Ship>,
  pub readonly survey: Frozen<Survey>,
  // This goes up whenever the plan changes.
  pub readonly version: Size = 0,
  original: Frozen<Ship>,
  done: List<Frozen<Revision>> = [],
  undone: List<Frozen<Revision>> = [],
}
  // The signs and gaps are never those of an earlier plan.
  claim identical(@survey.value, Survey.new(@plan.value))
  // A plan is saved when its version is new, so no change may go uncounted.
  claim every method {
    @version > old @version
      or (@version == old @version and identical(@plan.value, old @plan.value))
  }

pub fn Draft.new(take plan: Ship) -> Draft {
  original = Frozen.of(plan)
  Draft { plan: original, survey: Frozen.of(Survey.new(original.value)), original }
}

// Makes all of the changes, or fails as `Ship.apply` does and makes none.
pub fn Draft.revise(edit self, take changes: List<Change>, cursor: Spot) {
  claim if fails { identical(self, old self) }

  var revised = @plan.value
  for change in changes { revised.apply(change) }
  if revised == @plan.value { return }

  @done.push(Frozen.of(Revision { changes, cursor }))
  @undone.clear()
  @adopt(revised)
}

// Returns where the cursor was when the revision was made, or none if there's nothing to undo.
pub fn Draft.undo(edit self) -> Spot? {
  revision = try @done.pop()
  @undone.push(revision)
  @replay()
  revision.cursor
}

// Like `undo`, but the spot may be on a deck that the revision removes.
pub fn Draft.redo(edit self) -> Spot? {
  revision = try @undone.pop()
  @done.push(revision)
  @replay()
  revision.cursor
}

fn Draft.replay(edit self) {
  var replayed = @original.value
  for revision in @done {
    for change in revision.changes {
      replayed.apply(change) catch _ { panic("a change that was made can be made again") }
    }
  }

  @adopt(replayed)
}

fn Draft.adopt(edit self, take plan: Ship) {
  @survey = Frozen.of(Survey.new(plan))
  @plan = Frozen.of(plan)
  @version += 1
}
