import ./sketch { Doodle, at, crossroads, doodled_ship }

test "the survey follows each revision, and its undoing" {
  var draft = Draft.new(crossroads())
  draft.revise([:set_sign(at(0, 0), :aft, 3)], at(0, 0))
  expect draft.survey.gaps.is_empty()
  expect draft.undo() == at(0, 0) and draft.survey.gaps.size == 1
  expect draft.undo() is none
}

test "a revision that's refused halfway, or that changes nothing, leaves no trace" {
  var draft = Draft.new(crossroads())
  expect draft.revise([:clear(at(0, 0)), :remove_deck(0)], at(0, 0)) fails ship.Refusal.only_deck
  draft.revise([:clear(at(9, 9))], at(9, 9))
  expect draft.plan.value == crossroads() and draft.undo() is none
}

test "a new revision forgets what was undone" {
  var draft = Draft.new(crossroads())
  draft.revise([:clear(at(0, 0))], at(0, 0))
  _ = draft.undo()
  draft.revise([:clear(at(1, 0))], at(1, 0))
  expect draft.redo() is none
}

test "undo goes back through every version, and redo forward again" (doodles: List<Doodle>) {
  var draft = Draft.new(doodled_ship([]))
  var versions: List<Ship> = [draft.plan.value]
  for doodle in doodles {
    draft.revise([doodle.change()], at(0, 0)) catch _ {}
    if versions.last() != draft.plan.value { versions.push(draft.plan.value) }
  }

  for version in reverse versions[..versions.size - 1] {
    expect draft.undo() is not none and draft.plan.value == version
  }

  for version in versions[1..] {
    expect draft.redo() is not none and draft.plan.value == version
  }
}
