import ./sketch { Place, Three, at, drawn_spots }

// What's done to one of three squares in a row. A blank name removes the destination, or takes it
// out of its group. Groups are named from the same few places as destinations, so that the names
// often clash.
type Touch = name(Three, Place?) | group(Three, Place?) | erase(Three) | cycle(Three)

fn App.touch(edit self, touch: Touch) {
  :name(x, _) | :group(x, _) | :erase(x) | :cycle(x) = touch
  @cursor = at(i32(x), 0)
  match touch {
    :name(_, place) => @answer(:destination, place)
    :group(_, place) => @answer(:group, place)
    :erase(_) => @erase()
    :cycle(_) => @cycle_importance()
  }
}

fn App.answer(edit self, subject: Subject, place: Place?) {
  @typed_name = place?.name else ""
  @accept_name(subject)
}

fn names_on(plan: Ship) -> Set<Text> {
  Set.of(
    drawn_spots(plan).filter_map(spot => plan.square(spot).destination.map(name => Text(name)))
  )
}

test "importance stays with its name, and passes to another only at a rename" (
  touches: List<Touch>,
) {
  var state = App.new(Ship.new())
  for touch in [:name(0, :bar), :cycle(0), :cycle(0), :name(1, :gym), :cycle(1)] + touches {
    earlier = state.draft.plan.value
    state.touch(touch)
    later = state.draft.plan.value
    come = names_on(later).difference(names_on(earlier))
    for place in Place.all {
      name = place.name
      if touch is :cycle(_) and state.square().destination == Name(name) { continue }

      var expected = earlier.importance_of(name)
      if come.has(name)
          and earlier.square(state.cursor).destination is some(former)
          and earlier.importance_of(former).weight > expected.weight {
        expected = earlier.importance_of(former)
      }

      expect later.importance_of(name) == expected
    }
  }
}

// What a row of three squares should hold, by the words of README.md and NOTES.md.
data Row { doors: List<Place?>, groups: Map<Place, Place> = Map() }

fn Row.after(self, touch: Touch) -> Row {
  var next = copy self
  match touch {
    :name(x, place) => {
      next.doors[x] = place
      if place is some(given) and not @doors.has(place) and @doors[x] is some(former) {
        _ = next.groups.swap_remove(given)
        if @groups.get(former) is some(group) { next.groups[given] = group }
      }
    }
    :erase(x) => next.doors[x] = none
    :cycle(_) => {}
    :group(x, group) => if @doors[x] is some(place) {
      if group is some(given) { next.groups[place] = given } else { next.groups.swap_remove(place) }
    }
  }

  clashes = next.groups.any((place, group) => next.doors.has(place) and next.doors.has(group))
  if clashes { self } else { next }
}

test "a group stays with its name, passes on at a rename, and never shares a name" (
  touches: List<Touch>,
) {
  var state = App.new(Ship.new()), row = Row { doors: [none, none, none] }
  for touch in [:name(0, :bar), :name(1, :gym), :group(0, :theatre)] + touches {
    state.touch(touch)
    row = row.after(touch)
    for x, place in row.doors {
      expect state.draft.plan.square(at(i32(x), 0)).destination == place.map(it => Name(it.name))
    }

    for place in Place.all {
      expect state.draft.plan.group_of(place.name) == row.groups.get(place).map(it => Name(it.name))
    }
  }
}

test "a new name never makes a door less important or changes its group, and one undo takes it back" (
  touches: List<Touch>,
) {
  var state = App.new(Ship.new())
  for touch in [:name(0, :bar), :cycle(0), :name(1, :bar), :name(2, :gym)] + touches {
    state.touch(touch)
  }

  earlier = state.draft.plan.value
  for x in 0..3 {
    former = earlier.square(at(i32(x), 0)).destination else continue
    for place in Place.all.filter(place => not names_on(earlier).has(place.name)) {
      var renamed = copy state
      renamed.touch(:name(x, place))
      later = renamed.draft.plan.value
      door = renamed.square().destination else panic("it's still a door")
      expect later.importance_of(door).weight >= earlier.importance_of(former).weight
      expect later.group_of(door) == earlier.group_of(former)
      if door == former {
        expect later == earlier and renamed.notice.contains("can't both be called {place.name}")
        continue
      }

      group = later.group_of(door) else "no group"
      expect renamed.notice == "{door} is {later.importance_of(door).name}, in {group}."
      renamed.undo()
      expect renamed.draft.plan.value == earlier
    }
  }
}
