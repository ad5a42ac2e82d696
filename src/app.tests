import ./sketch { Place, Three, at, drawn_spots }

// What's done to one of three squares in a row. A blank name removes the destination.
type Touch = name(Three, Place?) | erase(Three) | cycle(Three)

fn App.touch(edit self, touch: Touch) {
  :name(x, _) | :erase(x) | :cycle(x) = touch
  @cursor = at(i32(x), 0)
  match touch {
    :name(_, place) => {
      @typed_name = place?.name else ""
      @accept_name(:destination)
    }
    :erase(_) => @erase()
    :cycle(_) => @cycle_importance()
  }
}

fn names_on(plan: Ship) -> Set<Text> {
  Set.of(
    drawn_spots(plan).filter_map(spot => plan.square(spot).destination.map(name => Text(name)))
  )
}

test "importance stays with its name, and passes to another only at a rename" (
  touches: List<Touch>,
) {
  var state = App.new(Ship.new())
  for touch in [:name(0, :bar), :cycle(0), :cycle(0), :name(1, :gym), :cycle(1)] + touches {
    earlier = state.draft.plan.value
    state.touch(touch)
    later = state.draft.plan.value
    gone = names_on(earlier).difference(names_on(later)).keys()
    come = names_on(later).difference(names_on(earlier))
    for place in Place.all {
      name = place.name
      if touch is :cycle(_) and state.square().destination == Name(name) { continue }

      var expected = earlier.importance_of(name)
      if expected is :normal and come.has(name) and gone is [former] {
        expected = earlier.importance_of(former)
      }

      expect later.importance_of(name) == expected
    }
  }
}

// Groups are named from the same few places as destinations, so that the names often clash.
type Regrouping = touch(Touch) | group(Three, Place?)

// What a row of three squares should hold, by the words of NOTES.md.
data Row { doors: List<Place?>, groups: Map<Place, Place> = Map() }

fn Row.after(self, step: Regrouping) -> Row {
  var next = copy self
  match step {
    :touch(:name(x, place)) => {
      next.doors[x] = place
      if place is some(given)
          and not @doors.has(place)
          and not @groups.has(given)
          and @doors[x] is some(former)
          and not next.doors.has(former)
          and @groups.get(former) is some(group) {
        next.groups[given] = group
      }
    }
    :touch(:erase(x)) => next.doors[x] = none
    :touch(:cycle(_)) => {}
    :group(x, group) => if @doors[x] is some(place) {
      if group is some(given) { next.groups[place] = given } else { next.groups.swap_remove(place) }
    }
  }

  clashes = next.groups.any((place, group) => next.doors.has(place) and next.doors.has(group))
  if clashes { self } else { next }
}

test "a group stays with its name, passes on at a rename, and never shares a name" (
  steps: List<Regrouping>,
) {
  var state = App.new(Ship.new()), row = Row { doors: [none, none, none] }
  for step in [:touch(:name(0, :bar)), :touch(:name(1, :gym)), :group(0, :theatre)] + steps {
    match step {
      :touch(touch) => state.touch(touch)
      :group(x, group) => {
        (state.cursor, state.typed_name) = (at(i32(x), 0), group?.name else "")
        state.accept_name(:group)
      }
    }

    row = row.after(step)
    for x, place in row.doors {
      expect state.draft.plan.square(at(i32(x), 0)).destination == place.map(it => Name(it.name))
    }

    for place in Place.all {
      expect state.draft.plan.group_of(place.name) == row.groups.get(place).map(it => Name(it.name))
    }
  }
}
