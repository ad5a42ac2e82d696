import ./sketch { Place, Three, at, drawn_spots }

// What's done to one of three squares in a row. A blank name removes the destination.
type Touch = name(Three, Place?) | erase(Three) | cycle(Three)

fn App.touch(edit self, touch: Touch) {
  :name(x, _) | :erase(x) | :cycle(x) = touch
  @cursor = at(i32(x), 0)
  match touch {
    :name(_, place) => {
      @typed_name = place?.name else ""
      @accept_name(:destination)
    }
    :erase(_) => @erase()
    :cycle(_) => @cycle_importance()
  }
}

fn names_on(plan: Ship) -> Set<Text> {
  Set.of(
    drawn_spots(plan).filter_map(spot => plan.square(spot).destination.map(name => Text(name)))
  )
}

test "importance stays with its name, and passes to another only at a rename" (
  touches: List<Touch>,
) {
  var state = App.new(Ship.new())
  for touch in [:name(0, :bar), :cycle(0), :cycle(0), :name(1, :gym), :cycle(1)] + touches {
    earlier = state.draft.plan.value
    state.touch(touch)
    later = state.draft.plan.value
    gone = names_on(earlier).difference(names_on(later)).keys()
    come = names_on(later).difference(names_on(earlier))
    for place in Place.all {
      name = place.name
      if touch is :cycle(_) and state.square().destination == Name(name) { continue }

      var expected = earlier.importance_of(name)
      if expected is :normal and come.has(name) and gone is [former] {
        expected = earlier.importance_of(former)
      }

      expect later.importance_of(name) == expected
    }
  }
}
