import ./stranger
import ./survey { Survey }

test "the ferry shows every way that guidance can run out, and all of it can be reached" {
  found = Survey.new(ferry())
  expect stranger.Lapse.all.all(lapse => found.gaps.any(gap => gap.lapse == lapse))
  expect found.journeys.any(journey => journey.outcome is :guided)
  expect found.journeys.all(journey => journey.outcome is not :no_route)
}

test "a big enough sign at each mark guides everyone" {
  var plan = ferry()
  while Survey.new(plan).gaps.first() is some(gap) { plan.apply(:set_sign(gap.spot, gap.from, 9)) }
  expect Survey.new(plan).summary() == "19 of 19 walks guided all the way"
}
