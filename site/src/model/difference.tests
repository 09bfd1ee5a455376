import ./helpers { hours }

fn yucca(calls: [Call]) -> Schedule {
  var plan = Schedule(:yucca)
  plan.revise(calls, 0)
  plan
}

fn differences(before: [Call], after: [Call]) -> List<CallDifference> {
  between(yucca(before), yucca(after))
}

test "a group's only call is moved, however far it goes" {
  expect differences([hours(14, 15)], [hours(19, 21)]) == [:moved(hours(14, 15), hours(19, 21))]
}

test "of two calls, the one that stays isn't listed" {
  expect differences([hours(14, 15), hours(18, 19)], [hours(18, 19)]) == [:canceled(hours(14, 15))]
  expect differences([hours(18, 19)], [hours(14, 15), hours(18, 19)]) == [:new(hours(14, 15))]
}

test "when two calls become one, or one becomes two, it's the closer that moves" {
  (early, late, longer) = (hours(14, 15), hours(18, 19), hours(18, 20))
  expect differences([early, late], [longer]) == [:moved(late, longer), :canceled(early)]
  expect differences([longer], [early, late]) == [:moved(longer, late), :new(early)]
}

// A call that has begun keeps its start, so it's never said to be canceled or swapped for another.
test "a call that keeps its start is paired with itself" {
  expect differences([hours(14, 15), hours(17, 18)], [hours(14, 16), hours(20, 21)])
    == [:moved(hours(14, 15), hours(14, 16)), :moved(hours(17, 18), hours(20, 21))]
  expect differences([hours(14, 15), hours(17, 18)], [hours(17, 19), hours(20, 21)])
    == [:moved(hours(17, 18), hours(17, 19)), :moved(hours(14, 15), hours(20, 21))]
}
