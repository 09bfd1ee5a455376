import ./clock { at }
import ./helpers { hours }

// Bluebonnet may be called twice between 1 and 8 PM, for three hours in all.
test "calls that use the terms to the full are accepted" {
  var schedule = Schedule(:bluebonnet)
  schedule.revise([hours(13, 14), hours(18, 20)], 0)
  expect schedule.steps_called() == 18
  expect [at(13) - 1, at(13), at(14) - 1, at(14)].map(step => schedule.is_called(step))
    == [false, true, true, false]
}

test "each of the terms is kept to the step" {
  var schedule = Schedule(:bluebonnet)
  expect schedule.revise([Call { start: at(13) - 1, end: at(14) }], 0) fails :outside_hours
  expect schedule.revise([Call { start: at(19), end: at(20) + 1 }], 0) fails :outside_hours
  expect schedule.revise([Call { start: at(14), end: at(17) + 1 }], 0) fails :too_long
  expect schedule.revise([hours(13, 15), hours(17, 19)], 0) fails :too_long
  expect schedule.revise([hours(13, 14), hours(15, 16), hours(17, 18)], 0) fails :too_many_calls
  expect schedule.revise([hours(13, 14), Call { start: at(15) - 1, end: at(16) }], 0) fails :no_rest
  expect schedule.revise([hours(15, 16), hours(15, 16)], 0) fails :no_rest
  expect schedule.calls.is_empty()
}

test "a call that has begun can be cut short, but not moved or forgotten" {
  var schedule = Schedule(:pecan)
  schedule.revise([hours(15, 18)], 0)
  expect schedule.revise([], at(16)) fails :changes_the_past
  expect schedule.revise([hours(17, 19)], at(16)) fails :changes_the_past
  schedule.revise([hours(15, 16)], at(16))
  expect schedule.revise([hours(15, 16), hours(18, 19)], at(17)) fails :too_many_calls
  expect schedule.revise([hours(15, 18)], at(17)) fails :changes_the_past
}

test "a call is to come until its start has passed, and over once its release has" {
  times = [at(16), at(16) + 1, at(18) - 1, at(18), at(18) + 1]
  expect times.map(now => hours(16, 18).stage(now))
    == [Stage.to_come, Stage.running, Stage.running, Stage.release_due, Stage.over]
}

test "a swap keeps the other calls, in order" {
  var schedule = Schedule(:bluebonnet)
  schedule.revise([hours(15, 16), hours(18, 19)], 0)
  expect schedule.swapping(hours(18, 19), hours(13, 14)) == [hours(13, 14), hours(15, 16)]
  expect schedule.swapping(hours(15, 16), none) == [hours(18, 19)]
}

// This counts what the homes would live through, and doesn't look at the list of calls.
test "no revisions through the day take a group beyond its terms" (
  group: Group,
  attempts: List<(u8, u8, Bool)>,
) {
  var schedule = Schedule(group), eased = List<Int>()
  for now in 0..clock.steps_per_day {
    if not attempts.is_empty() {
      (wait, length, replaces) = attempts[now % attempts.size]
      start = min(now + Int(wait) % 4, clock.steps_per_day - 1)
      call = Call { start, end: min(start + 1 + Int(length) % 30, clock.steps_per_day) }
      removed = if replaces { schedule.calls.last() } else { none }
      schedule.revise(schedule.swapping(removed, call), now) catch _ {}
    }

    if schedule.is_called(now) { eased.push(now) }
  }

  expect eased.size <= group.terms.max_steps
  expect eased.all(step => group.terms.opens <= step < group.terms.closes)
  expect eased.count(step => not eased.has(step - 1)) <= group.terms.max_calls
}
