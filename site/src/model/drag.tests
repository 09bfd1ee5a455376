import ./clock { at }
import ./helpers { hours }

// Bluebonnet may be called twice between 1 and 8 PM, for three hours in all.
fn dragged(calls: [Call], now: Step, from: Int, to: Int) -> (List<Call>, Refusal?) {
  var plan = Schedule(:bluebonnet)
  plan.revise(calls, 0)
  draft = Drag { ..Drag.begin(plan, now, F64(from)), to }.draft(plan, now)
  (draft.plan.calls, draft.stopped_by)
}

test "a call is drawn in either direction, and stops at the agreed hours" {
  expect dragged([], 0, at(14), at(16)) == ([hours(14, 16)], none)
  expect dragged([], 0, at(16), at(14)) == ([hours(14, 16)], none)
  expect dragged([], 0, at(14), at(19)) == ([hours(14, 17)], :too_long)
  expect dragged([], 0, at(19), at(23)) == ([hours(19, 20)], :outside_hours)
  expect dragged([], 0, at(21), at(23)) == ([], :outside_hours)
}

test "a call is moved by its middle, stretched by its ends, and squeezed away" {
  expect dragged([hours(14, 16)], 0, at(15), at(17)) == ([hours(16, 18)], none)
  expect dragged([hours(14, 16)], 0, at(14), at(13)) == ([hours(13, 16)], none)
  expect dragged([hours(14, 16)], 0, at(16), at(15)) == ([hours(14, 15)], none)
  expect dragged([hours(14, 16)], 0, at(16), at(13)) == ([], none)
  expect dragged([hours(14, 16)], 0, at(15), 0) == ([hours(13, 15)], :outside_hours)
}

test "a call that has begun keeps its start, and can't be released before now" {
  expect dragged([hours(14, 16)], at(15), at(15), at(16)) == ([hours(14, 17)], none)
  expect dragged([hours(14, 16)], at(15), at(16), at(13)) == ([hours(14, 15)], :changes_the_past)
}
