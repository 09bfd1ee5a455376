// Putting back the calls that a change touched, as far as it isn't too late.
part of history

fn undo_calls(edit today: Day, before: [Schedule], after: [Schedule]) -> List<Leftover> {
  require before.size == after.size == today.schedules.size
  claim today.differs_only_in_choices(old today) and today.purchases == (old today).purchases
  claim schedule.revises(today.schedules, (old today).schedules, today.now)
  claim every i, plan in (old today).schedules {
    stays_or_goes_back(plan, today.schedules[i], before[i], after[i], today.now)
      and are_as_scheduled(today.schedules[i].calls, plan, before[i], today.now)
  }

  claim if (old today).schedules == after and schedule.revises(before, after, today.now) {
    today.schedules == before
  }

  var leftovers = List<Leftover>()
  for i, plan in copy today.schedules {
    invariant every j, was in (old today).schedules {
      if j < i {
        stays_or_goes_back(was, today.schedules[j], before[j], after[j], today.now)
          and are_as_scheduled(today.schedules[j].calls, was, before[j], today.now)
      } else {
        today.schedules[j] == was
      }
    }

    invariant if (old today).schedules == after and schedule.revises(before, after, today.now) {
      every j in 0..i { today.schedules[j] == before[j] }
    }

    if before[i] == after[i] { continue }
    var breach: Refusal? = none
    today.revise(plan.group, calls_undoing(plan, before[i], after[i], today.now)) catch why {
      breach = why
    }

    leftovers.append(leftovers_of(today.schedules[i], before[i], breach, today.now))
  }

  leftovers
}

// How a group's calls still differ from those before the change. If it's left with nothing but a
// running call, naming that says it all.
fn leftovers_of(left: Schedule, before: Schedule, breach: Refusal?, now: Step) -> List<Leftover> {
  if left == before { return [] }
  running = left.calls.filter(call => call.stage(now) == :running and not before.calls.has(call))
  var leftovers = running.map(call => Leftover.running(left.group, call))
  if breach is some(why) {
    leftovers.push(:refused(left, why))
  } else if running.is_empty() or left.calls.size > 1 {
    leftovers.push(:calls(left))
  }

  leftovers
}

// Only the calls that the change touched go back, so whatever is left of a later change stays.
fn calls_undoing(plan: Schedule, before: Schedule, after: Schedule, now: Step) -> List<Call> {
  claim goes_back(plan, result, before, after, now)
  claim are_as_scheduled(result, plan, before, now)
  claim if plan == after and after.has_same_past(before.calls, now) { result == before.calls }

  kept = plan.calls.filter_map(call => what_stays(call, before, after, now))
  var calls = before.calls.filter_map(was => what_returns(was, kept, after, now))
  calls.extend(kept)
  proof kept_and_returned_undo(plan, before, after, now, kept, calls)
  in_order(calls, before.calls)
}

// What becomes of a call that the group has now.
fn what_stays(call: Call, before: Schedule, after: Schedule, now: Step) -> Call? {
  if call.stage(now) == :to_come {
    // One that an earlier press brought back late is only part of the one that was made.
    is_made = after.calls.any(made => made.contains(call) and not before.calls.has(made))
    return if is_made { none } else { call }
  }

  was = before.calls.first_where(it => it.start == call.start and not after.calls.has(it))
    else return call
  if was.stage(now).can_move_release and call.stage(now).can_move_release { was } else { call }
}

// What comes back of one that it had before. One that overlaps a call that's kept doesn't, since it
// would be a second piece of that call.
fn what_returns(was: Call, kept: [Call], after: Schedule, now: Step) -> Call? {
  if after.calls.has(was) or kept.any(it => it.overlaps(was)) { return none }
  match was.stage(now) {
    :to_come => was
    :running => Call { ..was, start: now }
    :release_due | :over => none
  }
}

// Calls that come back whole keep their order, which a Schedule leaves open.
fn in_order(calls: [Call], before: [Call]) -> List<Call> {
  claim every call: Call { result.has(call) == calls.has(call) }
  claim if (every call: Call { calls.has(call) == before.has(call) }) { result == before }

  is_whole = calls.all(call => before.has(call)) and before.all(call => calls.has(call))
  if is_whole { before } else { calls.sorted_by(call => call.start) }
}

// The proof of `calls_undoing`, before its calls are put in order.
proof fn kept_and_returned_undo(
  plan: Schedule,
  before: Schedule,
  after: Schedule,
  now: Step,
  kept: [Call],
  calls: [Call],
) {
  require kept == plan.calls.filter_map(call => what_stays(call, before, after, now))
  require calls == before.calls.filter_map(was => what_returns(was, kept, after, now)) + kept
  claim goes_back(plan, calls, before, after, now)
  claim are_as_scheduled(calls, plan, before, now)

  // Undone at once, each call that has begun has a twin from before, and nothing overlaps the rest.
  claim if plan == after and after.has_same_past(before.calls, now) {
    every call: Call { calls.has(call) == before.calls.has(call) }
  } by {
    schedule.same_past_has_same_calls(after, before, now)
    schedule.same_past_has_same_calls(before, after, now)
    schedule.never_overlap(before)
    schedule.never_overlap(after)
    prove every call in kept { before.calls.has(call) }
    prove every call in before.calls {
      kept.has(call) or (call.start >= now and not after.calls.has(call))
    }

    prove every call in calls { before.calls.has(call) }
    prove every call in before.calls { calls.has(call) }
  }
}
