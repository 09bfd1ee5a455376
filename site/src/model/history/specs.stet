// The words that Undo's claims are written in. None of this runs. It's kept apart from the code
// that it checks, however alike they look, so that one slip can't change both.
part of history

// Whether `later` has the calls and purchases of `earlier`, but for what this change touched.
spec fn Change.takes_back(self, earlier: Day, later: Day) -> Bool {
  match self {
    :to_calls(_, before, after) => later.purchases == earlier.purchases
      and every i, plan in earlier.schedules {
        stays_or_goes_back(plan, later.schedules[i], before[i], after[i], earlier.now)
      }
    :to_purchases(_, before, after) => later.schedules == earlier.schedules and every lot: Lot {
      later.purchases.blocks(lot) == blocks_left(lot, earlier, before, after)
    }
  }
}

spec fn stays_or_goes_back(
  plan: Schedule,
  later: Schedule,
  before: Schedule,
  after: Schedule,
  now: Step,
) -> Bool {
  later == plan or (before != after and goes_back(plan, later.calls, before, after, now))
}

spec fn goes_back(
  plan: Schedule,
  calls: [Call],
  before: Schedule,
  after: Schedule,
  now: Step,
) -> Bool {
  // A call that has begun gets back the release that the change moved, if neither has passed, and
  // otherwise stays whole. One that's to come can only go if the change made it.
  (every call in plan.calls {
    if call.start >= now {
      calls.has(call) or any made in after.calls {
        not before.calls.has(made) and made.start <= call.start and call.end <= made.end
      }
    } else if any was in before.calls { is_release_to_restore(was, call, after, now) } {
      any was in calls {
        before.calls.has(was) and is_release_to_restore(was, call, after, now)
      }
    } else {
      calls.has(call)
    }
  })
    // Nothing comes back but what the change took off.
    and every call in calls {
      plan.calls.has(call) or any was in before.calls {
        not after.calls.has(was) and was.start <= call.start and call.end == was.end
      }
    }
}

spec fn is_release_to_restore(was: Call, call: Call, after: Schedule, now: Step) -> Bool {
  was.start == call.start and not after.calls.has(was) and now <= min(was.end, call.end)
}

// Whether each call is just as it was scheduled, either now or before the change. One may have lost
// its beginning, but only if the group was called for none of that.
spec fn are_as_scheduled(calls: [Call], plan: Schedule, before: Schedule, now: Step) -> Bool {
  every call in calls {
    plan.calls.has(call) or before.calls.has(call) or any was in before.calls {
      was.start < call.start == now
        and call.end == was.end
        and every step in was.start..now { not plan.is_called(step) }
    }
  }
}

spec fn blocks_left(lot: Lot, today: Day, before: Purchases, after: Purchases) -> Blocks {
  is_kept = not lot.is_open(today.now) or before.blocks(lot) == after.blocks(lot)
  if is_kept { today.purchases.blocks(lot) } else { before.blocks(lot) }
}
