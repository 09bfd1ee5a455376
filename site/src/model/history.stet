// The forecaster's changes, and how each is undone. Undoing goes through the day as any change
// does, so it can't alter the past, break a group's terms or take back firm power.
import ./clock { Step, steps_per_day }
import ./day { Day }
import ./purchases { Blocks, Lot, Purchases }
import ./schedule { Call, Refusal, Schedule }

pub type CallDeed = edited_a_call | canceled_calls_to_come | scheduled_an_offer
pub type PurchaseDeed = set_a_lot(Lot) | took_the_advice

// One thing that she did.
pub type Entry =
  | to_calls(deed: CallDeed, before: List<Schedule>, after: List<Schedule>)
  | to_purchases(deed: PurchaseDeed, before: Purchases, after: Purchases)

// What a change touched, and couldn't be put back as it was. `breach` is the term that kept a group
// from having even the rest of its day back.
pub type Leftover = calls(Schedule, breach: Refusal?) | firm(Lot, Blocks)

pub data Undone { entry: Entry, leftovers: List<Leftover>, is_day_changed: Bool }

// The latest is last.
pub type History { pub readonly entries: List<Entry> }

pub fn History.new() -> History { History { entries: [] } }

pub fn History.record(edit self, take entry: Entry) {
  alters_something = match entry {
    :to_calls(_, before, after) => before != after
    :to_purchases(_, before, after) => before != after
  }

  if alters_something { @entries.push(entry) }
}

pub fn History.forget_calls(edit self) { @entries.retain(entry => entry is :to_purchases(..)) }

pub fn History.forget_purchases(edit self) { @entries.retain(entry => entry is :to_calls(..)) }

// The latest change is used up even if it's too late for all of it, or it would bar the way to
// those before.
pub fn History.undo(edit self, edit today: Day) -> Undone? {
  // It uses up the latest change and no other, and puts back only what that one touched.
  claim (result is none) == (old @entries).is_empty()
  claim if result is some(undone) {
    @entries + [undone.entry] == old @entries and undone.entry.takes_back(old today, today)
  } else {
    identical(today, old today)
  }

  // A change that's undone at once is undone in full.
  claim if result is some(undone) {
    match undone.entry {
      :to_calls(_, before, after) => if (old today).schedules == after
          and schedule.revises(before, after, today.now) {
        today.schedules == before
      }
      :to_purchases(_, before, after) => if (old today).purchases == after
          and before.can_become(after, today.now) {
        every lot: Lot { today.purchases.blocks(lot) == before.blocks(lot) }
      }
    }
  }

  // It never splits a call, or makes up a release.
  claim if result is some(undone) and undone.entry is :to_calls(_, before, _) {
    every i, plan in (old today).schedules {
      are_as_scheduled(today.schedules[i].calls, plan, before[i], today.now)
    }
  }

  // However late it is, the time, the trouble, the past and firm power all stay as they are.
  claim today.differs_only_in_choices(old today)
  claim schedule.revises(today.schedules, (old today).schedules, today.now)
  claim (old today).purchases.can_become(today.purchases, today.now)

  entry = try @entries.pop()
  (schedules, bought) = (copy today.schedules, copy today.purchases)
  leftovers = match entry {
    :to_calls(_, before, after) => undo_calls(edit today, before, after)
    :to_purchases(_, before, after) => undo_purchases(edit today, before, after)
  }

  Undone {
    entry,
    leftovers,
    is_day_changed: today.schedules != schedules or today.purchases != bought,
  }
}

// Whether `later` has the calls and purchases of `earlier`, but for what this change touched.
spec fn Entry.takes_back(self, earlier: Day, later: Day) -> Bool {
  match self {
    :to_calls(_, before, after) => later.purchases == earlier.purchases
      and every i, plan in earlier.schedules {
        stays_or_goes_back(plan, later.schedules[i], before[i], after[i], earlier.now)
      }
    :to_purchases(_, before, after) => later.schedules == earlier.schedules and every lot: Lot {
      later.purchases.blocks(lot) == blocks_left(lot, earlier, before, after)
    }
  }
}

spec fn stays_or_goes_back(
  plan: Schedule,
  later: Schedule,
  before: Schedule,
  after: Schedule,
  now: Step,
) -> Bool {
  later == plan or (before != after and goes_back(plan, later.calls, before, after, now))
}

spec fn goes_back(
  plan: Schedule,
  calls: [Call],
  before: Schedule,
  after: Schedule,
  now: Step,
) -> Bool {
  every step in 0..steps_per_day {
    is_kept = step < now or before.is_called(step) == after.is_called(step)
    schedule.any_covers(calls, step)
      == if is_kept { plan.is_called(step) } else { before.is_called(step) }
  }
}

// Whether each call is just as it was scheduled, either now or before the change. One may have lost
// its beginning, but only if the group was called for none of that.
spec fn are_as_scheduled(calls: [Call], plan: Schedule, before: Schedule, now: Step) -> Bool {
  every call in calls {
    plan.calls.has(call) or before.calls.has(call) or any was in before.calls {
      was.start < call.start == now
        and call.end == was.end
        and every step in was.start..now { not plan.is_called(step) }
    }
  }
}

spec fn blocks_left(lot: Lot, today: Day, before: Purchases, after: Purchases) -> Blocks {
  is_kept = not lot.is_open(today.now) or before.blocks(lot) == after.blocks(lot)
  if is_kept { today.purchases.blocks(lot) } else { before.blocks(lot) }
}

fn undo_calls(edit today: Day, before: [Schedule], after: [Schedule]) -> List<Leftover> {
  require before.size == after.size == today.schedules.size
  claim today.differs_only_in_choices(old today) and today.purchases == (old today).purchases
  claim schedule.revises(today.schedules, (old today).schedules, today.now)
  claim every i, plan in (old today).schedules {
    stays_or_goes_back(plan, today.schedules[i], before[i], after[i], today.now)
  }

  claim if (old today).schedules == after and schedule.revises(before, after, today.now) {
    today.schedules == before
  }

  var leftovers = List<Leftover>()
  for i, plan in copy today.schedules {
    invariant every j, was in (old today).schedules {
      if j < i {
        stays_or_goes_back(was, today.schedules[j], before[j], after[j], today.now)
      } else {
        today.schedules[j] == was
      }
    }

    invariant if (old today).schedules == after and schedule.revises(before, after, today.now) {
      every j in 0..i { today.schedules[j] == before[j] }
    }

    if before[i] == after[i] { continue }
    var breach: Refusal? = none
    today.revise(plan.group, calls_undoing(plan, before[i], after[i], today.now)) catch why {
      breach = why
    }

    if today.schedules[i] != before[i] { leftovers.push(:calls(today.schedules[i], breach)) }
  }

  leftovers
}

// Only the steps that the change touched go back, so whatever is left of a later change stays.
fn calls_undoing(plan: Schedule, before: Schedule, after: Schedule, now: Step) -> List<Call> {
  claim goes_back(plan, result, before, after, now)
  claim if plan == after and after.has_same_past(before.calls, now) { result == before.calls }

  wanted = List.filled_by(steps_per_day, step => {
    is_undone = step >= now and before.is_called(step) != after.is_called(step)
    if is_undone { before.is_called(step) } else { plan.is_called(step) }
  })

  // Calls that come back whole keep their order, which a Schedule leaves open.
  is_whole = wanted == List.filled_by(steps_per_day, step => before.is_called(step))
  if is_whole { before.calls } else { calls_covering(wanted) }
}

// A call for each run of steps.
fn calls_covering(is_called: [Bool]) -> List<Call> {
  require is_called.size == steps_per_day
  claim every step in 0..steps_per_day { schedule.any_covers(result, step) == is_called[step] }

  var calls = List<Call>(), start = 0
  for step in 0..=steps_per_day {
    invariant 0 <= start <= step and (step <= steps_per_day or start == step)
    invariant every at in 0..steps_per_day {
      schedule.any_covers(calls, at) == (at < start and is_called[at])
        and if start <= at < step { is_called[at] }
    }

    if step < steps_per_day and is_called[step] { continue }
    if start < step { calls.push(Call { start, end: step }) }
    start = step + 1
  }

  calls
}

fn undo_purchases(edit today: Day, before: Purchases, after: Purchases) -> List<Leftover> {
  claim today.differs_only_in_purchases(old today)
  claim every lot: Lot {
    today.purchases.blocks(lot) == blocks_left(lot, old today, before, after)
  }

  var leftovers = List<Leftover>()
  lots = purchases.all_lots()
  for done, lot in lots {
    invariant every other: Lot {
      today.purchases.blocks(other)
        == if lots[..done].has(other) {
          blocks_left(other, old today, before, after)
        } else {
          (old today).purchases.blocks(other)
        }
    }

    (was, blocks) = (before.blocks(lot), today.purchases.blocks(lot))
    if was == after.blocks(lot) or was == blocks { continue }
    if lot.is_open(today.now) {
      // All else that flows with an open lot was already firm, so the line has the room that it
      // had.
      today.buy(today.purchases.having(lot, was)) catch _ { panic("an open lot couldn't go back") }
    } else {
      leftovers.push(:firm(lot, blocks))
    }
  }

  leftovers
}
