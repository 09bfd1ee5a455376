// The forecaster's changes, and how each is undone. Undoing goes through the day as any change
// does, so it can't alter the past, break a group's terms or take back firm power.
import ./clock { Step }
import ./day { Day }
import ./group { Group }
import ./purchases { Blocks, Lot, Purchases }
import ./schedule { Call, Refusal, Schedule }

pub type CallDeed = edited_a_call | canceled_calls_to_come | scheduled_an_offer
pub type PurchaseDeed = set_a_lot(Lot) | took_the_advice

// One thing that she did.
pub type Change =
  | to_calls(deed: CallDeed, before: List<Schedule>, after: List<Schedule>)
  | to_purchases(deed: PurchaseDeed, before: Purchases, after: Purchases)

// One thing to tell her about what a change touched, and couldn't be put back as it was.
pub type Leftover =
  // The calls that a group is left with.
  | calls(Schedule)
  // A group's calls that all stay, since going back would break this term.
  | refused(Schedule, Refusal)
  | running(Group, Call)
  | firm(Lot, Blocks)

pub data Undone { change: Change, leftovers: List<Leftover>, is_day_changed: Bool }

// A field of a form, in which every key is an edit.
pub type Field = order(Lot) | release(Group)

// Her stay in a field, while it has made a change. `was_switch_on` is from before that change.
data Visit { field: Field, was_switch_on: Bool }

// The latest is last. If there's a `visit`, that change is still being made.
pub type History { pub readonly changes: List<Change>, visit: Visit? = none }
  claim @visit is none or not @changes.is_empty()

pub fn History.new() -> History { History { changes: [] } }

// Keeps a change, unless it alters nothing, and turns off the desk's switch that would otherwise
// overrule it. Edits in one field add up to one change. If they bring the field back to where it
// began then there's none, and the switch is as it was.
pub fn History.record(
  edit self,
  take change: Change,
  edit is_switch_on: Bool,
  field: Field? = none,
) {
  if not change.alters_something() { return }
  if @visit.take() is some(visit) and visit.field == field {
    change = joined(@changes.pop() else panic("a field's change was lost"), change)
    is_switch_on = visit.was_switch_on
    if not change.alters_something() { return }
  }

  @changes.push(change)
  if field is some(entered) {
    @visit = Visit { field: entered, was_switch_on: is_switch_on }
  }

  is_switch_on = false
}

fn Change.alters_something(self) -> Bool {
  match self {
    :to_calls(_, before, after) => before != after
    :to_purchases(_, before, after) => before != after
  }
}

fn joined(take first: Change, take second: Change) -> Change {
  match (first, second) {
    (:to_calls(deed, before, _), :to_calls(_, _, after)) => :to_calls(deed, before, after)
    (:to_purchases(deed, before, _), :to_purchases(_, _, after)) =>
      :to_purchases(deed, before, after)
    else => panic("one field changed both calls and purchases")
  }
}

pub fn History.leave_field(edit self) { @visit = none }

pub fn History.forget_calls(edit self) {
  @leave_field()
  @changes.retain(change => change is :to_purchases(..))
}

pub fn History.forget_purchases(edit self) {
  @leave_field()
  @changes.retain(change => change is :to_calls(..))
}

// The latest change is used up even if it's too late for all of it, or it would bar the way to
// those before.
pub fn History.undo(edit self, edit today: Day) -> Undone? {
  // It uses up the latest change and no other, and puts back only what that one touched.
  claim (result is none) == (old @changes).is_empty()
  claim if result is some(undone) {
    @changes + [undone.change] == old @changes and undone.change.takes_back(old today, today)
  } else {
    identical(today, old today)
  }

  // A change that's undone at once is undone in full.
  claim if result is some(undone) {
    match undone.change {
      :to_calls(_, before, after) => if (old today).schedules == after
          and schedule.revises(before, after, today.now) {
        today.schedules == before
      }
      :to_purchases(_, before, after) => if (old today).purchases == after
          and before.can_become(after, today.now) {
        every lot: Lot { today.purchases.blocks(lot) == before.blocks(lot) }
      }
    }
  }

  // It never splits a call, or makes up a release.
  claim if result is some(undone) and undone.change is :to_calls(_, before, _) {
    every i, plan in (old today).schedules {
      are_as_scheduled(today.schedules[i].calls, plan, before[i], today.now)
    }
  }

  // However late it is, the time, the trouble, the past and firm power all stay as they are.
  claim today.differs_only_in_choices(old today)
  claim schedule.revises(today.schedules, (old today).schedules, today.now)
  claim (old today).purchases.can_become(today.purchases, today.now)

  @leave_field()
  change = try @changes.pop()
  (schedules, bought) = (copy today.schedules, copy today.purchases)
  leftovers = match change {
    :to_calls(_, before, after) => undo_calls(edit today, before, after)
    :to_purchases(_, before, after) => undo_purchases(edit today, before, after)
  }

  Undone {
    change,
    leftovers,
    is_day_changed: today.schedules != schedules or today.purchases != bought,
  }
}

// Whether `later` has the calls and purchases of `earlier`, but for what this change touched.
spec fn Change.takes_back(self, earlier: Day, later: Day) -> Bool {
  match self {
    :to_calls(_, before, after) => later.purchases == earlier.purchases
      and every i, plan in earlier.schedules {
        stays_or_goes_back(plan, later.schedules[i], before[i], after[i], earlier.now)
      }
    :to_purchases(_, before, after) => later.schedules == earlier.schedules and every lot: Lot {
      later.purchases.blocks(lot) == blocks_left(lot, earlier, before, after)
    }
  }
}

spec fn stays_or_goes_back(
  plan: Schedule,
  later: Schedule,
  before: Schedule,
  after: Schedule,
  now: Step,
) -> Bool {
  later == plan or (before != after and goes_back(plan, later.calls, before, after, now))
}

spec fn goes_back(
  plan: Schedule,
  calls: [Call],
  before: Schedule,
  after: Schedule,
  now: Step,
) -> Bool {
  // A call that has begun gets back the release that the change moved, if neither has passed, and
  // otherwise stays whole. One that's to come can only go if the change made it.
  (every call in plan.calls {
    if call.start >= now {
      calls.has(call) or any made in after.calls {
        not before.calls.has(made) and made.start <= call.start and call.end <= made.end
      }
    } else if any was in before.calls { is_release_to_restore(was, call, after, now) } {
      any was in calls {
        before.calls.has(was) and is_release_to_restore(was, call, after, now)
      }
    } else {
      calls.has(call)
    }
  })
    // Nothing comes back but what the change took off.
    and every call in calls {
      plan.calls.has(call) or any was in before.calls {
        not after.calls.has(was) and was.start <= call.start and call.end == was.end
      }
    }
}

spec fn is_release_to_restore(was: Call, call: Call, after: Schedule, now: Step) -> Bool {
  was.start == call.start and not after.calls.has(was) and now <= min(was.end, call.end)
}

// Whether each call is just as it was scheduled, either now or before the change. One may have lost
// its beginning, but only if the group was called for none of that.
spec fn are_as_scheduled(calls: [Call], plan: Schedule, before: Schedule, now: Step) -> Bool {
  every call in calls {
    plan.calls.has(call) or before.calls.has(call) or any was in before.calls {
      was.start < call.start == now
        and call.end == was.end
        and every step in was.start..now { not plan.is_called(step) }
    }
  }
}

spec fn blocks_left(lot: Lot, today: Day, before: Purchases, after: Purchases) -> Blocks {
  is_kept = not lot.is_open(today.now) or before.blocks(lot) == after.blocks(lot)
  if is_kept { today.purchases.blocks(lot) } else { before.blocks(lot) }
}

fn undo_calls(edit today: Day, before: [Schedule], after: [Schedule]) -> List<Leftover> {
  require before.size == after.size == today.schedules.size
  claim today.differs_only_in_choices(old today) and today.purchases == (old today).purchases
  claim schedule.revises(today.schedules, (old today).schedules, today.now)
  claim every i, plan in (old today).schedules {
    stays_or_goes_back(plan, today.schedules[i], before[i], after[i], today.now)
      and are_as_scheduled(today.schedules[i].calls, plan, before[i], today.now)
  }

  claim if (old today).schedules == after and schedule.revises(before, after, today.now) {
    today.schedules == before
  }

  var leftovers = List<Leftover>()
  for i, plan in copy today.schedules {
    invariant every j, was in (old today).schedules {
      if j < i {
        stays_or_goes_back(was, today.schedules[j], before[j], after[j], today.now)
          and are_as_scheduled(today.schedules[j].calls, was, before[j], today.now)
      } else {
        today.schedules[j] == was
      }
    }

    invariant if (old today).schedules == after and schedule.revises(before, after, today.now) {
      every j in 0..i { today.schedules[j] == before[j] }
    }

    if before[i] == after[i] { continue }
    var breach: Refusal? = none
    today.revise(plan.group, calls_undoing(plan, before[i], after[i], today.now)) catch why {
      breach = why
    }

    leftovers.append(leftovers_of(today.schedules[i], before[i], breach, today.now))
  }

  leftovers
}

// How a group's calls still differ from those before the change. If it's left with nothing but a
// running call, naming that says it all.
fn leftovers_of(left: Schedule, before: Schedule, breach: Refusal?, now: Step) -> List<Leftover> {
  if left == before { return [] }
  running = left.calls.filter(call => call.stage(now) == :running and not before.calls.has(call))
  var leftovers = running.map(call => Leftover.running(left.group, call))
  if breach is some(why) {
    leftovers.push(:refused(left, why))
  } else if running.is_empty() or left.calls.size > 1 {
    leftovers.push(:calls(left))
  }

  leftovers
}

// Only the calls that the change touched go back, so whatever is left of a later change stays.
fn calls_undoing(plan: Schedule, before: Schedule, after: Schedule, now: Step) -> List<Call> {
  claim goes_back(plan, result, before, after, now)
  claim are_as_scheduled(result, plan, before, now)
  claim if plan == after and after.has_same_past(before.calls, now) { result == before.calls }

  kept = plan.calls.filter_map(call => what_stays(call, before, after, now))
  var calls = before.calls.filter_map(was => what_returns(was, kept, after, now))
  calls.extend(kept)
  prove goes_back(plan, calls, before, after, now)
  prove are_as_scheduled(calls, plan, before, now)

  // Undone at once, each call that has begun has a twin from before, and nothing overlaps the rest.
  prove if plan == after and after.has_same_past(before.calls, now) {
    every call: Call { calls.has(call) == before.calls.has(call) }
  } by {
    schedule.same_past_has_same_calls(after, before, now)
    schedule.same_past_has_same_calls(before, after, now)
    schedule.never_overlap(before)
    schedule.never_overlap(after)
    prove every call in kept { before.calls.has(call) }
    prove every call in before.calls {
      kept.has(call) or (call.start >= now and not after.calls.has(call))
    }

    prove every call in calls { before.calls.has(call) }
    prove every call in before.calls { calls.has(call) }
  }

  in_order(calls, before.calls)
}

// What becomes of a call that the group has now.
fn what_stays(call: Call, before: Schedule, after: Schedule, now: Step) -> Call? {
  if call.stage(now) == :to_come {
    // One that an earlier press brought back late is only part of the one that was made.
    is_made = after.calls.any(made => made.contains(call) and not before.calls.has(made))
    return if is_made { none } else { call }
  }

  was = before.calls.first_where(it => it.start == call.start and not after.calls.has(it))
    else return call
  if was.stage(now).can_move_release and call.stage(now).can_move_release { was } else { call }
}

// What comes back of one that it had before. One that overlaps a call that's kept doesn't, since it
// would be a second piece of that call.
fn what_returns(was: Call, kept: [Call], after: Schedule, now: Step) -> Call? {
  if after.calls.has(was) or kept.any(it => it.overlaps(was)) { return none }
  match was.stage(now) {
    :to_come => was
    :running => Call { ..was, start: now }
    :release_due | :over => none
  }
}

// Calls that come back whole keep their order, which a Schedule leaves open.
fn in_order(calls: [Call], before: [Call]) -> List<Call> {
  claim every call: Call { result.has(call) == calls.has(call) }
  claim if (every call: Call { calls.has(call) == before.has(call) }) { result == before }

  is_whole = calls.all(call => before.has(call)) and before.all(call => calls.has(call))
  if is_whole { before } else { calls.sorted_by(call => call.start) }
}

fn undo_purchases(edit today: Day, before: Purchases, after: Purchases) -> List<Leftover> {
  claim today.differs_only_in_purchases(old today)
  claim every lot: Lot {
    today.purchases.blocks(lot) == blocks_left(lot, old today, before, after)
  }

  var leftovers = List<Leftover>()
  lots = purchases.all_lots()
  for done, lot in lots {
    invariant every other: Lot {
      today.purchases.blocks(other)
        == if lots[..done].has(other) {
          blocks_left(other, old today, before, after)
        } else {
          (old today).purchases.blocks(other)
        }
    }

    (was, blocks) = (before.blocks(lot), today.purchases.blocks(lot))
    if was == after.blocks(lot) or was == blocks { continue }
    if lot.is_open(today.now) {
      // All else that flows with an open lot was already firm, so the line has the room that it
      // had.
      today.buy(today.purchases.having(lot, was)) catch _ { panic("an open lot couldn't go back") }
    } else {
      leftovers.push(:firm(lot, blocks))
    }
  }

  leftovers
}
