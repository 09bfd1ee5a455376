// The forecaster's changes, and how each is undone. Undoing goes through the day as any change
// does, so it can't alter the past, break a group's terms or take back firm power.
import ./clock { Step, steps_per_day }
import ./day { Day }
import ./purchases { Blocks, Lot, Purchases }
import ./schedule { Call, Refusal, Schedule }

pub type CallDeed = edited_a_call | canceled_calls_to_come | scheduled_an_offer
pub type PurchaseDeed = set_a_lot(Lot) | took_the_advice

// One thing that she did.
pub type Entry =
  | to_calls(deed: CallDeed, before: List<Schedule>, after: List<Schedule>)
  | to_purchases(deed: PurchaseDeed, before: Purchases, after: Purchases)

// What a change touched, and couldn't be put back as it was. `breach` is the term that kept a group
// from having even the rest of its day back.
pub type Leftover = calls(Schedule, breach: Refusal?) | firm(Lot, Blocks)

pub data Undone { entry: Entry, leftovers: List<Leftover>, is_day_changed: Bool }

// The latest is last.
pub type History { pub readonly entries: List<Entry> }

pub fn History.new() -> History { History { entries: [] } }

pub fn History.record(edit self, take entry: Entry) {
  alters_something = match entry {
    :to_calls(_, before, after) => before != after
    :to_purchases(_, before, after) => before != after
  }

  if alters_something { @entries.push(entry) }
}

pub fn History.forget_calls(edit self) { @entries.retain(entry => entry is :to_purchases(..)) }

pub fn History.forget_purchases(edit self) { @entries.retain(entry => entry is :to_calls(..)) }

// The latest change is used up even if it's too late for all of it, or it would bar the way to
// those before.
pub fn History.undo(edit self, edit today: Day) -> Undone? {
  entry = try @entries.pop()
  (schedules, bought) = (copy today.schedules, copy today.purchases)
  leftovers = match entry {
    :to_calls(_, before, after) => undo_calls(edit today, before, after)
    :to_purchases(_, before, after) => undo_purchases(edit today, before, after)
  }

  Undone {
    entry,
    leftovers,
    is_day_changed: today.schedules != schedules or today.purchases != bought,
  }
}

fn undo_calls(edit today: Day, before: [Schedule], after: [Schedule]) -> List<Leftover> {
  var leftovers = List<Leftover>()
  for i, was in before {
    if was == after[i] { continue }
    var breach: Refusal? = none
    calls = calls_undoing(today.schedule_of(was.group), was, after[i], today.now)
    today.revise(was.group, calls) catch why { breach = why }
    left = today.schedule_of(was.group)
    if left != was { leftovers.push(:calls(left, breach)) }
  }

  leftovers
}

// Only the steps that the change touched go back, so whatever is left of a later change stays.
fn calls_undoing(plan: Schedule, before: Schedule, after: Schedule, now: Step) -> List<Call> {
  calls_covering(List.filled_by(steps_per_day, step => {
    goes_back = step >= now and before.is_called(step) != after.is_called(step)
    if goes_back { before.is_called(step) } else { plan.is_called(step) }
  }))
}

// A call for each run of steps.
fn calls_covering(is_called: [Bool]) -> List<Call> {
  var calls = List<Call>(), start = 0
  for step in 0..=steps_per_day {
    if step < steps_per_day and is_called[step] { continue }
    if start < step { calls.push(Call { start, end: step }) }
    start = step + 1
  }

  calls
}

fn undo_purchases(edit today: Day, before: Purchases, after: Purchases) -> List<Leftover> {
  var leftovers = List<Leftover>()
  for lot in purchases.all_lots() {
    (was, blocks) = (before.blocks(lot), today.purchases.blocks(lot))
    if was == after.blocks(lot) or was == blocks { continue }
    if lot.is_open(today.now) {
      // All else that flows with an open lot was already firm, so the line has the room that it
      // had.
      today.buy(today.purchases.having(lot, was)) catch _ { panic("an open lot couldn't go back") }
    } else {
      leftovers.push(:firm(lot, blocks))
    }
  }

  leftovers
}
