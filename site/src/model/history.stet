// The list of the forecaster's changes. Its parts undo them.
import ./clock { Step }
import ./day { Day }
import ./group { Group }
import ./purchases { Blocks, Lot, Purchases }
import ./schedule { Call, Refusal, Schedule }

part history/undo, history/undo_calls, history/undo_purchases, history/specs

pub type CallDeed = edited_a_call | canceled_calls_to_come | scheduled_an_offer
pub type PurchaseDeed = set_a_lot(Lot) | took_the_advice

// One thing that she did.
pub type Change =
  | to_calls(deed: CallDeed, before: List<Schedule>, after: List<Schedule>)
  | to_purchases(deed: PurchaseDeed, before: Purchases, after: Purchases)

// A field of a form, in which every key is an edit.
pub type Field = order(Lot) | release(Group)

// Her stay in a field, while it has made a change. `was_switch_on` is from before that change.
data Visit { field: Field, was_switch_on: Bool }

// The latest is last. If there's a `visit`, that change is still being made.
pub type History { pub readonly changes: List<Change>, visit: Visit? = none }
  claim @visit is none or not @changes.is_empty()

pub fn History.new() -> History { History { changes: [] } }

// Keeps a change, unless it alters nothing, and turns off the desk's switch that would otherwise
// overrule it. Edits in one field add up to one change. If they bring the field back to where it
// began then there's none, and the switch is as it was.
pub fn History.record(
  edit self,
  take change: Change,
  edit is_switch_on: Bool,
  field: Field? = none,
) {
  if not change.alters_something() { return }
  if @visit.take() is some(visit) and visit.field == field {
    change = joined(@changes.pop() else panic("a field's change was lost"), change)
    is_switch_on = visit.was_switch_on
    if not change.alters_something() { return }
  }

  @changes.push(change)
  if field is some(entered) {
    @visit = Visit { field: entered, was_switch_on: is_switch_on }
  }

  is_switch_on = false
}

fn Change.alters_something(self) -> Bool {
  match self {
    :to_calls(_, before, after) => before != after
    :to_purchases(_, before, after) => before != after
  }
}

fn joined(take first: Change, take second: Change) -> Change {
  match (first, second) {
    (:to_calls(deed, before, _), :to_calls(_, _, after)) => :to_calls(deed, before, after)
    (:to_purchases(deed, before, _), :to_purchases(_, _, after)) =>
      :to_purchases(deed, before, after)
    else => panic("one field changed both calls and purchases")
  }
}

pub fn History.leave_field(edit self) { @visit = none }

pub fn History.forget_calls(edit self) {
  @leave_field()
  @changes.retain(change => change is :to_purchases(..))
}

pub fn History.forget_purchases(edit self) {
  @leave_field()
  @changes.retain(change => change is :to_calls(..))
}
