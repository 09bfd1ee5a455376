import ./clock { at }
import ./group { Group }
import ./helpers { hours, run_until }

// Records a change that's made in no field, with the desk's switches off.
pub fn record_by_hand(edit history: History, take change: Change) {
  var is_switch_on = false
  history.record(change, edit is_switch_on)
}

fn call(edit today: Day, edit history: History, who: Group, calls: [Call]) {
  before = copy today.schedules
  today.revise(who, calls)
  record_by_hand(edit history, :to_calls(:edited_a_call, before, today.schedules))
}

fn buy(edit today: Day, edit history: History, wanted: Purchases) {
  before = copy today.purchases
  today.buy(wanted)
  record_by_hand(edit history, :to_purchases(:took_the_advice, before, wanted))
}

// The group is given one set of calls and then another at 1 PM, and the second is undone later.
fn undone_at(hour: Int, who: Group, first: [Call], second: [Call]) -> (List<Call>, Refusal?) {
  var today = Day(:scorcher), history = History()
  call(edit today, edit history, who, first)
  call(edit today, edit history, who, second)
  run_until(edit today, hour)
  undone = history.undo(edit today) else panic("nothing was undone")
  left = today.schedule_of(who)
  expect undone.is_day_changed == (left.calls != second)
  expect undone.leftovers.is_empty() == (left.calls == first)
  (left.calls, if undone.leftovers is [.., :refused(_, why)] { why } else { none })
}

test "a change is undone in full until the first time that it touched has passed" {
  expect undone_at(16, :pecan, [], [hours(16, 18)]) == ([], none)
  expect undone_at(16, :pecan, [hours(16, 18)], []) == ([hours(16, 18)], none)
  expect undone_at(18, :pecan, [hours(16, 19)], [hours(16, 18)]) == ([hours(16, 19)], none)
}

test "in a late Undo, the past stays and the rest of the day goes back" {
  expect undone_at(17, :pecan, [hours(16, 18)], []) == ([hours(17, 18)], none)
  expect undone_at(17, :pecan, [hours(16, 19)], [hours(18, 21)]) == ([hours(17, 19)], none)
  expect undone_at(15, :yucca, [hours(18, 19)], [hours(14, 16)])
    == ([hours(14, 16), hours(18, 19)], none)
  expect undone_at(each(18, 24), :pecan, [], [hours(16, 18)]) == ([hours(16, 18)], none)
}

test "a call that's under way gets its old release back, if it had the same start" {
  expect undone_at(each(17, 18), :pecan, [hours(16, 18)], [hours(16, 20)])
    == ([hours(16, 18)], none)
  expect undone_at(17, :pecan, [hours(16, 20)], [hours(16, 18)]) == ([hours(16, 20)], none)
}

test "a running call with no release to get back stays whole, while those to come go back" {
  expect undone_at(17, :pecan, [], [hours(16, 18)]) == ([hours(16, 18)], none)
  expect undone_at(19, :pecan, [hours(16, 18)], [hours(16, 20)]) == ([hours(16, 20)], none)
  expect undone_at(17, :pecan, [hours(15, 19)], [hours(16, 18)]) == ([hours(16, 18)], none)
  expect undone_at(15, :yucca, [hours(15, 17)], [hours(14, 16), hours(19, 20)])
    == ([hours(14, 16)], none)
}

// Yucca has the calls and the hours for the second piece.
test "the rest of a call that was cut short or moved earlier doesn't come back as a second call" {
  expect undone_at(17, :yucca, [hours(15, 18)], [hours(15, 16)]) == ([hours(15, 16)], none)
  expect undone_at(17, :yucca, [hours(15, 18)], [hours(14, 16)]) == ([hours(14, 16)], none)
}

test "a call that came back late can be undone further" {
  var today = Day(:scorcher), history = History()
  steps: List<List<Call>> = [[hours(16, 18)], [hours(16, 19)], []]
  for calls in steps { call(edit today, edit history, :pecan, calls) }
  run_until(edit today, 17)
  left: List<List<Call>> = [[hours(17, 19)], [hours(17, 18)], []]
  for calls in left {
    _ = history.undo(edit today)
    expect today.schedule_of(:pecan).calls == calls
  }
}

test "a group's calls stay as they are if going back would break its terms" {
  expect undone_at(15, :pecan, [hours(18, 20)], [hours(14, 16)])
    == ([hours(14, 16)], :too_many_calls)
  expect undone_at(each(15, 16), :yucca, [hours(18, 20)], [hours(14, 16)])
    == ([hours(14, 16)], :too_long)
  expect undone_at(15, :yucca, [hours(15, 16)], [hours(14, 15)]) == ([hours(14, 15)], :no_rest)
}

test "undoing an earlier change leaves what was left of a later one" {
  var today = Day(:scorcher), history = History()
  call(edit today, edit history, :yucca, [hours(18, 19)])
  call(edit today, edit history, :yucca, [hours(18, 19), hours(20, 21)])
  call(edit today, edit history, :yucca, [hours(14, 15), hours(20, 21)])
  run_until(edit today, 16)
  expect history.undo(edit today)?.is_day_changed == false
  expect history.undo(edit today)?.is_day_changed == true
  expect today.schedule_of(:yucca).calls == [hours(14, 15)]
}

test "open purchases go back and firm ones stay, without barring the way to earlier changes" {
  var today = Day(:scorcher), history = History()
  buy(edit today, edit history, Purchases().having(:order(21), 1))
  firm = today.purchases.having(:rush(at(13)), 2).having(:order(16), 3)
  buy(edit today, edit history, firm.having(:order(17), 5))
  run_until(edit today, 16)
  expect history.undo(edit today)?.leftovers == [:firm(:rush(at(13)), 2), :firm(:order(16), 3)]
  expect today.purchases == firm
  expect history.undo(edit today)?.leftovers == []
  expect today.purchases == firm.having(:order(21), 0) and history.undo(edit today) is none
}

test "what alters nothing isn't kept, and each kind of change can be forgotten alone" {
  var today = Day(:scorcher), history = History()
  call(edit today, edit history, :pecan, [])
  buy(edit today, edit history, Purchases())
  expect history.changes.is_empty()
  call(edit today, edit history, :pecan, [hours(16, 18)])
  buy(edit today, edit history, Purchases().having(:order(17), 1))
  both = copy history.changes
  kept = each(0, 1)
  if kept == 0 { history.forget_purchases() } else { history.forget_calls() }
  expect history.changes == [both[kept]]
}

fn order_at_five(from: Size, to: Size) -> Change {
  lot = Lot.order(17)
  :to_purchases(:set_a_lot(lot), Purchases().having(lot, from), Purchases().having(lot, to))
}

test "edits in a field are one change that turns off the switch, unless they come back" {
  was_on = each(true, false)
  var history = History(), is_on = was_on
  field = Field.order(:order(17))
  history.record(order_at_five(0, 0), edit is_on, field: field)
  expect history.changes == [] and is_on == was_on
  history.record(order_at_five(0, 1), edit is_on, field: field)
  history.record(order_at_five(1, 2), edit is_on, field: field)
  expect history.changes == [order_at_five(0, 2)] and not is_on
  history.record(order_at_five(2, 0), edit is_on, field: field)
  expect history.changes == [] and is_on == was_on

  // Once she has left the field, going back is a second change.
  history.record(order_at_five(0, 1), edit is_on, field: field)
  history.leave_field()
  history.record(order_at_five(1, 0), edit is_on, field: field)
  expect history.changes == [order_at_five(0, 1), order_at_five(1, 0)] and not is_on
}
