// The Undo button, and what she's told when it's pressed.
import icons { Icon }
import widgets/toasts
import ../desk
import ../model/difference
import ../model/history { Change, Leftover, Undone }
import ../model/purchases { Lot }
import ../model/schedule { Schedule }
import ./words

pub view UndoButton() {
  <button
    class="small"
    aria-keyshortcuts="U"
    disabled={not desk.can_undo}
    on.click={undo_and_tell()}
  >
    <Icon name={icons.undo_2}/>"Undo"
  </button>
}

// It's never a warning, which later toasts don't replace, so that many presses can't fill the
// screen.
pub fn undo_and_tell() {
  undone = desk.undo() else return
  toasts.show(outcome(undone), duration: if undone.leftovers.is_empty() { 5s } else { 15s })
}

fn outcome(undone: Undone) -> Text {
  what = deed(undone.change)
  if undone.leftovers.is_empty() { return "Undid {what}." }
  left = what_is_left(undone.leftovers)
  if undone.is_day_changed {
    "Undid {what}, apart from what it's too late to change. {left}"
  } else {
    "It's too late to undo {what}. {left}"
  }
}

fn deed(change: Change) -> Text {
  match change {
    :to_calls(:edited_a_call, before, after) =>
      before.flat_map(was => call_edits(was, after[Int(was.group)])).join(" and ")
    :to_calls(:canceled_calls_to_come, _, _) => "canceling the calls to come"
    :to_calls(:scheduled_an_offer, _, _) => "scheduling the plan"
    :to_purchases(:set_a_lot(lot), before, after) =>
      lot_edit(lot, before.blocks(lot), after.blocks(lot))
    :to_purchases(:took_the_advice, _, _) => "taking the advice on buying"
  }
}

fn call_edits(before: Schedule, after: Schedule) -> List<Text> {
  who = before.group.label
  difference.between(before, after).map(found => match found {
    :new(call) => "calling {who} for {words.span(call)}"
    :canceled(call) => "canceling {who}'s {words.span(call)} call"
    :moved(from, to) => "moving {who}'s call from {words.span(from)} to {words.span(to)}"
  })
}

fn lot_edit(lot: Lot, from: Int, to: Int) -> Text {
  match lot {
    :order(_) => "changing the {words.lot(lot)} from {words.blocks(from)} to {words.blocks(to)}"
    :rush(_) if from < to => "rushing {words.blocks(to - from)}"
    :rush(_) => "taking back {words.blocks(from - to)}"
  }
}

// The calls that are still running share one sentence, at the end.
fn what_is_left(leftovers: [Leftover]) -> Text {
  var sentences = List<Text>(), running = List<Text>()
  for leftover in leftovers {
    match leftover {
      :calls(plan) => sentences.push(left_with(plan))
      :refused(plan, why) => sentences.push("{left_with(plan)} {words.refusal(plan.group, why)}")
      :running(who, call) => running.push("{who.label}'s {words.span(call)}")
      :firm(lot, blocks) => sentences.push(firm_at(lot, blocks))
    }
  }

  if not running.is_empty() { sentences.push(still_running(running)) }
  sentences.join(" ")
}

fn left_with(plan: Schedule) -> Text {
  calls = if plan.calls.is_empty() { "no calls" } else { listed(plan.calls.map(words.span)) }
  "{plan.group.label} is left with {calls}."
}

fn firm_at(lot: Lot, blocks: Int) -> Text {
  name = if lot is :rush(_) { "rush" } else { words.lot(lot) }
  "The {name} is firm at {words.blocks(blocks)}."
}

fn still_running(calls: [Text]) -> Text {
  verb = if calls.size == 1 { "is" } else { "are" }
  "{listed(calls)} {verb} still running. “Release now” in a group's form ends its call."
}

fn listed(items: [Text]) -> Text {
  last = items.size - 1
  if last == 0 { items[0] } else { "{items[..last].join(", ")} and {items[last]}" }
}
