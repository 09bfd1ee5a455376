// The page's state: the day, its clock, and what follows from them.
import widgets/toasts
import ./dragging
import ./model/buyer
import ./model/clock { Step }
import ./model/day { Day }
import ./model/drag { Draft }
import ./model/group { Group }
import ./model/history { Change, Field, History, Undone }
import ./model/outcome { Outcome }
import ./model/outlook
import ./model/proposal { Plan }
import ./model/purchases { Lot, Purchases }
import ./model/schedule { Call, Refusal, Schedule }
import ./model/supply { Generator }
import ./model/weather { Scenario }

// How long ten minutes take while the day plays.
const step_time = 500ms

// While the desk is replanning, it reviews its calls every half hour.
const review_steps = 3

pub var today = Day(:scorcher)
pub var is_playing = false
pub var is_desk_replanning = false
pub var is_desk_buying = false

// Her own changes, and none of the desk's.
var history = History()

pub live draft: Draft? = if dragging.grab is some(grab) {
  grab.drag.draft(@today.schedule_of(grab.group), @now)
} else {
  none
}

// Everything that's shown follows a drag as it goes, but the day only changes when it's let go.
pub live schedules: List<Schedule> = @today.schedules.map(plan => {
  if @draft is some(draft) and draft.plan.group == plan.group { draft.plan } else { plan }
})

pub live scenario = @today.scenario
pub live now = @today.now
pub live is_over = @today.is_over()
pub live bought = @today.purchases
pub live own_supplies = @today.own_supplies()
pub live supplies = @today.supplies()
pub live morning = outlook.morning_forecast(@scenario.forecast_high)

// These cover the whole day: what was read until now, and then what's forecast.
pub live course = @today.course(@schedules)
pub live demand = @course.map(point => point.demand)
pub live whole_day = Outcome.of(@demand, @supplies)
pub live alone_course = @today.course_left_alone()
pub live alone_demand = @alone_course.map(point => point.demand)
pub live left_alone = Outcome.of(@alone_demand, @own_supplies)

// It goes by the day's own calls and not a drag's, since only those are scheduled.
pub live buying_advice = buyer.advise(@today)

// The late readings are for the report alone.
pub live reckoning = @today.reckoning()

pub live rest_of_day: Outcome? = if @is_over {
  none
} else {
  Outcome.of(@demand, @supplies, from: @now)
}

pub live has_bought = @bought.energy() > 0
pub live has_calls = @schedules.any(plan => not plan.calls.is_empty())
pub live has_calls_to_come = @today.schedules.any(plan => plan.calls != plan.begun(@now))
pub live can_undo = not @history.changes.is_empty()
live is_running_short = (@rest_of_day?.steps_short else 0) > 0

pub fn start_day(chosen: Scenario) {
  @today = Day(chosen)
  @history = History()
  dragging.end()
  @is_playing = false
  @is_desk_replanning = false
  @is_desk_buying = false
}

pub fn play_or_pause() { @is_playing = not @is_playing and not @is_over }

pub fn skip_ahead(steps: Step) {
  for _ in 0..steps { tick() }
}

pub fn pause() { @is_playing = false }

fn tick() {
  dragging.end()
  @today.advance()
  if @now % review_steps == 0 { review_calls() }
  review_purchases()
  if @is_over { pause() }
}

// The clock waits during a drag. It stops when a shortfall first shows, unless the desk is
// replanning, and so will deal with it.
task play {
  run while @is_playing and dragging.grab is none

  loop {
    was_running_short = @is_running_short
    await sleep(step_time)
    tick()
    if @is_running_short and not was_running_short and not @is_desk_replanning {
      toasts.show("The clock stopped, because the forecast now passes supply.", kind: :warning)
      pause()
    }
  }
}

pub fn set_desk_replanning(is_on: Bool) {
  @is_desk_replanning = is_on
  if is_on { @history.forget_calls() }
  review_calls()
  review_purchases()
}

pub fn set_desk_buying(is_on: Bool) {
  @is_desk_buying = is_on
  if is_on { @history.forget_purchases() }
  review_purchases()
}

fn review_calls() {
  if @is_desk_replanning and proposal.propose(@today) is some(plan) { adopt(plan) }
}

// This has to follow every change to the clock, the calls, the forecast or the town's own supply.
fn review_purchases() {
  if @is_desk_buying { buy_as_advised() }
}

fn adopt(plan: Plan) {
  @today.adopt(plan.schedules) catch _ {
    toasts.show("It's too late for that plan, so nothing was changed.", kind: :error)
  }
}

fn buy_as_advised() {
  advice = copy @buying_advice else return
  @today.buy(advice.purchases) catch _ { panic("the advice would have changed firm power") }
}

pub fn add_storm() {
  @today.add_storm()
  meet_trouble()
}

pub fn set_lost(generator: Generator, is_lost: Bool) {
  @today.set_lost(generator, is_lost)
  meet_trouble()
}

// This changes no forecast, so the clock runs on.
pub fn set_radio_down(is_down: Bool) { @today.set_radio_down(is_down) }

fn meet_trouble() {
  if @is_desk_replanning { review_calls() } else { pause() }
  review_purchases()
}

// Every change of hers comes here once it's made, and none of the desk's does. An offer or advice
// is only there to take while its switch is off, so for those there's nothing to turn off.
fn record(take change: Change, field: Field? = none) {
  if change is :to_calls(..) {
    @history.record(change, edit @is_desk_replanning, field: field)
    review_purchases()
  } else {
    @history.record(change, edit @is_desk_buying, field: field)
  }
}

pub fn leave_field() { @history.leave_field() }

pub fn schedule_offer(plan: Plan) {
  before = copy @today.schedules
  adopt(plan)
  record(:to_calls(:scheduled_an_offer, before, @today.schedules))
}

fn revise_by_hand(who: Group, calls: [Call], field: Field? = none) {
  before = copy @today.schedules
  @today.revise(who, calls)
  record(:to_calls(:edited_a_call, before, @today.schedules), field: field)
}

pub fn change_call(who: Group, removed: Call?, added: Call?) fails Refusal {
  revise_by_hand(who, @today.schedule_of(who).swapping(removed, added))
}

// Cancels a call, or releases the homes now if it has begun.
pub fn withdraw(who: Group, call: Call) {
  kept: Call? = match call.stage(@now) {
    :to_come => none
    :running => Call { ..call, end: @now }
    :release_due | :over => call
  }

  change_call(who, call, kept) catch _ { panic("a call couldn't be cut short") }
}

// `end` is one of those that `Schedule.releases_for` gives.
pub fn move_release(who: Group, call: Call, end: Step) {
  calls = @today.schedule_of(who).swapping(call, Call { ..call, end })
  revise_by_hand(who, calls, field: :release(who)) catch _ { panic("a release couldn't be moved") }
}

pub fn finish_drag() {
  Draft { plan, stopped_by: _ } = copy @draft else return
  dragging.end()
  revise_by_hand(plan.group, plan.calls) catch _ { panic("a draft broke its group's terms") }
}

pub fn cancel_calls_to_come() {
  before = copy @today.schedules
  for plan in before {
    @today.revise(plan.group, plan.begun(@now)) catch _ { panic("a call couldn't be canceled") }
  }

  record(:to_calls(:canceled_calls_to_come, before, @today.schedules))
}

// Sets the blocks for one lot, or fails with the reason that it can't.
pub fn buy_by_hand(lot: Lot, blocks: Size, field: Field? = none) {
  before = copy @bought
  @today.buy(before.having(lot, blocks))
  record(:to_purchases(:set_a_lot(lot), before, @today.purchases), field: field)
}

pub fn take_buying_advice() {
  before = copy @bought
  buy_as_advised()
  record(:to_purchases(:took_the_advice, before, @today.purchases))
}

// With no change left it does nothing at all. A drag ends, since the call that it holds may be
// gone.
pub fn undo() -> Undone? {
  undone = try @history.undo(edit @today)
  dragging.end()
  pause()
  review_purchases()
  undone
}
