// Decides whether the planner's answer is worth putting to the forecaster.
import ./clock { Step }
import ./day { Day }
import ./outcome { Outcome }
import ./planner
import ./schedule { Call, Schedule }
import ./supply

// The planner aims this many kilowatts clear of the reserve, since the forecast will be a bit out.
const cushion = 5000

// A plan, with the whole day's demand if it's followed.
pub data Plan { schedules: List<Schedule>, demand: List<Int> }

// Whether its demand is just what the day would forecast for its schedules.
spec fn Plan.is_forecast_for(self, today: Day) -> Bool {
  course = today.course(@schedules)
  @demand.size == course.size and every step, point in course { @demand[step] == point.demand }
}

// Whether the day would accept it, and then have exactly its schedules.
spec fn Plan.fits(self, today: Day) -> Bool {
  schedule.revises(@schedules, today.schedules, today.now)
}

fn plan_of(today: Day, take schedules: List<Schedule>) -> Plan {
  claim result.schedules == old schedules and result.is_forecast_for(today)

  Plan { demand: today.course(schedules).map(point => point.demand), schedules }
}

// Whether a forecast never tops the peak that would come if no more calls were made.
spec fn has_no_second_peak(today: Day, schedules: [Schedule]) -> Bool {
  (course, quiet) = (today.course(schedules), today.course(no_new_calls(today)))
  every step in today.now..clock.steps_per_day {
    any other in today.now..clock.steps_per_day { course[step].demand <= quiet[other].demand }
  }
}

// Whether a forecast stays under the peak of the day left alone, or else under the scheduled one.
spec fn makes_no_new_peak(today: Day, schedules: [Schedule]) -> Bool {
  (course, current) = (today.course(schedules), today.course(today.schedules))
  every step in today.now..clock.steps_per_day {
    (any point in today.course_left_alone() { course[step].demand <= point.demand })
      or any other in today.now..clock.steps_per_day {
        course[step].demand <= current[other].demand
      }
  }
}

// A better plan than the one that's scheduled, if the planner can find one.
pub fn propose(today: Day) -> Plan? {
  claim if result is some(plan) { plan.is_forecast_for(today) and plan.fits(today) }
  claim if result is some(plan) { has_no_second_peak(today, plan.schedules) }
  claim if result is some(plan) { makes_no_new_peak(today, plan.schedules) }

  // The forecast moves, so what's scheduled is left to stand only while it passes the same check.
  claim if result is none { has_no_second_peak(today, today.schedules) }

  if today.is_over() { return none }

  // Volunteers come first, so calls are planned as if nothing were bought.
  target = today.own_supply_now() - supply.reserve - cushion
  current = plan_of(today, today.schedules)
  quiet = plan_of(today, no_new_calls(today))
  found = plan_of(today, planner.stagger(today.outlook(), today.schedules, target))
  (current_peak, quiet_peak) = (peak_from(current, today.now), peak_from(quiet, today.now))

  // A call that has begun is part of the quiet plan, so only the day left alone shows up its
  // rebound.
  alone_peak = peak_left_alone(today)
  if current_peak > alone_peak {
    if held_under(today, found, target, min(alone_peak, quiet_peak)) is some(plan) { return plan }
  }

  if current_peak > quiet_peak {
    return held_under(today, found, target, quiet_peak) else quiet
  }

  // It may let the peak rise by dropping calls that aren't needed, but only as far as the target.
  ceiling = min(quiet_peak, max(current_peak, min(target, alone_peak)))
  if not is_worth_changing(current, found, today.now, target) { return none }
  plan = try held_under(today, found, target, ceiling)
  if is_worth_changing(current, plan, today.now, target) { plan } else { none }
}

// If the plan that was found tops the ceiling, the planner tries again with that as its first aim.
fn held_under(today: Day, take found: Plan, target: Int, ceiling: Int) -> Plan? {
  if if_under(found, today.now, ceiling) is some(plan) { return plan }
  schedules = planner.stagger(today.outlook(), today.schedules, target, ceiling: ceiling)
  if_under(plan_of(today, schedules), today.now, ceiling)
}

// This is the check that stops a rebound from making a second, higher peak.
fn if_under(take plan: Plan, now: Step, ceiling: Int) -> Plan? {
  claim if result is some(kept) { identical(kept, plan) }
  claim (result is not none) == every step in now..plan.demand.size { plan.demand[step] <= ceiling }

  for step in now..plan.demand.size {
    if plan.demand[step] > ceiling { return none }
  }

  plan
}

fn peak_from(plan: Plan, now: Step) -> Int {
  claim any step in now..plan.demand.size { plan.demand[step] == result }
  claim every step in now..plan.demand.size { plan.demand[step] <= result }

  plan.demand[now..].max() else panic("the day is over")
}

fn peak_left_alone(today: Day) -> Int {
  claim any point in today.course_left_alone() { point.demand == result }
  claim every point in today.course_left_alone() { point.demand <= result }

  today.course_left_alone().map(point => point.demand).max() else panic("the day has no steps")
}

// The forecast shifts a little with every reading, and a plan shouldn't change for that.
fn is_worth_changing(current: Plan, found: Plan, now: Step, target: Int) -> Bool {
  before = planner.cost(current.demand, current.schedules, now, target)
  after = planner.cost(found.demand, found.schedules, now, target)
  after * 1.1 + 150.0 < before
}

fn no_new_calls(today: Day) -> List<Schedule> {
  claim schedule.revises(result, today.schedules, today.now)

  // It has the calls that have begun, and no others.
  claim every i, plan in today.schedules {
    result[i].calls == plan.calls.filter(call => call.start < today.now)
  }

  var schedules = copy today.schedules
  for edit plan in schedules {
    plan.revise(plan.begun(today.now), today.now) catch _ {
      panic("a call to come couldn't be dropped")
    }
  }

  schedules
}

// The obvious plan, to compare with: everyone eases for the two hours around the peak, as far as
// their terms allow. It's too late for that once any call has begun.
pub fn all_at_once(today: Day) -> Plan? {
  claim if result is some(plan) { plan.is_forecast_for(today) and plan.fits(today) }

  var schedules = no_new_calls(today)
  if today.is_over() or schedules.any(plan => not plan.calls.is_empty()) { return none }
  peak = Outcome.of(plan_of(today, schedules).demand, today.own_supplies(), from: today.now).peak
  start = max(peak.at - clock.steps_per_hour, today.now)
  for edit plan in schedules {
    call_what_fits(edit plan, start, start + 2 * clock.steps_per_hour, today.now)
  }

  if schedules == today.schedules { none } else { plan_of(today, schedules) }
}

fn call_what_fits(edit plan: Schedule, wanted_start: Int, wanted_end: Int, now: Step) {
  claim plan.group == old plan.group and (old plan).has_same_past(plan.calls, now)

  terms = plan.group.terms
  start = max(wanted_start, terms.opens)
  end = min(min(wanted_end, terms.closes), start + terms.max_steps)
  if start >= end { return }
  plan.revise([Call { start, end }], now) catch _ { panic("a call that was cut to fit didn't") }
}

// Volunteers come first, so the desk has the same plans whatever has been bought.
pub proof fn buying_changes_no_plan(one: Day, other: Day) {
  require one.differs_only_in_purchases(other)
  claim propose(one) == propose(other) and all_at_once(one) == all_at_once(other)
}
