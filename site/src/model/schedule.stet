// When a group is called. Every change, whether it's the planner's or the forecaster's, goes
// through `revise`, which holds it to the group's terms.
import ./clock { Step }
import ./group { Group, Terms }

// A group gets at least an hour between two calls, so that they can't run together as one.
pub const rest_steps = 6

// The homes ease from `start`, and are released at `end`.
pub data Call { start: Step, end: Step } where start < end

pub fn Call.length(self) -> Int {
  claim @start + result == @end

  @end - @start
}

pub fn Call.covers(self, step: Int) -> Bool {
  claim result == (@start <= step and step < @end)

  @start <= step < @end
}

pub fn Call.contains(self, other: Call) -> Bool { @start <= other.start and other.end <= @end }

pub fn Call.overlaps(self, other: Call) -> Bool { @start < other.end and other.start < @end }

// Where a call stands. No home eases or is released until the clock moves, so a call that starts
// now is still to come. One whose release is due now has no time left, but can still be extended.
pub table Stage | has_begun: Bool | has_time_left: Bool | can_move_release: Bool {
  to_come       | false           | true                | false
  running       | true            | true                | true
  release_due   | true            | false               | true
  over          | true            | false               | false
}

pub fn Call.stage(self, now: Step) -> Stage {
  claim result.has_begun == (@start < now) and result.has_time_left == (now < @end)
  claim result.can_move_release == (@start < now <= @end)

  if now <= @start { return :to_come }
  if now < @end { return :running }
  if now == @end { :release_due } else { :over }
}

pub fn Call.is_rested_from(self, other: Call) -> Bool {
  claim result == (max(@start, other.start) - min(@end, other.end) >= clock.steps_per_hour)

  @end + rest_steps <= other.start or other.end + rest_steps <= @start
}

pub fn any_covers(calls: [Call], step: Int) -> Bool { calls.any(call => call.covers(step)) }

pub type Refusal = outside_hours | too_many_calls | too_long | no_rest | changes_the_past

pub type Schedule { pub readonly group: Group, pub readonly calls: List<Call> }
  claim keeps_terms(@calls, @group.terms)

pub spec fn keeps_terms(calls: [Call], terms: Terms) -> Bool {
  calls.size <= terms.max_calls
    and calls.sum(call => call.length()) <= terms.max_steps
    and calls.all(call => terms.opens <= call.start and call.end <= terms.closes)
    and every later in 0..calls.size {
      every earlier in 0..later { calls[earlier].is_rested_from(calls[later]) }
    }
}

// Whether these calls cover just the same steps before `now` as the schedule's do.
pub spec fn Schedule.has_same_past(self, calls: [Call], now: Int) -> Bool {
  every step in 0..now { any_covers(calls, step) == any_covers(@calls, step) }
}

// Whether these are schedules for the same groups as `earlier`, with the same past.
pub spec fn revises(schedules: [Schedule], earlier: [Schedule], now: Int) -> Bool {
  schedules.size == earlier.size and every i, was in earlier {
    schedules[i].group == was.group and was.has_same_past(schedules[i].calls, now)
  }
}

pub fn Schedule.new(group: Group) -> Schedule {
  claim result.group == group and result.calls.is_empty()

  Schedule { group, calls: [] }
}

pub fn Schedule.is_called(self, step: Int) -> Bool {
  claim if result { @group.terms.opens <= step < @group.terms.closes }

  any_covers(@calls, step)
}

pub fn Schedule.steps_called(self) -> Int { @calls.sum(call => call.length()) }

// Says which of the terms these calls would break, if any.
pub fn breach(calls: [Call], terms: Terms) -> Refusal? {
  claim (result is none) == keeps_terms(calls, terms)

  if calls.size > terms.max_calls { return :too_many_calls }
  if calls.any(call => call.start < terms.opens or call.end > terms.closes) {
    return :outside_hours
  }

  if calls.sum(call => call.length()) > terms.max_steps { return :too_long }
  for later in 0..calls.size {
    for earlier in 0..later {
      if not calls[earlier].is_rested_from(calls[later]) { return :no_rest }
    }
  }

  none
}

// Replaces all of the day's calls. What happened before `now` has to stay as it was, so hours and
// calls that have been used can't be won back.
pub fn Schedule.revise(edit self, calls: [Call], now: Step) {
  claim succeeds == ((old self).has_same_past(calls, now) and keeps_terms(calls, @group.terms))
  claim if fails { identical(self, old self) } else { @calls == calls }
  claim @group == old @group

  for step in 0..now {
    if any_covers(calls, step) != any_covers(@calls, step) { fail Refusal.changes_the_past }
  }

  if breach(calls, @group.terms) is some(refusal) { fail refusal }
  @calls = calls
}

// The calls that there would be with `added` in place of `removed`, earliest first.
pub fn Schedule.swapping(self, removed: Call?, added: Call?) -> List<Call> {
  claim every call: Call {
    result.has(call) == (call == added or (@calls.has(call) and call != removed))
  }

  var calls = @calls.filter(call => call != removed)
  if added is some(call) { calls.push(call) }
  calls.sorted_by(call => call.start)
}

// The times at which one of the calls could end instead. There are none once it's over.
pub fn Schedule.releases_for(self, call: Call, now: Step) -> List<Step> {
  var ends = List<Step>()
  if call.stage(now) == :over { return ends }
  for end in max(now, call.start + 1)..=@group.terms.closes {
    if breach(@swapping(call, Call { ..call, end }), @group.terms) is none { ends.push(end) }
  }

  ends
}

// Drops the calls that haven't begun.
pub fn Schedule.begun(self, now: Step) -> List<Call> {
  claim every call in result { call.start < now and @calls.has(call) }

  // That's always allowed.
  claim @has_same_past(result, now) and keeps_terms(result, @group.terms)

  @calls.filter(call => call.stage(now).has_begun)
}

// Schedules with the same past have begun the same calls, apart from releases that can still move.
pub proof fn same_past_has_same_calls(one: Schedule, other: Schedule, now: Step) {
  require one.has_same_past(other.calls, now)
  claim every call in one.calls { call.start >= now or has_twin(other.calls, call, now) } by {
    if call.start < now {
      prove any_covers(one.calls, call.start) and any_covers(other.calls, call.start)
      if other.calls.first_where(it => it.covers(call.start)) is some(twin) {
        stands_apart(one, call)
        stands_apart(other, twin)
      }
    }
  }
}

pub spec fn has_twin(calls: [Call], call: Call, now: Step) -> Bool {
  any twin in calls {
    twin.start == call.start and min(twin.end, now) == min(call.end, now)
  }
}

proof fn stands_apart(plan: Schedule, call: Call) {
  require plan.calls.has(call)
  claim not any_covers(plan.calls, call.start - 1) and not any_covers(plan.calls, call.end)
}

// No two of a group's calls overlap.
pub proof fn never_overlap(plan: Schedule) {
  claim every one in plan.calls {
    every other in plan.calls { one == other or not one.overlaps(other) }
  }
}

// However its calls are arranged, a group spends no more of the day eased than it agreed to.
pub proof fn never_eased_too_long(schedule: Schedule) {
  claim steps_covered(schedule.calls, clock.steps_per_day) <= schedule.group.terms.max_steps

  covered_at_most_lengths(schedule.calls, clock.steps_per_day)
}

// Nor does it have to start easing more often than it agreed to.
pub proof fn never_started_too_often(schedule: Schedule) {
  claim starts(schedule.calls, clock.steps_per_day) <= schedule.group.terms.max_calls

  starts_at_most_calls(schedule.calls, clock.steps_per_day)
}

spec fn starts(calls: [Call], until: Int) -> Int {
  range_list(0, until).count(step => any_covers(calls, step) and not any_covers(calls, step - 1))
}

proof fn starts_at_most_calls(calls: [Call], until: Int) {
  require 0 <= until <= clock.steps_per_day
  claim starts(calls, until) <= calls.count(call => call.start < until)

  if until > 0 { starts_at_most_calls(calls, until - 1) }
}

spec fn steps_covered(calls: [Call], until: Int) -> Int {
  range_list(0, until).count(step => any_covers(calls, step))
}

proof fn covered_at_most_lengths(calls: [Call], until: Int) {
  require until >= 0
  claim steps_covered(calls, until) <= calls.sum(call => max(min(call.end, until) - call.start, 0))

  if until > 0 { covered_at_most_lengths(calls, until - 1) }
}
