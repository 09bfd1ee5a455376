// A day at the desk. It runs the town twice, through the same weather and the same lost readings:
// once with the forecaster's calls and purchases, and once left alone.
import ./block { Block }
import ./clock { Step, steps_per_day }
import ./correction { Correction }
import ./group { Group }
import ./meters { Hint, Reading, Source, Survey }
import ./outcome { Outcome }
import ./outlook { Outlook, Point }
import ./purchases { Period, Purchases }
import ./schedule { Call, Schedule }
import ./supply { Generator }
import ./town { District }
import ./weather { Scenario, Storm, Weather }

part day/advance, day/reckoning, day/comparisons

// The forecaster takes the desk at 1 PM, with the morning's readings already in.
pub const shift_start: Step = clock.at(13)

// A storm shows on the radar half an hour before it arrives.
pub const storm_notice = 3

// What the desk knows of a step that's over.
pub type Record { pub readonly survey: Survey, pub readonly blocks: List<Block> }
  claim @survey.readings.size == District.all.size
  claim @blocks.size == Group.all.size
  claim every i, homes in @blocks { Int(homes.group) == i }

pub type Day {
  pub readonly scenario: Scenario,
  pub readonly now: Step = 0,
  pub readonly schedules: List<Schedule> = Group.all.map(Schedule.new),
  pub readonly purchases: Purchases = Purchases(),
  pub readonly storm: Storm? = none,
  pub readonly lost: List<Generator> = [],
  pub readonly is_radio_down: Bool = false,
  pub readonly correction: Correction = Correction {},
  // These have an item for each step before `now`.
  pub readonly managed: List<Record> = [],
  pub readonly alone: List<Record> = [],
  supplied: List<Int> = [],
}
  // Each group has exactly one schedule, so it can't be called twice over by having two.
  claim @schedules.size == Group.all.size
  claim every i in 0..@schedules.size { Int(@schedules[i].group) == i }
  claim @managed.size == @now and @alone.size == @now and @supplied.size == @now
  // Homes were held back in just the steps that their group's schedule has, so its terms cover
  // what they lived through.
  claim every step, record in @managed { record.obeys(@schedules, step) }
  // On the day left alone, no home is ever called or leaves its setpoint.
  claim every record in @alone { record.is_undisturbed() }
  // Both days lose the same readings, so one label does for both.
  claim every step in 0..@now { @managed[step].has_gaps_of(@alone[step]) }
  // What has happened is never rewritten, and only the clock adds to it.
  claim every method {
    @now >= old @now
      and identical(@managed[..old @now], (old @managed)[..])
      and identical(@alone[..old @now], (old @alone)[..])
  }
  claim every method except [advance] { @now == old @now }
  // Firm power is never taken back or added to, and nothing is rushed ahead of time.
  claim every method { (old @purchases).can_become(@purchases, old @now) }
  claim every step: Period { step <= @now or @purchases.blocks(:rush(step)) == 0 }
  claim every method except [buy] { identical(@purchases, old @purchases) }

spec fn Record.obeys(self, schedules: [Schedule], step: Int) -> Bool {
  @blocks.size == schedules.size and every i, homes in @blocks {
    every sample in homes.homes { (sample.mode != :normal) == schedules[i].is_called(step) }
  }
}

spec fn Record.is_undisturbed(self) -> Bool {
  every homes in @blocks { homes.is_undisturbed() }
}

spec fn Record.has_gaps_of(self, other: Record) -> Bool {
  every i, reading in @survey.readings {
    (reading is :estimated(_)) == (other.survey.readings[i] is :estimated(_))
  }
}

pub fn Day.new(scenario: Scenario) -> Day {
  var day = Day { scenario }
  while day.now < shift_start { day.advance() }
  day
}

pub fn Day.is_over(self) -> Bool { @now == steps_per_day }

fn latest_blocks(past: [Record]) -> List<Block> {
  claim result.size == Group.all.size and every i, homes in result { Int(homes.group) == i }
  claim if past.last() is some(record) {
    result == record.blocks
  } else {
    every homes in result { homes.is_undisturbed() }
  }

  if past.last() is some(record) { record.blocks } else { Group.all.map(Block.new) }
}

pub fn Day.schedule_of(self, group: Group) -> read Schedule {
  claim result.group == group

  @schedules[Int(group)]
}

// Replaces a group's calls, or fails with a Refusal and changes nothing.
pub fn Day.revise(edit self, group: Group, calls: [Call]) {
  // It's refused just when it would alter the past or break the group's terms.
  claim succeeds
    == ((old self).schedule_of(group).has_same_past(calls, @now)
      and schedule.keeps_terms(calls, group.terms))
  claim if fails { identical(self, old self) } else { @schedule_of(group).calls == calls }

  // Nothing else changes.
  claim identical(self, Day { ..old self, schedules: @schedules })
  claim every i, plan in old @schedules { plan.group == group or identical(@schedules[i], plan) }
  claim every step in 0..@now {
    @schedule_of(group).is_called(step) == (old self).schedule_of(group).is_called(step)
  }

  @schedules[Int(group)].revise(calls, @now)
}

// Whether these schedules agree with all that has happened.
pub spec fn Day.can_adopt(self, schedules: [Schedule]) -> Bool {
  every plan in schedules { @schedules[Int(plan.group)].has_same_past(plan.calls, @now) }
}

// Replaces every group's calls, or fails with a Refusal and changes nothing.
pub fn Day.adopt(edit self, schedules: [Schedule]) {
  // A Schedule always keeps its group's terms, so only the past can stand in the way.
  claim succeeds == (old self).can_adopt(schedules)
  claim if fails { identical(self, old self) }

  // The desk's own plans have a schedule for each group, and become the day's exactly.
  claim if schedule.revises(schedules, old @schedules, @now) {
    succeeds and @schedules == schedules
  }

  // Each group gets the last schedule that's given for it, and nothing else changes.
  claim if succeeds {
    every i, was in old @schedules {
      @schedules[i] == (schedules.last_where(plan => plan.group == was.group) else was)
    }
  }

  claim identical(self, Day { ..old self, schedules: @schedules })
  claim every i in 0..@schedules.size {
    every step in 0..@now {
      @schedules[i].is_called(step) == (old @schedules)[i].is_called(step)
    }
  }

  var revised = copy @schedules
  for done, plan in schedules {
    invariant @can_adopt(schedules[..done]) and schedule.revises(revised, @schedules, @now)

    revised[Int(plan.group)].revise(plan.calls, @now)
  }

  @schedules = revised
}

// Replaces the day's purchases, or fails with a Refusal and changes nothing.
pub fn Day.buy(edit self, wanted: Purchases) {
  // Purchases always fit the line, so only what's no longer open can stand in the way.
  claim succeeds == (old @purchases).can_become(wanted, @now)
  claim if fails { identical(self, old self) }
  claim if succeeds { identical(self, Day { ..old self, purchases: wanted }) }

  if @purchases.breach(wanted, @now) is some(refusal) { fail refusal }
  @purchases = wanted
}

// There's one storm to a day, and it has to arrive before midnight.
pub fn Day.can_add_storm(self) -> Bool { @storm is none and @now + storm_notice < steps_per_day }

pub fn Day.add_storm(edit self) {
  if @can_add_storm() { @storm = Storm { arrives: @now + storm_notice } }
}

pub fn Day.set_lost(edit self, generator: Generator, is_lost: Bool) {
  @lost.retain(other => other != generator)
  if is_lost { @lost.push(generator) }
}

pub fn Day.set_radio_down(edit self, is_down: Bool) { @is_radio_down = is_down }

// How much of a step's demand is estimated, on either day. It's none for a step that's still to
// come.
pub fn Day.source_of(self, step: Step) -> Source? {
  claim (result is none) == (step >= @now)
  claim if result is some(source) {
    source == @managed[step].survey.source() and source == @alone[step].survey.source()
  }

  @managed.get(step)?.survey.source()
}

pub fn Day.own_supply_now(self) -> Int { supply.available(@lost) }

// The town's own supply at each step, which is all that the day left alone has. A generator that's
// lost is expected to stay out.
pub fn Day.own_supplies(self) -> List<Int> {
  @supplied + List.filled(steps_per_day - @now, @own_supply_now())
}

// Your day's supply at each step, with what's bought.
pub fn Day.supplies(self) -> List<Int> {
  claim result.size == steps_per_day and every step: Period {
    result[step] == @own_supplies()[step] + @purchases.flow(step)
  }

  own = @own_supplies()
  List.filled_by(steps_per_day, step => own[step] + @purchases.flow(step))
}

fn Day.corrected_high(self) -> F64 { @scenario.forecast_high + @correction.degrees }

// What was seen, for a step that's over, and otherwise what's forecast.
pub fn Day.weather_at(self, step: Step) -> Weather {
  if step < @now { return weather.actual(@scenario, @storm, step) }
  weather.expected(@corrected_high(), @storm, step)
}

pub fn Day.outlook(self) -> Outlook {
  // It starts from the homes as they are now, so it has the rebound of calls that are over.
  claim result.now == @now and if @managed.last() is some(record) { result.blocks == record.blocks }

  @outlook_after(@managed)
}

fn Day.outlook_after(self, past: [Record]) -> Outlook {
  Outlook(@now, @corrected_high(), @storm, latest_blocks(past))
}

// The whole day if these calls are made: the readings until now, and then the forecast.
pub fn Day.course(self, schedules: [Schedule]) -> List<Point> {
  claim result.size == steps_per_day and begins_with(result, @managed)
  claim result[@now..] == @outlook().project(schedules)

  @course_after(@managed, schedules)
}

// Its forecast has the same correction as yours, since there's only one guess at the weather.
pub fn Day.course_left_alone(self) -> List<Point> {
  claim result.size == steps_per_day and begins_with(result, @alone)
  claim result[@now..]
    == Outlook(@now, @corrected_high(), @storm, latest_blocks(@alone)).project([])

  @course_after(@alone, [])
}

// Demand is the total with the estimates in it, and never just what was measured.
spec fn begins_with(course: [Point], past: [Record]) -> Bool {
  past.size <= course.size and every step, record in past {
    course[step].demand == record.survey.total() and course[step].blocks == record.blocks
  }
}

fn Day.course_after(self, past: [Record], schedules: [Schedule]) -> List<Point> {
  past.map(record => Point { demand: record.survey.total(), blocks: record.blocks })
    + @outlook_after(past).project(schedules)
}
