// A day at the desk. It runs the town twice, through the same weather and the same lost readings:
// once with the forecaster's calls, and once left alone.
import ./block { Block }
import ./clock { Step, steps_per_day }
import ./correction { Correction }
import ./group { Group }
import ./meters { Reading, Survey }
import ./outlook { Outlook, Point }
import ./schedule { Call, Schedule }
import ./supply { Generator }
import ./town
import ./weather { Scenario, Storm, Weather }

// The forecaster takes the desk at 1 PM, with the morning's readings already in.
pub const shift_start: Step = clock.at(13)

// A storm shows on the radar half an hour before it arrives.
pub const storm_notice = 3

// What the desk knows of a step that's over.
pub data Record { survey: Survey, blocks: List<Block> }

pub type Day {
  pub readonly scenario: Scenario,
  pub readonly now: Step = 0,
  pub readonly schedules: List<Schedule> = Group.all.map(Schedule.new),
  pub readonly storm: Storm? = none,
  pub readonly lost: List<Generator> = [],
  pub readonly is_radio_down: Bool = false,
  pub readonly correction: Correction = Correction {},
  // These have an item for each step before `now`.
  pub readonly managed: List<Record> = [],
  pub readonly alone: List<Record> = [],
  supplied: List<Int> = [],
}
  // Each group has exactly one schedule, so it can't be called twice over by having two.
  claim @schedules.size == Group.all.size
  claim every i in 0..@schedules.size { Int(@schedules[i].group) == i }

pub fn Day.new(scenario: Scenario) -> Day {
  var day = Day { scenario }
  while day.now < shift_start { day.advance() }
  day
}

pub fn Day.is_over(self) -> Bool { @now == steps_per_day }

pub fn Day.advance(edit self) {
  if @is_over() { return }
  expected = @outlook().project(@schedules, until: @now + 1)[0].demand
  record = @live_through_step(@managed, @schedules)
  @correction.learn(expected, town.sample(record.survey))
  @managed.push(record)
  @alone.push(@live_through_step(@alone, []))
  @supplied.push(@supply_now())
  @now += 1
}

fn Day.live_through_step(self, past: [Record], schedules: [Schedule]) -> Record {
  sky = weather.actual(@scenario, @storm, @now)
  var blocks = latest_blocks(past)
  demand = outlook.run_step(edit blocks, schedules, @now, sky.heat())
  loads = town.district_loads(demand, @scenario.seed, @now)

  // The day opens with a full set of readings, so every later gap has something to start from.
  previous = past.last() else return Record {
    survey: Survey { readings: loads.map(load => Reading.measured(load)) },
    blocks,
  }

  reports = town.reports(loads, @scenario.seed, @now, sky.rain, @is_radio_down)
  Record { survey: previous.survey.next(reports), blocks }
}

fn latest_blocks(past: [Record]) -> List<Block> {
  if past.last() is some(record) { record.blocks } else { Group.all.map(Block.new) }
}

pub fn Day.schedule_of(self, group: Group) -> read Schedule {
  claim result.group == group

  @schedules[Int(group)]
}

// Replaces a group's calls, or fails with a Refusal and changes nothing.
pub fn Day.revise(edit self, group: Group, calls: [Call]) {
  // It's refused just when it would alter the past or break the group's terms.
  claim succeeds
    == ((old self).schedule_of(group).has_same_past(calls, @now)
      and schedule.keeps_terms(calls, group.terms))
  claim if fails { identical(self, old self) } else { @schedule_of(group).calls == calls }

  // Nothing else changes.
  claim identical(self, Day { ..old self, schedules: @schedules })
  claim every i, plan in old @schedules { plan.group == group or identical(@schedules[i], plan) }
  claim every step in 0..@now {
    @schedule_of(group).is_called(step) == (old self).schedule_of(group).is_called(step)
  }

  @schedules[Int(group)].revise(calls, @now)
}

// Whether these schedules agree with all that has happened.
pub spec fn Day.can_adopt(self, schedules: [Schedule]) -> Bool {
  every plan in schedules { @schedules[Int(plan.group)].has_same_past(plan.calls, @now) }
}

// Replaces every group's calls, or fails with a Refusal and changes nothing.
pub fn Day.adopt(edit self, schedules: [Schedule]) {
  // A Schedule always keeps its group's terms, so only the past can stand in the way.
  claim succeeds == (old self).can_adopt(schedules)
  claim if fails { identical(self, old self) }

  // Each group gets the last schedule that's given for it, and nothing else changes.
  claim if succeeds {
    every i, was in old @schedules {
      @schedules[i] == (schedules.last_where(plan => plan.group == was.group) else was)
    }
  }

  claim identical(self, Day { ..old self, schedules: @schedules })
  claim every i in 0..@schedules.size {
    every step in 0..@now {
      @schedules[i].is_called(step) == (old @schedules)[i].is_called(step)
    }
  }

  var revised = copy @schedules
  for done, plan in schedules {
    invariant @can_adopt(schedules[..done]) and revised.size == @schedules.size
    invariant every i, was in @schedules {
      revised[i].group == was.group and was.has_same_past(revised[i].calls, @now)
    }

    revised[Int(plan.group)].revise(plan.calls, @now)
  }

  @schedules = revised
}

// There's one storm to a day, and it has to arrive before midnight.
pub fn Day.can_add_storm(self) -> Bool { @storm is none and @now + storm_notice < steps_per_day }

pub fn Day.add_storm(edit self) {
  if @can_add_storm() { @storm = Storm { arrives: @now + storm_notice } }
}

pub fn Day.set_lost(edit self, generator: Generator, is_lost: Bool) {
  @lost.retain(other => other != generator)
  if is_lost { @lost.push(generator) }
}

pub fn Day.set_radio_down(edit self, is_down: Bool) { @is_radio_down = is_down }

pub fn Day.supply_now(self) -> Int { supply.available(@lost) }

// The supply at each step of the day. A generator that's lost is expected to stay out.
pub fn Day.supplies(self) -> List<Int> {
  @supplied + List.filled(steps_per_day - @now, @supply_now())
}

fn Day.corrected_high(self) -> F64 { @scenario.forecast_high + @correction.degrees }

// What was seen, for a step that's over, and otherwise what's forecast.
pub fn Day.weather_at(self, step: Step) -> Weather {
  if step < @now { return weather.actual(@scenario, @storm, step) }
  weather.expected(@corrected_high(), @storm, step)
}

pub fn Day.outlook(self) -> Outlook { @outlook_after(@managed) }

fn Day.outlook_after(self, past: [Record]) -> Outlook {
  Outlook(@now, @corrected_high(), @storm, latest_blocks(past))
}

// The whole day if these calls are made: the readings until now, and then the forecast.
pub fn Day.course(self, schedules: [Schedule]) -> List<Point> { @course_after(@managed, schedules) }

pub fn Day.course_left_alone(self) -> List<Point> { @course_after(@alone, []) }

fn Day.course_after(self, past: [Record], schedules: [Schedule]) -> List<Point> {
  past.map(record => Point { demand: record.survey.total(), blocks: record.blocks })
    + @outlook_after(past).project(schedules)
}
