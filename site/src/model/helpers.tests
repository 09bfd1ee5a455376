import ./clock { at }
import ./day { Day, Record }
import ./outlook { Point }
import ./schedule { Call }
import ./town
import ./weather

pub fn hours(start: Int, end: Int) -> Call { Call { start: at(start), end: at(end) } }

pub fn run_until(edit today: Day, hour: Int) {
  while today.now < at(hour) { today.advance() }
}

pub fn demands(course: [Point]) -> List<Int> { course.map(point => point.demand) }

// What the town really drew at each step, which the desk only knows through its meters.
pub fn real_demands(today: Day, past: [Record]) -> List<Int> {
  List.filled_by(past.size, step => {
    heat = weather.actual(today.scenario, today.storm, step).heat()
    town.other_demand(step, heat) + past[step].blocks.sum(homes => homes.kilowatts())
  })
}

// What the meters would have added up to at each step, if no reading had been lost.
pub fn metered_demands(today: Day, past: [Record]) -> List<Int> {
  real = real_demands(today, past)
  List.filled_by(
    real.size,
    step => town.district_loads(real[step], today.scenario.seed, step).sum(),
  )
}
