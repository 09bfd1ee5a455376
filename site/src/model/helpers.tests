// What the model's tests share.
import ./clock { Step, at }
import ./day { Day, Record }
import ./group { Group }
import ./outlook { Point }
import ./proposal { Plan }
import ./schedule { Call }
import ./supply { Generator }
import ./town
import ./weather

pub fn hours(start: Int, end: Int) -> Call { Call { start: at(start), end: at(end) } }

pub fn run_until(edit today: Day, hour: Int) {
  while today.now < at(hour) { today.advance() }
}

// Calls a group for as long as it can be before `release`.
pub fn call_until(edit today: Day, who: Group, release: Int) {
  end = min(release, who.terms.closes)
  start = max(max(end - who.terms.max_steps, who.terms.opens), today.now)
  if start < end { today.revise(who, [Call { start, end }]) }
}

pub fn staggered_plan(today: Day) -> Plan {
  proposal.propose(today) else panic("the desk has no plan")
}

pub fn at_once_plan(today: Day) -> Plan {
  proposal.all_at_once(today) else panic("there's no plan to call everyone at once")
}

// Takes the desk's plan, if it has one.
pub fn replan(edit today: Day) {
  if proposal.propose(today) is some(plan) { today.adopt(plan.schedules) }
}

// When each button is pressed, if it is.
pub data Trouble { storm: Step? = none, outage: Step? = none, loss: (Step, Generator)? = none }

// Makes any trouble that's due, and says whether it's of a kind that makes the desk replan.
pub fn Trouble.strike(self, edit today: Day) -> Bool {
  if @outage == today.now { today.set_radio_down(true) }
  if @storm == today.now { today.add_storm() }
  if @loss is some((step, unit)) and step == today.now {
    today.set_lost(unit, true)
    return true
  }

  @storm == today.now
}

// Replans as the page does when its switch is on: every half hour, and after trouble.
pub fn follow_the_desk(edit today: Day, until: Step, trouble: Trouble = Trouble {}) {
  while today.now < until {
    if today.now % 3 == 0 { replan(edit today) }
    if trouble.strike(edit today) { replan(edit today) }
    today.advance()
  }
}

pub fn peak_of(demand: [Int]) -> Int { demand.max() else panic("no steps") }

pub fn demands(course: [Point]) -> List<Int> { course.map(point => point.demand) }

// What the town really drew at each step, which the desk only knows through its meters.
pub fn real_demands(today: Day, past: [Record]) -> List<Int> {
  List.filled_by(past.size, step => {
    heat = weather.actual(today.scenario, today.storm, step).heat()
    town.other_demand(step, heat) + past[step].blocks.sum(homes => homes.kilowatts())
  })
}

// What the meters would have added up to at each step, if no reading had been lost.
pub fn metered_demands(today: Day, past: [Record]) -> List<Int> {
  real = real_demands(today, past)
  List.filled_by(
    real.size,
    step => town.district_loads(real[step], today.scenario.seed, step).sum(),
  )
}
