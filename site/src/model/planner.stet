// Searches for starts and releases that flatten the peak. It keeps going round the groups, and
// gives each the calls that best suit all of the others', rebounds included. The search proves
// nothing: what it finds is checked by `Schedule.revise`, and again by `proposal.propose`.
import ./clock { Step, steps_per_day }
import ./group { Group }
import ./options { Menu, Option }
import ./outlook { Outlook }
import ./schedule { Call, Schedule }

const max_rounds = 12

// What it costs to trouble a group, on the scale of `strain`. These keep the planner from calling
// anyone for a gain that doesn't matter.
const cost_per_call = 60.0
const cost_per_step = 12.0

// What it costs to top a ceiling, which outweighs the rest.
const cost_per_kilowatt_over = 10_000.0

// The cost of one step's demand. It's the cube of the megawatts over the target, so a high peak
// costs much more than the same energy spread out.
fn strain(demand: Int, target: Int) -> F64 {
  if demand <= target { return 0.0 }
  over = F64(demand - target) / 1000.0
  over * over * (over + 10.0)
}

fn trouble(call: Call) -> F64 { cost_per_call + cost_per_step * F64(call.length()) }

// `demand` is for the whole day. Lower is better.
pub fn cost(demand: [Int], schedules: [Schedule], now: Step, target: Int) -> F64 {
  demand[now..].sum(kilowatts => strain(kilowatts, target))
    + schedules.sum(plan => plan.calls.sum(call => trouble(call)))
}

// `demand` has the chosen options' effects in it. Adding them up is exact, unless a group's
// second call starts before its first rebound is over.
data Search { target: Int, ceiling: Int?, demand: List<Int> }

fn Search.cost_of_step(self, demand: Int) -> F64 {
  over = if @ceiling is some(most) { max(demand - most, 0) } else { 0 }
  strain(demand, @target) + cost_per_kilowatt_over * F64(over)
}

fn Search.apply(edit self, option: Option, sign: Int) {
  for i, change in option.effect { @demand[option.from + i] += sign * change }
}

fn Search.cost_of_adding(self, option: Option) -> F64 {
  var total = trouble(option.call)
  for i, change in option.effect {
    before = @demand[option.from + i]
    total += @cost_of_step(before + change) - @cost_of_step(before)
  }

  total
}

// Finds the cheapest option that fits with the group's other calls, and adds it to them.
fn Search.choose(
  edit self,
  options: [Option],
  edit chosen: List<Option>,
  over: [Call],
  group: Group,
  worst: F64,
) -> Bool {
  others = over + chosen.map(option => option.call)
  var best: Int? = none, least = worst
  for i, option in options {
    added = @cost_of_adding(option)
    if added < least and schedule.breach(copy others + [option.call], group.terms) is none {
      (best, least) = (i, added)
    }
  }

  index = best else return false
  @apply(options[index], 1)
  chosen.push(options[index])
  true
}

// Takes back a group's calls, and chooses them afresh.
fn Search.replan(edit self, menu: Menu, old_choice: [Option], group: Group) -> List<Option> {
  for option in old_choice { @apply(option, -1) }
  var chosen = List<Option>()
  _ = @choose(menu.releases, edit chosen, menu.over, group, F64.infinity())
  while menu.over.size + chosen.size < group.terms.max_calls {
    if not @choose(menu.new_calls, edit chosen, menu.over, group, 0.0) { break }
  }

  chosen
}

// The schedules that come closest to keeping demand under `target` from now on. If there's a
// `ceiling`, keeping under that comes first.
pub fn stagger(
  outlook: Outlook,
  schedules: [Schedule],
  target: Int,
  ceiling: Int? = none,
) -> List<Schedule> {
  claim schedule.revises(result, schedules, outlook.now)

  quiet = List.filled(outlook.now, 0) + outlook.project([]).map(point => point.demand)
  (from, until) = strained_span(quiet, min(target, ceiling else target))
  menus = schedules.map(plan => Menu(outlook, plan, from, until))
  var search = Search { target, ceiling, demand: quiet }
  var choices = List.filled(schedules.size, List<Option>())

  for _ in 0..max_rounds {
    before = copy search.demand
    for i, plan in schedules { choices[i] = search.replan(menus[i], choices[i], plan.group) }
    if search.demand == before { break }
  }

  var planned: List<Schedule> = schedules
  for i, menu in menus {
    calls = (menu.over + choices[i].map(option => option.call)).sorted_by(call => call.start)
    planned[i].revise(calls, outlook.now) catch _ { panic("an option broke a group's terms") }
  }

  planned
}

// When a call could help: while demand is over the target, and for an hour after, when the first
// groups are rebounding.
fn strained_span(demand: [Int], target: Int) -> (Step, Step) {
  first = demand.find_where(kilowatts => kilowatts > target) else return (0, 0)
  last = demand.find_last_where(kilowatts => kilowatts > target) else first
  (first, min(last + 1 + clock.steps_per_hour, steps_per_day))
}
