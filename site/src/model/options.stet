// The calls that the planner can choose among, each with what it would do to demand.
import ./block { Block }
import ./clock { Step, steps_per_day }
import ./outlook { Outlook }
import ./schedule { Call, Schedule }

// The planner doesn't bother anyone for less than half an hour.
const shortest_call = 3

// `effect` is the change in kilowatts at each step from `from` on: a dip, and then the rebound.
pub data Option { call: Call, from: Step, effect: List<Int> }

// What's open to one group. `over` can't change. If a call is running or its release is due,
// exactly one of `releases` has to be chosen for it, and then any of `new_calls` that the terms
// allow.
pub data Menu { over: List<Call>, releases: List<Option>, new_calls: List<Option> }

// New calls are only tried between `from` and `until`.
pub fn Menu.new(outlook: Outlook, plan: Schedule, from: Step, until: Step) -> Menu {
  (now, terms) = (outlook.now, plan.group.terms)
  over = plan.calls.filter(call => call.stage(now) == :over)
  steps_left = terms.max_steps - over.sum(call => call.length())
  quiet = quiet_course(outlook, outlook.blocks[Int(plan.group)])
  var menu = Menu { over, releases: [], new_calls: [] }

  if plan.calls.first_where(call => call.stage(now).can_move_release) is some(begun) {
    last_end = min(begun.start + steps_left, terms.closes)
    menu.releases = options_from(outlook, quiet, begun.start, now, last_end)
  }

  if plan.begun(now).size < terms.max_calls {
    for start in max(max(from, now), terms.opens)..min(until, terms.closes) {
      last_end = min(start + steps_left, terms.closes)
      menu.new_calls.append(options_from(outlook, quiet, start, start + shortest_call, last_end))
    }
  }

  menu
}

// The homes at each step from now to midnight, if they aren't called again.
fn quiet_course(outlook: Outlook, homes: Block) -> List<Block> {
  var course: List<Block> = [homes], latest = copy homes
  for step in outlook.now..steps_per_day {
    latest.advance(outlook.heats[step], false)
    course.push(latest)
  }

  course
}

// Calls that share a start share their dip, so it's only simulated once.
fn options_from(
  outlook: Outlook,
  quiet: [Block],
  start: Step,
  first_end: Int,
  last_end: Int,
) -> List<Option> {
  from = max(start, outlook.now)
  var homes = copy quiet[from - outlook.now], dip = List<Int>(), options = List<Option>()
  for end in from..=last_end {
    if end >= first_end {
      effect = dip + rebound(outlook, quiet, homes, end)
      options.push(Option { call: Call { start, end }, from, effect })
    }

    if end < last_end {
      homes.advance(outlook.heats[end], true)
      dip.push(homes.kilowatts() - quiet[end + 1 - outlook.now].kilowatts())
    }
  }

  options
}

fn rebound(outlook: Outlook, quiet: [Block], take homes: Block, released: Step) -> List<Int> {
  var extra = List<Int>()
  for step in released..steps_per_day {
    homes.advance(outlook.heats[step], false)
    change = homes.kilowatts() - quiet[step + 1 - outlook.now].kilowatts()
    if change == 0 { break }
    extra.push(change)
  }

  extra
}
