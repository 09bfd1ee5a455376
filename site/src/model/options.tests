import ./clock { at }
import ./day { Day }
import ./group { Group }
import ./helpers { demands, hours, run_until }

test "an option's effect is what the forecast shows if it's chosen" (group: Group, pick: u16) {
  var today = Day(:scorcher)
  menu = Menu(today.outlook(), today.schedule_of(group), at(15), at(19))
  option = menu.new_calls[Int(pick) % menu.new_calls.size]
  var expected = demands(today.course([]))
  for i, change in option.effect { expected[option.from + i] += change }

  today.revise(group, [option.call])
  expect demands(today.course(today.schedules)) == expected
}

test "a call in progress can be released at any time from now until its hours run out" {
  var today = Day(:scorcher)
  today.revise(:pecan, [hours(15, 17)])
  run_until(edit today, 16)
  menu = Menu(today.outlook(), today.schedule_of(:pecan), 0, steps_per_day)
  expect menu.releases.map(option => option.call.end) == List.filled_by(19, i => at(16) + i)
  expect menu.new_calls.is_empty()
}

// Every release that the day would accept for a call that has begun, once she has canceled those
// to come.
fn releases_by_hand(plan: Schedule, call: Call, now: Step) -> List<Step> {
  var ends = List<Step>()
  for end in call.start + 1..=steps_per_day {
    var tried = copy plan
    calls = plan.begun(now).map(it => if it == call { Call { ..call, end } } else { it })
    tried.revise(calls, now) catch _ { continue }
    ends.push(end)
  }

  ends
}

// Each call is drawn as its delay after the group's hours open, and its length.
test "all day long, the desk can choose just the releases that she could set by hand" (
  group: Group,
  drawn: [(u8, u8); 3],
) {
  set_time_limit(120s)
  var plan = Schedule(group)
  for (delay, length) in drawn {
    start = group.terms.opens + Int(delay) % (group.terms.closes - group.terms.opens)
    end = min(start + 1 + Int(length) % group.terms.max_steps, group.terms.closes)
    plan.revise(plan.swapping(none, Call { start, end }), 0) catch _ {}
  }

  for now in group.terms.opens..=group.terms.closes + 1 {
    menu = Menu(Outlook(now, 105.0, none, Group.all.map(Block.new)), plan, 0, 0)
    choices = menu.over + menu.releases.map(option => option.call)
    expect choices == plan.begun(now).flat_map(call => {
      releases_by_hand(plan, call, now).map(end => Call { ..call, end })
    })
  }
}
