import ./clock { at }
import ./day { Day }
import ./group { Group }
import ./helpers { demands, hours, run_until }

test "an option's effect is what the forecast shows if it's chosen" (group: Group, pick: u16) {
  var today = Day(:scorcher)
  menu = Menu(today.outlook(), today.schedule_of(group), at(15), at(19))
  option = menu.new_calls[Int(pick) % menu.new_calls.size]
  var expected = demands(today.course([]))
  for i, change in option.effect { expected[option.from + i] += change }

  today.revise(group, [option.call])
  expect demands(today.course(today.schedules)) == expected
}

test "a call in progress can be released at any time from now until its hours run out" {
  var today = Day(:scorcher)
  today.revise(:pecan, [hours(15, 17)])
  run_until(edit today, 16)
  menu = Menu(today.outlook(), today.schedule_of(:pecan), 0, steps_per_day)
  expect menu.releases.map(option => option.call.end) == List.filled_by(19, i => at(16) + i)
  expect menu.new_calls.is_empty()
}
