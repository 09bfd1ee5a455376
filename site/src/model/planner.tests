import ./day { Day }
import ./helpers { demands, hours, run_until }

fn planned_under(today: Day, target: Int) -> List<Schedule> {
  stagger(today.outlook(), today.schedules, target)
}

test "the peak is flattened, by calls that start and end at different times" {
  today = Day(:scorcher)
  planned = planned_under(today, 730_000)
  expect demands(today.course([])).any(demand => demand > 755_000)
  expect demands(today.course(planned)).all(demand => demand < 735_000)

  calls = planned.flat_map(plan => plan.calls)
  expect Set.of(calls.map(call => call.start)).size >= 3
  expect Set.of(calls.map(call => call.end)).size >= 3
}

test "nobody is called when there's room to spare, and calls that aren't needed are dropped" {
  var today = Day(:scorcher)
  today.revise(:pecan, [hours(15, 17)])
  expect planned_under(today, 800_000).all(plan => plan.calls.is_empty())
}

test "a call that's over is kept, and its group isn't called again once it has no calls left" {
  var today = Day(:heat_dome)
  today.revise(:pecan, [hours(14, 15)])
  run_until(edit today, 15)
  today.advance()
  expect planned_under(today, 700_000)[Int(Group.pecan)].calls == [hours(14, 15)]
}

test "a call that ends just now can be extended, and stays one call" {
  var today = Day(:heat_dome)
  today.revise(:pecan, [hours(14, 15)])
  run_until(edit today, 15)
  expect planned_under(today, 700_000)[Int(Group.pecan)].calls == [hours(14, 18)]
}
