import ./clock { at }
import ./helpers { at_once_plan, demands, hours, run_until }

fn forecast_at(day: Day, hour: Int) -> Int { day.course(day.schedules)[at(hour)].demand }

test "the forecast closes in on what really happens" (scenario: Scenario) {
  var day = Day(scenario)
  morning = outlook.morning_forecast(scenario.forecast_high)[at(17)]
  (at_one, doubt) = (forecast_at(day, 17), day.correction.doubt(at(17) - at(13)))
  run_until(edit day, 16)
  at_four = forecast_at(day, 17)
  run_until(edit day, 18)
  real = forecast_at(day, 17)

  expect (morning - real).abs() > (at_one - real).abs() > (at_four - real).abs()
  expect (at_one - real).abs() < doubt and (at_four - real).abs() < 3000
}

test "with no calls, the day and its twin are the same" {
  var day = Day(:scorcher)
  day.add_storm()
  run_until(edit day, 15)
  expect day.course(day.schedules) == day.course_left_alone()
}

test "calls don't touch the day that's left alone, and aren't mistaken for cooler weather" {
  var called = Day(:scorcher), untouched = Day(:scorcher)
  for group in [Group.bluebonnet, Group.mesquite, Group.pecan, Group.yucca] {
    called.revise(group, [hours(14, 16)])
  }

  run_until(edit called, 15)
  run_until(edit untouched, 15)
  expect called.managed[at(14)].survey.total() < untouched.managed[at(14)].survey.total() - 25_000
  expect called.alone == untouched.managed
  expect called.correction.degrees.is_near(untouched.correction.degrees, 0.1)
}

// The two days share a correction, which is learned from your day's meters.
test "calls move the forecast for the day left alone by less than 1.5 MW" {
  scenario = each(Scenario.all)
  var called = Day(scenario), untouched = Day(scenario)
  called.adopt(at_once_plan(called).schedules)
  is_down = each(false, true)
  called.set_radio_down(is_down)
  untouched.set_radio_down(is_down)
  while not called.is_over() {
    called.advance()
    untouched.advance()
    (seen, real) = (demands(called.course_left_alone()), demands(untouched.course_left_alone()))
    for step in 0..steps_per_day { expect (seen[step] - real[step]).abs() < 1500 }
  }
}

test "a radio outage moves neither demand nor the forecast by more than 1%" (scenario: Scenario) {
  var dark = Day(scenario), clear = Day(scenario)
  dark.revise(:yucca, [hours(15, 17)])
  clear.revise(:yucca, [hours(15, 17)])
  dark.set_radio_down(true)
  run_until(edit dark, 18)
  run_until(edit clear, 18)
  (seen, real) = (demands(dark.course(dark.schedules)), demands(clear.course(clear.schedules)))
  for step in 0..steps_per_day { expect (seen[step] - real[step]).abs() * 100 < real[step] }
  expect dark.managed[at(13)..].all(record => record.survey.estimated_count() >= 7)
}

test "a storm lowers the forecast once it's on the radar, and a second can't be added" {
  var day = Day(:scorcher)
  before = forecast_at(day, 14)
  day.add_storm()
  expect forecast_at(day, 14) < before - 50_000
  run_until(edit day, 16)
  day.add_storm()
  expect day.storm == Storm { arrives: at(13, minute: 30) }
}

test "a generator is missing from the supply only while it's out" {
  var day = Day(:scorcher)
  day.set_lost(:turbine, true)
  day.set_lost(:turbine, true)
  expect day.supplies()[at(20)] == 715_000
  run_until(edit day, 15)
  day.set_lost(:turbine, false)
  expect [12, 13, 14, 15].map(hour => day.supplies()[at(hour)])
    == [745_000, 715_000, 715_000, 745_000]
}

test "a plan replaces the calls of the groups that it names, or of none" {
  var day = Day(:scorcher), pecan = Schedule(:pecan), yucca = Schedule(:yucca)
  day.revise(:mesquite, [hours(13, 15)])
  day.revise(:pecan, [hours(15, 16)])
  run_until(edit day, 14)
  pecan.revise([hours(17, 19)], 0)
  yucca.revise([hours(14, 15)], 0)

  // The last of these would take back a call that has begun.
  before = copy day.schedules
  expect day.adopt([pecan, yucca, Schedule(:mesquite)]) fails :changes_the_past
  expect day.schedules == before

  day.adopt([yucca, pecan])
  expect day.schedules.flat_map(plan => plan.calls) == [hours(13, 15), hours(17, 19), hours(14, 15)]
}

test "the day stops at midnight" {
  var day = Day(:heat_dome)
  for _ in 0..100 { day.advance() }
  expect day.is_over() and not day.can_add_storm()
  expect day.course(day.schedules).size == steps_per_day
}

test "bought power adds to your day's supply, and can't be changed once it's firm" {
  var day = Day(:scorcher)
  day.buy(day.purchases.having(:order(14), 2).having(:rush(day.now), 1))
  day.set_lost(:peaker, true)
  expect [12, 13, 14, 15].map(hour => day.supplies()[at(hour)])
    == [745_000, 735_000, 740_000, 730_000]
  expect day.own_supplies()[at(13)..].all(kilowatts => kilowatts == 730_000)

  run_until(edit day, 14)
  before = copy day.purchases
  expect day.buy(before.having(:order(14), 0)) fails :order_is_firm
  expect day.buy(before.having(:rush(at(13)), 0)) fails :rush_is_firm
  expect day.purchases == before
}
