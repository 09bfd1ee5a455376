import ../clock { at }
import ../helpers { at_once_plan, metered_demands, run_until }

// A storm is added to the day after some of its steps are over, and mustn't change those.
test "a late reading is just what its meter would have reported" {
  set_time_limit(120s)
  var day = Day(each(Scenario.all))
  day.adopt(at_once_plan(day).schedules)
  run_until(edit day, each(13, 16, 19, 23))
  day.add_storm()
  run_until(edit day, 24)
  for past in [day.managed, day.alone] {
    for step, record in past {
      kept = day.kept_readings(step, record.blocks)
      for i, reading in record.survey.readings {
        expect reading is :estimated(_) or reading == :measured(kept[i])
      }
    }
  }
}

test "what was needed is the demand above the town's own supply, up to what was bought" {
  var day = Day(:scorcher)
  day.set_radio_down(true)
  day.buy(day.purchases.having(:order(14), 8).having(:order(16), 8).having(:order(17), 1))
  run_until(edit day, 24)

  // There's no shortfall at 2 PM, the line covers all of it at 4 PM, and at 5 PM one block can't.
  over = metered_demands(day, day.managed).map(demand => max(demand - 745_000, 0))
  expect over[at(14)..at(15)].sum() == 0 and over[at(17)..at(18)].all(short => short > 5000)
  expect day.reckoning()?.needed == over[at(16)..at(17)].sum() + 6 * 5000
}
