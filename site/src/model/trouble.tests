// Days with several kinds of trouble at once, judged by what the town really drew.
import ./clock { Step, at, steps_per_day }
import ./day { Day }
import ./group { Group }
import ./helpers {
  Trouble, at_once_plan, call_until, demands, follow_the_desk, peak_of, real_demands,
  staggered_plan,
}
import ./outcome { Outcome }
import ./proposal
import ./schedule { Schedule }
import ./supply { Generator }
import ./weather { Scenario }

fn replanned_day(scenario: Scenario, trouble: Trouble, until: Step = steps_per_day) -> Day {
  var today = Day(scenario)
  follow_the_desk(edit today, until, trouble: trouble)
  today
}

// The real peaks of your day, and of the one left alone.
fn real_peaks(today: Day) -> (Int, Int) {
  (peak_of(real_demands(today, today.managed)), peak_of(real_demands(today, today.alone)))
}

test "demand is within 2%, unless no meter reported and it was held so as not to fall" {
  set_time_limit(120s)
  var today = Day(each(Scenario.all))
  trouble = Trouble { storm: at(13) + 2 * each(0..24), outage: at(each(13, 15, 17)) }
  today.adopt(at_once_plan(today).schedules)
  while not today.is_over() {
    _ = trouble.strike(edit today)
    today.advance()
  }

  for past in [today.managed, today.alone] {
    real = real_demands(today, past)
    for step, record in past {
      if record.survey.estimated_count() == 10 {
        expect record.survey.total() >= past[step - 1].survey.total()
        if record.survey.total() == past[step - 1].survey.total() { continue }
      }

      expect (record.survey.total() - real[step]).abs() * 50 < real[step]
    }
  }
}

// The rain silences the most meters about nine steps after the warning.
test "whichever readings are missing, demand is never shown 2% under what the town drew" {
  set_time_limit(120s)
  var today = Day(each(Scenario.all))
  storm = at(13) + 3 * each(0..14)

  // Every group is released at the same time, so that they rebound together.
  release = storm + each(5, 8, 11)
  for who in Group.all { call_until(edit today, who, release) }
  while not today.is_over() {
    _ = Trouble { storm, outage: at(13) }.strike(edit today)
    today.advance()
  }

  for past in [today.managed, today.alone] {
    real = real_demands(today, past)
    for step, record in past { expect record.survey.total() * 100 > real[step] * 98 }
  }
}

// The town cools fastest from the fourth step after the warning to the seventh. The second district
// isn't wired.
test "estimates follow a storm down, even when no meter has reported twice running" {
  var falls = 0
  for storm in at(13)..at(19) {
    var today = Day(:scorcher)
    while today.now < storm + 9 {
      _ = Trouble { storm, outage: at(13) }.strike(edit today)
      today.advance()
    }

    for step in storm + 4..storm + 8 {
      (earlier, later) = (today.alone[step - 1].survey, today.alone[step].survey)
      if later.source() == :wholly_estimated or later.may_fall_from(earlier) { continue }
      expect later.readings[1].kilowatts() < earlier.readings[1].kilowatts()
      falls += 1
    }
  }

  expect falls > 0
}

test "while no meter reports, demand follows the climb after a storm" {
  today = replanned_day(:false_alarm, Trouble { storm: at(16), outage: at(16) })
  (real, six) = (real_demands(today, today.alone), at(18))
  expect today.alone[six - 3..=six].all(record => record.survey.estimated_count() == 10)
  expect today.alone[six].survey.total() * 100 / real[six] == 99
  expect (today.alone[six + 1].survey.total() - real[six + 1]).abs() * 100 < real[six + 1]
}

test "a shortfall still shows when its step has no readings" {
  var today = Day(:scorcher)
  today.adopt(at_once_plan(today).schedules)
  trouble = Trouble { storm: at(16, minute: 10), outage: at(13) }
  while today.now < at(18, minute: 10) {
    _ = trouble.strike(edit today)
    today.advance()
  }

  today.set_lost(:steam_unit, true)
  today.set_lost(:turbine, true)
  step = today.now
  today.advance()
  expect today.source_of(step) == :wholly_estimated
  expect real_demands(today, today.managed)[step] > today.own_supply_now() + 20_000
  expect today.managed[step].survey.total() > today.own_supply_now()
}

test "with a storm, an outage and a lost generator, replanning doesn't raise the real peak" {
  set_time_limit(5m)
  trouble = Trouble {
    storm: at(13) + 3 * each(0..11),
    outage: at(each(13, 18)),
    loss: if each(false, true) { (at(16), Generator.turbine) } else { none },
  }

  (managed, alone) = real_peaks(replanned_day(each(Scenario.all), trouble))
  expect managed <= alone
}

// The forecast used to learn of the steam so slowly that Bluebonnet was released into it, and the
// town ran short.
test "the forecast keeps up with the steam after a storm, though few meters report" {
  trouble = Trouble { storm: at(15, minute: 20), outage: at(each(13..=17)) }
  (managed, alone) = real_peaks(replanned_day(:false_alarm, trouble))
  expect managed <= alone < 745_000
}

fn rest_of(today: Day, schedules: [Schedule]) -> Outcome {
  Outcome.of(demands(today.course(schedules)), today.supplies(), from: today.now)
}

// Three calls are still to come, and one's rebound would top the peak without them by 0.1 MW.
test "one call's second peak doesn't cost the desk all of its calls to come" {
  trouble = Trouble { storm: at(14, minute: 30), loss: (at(13), Generator.steam_unit) }
  today = replanned_day(:false_alarm, trouble, until: at(17))
  plan = staggered_plan(today)
  (before, after) = (rest_of(today, today.schedules), rest_of(today, plan.schedules))
  expect after.peak.kilowatts < before.peak.kilowatts
  expect after.energy_short < before.energy_short * 5 / 4
}

// A flatter day can be short for a little longer. A megawatt-hour is 6000 kilowatts for one step.
test "a new plan adds at most 1 MWh to a shortfall, and 1 more for each MW off the peak" {
  set_time_limit(5m)
  trouble = Trouble { storm: at(13) + 3 * each(0..11), loss: (at(13), each(Generator.all)) }
  var today = Day(each(Scenario.all))
  while not today.is_over() {
    is_due = trouble.strike(edit today) or today.now % 3 == 0
    if is_due and proposal.propose(today) is some(plan) {
      (before, after) = (rest_of(today, today.schedules), rest_of(today, plan.schedules))
      cut = max(before.peak.kilowatts - after.peak.kilowatts, 0)
      expect after.energy_short - before.energy_short <= 6000 + 6 * cut
      today.adopt(plan.schedules)
    }

    today.advance()
  }
}

test "a call that's no longer needed after a storm warning is released before it can make a peak" {
  trouble = Trouble { storm: at(15, minute: 50), outage: at(17), loss: (at(15), Generator.peaker) }
  expect real_peaks(replanned_day(:false_alarm, trouble)) == (720_254, 720_254)
}

// README.md gives this day, as a limit of what the desk can promise.
test "a forecast that's too low can still let the rebound make a real second peak" {
  trouble = Trouble { storm: at(15, minute: 50), outage: at(13), loss: (at(13), Generator.peaker) }
  expect real_peaks(replanned_day(:false_alarm, trouble)) == (723_056, 720_254)
}

test "estimates can show a second peak that wasn't quite there, until the late readings are in" {
  today = replanned_day(:false_alarm, Trouble { storm: at(15, minute: 30), outage: at(18) })
  expect real_peaks(today) == (735_833, 736_015)
  expect [today.managed, today.alone].map(past => past.map(record => record.survey.total()).max())
    == [736_502, 735_111]
  final = today.reckoning() else panic("it isn't midnight")
  expect final.managed.peak.kilowatts < final.alone.peak.kilowatts
}
