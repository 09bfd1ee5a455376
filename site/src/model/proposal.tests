import ./clock { at }
import ./group { Group }
import ./helpers {
  at_once_plan, call_until, demands, follow_the_desk, hours, peak_of, real_demands, replan,
  run_until, staggered_plan,
}
import ./supply { Generator }
import ./weather { Scenario }

test "calling everyone at once makes a second peak, and the staggered plan doesn't" {
  today = Day(:scorcher)
  alone = peak_of(demands(today.course_left_alone()))
  expect peak_of(at_once_plan(today).demand) > alone + 30_000
  expect peak_of(staggered_plan(today).demand) < alone - 20_000
}

test "calling everyone at once is no longer offered when some have begun" {
  var today = Day(:scorcher)
  today.revise(:pecan, [hours(14, 16)])
  run_until(edit today, 14)
  expect all_at_once(today) is not none
  today.advance()
  expect all_at_once(today) is none
}

test "a plan that has just been accepted isn't proposed again" (scenario: Scenario) {
  var today = Day(scenario)
  today.adopt(staggered_plan(today).schedules)
  expect propose(today) is none
}

// There's power to spare, and dropping one short call isn't otherwise worth a new plan.
test "a scheduled call is dropped if its rebound would make a second peak" {
  var today = Day(:false_alarm)
  run_until(edit today, 16)
  today.add_storm()
  run_until(edit today, 17)
  today.revise(:yucca, [Call { start: at(18), end: at(18, minute: 30) }])
  quiet = demands(today.course([]))[today.now..]
  expect peak_of(quiet) < peak_of(demands(today.course(today.schedules))[today.now..]) < 725_000
  expect staggered_plan(today).demand[today.now..] == quiet
}

// Calls a group for as long as it can be before `release`, and runs on to a storm warning.
fn warned_during_call(who: Group, release: Step, warning: Step) -> Day {
  var today = Day(:false_alarm)
  call_until(edit today, who, release)
  while today.now < warning { today.advance() }
  today.add_storm()
  today
}

// There's power to spare, so only the second peak is wrong with it.
test "a call that has begun gets another release, if its rebound would make a second peak" {
  today = warned_during_call(:bluebonnet, at(18), at(15, minute: 50))
  alone = peak_of(demands(today.course_left_alone()))
  expect alone + 10_000 < peak_of(demands(today.course(today.schedules))) < 725_000
  expect peak_of(staggered_plan(today).demand) <= alone
}

test "whichever group is called when a storm comes, taking the desk's plan leaves no second peak" {
  set_time_limit(5m)
  warning = at(15, minute: each(30, 50))
  var today = warned_during_call(each(Group.all), at(17) + 2 * each(0..5), warning)
  replan(edit today)
  expect peak_of(demands(today.course(today.schedules)))
    <= peak_of(demands(today.course_left_alone()))
}

test "another group is called to cover a second peak, when it's too late to move the release" {
  var today = Day(:false_alarm)
  today.revise(:pecan, [hours(16, 18)])
  today.revise(:yucca, [Call { start: at(14, minute: 50), end: at(17, minute: 20) }])
  while today.now < at(18, minute: 10) {
    if today.now == at(15, minute: 50) { today.add_storm() }
    today.advance()
  }

  alone = peak_of(demands(today.course_left_alone()))
  expect alone < peak_of(demands(today.course(today.schedules))[today.now..]) < 725_000
  expect peak_of(staggered_plan(today).demand[today.now..]) <= alone
}

test "a plan that has gone stale is refused whole" {
  var today = Day(:heat_dome)
  plan = staggered_plan(today)
  run_until(edit today, 17)
  expect today.adopt(plan.schedules) fails :changes_the_past
  expect today.schedules.all(it => it.calls.is_empty())
}

test "following the desk keeps the lights on, where the day left alone runs short" {
  var today = Day(each(Scenario.scorcher, Scenario.heat_dome))
  follow_the_desk(edit today, at(24))
  expect peak_of(demands(today.course(today.schedules))) <= 745_000
  expect peak_of(demands(today.course_left_alone())) > 765_000
}

test "on a false alarm, the desk lets most groups off" {
  var today = Day(:false_alarm)
  follow_the_desk(edit today, at(24))
  expect today.schedules.count(plan => not plan.calls.is_empty()) <= 2
}

test "there's nothing to propose at midnight, or once every group's hours are over" {
  var today = Day(:heat_dome)
  today.set_lost(:steam_unit, true)
  run_until(edit today, each(22, 24))
  expect propose(today) is none and all_at_once(today) is none
}

test "with one kind of trouble, following the desk raises neither the metered nor the real peak" {
  set_time_limit(120s)
  var today = Day(each(Scenario.all))
  follow_the_desk(edit today, at(each(13, 15, 17)))
  match each("storm", "generator", "radio") {
    "storm" => today.add_storm()
    "generator" => today.set_lost(Generator.steam_unit, true)
    else => today.set_radio_down(true)
  }

  follow_the_desk(edit today, at(24))
  expect peak_of(demands(today.course(today.schedules)))
    <= peak_of(demands(today.course_left_alone()))
  expect peak_of(real_demands(today, today.managed)) <= peak_of(real_demands(today, today.alone))
}
