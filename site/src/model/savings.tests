import ./day { Day }
import ./helpers { hours, run_until }

fn so_far(today: Day) -> Savings {
  Savings.of_town(
    today.course_left_alone()[..today.now],
    today.course(today.schedules)[..today.now],
  )
}

test "savings are what was eased, less the rebound that has come and is still to come" {
  savings = Savings.between([100, 100, 100, 100], [40, 50, 160, 100], 30)
  expect (savings.eased, savings.rebound, savings.owed, savings.net) == (110, 60, 30, 20)
}

test "rounded savings still add up" {
  rounded = Savings.between([900, 0], [0, 290], 290).in_tenths()
  expect (rounded.eased, rounded.rebound, rounded.owed, rounded.net) == (2, 1, 0, 1)
}

test "at no time of day is more reported than ends up being saved" {
  var today = Day(:heat_dome), reported = List<Int>()
  today.revise(:bluebonnet, [hours(14, 15), hours(17, 19)])
  today.revise(:armadillo, [hours(18, 22)])
  while not today.is_over() {
    today.advance()
    reported.push(so_far(today).net)
  }

  final = so_far(today)
  expect reported.all(net => net <= final.net)
  expect 0 < final.net < final.eased / 3
}

test "one group's easing doesn't hide another's rebound" {
  var today = Day(:scorcher)
  today.revise(:live_oak, [hours(15, 16)])
  today.revise(:yucca, [hours(16, 18)])
  run_until(edit today, 17)
  expect so_far(today).rebound > 10_000
}

test "silent meters save nothing" {
  var today = Day(:scorcher)
  today.set_radio_down(true)
  run_until(edit today, 18)
  expect so_far(today) == Savings.between([], [], 0)
}
