fn start() -> Survey {
  Survey { readings: [:measured(100), :measured(200), :measured(300)] }
}

test "a silent district follows the ones that reported, and is labeled" {
  next = start().moved_with([110, 220, none])
  expect next.readings == [:measured(110), :measured(220), :estimated(330)]
  expect (next.total(), next.measured_total(), next.estimated_count()) == (660, 330, 1)
}

test "a real fall is carried to a silent district at the same rate" {
  expect start().moved_with([none, 180, none]).readings
    == [:estimated(90), :measured(180), :estimated(270)]
}

test "an estimate is rounded up, by less than a kilowatt" {
  expect start().moved_with([none, none, 301]).readings
    == [:estimated(101), :estimated(201), :measured(301)]
}

test "a district that last drew nothing gives no trend to follow" {
  idle = Survey { readings: [:measured(0), :measured(200)] }
  expect idle.moved_with([50, none]).readings == [:measured(50), :estimated(200)]
}

test "when every meter is silent demand holds, and then catches up" {
  dark = start().moved_with([none, none, none])
  expect (dark.total(), dark.estimated_count()) == (600, 3)
  expect dark.moved_with([150, none, none]).total() == 900
}

test "estimates are raised by the same share to a likely demand, and never lowered to one" {
  dark = start().moved_with([none, none, none])
  expect dark.raised_to(660).readings == [:estimated(110), :estimated(220), :estimated(330)]
  expect dark.raised_to(540) == dark
}

test "a district that comes back replaces its estimate" {
  expect start().moved_with([100, 200, none]).moved_with([100, 200, 290]).readings[2]
    == :measured(290)
}

test "estimates are held at their earlier figures, but a lower reading still stands" {
  earlier = start().moved_with([100, none, none])
  expect earlier.moved_with([none, 180, none]).held_at(earlier).readings
    == [:estimated(100), :measured(180), :estimated(300)]
  expect earlier.moved_with([none, 220, none]).held_at(earlier).readings
    == [:estimated(110), :measured(220), :estimated(330)]
}

test "there's cause for a fall if a meter that reported twice fell, or none reported before" {
  (thin, dark) = (start().moved_with([100, none, none]), start().moved_with([none, none, none]))
  expect thin.moved_with([99, none, none]).may_fall_from(thin)
  expect not thin.moved_with([each(none, some(100)), 180, none]).may_fall_from(thin)
  expect dark.moved_with([none, 180, none]).may_fall_from(dark)
}

test "steady demand reads as steady, whichever meters go silent" (gaps: List<(Bool, Bool, Bool)>) {
  var survey = start()
  for (a, b, c) in gaps {
    survey = survey.moved_with([
      if a { none } else { 100 },
      if b { none } else { 200 },
      if c { none } else { 300 },
    ])
    expect survey.total() == 600
  }
}

test "the next survey follows the reports down, unless it's held while demand seems to be rising" {
  (rising, level) = (Hint { last_heard: 600, rise: 1 }, Hint { last_heard: 600, rise: 0 })
  thin = start().next([100, none, none], level)
  expect thin.next([none, 180, none], level).readings[2] == :estimated(270)
  expect thin.next([none, 180, none], rising).readings[2] == :estimated(300)
  expect thin.next([90, none, none], rising).readings[2] == :estimated(270)
}

test "with no reports, the next survey rises to the likely demand, and doesn't fall to it" {
  expect start().next([none, none, none], Hint { last_heard: 570, rise: 90 }).total() == 660
  expect start().next([none, none, none], Hint { last_heard: 600, rise: -60 }).total() == 600
}
