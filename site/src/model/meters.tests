fn start() -> Survey {
  Survey { readings: [:measured(100), :measured(200), :measured(300)] }
}

test "a silent district follows the ones that reported, and is labeled" {
  next = start().next([110, 220, none])
  expect next.readings == [:measured(110), :measured(220), :estimated(330)]
  expect (next.total(), next.measured_total(), next.estimated_count()) == (660, 330, 1)
}

test "a real fall is carried to a silent district at the same rate" {
  expect start().next([none, 180, none]).readings
    == [:estimated(90), :measured(180), :estimated(270)]
}

test "an estimate is rounded up, by less than a kilowatt" {
  expect start().next([none, none, 301]).readings
    == [:estimated(101), :estimated(201), :measured(301)]
}

test "a district that last drew nothing gives no trend to follow" {
  idle = Survey { readings: [:measured(0), :measured(200)] }
  expect idle.next([50, none]).readings == [:measured(50), :estimated(200)]
}

test "when every meter is silent demand holds, and then catches up" {
  dark = start().next([none, none, none])
  expect (dark.total(), dark.estimated_count()) == (600, 3)
  expect dark.next([150, none, none]).total() == 900
}

test "estimates are raised by the same share to a likely demand, and never lowered to one" {
  dark = start().next([none, none, none])
  expect dark.raised_to(660).readings == [:estimated(110), :estimated(220), :estimated(330)]
  expect dark.raised_to(540) == dark
}

test "a district that comes back replaces its estimate" {
  expect start().next([100, 200, none]).next([100, 200, 290]).readings[2] == :measured(290)
}

test "estimates are held at their earlier figures, but a lower reading still stands" {
  earlier = start().next([100, none, none])
  expect earlier.next([none, 180, none]).held_at(earlier).readings
    == [:estimated(100), :measured(180), :estimated(300)]
  expect earlier.next([none, 220, none]).held_at(earlier).readings
    == [:estimated(110), :measured(220), :estimated(330)]
}

test "there's cause for a fall if a meter that reported twice fell, or none reported before" {
  (thin, dark) = (start().next([100, none, none]), start().next([none, none, none]))
  expect thin.next([99, none, none]).may_fall_from(thin)
  expect not thin.next([each(none, some(100)), 180, none]).may_fall_from(thin)
  expect dark.next([none, 180, none]).may_fall_from(dark)
}

test "steady demand reads as steady, whichever meters go silent" (gaps: List<(Bool, Bool, Bool)>) {
  var survey = start()
  for (a, b, c) in gaps {
    survey = survey.next([
      if a { none } else { 100 },
      if b { none } else { 200 },
      if c { none } else { 300 },
    ])
    expect survey.total() == 600
  }
}
