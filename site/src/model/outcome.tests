import ./block { Block }

test "the tightest moment needn't be the peak" {
  expect Outcome.of([70, 90, 80, 85, 60], [100, 100, 75, 75, 60]) == Outcome {
    peak: Extreme { kilowatts: 90, at: 1 },
    tightest: Extreme { kilowatts: -10, at: 3 },
    steps_short: 2,
    energy_short: 15,
  }
}

test "the rest of a day leaves out what's over" {
  rest = Outcome.of([99, 70, 80], [90, 90, 90], from: 1)
  expect (rest.peak, rest.steps_short) == (Extreme { kilowatts: 80, at: 2 }, 0)
}

test "a home that reaches its limit in two calls is counted once" {
  var homes = Block(:bluebonnet), course = List<Point>()
  for step in 0..80 {
    homes.advance(120_000, step % 40 >= 10)
    course.push(Point { demand: 0, blocks: [homes] })
  }

  expect Comfort.of_group(:bluebonnet, course[..10]) == Comfort {}
  expect Comfort.of_group(:bluebonnet, course)
    == Comfort { most_warming: 4000, homes_at_limit: 7200 }
}
