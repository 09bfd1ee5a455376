// At 75° inside and 115° outside, this home gains 0.4° in a step. Its full cooling is 0.66°.
fn sample() -> Home { Home(75_000, 1000, 10, 5) }

test "a home that's left alone holds its setpoint" {
  var home = sample()
  home.advance(115_000, false)
  expect (home.temperature, home.watts(), home.mode) == (75_000, 2000, Mode.normal)
}

test "a called home draws less and warms up, and then draws extra" {
  var home = sample()
  home.advance(115_000, true)
  expect (home.temperature, home.watts(), home.mode) == (75_235, 825, Mode.eased)
  expect home.cooling_owed() == 1175
  home.advance(115_000, false)
  expect (home.temperature, home.watts(), home.mode) == (75_000, 3160, Mode.normal)
}

test "a home that reaches its limit cools back down, though the call goes on" {
  var home = sample()
  for _ in 0..5 { home.advance(115_000, true) }
  expect (home.temperature, home.mode) == (76_000, Mode.resumed)
  home.advance(115_000, true)
  expect (home.temperature, home.watts()) == (75_730, 3300)
  for _ in 0..10 { home.advance(115_000, true) }
  expect (home.temperature, home.mode) == (75_000, Mode.resumed)
}

test "a home pays for the cooling that stops it at its limit" {
  var home = sample()
  for _ in 0..4 { home.advance(115_000, true) }
  expect home.temperature == 75_925

  // It takes in 0.390°, and has room for only 0.075° of that.
  home.advance(115_000, true)
  expect (home.temperature, home.watts()) == (76_000, 315 * 5)
}

test "a home that resumed in one call takes part in the next" {
  var home = sample()
  for _ in 0..20 { home.advance(115_000, true) }
  home.advance(115_000, false)
  home.advance(115_000, true)
  expect home.mode == :eased
}

test "no weather and no calls take a home past its limit" (
  setpoint: Setpoint,
  allowance: Allowance,
  leak: Leak,
  spells: List<(Heat, Bool)>,
) {
  var home = Home(setpoint, allowance, leak, 5)
  for (heat, is_called) in spells {
    for _ in 0..8 {
      home.advance(heat, is_called)
      expect home.temperature <= setpoint + allowance
    }
  }
}
