// How far the day is running from its morning forecast, as learned from the meters. It's a Kalman
// filter with one unknown: how many degrees hotter the town behaves than it was forecast to be.
import ./town { Sample }

// What one more degree adds to the town's demand.
const kilowatts_per_degree = 7000.0

// How far the unknown may wander in a step, as a variance.
const wander = 0.035

// How much further it may wander in a step of a storm, whose steam can add 0.4° in that time.
const storm_wander = 0.2

pub data Correction { degrees: F64 = 0.0, variance: F64 = 4.0 }

// `expected` is the demand that this correction would have forecast for the step. The fewer
// districts a sample covers, the less it counts, and a step with no sample only adds doubt.
pub fn Correction.learn(edit self, expected: Int, found: Sample?) {
  claim if found is none { identical(@degrees, old @degrees) }

  @variance += wander
  sample = found else return
  noise = (0.25 + 0.9 * (1.0 - sample.coverage)).powi(2)
  gain = @variance / (@variance + noise)
  @degrees += gain * (sample.demand - F64(expected)) / kilowatts_per_degree
  @variance *= 1.0 - gain
}

// Trusts what was learned before a storm less, so that new readings count for more.
pub fn Correction.unsettle(edit self) {
  claim identical(@degrees, old @degrees)

  @variance += storm_wander
}

// How many kilowatts a forecast may be out by, at two standard deviations.
pub fn Correction.doubt(self, steps_ahead: Int) -> Int {
  (2.0 * (@variance + wander * F64(steps_ahead)).sqrt() * kilowatts_per_degree).to_int_clamped()
}

test "a surprise counts for less when fewer meters saw it" {
  var full = Correction { variance: 0.0275 }, thin = Correction { variance: 0.0275 }
  full.learn(700_000, Sample { demand: 714_000.0, coverage: 1.0 })
  thin.learn(700_000, Sample { demand: 714_000.0, coverage: 0.3 })
  expect full.degrees.is_near(1.0, 0.001)
  expect 0.0 < thin.degrees < 0.2
}

test "silence leaves the forecast where it was, and widens its range" {
  var correction = Correction { degrees: 2.0, variance: 0.1 }
  before = correction.doubt(0)
  correction.learn(700_000, none)
  expect correction.degrees == 2.0 and correction.doubt(0) > before
}
