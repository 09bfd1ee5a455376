// The weather that was forecast, and the weather that comes. Temperatures are in Fahrenheit.
import math { pi }
import ./clock { Step }
import ./home { Heat }

// `miss` is how much hotter the afternoon turns out than the morning's forecast said.
pub table Scenario | label: Str                      | forecast_high: F64 | miss: F64 | seed: Int {
  scorcher         | "Monday: hotter than they said" | 103.0              | 4.5       | 11
  heat_dome        | "Tuesday: the heat dome"        | 106.5              | 2.5       | 23
  false_alarm      | "Wednesday: a false alarm?"     | 108.0              | -4.5      | 37
}

pub const storm_steps = 12

pub data Storm { arrives: Step }

// How hard it's raining, from 0 to 1.
pub fn Storm.rain(self, step: Int) -> F64 {
  if step < @arrives or step >= @arrives + storm_steps { return 0.0 }
  (pi * (F64(step - @arrives) + 0.5) / F64(storm_steps)).sin()
}

// The weather is hard to predict during a storm, and for an hour after it.
pub fn Storm.is_unsettling(self, step: Int) -> Bool {
  @arrives <= step < @arrives + storm_steps + clock.steps_per_hour
}

// The degrees that a storm adds afterward, as the wet ground steams. Radar doesn't show this.
fn Storm.steam(self, step: Int) -> F64 {
  3.0 * ease(F64(step - @arrives - storm_steps / 2) / F64(storm_steps))
}

// `sun` and `rain` run from 0 to 1, and `steam` is in degrees.
pub data Weather { air: F64, sun: F64, rain: F64, steam: F64 = 0.0 }

pub fn Weather.heat(self) -> Heat {
  ((@air + 7.0 * @sun + @steam) * F64(home.degree)).to_int_clamped(70_000, 125_000)
}

// What the desk can know: a forecast high, and a storm once it's on the radar.
pub fn expected(high: F64, storm: Storm?, step: Int) -> Weather {
  hour = clock.hour_of(step)
  rain = storm?.rain(step) else 0.0
  clear_sun = max((pi * (hour - 7.0) / 13.6).sin(), 0.0)
  Weather {
    air: high - 24.0 * (1.0 - bell(hour, 16.6, 5.5)) - 11.0 * rain,
    sun: clear_sun * (1.0 - 0.8 * rain),
    rain,
  }
}

// The forecast's miss builds up through the day, so the desk has to keep correcting for it.
pub fn actual(scenario: Scenario, storm: Storm?, step: Int) -> Weather {
  miss = scenario.miss * ease((clock.hour_of(step) - 6.0) / 10.0)
  Weather {
    ..expected(scenario.forecast_high + miss, storm, step),
    steam: storm?.steam(step) else 0.0,
  }
}

// A hump that's 1 at `middle`, and has fallen to about a third at `width` to either side.
pub fn bell(x: F64, middle: F64, width: F64) -> F64 { (-((x - middle) / width).powi(2)).exp() }

// Rises smoothly from 0 to 1 as `x` does.
fn ease(x: F64) -> F64 {
  part = x.clamp(0.0, 1.0)
  part * part * (3.0 - 2.0 * part)
}

test "the afternoon is as much hotter than its forecast as the scenario says" {
  expect actual(:scorcher, none, clock.at(16, minute: 40)).air.is_near(107.5, 0.05)
  expect actual(:false_alarm, none, clock.at(16, minute: 40)).air.is_near(103.5, 0.05)
}

test "a storm changes nothing until it arrives, then cools the town and leaves it steamy" {
  storm = Storm { arrives: clock.at(14) }
  changes = [13, 15, 17].map(hour => {
    actual(:scorcher, storm, clock.at(hour)).heat() - actual(:scorcher, none, clock.at(hour)).heat()
  })

  expect changes[0] == 0 and changes[1] < -12_000 and (changes[2] - 3000).abs() <= 1
}
