// How figures are written.
import ../model/supply

// Demand is rounded up, so that a shortfall is never shown as nothing.
pub fn megawatts(kilowatts: Int) -> Int { kilowatts.ceil_div(1000) }

pub fn power(kilowatts: Int) -> Text { "{megawatts(kilowatts)} MW" }

pub fn margin(spare: Int) -> Text {
  if spare < 0 { "{power(-spare)} short" } else { "{spare / 1000} MW spare" }
}

pub fn margin_tone(spare: Int) -> Literal {
  if spare < 0 { "is-short" } else if spare < supply.reserve { "is-tight" } else { "is-safe" }
}

// `tenths` is in tenths of a megawatt-hour.
pub fn energy(tenths: Int) -> Text {
  "{if tenths < 0 { "−" } else { "" }}{tenths.abs() / 10}.{tenths.abs() % 10} MWh"
}

pub fn signed_degrees(degrees: F64) -> Text {
  "{if degrees < 0.0 { "−" } else { "+" }}{degrees.abs().to_fixed(1)}°F"
}

expect [-1, 0, 999, 15_000].map(margin) == ["1 MW short", "0 MW spare", "0 MW spare", "15 MW spare"]
expect [-1, 0, 14_999, 15_000].map(margin_tone) == ["is-short", "is-tight", "is-tight", "is-safe"]
expect [0, 1234, -5].map(energy) == ["0.0 MWh", "123.4 MWh", "−0.5 MWh"]
expect [2.34, -0.5].map(signed_degrees) == ["+2.3°F", "−0.5°F"]
