// How figures are written.
import ../model/clock
import ../model/group { Group, Terms }
import ../model/meters { Source }
import ../model/purchases { Lot }
import ../model/schedule { Call, Refusal, Schedule }
import ../model/supply

// Demand is rounded up, so that a shortfall is never shown as nothing.
pub fn megawatts(kilowatts: Int) -> Int { kilowatts.ceil_div(1000) }

pub fn power(kilowatts: Int) -> Text { "{megawatts(kilowatts)} MW" }

pub fn margin(spare: Int) -> Text {
  if spare < 0 { "{power(-spare)} short" } else { "{spare / 1000} MW spare" }
}

pub fn margin_tone(spare: Int) -> Literal {
  if spare < 0 { "is-short" } else if spare < supply.reserve { "is-tight" } else { "is-safe" }
}

pub fn caveat(source: Source) -> Text? {
  claim (result is none) == (source == :measured)

  match source {
    :measured => none
    :partly_estimated => "partly estimated"
    :wholly_estimated => "wholly estimated"
  }
}

// `tenths` is in tenths of a megawatt-hour.
pub fn energy(tenths: Int) -> Text {
  "{if tenths < 0 { "−" } else { "" }}{tenths.abs() / 10}.{tenths.abs() % 10} MWh"
}

pub fn blocks(count: Int) -> Text { power(count * purchases.block_kilowatts) }

pub fn dollars(amount: Int) -> Text { "${amount.with_commas()}" }

pub fn lot(bought_for: Lot) -> Text {
  match bought_for {
    :rush(_) => "Rush until {clock.short_time_text(bought_for.end())}"
    :order(_) => "{clock.short_time_text(bought_for.start())} hour"
  }
}

pub fn signed_degrees(degrees: F64) -> Text {
  "{if degrees < 0.0 { "−" } else { "+" }}{degrees.abs().to_fixed(1)}°F"
}

// `thousandths` is in thousandths of a degree.
pub fn warming(thousandths: Int) -> Text { signed_degrees(F64(thousandths) / 1000.0) }

pub fn span(call: Call) -> Text {
  "{clock.time_text(call.start).cut(' ').0}–{clock.time_text(call.end).cut(' ').0}"
}

pub fn hours_used(plan: Schedule) -> Text {
  minutes = plan.steps_called() * clock.minutes_per_step
  "{minutes / 60}:{(minutes % 60).zero_pad(2)}/{clock.length_text(plan.group.terms.max_steps)}"
}

pub fn window(agreed: Terms) -> Text {
  "{clock.short_time_text(agreed.opens)} and {clock.short_time_text(agreed.closes)}"
}

pub fn terms(agreed: Terms) -> Text {
  calls = agreed.max_calls.with_noun("call", "calls")
  "{calls} between {window(agreed)}, for {clock.length_text(agreed.max_steps)} in all"
}

pub fn refusal(who: Group, why: Refusal) -> Text {
  match why {
    :outside_hours => "{who.label} can only be called between {window(who.terms)}."
    :too_many_calls =>
      "{who.label} agreed to only {who.terms.max_calls.with_noun("call", "calls")} a day."
    :too_long => "{who.label} agreed to only {clock.length_text(who.terms.max_steps)} a day."
    :no_rest => "{who.label} needs an hour's rest between calls."
    :changes_the_past => "That time has already passed."
  }
}

pub fn power_refusal(why: purchases.Refusal) -> Text {
  match why {
    :line_is_full => "The line is full. It carries 40 MW in all."
    :order_is_firm => "An hour's order is firm with less than half an hour to go."
    :rush_is_firm => "There's nothing to take back. A rush is firm once the clock moves."
  }
}

expect [-1, 0, 999, 15_000].map(margin) == ["1 MW short", "0 MW spare", "0 MW spare", "15 MW spare"]
expect [-1, 0, 14_999, 15_000].map(margin_tone) == ["is-short", "is-tight", "is-tight", "is-safe"]
expect [0, 1234, -5].map(energy) == ["0.0 MWh", "123.4 MWh", "−0.5 MWh"]
expect [2.34, -0.5].map(signed_degrees) == ["+2.3°F", "−0.5°F"]
