// The desk's day runs from 9 AM to midnight, in steps of ten minutes.

pub const minutes_per_step = 10
pub const steps_per_hour = 6
pub const first_hour = 9
pub const steps_per_day = 90

// A time of day. It also names the ten minutes that begin then, so midnight has no reading.
pub type Step = Int where 0 <= it <= steps_per_day

// `hour` is on the 24-hour clock.
pub fn at(hour: Int, minute: Int = 0) -> Step {
  (hour - first_hour) * steps_per_hour + minute / minutes_per_step
}

// The hour on the 24-hour clock, with its fraction.
pub fn hour_of(step: Int) -> F64 { F64(first_hour) + F64(step) / F64(steps_per_hour) }

pub fn time_text(step: Step) -> Text {
  minute = step % steps_per_hour * minutes_per_step
  (hour, half) = on_the_dial(step)
  "{hour}:{minute.zero_pad(2)} {half}"
}

// Leaves out the minutes of a whole hour.
pub fn short_time_text(step: Step) -> Text {
  if step % steps_per_hour != 0 { return time_text(step) }
  (hour, half) = on_the_dial(step)
  "{hour} {half}"
}

fn on_the_dial(step: Step) -> (Int, Text) {
  hour = first_hour + step / steps_per_hour
  ((hour + 11) % 12 + 1, if hour % 24 < 12 { "AM" } else { "PM" })
}

pub fn length_text(steps: Int) -> Text {
  (hours, minutes) = (steps / steps_per_hour, steps % steps_per_hour * minutes_per_step)
  if hours == 0 { return "{minutes} min" }
  if minutes == 0 { "{hours} h" } else { "{hours} h {minutes} min" }
}

expect time_text(0) == "9:00 AM"
expect time_text(at(12)) == "12:00 PM"
expect time_text(at(17, minute: 20)) == "5:20 PM"
expect time_text(steps_per_day) == "12:00 AM"
expect short_time_text(at(13)) == "1 PM"
expect short_time_text(at(13, minute: 30)) == "1:30 PM"
expect [0, 5, 12, 13].map(length_text) == ["0 min", "50 min", "2 h", "2 h 10 min"]
