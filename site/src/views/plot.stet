// The geometry of the charts. Across, a unit is a step. Up, it's a thousand of whatever is plotted,
// and is negated because SVG counts downward.
import ../model/clock { steps_per_day }

// The range of a chart's upright axis.
pub data Scale { low: Int, high: Int }

// The smallest range that holds `values` and begins and ends on a multiple of `grid`.
pub fn Scale.around(values: [Int], grid: Int) -> Scale {
  low = (values.min() else 0).floor_div(grid) * grid
  Scale { low, high: max((values.max() else 0).ceil_div(grid) * grid, low + grid) }
}

pub fn Scale.view_box(self) -> Text { "0 {y(@high)} {steps_per_day} {F64(@high - @low) / 1000.0}" }

pub fn Scale.ticks(self, grid: Int) -> List<Int> {
  List.filled_by((@high - @low) / grid + 1, i => @low + i * grid)
}

// How far down the chart a value is, as a percentage.
pub fn Scale.down(self, value: Int) -> F64 { 100.0 * F64(@high - value) / F64(@high - @low) }

// How far across the chart a time is, as a percentage.
pub fn across(step: Int) -> F64 { 100.0 * F64(step) / F64(steps_per_day) }

// A step's value is drawn at the middle of its ten minutes.
pub fn middle(step: Int) -> F64 { across(step) + across(1) / 2.0 }

fn y(value: Int) -> Text { (F64(-value) / 1000.0).to_fixed(2) }

fn corners(values: [Int], from: Int, until: Int) -> List<Text> {
  List.filled_by(until - from, i => "{from + i}.5,{y(values[from + i])}")
}

pub fn line(values: [Int], from: Int = 0, until: Int = steps_per_day) -> Text {
  corners(values, from, until).join(" ")
}

// A line that holds each value for the whole of its step.
pub fn stairs(values: [Int]) -> Text { stair_corners(values).join(" ") }

fn stair_corners(values: [Int]) -> List<Text> {
  List.filled_by(2 * values.size, i => "{(i + 1) / 2},{y(values[i / 2])}")
}

// The area between two such lines.
pub fn band(upper: [Int], lower: [Int]) -> Text {
  (stair_corners(upper) + stair_corners(lower).reversed()).join(" ")
}

// The area where `upper` is above `lower`.
pub fn excess(upper: [Int], lower: [Int], from: Int = 0) -> Text {
  tops = List.filled_by(upper.size, i => max(upper[i], lower[i]))
  (corners(tops, from, upper.size) + corners(lower, from, upper.size).reversed()).join(" ")
}

expect Scale.around([470, 801], 50) == Scale { low: 450, high: 850 }
expect Scale { low: 450, high: 550 }.ticks(50) == [450, 500, 550]
expect Scale { low: 400, high: 800 }.down(700) == 25.0
expect line([1000, 2500, 4000], from: 1, until: 3) == "1.5,-2.50 2.5,-4.00"
expect stairs([1000, 2000]) == "0,-1.00 1,-1.00 1,-2.00 2,-2.00"
expect band([3000], [1000]) == "0,-3.00 1,-3.00 1,-1.00 0,-1.00"
expect excess([1000, 3000], [2000, 2000]) == "0.5,-2.00 1.5,-3.00 1.5,-2.00 0.5,-2.00"
