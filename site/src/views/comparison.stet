// The forecaster's day beside an identical one that was left alone.
import fields
import extra/data_table
import ../desk
import ../model/clock
import ../model/outcome { Comfort, Outcome }
import ../model/outlook { Point }
import ../model/savings { Savings }
import ./figures { when }
import ./words

data Line { measure: Text, managed: Text, alone: Text }
Line is fields.Fields

const measures: List<Text> = [
  "Peak demand",
  "Tightest margin",
  "Time short of supply",
  "Energy short",
  "Energy saved after rebound",
  "Warmest home, above its setpoint",
  "Homes that reached their limit",
]

// One figure for each of the measures.
fn column_of(day: Outcome, course: [Point]) -> List<Text> {
  comfort = Comfort.of_town(course)
  [
    "{words.power(day.peak.kilowatts)} ({when(day.peak.at)})",
    "{words.margin(day.tightest.kilowatts)} ({when(day.tightest.at)})",
    clock.length_text(day.steps_short),
    words.energy(savings.tenths(day.energy_short)),
    words.energy(Savings.of_town(desk.alone_course, course).in_tenths().net),
    words.warming(comfort.most_warming),
    comfort.homes_at_limit.with_commas(),
  ]
}

pub view Comparison() {
  live managed = column_of(desk.whole_day, desk.course)
  live alone = column_of(desk.left_alone, desk.alone_course)
  live lines = List.filled_by(measures.size, i => Line {
    measure: measures[i],
    managed: @managed[i],
    alone: @alone[i],
  })

  live columns = [
    data_table.column("measure", "Whole day", sortable: false),
    data_table.column("managed", "Your day", sortable: false, numeric: true),
    data_table.column("alone", "Left alone", sortable: false, numeric: true),
  ]
  live table = data_table.table(@lines, line => line.measure, @columns)

  <p class="muted">
    "The day left alone has the same weather, generators and lost readings, but nobody is called and nothing is bought."
    " On both days, the peak, margin and shortfall count the estimates for those readings."
    if not desk.is_over { " The hours after {clock.time_text(desk.now)} are forecast." }
  </p>
  <data_table.Table table={@table} label="Your day and the day left alone"/>
}
