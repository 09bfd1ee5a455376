// The day's demand against its supply. The drawing is stretched to fit, so its words are HTML.
import ../desk
import ../model/clock { steps_per_day }
import ../model/supply
import ./plot { Scale }
import ./words

const grid = 50_000

// The forecast's likely range. It starts from the latest reading.
live doubts = List.filled_by(steps_per_day, step => {
  if step < desk.now { 0 } else { desk.today.correction.doubt(step - desk.now) }
})

live likely_high = List.filled_by(steps_per_day, step => desk.demand[step] + @doubts[step])
live likely_low = List.filled_by(steps_per_day, step => desk.demand[step] - @doubts[step])

// The scale always has room for a usual day, so that it seldom jumps.
live scale = Scale.around(desk.demand + desk.morning + [500_000, 800_000], grid)

pub view Chart() {
  <div class="chart">
    <Legend/>
    <div class="plot">
      for tick in @scale.ticks(grid) {
        <div class="tick" style.top="{@scale.down(tick)}%"><span>{tick / 1000}</span></div>
      }
      <div class="future" style.left="{plot.across(desk.now)}%"></div>
      <Drawing/>
      <Gaps/>
      <span class="supply-label" style.top="{@scale.down(desk.today.supply_now())}%">
        "Supply " <b>{words.power(desk.today.supply_now())}</b>
      </span>
    </div>
    <Hours/>
  </div>
}

view Drawing() {
  live targets = desk.supplies.map(kilowatts => kilowatts - supply.reserve)
  live summary = "Demand peaks at {words.power(desk.whole_day.peak.kilowatts)}"
    + " at {clock.time_text(desk.whole_day.peak.at)}"

  <svg viewBox={@scale.view_box()} preserveAspectRatio="none" role="img" aria-label={@summary}>
    <polygon class="reserve" points={plot.excess(desk.supplies, @targets)}/>
    <polygon class="range" points={plot.excess(@likely_high, @likely_low, from: desk.now - 1)}/>
    <polygon class="shortfall" points={plot.excess(desk.demand, desk.supplies)}/>
    <polyline class="morning" points={plot.line(desk.morning)}/>
    <polyline class="supply" points={plot.stairs(desk.supplies)}/>
    <polyline class="forecast" points={plot.line(desk.demand, from: desk.now - 1)}/>
    <polyline class="metered" points={plot.line(desk.demand, until: desk.now)}/>
  </svg>
}

// A bar along the bottom for each step that has estimates in it, as tall as there are many.
view Gaps() {
  for step, record in desk.today.managed key step {
    count = record.survey.estimated_count()
    if count > 0 {
      <i class="gap" style.left="{plot.middle(step)}%" style.height="{count * 3}px"></i>
    }
  }
}

pub view Hours() {
  <div class="hours" aria-hidden="true">
    for step in 6..steps_per_day by 12 {
      <span style.left="{plot.across(step)}%">{clock.short_time_text(step)}</span>
    }
  </div>
}

view Legend() {
  <ul class="legend">
    <li class="unit">"MW"</li>
    <li><i class="key metered"></i>"Metered"</li>
    <li><i class="key forecast"></i>"Forecast and its range"</li>
    <li><i class="key morning"></i>"Morning forecast"</li>
    <li><i class="key reserve"></i>"Reserve"</li>
    <li><i class="key estimated"></i>"Estimated readings"</li>
  </ul>
}
