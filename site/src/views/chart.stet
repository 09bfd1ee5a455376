// The day's demand against its supply. The drawing is stretched to fit, so its words are HTML.
import ../desk
import ../model/clock { steps_per_day }
import ../model/supply
import ../model/weather { Storm }
import ../offer
import ./figures
import ./plot { Scale }
import ./readout { Probe }
import ./words

const grid = 50_000

// The forecast's likely range. It starts from the latest reading.
live doubts = List.filled_by(steps_per_day, step => {
  if step < desk.now { 0 } else { desk.today.correction.doubt(step - desk.now) }
})

live likely_high = List.filled_by(steps_per_day, step => desk.demand[step] + @doubts[step])
live likely_low = List.filled_by(steps_per_day, step => desk.demand[step] - @doubts[step])

var is_zoomed = true

// Zoomed in, the chart lets the morning and the night run off its foot, but never the present. It
// always has room for a usual day, so that it seldom jumps.
live scale = {
  offered = offer.plan?.demand else desk.demand
  evening = if desk.is_over { clock.at(20) } else { max(desk.now, clock.at(20)) }
  until = if @is_zoomed { evening } else { steps_per_day }
  from = if @is_zoomed { clock.at(12) } else { 0 }
  shown = desk.demand[from..until] + offered[from..until] + desk.alone_demand[from..until]
  highest = max(desk.demand.max() else 0, offered.max() else 0)
  Scale.around(shown + [highest, 600_000, 800_000], grid)
}

pub view Chart() {
  <div class="chart">
    <Legend/>
    <div class="plot">
      for tick in @scale.ticks(grid) {
        <div class="tick" style.top="{@scale.down(tick)}%"><span>{tick / 1000}</span></div>
      }
      <div class="future" style.left="{plot.across(desk.now)}%"></div>
      if desk.today.storm is some(storm) { <StormBand storm={storm}/> }
      <Drawing/>
      <Gaps/>
      <Probe/>
      <button class="zoom small" on.click={@is_zoomed = not @is_zoomed}>
        if @is_zoomed { "Zoom out" } else { "Zoom in" }
      </button>
      <span class="supply-label" style.top="{@scale.down(desk.today.own_supply_now())}%">
        {supply_name()} " " <b>{words.power(desk.today.own_supply_now())}</b>
      </span>
    </div>
    <Hours/>
  </div>
}

// The white line is the town's own supply, which is all that there is until something's bought.
fn supply_name() -> Text {
  if desk.has_bought { "Own supply" } else { "Supply" }
}

// A key stands for the whole line, so it says which part has this figure.
fn supply_text() -> Text {
  latest = desk.today.own_supply_now()
  text = "{supply_name()} {words.power(latest)}"
  before = desk.own_supplies.find_last_where(kilowatts => kilowatts != latest) else return text
  "{text} from {clock.time_text(before + 1)}"
}

view Drawing() {
  live targets = desk.supplies.map(kilowatts => kilowatts - supply.reserve)
  live with_orders =
    List.filled_by(steps_per_day, step => desk.own_supplies[step] + desk.bought.ordered(step))
  live summary = "Demand peaks at {words.power(desk.whole_day.peak.kilowatts)}"
    + " ({figures.when(desk.whole_day.peak.at)})"

  <svg viewBox={@scale.view_box()} preserveAspectRatio="none" role="img" aria-label={@summary}>
    <polygon class="reserve" points={plot.band(desk.supplies, @targets)}/>
    if desk.has_bought {
      <polygon class="ordered" points={plot.band(@with_orders, desk.own_supplies)}/>
      <polygon class="rushed" points={plot.band(desk.supplies, @with_orders)}/>
    }
    <polygon class="range" points={plot.excess(@likely_high, @likely_low, from: desk.now - 1)}/>
    if desk.has_calls {
      <polygon class="eased" points={plot.excess(desk.alone_demand, desk.demand)}/>
      <polygon class="rebound" points={plot.excess(desk.demand, desk.alone_demand)}/>
      <polyline class="alone" points={plot.line(desk.alone_demand)}/>
    }
    <polygon class="shortfall" points={plot.excess(desk.demand, desk.supplies)}/>
    <polyline class="morning" points={plot.line(desk.morning)}/>
    if desk.has_bought {
      <polyline class="bought" points={plot.stairs(desk.supplies)}/>
    }
    <polyline class="supply" points={plot.stairs(desk.own_supplies)}/>
    <polyline class="forecast" points={plot.line(desk.demand, from: desk.now - 1)}/>
    if offer.plan is some(plan) {
      <polyline
        class="offered {offer.choice.name}"
        points={plot.line(plan.demand, from: desk.now - 1)}
      />
    }
    <polyline class="metered" points={plot.line(desk.demand, until: desk.now)}/>
  </svg>
}

view StormBand(storm: Storm) {
  live length = min(weather.storm_steps, steps_per_day - storm.arrives)

  <div
    class="storm-band"
    style.left="{plot.across(storm.arrives)}%"
    style.width="{plot.across(@length)}%"
  >
    "Storm"
  </div>
}

// A bar along the bottom for each step that has estimates in it, as tall as there are many.
view Gaps() {
  for step, record in desk.today.managed key step {
    count = record.survey.estimated_count()
    if count > 0 {
      <i class="gap" style.left="{plot.middle(step)}%" style.height="{count * 3}px"></i>
    }
  }
}

pub view Hours() {
  <div class="hours" aria-hidden="true">
    for step in 6..steps_per_day by 12 {
      <span style.left="{plot.across(step)}%">{clock.short_time_text(step)}</span>
    }
  </div>
}

view Legend() {
  <ul class="legend">
    <li class="unit">"MW"</li>
    <li><i class="key metered"></i>"Metered"</li>
    <li><i class="key forecast"></i>"Forecast"</li>
    if offer.plan is not none {
      <li><i class="key offered {offer.choice.name}"></i>"With this plan"</li>
    }
    if desk.has_calls {
      <li><i class="key alone"></i>"Left alone"</li>
      <li><i class="key eased"></i>"Eased"</li>
      <li><i class="key rebound"></i>"Rebound"</li>
    }
    <li><i class="key morning"></i>"Morning forecast"</li>
    <li><i class="key estimated"></i>"Estimated readings"</li>

    // Demand can pass through any part of the plot, so the supply and reserve are named outside it.
    <li class="supply-key"><i class="key supply"></i>{supply_text()}</li>
    if desk.has_bought { <li><i class="key bought"></i>"With bought power"</li> }
    <li class="reserve-key"><i class="key reserve"></i>"{words.power(supply.reserve)} reserve"</li>
  </ul>
}
