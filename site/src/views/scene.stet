// The town across the top of the page: its weather, and a block of sample homes for each group.
import ../cursor
import ../desk
import ../model/clock
import ../model/block { Block }
import ../model/home { Home, degree }
import ./sky { Sky }
import ./transport { Transport }

pub view Scene() {
  live step = cursor.step

  <section class="scene" aria-label="The town">
    <Sky step={@step}/>
    <div class="controls"><Transport/></div>
    <p class="weather">
      <b>"{desk.today.weather_at(@step).air.to_fixed(0)}°F"</b>
      <span>{caption()}</span>
    </p>
    <ul class="blocks">
      for homes in desk.course[@step].blocks key Int(homes.group) { <Street homes={homes}/> }
    </ul>
  </section>
}

fn caption() -> Text {
  step = cursor.pointed else return "outside"
  "{if step < desk.now { "at" } else { "forecast for" }} {clock.time_text(step)}"
}

table Activity | label: Str {
  cooling      | "normal"
  easing       | "easing"
  resumed      | "resumed"
  rebounding   | "rebound"
}

fn activity(sample: Home) -> Activity {
  match sample.mode {
    :eased => :easing
    :resumed => :resumed
    :normal => if sample.warming() > 0 { :rebounding } else { :cooling }
  }
}

// What a block is doing, with the warming of its warmest home.
fn status(homes: Block) -> (Activity, Text) {
  if homes.resumed_count() > 0 {
    return (:resumed, "{homes.resumed_count()} of {homes.homes.size} resumed")
  }

  doing =
    homes.homes.map(activity).first_where(it => it != :cooling) else return (:cooling, "normal")
  (doing, "{doing.label} +{(F64(homes.most_warming()) / F64(degree)).to_fixed(1)}°")
}

view Street(homes: Block) {
  live state = status(homes)

  <li id="street-{homes.group.name}">
    <svg viewBox="0 0 120 34" aria-hidden="true">
      for i, sample in homes.homes key i {
        <House sample={sample} x={i % 6 * 19 + i / 6 * 7} y={i / 6 * 17}/>
      }
    </svg>
    <b>{homes.group.label}</b>
    <span class={@state.0.name}>{@state.1}</span>
  </li>
}

// The roof says what the air conditioner is doing, and the house fills with heat up to its limit.
view House(sample: Home, x: Int, y: Int) {
  live warmth = 9.0 * F64(sample.warming()) / F64(sample.limit - sample.setpoint)

  <g class={activity(sample).name} transform="translate({x} {y})">
    <rect class="wall" x="2" y="7" width="13" height="9"/>
    <rect class="heat" x="2" y={16.0 - @warmth} width="13" height={@warmth}/>
    <path class="door" d="M4 16v-6h3v6zM9.5 9.5h3.5v3h-3.5z"/>
    <path class="roof" d="M0 7.5L8.5 1L17 7.5z"/>
  </g>
}
