// The things that the forecaster can make go wrong. Each befalls the day left alone too.
import icons { Icon }
import ../desk
import ../model/clock
import ../model/supply { Generator }
import ../model/weather
import ./words

pub view Trouble() {
  <section class="panel trouble" aria-labelledby="trouble-title">
    <h2 id="trouble-title" class="eyebrow">"Make trouble"</h2>
    <div class="pair">
      <button class="storm" disabled={not desk.today.can_add_storm()} on.click={desk.add_storm()}>
        <Icon name={icons.cloud_lightning}/>{storm_label()}
      </button>
      <button
        class="radio"
        aria-pressed={desk.today.is_radio_down}
        disabled={desk.is_over}
        on.click={desk.set_radio_down(not desk.today.is_radio_down)}
      >
        <Icon name={icons.wifi_off}/>"Meter outage"
      </button>
    </div>
    <div class="generators" role="group" aria-label="Lose a generator">
      for unit in Generator.all { <GeneratorButton unit={unit}/> }
    </div>
  </section>
}

fn storm_label() -> Text {
  storm = desk.today.storm else return "Thunderstorm"
  if desk.now < storm.arrives { return "Due {clock.time_text(storm.arrives)}" }
  if desk.now < storm.arrives + weather.storm_steps { "Storm overhead" } else { "Storm has passed" }
}

view GeneratorButton(unit: Generator) {
  live is_lost = desk.today.lost.has(unit)

  <button
    class="generator {unit.name}"
    class.lost={@is_lost}
    disabled={desk.is_over}
    on.click={desk.set_lost(unit, not @is_lost)}
  >
    <span>"{if @is_lost { "Restore" } else { "Lose" }} {words.power(unit.kilowatts)}"</span>
    <small>{unit.label}</small>
  </button>
}
