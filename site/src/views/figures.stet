// The four figures above the chart.
import ../desk
import ../model/clock { Step }
import ../model/meters { Survey }
import ./words

pub view Figures() {
  live survey = desk.today.managed[desk.now - 1].survey
  live peak = desk.whole_day.peak
  live tightest = desk.whole_day.tightest
  live degrees = desk.today.correction.degrees

  <dl class="figures">
    <div id="demand-now">
      <dt class="eyebrow">"Demand now"</dt>
      <dd class="value">{words.power(@survey.total())}</dd>
      <dd class.is-estimate={@survey.estimated_count() > 0}>{coverage(@survey)}</dd>
    </div>
    <div id="peak">
      <dt class="eyebrow">"Day's peak"</dt>
      <dd class="value">{words.power(@peak.kilowatts)}</dd>
      <dd>{when(@peak.at)}</dd>
    </div>
    <div id="margin">
      <dt class="eyebrow">"Tightest margin"</dt>
      <dd class="value {words.margin_tone(@tightest.kilowatts)}">
        {words.margin(@tightest.kilowatts)}
      </dd>
      <dd>{when(@tightest.at)}</dd>
    </div>
    <div id="correction">
      <dt class="eyebrow">"Forecast correction"</dt>
      <dd class="value">{words.signed_degrees(@degrees)}</dd>
      <dd>"on this morning's {desk.scenario.forecast_high.to_fixed(0)}°F"</dd>
    </div>
  </dl>
}

pub fn coverage(survey: Survey) -> Text {
  (estimated, all) = (survey.estimated_count(), survey.readings.size)
  if estimated == 0 {
    "all {all} districts measured"
  } else {
    "{estimated} of {all} districts estimated"
  }
}

pub fn when(step: Step) -> Text {
  time = clock.time_text(step)
  if step < desk.now { labeled("at {time}", step) } else { "forecast for {time}" }
}

// A figure from a step that's over says so if any of it was estimated.
fn labeled(figure: Str, step: Step) -> Text {
  source = desk.today.source_of(step) else return figure
  if words.caveat(source) is some(caveat) { "{figure}, {caveat}" } else { figure }
}
