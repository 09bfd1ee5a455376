// The verdict at midnight.
import ../desk
import ../model/clock
import ../model/outcome { Outcome }
import ../model/weather { Scenario }
import ./figures
import ./words

table Verdict   | headline: Str                      | tone: Literal {
  second_peak   | "The rebound made a second peak"   | "is-short"
  ran_short     | "The town ran short"               | "is-short"
  saved_the_day | "You kept the lights on"           | "is-safe"
  no_danger     | "There was enough power all along" | "is-safe"
}

fn verdict(managed: Outcome, alone: Outcome) -> Verdict {
  if words.megawatts(managed.peak.kilowatts) > words.megawatts(alone.peak.kilowatts) {
    return :second_peak
  }

  if managed.steps_short > 0 { return :ran_short }
  if alone.steps_short > 0 { :saved_the_day } else { :no_danger }
}

fn peak_change() -> Text {
  cut = words.megawatts(desk.left_alone.peak.kilowatts)
    - words.megawatts(desk.whole_day.peak.kilowatts)
  if cut == 0 { return "Your peak was the same as on the day left alone." }
  "Counting the rebound, your peak was {cut.abs()} MW {if cut > 0 { "lower" } else { "higher" }} than on the day left alone."
}

pub view Report() {
  live found = verdict(desk.whole_day, desk.left_alone)
  live next = Scenario.all[(Int(desk.scenario) + 1) % Scenario.all.size]

  <section class="panel report" aria-label="The day's report">
    <h2 class={@found.tone} role="status">{@found.headline}</h2>
    <p>{peak_change()}</p>
    <div class="sides">
      <Side title="Your day" day={desk.whole_day}/>
      <Side title="Left alone" day={desk.left_alone}/>
    </div>
    <div class="sides">
      <button on.click={desk.start_day(desk.scenario)}>"Try it again"</button>
      <button class="primary" on.click={desk.start_day(@next)}>"Next day"</button>
    </div>
  </section>
}

view Side(title: Str, day: Outcome) {
  <div class="side">
    <h3 class="eyebrow">{title}</h3>
    <b>{words.power(day.peak.kilowatts)}</b>
    if desk.today.source_of(day.peak.at) is some(source) and words.caveat(source) is some(caveat) {
      <span class="muted">{caveat}</span>
    }
    if day.steps_short == 0 {
      <span class="is-safe">"never short"</span>
    } else {
      <span class="is-short">"short for {clock.length_text(day.steps_short)}"</span>
    }
    <small>
      {figures.labeled("{words.margin(day.tightest.kilowatts)} at the tightest", day.tightest.at)}
    </small>
  </div>
}

test "a higher peak is blamed on the rebound even when there was power to spare" {
  (low, high) = ([700_000, 700_000], [690_000, 720_000])
  (plenty, scarce) = ([800_000, 800_000], [710_000, 710_000])
  expect verdict(Outcome.of(high, plenty), Outcome.of(low, plenty)) == :second_peak
  expect verdict(Outcome.of(low, plenty), Outcome.of(high, plenty)) == :no_danger
  expect verdict(Outcome.of(low, scarce), Outcome.of(high, scarce)) == :saved_the_day
  expect verdict(Outcome.of(high, scarce), Outcome.of(high, scarce)) == :ran_short
}
