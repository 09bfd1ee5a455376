// The verdict at midnight, when the late readings are in.
import ../desk
import ../model/clock { Step }
import ../model/day { Reckoning }
import ../model/outcome { Outcome }
import ../model/savings
import ../model/weather { Scenario }
import ./words

table Verdict   | headline: Str                      | tone: Literal {
  second_peak   | "The rebound made a second peak"   | "is-short"
  ran_short     | "The town ran short"               | "is-short"
  saved_the_day | "You kept the lights on"           | "is-safe"
  no_danger     | "There was enough power all along" | "is-safe"
}

fn verdict(managed: Outcome, alone: Outcome) -> Verdict {
  if words.megawatts(managed.peak.kilowatts) > words.megawatts(alone.peak.kilowatts) {
    return :second_peak
  }

  if managed.steps_short > 0 { return :ran_short }
  if alone.steps_short > 0 { :saved_the_day } else { :no_danger }
}

fn peak_change(managed: Outcome, alone: Outcome) -> Text {
  cut = words.megawatts(alone.peak.kilowatts) - words.megawatts(managed.peak.kilowatts)
  if cut == 0 { return "Your peak was the same as on the day left alone." }
  "Counting the rebound, your peak was {cut.abs()} MW {if cut > 0 { "lower" } else { "higher" }} than on the day left alone."
}

fn purchase_text(needed: Int) -> Text {
  bought = words.energy(savings.tenths(desk.bought.energy()))
  "You bought {bought} for {words.dollars(desk.bought.bill())}, and {words.energy(savings.tenths(needed))} of that was needed."
}

pub view Report(final: Reckoning) {
  live found = verdict(final.managed, final.alone)
  live next = Scenario.all[(Int(desk.scenario) + 1) % Scenario.all.size]

  <section class="panel report" aria-label="The day's report">
    <h2 class={@found.tone} role="status">{@found.headline}</h2>
    <p>{peak_change(final.managed, final.alone)}</p>
    <p class="late">
      "The late readings are in, and the verdict counts them. The rest of the page keeps its estimates."
    </p>
    <div class="sides">
      <Side title="Your day" day={final.managed} shown={desk.whole_day}/>
      <Side title="Left alone" day={final.alone} shown={desk.left_alone}/>
    </div>
    if desk.has_bought { <p class="bought">{purchase_text(final.needed)}</p> }
    <div class="sides">
      <button on.click={desk.start_day(desk.scenario)}>"Try it again"</button>
      <button class="primary" on.click={desk.start_day(@next)}>"Next day"</button>
    </div>
  </section>
}

// `day` goes by the complete readings, and `shown` by the estimates that stood in for the late
// ones.
view Side(title: Str, day: Outcome, shown: Outcome) {
  <div class="side">
    <h3 class="eyebrow">{title}</h3>
    <b>{words.power(day.peak.kilowatts)}</b>
    if day.steps_short == 0 {
      <span class="is-safe">"never short"</span>
    } else {
      <span class="is-short">"short for {clock.length_text(day.steps_short)}"</span>
    }
    <span>"{words.margin(day.tightest.kilowatts)} at the tightest"</span>
    <div class="shown">
      <h4>"The desk showed"</h4>
      <Labeled figure="{words.power(shown.peak.kilowatts)} peak" step={shown.peak.at}/>
      <Labeled figure={words.margin(shown.tightest.kilowatts)} step={shown.tightest.at}/>
    </div>
  </div>
}

view Labeled(figure: Str, step: Step) {
  <small>
    {figure}
    if desk.today.source_of(step) is some(source) and words.caveat(source) is some(caveat) {
      " " <span class="is-estimate">{caveat}</span>
    }
  </small>
}

test "a higher peak is blamed on the rebound even when there was power to spare" {
  (low, high) = ([700_000, 700_000], [690_000, 720_000])
  (plenty, scarce) = ([800_000, 800_000], [710_000, 710_000])
  expect verdict(Outcome.of(high, plenty), Outcome.of(low, plenty)) == :second_peak
  expect verdict(Outcome.of(low, plenty), Outcome.of(high, plenty)) == :no_danger
  expect verdict(Outcome.of(low, scarce), Outcome.of(high, scarce)) == :saved_the_day
  expect verdict(Outcome.of(high, scarce), Outcome.of(high, scarce)) == :ran_short
}
