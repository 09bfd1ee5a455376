// The labels on estimates, wherever a reading is shown.
import test_tabs { BrowserTab, css, open_tab }
import ../model/clock { at }
import ../model/day { Day, Record }
import ../page_helpers { figure, heights, pick_day, rows, skip_hours }

with test_tabs

fn skip_steps(tab: BrowserTab, count: Int) {
  for _ in 0..count { tab.click("+10 min") }
}

// On this day no meter at all is heard from at 5:40 PM.
fn storm_and_outage_at_five() -> BrowserTab {
  tab = open_tab("/")
  pick_day(tab, "Wednesday: a false alarm?")
  skip_hours(tab, 4)
  tab.click("Thunderstorm")
  tab.click("Meter outage")
  tab
}

test "a reading is labeled everywhere, whether none, some or all of it is estimated" {
  tab = open_tab("/")
  tab.click("Meters")
  expect tab.count(css("#demand-now .is-estimate")) == 0 and tab.count(css(".gap")) == 16
  tab.click("Thunderstorm")
  tab.click("Meter outage")
  for i, count in [7, 8, 7, 8, 8, 7, 8, 8, 9, 9, 10, 8] {
    skip_steps(tab, 1)
    label = "{count} of 10 districts estimated"
    expect tab.texts(css("#demand-now .is-estimate")) == [label]
    expect tab.attribute(css(".probe"), "aria-valuetext")?.ends_with(label) == true
    expect rows(tab, 4).count(row => row.contains("| Estimated |")) == count
    expect tab.count(css(".gap")) == 17 + i
  }
}

test "with every meter silent, the demand that's shown holds" {
  tab = storm_and_outage_at_five()
  tab.click("Meters")
  skip_steps(tab, 4)
  expect figure(tab, "demand-now")[0] == "717 MW"
  skip_steps(tab, 1)
  expect figure(tab, "demand-now") == ["717 MW", "10 of 10 districts estimated"]
  expect heights(tab, "polyline.metered")[51..] == [716_230, 716_230]
  expect tab.texts(css(".readings figcaption p"))[0]
    == "The latest readings to arrive add up to 0 MW. With estimates for any that didn't, demand is 717 MW."
}

test "a margin from a step with no readings is labeled, on both days" {
  tab = storm_and_outage_at_five()
  skip_steps(tab, 4)
  tab.click(css(".turbine"))
  skip_steps(tab, 1)
  tab.click(css(".turbine"))
  when = "at 5:40 PM, wholly estimated"
  expect figure(tab, "margin") == ["2 MW short", when]
  expect rows(tab, 3)[1] == "Tightest margin | 2 MW short ({when}) | 2 MW short ({when})"
}

test "a shortfall from a step with no readings is labeled in the report, and isn't its verdict" {
  tab = storm_and_outage_at_five()
  skip_steps(tab, 4)
  tab.click(css(".turbine"))
  skip_steps(tab, 1)
  tab.click(css(".turbine"))
  skip_hours(tab, 7)
  expect tab.texts(css(".report h2")) == ["There was enough power all along"]
  expect tab.texts(css(".shown small:last-child")) == List.filled(2, "2 MW short wholly estimated")
}

fn label_in(text: Str) -> Text {
  if text.contains("wholly estimated") { return "wholly" }
  if text.contains("partly estimated") { "partly" } else { "measured" }
}

fn label_of(record: Record) -> Text {
  match record.survey.readings.count(reading => reading is :estimated(_)) {
    0 => "measured"
    10 => "wholly"
    else => "partly"
  }
}

// Losing 60 MW for one step makes that the tightest. The three steps have 1, 0 and 10 estimates.
test "wherever a day's peak or its tightest margin is given, it has the label of its own step" {
  set_time_limit(5m)
  var today = Day(:false_alarm)
  tab = open_tab("/")
  pick_day(tab, today.scenario.label)
  tightest = at(16) + each(0, 3, 10)
  while not today.is_over() {
    if today.now == at(17) {
      today.add_storm()
      today.set_radio_down(true)
      tab.click("Thunderstorm")
      tab.click("Meter outage")
    }

    if today.now == tightest or today.now == tightest + 1 { tab.click(css(".steam_unit")) }
    steps = if today.now < at(16) or today.now >= at(18) { 6 } else { 1 }
    tab.press(if steps == 6 { "h" } else { "m" })
    for _ in 0..steps { today.advance() }
  }

  peak = today.managed.max_by(record => record.survey.total()) else panic("no steps")
  peaks = [figure(tab, "peak")[1], tab.attribute(css(".plot svg"), "aria-label") else ""]
    + rows(tab, 3)[0].split('|').list()[1..].map(cell => "{cell}")
    + tab.texts(css(".shown small:first-of-type"))
  margins = [figure(tab, "margin")[1]]
    + rows(tab, 3)[1].split('|').list()[1..].map(cell => "{cell}")
    + tab.texts(css(".shown small:last-of-type"))
  expect peaks.map(text => label_in(text)) == List.filled(6, label_of(peak))
  expect margins.map(text => label_in(text)) == List.filled(5, label_of(today.managed[tightest]))
}

test "each day's peak and tightest margin are labeled by their own readings" {
  tab = open_tab("/")
  pick_day(tab, "Tuesday: the heat dome")
  tab.click(css(".offer.at_once"))
  tab.click("Schedule this plan")
  skip_hours(tab, 11)

  // Every meter reported at 6:20 PM, and one was silent at 5:20 PM.
  expect tab.texts(css(".report h2")) == ["The rebound made a second peak"]
  expect tab.texts(css(".side:first-child .shown small")) == ["841 MW peak", "96 MW short"]
  expect tab.texts(css(".side:last-child .shown small"))
    == ["783 MW peak partly estimated", "38 MW short partly estimated"]
  expect figure(tab, "peak") == ["841 MW", "at 6:20 PM"]
  expect rows(tab, 3)[0]
    == "Peak demand | 841 MW (at 6:20 PM) | 783 MW (at 5:20 PM, partly estimated)"
  expect rows(tab, 3)[1]
    == "Tightest margin | 96 MW short (at 6:20 PM) | 38 MW short (at 5:20 PM, partly estimated)"
}

// Every meter reported at 3:30 PM. The late readings move the peak to 6:40 PM, in the outage.
test "what the desk showed keeps its own label, when the late readings move the peak" {
  tab = open_tab("/")
  tab.click("Schedule this plan")
  skip_hours(tab, 3)
  tab.click("Meter outage")
  skip_hours(tab, 8)
  expect figure(tab, "peak") == ["737 MW", "at 3:30 PM"]
  expect tab.texts(css(".side:first-child .shown small")) == ["737 MW peak", "8 MW spare"]
}
