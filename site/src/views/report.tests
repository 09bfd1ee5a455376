import test_tabs { BrowserTab, css, open_tab }
import ../model/clock { at }
import ../model/day { Day }
import ../model/helpers { at_once_plan, demands, metered_demands, run_until, staggered_plan }
import ../offer { Choice }
import ../page_helpers {
  all_calls, bars, desk_buys, desk_replans, figure, heights, open_day, order, rows, skip_hours,
  skip_to, time,
}

with test_tabs

// The headline, the sentence that compares the peaks, and then each day's three figures.
fn verdict_at_midnight(tab: BrowserTab) -> List<Text> {
  skip_to(tab, at(24))
  tab.texts(css(".report h2, .report h2 + p, .side > b, .side > span"))
}

// The peak and the tightest margin of your day, and then of the day left alone.
fn shown(tab: BrowserTab) -> List<Text> { tab.texts(css(".shown small")) }

test "doing nothing gives the same day as the one left alone" {
  tab = open_tab("/")
  skip_hours(tab, 11)
  expect tab.texts(css(".report h2, .report p")) == [
    "The town ran short",
    "Your peak was the same as on the day left alone.",
    "The late readings are in, and the verdict counts them. The rest of the page keeps its estimates.",
  ]
  expect rows(tab, 3).size == 7
  expect rows(tab, 3).all(row => row.split('|').list()[1].trim() == row.split('|').list()[2].trim())
  tab.click("Try it again")
  expect time(tab) == "1:00 PM" and tab.count(css(".report")) == 0
}

test "following the first plan keeps the lights on, and the figures are the day's own" {
  tab = open_tab("/")
  tab.click("Schedule this plan")
  expect verdict_at_midnight(tab) == [
    "You kept the lights on",
    "Counting the rebound, your peak was 33 MW lower than on the day left alone.",
    "737 MW",
    "never short",
    "8 MW spare at the tightest",
    "770 MW",
    "short for 2 h 20 min",
    "25 MW short at the tightest",
  ]
  expect shown(tab) == [
    "737 MW peak partly estimated",
    "8 MW spare partly estimated",
    "770 MW peak partly estimated",
    "25 MW short partly estimated",
  ]
  expect rows(tab, 3) == [
    "Peak demand | 737 MW (at 6:40 PM, partly estimated) | 770 MW (at 5:30 PM, partly estimated)",
    "Tightest margin | 8 MW spare (at 6:40 PM, partly estimated) | 25 MW short (at 5:30 PM, partly estimated)",
    "Time short of supply | 0 min | 2 h 20 min",
    "Energy short | 0.0 MWh | 34.7 MWh",
    "Energy saved after rebound | 11.8 MWh | 0.0 MWh",
    "Warmest home, above its setpoint | +4.0°F | +0.0°F",
    "Homes that reached their limit | 7,600 | 0",
  ]

  // These work the same figures out from the demand at each step.
  var today = Day(:scorcher)
  today.adopt(staggered_plan(today).schedules)
  run_until(edit today, 24)
  (managed, alone) = (demands(today.course(today.schedules)), demands(today.course_left_alone()))
  expect managed.max() == managed[at(18, minute: 40)]
    and 736_000 < managed[at(18, minute: 40)] <= 737_000
  expect alone.max() == alone[at(17, minute: 30)] and 769_000 < alone[at(17, minute: 30)] <= 770_000
  expect today.alone[at(17, minute: 30)].survey.estimated_count() > 0
  expect alone.count(demand => demand > 745_000) == 14
  expect alone.sum(demand => max(demand - 745_000, 0)) / 600 == 347
  expect (alone.sum() - managed.sum()) / 600 == 118

  tab.click("Next day")
  expect tab.texts(css(".days")) == ["Tuesday: the heat dome"] and tab.count(css(".call")) == 0
}

test "calling everyone at once ends in a second peak" {
  tab = open_tab("/")
  tab.click(css(".offer.at_once"))
  tab.click("Schedule this plan")
  skip_hours(tab, 11)
  expect tab.texts(css(".report h2")) == ["The rebound made a second peak"]
  expect tab.has_text(css(".report h2 + p"), "MW higher than on the day left alone")
}

fn open_replanning(scenario: Scenario) -> BrowserTab {
  tab = open_day(scenario)
  tab.click(desk_replans)
  tab
}

test "a shortfall that was only estimated isn't in the verdict" {
  tab = open_replanning(:heat_dome)
  skip_to(tab, at(13, minute: 30))
  tab.click("Meter outage")
  expect verdict_at_midnight(tab) == [
    "You kept the lights on",
    "Counting the rebound, your peak was 39 MW lower than on the day left alone.",
    "744 MW",
    "never short",
    "1 MW spare at the tightest",
    "783 MW",
    "short for 3 h 20 min",
    "38 MW short at the tightest",
  ]

  // Everything else still has the estimates.
  expect shown(tab)[..2] == ["746 MW peak partly estimated", "1 MW short partly estimated"]
  when = "at 3:10 PM, partly estimated"
  expect figure(tab, "peak") == ["746 MW", when] and figure(tab, "margin") == ["1 MW short", when]
  expect rows(tab, 3)[2] == "Time short of supply | 10 min | 3 h 20 min"
}

test "a shortfall that the estimates hid is in the verdict" {
  tab = open_replanning(:scorcher)
  skip_to(tab, at(14))
  tab.click("Thunderstorm")
  skip_to(tab, at(15, minute: 30))
  tab.click("Meter outage")
  expect verdict_at_midnight(tab) == [
    "The town ran short",
    "Counting the rebound, your peak was 48 MW lower than on the day left alone.",
    "749 MW",
    "short for 30 min",
    "4 MW short at the tightest",
    "797 MW",
    "short for 2 h 20 min",
    "52 MW short at the tightest",
  ]
}

test "a second peak that was only estimated isn't in the verdict" {
  tab = open_replanning(:false_alarm)
  skip_to(tab, at(15, minute: 30))
  tab.click("Thunderstorm")
  skip_to(tab, at(18))
  tab.click("Meter outage")
  expect verdict_at_midnight(tab) == [
    "There was enough power all along",
    "Counting the rebound, your peak was 1 MW lower than on the day left alone.",
    "735 MW",
    "never short",
    "10 MW spare at the tightest",
    "736 MW",
    "never short",
    "9 MW spare at the tightest",
  ]
  expect shown(tab) == [
    "737 MW peak partly estimated",
    "8 MW spare partly estimated",
    "736 MW peak partly estimated",
    "9 MW spare partly estimated",
  ]
}

test "with no calls, both days ran short, with or without an outage" {
  tab = open_day(:false_alarm)
  skip_to(tab, at(14))
  if each(true, false) { tab.click("Meter outage") }
  skip_to(tab, at(16))
  tab.click(css(".peaker"))
  each_day: List<Text> = ["735 MW", "short for 50 min", "5 MW short at the tightest"]
  expect verdict_at_midnight(tab)
    == ["The town ran short", "Your peak was the same as on the day left alone."]
      + each_day
      + each_day
}

fn bought(tab: BrowserTab) -> List<Text> { tab.texts(css(".report .bought")) }

test "ordering ahead keeps the lights on, but lowers no peak and saves nothing" {
  tab = open_tab("/")
  order(tab, [(4, 20), (5, 30), (6, 15)])
  expect verdict_at_midnight(tab) == [
    "You kept the lights on",
    "Your peak was the same as on the day left alone.",
    "770 MW",
    "never short",
    "1 MW spare at the tightest",
    "770 MW",
    "short for 2 h 20 min",
    "25 MW short at the tightest",
  ]
  expect bought(tab) == ["You bought 65.0 MWh for $39,000, and 34.7 MWh of that was needed."]
  expect shown(tab)[1] == "1 MW spare" and shown(tab)[3].starts_with("25 MW short")
  expect rows(tab, 3)[2..5] == [
    "Time short of supply | 0 min | 2 h 20 min",
    "Energy short | 0.0 MWh | 34.7 MWh",
    "Energy saved after rebound | 0.0 MWh | 0.0 MWh",
  ]

  tab.click("Try it again")
  skip_to(tab, at(24))
  expect bought(tab) == []
}

test "how much bought power was needed goes by the complete readings" {
  tab = open_day(:false_alarm)
  order(tab, [(5, 10)])
  skip_to(tab, at(14))
  tab.click("Meter outage")
  skip_to(tab, at(16))
  tab.click(css(".peaker"))
  expect verdict_at_midnight(tab) == [
    "You kept the lights on",
    "Your peak was the same as on the day left alone.",
    "735 MW",
    "never short",
    "2 MW spare at the tightest",
    "735 MW",
    "short for 50 min",
    "5 MW short at the tightest",
  ]
  expect bought(tab) == ["You bought 10.0 MWh for $6,000, and 2.1 MWh of that was needed."]

  // By the desk's estimates, the town's own supply was enough.
  expect rows(tab, 3)[2] == "Time short of supply | 0 min | 0 min"
}

test "with both switches on, the desk buys its way past a lost generator, and makes the same calls" {
  set_time_limit(120s)
  (tab, unbought) = (open_replanning(:scorcher), open_replanning(:scorcher))
  tab.click(desk_buys)
  for each_tab in [tab, unbought] {
    skip_to(each_tab, at(15))
    each_tab.click(css(".turbine"))
  }

  expect bars(tab)[0] == "20 MW rushed, 3:00 PM to 4:00 PM"
  expect verdict_at_midnight(tab) == [
    "You kept the lights on",
    "Counting the rebound, your peak was 39 MW lower than on the day left alone.",
    "731 MW",
    "never short",
    "5 MW spare at the tightest",
    "770 MW",
    "short for 3 h 50 min",
    "55 MW short at the tightest",
  ]
  expect bought(tab) == ["You bought 95.0 MWh for $105,000, and 34.5 MWh of that was needed."]
  expect bars(tab) == [
    "20 MW rushed, 3:00 PM to 4:00 PM, firm",
    "25 MW ordered, 4:00 PM to 5:00 PM, firm",
    "15 MW ordered, 5:00 PM to 6:00 PM, firm",
    "20 MW ordered, 6:00 PM to 7:00 PM, firm",
    "15 MW ordered, 7:00 PM to 8:00 PM, firm",
  ]
  expect verdict_at_midnight(unbought)[3] == "short for 4 h 20 min"
  expect unbought.texts(css(".call")) == all_calls(tab)
}

test "a full line isn't always enough" {
  set_time_limit(120s)
  tab = open_replanning(:heat_dome)
  tab.click(desk_buys)
  tab.click(css(".steam_unit"))
  found = verdict_at_midnight(tab)
  expect found[0] == "The town ran short"
  expect found[2..5] == ["742 MW", "short for 4 h 10 min", "17 MW short at the tightest"]
  expect bought(tab)[0].starts_with("You bought 296.7 MWh for $230,000,")

  // A step has two corners.
  flows = heights(tab, "polyline.bought").chunks(2).map(corners => (corners[0] - 685_000) / 1000)
  expect flows[at(13)] == 5 and flows[at(13, minute: 50)] == 35
  expect flows[at(14)..at(20)] == List.filled(36, 40)
}

test "bought power doesn't excuse a second peak, and isn't a saving" {
  tab = open_day(:heat_dome)
  tab.click(css(".offer.at_once"))
  tab.click("Schedule this plan")
  is_buying = each(true, false)
  if is_buying { tab.click(desk_buys) }
  found = verdict_at_midnight(tab)
  expect found[0] == "The rebound made a second peak" and found[2] == "841 MW"
  expect tab.texts(css(".ledger dd.total")) == ["12.7 MWh"]
  if is_buying {
    expect found[3..5] == ["short for 40 min", "56 MW short at the tightest"]
    expect bought(tab)[0].starts_with("You bought 120.8 MWh for $74,500,")
  }
}

// The same eight texts, worked out from each day's demand and the supply.
fn verdict_for(managed: [Int], alone: [Int], supplies: [Int]) -> List<Text> {
  var peaks = List<Int>(), were_short = List<Bool>(), sides = List<Text>()
  for demand in [managed, alone] {
    peak = ((demand.max() else panic("no steps")) + 999) / 1000
    spares = List.filled_by(demand.size, step => supplies[step] - demand[step])
    (least, steps_short) = (spares.min() else panic("no steps"), spares.count(spare => spare < 0))
    peaks.push(peak)
    were_short.push(steps_short > 0)
    sides.push("{peak} MW")
    if steps_short == 0 {
      sides += ["never short", "{least / 1000} MW spare at the tightest"]
    } else {
      sides.push("short for {clock.length_text(steps_short)}")
      sides.push("{(999 - least) / 1000} MW short at the tightest")
    }
  }

  headline: Text = match (peaks[0] > peaks[1], were_short[0], were_short[1]) {
    (true, _, _) => "The rebound made a second peak"
    (_, true, _) => "The town ran short"
    (_, _, true) => "You kept the lights on"
    else => "There was enough power all along"
  }

  way = if peaks[0] < peaks[1] { "lower" } else { "higher" }
  sentence: Text = if peaks[0] == peaks[1] {
    "Your peak was the same as on the day left alone."
  } else {
    "Counting the rebound, your peak was {(peaks[0] - peaks[1]).abs()} MW {way} than on the day left alone."
  }

  [headline, sentence] + sides
}

// Only the page has the outage. The answer comes from a day without one, and from no estimate.
test "whichever readings were lost, the verdict is the one that every meter would have given" {
  set_time_limit(5m)
  var today = Day(each(Scenario.all))
  tab = open_day(today.scenario)
  if each(none, some(Choice.staggered), some(Choice.at_once)) is some(choice) {
    plan = if choice == :staggered { staggered_plan(today) } else { at_once_plan(today) }
    today.adopt(plan.schedules)
    tab.click(css(".offer.{choice.name}"))
    tab.click("Schedule this plan")
  }

  if each(true, false) { tab.click("Meter outage") }
  if each(true, false) {
    run_until(edit today, 16)
    today.add_storm()
    today.set_lost(:peaker, true)
    skip_to(tab, today.now)
    tab.click("Thunderstorm")
    tab.click(css(".peaker"))
  }

  run_until(edit today, 24)
  (managed, alone) = (metered_demands(today, today.managed), metered_demands(today, today.alone))
  expect verdict_at_midnight(tab) == verdict_for(managed, alone, today.supplies())
}

test "the report fits a phone, with what the desk showed in smaller type under each day" {
  tab = open_tab("/")
  tab.resize(360, 740)
  skip_hours(tab, 11)
  expect ["html", ".report", ".side:first-child", ".side:last-child"].all(
    part => not tab.overflows_horizontally(css(part))
  )
  final = tab.bounding_box(css(".side:first-child > .is-short"))
  label = tab.bounding_box(css(".side:first-child small:last-child .is-estimate"))
  expect label.y > final.y and label.height < final.height
}

// README.md gives this day among its limits.
test "following the desk can make a second peak with no outage, and Monday follows Wednesday" {
  tab = open_replanning(:false_alarm)
  for step in [at(14, minute: 40), at(15, minute: 30)] {
    skip_to(tab, step)
    tab.click(css(".steam_unit"))
  }

  skip_to(tab, at(16))
  tab.click("Thunderstorm")
  found = verdict_at_midnight(tab)
  expect found[0] == "The rebound made a second peak"
  expect found[2] == "722 MW" and found[5] == "716 MW"
  tab.click("Next day")
  expect tab.texts(css(".days")) == ["Monday: hotter than they said"] and time(tab) == "1:00 PM"
}

// README.md gives this day among its limits.
test "in a meter outage, the desk's buying can leave the town short while the line has room" {
  tab = open_tab("/")
  for control in [desk_buys, "Meter outage", "Thunderstorm"] { tab.click(control) }
  expect verdict_at_midnight(tab)[0] == "The town ran short"

  // Nothing was bought for the ten minutes from 3:30, which the complete readings put 4.8 MW short.
  var today = Day(:scorcher)
  today.add_storm()
  run_until(edit today, 16)
  step = at(15, minute: 30)
  expect (metered_demands(today, today.managed)[step] - 745_000 + 50) / 100 == 48
  expect heights(tab, "polyline.bought")[2 * step] == 745_000
}
