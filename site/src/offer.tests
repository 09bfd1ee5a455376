import test_tabs { css, open_tab, wait }
import ./model/clock { at }
import ./model/day { Day }
import ./model/group { Group }
import ./model/helpers { demands, staggered_plan }
import ./model/weather { Scenario }
import ./page_helpers {
  all_calls, bill, call_by_hand, calls, desk_replans, figure, headline, heights, is_drawn_from,
  open_day, open_in_chromium, pick_day, rows, skip_hours, skip_to,
}

with test_tabs

fn pick_at_once(tab: test_tabs.BrowserTab) { tab.click(css(".offer.at_once")) }

test "two plans are offered, and the chart shows the one that's picked" {
  tab = open_tab("/")
  expect headline(tab) == "You'll be 17 MW short at 5:20 PM"
  expect tab.texts(css(".offer > *")) == [
    "Staggered",
    "17 MW spare",
    "Peaks at 728 MW at 6:10 PM",
    "5 calls, 11.4 MWh saved after rebound",
    "Everyone at once",
    "80 MW short",
    "A second peak of 825 MW at 6:20 PM",
    "8 calls, 10.9 MWh saved after rebound",
  ]
  expected = staggered_plan(Day(:scorcher))
  expect is_drawn_from(heights(tab, "polyline.offered"), expected.demand[23..])

  // The saving is the gap between the two whole days, at 6000 kilowatt-steps to the megawatt-hour.
  expect (F64(demands(Day(:scorcher).course([])).sum() - expected.demand.sum()) / 6000.0).is_near(
    11.4,
    0.05,
  )
  pick_at_once(tab)
  expect heights(tab, "polyline.offered").any(kilowatts => kilowatts > 800_000)
  expect figure(tab, "peak")[0] == "762 MW"
}

test "a plan that's scheduled becomes the forecast, beside the day left alone" {
  tab = open_tab("/")
  offered = heights(tab, "polyline.offered")
  tab.click("Schedule this plan")
  expect heights(tab, "polyline.forecast") == offered
  expect is_drawn_from(heights(tab, "polyline.alone"), demands(Day(:scorcher).course([])))
  expect headline(tab) == "Enough power for the rest of the day"
  expect not tab.is_visible("Schedule this plan")
}

test "after calling everyone at once, the desk blames the rebound and offers its own plan" {
  tab = open_tab("/")
  pick_at_once(tab)
  tab.click("Schedule this plan")
  expect headline(tab).starts_with("The rebound leaves you")
  tab.click("Schedule this plan")
  expect headline(tab) == "Enough power for the rest of the day"
}

test "the offer is put away while the day plays, and comes back with the desk's plan picked" {
  tab = open_tab("/")
  pick_at_once(tab)
  tab.click("Play")
  wait(600ms)
  expect tab.count(css(".offer")) == 0
  tab.click("Pause and plan")
  expect tab.attribute(css(".offer.staggered"), "aria-pressed") == "true"
}

test "the desk's replanning gets through the heat dome" {
  tab = open_tab("/")
  pick_day(tab, "Tuesday: the heat dome")
  tab.click(desk_replans)
  expect tab.count(css(".offer")) == 0
  skip_hours(tab, 11)
  expect figure(tab, "margin")[0].ends_with("spare")
}

test "the starts and releases to come are listed in order" {
  tab = open_tab("/")
  tab.click("Play")
  expect tab.is_visible("No starts or releases are scheduled.")
  tab.click("Pause")
  tab.click("Schedule this plan")
  skip_hours(tab, 4)
  expect tab.count(css(".run-sheet")) == 0
  tab.click("Play")
  expect tab.texts(css(".run-sheet h3")) == ["Up next (5 of 6)"]
  expect tab.texts(css(".run-sheet li > *")).chunks(3).map(parts => parts.join(" ")) == [
    "5:00 PM Start Yucca",
    "6:10 PM Release Yucca",
    "6:40 PM Release Mesquite",
    "6:50 PM Release Bluebonnet",
    "7:10 PM Release Pecan",
  ]
}

test "a release that's due now is no longer listed as to come" {
  tab = open_tab("/")
  call_by_hand(tab, "Pecan", "2:00 PM", "1 h")
  skip_to(tab, at(14, minute: 50))
  tab.click("Play")
  expect tab.texts(css(".run-sheet li > *")) == ["3:00 PM", "Release", "Pecan"]
  wait(600ms)
  expect tab.is_visible("No starts or releases are scheduled.")
}

test "a double click on Schedule does nothing more than a click" {
  tab = open_tab("/")
  before = tab.bounding_box(css(".trouble"))
  tab.double_click("Schedule this plan")
  expect tab.bounding_box(css(".trouble")) == before
  expect tab.count(css(".call")) == 5 and not tab.is_checked(desk_replans)
}

test "the chart shades what's eased and the rebound, and the forecast's range widens" {
  tab = open_tab("/")
  tab.click("Schedule this plan")
  managed = staggered_plan(Day(:scorcher)).demand
  alone = demands(Day(:scorcher).course([]))

  // An area is drawn along its top, and then back along its foot.
  tops = List.filled_by(90, step => max(managed[step], alone[step]))
  expect is_drawn_from(heights(tab, ".plot polygon.eased"), tops + managed.reversed())
  expect is_drawn_from(heights(tab, ".plot polygon.rebound"), tops + alone.reversed())

  // At 5 PM the variance is 0.036 + 24 × 0.035, and two deviations at 7 MW a degree is 13.1 MW.
  range = heights(tab, ".range")
  expect (range[48 - 23] - managed[48] - 13_100).abs() < 50
  expect (range.reversed()[48 - 23] - managed[48] + 13_100).abs() < 50
}

// Three of Monday's five calls are over by then.
fn storm_at_seven() -> test_tabs.BrowserTab {
  tab = open_tab("/")
  tab.click("Schedule this plan")
  skip_to(tab, at(19))
  tab.click("Thunderstorm")
  tab
}

test "an offer counts the calls that are over, since its saving does" {
  tab = storm_at_seven()
  expect tab.texts(css(".offer small:last-child")) == ["5 calls, 11.9 MWh saved after rebound"]
}

// A day whose calls are to come, in progress or over, depending on the hour, and that's just lost
// enough power to need a new plan.
fn day_in_trouble(scenario: Scenario, hour: Int) -> test_tabs.BrowserTab {
  tab = open_day(scenario)
  call_by_hand(tab, "Mesquite", "2:00 PM", "1 h")
  call_by_hand(tab, "Pecan", "4:00 PM", "2 h")
  call_by_hand(tab, "Yucca", "6:00 PM", "30 min")
  call_by_hand(tab, "Yucca", "9:00 PM", "30 min")
  skip_to(tab, at(hour))
  tab.click(css(".steam_unit"))
  tab.click(css(".turbine"))
  tab
}

test "an offer's count and its saving are both the whole day's, as it is once that's scheduled" {
  set_time_limit(5m)
  tab = day_in_trouble(each(Scenario.all), each(14, 17, 19))
  offered = tab.texts(css(".offer.staggered small:last-child"))
  tab.click("Schedule this plan")
  saved = rows(tab, 3)[4].split('|').list()[1].trim()
  expect offered
    == ["{tab.count(css(".call")).with_noun("call", "calls")}, {saved} saved after rebound"]
}

fn titles(tab: test_tabs.BrowserTab) -> List<Text> { tab.texts(css(".offer > b:first-child")) }

// Each as the group, what happens to its call, and the times.
fn changes(tab: test_tabs.BrowserTab) -> List<Text> {
  tab.texts(css(".changes li > *")).chunks(3).map(parts => parts.join(" "))
}

test "an offer that only cancels a call says so" {
  tab = open_day(:false_alarm)
  skip_to(tab, at(16))
  tab.click("Thunderstorm")
  skip_to(tab, at(17))
  call_by_hand(tab, "Yucca", "6:00 PM", "30 min")
  expect titles(tab) == ["Cancel calls", "Everyone at once"]
  expect changes(tab) == ["Yucca canceled 6:00–6:30"]
  tab.click("Schedule this plan")
  expect tab.count(css(".call")) == 0
}

test "an offer lists the releases that it moves and the calls that it adds, and no others" {
  tab = open_tab("/")
  tab.click("Schedule this plan")
  skip_to(tab, at(17))
  tab.click(css(".turbine"))
  expect titles(tab) == ["Staggered"]
  expect changes(tab) == [
    "Bluebonnet moved 4:20–6:50 to 4:20–7:20",
    "Pecan moved 4:00–7:10 to 4:00–7:40",
    "Armadillo moved 3:40–7:20 to 3:40–7:40",
    "Roadrunner new 5:00–6:00",
    "Yucca moved 5:00–6:10 to 5:00–8:00",
    "Live Oak new 6:00–7:00",
    "Firefly new 5:00–8:00",
  ]
}

test "an offer doesn't list the calls that are over" {
  expect changes(storm_at_seven()) == ["Pecan moved 4:00–7:10 to 4:00–7:30"]
}

test "changes are listed once the day has any call, even one that's over" {
  tab = open_tab("/")
  expect titles(tab).size == 2 and tab.count(css(".changes")) == 0
  call_by_hand(tab, "Roadrunner", "1:00 PM", "10 min")
  skip_hours(tab, 1)
  expect changes(tab).size == tab.count(css(".lane .offered")) == 7
  expect changes(tab).all(line => line.contains(" new "))
}

test "a long list of changes fits a phone" {
  tab = open_tab("/")
  tab.resize(360, 740)
  pick_at_once(tab)
  tab.click("Schedule this plan")
  expect changes(tab).size == 8
  expect ["html", ".changes"].all(part => not tab.overflows_horizontally(css(part)))
}

// Every call in the lanes, as its group and its times.
fn calls_with_groups(tab: test_tabs.BrowserTab) -> List<Text> {
  Group.all.flat_map(who => calls(tab, who.name).map(times => "{who.label} {times}"))
}

// "Everyone at once" is only on offer at 2 PM, before any call has begun.
test "scheduling an offer makes just the changes that it listed" {
  set_time_limit(5m)
  (hour, picked) = each(
    (14, Choice.at_once),
    (14, Choice.staggered),
    (17, Choice.staggered),
    (19, Choice.staggered),
  )
  tab = day_in_trouble(each(Scenario.all), hour)
  tab.click(css(".offer.{picked.name}"))
  var taken_off = List<Text>(), put_on = List<Text>()
  for parts in tab.texts(css(".changes li > *")).chunks(3) {
    times = parts[2].split_text(" to ").list().map(span => "{parts[0]} {span}")
    expect times.size == if parts[1] == "moved" { 2 } else { 1 }
    if parts[1] != "new" { taken_off.push(times[0]) }
    if parts[1] != "canceled" { put_on.push(times[times.size - 1]) }
  }

  before = calls_with_groups(tab)
  tab.click("Schedule this plan")
  after = calls_with_groups(tab)
  expect put_on.sorted() == after.filter(call => not before.has(call)).sorted()
  expect taken_off.sorted() == before.filter(call => not after.has(call)).sorted()
}

// Without its list the panel is shorter, which puts "Restore 30 MW" under the pointer. Stet's
// pages drop the rest of a double click when that happens.
test "a double click on Schedule does nothing more than a click, under a long list of changes" {
  tab = open_tab("/")
  tab.click("Schedule this plan")
  tab.click(css(".turbine"))
  pressed = tab.bounding_box("Schedule this plan")
  tab.double_click("Schedule this plan")
  under = tab.bounding_box(css(".turbine"))
  expect under.y < pressed.y + pressed.height / 2.0 < under.y + under.height
  expect tab.count(css(".offer")) == 0 and tab.texts(css(".turbine span")) == ["Restore 30 MW"]
}

// Calling everyone at once brings the desk's next offer, whose list is just as long.
test "a double click doesn't schedule a second offer, whose changes haven't been seen" {
  tab = open_tab("/")
  call_by_hand(tab, "Pecan", "4:00 PM", "1 h")
  pick_at_once(tab)
  tab.double_click("Schedule this plan")
  expect tab.count(css(".call")) == 8 and titles(tab) == ["Staggered"]
}

test "Enter schedules a plan, though it's no click at all" {
  tab = open_in_chromium()
  tab.press_in("Schedule this plan", "enter")
  expect tab.count(css(".call")) == 5
}

// Wednesday's plan releases Bluebonnet at 6:20 and Pecan at 7:00, each with an hour or more unused.
fn wednesday_losing_60_mw(step: Int) -> test_tabs.BrowserTab {
  tab = open_day(:false_alarm)
  tab.click("Schedule this plan")
  expect ["bluebonnet", "mesquite", "pecan"].flat_map(who => calls(tab, who))
    == ["4:20–6:20", "5:00–6:50", "4:40–7:00"]
  skip_to(tab, step)
  tab.click(css(".steam_unit"))
  tab
}

fn offered_margin(tab: test_tabs.BrowserTab) -> List<Text> {
  tab.texts(css(".offer.staggered > b:nth-child(2)"))
}

test "an offer puts off a release that's due now, and that keeps the lights on" {
  tab = wednesday_losing_60_mw(at(18, minute: 20))
  expect changes(tab).has("Bluebonnet moved 4:20–6:20 to 4:20–7:20")
  expect offered_margin(tab) == ["11 MW spare"]
  tab.click("Schedule this plan")
  skip_to(tab, at(24))
  expect tab.texts(css(".report h2")) == ["You kept the lights on"] and bill(tab) == "$0"
  expect calls(tab, "bluebonnet") == ["4:20–7:20"]
}

test "an offer puts off a release that's due now, even for a group that has no call left" {
  tab = wednesday_losing_60_mw(at(19))
  expect changes(tab).any(line => line.starts_with("Pecan moved 4:40–7:00 to 4:40–"))
  tab.click("Schedule this plan")
  skip_to(tab, at(24))
  expect tab.texts(css(".side > span"))[0] == "never short"
}

test "the desk's own replanning puts off a release that's due now" {
  tab = open_day(:false_alarm)
  tab.click("Schedule this plan")
  skip_to(tab, at(18, minute: 20))
  tab.click(css(".steam_unit"))
  tab.click(desk_replans)
  expect calls(tab, "bluebonnet") == ["4:20–7:20"]
}

test "groups that she has just released are offered again, but only called if she takes the offer" {
  tab = open_tab("/")
  tab.click("Schedule this plan")
  skip_to(tab, at(17, minute: 10))
  for who in ["Bluebonnet", "Mesquite", "Pecan", "Armadillo", "Yucca"] {
    tab.click(who)
    tab.click("Release now")
    tab.click("Done")
  }

  expect all_calls(tab) == ["4:20–5:10", "4:40–5:10", "4:00–5:10", "3:40–5:10", "5:00–5:10"]
  expect figure(tab, "margin")[0] == "76 MW short"
  expect offered_margin(tab)[0].ends_with("MW spare")
  expect tab.texts(css(".offer.staggered small"))[0].starts_with("Peaks at")
}
