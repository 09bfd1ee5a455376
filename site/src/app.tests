import test_tabs { css, open_tab, wait }
import ./model/clock
import ./model/day { Day }
import ./model/helpers { demands }
import ./model/outlook
import ./page_helpers {
  all_calls, figure, heights, is_drawn_from, open_in_chromium, pick_day, skip_hours, time,
}

with test_tabs

test "the shift opens at 1 PM, with a shortfall in the forecast" {
  tab = open_tab("/")
  expect time(tab) == "1:00 PM"
  expect figure(tab, "demand-now") == ["663 MW", "all 10 districts measured"]
  expect figure(tab, "peak") == ["762 MW", "forecast for 5:20 PM"]
  expect figure(tab, "margin") == ["17 MW short", "forecast for 5:20 PM"]
  expect figure(tab, "correction") == ["+3.5°F", "on this morning's 103°F"]
}

test "the chart draws the readings, the forecast, the morning's forecast and the supply" {
  tab = open_tab("/")
  demand = demands(Day(:scorcher).course([]))
  expect is_drawn_from(heights(tab, "polyline.metered"), demand[..24])
  expect is_drawn_from(heights(tab, "polyline.forecast"), demand[23..])
  expect is_drawn_from(heights(tab, "polyline.morning"), outlook.morning_forecast(103.0))
  expect heights(tab, "polyline.supply") == List.filled(180, 745_000)
  expect is_drawn_from(
    heights(tab, ".shortfall")[..90],
    demand.map(kilowatts => max(kilowatts, 745_000)),
  )
}

test "the day plays, pauses and stops at midnight" {
  tab = open_tab("/")
  tab.click("Play")
  wait(1600ms)
  tab.click("Pause")
  wait(5s)
  expect time(tab) == "1:30 PM"
  tab.click("+10 min")
  skip_hours(tab, 10)
  tab.click("Play")
  wait(5s)
  expect time(tab) == "12:00 AM"
  expect tab.is_disabled("Play") and tab.is_disabled("+1 hour")
}

test "choosing another day stops the clock and starts afresh" {
  tab = open_tab("/")
  tab.click("Play")
  wait(2s)
  pick_day(tab, "Wednesday: a false alarm?")
  wait(2s)
  expect time(tab) == "1:00 PM"
  expect figure(tab, "correction") == ["−3.3°F", "on this morning's 108°F"]
}

test "picking the day that's in progress leaves it as it is" {
  tab = open_tab("/")
  skip_hours(tab, 1)
  pick_day(tab, "Monday: hotter than they said")
  expect time(tab) == "2:00 PM"
}

test "the key for ten minutes doesn't throw the day away while the list of days has the focus" {
  tab = open_in_chromium()
  pick_day(tab, "Tuesday: the heat dome")
  tab.click("Schedule this plan")
  skip_hours(tab, 1)
  tab.press_in(css(".days"), "m")
  expect time(tab) == "2:10 PM" and tab.count(css(".call")) == 7
}

test "wherever the focus is, the shortcuts work, and only Enter or Space can lose any work" {
  set_time_limit(5m)
  tab = open_in_chromium()
  pick_day(tab, "Tuesday: the heat dome")
  tab.click("Schedule this plan")
  tab.focus(css(".days"))
  scheduled = all_calls(tab)

  // That's more presses of Tab than the page has controls.
  for step in clock.at(13) + 1..=clock.at(13) + 38 {
    for key in ["down", "up", "end", "t", "w", "escape", "m"] { tab.press(key) }
    expect time(tab) == clock.time_text(step) and all_calls(tab) == scheduled
    tab.press("tab")
  }
}

test "the keys move the clock, but not from behind a dialog" {
  tab = open_tab("/")
  tab.press("h")
  tab.press("m")
  tab.press("p")
  wait(600ms)
  tab.press("?")
  expect tab.is_visible("How the desk works")
  tab.press("h")
  wait(2s)
  tab.click("Done")
  tab.click("Yucca")
  tab.press("h")
  expect time(tab) == "2:20 PM"
}

test "Help explains how to buy power" {
  tab = open_tab("/")
  tab.click("Help")
  expect tab.is_visible("Buying power")
  expect ["$600 a MWh", "$3,000 a MWh", "40 MW in all"].all(
    term => tab.has_text(css(".help"), term)
  )
}

test "Help says when demand can still drop falsely" {
  tab = open_tab("/")
  tab.click("Help")
  expect tab.has_text(css(".help"), "Demand can still drop falsely when:")
  expect tab.is_visible("The ten minutes before had no readings at all.")
}

test "every part of the page fits a phone" {
  tab = open_tab("/")
  tab.resize(360, 740)
  tab.click("Schedule this plan")
  for part in ["Agreements", "Meters", "Against the day left alone", "Yucca"] {
    tab.click(part)
    expect not tab.overflows_horizontally(css("html"))
  }

  expect not tab.overflows_horizontally(css("dialog"))
}

test "nothing that's clicked or typed at random breaks the page" {
  set_time_limit(5m)
  tab = open_tab("/")
  skip_hours(tab, each(0, 4, 10))
  tab.run_random_steps(60)
}
