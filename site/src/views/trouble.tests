import test_tabs { css, open_tab, wait }
import ../reading { advice, figure, heights, skip_hours, time }

with test_tabs

test "losing a generator stops the clock, and lowers the supply until it's restored" {
  tab = open_tab("/")
  tab.click("Play")
  tab.click(css(".turbine"))
  wait(2s)
  expect time(tab) == "1:00 PM"
  expect advice(tab) == "You'll be 47 MW short at 5:20 PM"
  expect tab.texts(css(".turbine span")) == ["Restore 30 MW"]
  expect tab.texts(css(".supply-label")) == ["Supply 715 MW"]
  skip_hours(tab, 1)
  tab.click(css(".turbine"))
  expect heights(tab, "polyline.supply")
    == List.filled(48, 745_000) + List.filled(12, 715_000) + List.filled(120, 745_000)
}

test "on autopilot, a lost generator brings more calls at once" {
  tab = open_tab("/")
  tab.click("Let the desk replan by itself")
  before = tab.count(css(".call"))
  tab.click(css(".turbine"))
  expect tab.count(css(".call")) > before
}

test "a storm warning stops the clock, or on autopilot brings a new plan at once" {
  tab = open_tab("/")
  tab.click("Play")
  tab.click("Thunderstorm")
  wait(2s)
  expect time(tab) == "1:00 PM"

  // The storm will take the top off the peak, so fewer groups are needed.
  tab.click("Start over")
  tab.click("Let the desk replan by itself")
  skip_hours(tab, 3)
  before = tab.count(css(".call"))
  tab.click("Thunderstorm")
  expect tab.count(css(".call")) < before
}

test "a storm is forecast, arrives and passes, and there's only one" {
  tab = open_tab("/")
  before = heights(tab, "polyline.forecast")[10]
  tab.click("Thunderstorm")
  expect tab.is_disabled("Due 1:30 PM") and tab.is_visible("Storm")
  expect heights(tab, "polyline.forecast")[10] < before - 80_000
  skip_hours(tab, 1)
  expect tab.is_disabled("Storm overhead")
  skip_hours(tab, 2)
  expect tab.is_disabled("Storm has passed")
}

test "in a meter outage demand keeps rising, and is labeled as estimated" {
  tab = open_tab("/")
  tab.click("Meter outage")
  skip_hours(tab, 1)
  metered = heights(tab, "polyline.metered")
  expect metered[23..] == metered[23..].sorted() and metered[29] > 690_000
  expect figure(tab, "demand-now")[1] == "7 of 10 districts estimated"
  expect tab.attribute(css(".gap:last-of-type"), "style")?.contains("height: 21px") == true
}
