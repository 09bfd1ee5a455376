import test_tabs { css, open_tab, wait }
import ../page_helpers { desk_replans, figure, headline, heights, skip_hours, time }

with test_tabs

test "losing a generator stops the clock, and lowers the supply until it's restored" {
  tab = open_tab("/")
  tab.click("Play")
  tab.click(css(".turbine"))
  wait(2s)
  expect time(tab) == "1:00 PM"
  expect headline(tab) == "You'll be 47 MW short at 5:20 PM"
  expect tab.texts(css(".turbine span")) == ["Restore 30 MW"]
  expect tab.texts(css(".supply-label")) == ["Supply 715 MW"]
  skip_hours(tab, 1)
  tab.click(css(".turbine"))
  expect heights(tab, "polyline.supply")
    == List.filled(48, 745_000) + List.filled(12, 715_000) + List.filled(120, 745_000)
}

test "while the desk replans, a lost generator brings more calls at once" {
  tab = open_tab("/")
  tab.click(desk_replans)
  before = tab.count(css(".call"))
  tab.click(css(".turbine"))
  expect tab.count(css(".call")) > before
}

test "a storm warning stops the clock, or while the desk replans brings a new plan at once" {
  tab = open_tab("/")
  tab.click("Play")
  tab.click("Thunderstorm")
  wait(2s)
  expect time(tab) == "1:00 PM"

  // The storm will take the top off the peak, so fewer groups are needed.
  tab.click("Start over")
  tab.click(desk_replans)
  skip_hours(tab, 3)
  before = tab.count(css(".call"))
  tab.click("Thunderstorm")
  expect tab.count(css(".call")) < before
}

test "a storm is forecast, arrives and passes, and there's only one" {
  tab = open_tab("/")
  before = heights(tab, "polyline.forecast")[10]
  tab.click("Thunderstorm")
  expect tab.is_disabled("Due 1:30 PM") and tab.is_visible("Storm")
  expect heights(tab, "polyline.forecast")[10] < before - 80_000
  skip_hours(tab, 1)
  expect tab.is_disabled("Storm overhead")
  skip_hours(tab, 2)
  expect tab.is_disabled("Storm has passed")
}

test "in a meter outage demand keeps rising, and is labeled as estimated" {
  tab = open_tab("/")
  tab.click("Meter outage")
  skip_hours(tab, 1)
  metered = heights(tab, "polyline.metered")
  expect metered[23..] == metered[23..].sorted() and metered[29] > 690_000
  expect figure(tab, "demand-now")[1] == "7 of 10 districts estimated"
  expect tab.attribute(css(".gap:last-of-type"), "style")?.contains("height: 21px") == true
}

test "the supply and the reserve are named outside the plot, where no curve can cross them" {
  tab = open_tab("/")
  width = each(360, 720, 1400)
  tab.resize(width, 900)
  skip_hours(tab, 4)
  tab.click(css(".turbine"))
  (plot, reserve) = (tab.bounding_box(css(".plot")), tab.bounding_box(css(".reserve-key")))
  expect tab.is_visible("15 MW reserve") and reserve.y + reserve.height <= plot.y
  if width == 360 {
    key = tab.bounding_box(css(".supply-key"))
    expect tab.is_visible("Supply 715 MW from 5:00 PM") and key.y + key.height <= plot.y
    expect not tab.is_visible(css(".supply-label"))
  } else {
    // It's level with the end of its line, on a scale from 600 to 800 MW.
    label = tab.bounding_box(css(".supply-label"))
    expect tab.is_visible(css(".supply-label")) and label.x >= plot.x + plot.width
    expect (800.0 - 200.0 * (label.y + label.height / 2.0 - plot.y) / plot.height).is_near(
      715.0,
      1.0,
    )
  }
}

test "on a phone, the supply's key gives the time of its latest change" {
  tab = open_tab("/")
  tab.resize(360, 740)
  expect tab.texts(css(".supply-key")) == ["Supply 745 MW"]
  tab.click(css(".turbine"))
  skip_hours(tab, 1)
  tab.click(css(".turbine"))
  tab.click("Take the advice")
  expect tab.texts(css(".supply-key")) == ["Own supply 745 MW from 2:00 PM"]
}
