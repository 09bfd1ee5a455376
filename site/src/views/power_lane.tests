import test_tabs { BrowserTab, css, open_tab }
import ../model/clock { at }
import ../page_helpers { bars, heights, order, skip_to }

with test_tabs

// It's 5:20 PM, with an order and a rush that are firm, and one of each that isn't.
fn with_every_kind() -> BrowserTab {
  tab = open_tab("/")
  order(tab, [(5, 20), (7, 10)])
  for minute in [0, 20] {
    skip_to(tab, at(17, minute: minute))
    tab.click("Bought power")
    for _ in 0..=minute / 20 { tab.click("Rush 5 MW") }
    tab.click("Done")
  }

  tab
}

test "the lane tells ordered, rushed and firm power apart" {
  expect bars(open_tab("/")) == []
  tab = with_every_kind()
  expect bars(tab) == [
    "5 MW rushed, 5:00 PM to 6:00 PM, firm",
    "10 MW rushed, 5:20 PM to 6:00 PM",
    "20 MW ordered, 5:00 PM to 6:00 PM, firm",
    "10 MW ordered, 7:00 PM to 8:00 PM",
  ]
  kinds = [".rushed.firm", ".rushed:not(.firm)", ".ordered.firm", ".ordered:not(.firm)"]

  // One block is too thin for its figure.
  expect kinds.flat_map(kind => tab.texts(css(".bar{kind}"))) == ["", "10", "20", "10"]
}

test "a bar is on the chart's clock, and on top of what was already flowing" {
  tab = with_every_kind()
  tab.resize(each(360, 1400), 900)
  (chart, lane) = (tab.bounding_box(css(".plot")), tab.bounding_box(css(".line")))
  bar = tab.bounding_box(css(".bar.rushed:not(.firm)"))
  expect (9.0 + 15.0 * (bar.x - chart.x) / chart.width).is_near(17.33, 0.02)
  expect (15.0 * bar.width / chart.width).is_near(0.67, 0.02)
  expect (40.0 * bar.height / lane.height).is_near(10.0, 0.2)
  expect (40.0 - 40.0 * (bar.y - lane.y) / lane.height).is_near(35.0, 0.2)
}

// The megawatts of a stepped line at 4:50, 5:00, 5:20, 6:00 and 7:00 PM.
fn levels(tab: BrowserTab, selector: Str) -> List<Int> {
  drawn = heights(tab, ".plot {selector}")
  [47, 48, 50, 54, 60].map(step => drawn[2 * step] / 1000)
}

test "the chart shows the town's own supply, and what's bought on top" {
  tab = with_every_kind()
  tab.click(css(".turbine"))
  expect levels(tab, "polyline.supply") == [745, 745, 715, 715, 715]
  expect levels(tab, "polygon.ordered") == [745, 765, 735, 715, 725]
  for part in ["polyline.bought", "polygon.rushed", "polygon.reserve"] {
    expect levels(tab, part) == [745, 770, 750, 715, 725]
  }

  expect tab.texts(css(".supply-label")) == ["Own supply 715 MW"]
  tab.press_in("Time to inspect", "right")
  expect tab.texts(css(".readout :is(dt, dd)")).reversed()[..8].reversed()
    == ["Own supply", "715 MW", "Ordered", "20 MW", "Rushed", "15 MW", "Supply", "750 MW"]
}
