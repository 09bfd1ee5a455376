import test_tabs { BrowserTab, css, open_tab }

with test_tabs

fn move(tab: BrowserTab, key: Str, times: Int) {
  for _ in 0..times { tab.press_in("Time to inspect", key) }
}

test "the arrow keys read the chart, and the town shows that time" {
  tab = open_tab("/")
  move(tab, "left", 1)
  expect tab.texts(css(".readout > b, .readout small"))
    == ["12:40 PM", "1 of 10 districts estimated"]

  tab.click("Schedule this plan")
  expect tab.count(css(".readout")) == 0
  move(tab, "right", 27)
  expect tab.texts(css(".readout dt")) == ["Demand", "Left alone", "Morning forecast", "Supply"]
  expect tab.texts(css(".readout dd")) == ["724 MW", "762 MW", "730 MW", "745 MW"]
  expect tab.texts(css(".weather span")) == ["forecast for 5:20 PM"]
  expect tab.count(css("g.easing")) == 60
}

test "the pointer reads the chart to its very end, and the town returns to now when it leaves" {
  tab = open_tab("/")
  probe = css(".probe")
  tab.point_at(probe, tab.bounding_box(probe).width - 1.0, 100.0)
  move(tab, "right", 2)
  expect tab.texts(css(".readout > b")) == ["11:50 PM"]
  tab.hover("Play")
  expect tab.texts(css(".weather span")) == ["outside"]
}

test "the readout gives the plan that's on offer, and the weather as it's forecast" {
  tab = open_tab("/")
  move(tab, "right", 23)
  expect tab.texts(css(".readout > b")) == ["4:40 PM"]

  // The correction so far makes the high 106.5°, though it will really reach 107.5°.
  expect tab.texts(css(".weather b")) == ["106°F"]
  move(tab, "right", 4)
  expect tab.texts(css(".readout dd")) == ["762 MW", "724 MW", "730 MW", "745 MW"]
}
