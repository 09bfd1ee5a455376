import test_tabs { BrowserTab, css, open_tab }

with test_tabs

// The megawatts up the side of the chart.
fn ticks(tab: BrowserTab) -> Text { tab.texts(css(".tick")).join(" ") }

test "the chart zooms out to show the whole day's demand, and back in" {
  tab = open_tab("/")
  expect ticks(tab) == "600 650 700 750 800"
  tab.click("Zoom out")
  expect ticks(tab) == "450 500 550 600 650 700 750 800"
  tab.click("Zoom in")
  expect ticks(tab) == "600 650 700 750 800"
}
