import test_tabs { BrowserTab, css, open_tab }
import ../model/block { Block }
import ../model/clock { at }
import ../model/weather
import ../page_helpers { skip_hours }

with test_tabs

fn shown(tab: BrowserTab) -> List<F64> {
  tab.texts(css(".ledger dd")).map(text => {
    text.replace("−", "-").replace(" MWh", "").to_float() else panic("that isn't an energy")
  })
}

// The megawatt-hours that Yucca has gone without by `hour`, if it's called from 2 to 4 PM.
fn gone_without(hour: Int) -> F64 {
  var called = Block(:yucca), alone = Block(:yucca), kilowatts = 0
  for step in 0..at(hour) {
    heat = weather.actual(:scorcher, none, step).heat()
    called.advance(heat, at(14) <= step < at(16))
    alone.advance(heat, false)
    kilowatts += alone.kilowatts() - called.kilowatts()
  }

  F64(kilowatts) / 6000.0
}

test "the ledger charges the rebound from the start of a call, and settles when it's drawn" {
  tab = open_tab("/")
  expect shown(tab).is_empty()
  tab.click("Yucca")
  tab.type("For", "2 h")
  tab.click("Add call")
  tab.click("Done")
  skip_hours(tab, 3)
  [eased, drawn, to_come, saved] = shown(tab) else panic("the ledger is missing a line")
  expect eased.is_near(gone_without(16), 0.05) and drawn == 0.0
  expect (eased + to_come).is_near(saved, 0.001) and saved < eased / 5.0

  skip_hours(tab, 5)
  [_, all_drawn, left, settled] = shown(tab) else panic("the ledger is missing a line")
  expect settled.is_near(gone_without(21), 0.05) and left == 0.0
  expect (eased + all_drawn).is_near(settled, 0.001)
}
