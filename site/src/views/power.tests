import test_tabs { BrowserTab, css, open_tab, role, wait }
import ../model/clock { at }
import ../page_helpers {
  add_call, bars, bill, buying_advice, desk_buys, desk_replans, figure, headline, open_in_chromium,
  order, rows, skip_to, time, totals,
}

with test_tabs

test "orders add to your day's supply, and not to the day left alone's" {
  tab = open_tab("/")
  expect totals(tab) == ["0.0 MWh", "$0", "$0"]
  order(tab, [(4, 20), (5, 30), (6, 15)])
  expect totals(tab) == ["65.0 MWh", "$39,000", "$0"]
  expect headline(tab).starts_with("Tight, with") and figure(tab, "margin")[0].ends_with("spare")
  expect rows(tab, 3)[1].ends_with("| 17 MW short (forecast for 5:20 PM)")
  expect rows(tab, 3)[4] == "Energy saved after rebound | 0.0 MWh | 0.0 MWh"
}

fn terms(tab: BrowserTab, hour: Int) -> List<Text> { tab.texts(css("#order-{hour} small")) }

// The 5 PM hour is raised at the last moment, and it's now 4:40.
fn firm_at_five() -> BrowserTab {
  tab = open_tab("/")
  order(tab, [(5, 30)])
  skip_to(tab, at(16, minute: 30))
  order(tab, [(5, 35)])
  expect totals(tab) == ["35.0 MWh", "$21,000", "$0"]
  tab.click("+10 min")
  tab
}

test "an order can be changed until half an hour before, and is then firm" {
  tab = firm_at_five()
  expect totals(tab) == ["35.0 MWh", "$21,000", "$21,000"]
  tab.click("Order or rush")
  expect tab.is_disabled("5 PM hour") and terms(tab, 17) == ["Closed at 4:30 PM", "Firm"]
  expect terms(tab, 16) == ["Closed at 3:30 PM"]
  expect terms(tab, 18) == ["Open until 5:30 PM", "14 MW short"]
  expect tab.texts(css("#order-18 option")) == List.filled_by(9, blocks => "{blocks * 5} MW")
  tab.type("6 PM hour", "40 MW")
  expect terms(tab, 18) == ["Open until 5:30 PM", "26 MW spare", "The line is full"]
  expect totals(tab) == ["75.0 MWh", "$45,000", "$21,000"]
  tab.type("6 PM hour", "0 MW")
  expect totals(tab) == ["35.0 MWh", "$21,000", "$21,000"]
}

fn supply_shown(tab: BrowserTab) -> Text { tab.texts(css(".readout dd")).last() else "" }

test "a rush flows to the end of the hour, and can be taken back until the clock moves" {
  tab = firm_at_five()
  skip_to(tab, at(17, minute: 20))
  tab.click("Order or rush")
  tab.click("Rush 5 MW")
  expect totals(tab) == ["38.3 MWh", "$31,000", "$21,000"]
  expect tab.texts(css(".flowing")) == [
    "Until 6:00 PM the line carries 40 MW, of which 5 MW is rushed and 5 MW can be taken back. Supply is 785 MW, which leaves the coming ten minutes 15 MW spare.",
  ]
  tab.click("Rush 5 MW")
  expect tab.texts(role(:alert)) == ["The line is full. It carries 40 MW in all."]
  expect totals(tab) == ["38.3 MWh", "$31,000", "$21,000"]
  tab.click("Take back 5 MW")
  expect totals(tab) == ["35.0 MWh", "$21,000", "$21,000"] and tab.count(role(:alert)) == 0
  tab.click("Rush 5 MW")
  tab.click("Done")

  var supplies = List<Text>()
  for _ in 0..5 {
    tab.press_in("Time to inspect", "right")
    supplies.push(supply_shown(tab))
  }

  expect supplies == ["785 MW", "785 MW", "785 MW", "785 MW", "745 MW"]
  tab.click("+10 min")
  tab.click("Order or rush")
  tab.click("Take back 5 MW")
  expect tab.texts(role(:alert))
    == ["There's nothing to take back. A rush is firm once the clock moves."]
  expect totals(tab) == ["38.3 MWh", "$31,000", "$31,000"]
}

test "the clock waits for the form, and nothing can be bought at midnight" {
  tab = open_tab("/")
  tab.click("Play")
  tab.click("Order or rush")
  wait(2s)
  expect time(tab) == "1:00 PM" and tab.is_visible("Rush 5 MW")
  tab.click("Done")
  skip_to(tab, at(24))
  tab.click("Order or rush")
  expect tab.is_visible("The day is over, so nothing more can be bought.")
  expect not tab.is_visible("Rush 5 MW") and tab.is_disabled("11 PM hour")
}

test "power can be bought by keyboard alone, on a phone" {
  tab = open_in_chromium()
  tab.resize(360, 740)
  tab.press_in("Order or rush", "enter")
  for key in ["tab", "enter", "enter", "tab", "enter", "tab", "down", "down"] { tab.press(key) }
  expect ["html", "dialog"].all(part => not tab.overflows_horizontally(css(part)))
  tab.press("escape")
  expect totals(tab) == ["15.0 MWh", "$21,000", "$0"] and tab.is_focused("Order or rush")
}

test "the advice lists its changes and its bill, and the desk plans its calls as if nothing were bought" {
  tab = open_tab("/")
  tab.click("Schedule this plan")
  expect buying_advice(tab) == [] and not tab.is_visible("Take the advice")
  skip_to(tab, at(17))
  tab.click(css(".turbine"))
  expect buying_advice(tab) == [
    "Rush until 6 PM: 0 MW to 20 MW",
    "6 PM hour: 0 MW to 30 MW",
    "7 PM hour: 0 MW to 25 MW",
    "$93,000",
  ]
  listed = tab.texts(css(".changes li"))
  expect listed.size == 7 and tab.texts(css(".offer > b")) == ["Staggered", "13 MW short"]

  tab.click("Take the advice")
  expect buying_advice(tab) == [] and totals(tab) == ["75.0 MWh", "$93,000", "$0"]
  expect bars(tab) == [
    "20 MW rushed, 5:00 PM to 6:00 PM",
    "30 MW ordered, 6:00 PM to 7:00 PM",
    "25 MW ordered, 7:00 PM to 8:00 PM",
  ]
  expect tab.texts(css(".changes li")) == listed
  expect tab.texts(css(".offer > b")) == ["Staggered", "8 MW spare"]

  tab.click("Schedule this plan")
  expect buying_advice(tab) == [
    "Rush until 6 PM: 20 MW to 0 MW",
    "6 PM hour: 30 MW to 20 MW",
    "7 PM hour: 25 MW to 5 MW",
    "$15,000",
  ]
  tab.click("Take the advice")
  expect bars(tab) == ["20 MW ordered, 6:00 PM to 7:00 PM", "5 MW ordered, 7:00 PM to 8:00 PM"]
}

test "the advice leaves firm power alone, and counts it in the bill" {
  tab = firm_at_five()
  order(tab, [(9, 10)])
  expect buying_advice(tab) == [
    "Rush until 5 PM: 0 MW to 25 MW",
    "6 PM hour: 0 MW to 20 MW",
    "9 PM hour: 10 MW to 0 MW",
    "$58,000",
  ]
}

test "the advice is put away while the day plays" {
  tab = open_tab("/")
  tab.click("Play")
  wait(600ms)
  expect buying_advice(tab) == []
  tab.click("Pause for advice on buying")
  wait(2s)
  expect time(tab) == "1:10 PM" and tab.is_visible("Take the advice")
}

test "the advice goes by the scheduled calls, and taking it leaves the picked offer picked" {
  tab = open_tab("/")
  before = buying_advice(tab)
  tab.click(css(".offer.at_once"))
  expect buying_advice(tab) == before
  tab.click("Take the advice")
  expect tab.attribute(css(".offer.at_once"), "aria-pressed") == "true"
  tab.click("Meter outage")
  expect tab.attribute(css(".offer.at_once"), "aria-pressed") == "false"
}

test "a double click on Take the advice does nothing more than a click" {
  tab = open_tab("/")
  tab.resize(360, 740)
  advised = buying_advice(tab).last()
  expect ["html", ".power"].all(part => not tab.overflows_horizontally(css(part)))
  tab.double_click("Take the advice")
  expect bill(tab) == advised and tab.count(css("input:checked")) == 0
}

test "while the desk buys, nothing that moves the forecast leaves any advice untaken" {
  set_time_limit(120s)
  tab = open_tab("/")
  tab.click(desk_buys)
  skip_to(tab, at(15))
  before = bars(tab)
  match each("clock", "plan", "replan", "call", "drag", "storm", "generator") {
    "clock" => skip_to(tab, at(15, minute: 40))
    "plan" => tab.click("Schedule this plan")
    "replan" => tab.click(desk_replans)
    "call" => {
      tab.click("Pecan")
      add_call(tab, "4:00 PM", "3 h")
      tab.click("Done")
    }
    "drag" => {
      lane = css("#lane-pecan .lane")
      tab.point_at(lane, tab.bounding_box(lane).width * 7.0 / 15.0, 12.0)
      tab.pointer_down()
      tab.point_at(lane, tab.bounding_box(lane).width * 10.0 / 15.0, 12.0)
      expect bars(tab) == before and buying_advice(tab) == []
      tab.pointer_up()
    }
    "storm" => tab.click("Thunderstorm")
    else => tab.click(css(".turbine"))
  }

  expect bars(tab) != before and buying_advice(tab) == [] and tab.is_checked(desk_buys)
}

test "buying by hand turns off the desk's buying, and not its replanning" {
  tab = open_tab("/")
  tab.click(desk_replans)
  tab.click(desk_buys)
  skip_to(tab, at(15))
  tab.click(css(".turbine"))
  tab.click("Order or rush")
  match each("order", "rush", "take back") {
    "order" => tab.type("9 PM hour", "5 MW")
    "rush" => tab.click("Rush 5 MW")
    else => tab.click("Take back 5 MW")
  }

  tab.click("Done")
  expect not tab.is_checked(desk_buys) and tab.is_checked(desk_replans)
  expect buying_advice(tab).size == 2
}

test "a refusal or the other switch leaves the desk buying, and a new day doesn't" {
  tab = open_tab("/")
  tab.click(desk_buys)
  tab.click("Order or rush")
  tab.click("Take back 5 MW")
  tab.click("Done")
  tab.click(desk_replans)
  tab.click(desk_replans)
  tab.click(css(".steam_unit"))
  expect tab.is_checked(desk_buys) and bill(tab) != "$0"
  tab.click("Start over")
  expect not tab.is_checked(desk_buys) and totals(tab) == ["0.0 MWh", "$0", "$0"]
}

test "the clock doesn't stop for a shortfall that bought power covers" {
  tab = open_tab("/")
  tab.click("Schedule this plan")
  tab.click(desk_buys)
  tab.click("Play")
  wait(600ms)
  tab.click("Cancel calls to come")
  wait(2s)
  expect time(tab) == "1:50 PM"
}

// README.md gives this day among its limits.
test "replanning goes on as if nothing were bought, so it can turn a covered day short" {
  tab = open_tab("/")
  tab.click("Schedule this plan")
  skip_to(tab, at(15, minute: 30))
  tab.click(css(".peaker"))
  tab.click(css(".turbine"))
  tab.click("Take the advice")
  expect headline(tab) == "Tight, with 2 MW spare at 6:40 PM" and bill(tab) == "$156,000"
  tab.click(desk_replans)
  expect headline(tab) == "The rebound leaves you 9 MW short at 8:00 PM"
  expect bill(tab) == "$156,000"
}
