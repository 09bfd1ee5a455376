import test_tabs { BrowserTab, css, open_tab, role, wait }
import ../model/clock { at }
import ../page_helpers {
  add_call, all_calls, bars, bill, buying_advice, call_by_hand, calls, desk_buys, desk_replans,
  figure, mondays_calls, open_in_chromium, order, pick_day, point, rows, skip_to, start_dragging,
  time, totals,
}

with test_tabs

const how_to_end = "“Release now” in a group's form ends its call."

// The latest toast, without its button.
fn told(tab: BrowserTab) -> Text { (tab.texts(css(".toast")).first() else "").replace(" ×", "") }

// Presses Undo, and gives what she's told.
fn undo(tab: BrowserTab) -> Text {
  tab.click("Undo")
  told(tab)
}

test "one Undo brings back all the calls that were canceled, and a second removes the plan" {
  tab = open_tab("/")
  expect tab.is_disabled("Undo")
  tab.click("Schedule this plan")
  tab.click("Cancel calls to come")
  expect figure(tab, "peak")[0] == "762 MW" and figure(tab, "margin")[0] == "17 MW short"
  expect undo(tab) == "Undid canceling the calls to come."
  expect ["bluebonnet", "mesquite", "pecan", "armadillo", "yucca"].flat_map(who => calls(tab, who))
    == mondays_calls
  expect figure(tab, "peak")[0] == "728 MW" and figure(tab, "margin")[0] == "17 MW spare"
  expect rows(tab, 3)[4] == "Energy saved after rebound | 11.4 MWh | 0.0 MWh"
  expect undo(tab) == "Undid scheduling the plan."
  expect all_calls(tab) == [] and tab.is_disabled("Undo")
}

test "calls and purchases are undone in turn, and what's refused or abandoned isn't a change" {
  tab = open_tab("/")
  call_by_hand(tab, "Pecan", "4:00 PM", "2 h")
  order(tab, [(5, 30)])
  start_dragging(tab, "pecan", 17, 18)
  tab.pointer_up()
  tab.click("Pecan")
  add_call(tab, "8:00 PM", "1 h")
  expect tab.has_text(role(:alert), "Pecan agreed to only 1 call a day.")
  tab.click("Done")
  start_dragging(tab, "yucca", 16, 17)
  tab.press("escape")
  tab.pointer_up()
  expect undo(tab) == "Undid moving Pecan's call from 4:00–6:00 to 5:00–7:00."
  expect all_calls(tab) == ["4:00–6:00"] and bill(tab) == "$18,000"
  expect undo(tab) == "Undid changing the 5 PM hour from 0 MW to 30 MW."
  expect all_calls(tab) == ["4:00–6:00"] and bill(tab) == "$0"
  expect undo(tab) == "Undid calling Pecan for 4:00–6:00."
  expect all_calls(tab) == [] and tab.is_disabled("Undo")
}

test "U pauses the clock, and leaves the time and the trouble" {
  tab = open_tab("/")
  for megawatts in [20, 35] { order(tab, [(6, megawatts)]) }
  skip_to(tab, at(15))
  tab.click(css(".turbine"))
  tab.click("Play")
  tab.press("u")
  wait(2s)
  expect bars(tab) == ["20 MW ordered, 6:00 PM to 7:00 PM"] and bill(tab) == "$12,000"
  expect time(tab) == "3:00 PM" and tab.is_visible("Play")
  expect tab.texts(css(".supply-label b")) == ["715 MW"]
}

test "each rush is a change, and so is all of the advice" {
  tab = open_tab("/")
  at_first = buying_advice(tab)
  tab.click("Take the advice")
  tab.click("Order or rush")
  for _ in 0..2 { tab.click("Rush 5 MW") }
  tab.click("Done")
  expect bill(tab) == "$60,000"
  expect undo(tab) == "Undid rushing 5 MW." and bill(tab) == "$45,000"
  expect undo(tab) == "Undid rushing 5 MW." and bill(tab) == "$30,000"
  expect undo(tab) == "Undid taking the advice on buying." and bill(tab) == "$0"
  expect buying_advice(tab) == at_first and at_first.last() == "$30,000"
}

test "the desk's buying forgets her purchases, and follows the calls that come back" {
  tab = open_tab("/")
  order(tab, [(9, 40)])
  tab.click("Schedule this plan")
  expect bill(tab) == "$24,000"
  tab.click(desk_buys)
  expect bill(tab) == "$0"
  tab.click("Undo")
  expect all_calls(tab) == [] and tab.is_checked(desk_buys) and bill(tab) == "$30,000"
  expect bars(tab) == [
    "15 MW ordered, 4:00 PM to 5:00 PM",
    "25 MW ordered, 5:00 PM to 6:00 PM",
    "10 MW ordered, 6:00 PM to 7:00 PM",
  ]
  expect tab.is_disabled("Undo")
}

test "the desk's replanning forgets her calls, and not her purchases" {
  tab = open_tab("/")
  order(tab, [(8, 10)])
  call_by_hand(tab, "Firefly", "8:00 PM", "1 h")
  tab.click(desk_replans)
  planned = all_calls(tab)
  tab.click("Undo")
  expect bill(tab) == "$0" and all_calls(tab) == planned
  expect tab.is_checked(desk_replans) and tab.is_disabled("Undo")
}

fn cancel_yucca(tab: BrowserTab) {
  tab.click("Yucca")
  tab.click("Cancel the 5:00 PM call")
  tab.click("Done")
}

test "Undo leaves the replanning off, and starting a day forgets every change" {
  tab = open_tab("/")
  tab.click(desk_replans)
  expect all_calls(tab) == mondays_calls and tab.is_disabled("Undo")
  cancel_yucca(tab)
  expect undo(tab) == "Undid canceling Yucca's 5:00–6:10 call."
  expect all_calls(tab) == mondays_calls and not tab.is_checked(desk_replans)
  cancel_yucca(tab)
  order(tab, [(5, 10)])
  if each(true, false) { tab.click("Start over") } else { pick_day(tab, "Tuesday: the heat dome") }
  expect tab.is_disabled("Undo")
  before = tab.screen()
  tab.press("u")
  expect tab.screen() == before
  tab.click("Play")
  tab.press("u")
  expect tab.is_visible("Pause")
}

// What the page shows of the day, which leaves out the switches.
fn figures(tab: BrowserTab) -> List<Text> {
  tab.texts(css(".figures, .lane-row, aside, .details")) + bars(tab)
}

// At 4 PM Pecan's call has begun and Yucca's is to come, with 30 MW lost and power flowing.
test "every kind of change that's undone at once leaves the page as it was" {
  set_time_limit(5m)
  tab = open_tab("/")
  tab.click(desk_replans)
  tab.click(desk_buys)
  skip_to(tab, at(16))
  tab.click(desk_replans)
  kind = each("add", "release", "extend", "cancel", "offer", "order", "rush", "take back", "advice")
  is_buying = ["add", "release", "extend", "cancel", "offer"].has(kind)
  if kind == "advice" { tab.click(desk_buys) }
  tab.click(css(".turbine"))
  var before = figures(tab)
  match kind {
    "add" => call_by_hand(tab, "Roadrunner", "5:00 PM", "1 h")
    "release" | "extend" => {
      tab.click("Pecan")
      if kind == "release" { tab.click("Release now") } else { tab.type("Release at", "7:40 PM") }
    }
    "cancel" => tab.click("Cancel calls to come")
    "offer" => tab.click("Schedule this plan")
    "order" => order(tab, [(11, 5)])
    "rush" | "take back" => {
      tab.click("Order or rush")
      tab.click("Take back 5 MW")
      if kind == "rush" {
        before = figures(tab)
        tab.click("Rush 5 MW")
      }
    }
    else => tab.click("Take the advice")
  }

  tab.press("escape")
  expect figures(tab) != before
  expect undo(tab).starts_with("Undid") and figures(tab) == before
  expect tab.is_checked(desk_buys) == is_buying and tab.is_disabled("Undo") == (kind != "rush")
}

test "calls that were canceled come back from now on, if it's too late for their start" {
  tab = open_tab("/")
  tab.click("Schedule this plan")
  tab.click("Cancel calls to come")
  skip_to(tab, at(16))
  expect undo(tab)
    == "Undid canceling the calls to come, apart from what it's too late to change. Armadillo is left with 4:00–7:20."
  expect all_calls(tab) == ["4:20–6:50", "4:40–6:40", "4:00–7:10", "4:00–7:20", "5:00–6:10"]
}

test "a call that has begun stays and still counts, and one that can't go back says why" {
  tab = open_tab("/")
  call_by_hand(tab, "Yucca", "2:00 PM", "2 h")
  call_by_hand(tab, "Pecan", "6:00 PM", "2 h")
  start_dragging(tab, "pecan", 19, 15)
  tab.pointer_up()
  skip_to(tab, at(15))
  expect undo(tab)
    == "It's too late to undo moving Pecan's call from 6:00–8:00 to 2:00–4:00. Pecan is left with 2:00–4:00. Pecan agreed to only 1 call a day. Pecan's 2:00–4:00 is still running. {how_to_end}"
  expect undo(tab)
    == "It's too late to undo calling Pecan for 6:00–8:00. Pecan's 2:00–4:00 is still running. {how_to_end}"
  expect undo(tab)
    == "It's too late to undo calling Yucca for 2:00–4:00. Yucca's 2:00–4:00 is still running. {how_to_end}"
  expect all_calls(tab) == ["2:00–4:00", "2:00–4:00"] and tab.is_disabled("Undo")
}

test "a call whose release is due isn't said to be running, since there's no Release now for it" {
  tab = open_tab("/")
  call_by_hand(tab, "Yucca", "2:00 PM", "1 h")
  skip_to(tab, at(15))
  expect undo(tab)
    == "It's too late to undo calling Yucca for 2:00–3:00. Yucca is left with 2:00–3:00."
}

test "Undo leaves a plan's calls whole once they're under way, and says how to end them" {
  tab = open_tab("/")
  tab.click("Schedule this plan")
  skip_to(tab, at(17, minute: 10))
  tab.press("u")
  expect all_calls(tab) == mondays_calls and tab.is_disabled("Undo")
  expect told(tab)
    == "It's too late to undo scheduling the plan. Bluebonnet's 4:20–6:50, Mesquite's 4:40–6:40, Pecan's 4:00–7:10, Armadillo's 3:40–7:20 and Yucca's 5:00–6:10 are still running. {how_to_end}"
  expect figure(tab, "peak")[0] == "737 MW" and figure(tab, "margin")[0] == "8 MW spare"
}

test "undoing a call that a plan has moved, and that's under way, doesn't split it" {
  tab = open_tab("/")
  call_by_hand(tab, "Bluebonnet", "5:00 PM", "1 h")
  tab.click("Schedule this plan")
  skip_to(tab, at(16, minute: 30))
  first = undo(tab)
  (left, peak, margin) = (all_calls(tab), figure(tab, "peak")[0], figure(tab, "margin")[0])
  second = undo(tab)
  expect calls(tab, "bluebonnet") == ["4:20–6:50"] and all_calls(tab) == left
  expect left == ["4:20–6:50", "4:00–7:10", "3:40–7:20"]
  expect peak == "747 MW" and margin == "2 MW short"
  expect tab.texts(css("#lane-bluebonnet .usage")) == ["1/2 calls · 2:30/3 h"]
  expect tab.is_disabled("Undo")
  expect first
    == "Undid scheduling the plan, apart from what it's too late to change. Bluebonnet's 4:20–6:50, Pecan's 4:00–7:10 and Armadillo's 3:40–7:20 are still running. {how_to_end}"
  expect second
    == "It's too late to undo calling Bluebonnet for 5:00–6:00. Bluebonnet's 4:20–6:50 is still running. {how_to_end}"
}

test "a call that's under way gets its old release back, unless that has passed" {
  tab = open_tab("/")
  call_by_hand(tab, "Pecan", "4:00 PM", "2 h")
  start_dragging(tab, "pecan", 18, 19)
  tab.pointer_up()
  now = each(at(17), at(18), at(18, minute: 10))
  skip_to(tab, now)
  said = undo(tab)
  what = "moving Pecan's call from 4:00–6:00 to 4:00–7:00"
  if now <= at(18) {
    expect all_calls(tab) == ["4:00–6:00"] and said == "Undid {what}."
  } else {
    expect all_calls(tab) == ["4:00–7:00"]
    expect said == "It's too late to undo {what}. Pecan's 4:00–7:00 is still running. {how_to_end}"
  }
}

test "firm power stays and is named, and the next press goes further back" {
  tab = open_tab("/")
  tab.click("Take the advice")
  tab.click("Order or rush")
  tab.click("Rush 5 MW")
  tab.click("Done")
  skip_to(tab, at(15, minute: 40))
  expect undo(tab) == "It's too late to undo rushing 5 MW. The rush is firm at 5 MW."
  expect totals(tab) == ["55.0 MWh", "$45,000", "$24,000"]
  expect undo(tab)
    == "Undid taking the advice on buying, apart from what it's too late to change. The 4 PM hour is firm at 15 MW."
  expect totals(tab) == ["20.0 MWh", "$24,000", "$24,000"] and tab.is_disabled("Undo")
}

test "at midnight Undo changes nothing" {
  tab = open_tab("/")
  tab.click("Schedule this plan")
  order(tab, [(11, 5)])
  skip_to(tab, at(24))
  before = figures(tab)
  for _ in 0..2 { expect undo(tab).starts_with("It's too late to undo") }
  expect figures(tab) == before and tab.is_disabled("Undo")
}

test "a key that's held down undoes one change" {
  tab = open_tab("/")
  for megawatts in [5, 10, 15] { order(tab, [(6, megawatts)]) }
  tab.key_down("u")
  for _ in 0..3 { tab.key_repeat("u") }
  tab.key_up("u")
  expect bill(tab) == "$6,000"
}

test "U ends a drag of the call that it removes" {
  tab = open_tab("/")
  call_by_hand(tab, "Yucca", "4:00 PM", "2 h")
  start_dragging(tab, "yucca", 17, 18)
  tab.press("u")
  point(tab, "yucca", 19)
  tab.pointer_up()
  expect all_calls(tab) == [] and tab.is_disabled("Undo")
}

test "the keys still work after a button has disabled itself" {
  tab = open_in_chromium()
  tab.click("Schedule this plan")
  tab.click("Cancel calls to come")
  tab.press("u")
  expect all_calls(tab) == mondays_calls
  tab.click("Undo")
  tab.press("m")
  expect time(tab) == "1:10 PM"
}

test "Help lists the key for Undo" {
  tab = open_tab("/")
  tab.click("Help")
  expect tab.has_text(css("dl.shortcuts"), "Undo the last change")
  expect tab.texts(css("dl.shortcuts kbd kbd")).has("U")
}

fn press_all(tab: BrowserTab, keys: [Str]) {
  for key in keys { tab.press(key) }
}

test "an order that's set by keys is one change, or none if it ends where it began" {
  set_time_limit(2m)
  tab = open_in_chromium()
  tab.click("Order or rush")
  tab.press_in("5 PM hour", "3")
  expect bill(tab) == "$18,000"
  press_all(tab, ["5", "tab", "down", "down"])
  expect bill(tab) == "$27,000"
  press_all(tab, ["tab", "down"])
  expect bill(tab) == "$30,000"
  tab.press("up")
  tab.click("Done")
  expect undo(tab) == "Undid changing the 6 PM hour from 0 MW to 10 MW." and bill(tab) == "$21,000"
  expect undo(tab) == "Undid changing the 5 PM hour from 0 MW to 35 MW." and bill(tab) == "$0"
  expect tab.is_disabled("Undo")
}

test "a release that's set by keys is one change" {
  set_time_limit(2m)
  tab = open_in_chromium()
  call_by_hand(tab, "Pecan", "4:00 PM", "2 h")
  skip_to(tab, at(16, minute: 30))
  tab.click("Pecan")
  for _ in 0..3 { tab.press_in("Release at", "down") }
  tab.click("Done")
  expect all_calls(tab) == ["4:00–6:30"]
  expect undo(tab) == "Undid moving Pecan's call from 4:00–6:00 to 4:00–6:30."
  expect all_calls(tab) == ["4:00–6:00"]
}

type Field = five_pm | six_pm | release
type Way = tab_key | done | escape

// Each pick is one of the field's three values, of which it begins with the first.
fn visit(tab: BrowserTab, field: Field, picks: [Int], way_out: Way) {
  if tab.count(css(if field == :release { "dialog.group" } else { "dialog.buy" })) == 0 {
    tab.press("escape")
    tab.click(if field == :release { "Pecan" } else { "Order or rush" })
  }

  for pick in picks {
    match field {
      :five_pm => tab.type("5 PM hour", "{pick * 5} MW")
      :six_pm => tab.type("6 PM hour", "{pick * 5} MW")
      :release => tab.type("Release at", "3:{pick}0 PM")
    }
  }

  match way_out {
    :tab_key => tab.press("tab")
    :done => tab.click("Done")
    :escape => tab.press("escape")
  }
}

test "whatever she does in a field, Undo goes back to how things were when she entered it" {
  set_time_limit(5m)
  tab = open_tab("/")
  call_by_hand(tab, "Pecan", "2:00 PM", "1 h")
  skip_to(tab, at(14, minute: 10))
  way_out = each(Way.all)

  // The third visit ends where it began, and the last passes through where it did.
  visits: List<List<Int>> = [[1, 2], [1], [0, 1], [2, 1, 0]]
  var earlier = List<List<Text>>()
  for field in Field.all {
    for picks in visits {
      before = all_calls(tab) + bars(tab)
      visit(tab, field, picks, way_out)
      if all_calls(tab) + bars(tab) != before { earlier.push(before) }
    }
  }

  expect earlier.size == 9
  tab.press("escape")
  for was in reverse earlier {
    tab.press("u")
    expect all_calls(tab) + bars(tab) == was
  }

  expect undo(tab).starts_with("It's too late to undo calling Pecan") and tab.is_disabled("Undo")
}

test "a field that ends where it began leaves the desk's switch as it was" {
  tab = open_tab("/")
  tab.click(desk_replans)
  tab.click(desk_buys)
  skip_to(tab, at(16, minute: 30))
  (form, field, other, switch) = each(
    ("Pecan", "Release at", "5:00 PM", desk_replans),
    ("Order or rush", "11 PM hour", "5 MW", desk_buys),
  )
  before = figures(tab)
  tab.click(form)
  first = tab.texts(css("#order-23 option:checked, .release option:checked"))[0]
  tab.type(field, other)
  expect figures(tab) != before
  tab.type(field, first)
  expect figures(tab) == before and tab.is_checked(switch) and tab.is_disabled("Undo")

  // She's still in the field, so she can go on to make a change after all.
  tab.type(field, other)
  tab.click("Done")
  expect not tab.is_checked(switch)
  expect undo(tab).starts_with("Undid") and tab.is_disabled("Undo")
}

test "taking back a rush is a change of its own" {
  tab = open_tab("/")
  tab.click("Order or rush")
  for button in ["Rush 5 MW", "Rush 5 MW", "Take back 5 MW"] { tab.click(button) }
  tab.click("Done")
  expect bill(tab) == "$15,000"
  expect undo(tab) == "Undid taking back 5 MW." and bill(tab) == "$30,000"
}

test "Release now is a change of its own, straight after one in Release at" {
  tab = open_tab("/")
  call_by_hand(tab, "Pecan", "4:00 PM", "2 h")
  skip_to(tab, at(16, minute: 30))
  tab.click("Pecan")
  tab.type("Release at", "7:00 PM")
  tab.click("Release now")
  tab.click("Done")
  expect all_calls(tab) == ["4:00–4:30"]
  tab.click("Undo")
  expect all_calls(tab) == ["4:00–7:00"]
  tab.click("Undo")
  expect all_calls(tab) == ["4:00–6:00"]
}

test "a late Undo lists all of a group's calls, if the one that's running isn't its only one" {
  tab = open_tab("/")
  call_by_hand(tab, "Yucca", "6:00 PM", "1 h")
  call_by_hand(tab, "Yucca", "2:00 PM", "2 h")
  skip_to(tab, at(15))
  expect undo(tab)
    == "It's too late to undo calling Yucca for 2:00–4:00. Yucca is left with 2:00–4:00 and 6:00–7:00. Yucca's 2:00–4:00 is still running. {how_to_end}"
}

test "a canceled call doesn't come back once its release is due" {
  tab = open_tab("/")
  call_by_hand(tab, "Pecan", "2:00 PM", "1 h")
  tab.click("Cancel calls to come")
  skip_to(tab, at(15))
  expect undo(tab)
    == "It's too late to undo canceling the calls to come. Pecan is left with no calls."
}
