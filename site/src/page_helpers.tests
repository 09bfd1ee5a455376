// What the page's tests share: ways to work its controls, and to read it back.
import test_tabs { BrowserTab, css, open_tab }
import ./model/clock { Step }
import ./model/weather { Scenario }

pub const desk_buys = "Let the desk buy power"
pub const desk_replans = "Let the desk replan by itself"

// The staggered plan that Monday opens with, lane by lane.
pub const mondays_calls: List<Text> = [
  "4:20–6:50", "4:40–6:40", "4:00–7:10", "3:40–7:20", "5:00–6:10",
]

// For a test of keys or the focus, which the simulated browser doesn't copy exactly. In Chromium a
// list changes with each key, for one. Asking for any element's box moves a test there.
pub fn open_in_chromium() -> BrowserTab {
  tab = open_tab("/")
  _ = tab.bounding_box(css("html"))
  tab
}

pub fn figure(tab: BrowserTab, id: Str) -> List<Text> { tab.texts(css("#{id} dd")) }

pub fn time(tab: BrowserTab) -> Text { tab.texts(css(".time")).join("") }

// The heights of a drawn line's corners, in whatever it plots, to the nearest ten.
pub fn heights(tab: BrowserTab, selector: Str) -> List<Int> {
  points = tab.attribute(css(selector), "points") else panic("it has no points")
  points.words().list().map(corner => {
    y = (corner.cut(',').1 else "").to_float() else panic("a corner has no height")
    (-y * 1000.0).round().to_int_clamped()
  })
}

pub fn is_drawn_from(drawn: [Int], values: [Int]) -> Bool {
  drawn.size == values.size
    and List.filled_by(drawn.size, i => (drawn[i] - values[i]).abs()).all(gap => gap <= 5)
}

pub fn headline(tab: BrowserTab) -> Text { tab.texts(css(".advice h2")).join("") }

pub fn calls(tab: BrowserTab, lane: Str) -> List<Text> { tab.texts(css("#lane-{lane} .call")) }

pub fn all_calls(tab: BrowserTab) -> List<Text> { tab.texts(css(".call")) }

// The cells of a table's rows, with a bar between them.
pub fn rows(tab: BrowserTab, columns: Int) -> List<Text> {
  tab.texts(css("tbody td, tbody th")).chunks(columns).map(cells => cells.join(" | "))
}

pub fn skip_hours(tab: BrowserTab, count: Int) {
  for _ in 0..count { tab.click("+1 hour") }
}

pub fn pick_day(tab: BrowserTab, label: Str) {
  tab.click(css(".days"))
  tab.click(css("[role=menuitemradio]", text: label))
}

pub fn open_day(scenario: Scenario) -> BrowserTab {
  tab = open_tab("/")
  pick_day(tab, scenario.label)
  tab
}

pub fn skip_to(tab: BrowserTab, step: Step) {
  shown = time(tab)
  now = List.filled_by(step + 1, earlier => clock.time_text(earlier)).find(shown)
    else panic("that time has passed")
  skip_hours(tab, (step - now) / clock.steps_per_hour)
  for _ in 0..(step - now) % clock.steps_per_hour { tab.click("+10 min") }
}

// The group's sheet has to be open.
pub fn add_call(tab: BrowserTab, start: Str, length: Str) {
  tab.type("Start", start)
  tab.type("For", length)
  tab.click("Add call")
}

pub fn call_by_hand(tab: BrowserTab, who: Str, start: Str, length: Str) {
  tab.click(who)
  add_call(tab, start, length)
  tab.click("Done")
}

// The whole day's bought energy, the bill, and the part of it that's firm.
pub fn totals(tab: BrowserTab) -> List<Text> { tab.texts(css(".power .totals dd")) }

pub fn bill(tab: BrowserTab) -> Text { totals(tab)[1] }

// Each order is an hour of the afternoon and its megawatts.
pub fn order(tab: BrowserTab, orders: [(Int, Int)]) {
  tab.click("Order or rush")
  for (hour, megawatts) in orders { tab.type("{hour} PM hour", "{megawatts} MW") }
  tab.click("Done")
}

// What each bar in the lane for bought power says, with the rushes first.
pub fn bars(tab: BrowserTab) -> List<Text> {
  List.filled_by(tab.count(css(".line .bar")), i => {
    tab.attribute(css(".line > :nth-child({i + 1} of .bar)"), "aria-label")
      else panic("a bar has no label")
  })
}

// Each change that the advice lists, and then the bill.
pub fn buying_advice(tab: BrowserTab) -> List<Text> {
  tab.texts(css(".buying-advice li > *")).chunks(2).map(parts => parts.join(": "))
    + tab.texts(css(".buying-advice p b"))
}

pub fn point(tab: BrowserTab, lane: Str, hour: Int) {
  target = css("#lane-{lane} .lane")
  tab.point_at(target, tab.bounding_box(target).width * F64(hour - 9) / 15.0, 12.0)
}

pub fn start_dragging(tab: BrowserTab, lane: Str, from: Int, to: Int) {
  point(tab, lane, from)
  tab.pointer_down()
  point(tab, lane, to)
}
