import test_tabs { BrowserTab, css, open_blank_tab, open_tab, role, wait }
import ../model/clock { Step }
import ../model/drag { Drag }
import ../model/helpers { hours }
import ../model/schedule { Call, Schedule }
import ../page_helpers {
  add_call, all_calls, call_by_hand, calls, desk_replans, figure, headline, heights, mondays_calls,
  point, skip_hours, skip_to, start_dragging, time,
}

with test_tabs

test "a call made by hand shows in its lane, its tally and its homes' warmth" {
  tab = open_tab("/")
  tab.click("Mesquite")
  expect tab.texts(css(".terms")) == [
    "They agreed to 2 calls between 12 PM and 9 PM, for 2 h in all. A home that warms by 4°F resumes cooling.",
  ]
  add_call(tab, "4:00 PM", "1 h 50 min")

  // The tenth home is the draftiest. It warms from 4 PM, which is step 42, and stops at its limit.
  draftiest = heights(tab, ".warmth polyline:nth-child(10)")
  expect draftiest[41] == 0 and draftiest[42] > 0 and draftiest.max() == 4000
  tab.click("Done")
  expect calls(tab, "mesquite") == ["4:00–5:50"]
  expect tab.texts(css("#lane-mesquite .usage")) == ["1/2 calls · 1:50/2 h"]
  expect heights(tab, "#lane-mesquite .rebound")[53] > 0
  expect heights(tab, "#lane-pecan .rebound").all(extra => extra == 0)
}

test "a call that breaks the terms is refused, with the reason" {
  tab = open_tab("/")
  tab.click("Bluebonnet")
  add_call(tab, "7:00 PM", "2 h")
  expect tab.texts(role(:alert)) == ["Bluebonnet can only be called between 1 PM and 8 PM."]
  add_call(tab, "2:00 PM", "1 h")
  expect tab.count(role(:alert)) == 0
  tab.click("Add call")
  expect tab.texts(role(:alert)) == ["Bluebonnet needs an hour's rest between calls."]
  add_call(tab, "4:00 PM", "2 h 10 min")
  expect tab.texts(role(:alert)) == ["Bluebonnet agreed to only 3 h a day."]
  add_call(tab, "4:00 PM", "1 h")
  add_call(tab, "6:00 PM", "1 h")
  expect tab.texts(role(:alert)) == ["Bluebonnet agreed to only 2 calls a day."]
  tab.click("Cancel the 2:00 PM call")
  tab.click("Done")
  expect calls(tab, "bluebonnet") == ["4:00–5:00"]
}

test "a call that's released early still counts" {
  tab = open_tab("/")
  tab.click("Pecan")
  add_call(tab, "2:00 PM", "3 h")
  tab.click("Done")
  skip_hours(tab, 2)
  tab.click("Pecan")
  tab.click("Release now")
  expect tab.is_visible("Over")
  add_call(tab, "5:00 PM", "1 h")
  expect tab.texts(role(:alert)) == ["Pecan agreed to only 1 call a day."]
  tab.click("Done")
  expect calls(tab, "pecan") == ["2:00–3:00"]
}

test "a call that has begun can be made longer without a pointer" {
  tab = open_tab("/")
  tab.click("Pecan")
  add_call(tab, "2:00 PM", "2 h")
  tab.click("Done")
  skip_hours(tab, 2)
  tab.click("Pecan")
  tab.type("Release at", "5:30 PM")
  tab.click("Done")
  expect calls(tab, "pecan") == ["2:00–5:30"]
}

test "moving a release in the form turns off replanning, which then leaves it alone" {
  tab = open_tab("/")
  tab.click(desk_replans)
  skip_hours(tab, 4)
  tab.click("Pecan")
  tab.type("Release at", "6:00 PM")
  tab.click("Done")
  expect not tab.is_checked(desk_replans)
  skip_hours(tab, 1)
  expect calls(tab, "pecan") == ["3:50–6:00"]
}

// The times to which a drag of its end can move the release of a group's first call.
fn draggable_releases(plan: Schedule, now: Step) -> List<Text> {
  held = Drag.begin(plan, now, F64(plan.calls[0].end))
  ends = List.filled_by(clock.steps_per_day + 1, to => {
    Drag { ..held, to }.draft(plan, now).plan.calls[0].end
  })

  Set.of(ends).keys().map(end => clock.time_text(end))
}

// The call is in progress after one hour, has just ended after two, and is long over after three.
test "the form can move a release to just the times that a drag can" {
  set_time_limit(5m)
  who = each(Group.bluebonnet, Group.pecan, Group.roadrunner, Group.yucca)
  made: List<Call> = if who == :yucca { [hours(14, 16), hours(18, 19)] } else { [hours(14, 16)] }
  var plan = Schedule(who)
  plan.revise(made, 0)
  tab = open_tab("/")
  tab.click(who.label)
  for call in made {
    add_call(tab, clock.time_text(call.start), clock.length_text(call.length()))
  }

  tab.click("Done")
  hour = 14 + each(1, 2, 3)
  skip_hours(tab, hour - 13)
  tab.click(who.label)
  offered = tab.texts(css(".calls option"))
  expect (if offered.is_empty() { ["4:00 PM"] } else { offered })
    == draggable_releases(plan, clock.at(hour))
}

test "canceling the calls to come leaves those that have begun, and turns off replanning" {
  tab = open_tab("/")
  tab.click(desk_replans)
  skip_hours(tab, 3)
  before = tab.count(css(".call"))
  tab.click("Cancel calls to come")
  expect 0 < tab.count(css(".call")) < before
  expect tab.is_disabled("Cancel calls to come") and not tab.is_checked(desk_replans)
}

test "the clock waits while a group is open, and a group whose hours are over has no form" {
  tab = open_tab("/")
  skip_hours(tab, 5)
  tab.click("Play")
  tab.click("Roadrunner")
  wait(3s)
  expect time(tab) == "6:00 PM"
  expect tab.is_visible("Their agreed hours are over for today.")
}

test "the clock stops when a shortfall first shows" {
  tab = open_tab("/")
  tab.click("Schedule this plan")
  tab.click("Play")
  wait(600ms)
  tab.click("Cancel calls to come")
  wait(5s)
  expect time(tab) == "1:20 PM"
  expect tab.is_visible("The clock stopped, because the forecast now passes supply.")
  tab.click("Play")
  wait(1100ms)
  expect time(tab) == "1:40 PM"
}

test "the forecast follows a drag, which stops at the group's terms and says why" {
  tab = open_tab("/")
  start_dragging(tab, "yucca", 16, 21)
  expect calls(tab, "yucca") == ["4:00–7:00"]
  expect tab.texts(css(".hint")) == ["Yucca agreed to only 3 h a day."]
  while_held = figure(tab, "peak")
  expect while_held[0] < "762 MW"
  tab.pointer_up()
  point(tab, "yucca", 17)
  expect calls(tab, "yucca") == ["4:00–7:00"] and figure(tab, "peak") == while_held

  start_dragging(tab, "yucca", 17, 19)
  tab.pointer_up()
  expect calls(tab, "yucca") == ["6:00–9:00"]
}

test "Escape abandons a drag, and a click in a lane changes nothing" {
  tab = open_tab("/")
  tab.click(desk_replans)
  start_dragging(tab, "roadrunner", 14, 15)
  expect calls(tab, "roadrunner") == ["2:00–3:00"]
  tab.press("escape")
  tab.pointer_up()
  start_dragging(tab, "roadrunner", 14, 14)
  tab.pointer_up()
  expect calls(tab, "roadrunner") == [] and tab.is_checked(desk_replans)
}

test "a drag that begins while the day plays isn't lost to the next step" {
  tab = open_tab("/")
  tab.click("Play")
  start_dragging(tab, "pecan", 16, 16)
  wait(2s)
  point(tab, "pecan", 18)
  tab.pointer_up()
  expect calls(tab, "pecan") == ["4:00–6:00"] and time(tab) == "1:00 PM"
}

test "a lane's agreed hours and its calls line up with the chart's clock" {
  tab = open_tab("/")
  tab.click("Schedule this plan")
  chart = tab.bounding_box(css(".plot"))
  for (part, from, to) in [(".window", 14.0, 21.0), (".call", 16.0, 19.17)] {
    box = tab.bounding_box(css("#lane-pecan {part}"))
    expect (9.0 + 15.0 * (box.x - chart.x) / chart.width).is_near(from, 0.02)
    expect (15.0 * box.width / chart.width).is_near(to - from, 0.02)
  }
}

// At 4 PM Pecan's call has begun, Yucca's is still to come, and Roadrunner has none.
test "adding, canceling, releasing or dragging a call turns off replanning" {
  tab = open_tab("/")
  tab.click(desk_replans)
  skip_hours(tab, 3)
  before = all_calls(tab)
  match each("add", "cancel", "release", "drag") {
    "add" => {
      tab.click("Roadrunner")
      add_call(tab, "5:00 PM", "1 h")
    }
    "cancel" => {
      tab.click("Yucca")
      tab.click(css(".calls button"))
    }
    "release" => {
      tab.click("Pecan")
      tab.click("Release now")
    }
    else => {
      start_dragging(tab, "roadrunner", 17, 18)
      tab.pointer_up()
    }
  }

  tab.press("escape")
  expect all_calls(tab) != before and not tab.is_checked(desk_replans)
}

// Presses in a lane at the first hour, and drags it through the rest without letting go.
fn expect_still(tab: BrowserTab, lane: Str, hours: [Int]) {
  target = css("#lane-{lane} .lane")
  point(tab, lane, hours[0])
  before = tab.bounding_box(target)
  tab.pointer_down()
  for hour in hours {
    point(tab, lane, hour)
    expect tab.bounding_box(target) == before
  }
}

test "the day's first drag doesn't move the lanes, and Undo is in view with them" {
  tab = open_tab("/")
  (width, height) = each((390, 800), (768, 1024))
  tab.resize(width, height)
  expect_still(tab, "pecan", [16, 17, 18])
  tab.pointer_up()
  expect calls(tab, "pecan") == ["4:00–6:00"]
  tab.hover(css(".power-lane .line"))
  for box in [tab.bounding_box("Undo"), tab.bounding_box(css(".lanes"))] {
    expect 0.0 <= box.y and box.y + box.height <= F64(height) and box.x + box.width <= F64(width)
  }

  tab.click("Undo")
  expect calls(tab, "pecan") == []
}

// The legend, the hint and the plans' headline each wrap at some of these widths. A short window
// has the top of the chart out of view, where the browser would scroll to keep it in place. None is
// under 390, where a label wraps only in capitals, which the page doesn't see while it's tested.
test "the lanes stay still in a drag that's stopped, makes a rebound or squeezes a call away" {
  set_time_limit(5m)
  tab = open_tab("/")
  (width, height) = each((390, 480), (390, 1400), (430, 800), (720, 400), (1030, 700), (1440, 900))
  tab.resize(width, height)
  expect_still(tab, "roadrunner", [15, 16, 17, 21, 10])
  expect tab.count(css(".stopped")) == 1
  point(tab, "roadrunner", 17)
  expect headline(tab).starts_with("The rebound leaves you")
  tab.pointer_up()
  expect_still(tab, "roadrunner", [17, 16, 15])
  expect calls(tab, "roadrunner") == []
}

test "the lanes stay still in a drag that shortens the page while it's scrolled to the end" {
  tab = open_tab("/")
  tab.resize(1440, 900)
  start_dragging(tab, "roadrunner", 15, 17)
  tab.pointer_up()
  tab.scroll_by(css(".lanes"), 0.0, 2000.0)
  expect_still(tab, "roadrunner", [17, 16, 15])
}

fn phone_replanning() -> BrowserTab {
  tab = open_blank_tab()
  tab.add_touch_screen()
  tab.resize(390, 800)
  tab.visit("/")
  tab.click(desk_replans)
  tab
}

// How many pixels along a lane a time is. It may be between two steps.
fn pixels_to(tab: BrowserTab, step: F64) -> F64 {
  tab.bounding_box(css("#lane-pecan .lane")).width * step / F64(clock.steps_per_day)
}

// Presses at the first of these pixels along a lane, slides through the rest, and lets go.
fn slide(tab: BrowserTab, lane: Str, path: [F64], is_finger: Bool = true) {
  target = css("#lane-{lane} .lane")
  if is_finger {
    tab.finger_down(target, path[0], 12.0)
    for x in path[1..] { tab.finger_move(target, x, 12.0) }
    tab.finger_up()
  } else {
    tab.point_at(target, path[0], 12.0)
    tab.pointer_down()
    for x in path[1..] { tab.point_at(target, x, 12.0) }
    tab.pointer_up()
  }
}

fn is_untouched(tab: BrowserTab) -> Bool {
  all_calls(tab) == mondays_calls and tab.is_checked(desk_replans) and tab.is_disabled("Undo")
}

test "a tap that slips changes nothing, but a drag can come back to ten minutes" {
  set_time_limit(5m)
  tab = phone_replanning()
  (five, step) = (pixels_to(tab, F64(clock.at(17))), pixels_to(tab, 1.0))
  slide(tab, "live_oak", [five, five + 2.0])
  expect calls(tab, "live_oak") == []
  slide(tab, "pecan", [five, five + 7.0])
  expect is_untouched(tab)
  slide(tab, "live_oak", [five, five + 6.0 * step, five + step])
  expect calls(tab, "live_oak") == ["5:00–5:10"] and not tab.is_checked(desk_replans)
}

// Each press is within a pixel of halfway between two steps, where any slip would reach the next.
// They're in an empty lane, and on the start, the middle and the end of Pecan's call.
test "wherever a press is, it's a tap until a finger has moved 8 px, or a mouse 4" {
  set_time_limit(5m)
  tab = phone_replanning()
  (is_finger, least) = each((true, 8.0), (false, 4.0))
  way = each(-1.0, 1.0)
  places = [("live_oak", 48.5), ("pecan", 42.5), ("pecan", 50.5), ("pecan", 60.5)].map(
    ((lane, step)) => (lane, (pixels_to(tab, step) - way / 2.0).round())
  )

  for (lane, x) in places {
    slide(tab, lane, [x, x + way], is_finger: is_finger)
    slide(tab, lane, [x, x - way * (least - 1.0), x + way * (least - 1.0)], is_finger: is_finger)
    expect is_untouched(tab)
  }

  for (lane, x) in places {
    slide(tab, lane, [x, x + way * least], is_finger: is_finger)
    expect all_calls(tab) != mondays_calls
    tab.click("Undo")
  }
}

test "two fingers that tap a lane together aren't a drag from one to the other" {
  set_time_limit(5m)
  tab = phone_replanning()
  (lane, first) = (css("#lane-roadrunner .lane"), pixels_to(tab, F64(clock.at(14))))
  tab.finger_down(lane, first, 12.0)
  tab.finger_down(lane, pixels_to(tab, F64(clock.at(17))), 12.0, finger: 2)
  tab.finger_move(lane, first + 1.0, 12.0)
  tab.finger_up()
  tab.finger_up(finger: 2)
  expect is_untouched(tab)
}

// Calls Pecan for 4:00–6:00, goes on to `now` and opens its form.
fn pecans_form_at(now: Step) -> BrowserTab {
  tab = open_tab("/")
  call_by_hand(tab, "Pecan", "4:00 PM", "2 h")
  skip_to(tab, now)
  tab.click("Pecan")
  tab
}

test "a call whose release is due is marked as over, but that release can still be put off" {
  tab = pecans_form_at(clock.at(18))
  expect tab.is_visible("Over") and tab.is_visible("Release at")
  expect not tab.is_visible("Release now")
  tab.click("Done")
  start_dragging(tab, "pecan", 18, 19)
  tab.pointer_up()
  expect calls(tab, "pecan") == ["4:00–7:00"]
  expect tab.texts(css("#lane-pecan .usage")) == ["1/1 call · 3:00/4 h"]
}

test "a release that was ten minutes ago can't be moved, by the form or by a drag" {
  tab = pecans_form_at(clock.at(18, minute: 10))
  expect tab.is_visible("Over")
  expect not tab.is_visible("Release at") and not tab.is_visible("Release now")
  tab.click("Done")
  start_dragging(tab, "pecan", 18, 19)
  expect tab.texts(css(".hint")) == ["That time has already passed."]
  tab.pointer_up()
  expect calls(tab, "pecan") == ["4:00–6:00"]
}
