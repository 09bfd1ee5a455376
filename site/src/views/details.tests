import test_tabs { css, open_tab }
import ../model/clock { at }
import ../model/day { Day }
import ../model/helpers { run_until }
import ../page_helpers { figure, heights, is_drawn_from, open_day, rows, skip_hours, skip_to }

with test_tabs

test "the agreements set what's asked of each group beside its terms" {
  tab = open_tab("/")
  tab.click("Schedule this plan")
  tab.click("Agreements")
  listed = rows(tab, 7)
  expect listed[1].starts_with(
    "Mesquite | 6,000 | 12 PM to 9 PM | 1 of 2 | 2 h of 2 h | +4.0°F of +4.0°F"
  )
  expect listed[6]
    == "Live Oak | 3,600 | 3 PM to 7 PM | 0 of 1 | 0 min of 1 h | +0.0°F of +2.0°F | 0.0 MWh"

  // The plan was offered as saving 11.4 MWh, and each of its five groups is rounded by itself.
  saved = tab.texts(css("tbody td:last-child"))
    .map(text => text.cut(' ').0.to_float() else panic("no number"))
  expect saved.sum().is_near(11.4, 0.25)
}

test "the meters' table labels each estimate, and the picture shows what they fill in" {
  tab = open_tab("/")
  tab.click("Meters")
  expect rows(tab, 4)[0].starts_with("Downtown | 86.8 MW | Measured")
  tab.click("Meter outage")
  skip_hours(tab, 1)

  var today = Day(:scorcher)
  today.set_radio_down(true)
  run_until(edit today, 14)
  surveys = today.managed.map(record => record.survey)
  missed = surveys.count(survey => survey.readings[1] is :estimated(_))
  expect rows(tab, 4)[1].ends_with("| Estimated | {missed} of 30") and missed >= 6
  expect rows(tab, 4).filter(row => row.contains("Measured")).map(row => row.cut('|').0.trim())
    == ["Downtown", "College Hill", "Airfield"]
  expect is_drawn_from(heights(tab, "polyline.total"), surveys.map(survey => survey.total()))
  expect is_drawn_from(
    heights(tab, "polygon.measured")[..30],
    surveys.map(survey => survey.measured_total()),
  )
  expect tab.has_text(
    css("figcaption"),
    "add up to {surveys[29].measured_total().ceil_div(1000)} MW",
  )
}

// Each district's latest figure in tenths of a megawatt, and whether it was measured.
fn latest_readings(tab: test_tabs.BrowserTab) -> List<(Int, Bool)> {
  tab.texts(css("tbody td, tbody th")).chunks(4).map(cells => {
    tenths = cells[1].cut(' ').0.replace(".", "").to_int() else panic("no number")
    (tenths, cells[2] == "Measured")
  })
}

test "a meter that comes back under its estimate doesn't lower the rest while demand is rising" {
  tab = open_day(:false_alarm)
  tab.click("Meters")
  tab.click("Meter outage")
  skip_to(tab, at(14, minute: 20))
  tab.click("Thunderstorm")
  skip_to(tab, at(15, minute: 40))
  expect figure(tab, "demand-now")[0] == "566 MW" and latest_readings(tab)[2] == (561, true)

  // College Hill reported both times, and fell.
  tab.click("+10 min")
  before = latest_readings(tab)
  expect figure(tab, "demand-now")[0] == "561 MW" and before[2] == (556, true)

  tab.click("+10 min")
  after = latest_readings(tab)
  expect before[0] == (734, false) and after[0] == (727, true)
  expect after[1..] == before[1..].map(((tenths, _)) => (tenths, false))
  expect figure(tab, "demand-now") == ["561 MW", "9 of 10 districts estimated"]
}
