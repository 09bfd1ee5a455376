import test_tabs { BrowserTab, css, open_tab }
import ../page_helpers { skip_hours }

with test_tabs

fn street(tab: BrowserTab) -> Text { tab.texts(css("#street-mesquite span")).join("") }

test "a block shows its homes easing, resuming at their limit and settling again" {
  tab = open_tab("/")
  expect tab.texts(css(".weather b")) == ["97°F"]
  tab.click("Mesquite")
  tab.type("Start", "3:00 PM")
  tab.type("For", "2 h")
  tab.click("Add call")
  tab.click("Done")
  expect street(tab) == "normal"
  skip_hours(tab, 3)
  expect street(tab).starts_with("easing +2.") and tab.count(css("g.easing")) == 12

  // The tenth house is the draftiest, and so the warmest. Its walls are 9 high, and its limit is
  // 4°.
  filled =
    tab.attribute(css("#street-mesquite g:nth-child(10) .heat"), "height")?.to_float() else 0.0
  expect street(tab) == "easing +{(4.0 * filled / 9.0).to_fixed(1)}°"
  skip_hours(tab, 1)
  resumed = tab.count(css("g.resumed"))
  expect resumed > 0 and street(tab) == "{resumed} of 12 resumed"
  tab.click("+10 min")
  expect street(tab).starts_with("rebound +")
  skip_hours(tab, 3)
  expect street(tab) == "normal" and tab.count(css("g.cooling")) == 96
}

test "a lost generator stops steaming, and it rains only in the storm" {
  tab = open_tab("/")
  tab.click(css(".steam_unit"))
  tab.click("Thunderstorm")
  expect tab.count(css(".plant.lost")) == 1 and tab.count(css(".plant.lost .steam")) == 0
  expect tab.count(css(".rain")) == 0
  skip_hours(tab, 1)
  expect tab.count(css(".rain")) == 1
}
