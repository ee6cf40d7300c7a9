import test_tabs { css, open_tab }
import ./page_steps {
  copy_link, enter, headline, link_to, open_curve, open_one_stop_trip, open_short_trip,
  use_real_browser,
}
import ./samples { shuffled_mill_trip }
import ./trip { Trip }

with test_tabs

test "switching to miles converts the trip, and switching straight back loses nothing" {
  tab = open_short_trip()
  enter(tab, "Speed limit", "120")
  tab.click("miles")
  tab.click("miles")
  expect tab.value("Trip length") == "124" and tab.value("Speed limit") == "74"

  // 109.9 km/h, the fastest that gets there, is 68.3 mph. At 68, 200 km takes 109.7 minutes.
  expect headline(tab) == "Cruise at 68 mph. Don't stop to charge, and arrive in 1 h 50 min."
  tab.click("km")
  expect tab.value("Trip length") == "200" and tab.value("Speed limit") == "120"

  // 500 km is 311 miles, which is 501 km.
  enter(tab, "Trip length", "500")
  tab.click("miles")
  tab.click("km")
  expect tab.value("Trip length") == "500"
}

test "switching to miles doesn't bring the chargers any closer" {
  // There's 2.12 kWh above the reserve. At 30 mph, 20 km takes 2.16 kWh, though 12 miles takes
  // 2.09.
  tab = open_short_trip()
  enter(tab, "Charger spacing", "20")
  enter(tab, "Starting charge", "14")
  tab.click("Car and curve")
  enter(tab, "Usable battery", "53")
  expect headline(tab).starts_with("Impossible")
  tab.click("miles")
  expect headline(tab).starts_with("Impossible")
}

test "a change to something else, in miles, leaves the length and the wind as they were entered" {
  tab = open_tab("/")
  tab.click("miles")
  enter(tab, "Reserve", "15")
  tab.click("km")
  expect tab.value("Trip length") == "500" and tab.value("Headwind") == "15"
}

test "a figure that's shown in other units says what it's rounded from, until it's typed" {
  tab = open_tab("/")
  expect tab.count(css(".entered")) == 0
  enter(tab, "Headwind", "0")
  tab.click("miles")
  expect tab.texts(css(".entered"))
    == ["Rounded from 500 km", "Rounded from 40 km", "Rounded from 160 km/h"]
  enter(tab, "Charger spacing", "25")
  expect tab.texts(css(".entered")) == ["Rounded from 500 km", "Rounded from 160 km/h"]
}

test "switching units doesn't raise the limit, and nor does a reload after it" {
  // 75 mph would be 120.7 km/h.
  tab = open_tab("/")
  enter(tab, "Speed limit", "120")
  tab.click("miles")
  expect tab.texts(css(".verdict h2")) == ["Cruise at 74 mph"]
  tab.reload()
  expect tab.texts(css(".verdict h2")) == ["Cruise at 74 mph"]
  tab.click("km")
  expect tab.value("Speed limit") == "120"
}

test "typing the limit that's shown enters it, but passing through its box doesn't" {
  // The example's 160 km/h shows as 99 mph, which is 159.3 km/h.
  for (is_typed, key, limit) in [
    (true, "enter", "159"), (true, "tab", "159"), (false, "tab", "160"),
  ] {
    tab = open_tab("/", browser: "{is_typed} {key}")
    tab.click("miles")
    if is_typed { tab.type("Speed limit", "99") }
    tab.press_in("Speed limit", key)
    tab.click("km")
    expect tab.value("Speed limit") == limit
  }
}

test "the lowest limit in miles holds in km, where it's lower than can be entered" {
  // 31 mph is 49.9 km/h.
  tab = open_tab("/")
  tab.click("miles")
  enter(tab, "Speed limit", "31")
  tab.click("km")
  tab.reload()
  expect tab.value("Speed limit") == "49" and tab.texts(css(".verdict h2")) == ["Cruise at 49 km/h"]
}

test "a change that's made in miles is kept on switching back" {
  tab = open_short_trip()
  tab.click("miles")
  enter(tab, "Trip length", "100")
  tab.click("km")
  expect tab.value("Trip length") == "161"
}

test "a friend who follows the link sees the same trip, and keeps their changes to it" {
  tab = open_one_stop_trip()
  shared = copy_link(tab)
  expect tab.is_visible("Copied a link to this trip.")
  expect tab.copied() is some(copied) and copied.starts_with("http")

  friend = open_tab(shared, browser: "phone")
  expect headline(friend) == headline(tab)
  expect friend.stored(:local, "trip") is none
  enter(friend, "Reserve", "15")
  friend.reload()
  expect friend.value("Reserve") == "15" and friend.value("Trip length") == "320"
}

test "changing a friend's trip doesn't cost you your own car" {
  shared = copy_link(open_tab("/", browser: "friend"))
  own = open_curve()
  enter(own, "Usable battery", "64.3")
  own.close()

  tab = open_tab(shared)
  tab.click("miles")
  tab.click("Bring it back")
  tab.click("Car and curve")
  expect tab.value("Usable battery") == "64.3"
  tab.click("Undo")
  expect tab.value("Usable battery") == "50.0" and tab.value("Consumption") == "274"
}

test "a damaged link is reported, but another site's parameter isn't" {
  warning = "That link is incomplete or damaged, so this isn't its trip."
  expect open_tab("/?distance=450&spac").is_visible(warning)
  expect not open_tab("/?utm_source=chat").is_visible(warning)
}

test "a reset can be undone" {
  tab = open_one_stop_trip()
  before = headline(tab)
  tab.click("Reset")
  expect headline(tab) != before and tab.is_disabled("Reset")
  tab.click("Undo")
  expect headline(tab) == before
}

test "the sliders keep up when a change of units moves their ends" {
  // Only a real browser holds a slider between its ends.
  tab = open_tab("/")
  use_real_browser(tab)
  tab.click("miles")
  expect tab.value("Speed limit slider") == "100"
  tab.click("km")
  expect tab.value("Speed limit slider") == "160" and tab.value("Speed to look at") == "124"
}

test "a link opens its list, though only its fragment differs from the tab's address" {
  whole = link_to(shuffled_mill_trip)
  tab = open_tab(whole.first_bytes(whole.size - 30))
  expect tab.is_visible("That link is incomplete or damaged, so this isn't its trip.")
  expect tab.is_disabled("Reset")
  tab.visit(whole)
  expect headline(tab).ends_with("arrive in 4 h 33 min.")
  tab.visit(link_to(Trip { ..shuffled_mill_trip, chargers: [] }))
  expect headline(tab) == "Cruise at 52 km/h. Don't stop to charge, and arrive in 7 h 42 min."
}
