// The page keeps the limit that was entered, in either units, and advises nothing over it.
import test_tabs { css, open_tab, wait }
import ../page_steps { copy_link, enter, open_on }
import ../trip { Trip, example, in_km }

with test_tabs

test "switching units doesn't raise the limit, and nor does a reload after it" {
  // 75 mph would be 120.7 km/h.
  tab = open_tab("/")
  enter(tab, "Speed limit", "120")
  tab.click("miles")
  expect tab.texts(css(".verdict h2")) == ["Cruise at 74 mph"]
  tab.reload()
  expect tab.texts(css(".verdict h2")) == ["Cruise at 74 mph"]
  tab.click("km")
  expect tab.value("Speed limit") == "120"
}

test "typing the limit that's shown enters it, but passing through its box doesn't" {
  // The example's 160 km/h shows as 99 mph, which is 159.3 km/h.
  for (is_typed, key, limit) in [
    (true, "enter", "159"), (true, "tab", "159"), (false, "tab", "160"),
  ] {
    tab = open_tab("/", browser: "{is_typed} {key}")
    tab.click("miles")
    if is_typed { tab.type("Speed limit", "99") }
    tab.press_in("Speed limit", key)
    tab.click("km")
    expect tab.value("Speed limit") == limit
  }
}

test "the lowest limit in miles holds in km, where it's lower than can be entered" {
  // 31 mph is 49.9 km/h.
  tab = open_tab("/")
  tab.click("miles")
  enter(tab, "Speed limit", "31")
  tab.click("km")
  tab.reload()
  expect tab.value("Speed limit") == "49" and tab.texts(css(".verdict h2")) == ["Cruise at 49 km/h"]
}

// The box takes these in either units.
type Entry = Int where 50 <= it <= 124

type Step =
  | enter_limit(Entry)
  | retype_limit
  | switch_units
  | change_reserve
  | change_car
  | reload
  | follow_link
  | reset_and_undo

type Steps = List<Step> where it.size <= 4

fn mm_in(units: Str) -> Int {
  if units == "miles" { 1_609_344 } else { 1_000_000 }
}

test "whatever is done to the page, it advises the limit that was entered, or just under" (
  steps: Steps,
) {
  // The trip is too short for a stop, so the faster the better.
  tab = open_on(Trip { ..example, distance: in_km(20), limit: in_km(120) })
  var units = "km", mm_an_hour = 120_000_000
  for step in [Step.switch_units] + steps + [Step.switch_units] {
    match step {
      :enter_limit(speed) => {
        enter(tab, "Speed limit", "{speed}")
        mm_an_hour = speed * mm_in(units)
      }
      :retype_limit => {
        speed = mm_an_hour / mm_in(units)
        enter(tab, "Speed limit", "{speed}")
        mm_an_hour = speed * mm_in(units)
      }
      :switch_units => {
        units = if units == "km" { "miles" } else { "km" }
        tab.click(units)
      }
      :change_reserve =>
        enter(tab, "Reserve", if tab.value("Reserve") == "10" { "11" } else { "10" })
      :change_car => {
        tab.click("Car and curve")
        tab.type("Start from a typical car", "Long-range sedan")
        tab.click("Add a point")
        tab.click("Trip")
      }
      :reload => tab.reload()
      :follow_link => tab.visit(copy_link(tab))
      :reset_and_undo => {
        // An earlier toast has an Undo of its own, so let that go first.
        wait(1m)
        tab.click("Reset")
        tab.click("Undo")
      }
    }

    speed = mm_an_hour / mm_in(units)
    unit = if units == "km" { "km/h" } else { "mph" }
    expect tab.texts(css(".verdict h2")) == ["Cruise at {speed} {unit}"]
    expect tab.value("Speed limit") == "{speed}"
  }
}
