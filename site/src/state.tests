import test_tabs { css, wait }
import ./page_steps { copy_link, enter, open_on }
import ./trip { in_km }

with test_tabs

// The box takes these in either units.
type Entry = Int where 50 <= it <= 124

type Step =
  | enter_limit(Entry)
  | retype_limit
  | switch_units
  | change_reserve
  | change_car
  | reload
  | follow_link
  | reset_and_undo

type Steps = List<Step> where it.size <= 4

fn mm_in(units: Str) -> Int {
  if units == "miles" { 1_609_344 } else { 1_000_000 }
}

test "whatever is done to the page, it advises the limit that was entered, or just under" (
  steps: Steps,
) {
  // The trip is too short for a stop, so the faster the better.
  tab = open_on(Trip { ..example, distance: in_km(20), limit: in_km(120) })
  var units = "km", mm_an_hour = 120_000_000
  for step in [Step.switch_units] + steps + [Step.switch_units] {
    match step {
      :enter_limit(speed) => {
        enter(tab, "Speed limit", "{speed}")
        mm_an_hour = speed * mm_in(units)
      }
      :retype_limit => {
        speed = mm_an_hour / mm_in(units)
        enter(tab, "Speed limit", "{speed}")
        mm_an_hour = speed * mm_in(units)
      }
      :switch_units => {
        units = if units == "km" { "miles" } else { "km" }
        tab.click(units)
      }
      :change_reserve =>
        enter(tab, "Reserve", if tab.value("Reserve") == "10" { "11" } else { "10" })
      :change_car => {
        tab.click("Car and curve")
        tab.type("Start from a typical car", "Long-range sedan")
        tab.click("Add a point")
        tab.click("Trip")
      }
      :reload => tab.reload()
      :follow_link => tab.visit(copy_link(tab))
      :reset_and_undo => {
        // An earlier toast has an Undo of its own, so let that go first.
        wait(1m)
        tab.click("Reset")
        tab.click("Undo")
      }
    }

    speed = mm_an_hour / mm_in(units)
    unit = if units == "km" { "km/h" } else { "mph" }
    expect tab.texts(css(".verdict h2")) == ["Cruise at {speed} {unit}"]
    expect tab.value("Speed limit") == "{speed}"
  }
}
