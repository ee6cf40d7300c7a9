// A swipe that scrolls a phone's page changes nothing.
import test_tabs { BrowserTab, css }
import ../page_steps { enter, headline, link_to, open_phone, swipe }
import ../samples { shuffled_mill_trip }
import ../trip { Trip }

with test_tabs

// Swipes 200 pixels straight up, from a fraction of the target's width.
fn scroll_from(tab: BrowserTab, target: Str, across: F64) {
  box = tab.bounding_box(target)
  (x, y) = (across * box.width, box.height / 2.0)
  tab.finger_down(target, x, y)
  top = tab.bounding_box(css("h1")).y
  tab.finger_move(target, x, y - 200.0)
  tab.finger_up()
  expect tab.bounding_box(css("h1")).y < top
}

test "scrolling from a setting's slider leaves it as it was, and sliding along it doesn't" {
  tab = open_phone()
  enter(tab, "Speed limit", "100")
  scroll_from(tab, "Speed limit slider", 0.95)
  scroll_from(tab, "Reserve slider", 0.02)
  for _ in 0..2 {
    expect tab.value("Speed limit") == "100" and tab.value("Speed limit slider") == "100"
    expect tab.value("Reserve") == "10" and tab.value("Reserve slider") == "10"
    expect headline(tab).starts_with("Cruise at 100 km/h.")
    expect headline(tab).ends_with("6 h 29 min.")
    tab.reload()
  }

  swipe(tab, "Speed limit slider", 0.33, 0.99)
  expect tab.value("Speed limit") == "200"
}

test "scrolling from the chart or its slider keeps the itinerary, and a tap picks a speed" {
  tab = open_phone()
  for target in [css("#speed-chart"), "Speed to look at"] {
    scroll_from(tab, target, 0.95)
    expect tab.texts(css(".journey h2")) == ["The journey at 124 km/h Best"]

    // The destination has a row too.
    expect tab.count(css(".itinerary tbody tr")) == 4 + 1
  }

  tab.tap(css("#speed-chart"))
  expect tab.texts(css(".journey h2"))[0].starts_with("The journey at 125 km/h")
}

// Where the finger goes, in pixels inward and downward from where it came down.
const scrolls: List<List<(F64, F64)>> = [
  [(60.0, 60.0)],
  [(9.0, 0.0), (9.0, -80.0)],
  [(0.0, 40.0), (120.0, 40.0)],
]

// The curve's chart is left out, since a finger there drags its points and never scrolls.
const controls = ":is(input, button, select, textarea, svg[role=img]):not(#curve-chart)"

test "no scroll changes anything, whichever control it starts on and however the finger strays" {
  set_time_limit(120s)
  (section, stray) = (each("Trip", "Car and curve", "Stops"), each(0..scrolls.size))
  tab = open_phone()

  // A figure that's shown in other units would change even if its slider were put back.
  tab.visit(link_to(Trip { ..shuffled_mill_trip, units: :miles }))
  tab.tap(section)
  tab.type("Speed to look at", "55")
  (before, page) = (tab.screen(), css(".page"))
  origin = tab.bounding_box(page)

  for box in tab.bounding_boxes(css("main {controls}")) {
    (x, y) = (box.x - origin.x + 0.8 * box.width, box.y - origin.y + box.height / 2.0)
    tab.scroll_by(page, 0.0, tab.bounding_box(page).y + y - 400.0)
    tab.finger_down(page, x, y)
    inward = if x < origin.width / 2.0 { 1.0 } else { -1.0 }
    for (across, down) in scrolls[stray] { tab.finger_move(page, x + inward * across, y + down) }
    tab.finger_up()
    expect tab.screen() == before
  }
}

test "after a scroll, a slider still takes a tap, a key or the mouse" {
  (tab, slider) = (open_phone(), "Reserve slider")
  scroll_from(tab, slider, 0.9)
  tab.tap(slider)
  expect tab.value("Reserve") == "25"

  tab.finger_down(slider, 5.0, 5.0)
  tab.cancel_touch()
  tab.press_in(slider, "right")
  expect tab.value("Reserve") == "26"

  scroll_from(tab, slider, 0.9)
  tab.point_at(slider, 2.0, 5.0)
  tab.pointer_down()
  expect tab.value("Reserve") == "0"
}

test "a finger that slides sideways is followed before it lifts" {
  tab = open_phone()
  for (target, box, wanted) in [
    (css("#speed-chart"), "Speed to look at", "160"),
    ("Reserve slider", "Reserve", "50"),
  ] {
    tab.finger_down(target, 100.0, 5.0)
    tab.finger_move(target, tab.bounding_box(target).width - 1.0, 15.0)
    expect tab.value(box) == wanted
    tab.finger_up()
  }
}
