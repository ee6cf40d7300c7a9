import test_tabs { BrowserTab, css, open_tab }
import ./page_steps { enter, headline, open_short_trip, open_steady_trip }

with test_tabs

test "the best speed is the fastest that gets there, unless the limit is lower" {
  tab = open_short_trip()
  expect headline(tab) == "Cruise at 109 km/h. Don't stop to charge, and arrive in 1 h 50 min."
  tab.type("Speed limit slider", "80")
  expect tab.value("Speed limit") == "80"
  expect headline(tab) == "Cruise at 80 km/h. Don't stop to charge, and arrive in 2 h 30 min."
}

test "wind, heating, the reserve and the starting charge each slow the car down" {
  tab = open_short_trip()

  // The first three leave just 200 Wh/km for driving. The wind takes its own speed off the 109.
  for (label, text, speed) in [
    ("Reserve", "20", 100), ("Starting charge", "90", 100), ("Cabin heating", "2.5", 100),
    ("Headwind", "20", 89),
  ] {
    usual = tab.value(label)
    enter(tab, label, text)
    expect tab.texts(css(".verdict h2")) == ["Cruise at {speed} km/h"]
    enter(tab, label, usual)
  }
}

test "a trip that no speed can make says why" {
  tab = open_short_trip()
  enter(tab, "Starting charge", "40")
  expect headline(tab)
    == "Impossible at any speed. At 50 km/h it takes 44% of the battery to cover the 200 km to the "
      + "end, and you start with 30% above your reserve."
}

test "an entry that's off the scale is turned down, and the box shows the value in use" {
  tab = open_short_trip()
  before = headline(tab)
  for text in ["5000", "", "far", "-3", "20.5"] {
    enter(tab, "Trip length", text)
    expect tab.is_visible("Trip length has to be a whole number from 10 to 3000.")
    tab.click("Dismiss")
    expect tab.value("Trip length") == "200" and headline(tab) == before
  }

  enter(tab, "Trip length", "150")
  expect tab.count(css(".toast")) == 0 and headline(tab) != before
}

fn number(text: Text?) -> F64 {
  (text else "").replace("%", "").to_float() else panic("no number")
}

test "the chart draws each possible speed, marks the best, and hatches the rest" {
  tab = open_short_trip()
  tab.click("All speeds")
  expect tab.texts(css(".band text")) == ["no stops", "Impossible"]

  // There are 111 columns, for 50 to 160 km/h, and the last 51 are impossible.
  expect tab.attribute(css(".band.impossible rect"), "x") == "54.05%"
  expect tab.attribute(css(".band.impossible rect"), "width") == "45.95%"
  points =
    (tab.attribute(css("polyline.time"), "points") else "").split(' ').list().map(it => Text(it))
  expect points.size == 60

  // 100 km/h takes two hours.
  two_hours = number(tab.attribute(css("#speed-chart .y-tick", text: "2 h"), "y"))
  expect points[50] == "45.5,{two_hours}"
  (x, y) = (tab.attribute(css(".best circle"), "cx"), tab.attribute(css(".best circle"), "cy"))
  expect points[59] == "{number(x)},{number(y)}"
  expect tab.texts(css(".best text")) == ["Best: 109"]
}

test "a speed is picked with the slider, and forgotten when the trip changes" {
  tab = open_short_trip()
  tab.type("Speed to look at", "100")
  expect tab.texts(css(".cursor text")) == ["100 km/h: 2 h 00 min"]
  tab.type("Speed to look at", "150")
  expect tab.texts(css(".cursor text")) == ["150 km/h: impossible"]
  enter(tab, "Speed limit", "105")
  expect tab.count(css(".cursor")) == 0 and tab.value("Speed to look at") == "105"
}

test "a pick that the chart no longer shows is dropped" {
  tab = open_short_trip()
  tab.click("All speeds")
  tab.type("Speed to look at", "60")
  tab.click("Near the best")
  expect tab.count(css(".cursor")) == 0 and tab.value("Speed to look at") == "109"
}

test "hovering reads a speed off the chart, and dragging picks one" {
  tab = open_short_trip()
  tab.click("All speeds")
  chart = css("#speed-chart")
  column = tab.bounding_box(chart).width / 111.0
  tab.point_at(chart, 30.5 * column, 100.0)
  expect tab.texts(css(".cursor text")) == ["80 km/h: 2 h 30 min"]
  expect tab.value("Speed to look at") == "109"

  tab.pointer_down()
  tab.point_at(chart, -20.0, 100.0)
  expect tab.value("Speed to look at") == "50"
  tab.point_at(chart, 50.5 * column, 100.0)
  tab.pointer_up()
  tab.point_at(chart, 10.5 * column, 100.0)
  expect tab.value("Speed to look at") == "100"
}

test "driving, charging and stopping add up to the total" {
  tab = open_steady_trip()
  expect tab.texts(css(".journey h2")) == ["The journey at 100 km/h Best"]
  expect tab.texts(css(".sum dt")) == ["Driving", "Charging", "Stopping", "Total"]
  expect tab.texts(css(".sum dd")) == ["192 min", "38 min", "7 min", "237 min 3 h 57 min"]
}

test "the battery's chart falls along each leg, and climbs at the stop" {
  tab = open_steady_trip()
  expect tab.attribute(css("polyline.charge"), "points") == "0,0 62.5,80 62.5,42 100,90"
  expect tab.texts(css(".stop text")) == ["58%"]
  expect tab.attribute(css("rect.reserve"), "y") == "90%"
  expect tab.count(css("circle.charger")) == 3
}

test "the journey follows a picked speed, while the answer stays the best" {
  tab = open_short_trip()
  tab.type("Speed to look at", "100")
  expect tab.texts(css(".journey h2")) == ["The journey at 100 km/h Arrives 10 min later"]
  expect tab.texts(css(".sum dd")) == ["120 min", "0 min", "0 min", "120 min 2 h 00 min"]
  expect tab.texts(css(".verdict h2")) == ["Cruise at 109 km/h"]

  tab.type("Speed to look at", "150")
  expect tab.texts(css(".journey h2, .shortfall")) == [
    "The journey at 150 km/h Impossible",
    "At 150 km/h it takes 140% of the battery to cover the 200 km to the end, and you start with "
      + "90% above your reserve.",
  ]

  tab.click("Back to the best")
  expect tab.texts(css(".journey h2")) == ["The journey at 109 km/h Best"]
}

test "the itinerary lists each stop, and ends at the total" {
  tab = open_steady_trip()
  expect tab.texts(css(".itinerary td")).join(" | ")
    == "Stop 1 | 200 km | 20% | 58% | 120 min | 38 min | 7 min | 2 h 45 min | "
      + "Destination | 320 km | 10% | – | 72 min | – | – | 3 h 57 min"
}

test "the table has every speed, fastest first, and marks those that are impossible" {
  tab = open_steady_trip()
  tab.click("Show the table")
  expect tab.texts(css(".speeds td"))[..7] == ["Best 100", "237", "192", "38", "7", "1", "64"]

  enter(tab, "Speed limit", "176")
  expect tab.texts(css(".speeds td"))[..8] == ["176", "Impossible", "", "", "", "", "", "175"]
}

fn open_curve() -> BrowserTab {
  tab = open_steady_trip()
  tab.click("Car and curve")
  tab
}

test "typing the curve's points changes the charging time" {
  tab = open_curve()
  for _ in 0..3 { tab.click("Remove point 1") }
  expect tab.value("Point 1's charge") == "80" and tab.is_disabled("Remove point 1")

  // At a steady 20 kW, a percent takes a minute and a half.
  enter(tab, "Point 1's power", "20")
  expect tab.texts(css(".usual-charge")) == ["10% to 80% takes 1 h 45 min on a 30 kW charger."]
  expect tab.attribute(css("#curve-chart polyline"), "points") == "0,20 80,20 100,84"
  tab.type("Speed to look at", "100")
  expect tab.texts(css(".sum .charging dd")) == ["57 min"]
}

test "a point that makes no sense is turned down" {
  tab = open_curve()
  enter(tab, "Point 2's charge", "130")
  expect tab.is_visible("Point 2's charge has to be a whole number from 0 to 100.")
  enter(tab, "Point 2's power", "0")
  expect tab.is_visible("Point 2's power has to be a whole number from 5 to 500.")
  expect tab.value("Point 2's charge") == "30" and tab.value("Point 2's power") == "75"
}

test "a click that ends a bad entry still lands on its button" {
  tab = open_curve()
  tab.resize(1280, 1000)
  before = tab.bounding_box("Remove point 2")
  tab.type("Usable battery", "")
  tab.click("Remove point 2")
  expect tab.bounding_box("Remove point 2") == before
  expect tab.count(css(".handle")) == 3 and tab.value("Point 2's charge") == "55"
}

test "a curve takes up to eight points" {
  tab = open_curve()
  for _ in 0..4 { tab.click("Add a point") }
  expect tab.count(css(".handle")) == 8 and tab.is_disabled("Add a point")
}

test "a point follows a drag, past its neighbor, and stays where it's let go" {
  tab = open_curve()
  chart = css("#curve-chart")
  box = tab.bounding_box(chart)

  // The chart goes up to 125 kW, and the first point is 85 kW at 10%.
  tab.point_at(chart, 0.1 * box.width, 0.32 * box.height)
  tab.pointer_down()
  tab.point_at(chart, 0.2 * box.width, 0.0)
  tab.point_at(chart, 0.4 * box.width, 0.2 * box.height)
  tab.pointer_up()
  tab.point_at(chart, 0.9 * box.width, 0.9 * box.height)
  expect tab.value("Point 1's charge") == "40" and tab.value("Point 1's power") == "100"
}

test "switching to miles converts the trip, and switching straight back loses nothing" {
  tab = open_short_trip()
  enter(tab, "Speed limit", "120")
  tab.click("miles")
  tab.click("miles")
  expect tab.value("Trip length") == "124" and tab.value("Speed limit") == "75"

  // 109.9 km/h, the fastest that gets there, is 68.3 mph.
  expect headline(tab) == "Cruise at 68 mph. Don't stop to charge, and arrive in 1 h 49 min."
  tab.click("km")
  expect tab.value("Trip length") == "200" and tab.value("Speed limit") == "120"
}

test "a change that's made in miles is kept on switching back" {
  tab = open_short_trip()
  tab.click("miles")
  enter(tab, "Trip length", "100")
  tab.click("km")
  expect tab.value("Trip length") == "161"
}

test "a typical car replaces one's own, which Undo brings back even in other units" {
  tab = open_curve()
  expect tab.value("Start from a typical car") == ""
  tab.type("Start from a typical car", "Pickup truck")
  expect tab.value("Usable battery") == "130.0" and tab.value("Point 1's power") == "165"
  tab.click("miles")
  expect tab.value("Start from a typical car") == "pickup"
  tab.click("Undo")
  expect tab.value("Usable battery") == "50.0" and tab.value("Consumption") == "322"
}

test "the trip is remembered, and a saved one that can't be read is passed over" {
  tab = open_steady_trip()
  tab.reload()
  expect headline(tab) == "Cruise at 100 km/h. Charge to 58% at 1 stop, and arrive in 3 h 57 min."
  tab.store(:local, "trip", "distance=far")
  tab.reload()
  expect tab.is_disabled("Reset")
}

test "the page works when nothing can be saved" {
  tab = open_tab("/")
  tab.set_storage_full(true)
  enter(tab, "Speed limit", "90")
  expect tab.texts(css(".verdict h2")) == ["Cruise at 90 km/h"]
}

test "a friend who follows the link sees the same trip, and keeps their changes to it" {
  tab = open_steady_trip()
  tab.click("Copy link")
  expect tab.is_visible("Copied a link to this trip.")
  copied = tab.copied() else ""
  expect copied.starts_with("http")

  friend = open_tab("/?{copied.cut('?').1 else ""}", browser: "phone")
  expect headline(friend) == headline(tab)
  expect friend.stored(:local, "trip") is none
  enter(friend, "Reserve", "15")
  friend.reload()
  expect friend.value("Reserve") == "15" and friend.value("Trip length") == "320"
}

test "a damaged link is reported, but another site's parameter isn't" {
  warning = "That link is incomplete or damaged, so this isn't its trip."
  expect open_tab("/?distance=450&spac").is_visible(warning)
  expect not open_tab("/?utm_source=chat").is_visible(warning)
}

test "a reset can be undone" {
  tab = open_steady_trip()
  before = headline(tab)
  tab.click("Reset")
  expect headline(tab) != before and tab.is_disabled("Reset")
  tab.click("Undo")
  expect headline(tab) == before
}

test "two tabs keep their own trips, and the last change is remembered" {
  (first, second) = (open_tab("/"), open_tab("/"))
  enter(first, "Trip length", "300")
  enter(second, "Trip length", "400")
  expect first.value("Trip length") == "300"
  expect open_tab("/").value("Trip length") == "400"
}

test "the page fits a phone, and keeps the answer beside the settings" {
  tab = open_steady_trip()
  tab.resize(360, 740)
  expect tab.texts(css(".reminder")) == ["100 km/h · 1 stop · 3 h 57 min"]
  expect not tab.overflows_horizontally(css("html"))
  tab.click("Car and curve")
  tab.click("Show the table")
  expect not tab.overflows_horizontally(css("html"))
}

test "no run of clicks and keys breaks the page" {
  set_time_limit(120s)
  open_tab("/").run_random_steps(80)
}
