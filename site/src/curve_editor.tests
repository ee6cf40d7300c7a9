import test_tabs { css }
import ./page_steps { enter, open_curve }

with test_tabs

test "typing the curve's points changes the charging time" {
  tab = open_curve()
  for _ in 0..3 { tab.click("Remove point 1") }
  expect tab.value("Point 1's charge") == "80" and tab.is_disabled("Remove point 1")

  // At a steady 20 kW, a percent takes a minute and a half.
  enter(tab, "Point 1's power", "20")
  expect tab.texts(css(".usual-charge")) == ["10% to 80% takes 1 h 45 min on a 30 kW charger."]
  expect tab.attribute(css("#curve-chart polyline"), "points") == "0,20 80,20 100,84"
  tab.type("Speed to look at", "100")
  expect tab.texts(css(".sum .charging dd")) == ["57 min"]
}

test "the charger's limit is drawn only while it's on the chart" {
  tab = open_curve()
  expect tab.attribute(css("line.cap"), "y1") == "76%"
  tab.click("Reset")
  expect tab.count(css("line.cap")) == 0
}

test "a point that makes no sense is turned down" {
  tab = open_curve()
  enter(tab, "Point 2's charge", "130")
  expect tab.is_visible("Point 2's charge has to be a whole number from 0 to 100.")
  enter(tab, "Point 2's power", "0")
  expect tab.is_visible("Point 2's power has to be a whole number from 5 to 500.")
  expect tab.value("Point 2's charge") == "30" and tab.value("Point 2's power") == "75"
}

test "a click that ends a bad entry still lands on its button" {
  tab = open_curve()
  tab.resize(1280, 1000)
  before = tab.bounding_box("Remove point 2")
  tab.type("Usable battery", "")
  tab.click("Remove point 2")
  expect tab.bounding_box("Remove point 2") == before
  expect tab.count(css(".handle")) == 3 and tab.value("Point 2's charge") == "55"
}

test "a curve takes up to eight points" {
  tab = open_curve()
  for _ in 0..4 { tab.click("Add a point") }
  expect tab.count(css(".handle")) == 8 and tab.is_disabled("Add a point")
}

test "a point follows a drag, past its neighbor, and stays where it's let go" {
  tab = open_curve()
  chart = css("#curve-chart")
  box = tab.bounding_box(chart)

  // The chart goes up to 125 kW, and the first point is 85 kW at 10%.
  tab.point_at(chart, 0.1 * box.width, 0.32 * box.height)
  tab.pointer_down()
  tab.point_at(chart, 0.2 * box.width, 0.0)
  expect tab.texts(css("#curve-chart .y-tick")).last() == "125"
  tab.point_at(chart, 0.4 * box.width, 0.2 * box.height)
  tab.pointer_up()
  tab.point_at(chart, 0.9 * box.width, 0.9 * box.height)
  expect tab.value("Point 1's charge") == "40" and tab.value("Point 1's power") == "100"
}

test "a point that's grabbed off centre moves only as far as the pointer does" {
  tab = open_curve()
  chart = css("#curve-chart")
  box = tab.bounding_box(chart)
  (x, y) = (0.1 * box.width + 9.0, 0.32 * box.height + 9.0)

  tab.point_at(chart, x, y)
  tab.pointer_down()
  tab.point_at(chart, x + 0.1 * box.width, y - 0.08 * box.height)
  expect tab.value("Point 1's charge") == "20" and tab.value("Point 1's power") == "95"

  // Going off the chart and back doesn't shift the grip.
  tab.point_at(chart, -30.0, y)
  expect tab.value("Point 1's charge") == "0"
  tab.point_at(chart, x, y)
  tab.pointer_up()
  expect tab.value("Point 1's charge") == "10" and tab.value("Point 1's power") == "85"
}
