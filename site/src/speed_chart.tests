import test_tabs { css }
import ./page_steps { enter, open_on, open_short_trip, open_with_touch }
import ./samples { mill_trip }

with test_tabs

fn number(text: Text?) -> F64 {
  (text else "").replace("%", "").to_float() else panic("no number")
}

test "the chart draws each possible speed, marks the best, and hatches the rest" {
  tab = open_short_trip()
  tab.click("All speeds")
  expect tab.texts(css(".band text")) == ["no stops", "Impossible"]

  // There are 111 columns, for 50 to 160 km/h, and the last 51 are impossible.
  expect tab.attribute(css(".band.impossible rect"), "x") == "54.05%"
  expect tab.attribute(css(".band.impossible rect"), "width") == "45.95%"
  points =
    (tab.attribute(css("polyline.time"), "points") else "").split(' ').list().map(it => Text(it))
  expect points.size == 60

  // 100 km/h takes two hours.
  two_hours = number(tab.attribute(css("#speed-chart .y-tick", text: "2 h"), "y"))
  expect points[50] == "45.5,{two_hours}"
  (x, y) = (tab.attribute(css(".best circle"), "cx"), tab.attribute(css(".best circle"), "cy"))
  expect points[59] == "{number(x)},{number(y)}"
  expect tab.texts(css(".best text")) == ["Best: 109"]
}

test "a speed is picked with the slider, and forgotten when the trip changes" {
  tab = open_short_trip()
  tab.type("Speed to look at", "100")
  expect tab.texts(css(".cursor text")) == ["100 km/h: 2 h 00 min"]
  two_hours = tab.attribute(css("#speed-chart .y-tick", text: "2 h"), "y")
  expect tab.attribute(css(".cursor circle"), "cy") == two_hours
  tab.type("Speed to look at", "150")
  expect tab.texts(css(".cursor text")) == ["150 km/h: impossible"]
  enter(tab, "Speed limit", "105")
  expect tab.count(css(".cursor")) == 0 and tab.value("Speed to look at") == "105"
}

test "a pick outlasts a press on what's chosen already, but not a change of road" {
  (tab, title) = (open_on(mill_trip), css(".journey h2"))
  tab.type("Speed to look at", "90")
  expect tab.texts(title) == ["The journey at 90 km/h Arrives 19 min later"]
  tab.click("km")
  tab.click("Listed")
  expect tab.texts(title) == ["The journey at 90 km/h Arrives 19 min later"]
  tab.click("Evenly spaced")
  expect tab.texts(title) == ["The journey at 100 km/h Best"]
}

test "a pick that the chart no longer shows is dropped" {
  tab = open_short_trip()
  tab.click("All speeds")
  tab.type("Speed to look at", "60")
  tab.click("Near the best")
  expect tab.count(css(".cursor")) == 0 and tab.value("Speed to look at") == "109"
}

test "hovering reads a speed off the chart, and dragging picks one" {
  tab = open_short_trip()
  tab.click("All speeds")
  chart = css("#speed-chart")
  column = tab.bounding_box(chart).width / 111.0
  tab.point_at(chart, 30.5 * column, 100.0)
  expect tab.texts(css(".cursor text")) == ["80 km/h: 2 h 30 min"]
  expect tab.value("Speed to look at") == "109"

  tab.pointer_down()
  tab.point_at(chart, -20.0, 100.0)
  expect tab.value("Speed to look at") == "50"
  tab.point_at(chart, 50.5 * column, 100.0)
  tab.pointer_up()
  tab.point_at(chart, 10.5 * column, 100.0)
  expect tab.value("Speed to look at") == "100"
}

test "a resting pointer reads the new chart when the trip changes under it" {
  tab = open_short_trip()
  tab.click("All speeds")
  chart = css("#speed-chart")
  tab.point_at(chart, tab.bounding_box(chart).width - 1.0, 100.0)
  expect tab.texts(css(".cursor text")) == ["160 km/h: impossible"]
  tab.press_in("Speed limit slider", "left")
  expect tab.texts(css(".cursor text")) == ["155 km/h: impossible"]
}

test "a touch that turns into a scroll picks nothing" {
  tab = open_with_touch()
  tab.finger_down(css("#speed-chart"), 20.0, 100.0)
  tab.cancel_touch()
  expect tab.count(css(".cursor")) == 0
  tab.tap(css("#speed-chart"))
  expect tab.texts(css(".cursor text")) == ["125 km/h: 6 h 16 min"]
}
