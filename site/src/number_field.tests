import test_tabs { BrowserTab, css }
import ./page_steps { open_with_touch, swipe }

with test_tabs

test "a typed limit counts once a finger has gone on to a slider" {
  tab = open_with_touch()
  tab.type("Speed limit", "90")
  swipe(tab, "Reserve slider", 0.22, 0.5)
  expect tab.value("Reserve") == "25" and tab.texts(css(".verdict h2")) == ["Cruise at 90 km/h"]
}

test "a typed limit doesn't come back over a lower one that's slid to afterward" {
  tab = open_with_touch()
  tab.type("Speed limit", "150")
  swipe(tab, "Speed limit slider", 0.72, 0.2)
  tab.tap("Copy link")
  expect tab.value("Speed limit") == "75" and tab.texts(css(".verdict h2")) == ["Cruise at 75 km/h"]
}

test "a tap in the box itself leaves a number half typed" {
  tab = open_with_touch()
  tab.type("Speed limit", "9")
  tab.tap("Speed limit")
  expect tab.value("Speed limit") == "9" and tab.count(css(".toast")) == 0
  tab.tap(css(".verdict"))
  expect tab.value("Speed limit") == "160" and tab.count(css(".toast")) == 1
}

type Box = limit | reserve | curve_point
type Gesture = slide_a_setting | slide_the_speed | cross_the_chart | scroll | tap_miles

fn type_in(tab: BrowserTab, box: Box) {
  match box {
    :limit => tab.type("Speed limit", "90")
    :reserve => tab.type("Reserve", "30")
    :curve_point => {
      tab.tap("Car and curve")
      tab.type("Point 2's power", "20")
    }
  }
}

fn make(tab: BrowserTab, gesture: Gesture) {
  match gesture {
    :slide_a_setting => {
      is_on_trip = tab.is_visible("Speed limit slider")
      swipe(tab, if is_on_trip { "Speed limit slider" } else { "Consumption slider" }, 0.5, 0.2)
    }
    :slide_the_speed => swipe(tab, "Speed to look at", 0.5, 0.2)
    :cross_the_chart => swipe(tab, css("#speed-chart"), 0.5, 0.2)
    :scroll => {
      tab.finger_down(css(".verdict"), 20.0, 150.0)
      tab.finger_move(css(".verdict"), 20.0, 100.0)
      tab.finger_up()
    }
    :tap_miles => tab.tap("miles")
  }
}

test "whatever a finger does next, a typed number counts as if Enter had been pressed" {
  (box, gesture) = (each(Box.all), each(Gesture.all))
  (hasty, careful) = (open_with_touch(browser: "hasty"), open_with_touch(browser: "careful"))
  type_in(hasty, box)
  make(hasty, gesture)

  type_in(careful, box)
  careful.press("enter")
  make(careful, gesture)
  expect hasty.screen() == careful.screen()
}
