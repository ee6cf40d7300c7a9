import test_tabs { BrowserTab, open_tab, wait }
import ./link
import ./page_steps { headline, link_to, listed, open_list, open_phone, use_real_browser }
import ./samples { mill_trip }
import ./trip { Trip, example }

with test_tabs

// The next row only moves under the pointer in a real browser.
fn double_click_in_place(tab: BrowserTab, target: Str) {
  use_real_browser(tab)
  tab.double_click(target)
}

test "a double click removes one charger, and a click a second later removes the next" {
  tab = open_list(mill_trip)
  double_click_in_place(tab, "Remove charger 1")
  expect listed(tab) == ["Ford|200|30|0", "Heath|300|60|0"]
  expect headline(tab).starts_with("Cruise at 100 km/h.") and headline(tab).ends_with("5 h 00 min.")
  wait(1s)
  tab.click("Remove charger 1")
  expect listed(tab) == ["Heath|300|60|0"]
}

test "a double click removes one of the curve's points" {
  tab = open_tab("/")
  tab.click("Car and curve")
  double_click_in_place(tab, "Remove point 1")
  expect [1, 2, 3].map(it => tab.value("Point {it}'s charge")) == ["30", "55", "80"]
  expect not tab.is_visible("Remove point 4")
}

type Press = double_click | double_tap | held_key

fn make(tab: BrowserTab, press: Press, target: Str) {
  match press {
    :double_click => tab.double_click(target)
    :double_tap => {
      tab.tap(target)
      box = tab.bounding_box(target)
      wait(150ms)
      tab.finger_down(target, box.width / 2.0 + 4.0, box.height / 2.0)
      tab.finger_up()
    }
    :held_key => {
      tab.focus(target)
      tab.key_down("enter")
      tab.key_repeat("enter")
      tab.key_up("enter")
    }
  }
}

test "however a × is pressed, the trip loses that row and nothing else" {
  (press, is_charger, index) = (each(Press.all), each(true, false), each(0, 1))
  var wanted = Trip { ..mill_trip, car: example.car }
  tab = open_phone()
  tab.visit(link_to(wanted))
  tab.click(if is_charger { "Stops" } else { "Car and curve" })
  wait(1s)
  make(tab, press, "Remove {if is_charger { "charger" } else { "point" }} {index + 1}")

  if is_charger { _ = wanted.chargers.remove(index) } else { _ = wanted.car.curve.remove(index) }
  expect tab.stored(:session, "trip") == link.write(wanted)
}

test "the keys stay on the × in the same place, and each press of Enter counts" {
  tab = open_list(mill_trip)
  tab.press_in("Remove charger 2", "enter")
  expect tab.is_focused("Remove charger 2")
  tab.press("enter")
  expect listed(tab) == ["Mill|100|150|0"] and tab.is_focused("Listed chargers")
}
