import test_tabs { BrowserTab, open_tab, wait }
import ./page_steps { headline, listed, open_list }
import ./samples { mill_ford_heath }

with test_tabs

// The next row only moves under the pointer in a real browser, and measuring moves the test to one.
fn double_click_in_place(tab: BrowserTab, target: Str) {
  expect tab.bounding_box(target).width > 0.0
  tab.double_click(target)
}

test "a double click removes one charger, and a click a second later removes the next" {
  tab = open_list(mill_ford_heath)
  double_click_in_place(tab, "Remove charger 1")
  expect listed(tab) == ["Ford|200|30|0", "Heath|300|60|0"]
  expect headline(tab).starts_with("Cruise at 100 km/h.") and headline(tab).ends_with("5 h 00 min.")
  wait(1s)
  tab.click("Remove charger 1")
  expect listed(tab) == ["Heath|300|60|0"]
}

test "a double click removes one of the curve's points" {
  tab = open_tab("/")
  tab.click("Car and curve")
  double_click_in_place(tab, "Remove point 1")
  expect [1, 2, 3].map(it => tab.value("Point {it}'s charge")) == ["30", "55", "80"]
  expect not tab.is_visible("Remove point 4")
}
