// The browser's Back, Forward and Reload.
import test_tabs { BrowserTab, open_tab }
import ./link
import ./page_steps { enter }
import ./samples { mill_ford_heath }
import ./trip { Trip, example, in_km }

with test_tabs

const with_ford = "/?{link.write(mill_ford_heath)}"

// A browser follows this from `with_ford` without loading the page again.
const without_ford = "/?{link.write(Trip { ..mill_ford_heath, chargers: mill_heath })}"
const mill_heath = mill_ford_heath.chargers.filter(it => it.name != "Ford")

fn shows(tab: BrowserTab, length: Int, chargers: Int) -> Bool {
  tab.value("Trip length") == "{length}" and tab.is_visible("Edit the list ({chargers})")
}

test "Back shows a link's trip, and Forward the changed one, which a reload keeps" {
  tab = open_tab(with_ford)
  tab.visit(without_ford)
  enter(tab, "Trip length", "300")
  tab.back()
  expect shows(tab, 400, 3)
  tab.forward()
  expect shows(tab, 300, 2)
  tab.reload()
  expect shows(tab, 300, 2)
}

test "a reload keeps the trip that shows on going Back from a link that was changed" {
  tab = open_tab("/")
  enter(tab, "Trip length", "777")
  tab.visit("/?{link.write(Trip { ..example, distance: in_km(400) })}")
  enter(tab, "Trip length", "450")
  tab.back()
  length = tab.value("Trip length")
  tab.reload()
  expect tab.value("Trip length") == length
}

// A test's browser never keeps a page for Back, so this does to one what that would.
test "a reload keeps the trip of a page that the browser has restored as it was left" {
  tab = open_tab("/")
  enter(tab, "Trip length", "777")
  tab.hide()
  later = link.write(Trip { ..example, distance: in_km(450) })
  tab.store(:session, "trip", later, is_heard: false)
  tab.store(:local, "trip", later, is_heard: false)
  tab.show()
  expect tab.value("Trip length") == "777"
  tab.reload()
  expect tab.value("Trip length") == "777"
}
