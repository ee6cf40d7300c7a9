// Each tab keeps its whole trip, and the last to be changed is remembered.
import test_tabs { BrowserTab, css, open_tab }
import ../page_steps {
  copy_link, destination_box, enter, headline, length_in, link_to, listed, open_list, open_on,
  open_one_stop_trip,
}
import ../samples { charger, example_of, shuffled_mill_trip }
import ../trip { Trip, example }

with test_tabs

test "the trip is remembered, and a saved one that can't be read is passed over" {
  tab = open_one_stop_trip()
  tab.reload()
  expect headline(tab) == "Cruise at 100 km/h. Charge to 58% at 1 stop, and arrive in 3 h 57 min."
  tab.store(:local, "trip", "distance=far")
  expect open_tab("/").is_disabled("Reset")
  tab.store(:session, "trip", "distance=far")
  tab.reload()
  expect tab.is_disabled("Reset")
}

test "the page works when nothing can be saved" {
  tab = open_tab("/")
  tab.set_storage_full(true)
  enter(tab, "Speed limit", "90")
  expect tab.texts(css(".verdict h2")) == ["Cruise at 90 km/h"]
}

test "two tabs keep their own trips, and the last change is remembered" {
  (first, second) = (open_tab("/"), open_tab("/"))
  enter(first, "Trip length", "300")
  enter(second, "Trip length", "400")
  expect first.value("Trip length") == "300"
  expect open_tab("/").value("Trip length") == "400"
}

test "a tab keeps its own trip through a reload, though another was changed since" {
  (first, second) = (open_tab("/"), open_tab("/"))
  enter(first, "Speed limit", "90")
  enter(second, "Reserve", "5")
  first.reload()
  expect first.value("Speed limit") == "90" and first.value("Reserve") == "10"
}

test "switching, reloading, Reset and Undo all keep the list" {
  twelve = List.filled_by(12, i => charger("", 40 * (i + 1), 150))
  tab = open_list(Trip { ..example, road: :listed, chargers: twelve })
  (before, answer) = (listed(tab), headline(tab))
  expect answer.starts_with("Cruise at 124 km/h.") and answer.ends_with("6 h 09 min.")
  expect tab.count(css(".itinerary tbody tr")) == 5

  tab.click("Evenly spaced")
  expect headline(tab) == answer
  tab.reload()
  tab.click("Stops")
  expect listed(tab).is_empty()
  tab.click("Listed")
  expect listed(tab) == before

  tab.click("Reset")
  expect tab.attribute("Evenly spaced", "aria-pressed") == "true" and tab.is_disabled("Reset")
  tab.click("Undo")
  expect listed(tab) == before and before.size == 12

  later = open_tab("/")
  later.click("Stops")
  expect listed(later) == before
}

fn has_forty(tab: BrowserTab) -> Bool {
  tab.value(destination_box) == "40" and headline(tab).ends_with("with 40%.")
}

test "the charge at destination is kept through miles, a reload, a link, and Reset and Undo" {
  tab = open_on(shuffled_mill_trip)
  enter(tab, destination_box, "40")
  tab.click("miles")
  expect has_forty(tab)
  tab.reload()
  expect has_forty(tab) and has_forty(open_tab("/"))

  expect has_forty(open_tab(copy_link(tab), browser: "phone"))

  tab.click("Reset")
  expect tab.value(destination_box) == "" and headline(tab).ends_with("6 h 09 min.")
  tab.click("Undo")
  expect has_forty(tab)

  enter(tab, destination_box, "")
  tab.reload()
  expect tab.value(destination_box) == "" and open_tab("/").value(destination_box) == ""
}

type Side = left | right
type Step = change | reload | follow_link | close_and_reopen
type Steps = List<(Side, Step)> where it.size <= 5

// Each trip here is told from the others by its length.
test "whatever two tabs do, each keeps its trip, and a change offers back any that it displaces" (
  steps: Steps,
  takes_offers: Bool,
) {
  var tabs = [open_tab("/"), open_tab("/")]
  enter(tabs[0], "Trip length", "50")
  var shown = [50, 500], remembered = 50

  for i, (side, step) in steps {
    (at, fresh) = (Int(side), 10 + i)
    match step {
      :change => {
        enter(tabs[at], "Trip length", "{fresh}")
        (is_displaced, displaced) = (remembered != shown[at], remembered)
        shown[at] = fresh
        expect tabs[at].is_visible("Bring it back") == is_displaced
        if is_displaced and takes_offers {
          tabs[at].click("Bring it back")
          shown[at] = displaced
        } else if is_displaced {
          tabs[at].click("Dismiss")
        }

        remembered = shown[at]
      }
      :reload => tabs[at].reload()
      :follow_link => {
        tabs[at].visit(link_to(example_of(fresh)))
        shown[at] = fresh
      }
      :close_and_reopen => {
        tabs[at].close()
        tabs[at] = open_tab("/")
        shown[at] = remembered
      }
    }

    expect length_in(tabs[at]) == shown[at]
  }

  expect length_in(open_tab("/")) == remembered
}
