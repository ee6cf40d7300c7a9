// Following a link, whole or damaged, and the browser's Back, Forward and Reload between links.
import test_tabs { BrowserTab, css, open_tab }
import ../link
import ../page_steps {
  copy_link, destination_box, enter, headline, length_in, link_to, open_on, open_one_stop_trip,
}
import ../samples { example_of, mill_trip, shuffled_mill_trip, simple_link }
import ../trip { Trip }

with test_tabs

const warning = "That link is incomplete or damaged, so this isn't its trip."

test "a friend who follows the link sees the same trip, and keeps their changes to it" {
  tab = open_one_stop_trip()
  shared = copy_link(tab)
  expect tab.is_visible("Copied a link to this trip.")
  expect tab.copied() is some(copied) and copied.starts_with("http")

  friend = open_tab(shared, browser: "phone")
  expect headline(friend) == headline(tab)
  expect friend.stored(:local, "trip") is none
  enter(friend, "Reserve", "15")
  friend.reload()
  expect friend.value("Reserve") == "15" and friend.value("Trip length") == "320"
}

test "a damaged link is reported, but another site's parameter isn't" {
  expect open_tab("/?distance=450&spac").is_visible(warning)
  expect not open_tab("/?utm_source=chat").is_visible(warning)
}

test "a damaged link shows the tab's own trip, which a reload keeps" {
  tab = open_tab("/")
  enter(tab, "Trip length", "777")
  tab.visit("/?distance=450&spac")
  expect tab.is_visible(warning) and length_in(tab) == 777
  tab.reload()
  expect length_in(tab) == 777
}

test "a link opens its list, though only its fragment differs from the tab's address" {
  whole = link_to(shuffled_mill_trip)
  tab = open_tab(whole.first_bytes(whole.size - 30))
  expect tab.is_visible(warning)
  expect tab.is_disabled("Reset")
  tab.visit(whole)
  expect headline(tab).ends_with("arrive in 4 h 33 min.")
  tab.visit(link_to(Trip { ..shuffled_mill_trip, chargers: [] }))
  expect headline(tab) == "Cruise at 52 km/h. Don't stop to charge, and arrive in 7 h 42 min."
}

test "an older link has no charge at destination, though the remembered trip has one" {
  tab = open_on(shuffled_mill_trip)
  enter(tab, destination_box, "40")
  tab.visit("/?{simple_link}")
  for opened in [tab, open_tab("/?{simple_link}")] {
    expect opened.value(destination_box) == ""
      and headline(opened).ends_with("arrive in 5 h 12 min.")
  }
}

const with_ford = link_to(mill_trip)

// A browser follows this from `with_ford` without loading the page again.
const without_ford = link_to(Trip { ..mill_trip, chargers: mill_heath })
const mill_heath = mill_trip.chargers.filter(it => it.name != "Ford")

fn shows(tab: BrowserTab, length: Int, chargers: Int) -> Bool {
  tab.value("Trip length") == "{length}" and tab.is_visible("Edit the list ({chargers})")
}

test "Back shows a link's trip, and Forward the changed one, which a reload keeps" {
  tab = open_tab(with_ford)
  tab.visit(without_ford)
  enter(tab, "Trip length", "300")
  tab.back()
  expect shows(tab, 400, 3)
  tab.forward()
  expect shows(tab, 300, 2)
  tab.reload()
  expect shows(tab, 300, 2)
}

test "going Back between links drops the pick, and neither remembers a trip nor offers one" {
  tab = open_tab(with_ford)
  tab.visit(without_ford)
  tab.type("Speed to look at", "90")
  expect tab.texts(css(".journey h2"))[0].starts_with("The journey at 90 km/h")
  tab.back()
  expect shows(tab, 400, 3) and tab.texts(css(".journey h2")) == ["The journey at 100 km/h Best"]
  expect tab.count(css(".toast")) == 0 and tab.stored(:local, "trip") is none
}

test "a reload keeps the trip that shows on going Back from a link that was changed" {
  tab = open_tab("/")
  enter(tab, "Trip length", "777")
  tab.visit(link_to(example_of(400)))
  enter(tab, "Trip length", "450")
  tab.back()
  length = tab.value("Trip length")
  tab.reload()
  expect tab.value("Trip length") == length
}

// A test's browser never keeps a page for Back, so this does to one what that would.
test "a reload keeps the trip of a page that the browser has restored as it was left" {
  tab = open_tab("/")
  enter(tab, "Trip length", "777")
  tab.hide()
  later = link.write(example_of(450))
  tab.store(:session, "trip", later, is_heard: false)
  tab.store(:local, "trip", later, is_heard: false)
  tab.show()
  expect tab.value("Trip length") == "777"
  tab.reload()
  expect tab.value("Trip length") == "777"
}

type Step = change | visit(Link) | back | forward | reload
type Steps = List<Step> where it.size <= 5

table Link  | address: Str {
  whole     | with_ford
  shorter   | without_ford
  cut_short | with_ford.first_bytes(with_ford.size - 30)
}

// What tells one of these trips from another.
fn showing(tab: BrowserTab) -> (Text, List<Text>) {
  (tab.value("Trip length"), tab.texts(css(".dials > button")))
}

test "wherever the history leads, a link has its trip, a change is kept, and a reload swaps nothing" (
  steps: Steps,
) {
  tab = open_tab(with_ford)
  tab.visit(without_ford)
  var behind = 1, ahead = 0
  var changed: (Text, List<Text>)? = none

  for i, step in steps {
    match step {
      :change => {
        enter(tab, "Trip length", "{10 + i}")
        changed = showing(tab)
      }
      :visit(to) if to.address != tab.address() => {
        tab.visit(to.address)
        (behind, ahead) = (behind + 1, 0)
      }
      :back if behind > 0 => {
        tab.back()
        (behind, ahead) = (behind - 1, ahead + 1)
      }
      :forward if ahead > 0 => {
        tab.forward()
        (behind, ahead) = (behind + 1, ahead - 1)
      }
      :reload => tab.reload()
      else => {}
    }

    if tab.address() == with_ford {
      expect shows(tab, 400, 3)
    } else if tab.address() == without_ford {
      expect shows(tab, 400, 2)
    } else if changed is some(own) {
      expect showing(tab) == own
    }
  }

  before = showing(tab)
  tab.reload()
  expect showing(tab) == before
}

test "a reload keeps the trip that shows under a damaged link" {
  tab = open_tab(with_ford)
  tab.visit(Link.cut_short.address)
  tab.reload()
  expect shows(tab, 400, 3)
}

test "a change to a link's trip stays, though it can't be saved over the tab's earlier one" {
  tab = open_tab("/")
  tab.visit(with_ford)
  tab.set_storage_full(true)
  enter(tab, "Trip length", "300")
  expect shows(tab, 300, 3)
}
