// A trip that's reset or displaced can be brought back.
import test_tabs { BrowserTab, css, open_tab, wait }
import ../link
import ../page_steps {
  copy_link, enter, headline, length_in, open_curve, open_on, open_one_stop_trip,
}
import ../samples { example_of }
import ../trip { Figure, Trip, Units, example }

with test_tabs

test "a reset can be undone" {
  tab = open_one_stop_trip()
  before = headline(tab)
  tab.click("Reset")
  expect headline(tab) != before and tab.is_disabled("Reset")
  tab.click("Undo")
  expect headline(tab) == before
}

test "changing a friend's trip doesn't cost you your own car" {
  shared = copy_link(open_tab("/", browser: "friend"))
  own = open_curve()
  enter(own, "Usable battery", "64.3")
  own.close()

  tab = open_tab(shared)
  tab.click("miles")
  tab.click("Bring it back")
  tab.click("Car and curve")
  expect tab.value("Usable battery") == "64.3"
  tab.click("Undo")
  expect tab.value("Usable battery") == "50.0" and tab.value("Consumption") == "274"
}

// Oldest first, which is the other way round from the notices.
fn offers(tab: BrowserTab) -> List<Text> {
  tab.texts(css(".toast", showing: "Bring it back")).reversed().map(it => Text(it.cut('.').0))
}

fn offer_of(length: Str) -> Text { "This trip is now saved in place of your {length} trip" }

// Presses a button of the offer that gives this length.
fn answer(tab: BrowserTab, length: Str, button: Str) {
  id = tab.attribute(css(".toast span", text: "{offer_of(length)}."), "id") else panic("no id")
  tab.click(css("#{id} ~ button", text: button))
}

test "a tab keeps its oldest unanswered offer beside its newest, each with its own trip" {
  first = open_tab("/")
  enter(first, "Trip length", "777")
  first.close()

  a = open_on(example_of(400))
  enter(a, "Speed limit", "120")
  b = open_on(example_of(600))
  enter(b, "Speed limit", "120")
  enter(a, "Speed limit", "130")
  expect offers(a) == [offer_of("777 km"), offer_of("600 km")]

  enter(b, "Trip length", "650")
  enter(a, "Speed limit", "140")
  expect offers(a) == [offer_of("777 km"), offer_of("650 km")]
  answer(a, "777 km", "Bring it back")
  expect length_in(a) == 777 and a.value("Speed limit") == "160"
  expect offers(a) == [offer_of("650 km")]
}

type Age = oldest | newest

// Another tab has a few trips to save, so some come up twice.
type Length = Int where 11 <= it <= 15
type Event = displace(Length) | take_offer(Age) | dismiss(Age)
type Events = List<Event> where it.size <= 7

test "an offer brings back the trip that it names, and only the newer of two ever gives way" (
  events: Events,
  units: Units,
) {
  tab = open_on(example_of(10))
  var waiting = List<Trip>()
  for event in [Event.displace(11), Event.displace(12)] + events {
    match event {
      :displace(length) => {
        other = Trip { ..example, units, distance: Figure { amount: length, units } }
        tab.store(:local, "trip", link.write(other))
        enter(tab, "Reserve", "20")
        if not waiting.has(other) {
          waiting.truncate(1)
          waiting.push(other)
        }
      }
      :take_offer(age) | :dismiss(age) if not waiting.is_empty() => {
        chosen = waiting.remove(if age == :oldest { 0 } else { waiting.size - 1 })
        length = "{chosen.distance.amount} {units.distance}"
        if event is :dismiss(_) {
          answer(tab, length, "×")
        } else {
          answer(tab, length, "Bring it back")
          expect tab.stored(:session, "trip") == link.write(chosen)

          // This lets the notice with Undo go, and moves the tab on to a trip that's not on offer.
          wait(1m)
          enter(tab, "Reserve", "20")
        }
      }
      else => {}
    }

    expect offers(tab) == waiting.map(it => offer_of("{it.distance.amount} {units.distance}"))
  }
}

test "a double click dismisses one offer, though the other moves into its place" {
  tab = open_on(example_of(10))
  for length in [777, 600] {
    tab.store(:local, "trip", link.write(example_of(length)))
    enter(tab, "Reserve", "20")
  }

  oldest = tab.bounding_box(css(".toast:last-child"))
  tab.double_click(css(".toast:last-child .toast-dismiss"))
  expect offers(tab) == [offer_of("600 km")]
  expect tab.bounding_box(css(".toast")).overlaps(oldest)
}
