// The trip that's showing, and the rules that keep a trip from being lost:
//
// - What's showing is what a reload would find: the address's link, or else the tab's own trip.
// - A change becomes the tab's own trip, and the one that's remembered for a new tab.
// - If that saves over a trip that wasn't showing, the page offers to bring that one back.
// - Replacing the whole trip can be undone.
import page
import router
import widgets/toasts
import ./link
import ./results
import ./settings { Setting }
import ./trip { Trip, example }

const storage_key = "trip"

// Each tab has a trip of its own, so two can be compared. They all share the remembered one.
const own: page.StorageArea = :session
const remembered: page.StorageArea = :local

fn saved_trip(area: page.StorageArea) -> Trip? { link.read(try Storage.get(area, storage_key)) }

// If the browser won't save it, the page still works, and only forgets the trip when it's left.
fn save_trip(area: page.StorageArea) -> Bool { Storage.set(area, storage_key, link.write(@trip)) }

// This includes any fragment, where a link has its chargers.
live address_query: Text = router.url.cut('?').1 else ""
live linked_trip = link.read(@address_query)

// Which trip to show, on loading and after Back or Forward. A new tab with no link has none yet.
fn trip_for_address() -> Trip? { @linked_trip else saved_trip(own) }

pub var trip = trip_for_address() else saved_trip(remembered) else example

// A pick belongs to the trip that it was made for, and may be over the next one's limit.
fn show(next: Trip) {
  results.show_best()
  @trip = next
}

// The page isn't loaded again for a link that differs only in its fragment, or for Back and Forward
// between such addresses.
task follow_address {
  restart on router.url

  if router.arrival == :back_forward and trip_for_address() is some(found) and found != @trip {
    show(found)
  }

  save_unless_linked()
}

// Back can restore this page as it was left, after a later one has saved over the tab's own trip.
task save_on_return {
  loop {
    await Window.wait_for(["pageshow", "visibilitychange"])
    if Window.is_visible() { save_unless_linked() }
  }
}

// With no trip in the address, the one that's showing is the tab's own.
fn save_unless_linked() {
  if @linked_trip is none { _ = save_trip(own) }
}

task report_damaged_link {
  restart on router.url

  if @linked_trip is none and link.mentions_trip(@address_query) {
    toasts.show(
      "That link is incomplete or damaged, so this isn't its trip.",
      kind: :error,
      duration: 0s,
    )
  }
}

pub fn change_to(changed: Trip) {
  displaced = saved_trip(remembered) else example
  is_lost = displaced != @trip and displaced != changed and displaced != example

  show(changed)
  _ = save_trip(own)
  if save_trip(remembered) and is_lost { offer_back(displaced) }

  // A link that was followed no longer describes the trip, and would undo this change on a reload.
  if not @address_query.is_empty() { router.replace("/") }
}

const max_offers = 2

// The trips that are on offer, oldest first.
var offered: List<Trip> = []

// The first change to a link's trip, or to one in an older tab, saves over a trip that isn't on the
// screen. Nobody asked for that, so the offer stays until it's answered. But two tabs that are used
// in turn would pile them up, so the oldest stays, and the newest gives way to the next.
fn offer_back(displaced: Trip) {
  if @offered.has(displaced) { return }
  if @offered.size == max_offers and @offered.pop() is some(newest) { show_offer.stop_for(newest) }
  @offered.push(displaced)
  show_offer(displaced)
}

action show_offer(displaced: Trip) {
  skip if running for displaced

  length = "{Setting.distance.of(displaced)} {displaced.units.distance}"
  notice = "This trip is now saved in place of your {length} trip."
  is_taken = await toasts.show_with_button(notice, "Bring it back", duration: 0s)
  @offered.retain(it => it != displaced)
  if is_taken { replace_trip(displaced, "Back to your last trip.") }
}

// A whole trip would be tiresome to enter again, so replacing it can be undone.
pub action replace_trip(other: Trip, notice: Text) {
  overlap if running

  before = @trip
  change_to(other)
  if await toasts.show_with_button(notice, "Undo") { change_to(before) }
}
