// The trip that's showing, and the rules that keep a trip from being lost.
import page
import router
import widgets/toasts
import ./link
import ./results
import ./settings { Setting }
import ./trip { Trip, example }

const storage_key = "trip"

// Each tab has a trip of its own, so two can be compared. A new tab starts with the one that's
// remembered, which is the last to be changed.
pub var trip =
  link.read(address_query()) else saved_trip(:session) else saved_trip(:local) else example

// A pick belongs to the trip that it was made for, and may be over the next one's limit.
fn show(next: Trip) {
  results.show_best()
  @trip = next
}

// This includes any fragment, where a link has its chargers.
fn address_query() -> Text { router.url.cut('?').1 else "" }

fn saved_trip(area: page.StorageArea) -> Trip? { link.read(try Storage.get(area, storage_key)) }

// If the browser won't save it, the page still works, and only forgets the trip when it's left.
fn save_trip(area: page.StorageArea) -> Bool { Storage.set(area, storage_key, link.write(@trip)) }

// The page isn't loaded again for a link that differs only in its fragment, or for Back and Forward
// between such addresses. What it shows still has to be what a reload would find.
task follow_address {
  restart on router.url

  query = address_query()
  linked = link.read(query)
  if router.arrival == :back_forward {
    found = linked else saved_trip(:session) else @trip
    if found != @trip { show(found) }
  }

  if linked is not none { return }
  if link.mentions_trip(query) {
    toasts.show(
      "That link is incomplete or damaged, so this isn't its trip.",
      kind: :error,
      duration: 0s,
    )
  }

  // With no trip in the address, the one that's showing is the tab's own. Back can also restore
  // this page as it was left, after a later one has saved over that.
  _ = save_trip(:session)
  loop {
    await Window.wait_for(["pageshow", "visibilitychange"])
    if Window.is_visible() { _ = save_trip(:session) }
  }
}

pub fn change_to(changed: Trip) {
  displaced = saved_trip(:local) else example
  is_lost = displaced != @trip and displaced != changed and displaced != example

  show(changed)
  _ = save_trip(:session)
  if save_trip(:local) and is_lost { offer_back(displaced) }

  // A link that was followed no longer describes the trip, and would undo this change on a reload.
  if not address_query().is_empty() { router.replace("/") }
}

// The trips that are on offer, oldest first.
var offered: List<Trip> = []

// The first change to a link's trip, or to one in an older tab, saves over a trip that isn't on the
// screen. Nobody asked for that, so the offer stays until it's answered. But two tabs that are used
// in turn would pile them up, so the second gives way to the next.
fn offer_back(displaced: Trip) {
  if @offered.has(displaced) { return }
  if @offered.size == 2 { show_offer.stop_for(@offered.remove(1)) }
  @offered.push(displaced)
  show_offer(displaced)
}

action show_offer(displaced: Trip) {
  skip if running for displaced

  length = "{Setting.distance.of(displaced)} {displaced.units.distance}"
  notice = "This trip is now saved in place of your {length} trip."
  is_taken = await toasts.show_with_button(notice, "Bring it back", duration: 0s)
  @offered.retain(it => it != displaced)
  if is_taken { replace_trip(displaced, "Back to your last trip.") }
}

// A whole trip would be tiresome to enter again, so replacing it can be undone.
pub action replace_trip(other: Trip, notice: Text) {
  overlap if running

  before = @trip
  change_to(other)
  if await toasts.show_with_button(notice, "Undo") { change_to(before) }
}
