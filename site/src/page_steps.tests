// Steps that the page's tests share.
import test_tabs { BrowserTab, css, open_blank_tab, open_tab }
import ./link
import ./trip { Trip }

pub const destination_box = "Charge at destination"

pub fn enter(tab: BrowserTab, label: Str, text: Str) {
  tab.type(label, text)
  tab.press("enter")
}

pub fn headline(tab: BrowserTab) -> Text {
  tab.texts(css(".verdict h2, .verdict .advice")).join(". ")
}

pub fn sum(tab: BrowserTab) -> Text { tab.texts(css(".sum dd")).join(" | ") }

pub fn length_in(tab: BrowserTab) -> Int {
  tab.value("Trip length").to_int() else panic("no length")
}

pub fn link_to(given: Trip) -> Text { "/?{link.write(given)}" }

// Presses "Copy link", and returns what was copied, as an address that a test's tab can open.
pub fn copy_link(tab: BrowserTab) -> Text {
  tab.click("Copy link")
  copied = tab.copied() else panic("nothing was copied")
  "/?{copied.cut('?').1 else panic("the link has no trip")}"
}

// A test runs in a simulated browser, which has no layout, unless it asks for something that only a
// real one has. Measuring a box is such a thing.
pub fn use_real_browser(tab: BrowserTab) { expect tab.bounding_box(css(".page")).width > 0.0 }

pub fn open_on(given: Trip) -> BrowserTab { open_tab(link_to(given)) }

pub fn open_list(given: Trip) -> BrowserTab {
  tab = open_on(given)
  tab.click("Stops")
  tab
}

// What each listed charger's boxes show.
pub fn listed(tab: BrowserTab) -> List<Text> {
  List.filled_by(tab.count(css(".chargers li")), i => {
    boxes =
      ["name", "distance", "power", "extra time"].map(it => tab.value("Charger {i + 1}'s {it}"))
    boxes.join("|") + if tab.is_checked("Charger {i + 1} out of service") { "|out" } else { "" }
  })
}

// The car uses 200 Wh/km at 100 km/h, and has 45 kWh above its reserve.
pub fn open_short_trip() -> BrowserTab {
  tab = open_tab("/")
  enter(tab, "Trip length", "200")
  enter(tab, "Charger spacing", "200")
  enter(tab, "Headwind", "0")
  enter(tab, "Cabin heating", "0")
  tab.click("Car and curve")
  enter(tab, "Consumption", "200")
  tab.click("Trip")
  tab
}

// At its limit of 100 km/h, the car uses 40% on each gap of 100 km, and has to stop once, at 200
// km. The charger is weaker than any part of the curve that's used, so a percent takes a minute.
pub fn open_one_stop_trip() -> BrowserTab {
  tab = open_short_trip()
  enter(tab, "Trip length", "320")
  enter(tab, "Charger spacing", "100")
  enter(tab, "Speed limit", "100")
  tab.click("Stops")
  enter(tab, "Charger power", "30")
  enter(tab, "Time lost per stop", "7")
  tab.click("Trip")
  tab
}

pub fn open_curve() -> BrowserTab {
  tab = open_one_stop_trip()
  tab.click("Car and curve")
  tab
}

pub fn open_with_touch(browser: Str = "tab") -> BrowserTab {
  tab = open_blank_tab(browser: browser)
  tab.add_touch_screen()
  tab.visit("/")
  tab
}

// Slides a finger along the target, between two fractions of its width. Unlike a mouse, that leaves
// the focus where it was.
pub fn swipe(tab: BrowserTab, target: Str, from: F64, to: F64) {
  box = tab.bounding_box(target)
  tab.finger_down(target, from * box.width, box.height / 2.0)
  tab.finger_move(target, to * box.width, box.height / 2.0)
  tab.finger_up()
}

pub fn open_phone() -> BrowserTab {
  tab = open_with_touch()
  tab.resize(390, 800)
  tab
}
