// Steps that the page's tests share.
import test_tabs { BrowserTab, css, open_tab }

pub fn enter(tab: BrowserTab, label: Str, text: Str) {
  tab.type(label, text)
  tab.press("enter")
}

pub fn headline(tab: BrowserTab) -> Text {
  tab.texts(css(".verdict h2, .verdict .advice")).join(". ")
}

// The car uses 200 Wh/km at 100 km/h, and has 45 kWh above its reserve.
pub fn open_short_trip() -> BrowserTab {
  tab = open_tab("/")
  enter(tab, "Trip length", "200")
  enter(tab, "Charger spacing", "200")
  enter(tab, "Headwind", "0")
  enter(tab, "Cabin heating", "0")
  tab.click("Car")
  enter(tab, "Consumption", "200")
  tab.click("Trip")
  tab
}
