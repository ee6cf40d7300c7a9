import test_tabs { css, open_tab }
import ./page_steps {
  copy_link, enter, headline, link_to, listed, open_list, open_on, open_with_touch, sum,
}
import ./samples { charger, shuffled_mill_trip }
import ./trip { Trip, in_km }

with test_tabs

const as_entered: List<Text> = ["Heath|300|60|0", "Mill|100|150|0", "Ford|200|30|0"]

test "chargers are entered in any order, and keep the units that they were entered in" {
  tab = open_on(Trip { ..shuffled_mill_trip, road: :even, chargers: [] })
  tab.click("Listed")
  tab.click("Edit the list (0)")
  expect tab.is_visible("None is listed, so the road has no chargers.")
  for i, (name, distance, power) in [("Heath", 300, 60), ("Mill", 100, 150), ("Ford", 200, 30)] {
    tab.click("Add a charger")
    expect tab.is_focused("Charger {i + 1}'s name")
    enter(tab, "Charger {i + 1}'s name", name)
    enter(tab, "Charger {i + 1}'s distance", "{distance}")
    enter(tab, "Charger {i + 1}'s power", "{power}")
  }

  expect headline(tab).starts_with("Cruise at 100 km/h.")
  expect sum(tab) == "240 min | 23 min | 10 min | 273 min 4 h 33 min"

  tab.click("miles")
  expect headline(tab).starts_with("Cruise at 62 mph.")
  expect tab.texts(css(".itinerary td:nth-child(2)")) == ["62 mi", "186 mi", "249 mi"]
  expect listed(tab) == ["Heath|186|60|0", "Mill|62|150|0", "Ford|124|30|0"]

  // 186 miles would be 299 km.
  enter(tab, "Charger 1's power", "60")
  expect tab.texts(css(".chargers .entered"))[0] == "Rounded from 300 km"
  tab.click("km")
  expect listed(tab) == as_entered and tab.count(css(".entered")) == 0

  tab.click("miles")
  enter(tab, "Charger 1's distance", "186")
  tab.click("km")
  expect tab.value("Charger 1's distance") == "299"
  expect tab.texts(css(".entered")) == ["Rounded from 186 mi"]
}

test "extra minutes, the switch and removing a charger each change the plan" {
  tab = open_list(shuffled_mill_trip)
  enter(tab, "Charger 1's extra time", "5")
  expect sum(tab) == "240 min | 23 min | 15 min | 278 min 4 h 38 min"
  enter(tab, "Charger 1's extra time", "0")

  tab.click("Charger 2 out of service")
  expect sum(tab) == "240 min | 50 min | 10 min | 300 min 5 h 00 min"
  tab.click("Charger 2 out of service")
  expect sum(tab) == "240 min | 23 min | 10 min | 273 min 4 h 33 min"

  tab.click("Charger 3 out of service")
  tab.click("Remove charger 1")
  expect listed(tab) == ["Mill|100|150|0", "Ford|200|30|0|out"]
  expect headline(tab) == "Cruise at 76 km/h. Charge to 100% at 1 stop, and arrive in 5 h 27 min."
  tab.type("Speed to look at", "100")
  expect tab.texts(css(".shortfall"))[0]
    .contains("from Mill (100 km) to the destination takes 120%")
}

test "a bad entry is turned down, and the box shows what's in use" {
  tab = open_list(shuffled_mill_trip)
  for (box, text, wanted) in [
    ("name", "x".repeat(41), "40 characters or fewer"),
    ("distance", "0", "a whole number from 1 to 3000"),
    ("distance", "3001", "a whole number from 1 to 3000"),
    ("distance", "12.5", "a whole number from 1 to 3000"),
    ("power", "9", "a whole number from 10 to 400"),
    ("power", "401", "a whole number from 10 to 400"),
    ("extra time", "-1", "a whole number from 0 to 120"),
    ("extra time", "121", "a whole number from 0 to 120"),
  ] {
    enter(tab, "Charger 2's {box}", text)
    expect tab.is_visible("Charger 2's {box} has to be {wanted}.") and listed(tab) == as_entered
    tab.click("Dismiss")
  }

  tab.click("miles")
  enter(tab, "Charger 2's distance", "1865")
  expect tab.is_visible("Charger 2's distance has to be a whole number from 1 to 1864.")
  enter(tab, "Charger 2's distance", "1864")
  enter(tab, "Charger 2's name", "é🔌".repeat(20))
  expect listed(tab)[1] == "{"é🔌".repeat(20)}|1864|150|0"
}

test "what's typed counts, whichever of the list's controls is pressed next" {
  tab = open_with_touch()
  tab.visit(link_to(shuffled_mill_trip))
  tab.tap("Stops")
  tab.type("Charger 2's name", "Old Mill")
  tab.tap("Charger 2 out of service")
  tab.type("Charger 3's power", "75")
  tab.tap("Remove charger 1")
  expect listed(tab) == ["Old Mill|100|150|0|out", "Ford|200|75|0"]
}

test "a charger at or past the destination is marked as unused, until the trip goes further" {
  tab = open_list(Trip { ..shuffled_mill_trip, distance: in_km(200) })
  unused = css(".chargers li:has(.badge) .figures input[aria-label$=distance]")
  expect tab.texts(css(".chargers .badge")) == ["Unused", "Unused"] and listed(tab) == as_entered
  tab.click("Trip")
  enter(tab, "Trip length", "201")
  tab.click("Stops")
  expect tab.value(unused) == "300"
}

test "the list takes up to sixty chargers" {
  tab = open_list(Trip { ..shuffled_mill_trip, chargers: List.filled(59, charger("", 2990, 50)) })
  tab.click("Add a charger")
  expect tab.value("Charger 60's distance") == "3000" and tab.is_disabled("Add a charger")
}

test "the settings and sentences for an even road are hidden while the list is in use" {
  tab = open_tab("/")
  tab.click("Stops")
  enter(tab, "Charger power", "50")
  for road in ["Listed", "Evenly spaced"] {
    is_even = road != "Listed"
    tab.click(road)
    expect tab.is_visible("Charger power") == is_even and tab.is_visible("Add a charger") != is_even
    tab.click("Car and curve")
    expect tab.is_visible("Charger's limit") == is_even
    expect tab.texts(css(".usual-charge"))[0].contains("50 kW") == is_even
    tab.click("Trip")
    expect tab.is_visible("Charger spacing") == is_even
    expect tab.screen().contains("Chargers are evenly spaced") == is_even
    tab.click("Stops")
  }

  expect tab.value("Charger power") == "50"
}

const six_lines = """
  Orchard, 70, 150
  Fish & Chips, Dock Road, 145, 300
  Ridge, 200, 50
  Quarry, 265, 150
  , 310, 22
  Café #2, 380, 150
  """

test "pasted chargers are planned around, and a link takes them to another browser" {
  tab = open_tab("/")
  enter(tab, "Speed limit", "130")
  tab.click("Stops")
  tab.click("Listed")
  tab.paste("Paste chargers", six_lines)
  tab.click("Add these")
  expect tab.value("Paste chargers") == "" and tab.is_disabled("Add these")

  friend = open_tab(copy_link(tab), browser: "phone")
  friend.click("Stops")
  for it in [tab, friend] {
    expect listed(it) == [
      "Orchard|70|150|0", "Fish & Chips, Dock Road|145|300|0", "Ridge|200|50|0", "Quarry|265|150|0",
      "|310|22|0", "Café #2|380|150|0",
    ]
    expect headline(it)
      == "Cruise at 120 km/h. Charge to between 73% and 75% at 3 stops, and arrive in 6 h 17 min."
  }
}

test "a paste with a bad line adds nothing, and keeps its text to be mended" {
  tab = open_list(shuffled_mill_trip)
  bad = six_lines.replace("200, 50", "200, 900")
  tab.paste("Paste chargers", bad)
  tab.click("Add these")
  expect tab.texts(css(".problem"))
    == ["Nothing was added. Line 3: its power has to be a whole number from 10 to 400, not “900”."]
  tab.click("Trip")
  tab.click("Stops")
  expect listed(tab) == as_entered and tab.value("Paste chargers") == bad

  tab.type("Paste chargers", six_lines)
  tab.click("Add these")
  expect listed(tab).size == 9 and listed(tab)[..3] == as_entered
}

test "a line whose numbers could be misread is refused, and its text is kept" {
  distance = "its distance has to be a whole number from 1 to 3000"
  extra_number = "it has a number before its distance and power. A number can't have a comma in "
    + "it, and if this one is part of the name, put tabs between the fields"
  tab = open_list(shuffled_mill_trip)
  for (line, why) in [
    ("Mill\t1,200\t150", "{distance}, not “1,200”"),
    ("Mill\t200,5\t150", "{distance}, not “200,5”"),
    ("Mill\t100\t150\t20", "it has more than three fields between its tabs"),
    ("Mill, 1,200, 150", extra_number),
    ("Mill, 100, 150, 20", extra_number),
  ] {
    tab.type("Paste chargers", "")
    tab.paste("Paste chargers", line)
    tab.click("Add these")
    expect listed(tab) == as_entered and tab.value("Paste chargers") == line
    expect tab.texts(css(".problem")) == ["Nothing was added. Line 1: {why}."]
  }
}

test "a pasted name may have commas, be a number, or be left out" {
  tab = open_list(Trip { ..shuffled_mill_trip, chargers: [] })
  lines = ["Fish & Chips, Dock Road, 145, 300", "Inn, 12\t200\t50", "7, 250, 150", "300, 60"]
  tab.paste("Paste chargers", lines.join("\n"))
  tab.click("Add these")
  expect listed(tab)
    == ["Fish & Chips, Dock Road|145|300|0", "Inn, 12|200|50|0", "7|250|150|0", "|300|60|0"]
}
