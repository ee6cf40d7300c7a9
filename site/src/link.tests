import ./samples { charger, on_scales, simple_link, simple_trip }
import ./trip { in_miles }

test "a link names each setting" {
  expect write(simple_trip) == simple_link
  expect read("{simple_link}&utm_source=chat") == simple_trip
}

// Its spacing is 62 miles and its limit 70 mph, though the rest is in km.
const mixed =
  simple_link.replace("spacing=100", "spacing=62miles").replace("limit=100", "limit=70miles")

test "a link keeps each figure in the units that it was entered in" {
  given = Trip { ..simple_trip, spacing: in_miles(62), limit: in_miles(70) }
  expect write(given) == mixed
  expect read(mixed) == given
}

const older =
  simple_link.replace("limit=100", "limit=70").replace("&units", "&limit_units=miles&units")

test "an older link that gives the limit's units apart still reads" {
  expect read(older) == Trip { ..simple_trip, limit: in_miles(70) }
}

// Like `simple_link`, this text mustn't change.
const arriving = simple_link.replace("&curve", "&destination_charge=40&curve")

test "a link has the charge at destination only if that's set, and 0 counts as set" {
  percent = each(0, 40, 90)
  given = Trip { ..simple_trip, destination_charge: percent }
  expect write(given) == arriving.replace("=40", "={percent}") and read(write(given)) == given
  expect read(simple_link) is some(opened) and opened.destination_charge is none
}

test "a link with a charge at destination that the page wouldn't take is refused" {
  expect read(arriving.replace("=40", "={each("91", "-1", "12.5", "", "40km")}")) is none
}

const listed_trip = Trip {
  ..simple_trip,
  road: :listed,
  chargers: [
    charger("Fish & Chips - Café #2", 145, 300, extra_minutes: 5),
    Charger { distance: in_miles(62), power: 22, is_out_of_service: true },
  ],
}

// This text mustn't change either.
const listed = simple_link.replace("&curve", "&road=listed&curve")
  + "#charger=145km-300-5-on-Fish%20%26%20Chips%20-%20Caf%C3%A9%20%232"
  + "&charger=62miles-22-0-off-&check=2fc85864"

test "a link has the list, and whether it's in use" {
  expect write(listed_trip) == listed and read(listed) == listed_trip
  expect read(listed.replace("#", "&utm_source=chat#")) == listed_trip
  unused = Trip { ..listed_trip, road: :even }
  expect read(write(unused)) == unused
}

test "a link from before there were lists is evenly spaced, whatever fragment it has picked up" {
  expect read("{simple_link}#top") is some(opened)
    and opened.road == :even
    and opened == simple_trip
}

test "the longest list reads back, and adds nothing to what a web server is sent" {
  name = "🔌".repeat(40)
  longest = Trip { ..listed_trip, chargers: List.filled(60, charger(name, 3000, 400, 120)) }
  expect read(write(longest)) == longest
  expect write(longest).cut('#').0 == listed.cut('#').0
}

test "a list that has lost a piece, or had a character changed, is refused" {
  first = listed.find_bytes("&road") else panic("no road")
  list = listed.find('#') else panic("no list")
  for from in first..listed.size {
    for to in max(from, list) + 1..=listed.size {
      expect read(listed[..from] + listed[to..]) is none
    }

    if from >= list {
      expect read(listed[..from] + "z" + listed[from + 1..]) is none
    }
  }

  for road in ["", "&road=", "&road=even"] {
    expect read(listed.replace("&road=listed", road)) is none
  }
}

fn link_listing(entries: [Text]) -> Text {
  list = entries.map(entry => "charger={entry}&").join("")
  "{listed.cut('#').0}#{list}check={checksum(:listed, entries)}"
}

test "a list that the page wouldn't take is refused, though its checksum is right" {
  expect read(link_listing(List.filled(60, "1km-10-0-on-"))) is not none
  expect read(link_listing(List.filled(61, "1km-10-0-on-"))) is none
  for entry in [
    "0km-10-0-on-", "3001km-10-0-on-", "1865miles-10-0-on-", "1-10-0-on-", "1km-9-0-on-",
    "1km-401-0-on-", "1km-10-121-on-", "1km-10-0-maybe-", "1km-10-0-on",
    "1km-10-0-on-{"x".repeat(41)}",
  ] {
    expect read(link_listing([entry])) is none
  }
}

test "any trip that can be entered reads back" (given: Trip) {
  entered = on_scales(given)
  expect read(write(entered)) == entered
}

test "a link that's cut short is never taken for another trip" {
  for whole in [
    simple_link,
    mixed,
    older,
    arriving,
    listed,
    write(Trip { ..simple_trip, road: :listed }),
  ] {
    for size in 0..whole.size { expect read(whole.first_bytes(size)) is none }
  }
}

test "a link with a value that the page wouldn't take is refused" {
  for (good, bad) in [
    ("spacing=100", "spacing=0"),
    ("limit=100", "limit=900"),
    ("units=km", "limit_units=leagues&units=km"),
    ("limit=100", "limit=125&limit_units=miles"),
    ("limit=100", "limit=125miles"),
    ("limit=100", "limit=100km&limit_units=miles"),
    ("spacing=100", "spacing=12km"),
    ("spacing=100", "spacing=100leagues"),
    ("50-25", "50-0"),
    ("50-25", "50"),
    ("50-25", "1-9_2-9_3-9_4-9_5-9_6-9_7-9"),
    ("units=km", "units=leagues"),
  ] {
    expect read(simple_link.replace(good, bad)) is none
  }
}
