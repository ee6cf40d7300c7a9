// What can be entered for a listed charger.
import unicode
import ./settings { Scale, Setting }
import ./trip { Charger, Figure, Name, Trip, Units, max_chargers, max_name_length }

pub fn distance_scale(units: Units) -> Scale { Scale { ..Setting.distance.scale(units), low: 1 } }

pub const power_scale = Setting.charger_power.scale(:km)
pub const extra_scale = Scale { low: 0, high: 120, unit: "min" }
pub const name_rule = "{max_name_length} characters or fewer"

// A charger to add and then edit, which starts out a little beyond the last to be added.
pub fn new_charger(trip: Trip) -> Charger {
  last = trip.chargers.last().map(charger => trip.units.nearest(charger.distance.mm())) else 0
  amount = min(last + 50, distance_scale(trip.units).high)
  Charger { distance: Figure { amount, units: trip.units }, power: 150 }
}

// Lines are numbered from 1, and blank ones count.
pub data BadLine { number: Int, why: Text }

// The chargers to add to the trip's list, from lines of name, distance and power.
pub fn read_pasted(text: Str, trip: Trip) -> List<Charger> fails BadLine {
  claim if succeeds { trip.chargers.size + result.size <= 60 }

  var added = List<Charger>()
  for index, line in text.lines() {
    if unicode.trim(line).is_empty() { continue }
    charger = read_line(line, index + 1, trip.units)
    if trip.chargers.size + added.size == max_chargers {
      fail BadLine {
        number: index + 1,
        why: "the list can't have more than {max_chargers} chargers",
      }
    }

    added.push(charger)
  }

  added
}

fn read_line(line: Str, number: Int, units: Units) -> Charger fails BadLine {
  separator: u8 = if line.has('\t') { '\t' } else { ',' }
  (rest, some(power)) = line.cut_last(separator)
    else fail BadLine { number, why: "it needs a distance and a power, after commas or tabs" }
  (name, distance) = match rest.cut_last(separator) {
    (before, some(last)) => (before, last)
    (only, none) => ("", only)
  }

  // A comma in a number, or a column too many, would push the real distance into the name.
  if name.cut_last(separator).1 is some(third_from_end) {
    if separator == '\t' {
      fail BadLine { number, why: "it has more than three fields between its tabs" }
    }

    if unicode.trim(third_from_end).to_float() is not none {
      fail BadLine {
        number,
        why: "it has a number before its distance and power. A number can't have a comma in it, "
          + "and if this one is part of the name, put tabs between the fields",
      }
    }
  }

  Charger {
    name: Name.of(unicode.trim(name))
      else fail BadLine { number, why: "its name has to be {name_rule}" },
    distance: Figure {
      amount: read_field(distance, "distance", distance_scale(units), number),
      units,
    },
    power: read_field(power, "power", power_scale, number),
  }
}

fn read_field(text: Str, label: Str, scale: Scale, number: Int) -> Int fails BadLine {
  field = unicode.trim(text)
  scale.read(field)
    else fail BadLine { number, why: "its {label} has to be {scale.describe()}, not “{field}”" }
}
