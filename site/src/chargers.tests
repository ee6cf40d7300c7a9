import ./samples { charger, shuffled_mill_trip }
import ./trip { Chargers, example, in_miles }

fn refusal(text: Str, given: Trip = example) -> Text {
  _ = read_pasted(text, given) catch bad { return "{bad.number}: {bad.why}" }
  "taken"
}

test "the last two fields are the numbers, and all before them is the name" {
  text = "Mill\t100\t150\r\n\r\n \t\u{a0}\nA1, 7, Exit 2 ,200,30\n,300,60\n310, 22"
  expect read_pasted(text, example) == [
    charger("Mill", 100, 150), charger("A1, 7, Exit 2", 200, 30), charger("", 300, 60),
    charger("", 310, 22),
  ]
}

test "a line with no name can't tell a stray number from one" {
  expect read_pasted("1,200, 150\n100\t150\t20", example)
    == [charger("1", 200, 150), charger("100", 150, 20)]
}

test "distances are in the units shown" {
  in_mi = Trip { ..example, units: :miles }
  expect read_pasted("Mill, 1864, 150", in_mi).map(it => it.distance) == [in_miles(1864)]
  expect refusal("Mill, 1865, 150", given: in_mi)
    == "1: its distance has to be a whole number from 1 to 1864, not “1865”"
}

test "the first bad line is named, with blank ones counted, and what's wrong with it" {
  for (line, why) in [
    ("Mill 100 150", "it needs a distance and a power, after commas or tabs"),
    ("Mill, 100", "its distance has to be a whole number from 1 to 3000, not “Mill”"),
    ("Mill, 0, 150", "its distance has to be a whole number from 1 to 3000, not “0”"),
    ("Mill, 99.5, 150", "its distance has to be a whole number from 1 to 3000, not “99.5”"),
    ("Mill, 100, 9", "its power has to be a whole number from 10 to 400, not “9”"),
    ("7\t100\t", "its power has to be a whole number from 10 to 400, not “”"),
    ("Mill, 100\t150", "its distance has to be a whole number from 1 to 3000, not “Mill, 100”"),
    (
      "A1, 7,\tExit 2 ,200\t30",
      "its distance has to be a whole number from 1 to 3000, not “Exit 2 ,200”",
    ),
    ("Mill\t100\t150\t", "it has more than three fields between its tabs"),
    ("Mill\tDock Road\t100\t150", "it has more than three fields between its tabs"),
    ("{"é".repeat(41)}, 100, 150", "its name has to be 40 characters or fewer"),
  ] {
    expect refusal("Ford, 200, 30\n\n{line}\nbad") == "3: {why}"
  }

  expect refusal("{"é".repeat(40)}, 100, 150") == "taken"
}

test "the line that would take the list past sixty is named" {
  line = "Mill, 100, 150\n"
  expect read_pasted(line.repeat(57) + "\n", shuffled_mill_trip).size == 57
  expect refusal("\n" + line.repeat(59), given: shuffled_mill_trip)
    == "59: the list can't have more than 60 chargers"
}

test "any list that's written as lines reads back" (listed: Chargers, uses_tabs: Bool) {
  wanted = listed.map(it => {
    charger(
      unicode.trim(it.name.replace("\n", " ").replace("\t", " ")),
      it.distance.amount,
      it.power,
    )
  })

  lines = wanted.map(it => {
    needs_tabs = unicode.trim(it.name.cut_last(',').1 else "").to_float() is not none
    between = if uses_tabs or needs_tabs { "\t" } else { ", " }
    "{it.name}{between}{it.distance.amount}{between}{it.power}"
  })

  expect read_pasted(lines.join("\n"), example) == wanted
}

// The ways that a spreadsheet may write a number.
type Style = plain | thousands | decimal_comma | decimal_point

fn written(number: Int, style: Style) -> Text {
  match style {
    :plain => "{number}"
    :thousands => number.with_commas()
    :decimal_comma => "{number},50"
    :decimal_point => "{number}.50"
  }
}

test "a named row is read as it was meant or else refused, however its numbers are written" (
  meant: Charger,
  styles: (Style, Style),
) {
  name = each("Mill", "", "7", "Fish & Chips, Dock Road")
  between = each("\t", ",", ", ")
  figures = [written(meant.distance.amount, styles.0), written(meant.power, styles.1)]
  more = each("", "{between}{meant.extra_minutes}", "{between}20{between}30")
  line = "{name}{between}{figures.join(between)}{more}"

  if figures == ["{meant.distance.amount}", "{meant.power}"] and more.is_empty() {
    expect read_pasted(line, example) == [charger(name, meant.distance.amount, meant.power)]
  } else {
    expect read_pasted(line, example) fails BadLine { number: 1, .. }
  }
}
