// What's said of scent from dug-up packs, on the Rescue exam's field 7. There's a pack at N12.
import ./samples
import ./screen { Game, on_field_7 }
import ./search { Search }

const m12 = 188

// In turn 2, Ana digs up N12, and then the dog sniffs at M12.
const dig_then_sniff = "lllll2llllle2d1h "

test "her plan says what dug-up packs would add, and her readings of them are spent" {
  expect on_field_7(dig_then_sniff).side_lines().has("M12 ← scent 5*   turn 2")
  expect on_field_7("{dig_then_sniff}pl").text().contains(", 0% chance of scent.")
  expect on_field_7("{dig_then_sniff}pl").text_of(:remarks) == "Dug-up packs would add 6."
  expect on_field_7("{dig_then_sniff}pl2").text_of(:remarks) == ""

  both = "{dig_then_sniff}pl\r " + each("", "e")
  expect on_field_7(both)
    .side_lines()
    .has(each("M12 ← scent 5*   turn 2", "N12 ← scent 6*   turn 2"))
  expect on_field_7("{both}mm").looks()[m12].text == " 5 "
  expect on_field_7("{both}mm").ink_at(m12) == screen.black_ink
}

// In turn 2, the dog sniffs at M12, and then Ana's probe strikes N12.
const sniff_then_strike = "2lllllellll 2 "

test "a reading is spent by a later dig, and not by a strike" {
  expect on_field_7(sniff_then_strike).side_lines().has("M12 ← scent 5    turn 2")
  expect on_field_7("{sniff_then_strike}1p").side_lines().has("← strong scent 5   turn 2")
  expect on_field_7("{sniff_then_strike}1p").text_of(:remarks)
    == "That sniff would be refused as a repeat."

  dug = "{sniff_then_strike}d"
  expect on_field_7(dug).side_lines().has("M12 ← scent 5*   turn 2")
  expect on_field_7("{dug}1p").side_lines().has("← strong scent 5*  turn 2")
  expect on_field_7("{dug}1p").text_of(:remarks)
    == "Dug-up packs would add 5. That sniff would be refused as a repeat."
  expect on_field_7("{dug}1pw").text_of(:remarks) == "Dug-up packs would add 3."
}

test "a reading that's only partly from dug-up packs isn't spent" {
  keys = "{sniff_then_strike}de hmm"
  expect on_field_7(keys)
    .side_lines()
    .has(each("M12 ↙ scent 4    turn 3", "M12 ← scent 5*   turn 2"))
  expect on_field_7(keys).ink_at(m12) == screen.red_ink
}

test "the longest warnings and the widest spent reading fit on the screen" {
  var terrain = samples.level
  terrain.heights[m12] = 0
  day = Search.new(terrain, [m12, 0], List.filled(12, samples.to_west), m12)
  var game = Game.of_day(day)
  (keys, warning) = each(
    ("pw", "That sniff would be refused as a repeat."),
    ("lllphhhw", "She can't sniff at M12 before nightfall."),
  )
  shown = game.press("2d{"e".repeat(11)} {keys}")
  expect shown.text_of(:remarks) == "Dug-up packs would add 17. {warning} No forecast."
  expect shown.side_lines().has("← steady scent 17* turn 12")
}

test "the debrief marks no reading as spent" {
  shown = on_field_7(dig_then_sniff + "e".repeat(11))
  expect shown.text().contains("M12 ← scent 5 ") and not shown.text().contains("*")
}

test "the help explains the mark, and what her chance leaves out" {
  help = on_field_7("?").text().words().list().join(" ")
  expect help.contains(each("A * marks a spent reading", "leaves out dug-up packs"))
}
