// What's said of scent from dug-up packs, on the Rescue exam's field 7. There's a pack at N12.
import ./samples
import ./screen { Game, on_field_7 }
import ./search { Search }

const m12 = 188

fn text_after(keys: Str) -> Text { on_field_7(keys).text() }

// The line below the dog's chance of scent.
fn remarks_after(keys: Str) -> Text { text_after(keys).lines()[21] }

fn side_after(keys: Str) -> List<Text> { screen.side_lines(on_field_7(keys)) }

// In turn 2, Ana digs up N12, and then the dog sniffs at M12.
const dig_then_sniff = "lllll2llllle2d1h "

test "her plan says what dug-up packs would add, and her readings of them are spent" {
  expect side_after(dig_then_sniff).has("M12 ← scent 5*   turn 2")
  expect text_after("{dig_then_sniff}pl").contains(", 0% chance of scent.")
  expect remarks_after("{dig_then_sniff}pl") == "Dug-up packs would add 6."
  expect remarks_after("{dig_then_sniff}pl2") == ""

  both = "{dig_then_sniff}pl\r " + each("", "e")
  expect side_after(both).has(each("M12 ← scent 5*   turn 2", "N12 ← scent 6*   turn 2"))
  expect screen.looks(on_field_7("{both}mm"))[m12].text == " 5 "
  expect screen.ink_at(on_field_7("{both}mm"), m12) == screen.black_ink
}

// In turn 2, the dog sniffs at M12, and then Ana's probe strikes N12.
const sniff_then_strike = "2lllllellll 2 "

test "a reading is spent by a later dig, and not by a strike" {
  expect side_after(sniff_then_strike).has("M12 ← scent 5    turn 2")
  expect side_after("{sniff_then_strike}1p").has("← strong scent 5   turn 2")
  expect remarks_after("{sniff_then_strike}1p") == "That sniff would be refused as a repeat."

  dug = "{sniff_then_strike}d"
  expect side_after(dug).has("M12 ← scent 5*   turn 2")
  expect side_after("{dug}1p").has("← strong scent 5*  turn 2")
  expect remarks_after("{dug}1p")
    == "Dug-up packs would add 5. That sniff would be refused as a repeat."
  expect remarks_after("{dug}1pw") == "Dug-up packs would add 3."
}

test "a reading that's only partly from dug-up packs isn't spent" {
  keys = "{sniff_then_strike}de hmm"
  expect side_after(keys).has(each("M12 ↙ scent 4    turn 3", "M12 ← scent 5*   turn 2"))
  expect screen.ink_at(on_field_7(keys), m12) == screen.red_ink
}

test "the longest warnings and the widest spent reading fit on the screen" {
  var terrain = samples.level
  terrain.heights[m12] = 0
  day = Search.new(terrain, [m12, 0], List.filled(12, samples.to_west), m12)
  var game = Game.of_day(day)
  (keys, warning) = each(
    ("pw", "That sniff would be refused as a repeat."),
    ("lllphhhw", "She can't sniff at M12 before nightfall."),
  )
  frame = game.press("2d{"e".repeat(11)} {keys}")
  expect frame.text().lines()[21] == "Dug-up packs would add 17. {warning} No forecast."
  expect screen.side_lines(frame).has("← steady scent 17* turn 12")
}

test "the debrief marks no reading as spent" {
  shown = text_after(dig_then_sniff + "e".repeat(11))
  expect shown.contains("M12 ← scent 5 ") and not shown.contains("*")
}

test "the help explains the mark, and what her chance leaves out" {
  help = text_after("?").words().list().join(" ")
  expect help.contains(each("A * marks a spent reading", "leaves out dug-up packs"))
}
