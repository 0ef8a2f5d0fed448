// Examples of what a plan shows. goals.tests has those of Enter, and plan_days.tests whole days.
import ./grid { Square }
import ./samples
import ./screen { Game, Screen, on_field_7 }
import ./search { Search }
import ./wind { Bearing, Force, Wind }

test "a plan prices a route for each member, and closes without a trace" {
  keys = "p" + each("k", "\x1b[A").repeat(5)
  expect on_field_7(keys).text().contains("I7 is at height")
  expect on_field_7(keys)
    .text()
    .contains("The route costs 5. Dog arrives in turn 1 with 5 effort left.")

  for_ana = on_field_7(keys + each("2", "\t")).text()
  expect for_ana.contains("I7 is at height")
    and for_ana.contains("Ana arrives in turn 1 with 1 effort left.")
  expect on_field_7(keys + "2" + each("\x1b", "p")).runs() == on_field_7("2").runs()
}

test "the quickest route is marked beside the helper's signs" {
  shown = on_field_7("2phhhkkkkkkkk")
  expect shown.text().contains("The route costs 17. Ana arrives in turn 3 with 1 effort left.")
  expect ["E6", "E5", "E4", "F4"].map(
    name => shown.look_at(name).text.char_list()[..2].map(char => "{char}").join("")
  ) == ["↑•", "↑•", "→•", "(•"]
}

test "the cursor is the same dark block on a badge as on the snow" {
  (keys, text) = each(("p", "Dab"), ("lp", "[D]"), ("pl", "(•)"))
  expect on_field_7(keys)
    .runs_of(:field)[grid.rows - 1]
    .any(run => run.text == text and run.style.reverse and run.style.color == :numbered(16))
}

test "a route uses the handlers' trail" {
  expect on_field_7("phhhh").text().contains(each("E12 is at", "The route costs 5."))
  expect on_field_7("2hhh1phhhh").text().contains("The route costs 4.")
}

test "a plan says if night falls first" {
  expect on_field_7("e".repeat(10) + "2phhhhhhh").text().contains("Ana arrives in turn 12 with 1")
  expect on_field_7("e".repeat(11) + "2phhhhhhh")
    .text()
    .contains("The route costs 11, but night falls first.")
  expect on_field_7("e".repeat(11) + "2phhhhh").text().contains("Ana arrives in turn 12 with 0")
}

test "the cursor stops at the edges" {
  (keys, corner) = each(("hk", "A1"), ("lk", "P1"), ("hj", "A12"), ("lj", "P12"))
  expect on_field_7("p" + keys.repeat(13)).text().contains("\n{corner} is ")
}

test "a plan takes no orders, and waits behind the help and the question about quitting" {
  who = each("1", "2")
  expect on_field_7("{who}pk" + each(" ", "d", "e", "?\x1b", "?k\rp?", "q\x1b", "qkpn", "mmmm"))
      .runs()
    == on_field_7("{who}pk").runs()
}

test "m, ? and q still work in a plan" {
  (keys, words) = each(("pmmm", "The height of each"), ("p?", "Dig up every"), ("pq", "Call off"))
  expect on_field_7(keys).text().contains(words)
}

// The dog sniffs at J12, and then Ana and Ben each probe twice.
const sniff_and_probes = "l 2k k 3h h 1"

test "a plan lists its square's clues, even those that newer ones have pushed off the list" {
  expect not on_field_7(sniff_and_probes).text().contains("scent 0")
  (keys, rows) = each(
    ("p", ["1 clue at J12", "↓ steady scent 0   turn 1"]),
    ("phk", ["1 clue at I11", "x no strike        turn 1"]),
    ("ph", ["0 clues at I12", ""]),
  )
  expect on_field_7(sniff_and_probes + keys).side_lines(:clue_list).first_items(2).join("|")
    == rows.join("|")
}

test "every clue is listed, up to the most that a square can have" {
  winds = List.filled_by(12, turn => Wind {
    toward: Bearing.all[turn % 8],
    force: Force.all[turn / 8 + 1],
  })

  day = Search.new(samples.level, [0, 1], winds, 0)
  var game = Game.of_day(day)
  _ = game.press("2 d1")
  for turn in 1..=12 {
    shown = game.press(" p").text()
    expect shown.count("steady scent") + shown.count("strong scent") == turn
    expect shown.contains("! strike           turn 1")
      and shown.contains("★ dug up           turn 1")
    expect shown.contains("q quit") and not shown.contains("…")
    _ = game.press("pe")
  }
}

test "the dog's plan says what she'd smell from the cursor" {
  expect on_field_7("pkkkkk")
    .text()
    .contains("Wind ↓ steady, to S: she'd smell 12 squares in play, 27% chance of scent.")
  expect not on_field_7("pkkkkk2").text().contains("smell")
}

test "her plan's yellow squares and nose map are what she finds when she gets there" {
  (planned, walked) = (on_field_7("mpkkkkk").looks(), on_field_7("mkkkkk").looks())
  for square in grid.all_squares {
    expect planned[square].is_underlined == walked[square].is_underlined

    // Badges cover the two ends of her walk.
    if grid.name(square) is not "I7" | "I12" {
      expect planned[square].text.char_list()[1] == walked[square].text.char_list()[1]
    }
  }
}

test "her plan warns of a repeat" {
  expect on_field_7("{sniff_and_probes}p")
    .text()
    .contains(each("smell 0 squares in play, 0% chance", "refused as a repeat"))
  expect not on_field_7(sniff_and_probes + each("pk", "p2", "ep")).text().contains("repeat")
}

test "her chance leaves out a pack that's dug up, but not one that's only struck" {
  expect on_field_7("2llllle2d1pllll")
    .text()
    .contains(each("M12 is", "The route costs 4.", "smell 8 squares in play, 15% chance"))
  expect on_field_7("2llllle2 1pllll").text().contains("smell 9 squares in play, 100% chance")
}

test "w switches her preview to the forecast and back" {
  expect on_field_7(each("pkkkkkw", "pwkkkkk", "pw2kkkkk1"))
    .text()
    .contains("Forecast ← strong, to W: she'd smell 14 squares in play, 31% chance of scent.")
  expect on_field_7(each("pww", "pwpp", "p2w1", "wp")).runs() == on_field_7("p").runs()
  expect not on_field_7("{sniff_and_probes}pw").text().contains("repeat")
}

test "a sniff is a repeat if an earlier turn's wind is forecast to come back" {
  winds = [samples.to_west, samples.to_east, samples.to_west]
  day = Search.new(samples.level, [1, 3], winds, 0)
  var game = Game.of_day(day)
  expect not game.press(" ep").text().contains("repeat")
  expect game.press("w").text().contains(each("refused as a repeat", "100% chance"))
}

test "in the last turn, w only says that there's no forecast" {
  keys = "e".repeat(11) + " p" + each("", "kk")
  (before, after) = (on_field_7(keys), on_field_7("{keys}w"))
  expect after.text_of(:remarks)
    == "{before.text_of(:remarks)} There's no forecast in the last turn.".trim()
  expect after.runs_without(:remarks) == before.runs_without(:remarks)
}

test "anyone's plan says that there's no forecast, until it closes" {
  asked = "e".repeat(11) + "2pw"
  expect on_field_7(asked + each("", "\x1b[A", "\x1b[A1")).text_of(:remarks)
    == "There's no forecast in the last turn."
  expect on_field_7("{asked}\x1b[A1pp").text_of(:remarks) == ""
}

test "only the dog's plan moves the nose map to the cursor, and offers w" {
  (keys, points, key_ending, offer) = each(
    ("", "(2)", "where the dog is now", ""),
    ("1", "(6)", "at the cursor", "   w forecast"),
    ("1w", "(6)", "at the cursor", "   w this turn's wind"),
  )
  shown = on_field_7("m2p" + "\x1b[A".repeat(5) + keys)
  expect shown.look_at("I7").text == points
  expect shown.text_of(:map_key).ends_with(key_ending)
  expect shown.lines_of(:key_lines) == [
    "Arrows move the cursor   Enter walk the route{offer}",
    "Tab or 1-3 who   p or Esc close   m map   ? help   q quit",
  ]
}

test "a hollow is named under the cursor and underfoot, and a walk that arrives has no news" {
  to_n6 = "plllllkkkkkk"
  expect on_field_7(to_n6).text_of(:under_cursor).starts_with("N6 is a hollow, at height 0.")
  expect on_field_7("{to_n6}\r").text_of(:underfoot).starts_with("Dog is on N7,")

  arrived = on_field_7("{to_n6}\rep\r")
  expect arrived.text_of(:underfoot).starts_with("Dog is on N6, in a hollow.")
  expect arrived.text_of(:news) == ""
}

test "a sniff that has to wait for a later wind isn't called a repeat" {
  back_to_i12 = " lllllllphhhhhhh"
  expect on_field_7(back_to_i12).text().contains("Dog arrives in turn 2 with 3 effort left.")
  expect on_field_7(back_to_i12)
    .text()
    .contains("Wind ↓ steady, to S: she'd smell 0 squares in play, 0%")
  expect on_field_7(back_to_i12).text_of(:remarks) == "She can't sniff at I12 until turn 2."

  expect on_field_7("{back_to_i12}w").text().contains("smell 7 squares in play, 18% chance")
  expect on_field_7("{back_to_i12}w").text_of(:remarks) == ""

  expect on_field_7("{back_to_i12}wh").text().contains("Dog arrives in turn 2 with 2 effort left.")
  expect on_field_7("{back_to_i12}wh").text_of(:remarks) == "She can't sniff at H12 until turn 3."
}

test "it's only a repeat if she arrives with the effort to sniff" {
  expect on_field_7(" llphh").text().contains("Dog arrives in turn 1 with 3 effort left.")
  expect on_field_7(" llphh").text_of(:remarks) == "That sniff would be refused as a repeat."

  one_farther = " llphhplphhh"
  expect on_field_7(one_farther).text().contains("Dog arrives in turn 1 with 1 effort left.")
  expect on_field_7(one_farther).text_of(:remarks) == "She can't sniff at I12 until turn 2."
  expect on_field_7("{one_farther}2").text_of(:remarks) == ""
}

test "her plan says if night falls before she can sniff" {
  on_p12 = "e".repeat(11) + "lllllllp"
  expect on_field_7(on_p12).text().contains("Dog arrives in turn 12 with 3 effort left.")
  expect on_field_7(on_p12).text_of(:remarks) == ""
  expect on_field_7("{on_p12}k").text_of(:remarks) == "She can't sniff at P11 before nightfall."
  expect on_field_7("{on_p12}kw").text_of(:remarks)
    == "She can't sniff at P11 before nightfall. There's no forecast in the last turn."
}
