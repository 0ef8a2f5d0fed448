import extra/tui { Frame }
import ./grid { Square }
import ./samples
import ./screen { Game, on_field_7 }
import ./search { Search }
import ./wind { Bearing, Force, Wind }

fn text_after(keys: Str) -> Text { on_field_7(keys).text() }

fn look_at(frame: Frame, name: Str) -> screen.Look {
  square =
    grid.all_squares.find_where(square => grid.name(square) == name) else panic("no such square")
  screen.looks(frame)[square]
}

test "a plan prices a route for each member, and closes without a trace" {
  keys = "p" + each("k", "\x1b[A").repeat(5)
  expect text_after(keys).contains("I7 is at height")
  expect text_after(keys).contains("The route costs 5. Dog arrives in turn 1 with 5 effort left.")

  for_ana = text_after(keys + each("2", "\t"))
  expect for_ana.contains("I7 is at height")
    and for_ana.contains("Ana arrives in turn 1 with 1 effort left.")
  expect on_field_7(keys + "2" + each("\x1b", "p")).runs() == on_field_7("2").runs()
}

test "the quickest route is marked beside the helper's signs" {
  frame = on_field_7("2phhhkkkkkkkk")
  expect frame.text().contains("The route costs 17. Ana arrives in turn 3 with 1 effort left.")
  expect ["E6", "E5", "E4", "F4"].map(
    name => look_at(frame, name).text.char_list()[..2].map(char => "{char}").join("")
  ) == ["↑•", "↑•", "→•", "(•"]
}

test "the cursor is the same dark block on a badge as on the snow" {
  (keys, text) = each(("p", "Dab"), ("lp", "[D]"), ("pl", "(•)"))
  expect on_field_7(keys)
    .runs()[14]
    .any(run => run.text == text and run.style.reverse and run.style.color == :numbered(16))
}

test "a route uses the handlers' trail" {
  expect text_after("phhhh").contains(each("E12 is at", "The route costs 5."))
  expect text_after("2hhh1phhhh").contains("The route costs 4.")
}

test "a plan says if night falls first" {
  expect text_after("e".repeat(10) + "2phhhhhhh").contains("Ana arrives in turn 12 with 1")
  expect text_after("e".repeat(11) + "2phhhhhhh")
    .contains("The route costs 11, but night falls first.")
  expect text_after("e".repeat(11) + "2phhhhh").contains("Ana arrives in turn 12 with 0")
}

test "the cursor stops at the edges" {
  (keys, corner) = each(("hk", "A1"), ("lk", "P1"), ("hj", "A12"), ("lj", "P12"))
  expect text_after("p" + keys.repeat(13)).contains("\n{corner} is ")
}

test "a plan takes no orders, and waits behind the help and the question about quitting" {
  who = each("1", "2")
  expect on_field_7("{who}pk" + each(" ", "d", "e", "?\x1b", "?k\rp?", "q\x1b", "qkpn", "mmmm"))
      .runs()
    == on_field_7("{who}pk").runs()
}

test "m, ? and q still work in a plan" {
  (keys, words) = each(("pmmm", "The height of each"), ("p?", "Dig up every"), ("pq", "Call off"))
  expect text_after(keys).contains(words)
}

const ana_to_b12 = "2phhhhhhh"

test "Enter walks as far as this turn allows, and p picks up the rest" {
  planned = on_field_7(ana_to_b12)
  expect planned.text().contains("The route costs 11. Ana arrives in turn 2 with 1 effort left.")
  expect ["C", "D", "E", "F", "G", "H"].all(
    letter => look_at(planned, "{letter}12").text.starts_with("←•")
  )

  stopped = on_field_7("{ana_to_b12}\r")
  for words in [
    "Ana is on D12",
    "[Ana] ○○○○○○ 0",
    "Turn 1/12",
    "p plan",
    "Ana stops at D12, too tired to go on to B12.",
  ] {
    expect stopped.text().contains(words)
  }

  expect not look_at(planned, "F12").text.ends_with(" ")
    and look_at(stopped, "F12").text.ends_with(" ")

  resumed = text_after("{ana_to_b12}\re2p")
  expect resumed.contains("\nB12 is ") and resumed.contains("The route costs 5.")
  expect text_after("{ana_to_b12}\re2p\r").contains("[Ana] ●○○○○○ 1")
  expect on_field_7("{ana_to_b12}\re2p\r").runs() == on_field_7("2hhhhhe2hh").runs()
}

test "Enter still walks when night falls first" {
  expect text_after("e".repeat(11) + "{ana_to_b12}\r").contains(each("Ana is on D12", "Turn 12/12"))
}

test "a goal is kept until it's reached or replaced" {
  (keys, cursor) = each(
    ("p\r", "B12"),
    ("pkk\x1b,", "B12"),
    ("e2k e2", "B12"),
    ("3pk\r2", "B12"),
    ("3", "I12"),
    ("e2hhe2k", "B11"),
    ("e2p\re2k", "B11"),
    ("pkk\r", "B10"),
    ("pll\re2k", "D11"),
    ("e2pllk\re2k", "D10"),
  )
  expect text_after("{ana_to_b12}\r{keys}p").contains("\n{cursor} is ")
}

test "choosing a member in a plan doesn't move the cursor to their goal" {
  expect text_after("{ana_to_b12}\r1pk2").contains("\nI11 is ")
}

// The dog sniffs at J12, and then Ana and Ben each probe twice.
const sniff_and_probes = "l 2k k 3h h 1"

test "a plan lists its square's clues, even those that newer ones have pushed off the list" {
  expect not text_after(sniff_and_probes).contains("scent 0")
  (keys, rows) = each(
    ("p", ["1 clue at J12", "↓ steady scent 0   turn 1"]),
    ("phk", ["1 clue at I11", "x no strike        turn 1"]),
    ("ph", ["0 clues at I12", ""]),
  )
  expect screen.side_lines(on_field_7(sniff_and_probes + keys))[8..10].join("|") == rows.join("|")
}

test "every clue is listed, up to the most that a square can have" {
  winds = List.filled_by(12, turn => Wind {
    toward: Bearing.all[turn % 8],
    force: Force.all[turn / 8 + 1],
  })

  day = Search.new(samples.level, [0, 1], winds, 0)
  var game = Game.of_day(day)
  _ = game.press("2 d1")
  for turn in 1..=12 {
    shown = game.press(" p").text()
    expect shown.count("steady scent") + shown.count("strong scent") == turn
    expect shown.contains("! strike           turn 1")
      and shown.contains("★ dug up           turn 1")
    expect shown.contains("q quit") and not shown.contains("…")
    _ = game.press("pe")
  }
}

test "the dog's plan says what she'd smell from the cursor" {
  expect text_after("pkkkkk")
    .contains("Wind ↓ steady, to S: she'd smell 12 squares in play, 27% chance of scent.")
  expect not text_after("pkkkkk2").contains("smell")
}

test "her plan's yellow squares and nose map are what she finds when she gets there" {
  (planned, walked) = (screen.looks(on_field_7("mpkkkkk")), screen.looks(on_field_7("mkkkkk")))
  for square in grid.all_squares {
    expect planned[square].is_underlined == walked[square].is_underlined

    // Badges cover the two ends of her walk.
    if grid.name(square) is not "I7" | "I12" {
      expect planned[square].text.char_list()[1] == walked[square].text.char_list()[1]
    }
  }
}

test "her plan warns of a repeat" {
  expect text_after("{sniff_and_probes}p")
    .contains(each("smell 0 squares in play, 0% chance", "refused as a repeat"))
  expect not text_after(sniff_and_probes + each("pk", "p2", "ep")).contains("repeat")
}

test "her chance leaves out a pack that's dug up, but not one that's only struck" {
  expect text_after("2llllle2d1pllll")
    .contains(each("M12 is", "The route costs 4.", "smell 8 squares in play, 15% chance"))
  expect text_after("2llllle2 1pllll").contains("smell 9 squares in play, 100% chance")
}

test "w switches her preview to the forecast and back" {
  expect text_after(each("pkkkkkw", "pwkkkkk", "pw2kkkkk1"))
    .contains("Forecast ← strong, to W: she'd smell 14 squares in play, 31% chance of scent.")
  expect on_field_7(each("pww", "pwpp", "p2w1", "wp")).runs() == on_field_7("p").runs()
  expect not text_after("{sniff_and_probes}pw").contains("repeat")
}

test "a sniff is a repeat if an earlier turn's wind is forecast to come back" {
  winds = [samples.to_west, samples.to_east, samples.to_west]
  day = Search.new(samples.level, [1, 3], winds, 0)
  var game = Game.of_day(day)
  expect not game.press(" ep").text().contains("repeat")
  expect game.press("w").text().contains(each("refused as a repeat", "100% chance"))
}

test "in the last turn, w only says that there's no forecast" {
  keys = "e".repeat(11) + " p" + each("", "kk")
  (before, after) = (on_field_7(keys), on_field_7("{keys}w"))
  expect after.text().lines()[21]
    == "{before.text().lines()[21]} There's no forecast in the last turn.".trim()
  for row in 0..24 { expect row == 21 or after.runs()[row] == before.runs()[row] }
}

// The line below the dog's chance of scent.
fn remarks_after(keys: Str) -> Text { text_after(keys).lines()[21] }

test "a sniff that has to wait for a later wind isn't called a repeat" {
  back_to_i12 = " lllllllphhhhhhh"
  expect text_after(back_to_i12).contains("Dog arrives in turn 2 with 3 effort left.")
  expect text_after(back_to_i12).contains("Wind ↓ steady, to S: she'd smell 0 squares in play, 0%")
  expect remarks_after(back_to_i12) == "She can't sniff at I12 until turn 2."

  expect text_after("{back_to_i12}w").contains("smell 7 squares in play, 18% chance")
  expect remarks_after("{back_to_i12}w") == ""

  expect text_after("{back_to_i12}wh").contains("Dog arrives in turn 2 with 2 effort left.")
  expect remarks_after("{back_to_i12}wh") == "She can't sniff at H12 until turn 3."
}

test "it's only a repeat if she arrives with the effort to sniff" {
  expect text_after(" llphh").contains("Dog arrives in turn 1 with 3 effort left.")
  expect remarks_after(" llphh") == "That sniff would be refused as a repeat."

  one_farther = " llphhplphhh"
  expect text_after(one_farther).contains("Dog arrives in turn 1 with 1 effort left.")
  expect remarks_after(one_farther) == "She can't sniff at I12 until turn 2."
  expect remarks_after("{one_farther}2") == ""
}

test "her plan says if night falls before she can sniff" {
  on_p12 = "e".repeat(11) + "lllllllp"
  expect text_after(on_p12).contains("Dog arrives in turn 12 with 3 effort left.")
  expect remarks_after(on_p12) == ""
  expect remarks_after("{on_p12}k") == "She can't sniff at P11 before nightfall."
  expect remarks_after("{on_p12}kw")
    == "She can't sniff at P11 before nightfall. There's no forecast in the last turn."
}

test "Enter on a member's own square says that they stay, and names the goal that it drops" {
  dropped = "{ana_to_b12}\rpll\r"
  expect text_after(dropped).lines()[20] == "Ana stays on D12, and is no longer heading for B12."
  expect text_after("{dropped}e2p").contains("\nD12 is ")
  expect text_after("{dropped}e2p\r").lines()[20] == "Ana stays on D12."
}

test "Enter also drops a goal that u has put the member back on" {
  expect text_after("2hhhhpllll\ruuuuup\r").lines()[20]
    == "Ana stays on I12, and is no longer heading for I12."
}
