import extra/tui { Frame }
import ./grid { Square }
import ./screen { on_field_7 }

fn text_after(keys: Str) -> Text { on_field_7(keys).text() }

fn look_at(frame: Frame, name: Str) -> screen.Look {
  square =
    grid.all_squares.find_where(square => grid.name(square) == name) else panic("no such square")
  screen.looks(frame)[square]
}

test "a plan prices a route for each member, and closes without a trace" {
  keys = "p" + each("k", "\x1b[A").repeat(5)
  expect text_after(keys).contains("I7 is at height")
  expect text_after(keys).contains("The route costs 5. Dog arrives in turn 1 with 5 effort left.")

  for_ana = text_after(keys + each("2", "\t"))
  expect for_ana.contains("I7 is at height")
    and for_ana.contains("Ana arrives in turn 1 with 1 effort left.")
  expect on_field_7(keys + "2" + each("\x1b", "p")).runs() == on_field_7("2").runs()
}

test "the quickest route is marked beside the helper's signs" {
  frame = on_field_7("2phhhkkkkkkkk")
  expect frame.text().contains("The route costs 17. Ana arrives in turn 3 with 1 effort left.")
  expect ["E6", "E5", "E4", "F4"].map(
    name => look_at(frame, name).text.char_list()[..2].map(char => "{char}").join("")
  ) == ["↑•", "↑•", "→•", "(•"]
}

test "a route uses the handlers' trail" {
  expect text_after("phhhh").contains(each("E12 is at", "The route costs 5."))
  expect text_after("2hhh1phhhh").contains("The route costs 4.")
}

test "a plan says if night falls first" {
  expect text_after("e".repeat(10) + "2phhhhhhh").contains("Ana arrives in turn 12 with 1")
  expect text_after("e".repeat(11) + "2phhhhhhh")
    .contains("The route costs 11, but night falls first.")
  expect text_after("e".repeat(11) + "2phhhhh").contains("Ana arrives in turn 12 with 0")
}

test "the cursor stops at the edges" {
  (keys, corner) = each(("hk", "A1"), ("lk", "P1"), ("hj", "A12"), ("lj", "P12"))
  expect text_after("p" + keys.repeat(13)).contains("\n{corner} is ")
}

test "a plan takes no orders, and waits behind the help and the question about quitting" {
  who = each("1", "2")
  expect on_field_7("{who}pk" + each(" ", "d", "e", "?\x1b", "?k\rp?", "q\x1b", "qkpn", "mmmm"))
      .runs()
    == on_field_7("{who}pk").runs()
}

test "m, ? and q still work in a plan" {
  (keys, words) = each(("pmmm", "The height of each"), ("p?", "Dig up every"), ("pq", "Call off"))
  expect text_after(keys).contains(words)
}

const ana_to_b12 = "2phhhhhhh"

test "Enter walks as far as this turn allows, and p picks up the rest" {
  planned = on_field_7(ana_to_b12)
  expect planned.text().contains("The route costs 11. Ana arrives in turn 2 with 1 effort left.")
  expect ["C", "D", "E", "F", "G", "H"].all(
    letter => look_at(planned, "{letter}12").text.starts_with("←•")
  )

  stopped = on_field_7("{ana_to_b12}\r")
  for words in [
    "Ana is on D12",
    "[Ana] ○○○○○○ 0",
    "Turn 1/12",
    "p plan",
    "Ana stops at D12, too tired to go on to B12.",
  ] {
    expect stopped.text().contains(words)
  }

  expect not look_at(planned, "F12").text.ends_with(" ")
    and look_at(stopped, "F12").text.ends_with(" ")

  resumed = text_after("{ana_to_b12}\re2p")
  expect resumed.contains("\nB12 is ") and resumed.contains("The route costs 5.")
  expect text_after("{ana_to_b12}\re2p\r").contains("[Ana] ●○○○○○ 1")
  expect on_field_7("{ana_to_b12}\re2p\r").runs() == on_field_7("2hhhhhe2hh").runs()
}

test "Enter still walks when night falls first" {
  expect text_after("e".repeat(11) + "{ana_to_b12}\r").contains(each("Ana is on D12", "Turn 12/12"))
}

test "a goal is kept until it's reached or replaced" {
  (keys, cursor) = each(
    ("p\r", "B12"),
    ("pkk\x1b", "B12"),
    ("e2k e2", "B12"),
    ("3pk\r2", "B12"),
    ("3", "I12"),
    ("e2hhe2k", "B11"),
    ("e2p\re2k", "B11"),
    ("pkk\r", "B10"),
    ("pll\re2k", "D11"),
    ("e2pllk\re2k", "D10"),
  )
  expect text_after("{ana_to_b12}\r{keys}p").contains("\n{cursor} is ")
}

test "choosing a member in a plan doesn't move the cursor to their goal" {
  expect text_after("{ana_to_b12}\r1pk2").contains("\nI11 is ")
}
