import extra/tui { Frame }
import ./grid { Square }
import ./screen { on_field_7 }

fn text_after(keys: Str) -> Text { on_field_7(keys).text() }

fn look_at(frame: Frame, name: Str) -> screen.Look {
  square =
    grid.all_squares.find_where(square => grid.name(square) == name) else panic("no such square")
  screen.looks(frame)[square]
}

test "a plan prices a route for each member, and closes without a trace" {
  keys = "p" + each("k", "\x1b[A").repeat(5)
  expect text_after(keys).contains("I7 is at height")
  expect text_after(keys).contains("The route costs 5. Dog arrives in turn 1 with 5 effort left.")

  for_ana = text_after(keys + each("2", "\t"))
  expect for_ana.contains("I7 is at height")
    and for_ana.contains("Ana arrives in turn 1 with 1 effort left.")
  expect on_field_7(keys + "2" + each("\x1b", "p")).runs() == on_field_7("2").runs()
}

test "the quickest route is marked beside the helper's signs" {
  frame = on_field_7("2phhhkkkkkkkk")
  expect frame.text().contains("The route costs 17. Ana arrives in turn 3 with 1 effort left.")
  expect ["E6", "E5", "E4", "F4"].map(
    name => look_at(frame, name).text.char_list()[..2].map(char => "{char}").join("")
  ) == ["↑•", "↑•", "→•", "(•"]
}

test "a route uses the handlers' trail" {
  expect text_after("phhhh").contains(each("E12 is at", "The route costs 5."))
  expect text_after("2hhh1phhhh").contains("The route costs 4.")
}

test "a plan says if night falls first" {
  expect text_after("e".repeat(10) + "2phhhhhhh").contains("Ana arrives in turn 12 with 1")
  expect text_after("e".repeat(11) + "2phhhhhhh")
    .contains("The route costs 11, but night falls first.")
  expect text_after("e".repeat(11) + "2phhhhh").contains("Ana arrives in turn 12 with 0")
}

test "the cursor stops at the edges" {
  (keys, corner) = each(("hk", "A1"), ("lk", "P1"), ("hj", "A12"), ("lj", "P12"))
  expect text_after("p" + keys.repeat(13)).contains("\n{corner} is ")
}

test "a plan takes no orders, and waits behind the help and the question about quitting" {
  who = each("1", "2")
  expect on_field_7("{who}pk" + each(" ", "d", "e", "?\x1b", "?k\rp?", "q\x1b", "qkpn", "mmmm"))
      .runs()
    == on_field_7("{who}pk").runs()
}

test "m, ? and q still work in a plan" {
  (keys, words) = each(("pmmm", "The height of each"), ("p?", "Dig up every"), ("pq", "Call off"))
  expect text_after(keys).contains(words)
}
