import ./course { Course }
import ./grid { Square }
import ./play { Play }
import ./samples
import ./screen { Game, Screen }
import ./trainee

const b1_and_d1: List<Square> = [1, 3]

// The screen after these keys, on the small day from samples.tests.
fn on_small_day(keys: Str, packs: [Square] = b1_and_d1) -> Screen {
  var game = Game.of_day(samples.day_with(packs))
  game.press(keys)
}

test "a search starts with the team together, the wind and the forecast" {
  expect on_small_day("")
    .text()
    .contains(
      each(
        " 1 Dab •  • ",
        "Turn 1/2   Found 0/2",
        "Wind ← steady, to W",
        "Next → steady, to E",
        "192 squares in play",
      )
    )
}

test "arrows and hjkl walk the selected member" {
  shown = on_small_day(each("\x1b[C\x1b[C\x1b[B\x1b[D\x1b[A", "lljhk"))
  expect shown.text().contains(" 1 AB [D] • ") and shown.text().contains("[Dog] ●●●●●○○○○○ 5")
}

test "Tab and the digits choose a member" {
  expect on_small_day(each("\t", "2")).text().contains("[Ana]")
  expect on_small_day(each("\t\t", "3")).text().contains("[Ben]")
  expect on_small_day(each("\t\t\t", "31")).text().contains("[Dog]")
}

test "a shared badge shows who's selected" {
  (keys, badges) = each(("", "Dab"), ("2", "dAb"), ("3", "daB"), ("l2", "Ab  D "), ("l3", "aB  D "))
  expect on_small_day(keys).text().contains(" 1 {badges}")
}

test "Space sniffs or probes, and d digs" {
  expect on_small_day(" ").text().contains("The dog barks at A1: scent 9.")
  expect on_small_day("2l ").text().contains("Ana's probe strikes a pack at B1!")
  expect on_small_day("2l d").text().contains("Found 1/2")
}

test "the example in README.md runs as shown" {
  right = "\x1b[C"
  var game = Game(App { course: :exam, field: 7 })
  expect game.press("\r ").text_of(:news)
    == "The dog sniffs and looks back at you at I12: scent 0. That clears 19 squares."
  expect game.press("{right.repeat(4)} ").text_of(:news) == "The dog barks at M12: scent 6."
  expect game.press("2{right.repeat(5)} ").text_of(:news)
    == "Ana's probe strikes a pack at N12! That clears 2 squares."
  expect game.press("e2d").text_of(:news) == "Ana digs up a pack at N12!"
}

test "a refusal says why" {
  expect on_small_day("d").text().contains("a job for Ana or Ben")
  expect on_small_day("k").text().contains("the edge of the training field")
  expect on_small_day("3llld").text().contains("Ben needs 4 effort")
  expect on_small_day("  ").text().contains("nothing new")
}

test "e ends the turn, and the last one comes with a warning" {
  expect on_small_day("2e")
    .text()
    .contains(each("Turn 2/2", "Wind → steady", "Next nightfall", "last turn", "[Dog]"))
}

test "m goes round the layers" {
  expect on_small_day("m").text().contains(" 1 Dab 5  4  4  3  2  1 ")
  expect on_small_day("mmmm").text() == on_small_day("").text()
}

// The dog sniffs, Ana digs up B1, and in the second turn Ben digs up D1.
const winning_keys = " 2ld3llle3d"

test "the last pack opens the debrief at the first clue" {
  expect on_small_day(winning_keys)
    .text()
    .contains(
      each(
        "All 2 packs found, in 2 of 2 turns.",
        "Clue 1 of 3, the sharpest",
        "5 from B1 + 4",
        " 1 [D]■3  1 ■1 ",
      )
    )
  expect on_small_day(winning_keys).text().contains("12  -  -  - ")
}

test "the debrief steps through the clues, and stops at each end" {
  expect on_small_day(winning_keys + each("j", "l", "\x1b[B", "\x1b[C", "llllh", "hhl"))
    .text()
    .contains("Clue 2 of 3")
}

test "a lost day shows where the packs were, even with no clues" {
  expect on_small_day("eejl")
    .text()
    .contains(each("Still buried: B1, D1.", " 1  • ■•  • ■• ", "no clues"))
}

test "the menu starts the course that was chosen" {
  (keys, words) = each(
    ("", "Rescue exam     5 packs"),
    ("\r", "Found 0/3"),
    ("\x1b[B\r", "Rescue exam, field 7"),
    ("\x1b[B\r", "Found 0/5"),
  )
  var game = Game(App { course: :patrol, field: 7 })
  expect game.press(keys).text().contains(words)
}

test "n leads from the debrief to a fresh field, and does nothing during a search" {
  expect on_small_day("een").text().contains(each("Enter start", "field 2"))
  expect on_small_day("een\r").text().contains("Turn 1/12")
  expect on_small_day("n").text() == on_small_day("").text()
}

test "field 0 comes after the last one" {
  var game = Game.on_field(:puppy, 4_294_967_295)
  expect game.press("e".repeat(12) + "n")
    .text()
    .contains(each("Puppy class, field 0", "Enter start"))
  expect game.press("\r").text().contains(each("Puppy class, field 0", "Turn 1/12"))
  expect game.day() == Course.puppy.lay_out(0)
}

test "the help fits on the screen, and the search waits behind it" {
  expect on_small_day("?")
    .text()
    .contains(
      each(
        "Dig up every pack",
        "u takes back a member's last step",
        "someone used its trail.",
        "in ten do.",
        "p or Esc closes it.",
        "strike or find.",
        "? or Esc go back",
      )
    )
  expect on_small_day("?e l" + each("?", "\x1b")).text() == on_small_day("").text()
}

fn quits_after(keys: Str) -> Bool {
  var game = Game.of_day(samples.day_with(b1_and_d1))
  _ = game.press(keys)
  game.has_quit()
}

test "q asks first only if a search would be lost" {
  expect quits_after(each("qy", "eeq"))
  expect not quits_after(each("q", "qny"))
  expect on_small_day("qe n").text() == on_small_day("").text()
}

test "whatever is typed, everything fits on the screen" (field: u32, choices: List<u8>) {
  var game = Game.on_field(:patrol, field)
  for choice in choices {
    shown = game.press_any(choice)
    if game.has_quit() { return }
    expect not shown.text().contains("…")
  }
}

test "every page of a whole day's debrief fits on the screen" {
  set_time_limit(120s)
  var day = Course.exam.lay_out(u32(each(1..=3)))
  trainee.play_day(edit day)
  for index in 0..day.log.size {
    var game = Game(App { course: :exam, field: 1, play: Play { day, debrief_clue: index } })
    shown = game.press("")
    expect shown.text().contains("Clue {index + 1} of")
      and shown.text().contains("q quit")
      and not shown.text().contains("…")
  }
}

type KeyChoice = Int where 0 <= it < 12

test "the screen is the same wherever the packs are, as long as the clues are" (
  choices: List<KeyChoice>,
  ends_turn: Bool,
) {
  var keys: Text = if ends_turn { "e" } else { "" }
  for choice in choices.first_items(30) {
    keys.add(["h", "j", "k", "l", "l", " ", " ", "d", "m", "1", "2", "3"][choice])
  }

  // In one turn, the team can neither reach nor smell any of these.
  expect on_small_day(keys, [175, 190]).runs() == on_small_day(keys, [143, 188]).runs()
}

test "a terminal that's too small says so, and takes no orders" (columns: u8, rows: u8) {
  var game = Game.of_day(samples.day_with(b1_and_d1))
  before = copy game.state
  game.resize(columns, rows)
  shown = game.press("e")
  is_large_enough = columns >= 80 and rows >= 24
  expect shown.text().contains("Turn 2/2") == is_large_enough
  if not is_large_enough {
    expect game.state == before
    if columns >= 40 and rows >= 3 { expect shown.text().contains("80 by 24") }
  }
}

test "a plan waits while the terminal is too small, and is centered on a large one" {
  var game = Game.on_field(:exam, 7)
  before = game.press("p" + "\x1b[A".repeat(5) + "w")
  game.resize(79, 24)
  expect game.press("\re").text().contains("80 by 24")
  game.resize(80, 24)
  expect game.press("").runs() == before.runs()

  game.resize(100, 30)
  expect game.press("").runs() == before.placed_on((100, 30), column: 10, row: 3).runs()
}
