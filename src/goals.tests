// How far Enter walks a plan, and what becomes of the goal.
import random
import ./screen { Game, on_field_7 }

// Enter only gets her as far as D12 in the first turn.
const ana_to_b12 = "2phhhhhhh"

test "Enter walks as far as this turn allows, and p picks up the rest" {
  planned = on_field_7(ana_to_b12)
  expect planned.text().contains("The route costs 11. Ana arrives in turn 2 with 1 effort left.")
  expect ["C", "D", "E", "F", "G", "H"].all(
    letter => planned.look_at("{letter}12").text.starts_with("←•")
  )

  stopped = on_field_7("{ana_to_b12}\r")
  for words in [
    "Ana is on D12",
    "[Ana] ○○○○○○ 0",
    "Turn 1/12",
    "p plan",
    "Ana stops at D12, too tired to go on to B12.",
  ] {
    expect stopped.text().contains(words)
  }

  expect not planned.look_at("F12").text.ends_with(" ")
    and stopped.look_at("F12").text.ends_with(" ")

  resumed = on_field_7("{ana_to_b12}\re2p").text()
  expect resumed.contains("\nB12 is ") and resumed.contains("The route costs 5.")
  expect on_field_7("{ana_to_b12}\re2p\r").text().contains("[Ana] ●○○○○○ 1")
  expect on_field_7("{ana_to_b12}\re2p\r").runs() == on_field_7("2hhhhhe2hh").runs()
}

test "Enter still walks when night falls first" {
  expect on_field_7("e".repeat(11) + "{ana_to_b12}\r")
    .text()
    .contains(each("Ana is on D12", "Turn 12/12"))
}

test "in the last turn the goal is kept, but the news promises no next turn" {
  stopped = "e".repeat(11) + "{ana_to_b12}\r"
  expect on_field_7(stopped).text_of(:news) == "Ana stops at D12, too tired to go on to B12."

  reopened = on_field_7("{stopped}p")
  expect reopened.text_of(:under_cursor).starts_with("B12 is ")
  expect reopened.text_of(:journey) == "The route costs 5, but night falls first."
}

test "a goal is kept until it's reached or replaced" {
  (keys, cursor) = each(
    ("p\r", "B12"),
    ("pkk\x1b,", "B12"),
    ("e2k e2", "B12"),
    ("3pk\r2", "B12"),
    ("3", "I12"),
    ("e2hhe2k", "B11"),
    ("e2p\re2k", "B11"),
    ("pkk\r", "B10"),
    ("pll\re2k", "D11"),
    ("e2pllk\re2k", "D10"),
  )
  expect on_field_7("{ana_to_b12}\r{keys}p").text().contains("\n{cursor} is ")
}

test "choosing a member in a plan doesn't move the cursor to their goal" {
  expect on_field_7("{ana_to_b12}\r1pk2").text().contains("\nI11 is ")
}

test "Enter on a member's own square says that they stay, and names the goal that it drops" {
  dropped = "{ana_to_b12}\rpll\r"
  expect on_field_7(dropped).text_of(:news) == "Ana stays on D12, and is no longer heading for B12."
  expect on_field_7("{dropped}e2p").text().contains("\nD12 is ")
  expect on_field_7("{dropped}e2p\r").text_of(:news) == "Ana stays on D12."
}

test "a goal is kept when u takes back a step toward it" {
  expect on_field_7("{ana_to_b12}\rup").text().contains(each("\nB12 is ", "The route costs 6."))
}

test "u neither reaches a goal nor brings one back" {
  expect on_field_7("2hhhhpllll\ruuuuukp").text().contains(each("\nI12 is ", "The route costs 1."))
  expect on_field_7("2phhhhhhh\re2hhup").text().contains("\nC12 is ")
}

test "Enter also drops a goal that u has put the member back on" {
  expect on_field_7("2hhhhpllll\ruuuuup\r").text_of(:news)
    == "Ana stays on I12, and is no longer heading for I12."
}

// Random plans are mixed with other orders, and each promise on the screen is put to the test.
test "whenever the news says that p will pick up a goal, it does" {
  set_time_limit(120s)
  var rng = random.new(1), promise_count = 0
  for field in 1..=4 {
    var game = Game.on_field(:patrol, u32(field))
    while game.day().outcome() is none {
      news = game.press("").text_of(:news)
      if news.contains("p plans the rest") {
        role = Role.all.first_where(role => news.starts_with(role.title)) else panic("for whom?")
        expect news.contains("go on to {grid.name(cursor_after(game, "e{Int(role) + 1}p"))}.")
        promise_count += 1
      }

      _ = game.press(next_order(game, edit rng))
    }
  }

  expect promise_count >= 50
}

fn next_order(game: Game, edit rng: random.Rng) -> Text {
  others = ["h", "j", "k", "l", "u", "u", " ", "e", "m", "\t", "pp", "p\r"]
  if rng.chance(0.5) { return others[rng.below(others.size)] }

  // A plan for a square that someone stands on, or for any other.
  occupied = game.day().team.member(Role.all[rng.below(3)]).square
  goal = if rng.chance(0.5) { occupied } else { Square(rng.below(192)) }
  "p{screen.keys_between(cursor_after(game, "p"), goal)}\r"
}

fn cursor_after(take game: Game, keys: Str) -> Square {
  looks = game.press(keys).looks()
  Square(looks.find_where(look => look.is_reversed) else panic("there's no cursor"))
}
