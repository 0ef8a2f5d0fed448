// The news tells the truth about goals. Random plans are mixed with other orders, and each promise
// on the screen is put to the test.
import random
import ./grid { Square }
import ./screen { Game }
import ./team { Role }

fn cursor_after(take game: Game, keys: Str) -> Square {
  looks = game.press(keys).looks()
  Square(looks.find_where(look => look.is_reversed) else panic("there's no cursor"))
}

test "whenever the news says that p will pick up a goal, it does" {
  set_time_limit(120s)
  var rng = random.new(1), promise_count = 0
  for field in 1..=4 {
    var game = Game.on_field(:patrol, u32(field))
    while game.day().outcome() is none {
      news = game.press("").text_of(:news)
      if news.contains("p plans the rest") {
        role = Role.all.first_where(role => news.starts_with(role.title)) else panic("for whom?")
        expect news.contains("go on to {grid.name(cursor_after(game, "e{Int(role) + 1}p"))}.")
        promise_count += 1
      }

      _ = game.press(next_order(game, edit rng))
    }
  }

  expect promise_count >= 50
}

fn next_order(game: Game, edit rng: random.Rng) -> Text {
  others = ["h", "j", "k", "l", "u", "u", " ", "e", "m", "\t", "pp", "p\r"]
  if rng.chance(0.5) { return others[rng.below(others.size)] }

  // A plan for a square that someone stands on, or for any other.
  occupied = game.day().team.member(Role.all[rng.below(3)]).square
  goal = if rng.chance(0.5) { occupied } else { Square(rng.below(192)) }
  "p{screen.keys_between(cursor_after(game, "p"), goal)}\r"
}
