// Plays whole days by the keys, and after each key compares the screen with the referee's account.
import random
import ./course { Course }
import ./grid { Square }
import ./referee { Referee }
import ./screen { Game, Look, Screen }

test "after every key of a day, the screen shows what the rules say" {
  set_time_limit(120s)
  (course, field) = (each(Course.all), each(referee.sample_fields))
  var model = Referee(course, field), game = Game.on_field(course, field)
  expect_screen(game.press(""), model)
  for key in model.keys_for_day(field) {
    before = copy model
    model.press(key)
    shown = game.press("{key}")
    expect shown.text().contains("step through the clues") == model.is_over()
    if model.is_over() { break }
    expect_screen(shown, model)
    if model.notes.size > before.notes.size { expect_news(shown, before, model) }
    if key == 'u' { expect_news_of_u(shown, before, model) }
  }
}

// In a whole day the team spreads out, and they seldom cross each other's fresh trails.
test "as the team crowds through a drift, u leaves what the turn would be without that step" {
  set_time_limit(120s)
  var start = Referee(:exam, 7), gathered = Game.on_field(:exam, 7)
  to_g12 = "hh2hh3hhe"
  _ = gathered.press(to_g12)
  for key in to_g12.chars { start.press(key) }

  keys = "hhhjkkkluuuuu112233 ".char_list()
  var rng = random.new(7), news = Set<Text>()
  for _ in 0..40 {
    var model = copy start, game = copy gathered
    for _ in 0..40 {
      (key, before) = (keys[rng.below(keys.size)], copy model)
      model.press(key)
      shown = game.press("{key}")
      expect_screen(shown, model)
      if key == 'u' { expect_news_of_u(shown, before, model) }
      news.add(shown.text_of(:news))
    }
  }

  for words in [
    "gets 2", "gets 3", "no step", "sniffed", "probed", "Dog has since", "Ben has since",
  ] {
    expect news.any(line => line.contains(words))
  }
}

test "the clue list has the newest first, and dims those of earlier turns" {
  shown = screen.on_field_7(" e ")
  (newer, older) = ("I12 ← scent 1    turn 2", "I12 ↓ scent 0    turn 1")
  expect shown.side_lines().filter(line => line.contains("scent")) == [newer, older]
  expect shown.side_text_where(:clue_list, style => style.dim) == older
}

fn expect_screen(shown: Screen, model: Referee) {
  for square, look in shown.looks() { expect_square(look, model, Square(square)) }

  expect shown.text_of(:heading)
    .ends_with("Turn {model.turn + 1}/12   Found {model.found_count()}/{model.packs.size}")
  expect shown.side_lines().filter(line => line != "") == side_of(model)
  height = model.terrain.heights[model.here()]
  lie = if height == 0 { "in a hollow" } else { "at height {height}" }
  underfoot = shown.text_of(:underfoot)
  expect underfoot.starts_with("{model.selected.title} is on {grid.name(model.here())}, {lie}. ")
  expect underfoot.ends_with(
    screen.odds_ending(model.map.verdict(model.here()), model.is_dug_up(model.here()))
  )
  expect_labels(shown, model)
  if model.layer == 2 { expect_leads(shown, model) }
}

// On the readings map, a number is red just when a buried pack has a share in it.
fn expect_leads(shown: Screen, model: Referee) {
  for square in grid.all_squares {
    if model.squares.has(square) { continue }
    points = sign_on(model, square).to_int() else continue
    latest = model.notes.last_where(note => note.clue.square() == square) else panic("no reading")
    is_lead = points > 0 and not model.is_spent(latest.clue)
    expect shown.ink_at(square) == if is_lead { screen.red_ink } else { screen.black_ink }
  }
}

// What tells the player how to read the field, and what each order costs.
fn expect_labels(shown: Screen, model: Referee) {
  expect shown.text_of(:column_letters)
    .starts_with("    A  B  C  D  E  F  G  H  I  J  K  L  M  N  O  P")
  for row, line in shown.lines_of(:field) {
    expect line.pad_end(3).starts_with("{row + 1} ".pad_start(3))
  }

  (tab, legend) = [
    ("Helper", "• may hold a pack"),
    ("Nose", "What a pack on each square would add"),
    ("Readings", "The latest reading"),
    ("Heights", "The height of each square"),
  ][model.layer]
  expect shown.runs_of(:heading)[0].filter(run => run.style.reverse).map(run => run.text)
    == [" {tab} "]
  expect shown.text_of(:map_key).starts_with(legend)
  expect shown.text_of(:ground_key)
    .contains("∪ hollow   ~ powder (2 effort)   ≈ deep powder (3 effort)")

  prices = if model.selected == :dog {
    "sniff (3 effort)"
  } else {
    "probe (1 effort)   d dig (4 effort)"
  }

  orders = shown.lines_of(:key_lines)[0]
  expect orders.starts_with("Arrows walk   u take back a step   Space ")
  expect orders.ends_with(prices)
}

fn expect_square(look: Look, model: Referee, square: Square) {
  letters = Role.all.filter(role => model.squares[Int(role)] == square).map(role => role.letter)
  is_yellow = model.selected == :dog and model.smell_of(square) > 0
  expect look.is_underlined == is_yellow
  if letters.is_empty() {
    expected = screen.bare_look(
      model.terrain,
      square,
      sign_on(model, square),
      model.snow_at(square),
      is_yellow,
    )
    expect (grid.name(square), look) == (grid.name(square), expected)
  } else if letters.size == 1 and square == model.here() {
    expect look.text == "[{letters[0]}]"
  } else if square == model.here() {
    chosen = model.selected.letter
    expect look.text.trim() == letters.join("").lower_ascii().replace(chosen.lower_ascii(), chosen)
  } else {
    expect look.text.trim() == letters.join("")
  }
}

fn sign_on(model: Referee, square: Square) -> Text {
  if model.layer == 3 { return "{model.terrain.heights[square]}" }
  if model.layer == 1 {
    return if model.smell_of(square) == 0 { " " } else { "{model.smell_of(square)}" }
  }

  taken_here = model.notes.filter(note => note.clue.square() == square).map(note => note.clue)
  if model.is_dug_up(square) { return "★" }
  if taken_here.any(known => known is :check(_, _, has_pack) and has_pack) { return "!" }
  if taken_here.any(known => known is :check(_, _, _)) { return "x" }
  if model.layer == 0 { return screen.verdict_sign(model.map.verdict(square)) }
  if taken_here.last() is some(:reading(_, points)) { "{points}" } else { " " }
}

fn side_of(model: Referee) -> List<Text> {
  var lines: List<Text> = [
    "Wind {screen.wind_words(model.winds[model.turn])}",
    "Next {model.winds.get(model.turn + 1).map(air => screen.wind_words(air)) else "nightfall"}",
  ]
  for index, role in Role.all {
    name = if role == model.selected { "[{role.title}]" } else { "{role.title} " }
    left = model.efforts[index]
    lines.push("{name} {"●".repeat(left)}{"○".repeat([10, 6, 6][index] - left)} {left}")
  }

  in_play = grid.all_squares.count(square => is_open(model, square) and not model.is_dug_up(square))
  lines.push("{in_play.with_noun("square", "squares")} in play")
  for note in reverse model.notes.last_items(4) {
    lines.push("{screen.clue_row(note.clue, model.is_spent(note.clue))}  turn {note.turn + 1}")
  }

  lines
}

fn is_open(model: Referee, square: Square) -> Bool { model.map.census.by_square[square] > 0 }

// The message about a new clue.
fn expect_news(shown: Screen, before: Referee, model: Referee) {
  message = shown.text_of(:news)
  fresh = model.notes[before.notes.size].clue
  expect message.starts_with(screen.clue_sentence(model.selected, fresh))

  cleared = grid.all_squares.count(square => is_open(before, square) and not is_open(model, square))
  expect message.contains("That clears") == (cleared > 0)
  expect cleared == 0 or message.contains("That clears {cleared} square")

  if fresh is :reading(_, _) {
    known = model.packs.filter(pack => model.is_dug_up(pack)).sum(pack => model.smell_of(pack))
    expect message.contains("accounts for") == (known > 0)
    expect known == 0 or message.contains("accounts for {known}.")
  }
}

fn expect_news_of_u(shown: Screen, before: Referee, model: Referee) {
  refund = model.efforts[Int(model.selected)] - before.efforts[Int(model.selected)]
  message = shown.text_of(:news)
  expect message.starts_with("{model.selected.title} takes back a step") == (refund > 0)
  expect refund == 0
    or message.ends_with("{grid.name(model.here())} and gets {refund} effort back.")
}
