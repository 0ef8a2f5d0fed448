// Opens plans all through whole days, and compares each with the referee's account.
import random { Rng }
import ./clue { Clue }
import ./course { Course }
import ./grid { Square }
import ./helper
import ./referee { Referee }
import ./scent { Sniff }
import ./screen { Game, Look, Screen, keys_between }

test "at any point of a day, a plan shows what the rules say, and Enter walks it" {
  set_time_limit(120s)
  (course, field) = (each(Course.all), each(referee.sample_fields))
  var model = Referee(course, field), game = Game.on_field(course, field), rng = random.new(field)
  for pressed, key in model.keys_for_day(field) {
    if pressed % 13 == 0 { try_a_plan(game, model, edit rng) }
    model.press(key)
    _ = game.press("{key}")
  }
}

// A plan for a random square is seldom for one that she has sniffed on.
test "at the end of each turn, her plans to go back to her last readings say what the rules do" {
  set_time_limit(120s)
  var seen = Set<Text>()
  for field in referee.sample_fields {
    var model = Referee(:patrol, field), game = Game.on_field(:patrol, field)
    for key in model.keys_for_day(field) {
      if key == 'e' { seen.extend(revisit_readings(game, model)) }
      model.press(key)
      _ = game.press("{key}")
    }
  }

  for words in ["repeat", "until turn", "before nightfall", "Dug-up packs"] {
    expect seen.any(line => line.contains(words))
  }
}

// Checks the dog's plans for the squares of her last few readings, and returns their remarks.
fn revisit_readings(game: Game, take model: Referee) -> List<Text> {
  model.press('1')
  var lines = List<Text>()
  for known in model.clues().filter(known => known is :reading(_, _)).last_items(3) {
    for shown_turn in model.turn..min(model.turn + 2, 12) {
      var planning = copy game
      keys = "1p{keys_between(model.here(), known.square())}{"w".repeat(shown_turn - model.turn)}"
      line = planning.press(keys).text_of(:remarks)
      expect line == remarks(model, known.square(), shown_turn)
      lines.push(line)
    }
  }

  lines
}

fn try_a_plan(game: Game, model: Referee, edit rng: Rng) {
  places = if rng.chance(0.3) {
    model.clues().map(known => known.square())
  } else {
    grid.all_squares
  }

  cursor = rng.choice(places) else model.here()
  shows_forecast = model.turn < 11 and rng.chance(0.5)

  var planning = copy game, unplanned = copy game
  before = unplanned.press("")
  shown =
    planning.press("p{keys_between(model.here(), cursor)}{if shows_forecast { "w" } else { "" }}")
  expect not shown.text().contains("…")
  expect planning.day() == game.day()

  shown_turn = model.turn + Int(shows_forecast)
  sniff = Sniff { nose: cursor, air: model.winds[shown_turn] }
  path = marked_path(shown.looks(), model.here(), cursor)
  expect_field(shown.looks(), before.looks(), model, sniff)
  expect_square(shown, model, cursor)
  expect_journey(shown, model, path)
  if model.selected == :dog { expect_preview(shown, model, sniff) }
  expect shown.text_of(:remarks) == remarks(model, cursor, shown_turn)
  _ = planning.press("\r")
  _ = unplanned.press(keys_for_this_turn(model, path))
  expect planning.day() == unplanned.day()
}

// The squares from the start to the cursor, found by following the arrows backward.
fn marked_path(looks: [Look], start: Square, cursor: Square) -> List<Square> {
  var came_from = Map<Int, Square>(), path: List<Square> = [cursor]
  for square in grid.all_squares {
    for (arrow, offset) in [("↑", -16), ("→", 1), ("↓", 16), ("←", -1)] {
      if looks[square].text.contains(arrow) {
        expect came_from.put(square + offset, square) is none
      }
    }
  }

  while came_from.swap_remove(path[0]) is some(previous) { path.insert(0, previous) }
  if start != cursor { path.insert(0, start) }
  expect came_from.is_empty()
  for next in 1..path.size { expect grid.distance(path[next - 1], path[next]) == 10 }
  path
}

fn expect_field(looks: [Look], before: [Look], model: Referee, sniff: Sniff) {
  for square in grid.all_squares {
    points = sniff.points_from(model.terrain, square)
    expect looks[square].is_reversed == (square == sniff.nose)
    expect looks[square].is_underlined == (model.selected == :dog and points > 0)
    if model.selected == :dog and model.layer == 1 and not model.squares.has(square) {
      expect signs_in(looks[square]) == if points == 0 { "" } else { "{points}" }
    } else {
      expect signs_in(looks[square]) == signs_in(before[square])
    }
  }
}

// What a square shows besides the ground, the route and the cursor.
fn signs_in(look: Look) -> Text {
  look.text.char_list()
    .map(char => "{char}")
    .filter(sign => not " ∪~≈↑→↓←()".contains(sign))
    .join("")
}

fn expect_square(shown: Screen, model: Referee, cursor: Square) {
  line = shown.text_of(:under_cursor)
  expect line.starts_with("{grid.name(cursor)} is ")
    and line.contains("at height {model.terrain.heights[cursor]}. ")
  expect line.ends_with(screen.odds_ending(model.map.verdict(cursor), model.is_dug_up(cursor)))

  rows = model.notes.reversed().filter(note => note.clue.square() == cursor).map(note => {
    what = if note.clue is :reading(sniff, points) {
      "{screen.wind_words(sniff.air).cut(',').0} scent {points}{"*".repeat(Int(model.is_spent(note.clue)))}"
    } else {
      copy screen.clue_row(note.clue)[4..].trim()
    }

    "{what} turn {note.turn + 1}"
  })

  listed = shown.side_lines().filter(row => row.contains(" turn "))
  expect listed.map(row => row.words().list().join(" ")) == rows
}

fn expect_journey(shown: Screen, model: Referee, path: [Square]) {
  var turn = model.turn, left = model.efforts[Int(model.selected)]
  for square in path[1..] {
    if model.price_of(square) > left { (turn, left) = (turn + 1, [10, 6, 6][Int(model.selected)]) }
    left -= model.price_of(square)
  }

  expect (turn, left) == model.best_arrival(path[path.size - 1])
  ending = if turn < 12 {
    ". {model.selected.title} arrives in turn {turn + 1} with {left} effort left."
  } else {
    ", but night falls first."
  }

  expect shown.text_of(:journey)
    == "The route costs {path[1..].sum(square => model.price_of(square))}{ending}"
}

fn expect_preview(shown: Screen, model: Referee, sniff: Sniff) {
  smelled = grid.all_squares.filter(square => {
    sniff.points_from(model.terrain, square) > 0
      and model.map.census.by_square[square] > 0
      and not model.is_dug_up(square)
  })

  misses = smelled.map(square => Clue.check(square, :probe, false))
  all = model.map.placements()
  scented =
    all - helper.survey(model.terrain, model.clues() + misses, model.packs.size).placements()
  squares = smelled.size.with_noun("square", "squares")
  expect shown.text().contains(
    "{screen.wind_words(sniff.air)}: she'd smell {squares} in play, {100 * scented / all}% chance"
  )
}

// What the line below the chance of scent should say, in that turn's wind.
fn remarks(model: Referee, cursor: Square, shown_turn: Int) -> Text {
  if model.selected != :dog { return "" }
  sniff = Sniff { nose: cursor, air: model.winds[shown_turn] }
  points = model.packs
    .filter(pack => model.is_dug_up(pack))
    .sum(pack => sniff.points_from(model.terrain, pack))
  dug_up: Text = if points == 0 { "" } else { "Dug-up packs would add {points}." }
  "{dug_up} {warning(model, cursor, shown_turn)}".trim()
}

fn warning(model: Referee, cursor: Square, shown_turn: Int) -> Text {
  (arrives, left) = model.best_arrival(cursor)
  sniffs = if left >= 3 { arrives } else { arrives + 1 }
  if sniffs >= 12 {
    return "She can't sniff at {grid.name(cursor)} before nightfall."
  }

  if sniffs > shown_turn {
    return "She can't sniff at {grid.name(cursor)} until turn {sniffs + 1}."
  }

  // Put her there in that turn, and see whether she's allowed to sniff.
  var there = Referee { ..model, turn: shown_turn, squares: [cursor; 3], efforts: [3; 3] }
  there.press(' ')
  if there.notes.size > model.notes.size { "" } else { "That sniff would be refused as a repeat." }
}

// The keys that walk the path, until a step is too dear.
fn keys_for_this_turn(model: Referee, path: [Square]) -> Text {
  var keys = "", left = model.efforts[Int(model.selected)]
  for next in 1..path.size {
    left -= model.price_of(path[next])
    if left < 0 { break }
    keys.add(keys_between(path[next - 1], path[next]))
  }

  keys
}
