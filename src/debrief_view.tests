// Plays whole days by the keys, and compares each page of the debrief with the referee's account.
import ./course { Course }
import ./helper { HelperMap }
import ./referee { Note, Referee }
import ./screen { Game, Screen }

test "each page of the debrief shows what its clue really did" {
  set_time_limit(120s)
  (course, field) = (each(Course.all), each(referee.sample_fields))
  var model = Referee(course, field), game = Game.on_field(course, field)
  var maps: List<HelperMap> = [model.map]
  for key in model.keys_for_day(field) {
    model.press(key)
    _ = game.press("{key}")
  }

  for note in model.notes { maps.push(note.map) }
  expect game.press("").text_of(:heading).trim() == headline_of(model)
  for index, note in model.notes {
    shown = game.press(if index == 0 { "" } else { "l" })
    expect_field(shown, model, index, maps[index])
    expect_row(shown, note, index == sharpest_of(maps))
    expect_words(shown, model, note, maps[index])
    praise = if index == sharpest_of(maps) { ", the sharpest of the day ◆" } else { "" }
    expect shown.text_of(:clue_title) == "Clue {index + 1} of {model.notes.size}{praise}"
  }
}

test "a pack shows as dug up from its dig onward, and Tab skips the misses" {
  day = "l 3h h 2llllle2d" + "e".repeat(11)
  (keys, page) = each(("", 1), ("\t", 4), ("\t\t", 1), ("l\t", 4), ("\th", 3))
  shown = screen.on_field_7(day + keys)
  expect shown.text().contains("Clue {page} of 4") and shown.text().contains("Tab skip misses")
  south_edge = shown.lines_of(:field)[grid.rows - 1]
  expect south_edge.contains("★!A") == (page == 4)
  expect south_edge.contains("■") == (page != 4)
}

test "Tab stops at a strike but not at an empty hole, and stays put if there's nowhere to go" {
  (day, keys, words) = each(
    ("3dh 2llllle2 e2d", "\t", "Clue 3 of 4"),
    ("3dh 2llllle2 e2d", "\t\t", "Clue 4 of 4"),
    ("3dh 2llllle2 e2d", "\t\t\t", "Clue 3 of 4"),
    ("2 1 3h ", "l\t", "Clue 2 of 3"),
    ("2d3h h ", "l\t", "Clue 2 of 3"),
    ("", "\t", "no clues"),
  )
  expect screen.on_field_7(day + "e".repeat(12) + keys).text().contains(words)
}

test "End and Home go to the last clue and the first" {
  at_end = "l 3h h 2llllle2d{"e".repeat(11)}\x1b[F"
  expect screen.on_field_7(at_end).text_of(:clue_title) == "Clue 4 of 4, the sharpest of the day ◆"
  expect screen.on_field_7("{at_end}\x1b[H").text_of(:clue_title) == "Clue 1 of 4"
}

fn headline_of(model: Referee) -> Text {
  missed = model.packs.filter(pack => not model.is_dug_up(pack))
  if missed.is_empty() {
    "All {model.packs.size} packs found, in {model.turn + 1} of 12 turns. Good dog!"
  } else {
    "Night falls, with {model.found_count()} of {model.packs.size} found. Still buried: {names(missed)}."
  }
}

fn names(squares: [Square]) -> Text { squares.map(square => grid.name(square)).join(", ") }

// The first of the clues that left the smallest share of the placements.
fn sharpest_of(maps: [HelperMap]) -> Int {
  left = maps.map(map => i128(map.census.placements))
  var best = 0
  for index in 1..maps.size - 1 {
    if left[index + 1] * left[best] < left[best + 1] * left[index] { best = index }
  }

  best
}

fn is_newly_cleared(square: Square, note: Note, before: HelperMap) -> Bool {
  before.census.by_square[square] > 0 and note.map.census.by_square[square] == 0
}

fn expect_field(shown: Screen, model: Referee, page: Int, before: HelperMap) {
  (looks, note) = (shown.looks(), model.notes[page])
  for square in grid.all_squares {
    (is_new, has_pack) = (is_newly_cleared(square, note, before), model.packs.has(square))
    is_smelled = note.clue is :reading(sniff, _) and sniff.points_from(model.terrain, square) > 0
    expect looks[square].is_reversed == has_pack and looks[square].is_underlined == is_smelled
    if has_pack {
      is_out = model.clues().find(:check(square, :shovel, true)) is some(dig) and dig <= page
      last: Str = if square == note.clue.square() {
        note.role.letter
      } else {
        [" ", "~", "≈"][Int(model.terrain.snow[square])]
      }

      chance = screen.verdict_sign(note.map.verdict(square))
      expect looks[square].text == "{if is_out { "★" } else { "■" }}{chance}{last}"
      continue
    }

    if square == note.clue.square() {
      expect looks[square].text == "[{note.role.letter}]"
      continue
    }

    sign: Text = if is_new { "-" } else { screen.verdict_sign(note.map.verdict(square)) }

    expected = screen.bare_look(model.terrain, square, sign, model.terrain.snow[square], is_smelled)
    expect (grid.name(square), looks[square]) == (grid.name(square), expected)
  }
}

// The row that's picked out in the list of clues.
fn expect_row(shown: Screen, note: Note, is_sharpest: Bool) {
  squares_left = note.map.census.by_square.count(ways => ways > 0)
  row = "{note.turn + 1}  {screen.clue_row(note.clue)} {"{squares_left}".pad_start(3)}"
  expect shown.side_text_where(:field, style => style.reverse)
    == row + if is_sharpest { " ◆" } else { "" }
}

fn expect_words(shown: Screen, model: Referee, note: Note, before: HelperMap) {
  words = shown.text_of(:story)
  expect words.starts_with(screen.clue_sentence(note.role, note.clue))
  expect shown.text_of(:yellow_key).contains("could smell the yellow")
    == (note.clue is :reading(_, _))
  expect words.ends_with(effect_of(note, before))
  if note.clue is :reading(sniff, points) {
    shares = model.packs
      .map(pack => (sniff.points_from(model.terrain, pack), grid.name(pack)))
      .filter(((share, _)) => share > 0)
      .map(((share, name)) => "{share} from {name}")
    sources = if points == 0 { "No plume reached her." } else { "That was {shares.join(" + ")}." }
    expect words.contains("scent {points}. Wind {screen.wind_words(sniff.air)}. {sources}")
  }
}

fn effect_of(note: Note, before: HelperMap) -> Text {
  (was, now) = (before.census, note.map.census)
  if was == now { return "The helper map already knew that." }
  cleared = grid.all_squares.count(square => is_newly_cleared(square, note, before))
  pinned = grid.all_squares.filter(
    square => was.by_square[square] < was.placements and now.by_square[square] == now.placements
  )
  "packs: {was.placements.with_commas()} → {now.placements.with_commas()}."
    + (if cleared == 0 { "" } else { " It cleared {cleared.with_noun("square", "squares")}." })
    + (if pinned.is_empty() { "" } else { " It pinned down {names(pinned)}." })
}
