// The screen gives nothing away. Each test day is played again with other packs that fit the same
// clues, and other winds beyond the forecast, and every frame has to be just the same.
import random { Rng }
import extra/tui { Run }
import ./clue { Clue }
import ./course { Course }
import ./grid { Square }
import ./referee { Referee }
import ./screen { Game }
import ./search { Search }
import ./wind { Wind }

test "two days with the same clues look the same, all day long" {
  set_time_limit(120s)
  (course, field) = (each(Course.all), each(referee.sample_fields))
  start = Referee(course, field)
  keys = start.keys_for_day(field)
  var game = Game.of_day(course.lay_out(field))
  var real = frames(edit game, [])
  var model = copy start, rng = random.new(field), twin_count = 0, twins_after_a_find = 0
  var rng_for_plans = random.new(field)
  for pressed, key in keys {
    // There's a new twin for each turn, since the old one seldom fits the new clues.
    if key == 'e' or pressed == keys.size - 1 {
      packs = other_packs(model, edit rng)
      day = Search.new(start.terrain, packs, other_winds(model), start.squares[0])
      var twin = Game.of_day(day), planning = copy game
      for at, frame in frames(edit twin, keys[..pressed]) { expect (at, frame) == (at, real[at]) }
      plan = keys_for_plan(edit rng_for_plans)
      expect frames(edit twin, plan) == frames(edit planning, plan)
      if packs.sorted() != model.packs.sorted() {
        twin_count += 1
        if model.found_count() > 0 { twins_after_a_find += 1 }
      }
    }

    model.press(key)
    real.push(game.press("{key}").runs())
  }

  // The test shows nothing once the clues have pinned every pack down.
  expect twin_count >= 3 and (course != :exam or twins_after_a_find >= 3)
}

// A plan for the dog in both winds, and then for anyone, which is walked and opened again.
fn keys_for_plan(edit rng: Rng) -> List<Char> {
  moves = List.filled_by(2, _ => ["h", "j", "k", "l"][rng.below(4)].repeat(3))
  "1p{moves[0]}w{moves[1]}{rng.between(1, 3)}\rp".char_list()
}

// The first frame, and the one after each key.
fn frames(edit game: Game, keys: [Char]) -> List<List<List<Run>>> {
  var seen = List<List<List<Run>>>()
  seen.push(game.press("").runs())
  for key in keys { seen.push(game.press("{key}").runs()) }
  seen
}

// Moves the packs two at a time, so that even how a reading is shared out between them can change.
fn other_packs(model: Referee, edit rng: Rng) -> List<Square> {
  clues = model.clues()
  open = grid.all_squares.filter(square => model.map.verdict(square) != :cleared)
  var packs = copy model.packs
  for first in 0..packs.size {
    for _ in 0..300 {
      var moved = copy packs
      for index in [first, rng.below(packs.size)] { moved[index] = open[rng.below(open.size)] }
      if Set.of(moved).size == moved.size and clues.all(known => gives(model, moved, known)) {
        packs = moved
      }
    }
  }

  rng.shuffle(edit packs)
  packs
}

fn gives(model: Referee, packs: [Square], known: Clue) -> Bool {
  match known {
    :reading(sniff, points) => sniff.reading(model.terrain, packs) == points
    :check(square, _, has_pack) => packs.has(square) == has_pack
  }
}

// Turns round each wind that hasn't been forecast yet.
fn other_winds(model: Referee) -> List<Wind> {
  List.filled_by(model.winds.size, turn => {
    air = model.winds[turn]
    opposite = wind.Bearing.all[(Int(air.toward) + 4) % 8]
    if turn <= model.turn + 1 { air } else { Wind { toward: opposite, force: :light } }
  })
}
