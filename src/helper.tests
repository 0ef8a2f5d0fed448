import random
import ./wind { Wind }

const level = Ground { heights: [3; square_count], snow: [:firm; square_count] }
const to_east = Wind { toward: :east, force: :steady }

// H6, which is far enough from the edges for a whole plume.
const middle = 87

test "with no clues, nothing is cleared" {
  map = survey(level, [], 3)
  expect map.squares_left() == 192 and map.placements() == 1_161_280
  expect map.verdict(0) == :open(1)
}

test "no scent clears the ground upwind, and says nothing of what's downwind" {
  map = survey(level, [:reading(middle, to_east, 0)], 3)
  expect map.verdict(middle - each(0..=6)) == :cleared
  expect map.verdict(middle - 7) is :open(_) and map.verdict(middle + 2) is :open(_)
}

test "a strong reading may be two weak plumes, so their squares stay open" {
  clues: List<Clue> = [:reading(middle, to_east, 6)]
  expect survey(level, clues, 1).verdict(middle) == :certain
  expect survey(level, clues, 1).squares_left() == 1
  expect survey(level, clues, 2).verdict(middle - 4) is :open(_)
}

test "a weak reading clears the squares that would have smelled stronger" {
  map = survey(level, [:reading(middle, to_east, 2)], 3)
  expect map.verdict(middle - 4) == :cleared and map.verdict(middle - 5) is :open(_)
}

test "a probe settles its square, and the last strike clears all the rest" {
  clues: List<Clue> = [:check(5, :probe, false), :check(6, :probe, true), :check(7, :shovel, true)]
  map = survey(level, clues, 3)
  expect map.verdict(5) == :cleared and map.verdict(6) == :certain and map.squares_left() == 191
  expect survey(level, clues, 2).squares_left() == 2
}

type Question = sniff(Square, Wind) | probe(Square)

fn answer(question: Question, terrain: Ground, packs: [Square]) -> Clue {
  match question {
    :sniff(nose, air) => :reading(nose, air, scent.reading(terrain, air, packs, nose))
    :probe(square) => :check(square, :probe, packs.has(square))
  }
}

test "the map agrees with trying every pair of squares" {
  var rng = random.new(u64(each(0..40)))
  terrain = ground.generate(edit rng)
  packs = rng.sample(grid.all_squares, 2)
  questions = List.filled_by(rng.between(1, 12), _ => {
    square = Square(rng.below(square_count))
    air = wind.generate(edit rng).shifted(edit rng)
    if rng.chance(0.8) { Question.sniff(square, air) } else { Question.probe(square) }
  })

  clues = questions.map(question => answer(question, terrain, packs))

  var expected = Census { placements: 0, by_square: [0; square_count] }
  for first in grid.all_squares {
    for second in grid.all_squares[..first] {
      if every i, question in questions { answer(question, terrain, [first, second]) == clues[i] } {
        expected.placements += 1
        expected.by_square[first] += 1
        expected.by_square[second] += 1
      }
    }
  }

  expect survey(terrain, clues, 2).census == expected
}
