import random
import ./course { Course }
import ./referee { Referee }
import ./samples { level, to_east }
import ./scent { Sniff }
import ./wind

// H6, which is far enough from the edges for a whole plume.
const middle = 87
const in_the_middle = Sniff { nose: middle, air: to_east }

test "with no clues, nothing is cleared" {
  map = survey(level, [], 3)
  expect map.squares_left() == 192 and map.placements() == 1_161_280
  expect map.verdict(0) == :open(1)
}

test "no scent clears the ground upwind, and says nothing of what's downwind" {
  map = survey(level, [:reading(in_the_middle, 0)], 3)
  expect map.verdict(middle - each(0..=6)) == :cleared
  expect map.verdict(middle - 7) is :open(_) and map.verdict(middle + 2) is :open(_)
}

test "a strong reading may be two weak plumes, so their squares stay open" {
  clues: List<Clue> = [:reading(in_the_middle, 6)]
  expect survey(level, clues, 1).verdict(middle) == :certain
  expect survey(level, clues, 1).squares_left() == 1
  expect survey(level, clues, 2).verdict(middle - 4) is :open(_)
}

test "a weak reading clears the squares that would have smelled stronger" {
  map = survey(level, [:reading(in_the_middle, 2)], 3)
  expect map.verdict(middle - 4) == :cleared and map.verdict(middle - 5) is :open(_)
}

test "a probe settles its square, and the last strike clears all the rest" {
  clues: List<Clue> = [:check(5, :probe, false), :check(6, :probe, true), :check(7, :shovel, true)]
  map = survey(level, clues, 3)
  expect map.verdict(5) == :cleared and map.verdict(6) == :certain and map.squares_left() == 191
  expect survey(level, clues, 2).squares_left() == 2
}

type Question = sniff(Sniff) | probe(Square)

fn answer(question: Question, terrain: Ground, packs: [Square]) -> Clue {
  match question {
    :sniff(sniff) => :reading(sniff, sniff.reading(terrain, packs))
    :probe(square) => :check(square, :probe, packs.has(square))
  }
}

test "the map agrees with trying every pair of squares" {
  var rng = random.new(u64(each(0..40)))
  terrain = ground.generate(edit rng)
  packs = rng.sample(grid.all_squares, 2)
  questions = List.filled_by(rng.between(1, 12), _ => {
    square = Square(rng.below(square_count))
    air = wind.generate(edit rng).shifted(edit rng)
    if rng.chance(0.8) {
      Question.sniff(Sniff { nose: square, air })
    } else {
      Question.probe(square)
    }
  })

  clues = questions.map(question => answer(question, terrain, packs))

  var expected = Census { placements: 0, by_square: [0; square_count] }
  for first in grid.all_squares {
    for second in grid.all_squares[..first] {
      if every i, question in questions { answer(question, terrain, [first, second]) == clues[i] } {
        expected.placements += 1
        expected.by_square[first] += 1
        expected.by_square[second] += 1
      }
    }
  }

  expect survey(terrain, clues, 2).census == expected
}

// What some packs add up to: first their number, and then their share of each clue.
type Sums = List<Int>

fn sums_for(square: Square, terrain: Ground, clues: [Clue]) -> Sums {
  [1] + clues.map(known => match known {
    :reading(sniff, _) => sniff.points_from(terrain, square)
    :check(checked, _, _) => Int(checked == square)
  })
}

// For each n, in how many ways packs on the first n of these squares reach each set of sums,
// without going over `goal`.
fn tallies(squares: [Sums], goal: Sums) -> List<Map<Sums, Int>> {
  var so_far: List<Map<Sums, Int>> = [Map.of_pairs([(List.filled(goal.size, 0), 1)])]
  for done, share in squares {
    var next = copy so_far[done]
    for sums, ways in so_far[done] {
      if every i in 0..goal.size { sums[i] + share[i] <= goal[i] } {
        next.get_or_insert(List.filled_by(goal.size, i => sums[i] + share[i]), 0) += ways
      }
    }

    so_far.push(next)
  }

  so_far
}

// Counts in another way than the helper does, which is quick enough for five packs. A square's
// count comes from pairing the tally of the squares before it with that of the squares after it.
fn census_by_tallies(terrain: Ground, clues: [Clue], pack_count: Int) -> Census {
  goal: Sums = [pack_count] + clues.map(known => match known {
    :reading(_, points) => points
    :check(_, _, has_pack) => Int(has_pack)
  })

  shares = grid.all_squares.map(square => sums_for(square, terrain, clues))
  (before, after) = (tallies(shares, goal), tallies(shares.reversed(), goal))
  var by_square: PerSquare = [0; square_count]
  for square, share in shares {
    for sums, ways in before[square] {
      rest = List.filled_by(goal.size, i => goal[i] - sums[i] - share[i])
      by_square[square] += ways * (after[square_count - 1 - square].get(rest) else 0)
    }
  }

  Census { placements: before[square_count].get(goal) else 0, by_square }
}

test "on every course, the counts agree with a tally, from the first clue to the last" {
  set_time_limit(120s)
  (course, field) = (each(Course.all), each(referee.sample_fields))
  var model = Referee(course, field)
  for key in model.keys_for_day(field) { model.press(key) }
  clues = model.clues()
  for count in clues.size % 5..=clues.size by 5 {
    expect survey(model.terrain, clues[..count], course.pack_count).census
      == census_by_tallies(model.terrain, clues[..count], course.pack_count)
  }
}
