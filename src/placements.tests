// A small world: only the first few squares can hold a pack, and they have small weights, so that
// equations often overlap and have several solutions.
const world = 9

type Weight = Int where 0 <= it <= 3
type PackCount = Int where 0 <= it <= 5
type Subset = Int where 0 <= it < 1 << world

fn on_first_squares(weights: [Weight], total: Int) -> Equation {
  var equation = Equation { weights: [0; square_count], total }
  for square, weight in weights { equation.weights[square] = weight }
  equation
}

fn nothing_outside_the_world() -> Equation {
  var equation = Equation { weights: [1; square_count], total: 0 }
  for square in 0..world { equation.weights[square] = 0 }
  equation
}

fn members(subset: Int) -> List<Square> {
  grid.all_squares[..world].filter(square => ((subset >> square) & 1) == 1)
}

fn by_trying_every_subset(equations: [Equation], pack_count: Int) -> Census {
  var census = Census { placements: 0, by_square: [0; square_count] }
  for subset in 0..(1 << world) {
    packs = members(subset)
    if packs.size == pack_count
        and equations.all(equation => packs.sum(pack => equation.weights[pack]) == equation.total) {
      census.placements += 1
      for pack in packs { census.by_square[pack] += 1 }
    }
  }

  census
}

test "the counts are exact when there's a solution" (rows: List<[Weight; world]>, hidden: Subset) {
  packs = members(hidden)
  var equations =
    rows.first_items(3).map(row => on_first_squares(row, packs.sum(pack => row[pack])))
  equations.push(nothing_outside_the_world())
  census = count(equations, packs.size)
  expect census.placements >= 1
  expect census == by_trying_every_subset(equations, packs.size)
  expect tally(equations, packs.size) == census.placements
}

test "the counts are exact for any totals" (
  rows: List<([Weight; world], i8)>,
  pack_count: PackCount,
) {
  var equations = rows.first_items(3).map(((row, total)) => on_first_squares(row, total))
  equations.push(nothing_outside_the_world())
  expected = by_trying_every_subset(equations, pack_count)
  expect count(equations, pack_count) == expected
  expect tally(equations, pack_count) == expected.placements
}

test "with no equations, every placement counts" {
  expect count([], 4) == Census { placements: 54_870_480, by_square: [1_143_135; square_count] }
}

test "a total can come from one pack or from several" {
  // Either square 2 and any of the 189 that weigh nothing, or else squares 0 and 1.
  census = count([on_first_squares([1, 2, 3], 3)], 2)
  expect census.placements == 190
  expect census.by_square[..4] == [1, 1, 189, 1]
}
