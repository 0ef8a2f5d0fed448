// Counts the ways to place the packs that satisfy some equations. It knows nothing of dogs or snow.
//
// A placement is a set of squares, with one pack on each.
part tally, proofs/placements

import ./grid { Square, square_count }

pub type PerSquare = [Size; square_count]

// The weights of the squares that hold packs add up to `total`.
pub data Equation { weights: PerSquare, total: Int }

pub data Census {
  placements: Size,
  // For each square, how many of those placements put a pack there.
  by_square: PerSquare,
}

pub spec fn is_placement(packs: [Square], pack_count: Int) -> Bool {
  packs.size == pack_count and packs.all_distinct(pack => pack)
}

pub spec fn weigh(equation: Equation, packs: [Square]) -> Int {
  packs.sum(pack => equation.weights[pack])
}

pub spec fn satisfies(packs: [Square], equations: [Equation]) -> Bool {
  every equation in equations { weigh(equation, packs) == equation.total }
}

// Every placement of this many packs, once each.
pub spec fn all_placements(pack_count: Int) -> [[Square]] {
  opaque
  choices(grid.all_squares, pack_count)
}

// Lists the ways to choose `need` of these squares: those without the last, and then those with it.
spec fn choices(squares: [Square], need: Int) -> [[Square]] {
  last = squares.last() else return if need == 0 { [[]] } else { [] }
  rest = squares[..squares.size - 1]
  choices(rest, need) + choices(rest, need - 1).map(packs => packs + [last])
}

pub proof fn only_placements_are_listed(pack_count: Int) {
  claim every packs in all_placements(pack_count) {
    is_placement(packs, pack_count) and packs.size <= square_count
  }

  choices_are_placements(grid.all_squares, pack_count)
}

// The list has each placement with its packs in the order of the squares.
pub spec fn as_listed(packs: [Square]) -> [Square] {
  opaque
  grid.all_squares.filter(square => packs.has(square))
}

pub proof fn every_placement_is_listed(packs: [Square]) {
  require packs.all_distinct(pack => pack)
  claim is_permutation(as_listed(packs), packs)
  claim all_placements(packs.size).has(as_listed(packs))

  prove every pack in packs { grid.all_squares[pack] == pack }

  picks_each_once(grid.all_squares, packs)
  picked_is_a_choice(grid.all_squares, packs)
}

// No placement is listed twice, in any order, so each counts once toward a chance.
pub proof fn no_placement_is_repeated(packs: [Square], pack_count: Int) {
  claim all_placements(pack_count).count(listed => agree_on(grid.all_squares, listed, packs)) <= 1

  chosen_once(grid.all_squares, pack_count, packs)
}

spec fn agree_on(squares: [Square], a: [Square], b: [Square]) -> Bool {
  every square in squares { a.has(square) == b.has(square) }
}

pub fn count(equations: [Equation], pack_count: Size) -> Census {
  // The counts are what you'd get by trying every placement.
  spec listed = all_placements(pack_count)
  claim result.placements == listed.count(packs => satisfies(packs, equations))
  claim every square: Square {
    result.by_square[square]
      == listed.count(packs => satisfies(packs, equations) and packs.has(square))
  }

  Problem { candidates, unpaid, debts } = simplify(equations, pack_count)
  var by_square: PerSquare = [0; square_count]
  placements = count_among(candidates, pack_count, unpaid, debts, edit by_square)
  Census { placements, by_square }
}

// The squares that may hold a pack, and the equations that are owed something, with how much.
data Problem { candidates: List<Square>, unpaid: List<Equation>, debts: List<Int> }

fn simplify(equations: [Equation], pack_count: Size) -> Problem {
  spec listed = all_placements(pack_count)
  claim result.debts.size == result.unpaid.size and result.candidates.all_distinct(square => square)
  claim every square in result.candidates { stays_within(result.unpaid, result.debts, square) }
  claim ways(result.candidates, pack_count, result.unpaid, result.debts, none)
    == listed.count(packs => satisfies(packs, equations))
  claim every square: Square {
    ways(result.candidates, pack_count, result.unpaid, result.debts, square)
      == listed.count(packs => satisfies(packs, equations) and packs.has(square))
  }

  proof grid.squares_are_distinct()
  owed = equations.map(equation => equation.total)
  candidates = grid.all_squares.filter(square => is_within(equations, owed, square))
  prove every wanted: Square? {
    ways(candidates, pack_count, equations, owed, wanted)
      == listed.count(packs => is_way(packs, equations, owed, wanted))
  } by {
    only_within(owed, grid.all_squares, pack_count, equations, owed, wanted)
    ways_are_listed(grid.all_squares, pack_count, equations, owed, wanted)
  }

  prove every packs in listed {
    is_way(packs, equations, owed, none) == satisfies(packs, equations)
  }

  // An equation that's owed nothing has done its work in choosing the candidates. A day can have
  // dozens, from probes that missed, and they would slow the whole count.
  unpaid = equations.filter(equation => equation.total != 0)
  debts = unpaid.map(equation => equation.total)
  prove candidates.all_distinct(square => square)
  prove every wanted: Square? {
    ways(candidates, pack_count, unpaid, debts, wanted)
      == ways(candidates, pack_count, equations, owed, wanted)
  } by {
    only_unpaid(candidates, pack_count, equations, owed, wanted)
  }

  Problem { candidates, unpaid, debts }
}

// Counts the ways to put `need` packs on `candidates` so that each equation gets what it's still
// `owed`, and adds each way to the squares that it uses.
fn count_among(
  candidates: [Square],
  need: Size,
  equations: [Equation],
  owed: [Int],
  edit by_square: PerSquare,
) -> Size {
  require owed.size == equations.size
  proved require candidates.all_distinct(square => square)
  proved require every square in candidates { stays_within(equations, owed, square) }
  claim result == ways(candidates, need, equations, owed, none)
  claim every square: Square {
    by_square[square] == (old by_square)[square] + ways(candidates, need, equations, owed, square)
  }

  debt = owed.find_where(amount => amount != 0) else {
    prove every wanted: Square? {
      ways(candidates, need, equations, owed, wanted) == free_ways(candidates, need, wanted)
    } by {
      all_free(candidates, need, equations, owed, wanted)
    }

    return count_freely(candidates, need, edit by_square)
  }

  if need == 0 {
    prove every wanted: Square? { ways(candidates, 0, equations, owed, wanted) == 0 } by {
      none_to_place(candidates, equations, owed, wanted)
    }

    return 0
  }

  // Some pack has to pay toward that debt, and few squares can. Once all the placements with such a
  // square are counted, it's left out of the rest, so that none is counted twice.
  var total: Size = 0, unused = copy candidates
  for done, payer in candidates {
    invariant unused.all_distinct(square => square)
    invariant every square in candidates[done..] { unused.has(square) }
    invariant every square in unused {
      equations[debt].weights[square] == 0 or candidates[done..].has(square)
    }

    invariant total + ways(unused, need, equations, owed, none)
      == ways(candidates, need, equations, owed, none)
    invariant every square: Square {
      by_square[square] + ways(unused, need, equations, owed, square)
        == (old by_square)[square] + ways(candidates, need, equations, owed, square)
    }

    if equations[debt].weights[payer] == 0 { continue }
    spec before = unused
    unused.retain(square => square != payer)
    left = List.filled_by(owed.size, i => owed[i] - equations[i].weights[payer])
    prove left == after_paying(equations, owed, payer)
    prove every wanted: Square? {
      ways(before, need, equations, owed, wanted)
        == ways(unused, need, equations, owed, wanted)
          + ways(unused, need - 1, equations, left, still(wanted, payer))
    } by {
      split_on(payer, before, need, equations, owed, wanted)
    }

    proof hopeless(unused, need - 1, equations, left, payer)

    found = if need == 2 {
      count_last(unused, equations, left, edit by_square)
    } else {
      others = unused.filter(square => is_within(equations, left, square))
      prove others == unused.filter(square => stays_within(equations, left, square))
      prove every wanted: Square? {
        ways(others, need - 1, equations, left, wanted)
          == ways(unused, need - 1, equations, left, wanted)
      } by {
        only_within(left, unused, need - 1, equations, left, wanted)
      }

      count_among(others, need - 1, equations, left, edit by_square)
    }

    by_square[payer] += found
    total += found
  }

  prove every wanted: Square? { ways(unused, need, equations, owed, wanted) == 0 } by {
    unpayable(debt, unused, need, equations, owed, wanted)
  }

  total
}

// The last pack has to pay just what's still owed. Most of a slow count is spent here.
fn count_last(
  candidates: [Square],
  equations: [Equation],
  owed: [Int],
  edit by_square: PerSquare,
) -> Size {
  require owed.size == equations.size
  proved require candidates.all_distinct(square => square)
  claim result == ways(candidates, 1, equations, owed, none)
  claim every square: Square {
    by_square[square] == (old by_square)[square] + ways(candidates, 1, equations, owed, square)
  }

  exact = candidates.filter(square => pays_exactly(equations, owed, square))
  prove every wanted: Square? {
    ways(candidates, 1, equations, owed, wanted) == free_ways(exact, 1, wanted)
  } by {
    one_to_place(candidates, equations, owed, wanted)
  }

  count_freely(exact, 1, edit by_square)
}

// Counts the ways when any `need` of the candidates will do, as when nothing is owed.
fn count_freely(candidates: [Square], need: Size, edit by_square: PerSquare) -> Size {
  proved require candidates.all_distinct(square => square)
  claim result == free_ways(candidates, need, none)
  claim every square: Square {
    by_square[square] == (old by_square)[square] + free_ways(candidates, need, square)
  }

  proof binomial_of_none(candidates.size)
  if need == 0 { return 1 }
  if candidates.size < need { return 0 }
  ways_each = choose(candidates.size - 1, need - 1)
  for done, square in candidates {
    invariant every other: Square {
      by_square[other]
        == (old by_square)[other] + if candidates[..done].has(other) { ways_each } else { 0 }
    }

    by_square[square] += ways_each
  }

  choose(candidates.size, need)
}

// No weight is negative, so a square that gives an equation more than it's owed can't hold a pack.
fn is_within(equations: [Equation], owed: [Int], square: Square) -> Bool {
  require owed.size == equations.size
  claim result == stays_within(equations, owed, square)

  every i, equation in equations { equation.weights[square] <= owed[i] }
}

fn pays_exactly(equations: [Equation], owed: [Int], square: Square) -> Bool {
  require owed.size == equations.size
  claim result == settles(equations, owed, square)

  every i, equation in equations { equation.weights[square] == owed[i] }
}

// The number of ways to pick `k` things out of `n`.
fn choose(n: Size, k: Size) -> Size {
  require k <= n
  claim result == binomial(n, k)

  prove if k > 0 { binomial(n, k) * k == binomial(n - 1, k - 1) * n } by { binomial_step(n, k) }
  if k == 0 { 1 } else { choose(n - 1, k - 1) * n / k }
}
