// Counts the ways to place the packs that satisfy some equations. It knows nothing of dogs or snow.
//
// A placement is a set of squares, with one pack on each.
import ./grid { Square, square_count }

pub type PerSquare = [Size; square_count]

// The weights of the squares that hold packs add up to `total`.
pub data Equation { weights: PerSquare, total: Int }

pub data Census {
  placements: Size,
  // For each square, how many of those placements put a pack there.
  by_square: PerSquare,
}

pub spec fn is_placement(packs: [Square], pack_count: Int) -> Bool {
  packs.size == pack_count and packs.all_distinct(pack => pack)
}

pub spec fn weigh(equation: Equation, packs: [Square]) -> Int {
  packs.sum(pack => equation.weights[pack])
}

pub fn count(equations: [Equation], pack_count: Size) -> Census {
  // No placement that satisfies the equations is missed.
  claim every packs: [Square] {
    if is_placement(packs, pack_count)
        and every equation in equations { weigh(equation, packs) == equation.total } {
      every pack in packs { result.by_square[pack] > 0 }
    }
  }

  owed = equations.map(equation => equation.total)
  candidates = grid.all_squares.filter(square => is_within(equations, owed, square))
  prove every packs: [Square] {
    if every equation in equations { weigh(equation, packs) == equation.total } {
      every pack in packs { candidates.has(pack) }
    }
  } by {
    prove every pack in packs {
      every i in 0..equations.size { equations[i].weights[pack] <= owed[i] }
    }

    prove every pack in packs {
      grid.all_squares[pack] == pack and is_within(equations, owed, pack)
    }
  }

  var by_square: PerSquare = [0; square_count]
  placements = count_among(candidates, pack_count, equations, owed, edit by_square)
  Census { placements, by_square }
}

// Whether `packs` is one of the ways that `count_among` has to count.
spec fn is_way(
  packs: [Square],
  candidates: [Square],
  need: Int,
  equations: [Equation],
  owed: [Int],
) -> Bool {
  is_placement(packs, need)
    and every pack in packs { candidates.has(pack) }
    and owed.size == equations.size
    and every i in 0..equations.size { weigh(equations[i], packs) == owed[i] }
}

// Counts the ways to put `need` packs on `candidates` so that each equation gets what it's still
// `owed`, and adds each way to the squares that it uses. No candidate gives more than is owed.
fn count_among(
  candidates: [Square],
  need: Size,
  equations: [Equation],
  owed: [Int],
  edit by_square: PerSquare,
) -> Size {
  require owed.size == equations.size
  claim every square in 0..square_count { by_square[square] >= (old by_square)[square] }
  claim every packs: [Square] {
    if is_way(packs, candidates, need, equations, owed) {
      result > 0 and every pack in packs { by_square[pack] > 0 }
    }
  }

  debt = owed.find_where(amount => amount != 0)
    else return count_freely(candidates, need, edit by_square)
  if need == 0 { return 0 }

  // Some pack has to pay toward that debt, and few squares can. Once all the placements with such a
  // square are counted, it's left out of the rest, so that none is counted twice.
  var total: Size = 0, unused = copy candidates
  for done, payer in candidates {
    invariant every square in 0..square_count { by_square[square] >= (old by_square)[square] }
    invariant every square in unused {
      equations[debt].weights[square] == 0 or candidates[done..].has(square)
    }

    invariant every packs: [Square] {
      if is_way(packs, candidates, need, equations, owed) {
        is_way(packs, unused, need, equations, owed)
          or (total > 0 and every pack in packs { by_square[pack] > 0 })
      }
    }

    if equations[debt].weights[payer] == 0 { continue }
    spec before = unused
    unused.retain(square => square != payer)
    left = List.filled_by(owed.size, i => owed[i] - equations[i].weights[payer])
    others: List<Square> = if need == 1 {
      []
    } else {
      unused.filter(square => is_within(equations, left, square))
    }

    ways = count_among(others, need - 1, equations, left, edit by_square)
    by_square[payer] += ways
    total += ways
    prove every packs: [Square] {
      if is_way(packs, before, need, equations, owed) and packs.has(payer) {
        total > 0 and every pack in packs { by_square[pack] > 0 }
      }
    } by {
      if packs.find(payer) is some(at) {
        rest_is_way(packs, at, before, others, equations, owed, left)
      }
    }
  }

  prove every packs: [Square] { not is_way(packs, unused, need, equations, owed) } by {
    weightless(equations[debt], packs)
  }

  total
}

// When nothing is owed, the candidates all weigh nothing, so any `need` of them will do.
fn count_freely(candidates: [Square], need: Size, edit by_square: PerSquare) -> Size {
  claim every square in 0..square_count { by_square[square] >= (old by_square)[square] }
  claim every packs: [Square] {
    if is_placement(packs, need) and every pack in packs { candidates.has(pack) } {
      result > 0 and every pack in packs { by_square[pack] > 0 }
    }
  } by {
    pigeonhole(packs, pack => pack, candidates)
  }

  if need == 0 { return 1 }
  if candidates.size < need { return 0 }
  ways_each = choose(candidates.size - 1, need - 1)
  for square in candidates { by_square[square] += ways_each }
  choose(candidates.size, need)
}

// No weight is negative, so a square that gives an equation more than it's owed can't hold a pack.
fn is_within(equations: [Equation], owed: [Int], square: Square) -> Bool {
  require owed.size == equations.size

  every i, equation in equations { equation.weights[square] <= owed[i] }
}

// The number of ways to pick `k` things out of `n`.
fn choose(n: Size, k: Size) -> Size {
  require k <= n
  claim result >= 1

  if k == 0 { 1 } else { choose(n - 1, k - 1) * n / k }
}

// Taking one pack out of a way leaves a way to pay what's then left, from the squares within that.
proof fn rest_is_way(
  packs: [Square],
  at: Int,
  before: [Square],
  others: [Square],
  equations: [Equation],
  owed: [Int],
  left: [Int],
) {
  require 0 <= at < packs.size, is_way(packs, before, packs.size, equations, owed)
  require left.size == owed.size
  require every i in 0..left.size { left[i] == owed[i] - equations[i].weights[packs[at]] }
  require packs.size == 1 or every square in before {
    if square != packs[at] and every i in 0..left.size { equations[i].weights[square] <= left[i] } {
      others.has(square)
    }
  }

  claim is_way(packs.without(at), others, packs.size - 1, equations, left)
  claim every pack in packs { pack == packs[at] or packs.without(at).has(pack) }
}

proof fn none_outweighs_all(equation: Equation, packs: [Square]) {
  about weigh
  claim every pack in packs { equation.weights[pack] <= weigh(equation, packs) }
}

proof fn weightless(equation: Equation, packs: [Square]) {
  claim if every pack in packs { equation.weights[pack] == 0 } { weigh(equation, packs) == 0 }
}
