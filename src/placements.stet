// Counts the ways to place the packs that satisfy some equations. It knows nothing of dogs or snow.
//
// A placement is a set of squares, with one pack on each.
import ./grid { Square, square_count }

pub type PerSquare = [Size; square_count]

// The weights of the squares that hold packs add up to `total`.
pub data Equation { weights: PerSquare, total: Int }

pub data Census {
  placements: Size,
  // For each square, how many of those placements put a pack there.
  by_square: PerSquare,
}

pub fn count(equations: [Equation], pack_count: Size) -> Census {
  owed = equations.map(equation => equation.total)
  candidates = grid.all_squares.filter(square => is_within(equations, owed, square))
  var by_square: PerSquare = [0; square_count]
  placements = count_among(candidates, pack_count, equations, owed, edit by_square)
  Census { placements, by_square }
}

// Counts the ways to put `need` packs on `candidates` so that each equation gets what it's still
// `owed`, and adds each way to the squares that it uses. No candidate gives more than is owed.
fn count_among(
  candidates: [Square],
  need: Size,
  equations: [Equation],
  owed: [Int],
  edit by_square: PerSquare,
) -> Size {
  require owed.size == equations.size

  debt = owed.find_where(amount => amount != 0)
    else return count_freely(candidates, need, edit by_square)
  if need == 0 { return 0 }

  // Some pack has to pay toward that debt, and few squares can. Once all the placements with such a
  // square are counted, it's left out of the rest, so that none is counted twice.
  var total: Size = 0, unused = copy candidates
  for payer in candidates {
    if equations[debt].weights[payer] == 0 { continue }
    unused.retain(square => square != payer)
    left = List.filled_by(owed.size, i => owed[i] - equations[i].weights[payer])
    others: List<Square> = if need == 1 {
      []
    } else {
      unused.filter(square => is_within(equations, left, square))
    }

    ways = count_among(others, need - 1, equations, left, edit by_square)
    by_square[payer] += ways
    total += ways
  }

  total
}

// When nothing is owed, the candidates all weigh nothing, so any `need` of them will do.
fn count_freely(candidates: [Square], need: Size, edit by_square: PerSquare) -> Size {
  if need == 0 { return 1 }
  if candidates.size < need { return 0 }
  ways_each = choose(candidates.size - 1, need - 1)
  for square in candidates { by_square[square] += ways_each }
  choose(candidates.size, need)
}

// No weight is negative, so a square that gives an equation more than it's owed can't hold a pack.
fn is_within(equations: [Equation], owed: [Int], square: Square) -> Bool {
  require owed.size == equations.size

  every i, equation in equations { equation.weights[square] <= owed[i] }
}

// The number of ways to pick `k` things out of `n`.
fn choose(n: Size, k: Size) -> Size {
  require k <= n

  if k == 0 { 1 } else { choose(n - 1, k - 1) * n / k }
}
