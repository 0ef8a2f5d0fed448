// Counts the placements in all, and not on each square. That can be done quickly enough to follow a
// held key, since placements that still owe the same can share the rest of their count.
part of placements

pub fn tally(equations: [Equation], pack_count: Size) -> Size {
  Problem { candidates, unpaid, debts } = simplify(equations, pack_count)

  // The heaviest squares are settled first, so it's soon clear when the rest can't pay a debt.
  squares = candidates.sorted_by(square => unpaid.map(equation => equation.weights[square]))
  var known = Known()
  Lineup(squares, unpaid).tally(squares.size, pack_count, debts, edit known)
}

// `heaviest[n]` has each equation's largest weight on the first n squares.
type Lineup { squares: List<Square>, equations: List<Equation>, heaviest: List<List<Size>> }

fn Lineup.new(squares: [Square], equations: [Equation]) -> Lineup {
  var heaviest: List<List<Size>> = [List.filled(equations.size, 0)]
  for n, square in squares {
    heaviest.push(
      List.filled_by(equations.size, i => max(heaviest[n][i], equations[i].weights[square]))
    )
  }

  Lineup { squares, equations, heaviest }
}

// The results of `Lineup.tally` so far, by its arguments.
type Known = Map<(Size, Size, List<Int>), Size>

// Counts the ways to put `need` packs on the first n squares so that each equation gets what it's
// still `owed`.
fn Lineup.tally(self, n: Size, need: Size, owed: [Int], edit known: Known) -> Size {
  if not every i, amount in owed { 0 <= amount <= need * @heaviest[n][i] } { return 0 }
  if need == 0 { return 1 }
  if n == 0 { return 0 }
  if need == 1 {
    return @squares[..n].count(square => pays_exactly(@equations, owed, square))
  }

  key: (Size, Size, List<Int>) = (n, need, copy owed)
  if known.get(key) is some(found) { return found }
  left = List.filled_by(owed.size, i => owed[i] - @equations[i].weights[@squares[n - 1]])
  total: Size = @tally(n - 1, need, owed, edit known) + @tally(n - 1, need - 1, left, edit known)
  known[key] = total
  total
}
