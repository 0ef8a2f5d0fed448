// Counts the placements in all, and not on each square. That can be done quickly enough to follow a
// held key, since placements that still owe the same can share the rest of their count.
part of placements

pub fn tally(equations: [Equation], pack_count: Size) -> Size {
  claim result == all_placements(pack_count).count(packs => satisfies(packs, equations))

  Problem { candidates, unpaid, debts } = simplify(equations, pack_count)

  // The heaviest squares are settled first, so it's soon clear when the rest can't pay a debt.
  spec unsorted = candidates
  squares = candidates.sorted_by(square => unpaid.map(equation => equation.weights[square]))
  proof in_any_order(squares, unsorted, pack_count, unpaid, debts)
  var known = Known()
  Lineup(squares, unpaid).tally(squares.size, pack_count, debts, edit known)
}

// `heaviest[n]` has each equation's largest weight on the first n squares.
type Lineup { squares: [Square], equations: [Equation], heaviest: List<List<Int>> }
  claim @squares.all_distinct(square => square) and @heaviest.size == @squares.size + 1
  claim every n, limits in @heaviest { are_all_within(@equations, limits, @squares[..n]) }

fn Lineup.new(squares: [Square], equations: [Equation]) -> Lineup {
  proved require squares.all_distinct(square => square)
  claim result.squares == squares and result.equations == equations

  var heaviest: List<List<Int>> = [List.filled(equations.size, 0)]
  for n, square in squares {
    heaviest.push(
      List.filled_by(equations.size, i => max(heaviest[n][i], equations[i].weights[square]))
    )
  }

  Lineup { squares, equations, heaviest }
}

// The results of `Lineup.tally` so far, by its arguments.
type Known = Map<(Size, Size, List<Int>), Size>

spec fn Lineup.agrees_with(self, known: Known) -> Bool {
  every key, found in known {
    key.0 <= @squares.size and found == ways(@squares[..key.0], key.1, @equations, key.2, none)
  }
}

// Counts the ways to put `need` packs on the first n squares so that each equation gets what it's
// still `owed`.
fn Lineup.tally(self, n: Size, need: Size, owed: [Int], edit known: Known) -> Size {
  proved require n <= @squares.size and owed.size == @equations.size
  proved require @agrees_with(known)
  claim @agrees_with(known)
  claim result == ways(@squares[..n], need, @equations, owed, none)

  if not every i, amount in owed { 0 <= amount <= need * @heaviest[n][i] } {
    proof out_of_reach(@heaviest[n], @squares[..n], need, @equations, owed)
    return 0
  }

  proof none_to_place(@squares[..n], @equations, owed, none)
  proof one_to_place(@squares[..n], @equations, owed, none)
  proof binomial_of_one(@squares[..n].count(square => settles(@equations, owed, square)))
  if need == 0 { return 1 }
  if n == 0 { return 0 }
  if need == 1 {
    return @squares[..n].count(square => pays_exactly(@equations, owed, square))
  }

  key: (Size, Size, List<Int>) = (n, need, copy owed)
  if known.get(key) is some(found) { return found }
  left = List.filled_by(owed.size, i => owed[i] - @equations[i].weights[@squares[n - 1]])
  prove left == after_paying(@equations, owed, @squares[n - 1])
  total: Size = @tally(n - 1, need, owed, edit known) + @tally(n - 1, need - 1, left, edit known)
  known[key] = total
  total
}
