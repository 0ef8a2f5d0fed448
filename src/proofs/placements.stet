// Why `count` and `tally` are exact. `ways` is a slow count that tries each square with and without
// a pack, and each shortcut that they take has a lemma here to say that it leaves that number
// alone.
part of placements

// What's still owed to each equation once there's a pack on `square`.
spec fn after_paying(equations: [Equation], owed: [Int], square: Square) -> [Int] {
  opaque

  claim result.size == owed.size
  claim every i in 0..min(owed.size, equations.size) {
    result[i] == owed[i] - equations[i].weights[square]
  }

  range_list(0, owed.size).map(i => {
    if i < equations.size { owed[i] - equations[i].weights[square] } else { owed[i] }
  })
}

// The number of ways to put `need` packs on `squares` so that each equation gets what it's `owed`.
// If a square is `wanted`, only the ways that use it count.
spec fn ways(
  squares: [Square],
  need: Int,
  equations: [Equation],
  owed: [Int],
  wanted: Square?,
) -> Int {
  claim result >= 0

  last = squares.last()
    else return Int(need == 0 and wanted is none and every amount in owed { amount == 0 })
  rest = squares[..squares.size - 1]
  ways(rest, need, equations, owed, wanted)
    + ways(rest, need - 1, equations, after_paying(equations, owed, last), still(wanted, last))
}

// The square that's still wanted once a pack is on `taken`.
spec fn still(wanted: Square?, taken: Square) -> Square? {
  if wanted == taken { none } else { wanted }
}

// The number of ways to pick `k` things out of `n`, by Pascal's triangle.
spec fn binomial(n: Int, k: Int) -> Int {
  claim result >= 0
  claim (result > 0) == (0 <= k <= max(n, 0))

  if n <= 0 { Int(k == 0) } else { binomial(n - 1, k) + binomial(n - 1, k - 1) }
}

// The number of ways when there are no equations to satisfy.
spec fn free_ways(squares: [Square], need: Int, wanted: Square?) -> Int {
  square = wanted else return binomial(squares.size, need)
  if squares.has(square) { binomial(squares.size - 1, need - 1) } else { 0 }
}

spec fn stays_within(equations: [Equation], owed: [Int], square: Square) -> Bool {
  owed.size == equations.size
    and every i in 0..owed.size { equations[i].weights[square] <= owed[i] }
}

spec fn settles(equations: [Equation], owed: [Int], square: Square) -> Bool {
  owed.size == equations.size
    and every i in 0..owed.size { equations[i].weights[square] == owed[i] }
}

proof fn binomial_of_none(n: Int) { claim binomial(n, 0) == 1 }

proof fn binomial_of_one(n: Int) {
  claim binomial(n, 1) == max(n, 0)

  if n > 0 {
    binomial_of_one(n - 1)
    binomial_of_none(n - 1)
  }
}

// The identity that `choose` uses.
proof fn binomial_step(n: Int, k: Int) {
  require n >= 1
  claim binomial(n, k) * k == binomial(n - 1, k - 1) * n

  if n > 1 {
    binomial_step(n - 1, k)
    binomial_step(n - 1, k - 1)
  }
}

// The ways either leave `payer` empty or put a pack on it.
proof fn split_on(
  payer: Square,
  squares: [Square],
  need: Int,
  equations: [Equation],
  owed: [Int],
  wanted: Square?,
) {
  require owed.size == equations.size
  require squares.all_distinct(square => square), squares.has(payer)

  spec others = squares.filter(square => square != payer)
  claim ways(squares, need, equations, owed, wanted)
    == ways(others, need, equations, owed, wanted) + ways(
      others,
      need - 1,
      equations,
      after_paying(equations, owed, payer),
      still(wanted, payer),
    )

  (rest, last) = (squares[..squares.size - 1], squares[squares.size - 1])
  if last == payer {
    prove others == rest
  } else {
    prove after_paying(equations, after_paying(equations, owed, last), payer)
      == after_paying(equations, after_paying(equations, owed, payer), last)
    split_on(payer, rest, need, equations, owed, wanted)
    split_on(
      payer,
      rest,
      need - 1,
      equations,
      after_paying(equations, owed, last),
      still(wanted, last),
    )
  }
}

// There's no way if an equation has been overpaid, if too many packs were placed, or if the wanted
// square isn't on offer.
proof fn hopeless(
  squares: [Square],
  need: Int,
  equations: [Equation],
  owed: [Int],
  wanted: Square?,
) {
  require owed.size == equations.size
  require need < 0
    or (any amount in owed { amount < 0 })
    or (wanted is some(square) and not squares.has(square))
  claim ways(squares, need, equations, owed, wanted) == 0

  if squares.last() is some(last) {
    rest = squares[..squares.size - 1]
    hopeless(rest, need, equations, owed, wanted)
    hopeless(rest, need - 1, equations, after_paying(equations, owed, last), still(wanted, last))
  }
}

// Nor is there if no square pays toward a debt.
proof fn unpayable(
  debt: Int,
  squares: [Square],
  need: Int,
  equations: [Equation],
  owed: [Int],
  wanted: Square?,
) {
  require 0 <= debt < owed.size == equations.size, owed[debt] != 0
  require every square in squares { equations[debt].weights[square] == 0 }
  claim ways(squares, need, equations, owed, wanted) == 0

  if squares.last() is some(last) {
    rest = squares[..squares.size - 1]
    unpayable(debt, rest, need, equations, owed, wanted)
    unpayable(
      debt,
      rest,
      need - 1,
      equations,
      after_paying(equations, owed, last),
      still(wanted, last),
    )
  }
}

// With no packs left to place, it doesn't matter which squares are on offer.
proof fn none_to_place(squares: [Square], equations: [Equation], owed: [Int], wanted: Square?) {
  require owed.size == equations.size
  claim ways(squares, 0, equations, owed, wanted) == ways([], 0, equations, owed, wanted)

  if squares.last() is some(last) {
    rest = squares[..squares.size - 1]
    none_to_place(rest, equations, owed, wanted)
    hopeless(rest, -1, equations, after_paying(equations, owed, last), still(wanted, last))
  }
}

// With one left, each square that gives every equation just what it's owed is a way.
proof fn one_to_place(squares: [Square], equations: [Equation], owed: [Int], wanted: Square?) {
  require owed.size == equations.size, squares.all_distinct(square => square)
  claim ways(squares, 1, equations, owed, wanted)
    == free_ways(squares.filter(square => settles(equations, owed, square)), 1, wanted)

  if squares.last() is some(last) {
    rest = squares[..squares.size - 1]
    one_to_place(rest, equations, owed, wanted)
    none_to_place(rest, equations, after_paying(equations, owed, last), still(wanted, last))
    binomial_of_none(rest.count(square => settles(equations, owed, square)))
  }
}

// No way uses a square that gives an equation more than `limits`, if that's at least what's owed.
proof fn only_within(
  limits: [Int],
  squares: [Square],
  need: Int,
  equations: [Equation],
  owed: [Int],
  wanted: Square?,
) {
  require limits.size == owed.size == equations.size
  require every i in 0..owed.size { owed[i] <= limits[i] }
  claim ways(
    squares.filter(square => stays_within(equations, limits, square)),
    need,
    equations,
    owed,
    wanted,
  ) == ways(squares, need, equations, owed, wanted)

  if squares.last() is some(last) {
    rest = squares[..squares.size - 1]
    left = after_paying(equations, owed, last)
    only_within(limits, rest, need, equations, owed, wanted)
    if stays_within(equations, limits, last) {
      only_within(limits, rest, need - 1, equations, left, still(wanted, last))
    } else {
      hopeless(rest, need - 1, equations, left, still(wanted, last))
    }
  }
}

// When nothing is owed and no square gives anything, every choice of squares is a way.
proof fn all_free(
  squares: [Square],
  need: Int,
  equations: [Equation],
  owed: [Int],
  wanted: Square?,
) {
  require owed.size == equations.size, every amount in owed { amount == 0 }
  require squares.all_distinct(square => square)
  require every square in squares { stays_within(equations, owed, square) }
  claim ways(squares, need, equations, owed, wanted) == free_ways(squares, need, wanted)

  if squares.last() is some(last) {
    rest = squares[..squares.size - 1]
    prove after_paying(equations, owed, last) == owed
    all_free(rest, need, equations, owed, wanted)
    all_free(rest, need - 1, equations, owed, still(wanted, last))
  }
}

spec fn is_way(packs: [Square], equations: [Equation], owed: [Int], wanted: Square?) -> Bool {
  owed.size == equations.size
    and (every i in 0..owed.size { weigh(equations[i], packs) == owed[i] })
    and if wanted is some(square) { packs.has(square) }
}

// `ways` gives the same number as listing every choice of squares, and testing each.
proof fn ways_are_listed(
  squares: [Square],
  need: Int,
  equations: [Equation],
  owed: [Int],
  wanted: Square?,
) {
  require owed.size == equations.size
  claim ways(squares, need, equations, owed, wanted)
    == choices(squares, need).count(packs => is_way(packs, equations, owed, wanted))

  if squares.last() is some(last) {
    rest = squares[..squares.size - 1]
    left = after_paying(equations, owed, last)
    ways_are_listed(rest, need, equations, owed, wanted)
    ways_are_listed(rest, need - 1, equations, left, still(wanted, last))
    prove every packs in choices(rest, need - 1) {
      is_way(packs + [last], equations, owed, wanted)
        == is_way(packs, equations, left, still(wanted, last))
    }

    prove choices(rest, need - 1)
        .map(packs => packs + [last])
        .count(packs => is_way(packs, equations, owed, wanted))
      == choices(rest, need - 1).count(packs => is_way(packs, equations, left, still(wanted, last)))
  }
}

// An equation that's owed nothing can be left out, if no square gives it anything.
proof fn only_unpaid(
  squares: [Square],
  need: Int,
  equations: [Equation],
  owed: [Int],
  wanted: Square?,
) {
  require owed == equations.map(equation => equation.total)
  require squares.all_distinct(square => square)
  require every square in squares { stays_within(equations, owed, square) }

  spec unpaid = equations.filter(equation => equation.total != 0)
  spec debts = unpaid.map(equation => equation.total)
  claim ways(squares, need, unpaid, debts, wanted) == ways(squares, need, equations, owed, wanted)

  ways_are_listed(squares, need, unpaid, debts, wanted)
  ways_are_listed(squares, need, equations, owed, wanted)
  choices_are_placements(squares, need)
  prove every packs in choices(squares, need) {
    is_way(packs, unpaid, debts, wanted) == is_way(packs, equations, owed, wanted)
  } by {
    prove every equation in equations {
      if equation.total == 0 { weigh(equation, packs) == 0 }
    }
  }
}

proof fn choices_are_placements(squares: [Square], need: Int) {
  require squares.all_distinct(square => square)
  claim every packs in choices(squares, need) {
    is_placement(packs, need) and need <= squares.size and every pack in packs { squares.has(pack) }
  }

  if squares.last() is some(last) {
    rest = squares[..squares.size - 1]
    choices_are_placements(rest, need)
    choices_are_placements(rest, need - 1)
  }
}

// Whichever squares are picked out, `choices` has them.
proof fn picked_is_a_choice(squares: [Square], packs: [Square]) {
  spec picked = squares.filter(square => packs.has(square))
  claim choices(squares, picked.size).has(picked)

  if squares.last() is some(last) {
    rest = squares[..squares.size - 1]
    picked_is_a_choice(rest, packs)
  }
}

proof fn picks_each_once(squares: [Square], packs: [Square]) {
  require squares.all_distinct(square => square), packs.all_distinct(pack => pack)
  require every pack in packs { squares.has(pack) }

  spec picked = squares.filter(square => packs.has(square))
  claim is_permutation(picked, packs)

  prove picked.all_distinct(square => square)
}

proof fn chosen_once(squares: [Square], need: Int, packs: [Square]) {
  require squares.all_distinct(square => square)
  claim choices(squares, need).count(listed => agree_on(squares, listed, packs)) <= 1

  if squares.last() is some(last) {
    rest = squares[..squares.size - 1]
    chosen_once(rest, need, packs)
    chosen_once(rest, need - 1, packs)
    choices_are_placements(rest, need)
    prove every listed in choices(rest, need) {
      agree_on(squares, listed, packs) == (agree_on(rest, listed, packs) and not packs.has(last))
    }

    prove every listed in choices(rest, need - 1) {
      agree_on(squares, listed + [last], packs)
        == (agree_on(rest, listed, packs) and packs.has(last))
    }

    prove choices(rest, need).count(listed => agree_on(squares, listed, packs))
      <= Int(not packs.has(last))
    prove choices(rest, need - 1)
        .map(listed => listed + [last])
        .count(listed => agree_on(squares, listed, packs))
      <= Int(packs.has(last))
  }
}

proof fn in_any_order(
  squares: [Square],
  reordered: [Square],
  need: Int,
  equations: [Equation],
  owed: [Int],
) {
  require owed.size == equations.size
  require squares.all_distinct(square => square), reordered.all_distinct(square => square)
  require every square: Square { squares.has(square) == reordered.has(square) }
  claim ways(squares, need, equations, owed, none) == ways(reordered, need, equations, owed, none)

  if squares.last() is some(last) {
    (rest, others) = (squares[..squares.size - 1], reordered.filter(square => square != last))
    split_on(last, reordered, need, equations, owed, none)
    in_any_order(rest, others, need, equations, owed)
    in_any_order(rest, others, need - 1, equations, after_paying(equations, owed, last))
  }
}

spec fn are_all_within(equations: [Equation], limits: [Int], squares: [Square]) -> Bool {
  limits.size == equations.size
    and (every limit in limits { limit >= 0 })
    and every square in squares { stays_within(equations, limits, square) }
}

// There's no way if a debt is more than `need` of the heaviest squares would pay.
proof fn out_of_reach(
  limits: [Int],
  squares: [Square],
  need: Int,
  equations: [Equation],
  owed: [Int],
) {
  require owed.size == equations.size, are_all_within(equations, limits, squares)
  require any i in 0..owed.size { owed[i] < 0 or owed[i] > need * limits[i] }
  claim ways(squares, need, equations, owed, none) == 0

  if squares.last() is some(last) {
    rest = squares[..squares.size - 1]
    out_of_reach(limits, rest, need, equations, owed)
    out_of_reach(limits, rest, need - 1, equations, after_paying(equations, owed, last))
  }
}
