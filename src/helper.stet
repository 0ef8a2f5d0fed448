// The helper map: what the clues say about each square. It's never told where the packs are.
import ./clue { Clue }
import ./grid { Square, square_count }
import ./ground { Ground }
import ./placements {
  Census, Equation, PerSquare, all_placements, as_listed, is_placement, satisfies, weigh,
}

pub type Verdict =
  | cleared
  // This share of the placements that fit put a pack there, rounded down.
  | open(percent: Int)
  | certain

pub type HelperMap { pub readonly census: Census }
  claim every ways in @census.by_square { ways <= @census.placements }

// The placements of the packs that would have given all of these clues.
pub spec fn fitting(terrain: Ground, clues: [Clue], pack_count: Int) -> [[Square]] {
  all_placements(pack_count).filter(packs => clue.all_fit(clues, terrain, packs))
}

// Whether the map has counted just the placements that fit these clues, in all and on each square.
pub spec fn HelperMap.is_exact(self, terrain: Ground, clues: [Clue], pack_count: Int) -> Bool {
  opaque
  fits = fitting(terrain, clues, pack_count)
  @census.placements == fits.size and every square in 0..square_count {
    @census.by_square[square] == fits.count(packs => packs.has(square))
  }
}

pub fn survey(terrain: Ground, clues: [Clue], pack_count: Size) -> HelperMap {
  claim result.is_exact(terrain, clues, pack_count)

  // The brief's rule: a square is cleared only when no placement of the packs that fits the clues
  // puts one there. It follows from the claim above, and Search needs it in this form to show that
  // a real pack's square is never cleared.
  claim every packs: [Square] {
    if is_placement(packs, pack_count) and clue.all_fit(clues, terrain, packs) {
      every pack in packs { result.verdict(pack) is not :cleared }
    }
  } by {
    prove every pack in packs { result.verdict(pack) is not :cleared } by {
      verdicts_are_right(result, terrain, clues, pack_count, pack)
    }
  }

  equations = clues.map(known => to_equation(known, terrain))
  proof placements.only_placements_are_listed(pack_count)
  prove every packs in all_placements(pack_count) {
    satisfies(packs, equations) == clue.all_fit(clues, terrain, packs)
  }

  HelperMap { census: placements.count(equations, pack_count) }
}

// What an exact map tells the player about a square, whatever the clues are.
pub proof fn verdicts_are_right(
  map: HelperMap,
  terrain: Ground,
  clues: [Clue],
  pack_count: Size,
  square: Square,
) {
  require map.is_exact(terrain, clues, pack_count)

  spec fits = fitting(terrain, clues, pack_count)

  // It's cleared when no placement that fits puts a pack there, and only then.
  claim (map.verdict(square) is :cleared) == not any packs: [Square] {
    is_placement(packs, pack_count) and clue.all_fit(clues, terrain, packs) and packs.has(square)
  }

  // It's certain when some placement fits, and every one that does puts a pack there.
  claim (map.verdict(square) is :certain)
    == (not fits.is_empty() and every packs: [Square] {
      if is_placement(packs, pack_count) and clue.all_fit(clues, terrain, packs) {
        packs.has(square)
      }
    })

  // Otherwise its chance is the share of them that do, rounded down.
  claim if map.verdict(square) is :open(percent) {
    is_percentage(percent, fits.count(packs => packs.has(square)), fits.size)
  }

  placements.only_placements_are_listed(pack_count)
  prove every packs in fits {
    is_placement(packs, pack_count) and clue.all_fit(clues, terrain, packs)
  }

  prove every packs: [Square] {
    if is_placement(packs, pack_count) and clue.all_fit(clues, terrain, packs) {
      fits.has(as_listed(packs)) and as_listed(packs).has(square) == packs.has(square)
    }
  } by {
    placements.every_placement_is_listed(packs)
    prove every known in clues { clue.fits(known, terrain, as_listed(packs)) } by {
      order_is_ignored(known, terrain, as_listed(packs), packs)
    }
  }

  prove map.census.placements == fits.size
    and map.census.by_square[square] == fits.count(packs => packs.has(square))
  if fits.first_where(packs => packs.has(square)) is some(with_pack) {
    prove is_placement(with_pack, pack_count) and clue.all_fit(clues, terrain, with_pack)
  }

  if fits.first_where(packs => not packs.has(square)) is some(without) {
    prove is_placement(without, pack_count) and clue.all_fit(clues, terrain, without)
  }
}

proof fn order_is_ignored(known: Clue, terrain: Ground, packs: [Square], reordered: [Square]) {
  require is_permutation(packs, reordered)
  claim clue.fits(known, terrain, packs) == clue.fits(known, terrain, reordered)
}

pub fn HelperMap.verdict(self, square: Square) -> Verdict {
  claim never panics

  ways = @census.by_square[square]
  if ways == 0 { return :cleared }
  if ways == @census.placements { :certain } else { :open(100 * ways / @census.placements) }
}

// How many placements of the packs fit the clues.
pub fn HelperMap.placements(self) -> Size { @census.placements }

// How many squares may hold a pack, or are sure to.
pub fn HelperMap.squares_left(self) -> Int {
  grid.all_squares.count(square => @verdict(square) is not :cleared)
}

// Whether `percent` is this share of the whole, rounded down.
pub spec fn is_percentage(percent: Int, share: Int, whole: Int) -> Bool {
  percent * whole <= 100 * share < (percent + 1) * whole
}

// Of the placements that fit the clues, the percentage that put a pack on one of these squares,
// rounded down.
pub fn HelperMap.chance_of_any(
  self,
  squares: [Square],
  terrain: Ground,
  clues: [Clue],
  pack_count: Size,
) -> Int {
  proved require @is_exact(terrain, clues, pack_count)

  spec fits = fitting(terrain, clues, pack_count)
  claim is_percentage(result, fits.count(packs => packs.any(pack => squares.has(pack))), fits.size)

  var all_empty = Equation { weights: [0; square_count], total: 0 }
  for square in 0..square_count {
    invariant all_empty.total == 0
    invariant every done in 0..square { all_empty.weights[done] == Int(squares.has(done)) }

    all_empty.weights[square] = Int(squares.has(square))
  }

  equations = clues.map(known => to_equation(known, terrain)) + [all_empty]
  proof placements.only_placements_are_listed(pack_count)
  prove every packs in all_placements(pack_count) {
    satisfies(packs, equations)
      == (clue.all_fit(clues, terrain, packs) and not packs.any(pack => squares.has(pack)))
  } by {
    prove (weigh(all_empty, packs) == 0) == not packs.any(pack => squares.has(pack))
    prove satisfies(packs, equations[..clues.size]) == clue.all_fit(clues, terrain, packs)
  }

  misses = placements.tally(equations, pack_count)
  prove misses == fits.count(packs => not packs.any(pack => squares.has(pack)))
  prove @placements() - misses == fits.count(packs => packs.any(pack => squares.has(pack)))
  100 * (@placements() - misses) / @placements()
}

fn to_equation(known: Clue, terrain: Ground) -> Equation {
  claim every packs: [Square] {
    if packs.all_distinct(pack => pack) {
      clue.fits(known, terrain, packs) == (weigh(result, packs) == result.total)
    }
  }

  var weights: PerSquare = [0; square_count]
  match known {
    :reading(sniff, points) => {
      for pack in 0..square_count {
        invariant every done in 0..pack { weights[done] == sniff.points_from(terrain, done) }

        weights[pack] = sniff.points_from(terrain, pack)
      }

      Equation { weights, total: points }
    }
    :check(square, _, has_pack) => {
      weights[square] = 1
      Equation { weights, total: if has_pack { 1 } else { 0 } }
    }
  }
}
