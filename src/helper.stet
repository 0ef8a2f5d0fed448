// The helper map: what the clues say about each square. It's never told where the packs are.
import ./clue { Clue }
import ./grid { Square, square_count }
import ./ground { Ground }
import ./placements { Census, Equation, PerSquare, is_placement, weigh }
import ./scent

pub type Verdict =
  | cleared
  // This share of the placements that fit put a pack there, rounded down.
  | open(percent: Int)
  | certain

pub data HelperMap { census: Census }

pub fn survey(terrain: Ground, clues: [Clue], pack_count: Size) -> HelperMap {
  // A square is cleared only when no placement of the packs that fits the clues puts one there.
  claim every packs: [Square] {
    if is_placement(packs, pack_count)
        and every known in clues { clue.fits(known, terrain, packs) } {
      every pack in packs { result.verdict(pack) is not :cleared }
    }
  }

  equations = clues.map(known => to_equation(known, terrain))
  HelperMap { census: placements.count(equations, pack_count) }
}

pub fn HelperMap.verdict(self, square: Square) -> Verdict {
  ways = @census.by_square[square]
  if ways == 0 { return :cleared }
  if ways == @census.placements { :certain } else { :open(100 * ways / @census.placements) }
}

// How many placements of the packs fit the clues.
pub fn HelperMap.placements(self) -> Size { @census.placements }

// How many squares may hold a pack, or are sure to.
pub fn HelperMap.squares_left(self) -> Int {
  grid.all_squares.count(square => @verdict(square) is not :cleared)
}

fn to_equation(known: Clue, terrain: Ground) -> Equation {
  claim every packs: [Square] {
    if packs.all_distinct(pack => pack) {
      clue.fits(known, terrain, packs) == (weigh(result, packs) == result.total)
    }
  }

  var weights: PerSquare = [0; square_count]
  match known {
    :reading(nose, air, points) => {
      for pack in 0..square_count {
        invariant every done in 0..pack {
          weights[done] == scent.strength(terrain, air, done, nose)
        }

        weights[pack] = scent.strength(terrain, air, pack, nose)
      }

      Equation { weights, total: points }
    }
    :check(square, _, has_pack) => {
      weights[square] = 1
      Equation { weights, total: if has_pack { 1 } else { 0 } }
    }
  }
}
