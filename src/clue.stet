// What the team can learn about the packs.
import ./grid { Square }
import ./ground { Ground }
import ./scent
import ./wind { Wind }

pub type Tool = probe | shovel

pub type Clue =
  | reading(nose: Square, air: Wind, points: Int)
  | check(square: Square, tool: Tool, has_pack: Bool)

// Whether packs on these squares would have given this clue.
pub spec fn fits(clue: Clue, terrain: Ground, packs: [Square]) -> Bool {
  match clue {
    :reading(nose, air, points) =>
      packs.sum(pack => scent.strength(terrain, air, pack, nose)) == points
    :check(square, _, has_pack) => packs.has(square) == has_pack
  }
}

pub spec fn all_fit(clues: [Clue], terrain: Ground, packs: [Square]) -> Bool {
  every known in clues { fits(known, terrain, packs) }
}

// Where the clue was taken.
pub fn Clue.square(self) -> Square {
  match self {
    :reading(nose, _, _) => nose
    :check(square, _, _) => square
  }
}
