// What the team can learn about the packs.
import ./grid { Square }
import ./ground { Ground }
import ./scent { Sniff }

pub type Tool = probe | shovel

pub type Clue =
  | reading(sniff: Sniff, points: Int)
  | check(square: Square, tool: Tool, has_pack: Bool)

// Whether packs on these squares would have given this clue.
pub spec fn fits(clue: Clue, terrain: Ground, packs: [Square]) -> Bool {
  match clue {
    :reading(sniff, points) => packs.sum(pack => sniff.points_from(terrain, pack)) == points
    :check(square, _, has_pack) => packs.has(square) == has_pack
  }
}

pub spec fn all_fit(clues: [Clue], terrain: Ground, packs: [Square]) -> Bool {
  every known in clues { fits(known, terrain, packs) }
}

// Where the clue was taken.
pub fn Clue.square(self) -> Square {
  match self {
    :reading(sniff, _) => sniff.nose
    :check(square, _, _) => square
  }
}
