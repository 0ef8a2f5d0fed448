// The lie of the land: how high each square is, and how hard its snow is to cross.
import random { Rng }
import ./grid { Square, square_count }

pub const max_height = 5
pub type Height = Int where 0 <= it <= max_height

// `effort` is what it takes to step onto such a square.
pub table Snow | effort: Size | title: Str {
  firm         | 1            | "firm snow"
  powder       | 2            | "powder"
  deep         | 3            | "deep powder"
}

pub data Ground { heights: [Height; square_count], snow: [Snow; square_count] }

// A hollow is the floor of a bowl, which is the lowest ground on the field.
pub fn Ground.is_hollow(self, square: Square) -> Bool { @heights[square] == 0 }

const bowl_count = 3
const knoll_count = 3
const drift_count = 5

// Makes rolling ground, with a few bowls sunk into it and drifts of powder lying across it.
pub fn generate(edit rng: Rng) -> Ground {
  landmarks = scatter(edit rng, bowl_count + knoll_count)
  (bowls, knolls) = (landmarks[..bowl_count], landmarks[bowl_count..])
  drifts = scatter(edit rng, drift_count)

  var ground = Ground { heights: [0; square_count], snow: [:firm; square_count] }
  for square in grid.all_squares {
    // The random part roughens the outlines, which would otherwise all be the same circle.
    ground.heights[square] =
      min(bowl_height(nearest(bowls, square) + rng.below(4)), knoll_height(nearest(knolls, square)))
    ground.snow[square] = drift_snow(nearest(drifts, square) + rng.below(8))
  }

  ground
}

table bowl_height(distance: Int) -> Height {
  0..=11  => 0
  12..=19 => 1
  20..=27 => 2
  28..=35 => 3
  36..=43 => 4
  else    => 5
}

table knoll_height(distance: Int) -> Height {
  0..=19  => 5
  20..=36 => 4
  37..=59 => 3
  else    => 2
}

table drift_snow(distance: Int) -> Snow {
  0..=15  => :deep
  16..=24 => :powder
  else    => :firm
}

// Picks squares that are at least three apart, and not on the edge. Each rules out at most 25 of
// the 140 inner squares, so there's always room for six.
fn scatter(edit rng: Rng, count: Int) -> List<Square> {
  require count <= 6

  var free = grid.all_squares.filter(square => is_inner(square)), picked = List<Square>()
  for _ in 0..count {
    center = rng.choice(free) else panic("there's room for six")
    free.retain(square => grid.distance(square, center) >= 30)
    picked.push(center)
  }

  picked
}

fn is_inner(square: Square) -> Bool {
  grid.Heading.all.all(heading => grid.neighbor(square, heading) is not none)
}

fn nearest(centers: [Square], square: Square) -> Int {
  centers.map(center => grid.distance(center, square)).min() else panic("there are no centers")
}

test "every field has hollows, high ground and each kind of snow" (seed: u32) {
  var rng = random.new(seed)
  ground = generate(edit rng)
  expect 3 <= grid.all_squares.count(square => ground.is_hollow(square)) <= 15
  expect ground.heights.any(height => height >= 3)
  expect Snow.all.all(snow => ground.snow.has(snow))
}
