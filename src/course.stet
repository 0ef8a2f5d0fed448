// The courses that a player can choose, and how a day's field is laid out for one.
import random
import ./grid { Square }
import ./ground
import ./search { Search }
import ./team { Team }
import ./wind { Wind }

pub table Course | pack_count: Size | title: Str {
  puppy          | 2                | "Puppy class"
  patrol         | 3                | "Ski patrol"
  exam           | 5                | "Rescue exam"
}

const turn_count = 12

// Each number stands for one layout of ground, winds and packs.
pub type FieldNumber = u32

// The middle of the south edge.
const trailhead: Square = grid.square_count - grid.columns / 2

// The packs are as likely to be on any squares as on any others, so the helper map's share of
// placements is also the chance of a pack.
pub fn Course.lay_out(self, field: FieldNumber) -> Search {
  claim result.pack_count() == @pack_count and result.turn_count() == 12
  claim result.has_shifting_winds()

  // The player gets the whole day, with a fresh team and no clues.
  claim result.turn == 0 and result.outcome() is none
  claim result.team == Team.new(trailhead) and result.log.is_empty()

  // Each course has its own stream, so that playing one gives away nothing of another.
  var rng = random.stream(field, Int(self))
  terrain = ground.generate(edit rng)
  packs = rng.sample(grid.all_squares, @pack_count)
  var winds: List<Wind> = [wind.generate(edit rng)]
  for turn in 1..turn_count {
    invariant winds.size == turn and every i in 1..turn { winds[i].can_follow(winds[i - 1]) }

    winds.push(winds[turn - 1].shifted(edit rng))
  }

  Search.new(terrain, packs, winds, trailhead)
}
