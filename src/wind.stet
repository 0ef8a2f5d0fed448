// The wind, and how it shifts from one turn to the next.
import random { Rng }

type Offset = Int where -1 <= it <= 1

// Where the wind blows to, in clockwise order.
pub table Bearing | east_by: Offset | south_by: Offset | arrow: Str | title: Str {
  north           | 0               | -1               | "↑"        | "N"
  north_east      | 1               | -1               | "↗"        | "NE"
  east            | 1               | 0                | "→"        | "E"
  south_east      | 1               | 1                | "↘"        | "SE"
  south           | 0               | 1                | "↓"        | "S"
  south_west      | -1              | 1                | "↙"        | "SW"
  west            | -1              | 0                | "←"        | "W"
  north_west      | -1              | -1               | "↖"        | "NW"
}

pub type Force = light | steady | strong

pub data Wind { toward: Bearing, force: Force }

pub fn generate(edit rng: Rng) -> Wind {
  Wind { toward: Bearing.all[rng.below(Bearing.all.size)], force: :steady }
}

// The wind always swings, by up to a quarter turn, and its force changes by one grade at most.
pub spec fn Wind.can_follow(self, before: Wind) -> Bool {
  (Int(@toward) - Int(before.toward)).floor_mod(8) is 1 | 2 | 6 | 7
    and -1 <= Int(@force) - Int(before.force) <= 1
}

// The next turn's wind.
pub fn Wind.shifted(self, edit rng: Rng) -> Wind {
  claim result.can_follow(self)

  swings = [-2, -1, -1, 1, 1, 2]
  swing = swings[rng.below(swings.size)]
  force = (Int(@force) + rng.between(-1, 1)).clamp(0, Force.all.size - 1)
  Wind {
    toward: Bearing.all[(Int(@toward) + swing).floor_mod(Bearing.all.size)],
    force: Force.all[force],
  }
}

pub fn Wind.describe(self) -> Text { "{@toward.arrow} {@force.name}, to {@toward.title}" }

expect Wind { toward: :south_west, force: :light }.describe() == "↙ light, to SW"

test "the wind always shifts, but never wildly" (before: Wind, seed: u32) {
  var rng = random.new(seed)
  after = before.shifted(edit rng)
  expect (Int(after.toward) - Int(before.toward)).floor_mod(8) is 1 | 2 | 6 | 7
  expect (Int(after.force) - Int(before.force)).abs() <= 1
}
