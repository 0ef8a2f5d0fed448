// The ground, the winds and the small days that several modules' tests share.
import ./grid { Square }
import ./ground { Ground }
import ./search { Search }
import ./wind { Wind }

pub const level = Ground { heights: [3; grid.square_count], snow: [:firm; grid.square_count] }
pub const to_west = Wind { toward: :west, force: :steady }
pub const to_east = Wind { toward: :east, force: :steady }

// Two turns on level, firm snow, with the team at A1.
pub fn day_with(packs: [Square]) -> Search { Search.new(level, packs, [to_west, to_east], 0) }

// The packs are at B1 and D1. The dog has sniffed at A1, Ana has probed A1 and dug up B1, and Ben's
// probe has struck at D1.
pub fn busy_day() -> Search {
  var day = day_with([1, 3])
  day.sniff()
  day.check(:ana, :probe)
  day.step(:ana, :east)
  day.check(:ana, :shovel)
  for _ in 0..3 { day.step(:ben, :east) }
  day.check(:ben, :probe)
  day
}
