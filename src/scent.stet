// How scent gets from a buried pack to the dog's nose. Nothing here is random.
//
// Distances are in tenths of a square, and amounts of scent in tenths of a point, until
// `points_from` rounds each pack's share down to whole points.
import ./grid { Square }
import ./ground { Ground }
import ./wind { Force, Wind }

// The amount right above a pack.
const at_source = 64

// What's lost for each square against the wind, across it, and outside the plume's cone.
const upwind_loss = 50
const crosswind_loss = 6
const outside_loss = 30

// What's gained for each level that the scent sinks, and lost for each that it has to climb.
const downhill_gain = 5
const uphill_loss = 10

// A hollow gathers this much from a pack in it, and a point less for each square away.
const pool_at_source = 44

// `fade` is what's lost for each square downwind. The cone spreads to each side by `widening`
// percent of the way that it has come.
data Plume { fade: Int, widening: Int }

table plume_in(force: Force) -> Plume {
  :light  => Plume { fade: 11, widening: 80 }
  :steady => Plume { fade: 8, widening: 45 }
  :strong => Plume { fade: 6, widening: 25 }
}

// Where the dog sniffs, and in what wind.
pub data Sniff { nose: Square, air: Wind }

// What the dog reports. Plumes that overlap add up.
pub fn Sniff.reading(self, terrain: Ground, packs: [Square]) -> Int {
  packs.sum(pack => @points_from(terrain, pack))
}

// How many points one pack adds to the reading.
pub fn Sniff.points_from(self, terrain: Ground, pack: Square) -> Size {
  drop = terrain.heights[pack] - terrain.heights[@nose]
  carried = over_slope(drift(@air, pack, @nose), drop)
  amount = if terrain.is_hollow(@nose) {
    pooled(carried, grid.distance(pack, @nose))
  } else {
    carried
  }

  amount / 10
}

// Of all the ground, only the heights of the two squares matter, and never the snow. Scent sinks:
// it's no weaker if the nose is lower or the pack is higher.
pub proof fn sinks(terrain: Ground, steeper: Ground, sniff: Sniff, pack: Square) {
  require steeper.heights[sniff.nose] <= terrain.heights[sniff.nose]
  require steeper.heights[pack] >= terrain.heights[pack]
  claim sniff.points_from(steeper, pack) >= sniff.points_from(terrain, pack)
}

// If the nose's square were sunk to a hollow, it would get at least twice as much.
pub proof fn pools(terrain: Ground, sunk: Ground, sniff: Sniff, pack: Square) {
  require terrain.heights[sniff.nose] > 0, sunk.heights[sniff.nose] == 0
  require pack == sniff.nose or sunk.heights[pack] == terrain.heights[pack]
  claim sniff.points_from(sunk, pack) >= 2 * sniff.points_from(terrain, pack)
}

// Outside a hollow, the dog smells nothing from two or more steps upwind of a pack.
pub proof fn never_drifts_upwind(terrain: Ground, sniff: Sniff, pack: Square) {
  require not terrain.is_hollow(sniff.nose)

  spec steps_downwind = (grid.column(sniff.nose) - grid.column(pack)) * sniff.air.toward.east_by
    + (grid.row(sniff.nose) - grid.row(pack)) * sniff.air.toward.south_by
  claim if steps_downwind <= -2 { sniff.points_from(terrain, pack) == 0 }
}

// What the wind would bring over level ground.
fn drift(air: Wind, pack: Square, nose: Square) -> Size {
  (east, south) = (grid.column(nose) - grid.column(pack), grid.row(nose) - grid.row(pack))
  (wind_east, wind_south) = (air.toward.east_by, air.toward.south_by)

  // A diagonal bearing is 1.4 squares long, so measures along it are scaled down.
  scale = if wind_east != 0 and wind_south != 0 { 7 } else { 10 }
  along = (east * wind_east + south * wind_south) * scale
  across = (east * wind_south - south * wind_east).abs() * scale
  (downwind, upwind) = (max(along, 0), max(-along, 0))

  plume = plume_in(air.force)
  outside = max(across - downwind * plume.widening / 100, 0)
  loss =
    downwind * plume.fade + upwind * upwind_loss + across * crosswind_loss + outside * outside_loss
  max(at_source - loss / 10, 0)
}

// A slope strengthens or weakens a plume, but doesn't make one where the wind brings nothing.
fn over_slope(amount: Size, drop: Int) -> Size {
  if amount == 0 { return 0 }
  max(amount + drop * (if drop > 0 { downhill_gain } else { uphill_loss }), 0)
}

// A hollow doubles what's carried in, and gathers more from nearby packs whatever the wind.
fn pooled(carried: Size, distance: Int) -> Size { 2 * carried + max(pool_at_source - distance, 0) }
