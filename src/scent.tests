import ./wind { Bearing }

const level = Ground { heights: [3; grid.square_count], snow: [:firm; grid.square_count] }
const to_east = Wind { toward: :east, force: :steady }

fn square(x: Int, y: Int) -> Square { grid.at(x, y) else panic("it's off the field") }

// Draws the plume of a pack at C4, over level ground.
fn picture(air: Wind) -> Text {
  List
    .filled_by(
      7,
      y => List
        .filled_by(13, x => {
          points = strength(level, air, square(2, 3), square(x, y))
          if points == 0 { "." } else { "{points}" }
        })
        .join(""),
    )
    .join("\n")
}

fn with_height(place: Square, height: ground.Height) -> Ground {
  var terrain = level
  terrain.heights[place] = height
  terrain
}

test "a light wind makes a short, wide plume" {
  expect picture(Wind { toward: :east, force: :light }) == """
    .............
    ....11.......
    ..24321......
    .165432......
    ..24321......
    ....11.......
    .............
    """
}

test "a strong wind makes a long, narrow plume" {
  expect picture(Wind { toward: :east, force: :strong }) == """
    .............
    .............
    ..223332211..
    .16554432211.
    ..223332211..
    .............
    .............
    """
}

test "a plume can lie along a diagonal" {
  expect picture(Wind { toward: :south_east, force: :steady }) == """
    .............
    .............
    ...1.........
    ..642........
    .14542.......
    ..244321.....
    ...23321.....
    """
}

test "scent drifts downwind, whichever way that is" {
  air = Wind { toward: each(Bearing.all), force: each(Force.all) }
  (east, south) = (2 * air.toward.east_by, 2 * air.toward.south_by)
  expect strength(level, air, square(8, 6), square(8 + east, 6 + south)) >= 3
  expect strength(level, air, square(8, 6), square(8 - east, 6 - south)) == 0
}

test "scent sinks more easily than it climbs" {
  (pack, nose) = (square(2, 3), square(5, 3))
  expect strength(level, to_east, pack, nose) == 4
  expect strength(with_height(nose, 1), to_east, pack, nose) == 5
  expect strength(with_height(nose, 5), to_east, pack, nose) == 2
}

test "a hollow doubles a plume, and gathers scent from three squares away against the wind" {
  nose = square(5, 3)
  terrain = with_height(nose, 0)
  expect strength(terrain, to_east, square(2, 3), nose) == 12
  expect [7, 8, 9].map(x => strength(terrain, to_east, square(x, 3), nose)) == [2, 1, 0]
}

test "plumes that overlap add up" {
  expect reading(level, to_east, [], square(5, 3)) == 0
  expect reading(level, to_east, [square(2, 3), square(4, 3), square(9, 9)], square(5, 3)) == 4 + 5
}

test "the dog always smells a pack that it stands on" (terrain: Ground, air: Wind, pack: Square) {
  expect strength(terrain, air, pack, pack) == if terrain.is_hollow(pack) { 17 } else { 6 }
}
