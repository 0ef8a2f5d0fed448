import ./samples { level, to_east }
import ./wind { Bearing }

fn square(x: Int, y: Int) -> Square { grid.at(x, y) else panic("it's off the field") }

fn sniff_at(nose: Square, air: Wind = to_east) -> Sniff { Sniff { nose, air } }

// Draws the north-west of the field, with letters for 10 points and more.
fn picture_of(points_at: fn(Square) -> Int) -> Text {
  var rows = List<Text>()
  for y in 0..7 {
    points = List.filled_by(13, x => points_at(square(x, y)))
    rows.push(points.map(amount => if amount == 0 { "." } else { amount.to_radix(36, 1) }).join(""))
  }

  rows.join("\n")
}

// Draws the plume of a pack at C4, over level ground.
fn picture(air: Wind) -> Text {
  picture_of(nose => sniff_at(nose, air).points_from(level, square(2, 3)))
}

fn with_height(place: Square, height: ground.Height) -> Ground {
  var terrain = level
  terrain.heights[place] = height
  terrain
}

test "a light wind makes a short, wide plume" {
  expect picture(Wind { toward: :east, force: :light }) == """
    .............
    ....11.......
    ..24321......
    .165432......
    ..24321......
    ....11.......
    .............
    """
}

test "a steady wind's plume lies between the other two" {
  expect picture(to_east) == """
    .............
    ......11.....
    ..2333211....
    .16544321....
    ..2333211....
    ......11.....
    .............
    """
}

test "a strong wind makes a long, narrow plume" {
  expect picture(Wind { toward: :east, force: :strong }) == """
    .............
    .............
    ..223332211..
    .16554432211.
    ..223332211..
    .............
    .............
    """
}

test "a plume can lie along a diagonal" {
  expect picture(Wind { toward: :south_east, force: :steady }) == """
    .............
    .............
    ...1.........
    ..642........
    .14542.......
    ..244321.....
    ...23321.....
    """
}

test "scent drifts downwind, whichever way that is" {
  air = Wind { toward: each(Bearing.all), force: each(Force.all) }
  (east, south) = (2 * air.toward.east_by, 2 * air.toward.south_by)
  expect sniff_at(square(8 + east, 6 + south), air).points_from(level, square(8, 6)) >= 3
  expect sniff_at(square(8 - east, 6 - south), air).points_from(level, square(8, 6)) == 0
}

test "a plume turns with the wind, and is the same on both sides" {
  (toward, force) = (each(Bearing.all), each(Force.all))
  (air, turned) =
    (Wind { toward, force }, Wind { toward: Bearing.all[(Int(toward) + 2) % 8], force })
  mirrored = Wind { toward: Bearing.all[(8 - Int(toward)) % 8], force }
  for y in 0..12 {
    for x in 0..12 {
      for (from_x, from_y) in [(0, 0), (5, 6), (11, 3)] {
        points = sniff_at(square(x, y), air).points_from(level, square(from_x, from_y))
        expect sniff_at(square(11 - y, x), turned).points_from(level, square(11 - from_y, from_x))
          == points
        expect sniff_at(square(15 - x, y), mirrored).points_from(level, square(15 - from_x, from_y))
          == points
      }
    }
  }
}

test "each level down adds half a point, and each level up takes a whole one" {
  // A steady wind carries 40 tenths of a point this far. In the hollow that doubles, and 14 more
  // gather.
  (pack, nose) = (square(2, 3), square(5, 3))
  heights: List<ground.Height> = [0, 1, 2, 3, 4, 5]
  expect heights.map(height => sniff_at(nose).points_from(with_height(nose, height), pack))
    == [12, 5, 4, 4, 3, 2]
  expect heights.map(height => sniff_at(nose).points_from(with_height(pack, height), pack))
    == [1, 2, 3, 4, 4, 5]
}

test "a hollow gathers from all around, and less from farther away" {
  nose = square(6, 3)
  expect picture_of(pack => sniff_at(nose).points_from(with_height(nose, 0), pack)) == """
    .....111.....
    355552221....
    568bdcc321...
    679cfhh921...
    568bdcc321...
    355552221....
    .....111.....
    """
}

test "scent sinks more easily than it climbs" {
  (pack, nose) = (square(2, 3), square(5, 3))
  expect sniff_at(nose).points_from(level, pack) == 4
  expect sniff_at(nose).points_from(with_height(nose, 1), pack) == 5
  expect sniff_at(nose).points_from(with_height(nose, 5), pack) == 2
}

test "a hollow doubles a plume, and gathers scent from three squares away against the wind" {
  nose = square(5, 3)
  terrain = with_height(nose, 0)
  expect sniff_at(nose).points_from(terrain, square(2, 3)) == 12
  expect [7, 8, 9].map(x => sniff_at(nose).points_from(terrain, square(x, 3))) == [2, 1, 0]
}

test "plumes that overlap add up" {
  expect sniff_at(square(5, 3)).reading(level, []) == 0
  expect sniff_at(square(5, 3)).reading(level, [square(2, 3), square(4, 3), square(9, 9)]) == 4 + 5
}

test "the dog always smells a pack that it stands on" (terrain: Ground, air: Wind, pack: Square) {
  expect sniff_at(pack, air).points_from(terrain, pack)
    == if terrain.is_hollow(pack) { 17 } else { 6 }
}
