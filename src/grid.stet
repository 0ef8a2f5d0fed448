// The squares of the snowfield, and how they lie to each other.

pub const columns = 16
pub const rows = 12
pub const square_count = columns * rows

// Squares are numbered row by row, from the north-west corner.
pub type Square = Int where 0 <= it < square_count

pub const all_squares: List<Square> = List.filled_by(square_count, index => Square(index))

pub proof fn squares_are_distinct() {
  claim all_squares.all_distinct(square => square)
  claim every square: Square { all_squares[square] == square }
}

pub table Heading | east_by: Int | south_by: Int {
  north           | 0            | -1
  east            | 1            | 0
  south           | 0            | 1
  west            | -1           | 0
}

pub fn column(square: Square) -> Int { square % columns }

pub fn row(square: Square) -> Int { square / columns }

// Returns none for a place that's off the field.
pub fn at(x: Int, y: Int) -> Square? {
  if 0 <= x < columns and 0 <= y < rows { y * columns + x } else { none }
}

pub fn neighbor(square: Square, heading: Heading) -> Square? {
  at(column(square) + heading.east_by, row(square) + heading.south_by)
}

// The straight-line distance, in tenths of a square.
pub fn distance(from: Square, to: Square) -> Int {
  (east, south) = (column(to) - column(from), row(to) - row(from))
  (100 * (east * east + south * south)).isqrt()
}

pub fn column_letter(x: Int) -> Char {
  require 0 <= x < columns

  Char('A' + u8(x))
}

// The name that the player sees, such as C7.
pub fn name(square: Square) -> Text { "{column_letter(column(square))}{row(square) + 1}" }

expect name(0) == "A1" and name(18) == "C2" and name(square_count - 1) == "P12"
expect distance(0, 0) == 0 and distance(0, 17) == 14 and distance(4 * columns + 3, 0) == 50

test "a step never wraps around an edge" (square: Square, heading: Heading) {
  if neighbor(square, heading) is some(next) { expect distance(square, next) == 10 }
}

test "a corner has two neighbors" {
  expect Heading.all.filter_map(heading => neighbor(0, heading)) == [1, 16]
  expect Heading.all.filter_map(heading => neighbor(191, heading)) == [175, 190]
}
