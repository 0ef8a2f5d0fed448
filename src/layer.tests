import ./samples

fn first_marks(layer: Layer, day: Search) -> Text {
  marks = layer.marks(day, day.sniff_here())
  marks[..8].map(mark => if mark is :sign(text, _) { text } else { "_" }).join("")
}

test "each layer marks the same day in its own way" {
  day = samples.busy_day()
  expect first_marks(:helper, day) == "x★_!____"
  expect first_marks(:nose, day) == "6544321_"
  expect first_marks(:readings, day) == "x★_!____"
  expect first_marks(:heights, day) == "33333333"
}

test "the helper blanks what a reading clears" {
  var day = samples.day_with([100, 101])
  expect first_marks(:helper, day) == "••••••••"
  day.sniff()
  expect first_marks(:helper, day) == "_______•"
}

test "a later reading covers an earlier one" {
  var day = samples.day_with([1, 3])
  day.sniff()
  expect first_marks(:readings, day) == "9_______"
  day.end_turn()
  day.sniff()
  expect first_marks(:readings, day) == "1_______"
}
