import ./samples

test "a reading is broken down into the packs that it came from" {
  day = samples.busy_day()
  expect narrowings(day)[0].story(day, [1, 3])
    == "The dog barks at A1: scent 9. Wind ← steady, to W. That was 5 from B1 + 4 from D1."
}

test "each clue is credited with what it changed" {
  var day = samples.day_with([1, 3])
  day.check(:ana, :probe)
  day.step(:ben, :east)
  day.check(:ben, :probe)
  day.check(:ben, :shovel)
  expect narrowings(day).map(narrowing => narrowing.effect()) == [
    "Ways to place the packs: 18,336 → 18,145. It cleared 1 square.",
    "Ways to place the packs: 18,145 → 190. It pinned down B1.",
    "The helper map already knew that.",
  ]
  expect sharpest(narrowings(day)) == 1
}

test "every cleared square is credited to exactly one clue" {
  day = samples.busy_day()
  history = narrowings(day)
  for square in grid.all_squares {
    expect history.count(narrowing => narrowing.clears(square))
      == if day.map().verdict(square) == :cleared { 1 } else { 0 }
  }
}

expect headline(samples.busy_day(), [1, 3]) == "Night falls, with 1 of 2 found. Still buried: D1."
