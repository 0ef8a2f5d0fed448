import ./samples

test "each kind of clue has a sentence and a short form" {
  day = samples.busy_day()
  expect day.log.map(entry => finding(entry)) == [
    "The dog barks at A1: scent 9.",
    "Ana's probe slides through at A1: nothing there.",
    "Ana digs up a pack at B1!",
    "Ben's probe strikes a pack at D1!",
  ]
  expect day.log.map(entry => brief(entry.clue))
    == ["A1  ← scent 9  ", "A1  x no strike", "B1  ★ dug up   ", "D1  ! strike   "]
}

test "the news says how much of a reading comes from packs that are already found" {
  var day = samples.busy_day()
  day.step(:dog, :east)
  day.sniff()
  expect news(day) == "The dog barks at B1: scent 10. What you've dug up accounts for 6."
}

test "the news says how many squares were cleared" {
  var day = samples.day_with([1, 3])
  day.check(:ben, :shovel)
  expect news(day) == "Ben digs at A1, and finds only snow. That clears 1 square."
}

test "the square under each member is described" {
  expect Role.all.map(role => underfoot(samples.busy_day(), role)) == [
    "Dog is on A1, at height 3. No pack can be here.",
    "Ana is on B1, at height 3. The pack here has been dug up.",
    "Ben is on D1, at height 3. There's a pack here, for a handler to dig up.",
  ]
  expect underfoot(samples.day_with([1]), :dog).ends_with("is under 1%.")
}
