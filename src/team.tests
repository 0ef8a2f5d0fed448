// From A1, the first row is firm, firm, powder, deep and deep.
fn drifted() -> Ground {
  var terrain = Ground { heights: [3; square_count], snow: [:firm; square_count] }
  terrain.snow[2] = :powder
  terrain.snow[3] = :deep
  terrain.snow[4] = :deep
  terrain
}

test "a step costs more the deeper the snow, and is refused when it costs too much" {
  var team = Team.new(0)
  for left in [5, 3, 0] {
    team.step(:ana, :east, drifted())
    expect team.member(:ana).effort == left
  }

  expect team.step(:ana, :east, drifted()) fails :too_tired(3)
  expect team.member(:ana).square == 3
}

test "a handler breaks a trail for the others" {
  var team = Team.new(2)
  team.step(:ben, :east, drifted())
  team.step(:dog, :east, drifted())
  expect team.member(:ben).effort == 3 and team.member(:dog).effort == 9
}

test "the dog leaves the powder as it was" {
  var team = Team.new(2)
  team.step(:dog, :east, drifted())
  expect team.member(:dog).effort == 7 and team.snow_at(drifted(), 3) == :deep
}

test "nobody leaves the field" {
  var team = Team.new(0)
  expect team.step(each(Role.all), each(:north, :west), drifted()) fails :off_the_field
}

test "a rest restores effort, and saves none up" {
  var team = Team.new(0)
  team.spend(:dog, 4)
  team.rest()
  expect Role.all.map(role => team.member(role).effort) == [10, 6, 6]
}
