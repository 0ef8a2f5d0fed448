import ./samples

// From A1, the first row is firm, firm, powder, deep and deep.
fn drifted() -> Ground {
  var terrain = samples.level
  terrain.snow[2] = :powder
  terrain.snow[3] = :deep
  terrain.snow[4] = :deep
  terrain
}

test "a step costs more the deeper the snow, and is refused when it costs too much" {
  var team = Team.new(0)
  for left in [5, 3, 0] {
    team.step(:ana, :east, drifted())
    expect team.member(:ana).effort == left
  }

  expect team.step(:ana, :east, drifted()) fails :too_tired(3)
  expect team.member(:ana).square == 3
}

test "a handler breaks a trail for the others" {
  var team = Team.new(2)
  team.step(:ben, :east, drifted())
  team.step(:dog, :east, drifted())
  expect team.member(:ben).effort == 3 and team.member(:dog).effort == 9
}

test "the dog leaves the powder as it was" {
  var team = Team.new(2)
  team.step(:dog, :east, drifted())
  expect team.member(:dog).effort == 7 and team.snow_at(drifted(), 3) == :deep
}

test "nobody leaves the field" {
  var team = Team.new(0)
  expect team.step(each(Role.all), each(:north, :west), drifted()) fails :off_the_field
}

test "a rest restores effort, and saves none up" {
  var team = Team.new(0)
  team.spend(:dog, 4)
  team.rest()
  expect Role.all.map(role => team.member(role).effort) == [10, 6, 6]
}

test "steps go back one at a time, each with its price and its snow" {
  role = each(Role.all)
  var team = Team.new(0), earlier = List<Team>()
  for _ in 0..3 {
    earlier.push(team)
    team.step(role, :east, drifted())
  }

  for before in reverse earlier {
    team.take_back(role)
    expect team == before
  }

  expect team.take_back(role) fails :no_step_this_turn
}

test "a trail stays paid for as long as someone else's step has used it" {
  follower = each(Role.dog, :ben)
  var team = Team.new(2)
  team.step(:ana, :east, drifted())
  for heading in [Heading.east, :south] { team.step(follower, heading, drifted()) }
  for _ in 0..2 {
    expect team.take_back(:ana) fails :trail_was_used(_)
    team.take_back(follower)
  }

  team.take_back(:ana)
  expect team == Team.new(2)
}

test "the dog gets back what she paid for powder, even if it has been trodden since" {
  var team = Team.new(2)
  for role in [Role.dog, :ana] { team.step(role, :east, drifted()) }
  (first, second, snow_between) = each((Role.dog, Role.ana, Snow.firm), (:ana, :dog, :deep))
  team.take_back(first)
  expect team.snow_at(drifted(), 3) == snow_between
  team.take_back(second)
  expect team == Team.new(2)
}

test "following a handler over snow that was firm anyway doesn't hold them" {
  var team = Team.new(0)
  for role in [Role.ana, :ben, :dog] { team.step(role, :east, drifted()) }
  team.take_back(:ana)
  expect team.member(:ana) == Member { square: 0, effort: 6 }
}
