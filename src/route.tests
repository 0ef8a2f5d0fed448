import ./course { Course }
import ./referee { Referee }

const f4 = 53

test "the quickest route needn't be the cheapest" {
  day = Course.exam.lay_out(7)
  found = find(day.terrain, day.team, :ana, f4)
  expect found.cost == 17 and found.arrival == Arrival { turns_ahead: 2, effort: 1 }
  expect found.steps.last_items(4).map(step => grid.name(step.onto)) == ["E6", "E5", "E4", "F4"]
}

test "a route arrives when the referee's best walk does, and can be walked as it says" (
  field: u32,
  moves: List<(Role, Heading)>,
  role: Role,
  goal: Square,
) {
  var day = Course.exam.lay_out(field), model = Referee(:exam, field)
  for (mover, heading) in moves {
    day.step(mover, heading) catch _ {}
    model.selected = mover
    model.press(['k', 'l', 'j', 'h'][Int(heading)])
  }

  model.selected = role
  found = find(day.terrain, day.team, role, goal)
  expect (found.arrival.turns_ahead, found.arrival.effort) == model.best_arrival(goal)

  var crew = copy day.team, turns_ahead = 0, cost = 0
  for step in found.steps {
    cost += crew.snow_at(day.terrain, step.onto).effort
    crew.step(role, step.heading, day.terrain) catch _ {
      turns_ahead += 1
      crew.rest()
      crew.step(role, step.heading, day.terrain)
    }

    expect crew.member(role).square == step.onto
  }

  expect crew.member(role).square == goal and cost == found.cost
  expect found.arrival == Arrival { turns_ahead, effort: crew.member(role).effort }
}
