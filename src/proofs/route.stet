// Why `find` gives the best route. It stops when no single step improves on any square's route, and
// a later start never leads to an earlier end, so by then no whole walk does.
part of route

// Whether the route to this square is at least as good as that timing.
spec fn is_matched(best: [Route?], square: Square, other: (Int, Int)) -> Bool {
  best.size == square_count and best[square] is some(known) and known.arrival.is_as_good_as(other)
}

spec fn is_sound(best: [Route?], terrain: Ground, crew: Team, role: Role) -> Bool {
  is_matched(best, crew.member(role).square, (0, crew.member(role).effort))
    and every square: Square {
      if best[square] is some(known) { known.is_true(terrain, crew, role, square) }
    }
}

spec fn gains_nothing(
  best: [Route?],
  terrain: Ground,
  crew: Team,
  role: Role,
  from: Square,
  heading: Heading,
) -> Bool {
  best.size == square_count
    and if best[from] is some(known) and grid.neighbor(from, heading) is some(onto) {
      price = crew.snow_at(terrain, onto).effort
      is_matched(best, onto, paying(price, role, known.arrival.turns_ahead, known.arrival.effort))
    }
}

// Whether no step from the first `count` squares gains anything.
spec fn is_settled(best: [Route?], terrain: Ground, crew: Team, role: Role, count: Int) -> Bool {
  every from: Square {
    every heading: Heading {
      from >= count or gains_nothing(best, terrain, crew, role, from, heading)
    }
  }
}

proof fn settled_is_best(best: [Route?], terrain: Ground, crew: Team, role: Role, steps: [Step]) {
  require is_sound(best, terrain, crew, role), is_settled(best, terrain, crew, role, square_count)
  require is_walk(crew.member(role).square, steps)

  spec start = crew.member(role).square
  claim is_matched(best, end_of(start, steps), timing(terrain, crew, role, steps))

  if steps.last() is some(last) {
    rest = steps[..steps.size - 1]
    settled_is_best(best, terrain, crew, role, rest)
  }
}
