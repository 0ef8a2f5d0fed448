// A simple, greedy player for tests. It sees only what a person would.
import ./grid { Heading, Square }
import ./helper { HelperMap }
import ./scent { Sniff }
import ./search { Search }
import ./team { Role }

pub fn play_day(edit day: Search) {
  while day.outcome() is none {
    while sniff_somewhere(edit day) {}
    for role in [Role.ana, :ben] {
      // A handler works until an order is refused.
      work(edit day, role) catch _ {}
    }

    if day.outcome() is none { day.end_turn() }
  }
}

// Walks the dog to the nearby square that smells the most doubtful ground for the effort, and
// sniffs.
fn sniff_somewhere(edit day: Search) -> Bool {
  dog = day.team.member(:dog)
  map = day.map()
  doubtful = grid.all_squares.filter(square => map.verdict(square) is :open(_))
  options = grid.all_squares.filter_map(nose => {
    effort = route_effort(day, dog.square, nose) + search.sniff_effort
    if effort > dog.effort or day.log.any(entry => entry.clue.square() == nose) { return none }
    sniff = Sniff { nose, air: day.wind() }
    smelled = doubtful.filter(square => sniff.points_from(day.terrain, square) > 0)
    some((nose, 100 * smelled.sum(square => chance(map, square).isqrt()) / (effort + 3)))
  })

  (target, worth) = options.max_by(option => option.1) else return false
  if worth == 0 {
    likeliest = doubtful.max_by(square => chance(map, square)) else return false
    walk(edit day, :dog, likeliest) catch _ {}
    return false
  }

  walk(edit day, :dog, target)
  day.sniff()
  true
}

fn work(edit day: Search, role: Role) {
  loop {
    (map, found) = (day.map(), day.found())
    here = day.team.member(role).square
    partner = day.team.member(if role == :ana { :ben } else { :ana }).square
    target = grid.all_squares
        .filter(square => chance(map, square) > 0 and not found.has(square))
        .max_by(square => {
          distance = grid.distance(here, square)
          is_mine = distance <= grid.distance(partner, square)
          chance(map, square) * (if is_mine { 400 } else { 100 }) / (distance + 30)
        })
      else return
    walk(edit day, role, target)
    day.check(role, if map.verdict(target) == :certain { :shovel } else { :probe })
  }
}

// In thousandths, rounded up.
fn chance(map: HelperMap, square: Square) -> Int {
  (1000 * map.census.by_square[square]).ceil_div(map.placements())
}

fn walk(edit day: Search, role: Role, target: Square) {
  while day.team.member(role).square != target {
    day.step(role, next_step(day, day.team.member(role).square, target).0)
  }
}

fn route_effort(day: Search, from: Square, to: Square) -> Int {
  if from == to { return 0 }
  (_, next) = next_step(day, from, to)
  day.team.snow_at(day.terrain, next).effort + route_effort(day, next, to)
}

// The easier of the steps that lead closer.
fn next_step(day: Search, from: Square, to: Square) -> (Heading, Square) {
  Heading.all
      .filter_map(heading => grid.neighbor(from, heading).map(next => (heading, next)))
      .filter(((_, next)) => grid.distance(next, to) < grid.distance(from, to))
      .min_by(((_, next)) => (day.team.snow_at(day.terrain, next).effort, grid.distance(next, to)))
    else panic("some step leads closer")
}
