// Finds a member's quickest way to a square. It sees only the ground and the team.
part proofs/route

import ./grid { Heading, Square, square_count }
import ./ground { Ground }
import ./team { Role, Team }

pub data Step { heading: Heading, onto: Square }

// When a walk ends, and the effort that's left then. This turn is 0 turns ahead.
pub data Arrival { turns_ahead: Size, effort: Size }

pub data Route { steps: List<Step>, cost: Size, arrival: Arrival }

spec fn end_of(start: Square, steps: [Step]) -> Square { steps.last()?.onto else start }

// Whether each step begins where the one before it ended.
spec fn is_walk(start: Square, steps: [Step]) -> Bool {
  last = steps.last() else return true
  rest = steps[..steps.size - 1]
  is_walk(start, rest) and grid.neighbor(end_of(start, rest), last.heading) == last.onto
}

spec fn leads(start: Square, steps: [Step], goal: Square) -> Bool {
  is_walk(start, steps) and end_of(start, steps) == goal
}

// How many turns these steps have to wait for, and the effort that they leave.
spec fn timing(terrain: Ground, crew: Team, role: Role, steps: [Step]) -> (Int, Int) {
  claim result.0 >= 0 and 0 <= result.1 <= role.stamina

  last = steps.last() else return (0, crew.member(role).effort)
  (turns, effort) = timing(terrain, crew, role, steps[..steps.size - 1])
  paying(crew.snow_at(terrain, last.onto).effort, role, turns, effort)
}

spec fn paying(price: Int, role: Role, turns: Int, effort: Int) -> (Int, Int) {
  if price > effort { (turns + 1, role.stamina - price) } else { (turns, effort - price) }
}

spec fn Arrival.is_as_good_as(self, other: (Int, Int)) -> Bool {
  @turns_ahead <= other.0 and if @turns_ahead == other.0 { @effort >= other.1 }
}

// Whether the route leads to the goal, at the cost and the time that it says.
spec fn Route.is_true(self, terrain: Ground, crew: Team, role: Role, goal: Square) -> Bool {
  (turns, effort) = timing(terrain, crew, role, @steps)
  leads(crew.member(role).square, @steps, goal)
    and @cost == @steps.sum(step => crew.snow_at(terrain, step.onto).effort)
    and @arrival.turns_ahead == turns
    and @arrival.effort == effort
}

// Whether these steps put a member on `goal` in time to have this much effort there, that many
// turns ahead.
pub spec fn gets_ready(
  terrain: Ground,
  crew: Team,
  role: Role,
  steps: [Step],
  goal: Square,
  turns_ahead: Int,
  effort: Int,
) -> Bool {
  (turns, left) = timing(terrain, crew, role, steps)
  leads(crew.member(role).square, steps, goal)
    and turns <= turns_ahead
    and effort <= if turns == turns_ahead { left } else { role.stamina }
}

// The route that arrives in the earliest turn, and then with the most effort left, over the snow as
// it lies now. That isn't always the cheapest, since effort that a turn can't use is lost.
pub fn find(terrain: Ground, crew: Team, role: Role, goal: Square) -> Route {
  claim result.is_true(terrain, crew, role, goal)

  // No route arrives sooner, or as soon with more effort left.
  claim every steps: [Step] {
    if leads(crew.member(role).square, steps, goal) {
      result.arrival.is_as_good_as(timing(terrain, crew, role, steps))
    }
  }

  start = crew.member(role)
  var best: List<Route?> = List.filled(square_count, none)
  best[start.square] = Route {
    steps: [],
    cost: 0,
    arrival: Arrival { turns_ahead: 0, effort: start.effort },
  }

  while improve_all(edit best, terrain, crew, role) {}

  prove every steps: [Step] {
    if leads(start.square, steps, goal) {
      is_matched(best, goal, timing(terrain, crew, role, steps))
    }
  } by {
    settled_is_best(best, terrain, crew, role, steps)
  }

  best[goal] else panic("every square can be reached")
}

// `best` has the best route so far to each square. Returns whether any of them changed.
fn improve_all(edit best: List<Route?>, terrain: Ground, crew: Team, role: Role) -> Bool {
  proved require is_sound(best, terrain, crew, role)
  claim is_sound(best, terrain, crew, role)
  claim result or is_settled(best, terrain, crew, role, square_count)

  var has_changed = false
  for from in 0..square_count {
    for done, heading in Heading.all {
      invariant has_changed or is_settled(best, terrain, crew, role, from)
      invariant has_changed or every tried: Heading {
        Int(tried) >= done or gains_nothing(best, terrain, crew, role, from, tried)
      }

      if improve(edit best, terrain, crew, role, from, heading) { has_changed = true }
    }
  }

  has_changed
}

// Tries one more step on the route to `from`, and keeps it if that's a better way to get there.
fn improve(
  edit best: List<Route?>,
  terrain: Ground,
  crew: Team,
  role: Role,
  from: Square,
  heading: Heading,
) -> Bool {
  proved require is_sound(best, terrain, crew, role)
  claim is_sound(best, terrain, crew, role)
  claim result or (best == old best and gains_nothing(best, terrain, crew, role, from, heading))

  so_far = best[from] else return false
  onto = grid.neighbor(from, heading) else return false
  price = crew.snow_at(terrain, onto).effort
  (arrival, cost) = (so_far.arrival.after_step(price, role), so_far.cost + price)
  if best[onto] is some(known) {
    // A tie goes to the cheaper route, so that nobody wanders just to use up a turn.
    is_better = arrival.beats(known.arrival) or (arrival == known.arrival and cost < known.cost)
    if not is_better { return false }
  }

  best[onto] = Route { steps: so_far.steps + [Step { heading, onto }], cost, arrival }
  true
}

// A step that costs more than is left has to wait for the next turn.
fn Arrival.after_step(self, price: Size, role: Role) -> Arrival {
  if price <= @effort {
    Arrival { turns_ahead: @turns_ahead, effort: @effort - price }
  } else {
    Arrival { turns_ahead: @turns_ahead + 1, effort: role.stamina - price }
  }
}

fn Arrival.beats(self, other: Arrival) -> Bool {
  @turns_ahead < other.turns_ahead or (@turns_ahead == other.turns_ahead and @effort > other.effort)
}
