// Finds a member's quickest way to a square. It sees only the ground and the team.
import ./grid { Heading, Square, square_count }
import ./ground { Ground }
import ./team { Role, Team }

pub data Step { heading: Heading, onto: Square }

// When a walk ends, and the effort that's left then. This turn is 0 turns ahead.
pub data Arrival { turns_ahead: Size, effort: Size }

pub data Route { steps: List<Step>, cost: Size, arrival: Arrival }

// The route that arrives in the earliest turn, and then with the most effort left, over the snow as
// it lies now. That isn't always the cheapest, since effort that a turn can't use is lost.
pub fn find(terrain: Ground, crew: Team, role: Role, goal: Square) -> Route {
  start = crew.member(role)
  var best: List<Route?> = List.filled(square_count, none)
  best[start.square] = Route {
    steps: [],
    cost: 0,
    arrival: Arrival { turns_ahead: 0, effort: start.effort },
  }

  while improve_all(edit best, terrain, crew, role) {}

  best[goal] else panic("every square can be reached")
}

// `best` has the best route so far to each square. Returns whether any of them changed.
fn improve_all(edit best: List<Route?>, terrain: Ground, crew: Team, role: Role) -> Bool {
  var has_changed = false
  for from in 0..square_count {
    for heading in Heading.all {
      if improve(edit best, terrain, crew, role, from, heading) { has_changed = true }
    }
  }

  has_changed
}

// Tries one more step on the route to `from`, and keeps it if that's a better way to get there.
fn improve(
  edit best: List<Route?>,
  terrain: Ground,
  crew: Team,
  role: Role,
  from: Square,
  heading: Heading,
) -> Bool {
  so_far = best[from] else return false
  onto = grid.neighbor(from, heading) else return false
  price = crew.snow_at(terrain, onto).effort
  (arrival, cost) = (so_far.arrival.after_step(price, role), so_far.cost + price)
  if best[onto] is some(known) {
    // A tie goes to the cheaper route, so that nobody wanders just to use up a turn.
    is_better = arrival.beats(known.arrival) or (arrival == known.arrival and cost < known.cost)
    if not is_better { return false }
  }

  best[onto] = Route { steps: so_far.steps + [Step { heading, onto }], cost, arrival }
  true
}

// A step that costs more than is left has to wait for the next turn.
fn Arrival.after_step(self, price: Size, role: Role) -> Arrival {
  if price <= @effort {
    Arrival { turns_ahead: @turns_ahead, effort: @effort - price }
  } else {
    Arrival { turns_ahead: @turns_ahead + 1, effort: role.stamina - price }
  }
}

fn Arrival.beats(self, other: Arrival) -> Bool {
  @turns_ahead < other.turns_ahead or (@turns_ahead == other.turns_ahead and @effort > other.effort)
}
