// A move that the player is thinking over. Nothing here can change a search.
import ./grid { Heading, Square }
import ./ground { Ground }
import ./helper
import ./route { Arrival, Route, Step }
import ./scent { Sniff }
import ./search { Search }
import ./team { Role }

// What the clues say of a sniff that hasn't been taken.
pub data Preview {
  sniff: Sniff,
  // How many of the squares that she'd smell may hold a pack that's still buried.
  in_play: Size,
  // The chance that one of them does, in percent.
  chance: Int,
  // The points that dug-up packs would add, which the chance leaves out.
  dug_up_scent: Int,
}

// Why the dog can't take the sniff that her plan shows.
pub type Obstacle =
  // She can't be there with the effort for it until this later turn, which is counted from 0.
  | not_until(turn: Size)
  | nightfall
  | repeat

// The wind that the player has asked for.
pub type WindChoice =
  | this_turn
  | forecast
  // They asked for the forecast in the last turn, so the preview keeps this turn's wind.
  | forecast_refused

// What a plan has to tell one member.
pub data Outlook {
  way: Route,
  wind: WindChoice,
  // Only the dog has these.
  preview: Preview? = none,
  obstacle: Obstacle? = none,
}

pub type Plan {
  // This is kept, since it takes too long to work out each time that the view runs.
  pub readonly preview: Preview,
  wind: WindChoice = :this_turn,
}

pub fn Plan.new(day: Search, cursor: Square) -> Plan {
  Plan { preview: preview_of(day, Sniff { nose: cursor, air: day.wind() }) }
}

pub fn Plan.cursor(self) -> Square { @preview.sniff.nose }

// The cursor stops at the edges.
pub fn Plan.move(edit self, day: Search, heading: Heading) {
  nose = grid.neighbor(@cursor(), heading) else return
  @preview = preview_of(day, Sniff { ..@preview.sniff, nose })
}

// Switches the preview to the forecast, or back to this turn's wind. Only the dog's plan has one.
pub fn Plan.switch_wind(edit self, day: Search, role: Role) {
  forecast = day.forecast() else {
    @wind = :forecast_refused
    return
  }

  if role != :dog { return }
  @wind = if @wind == :forecast { :this_turn } else { :forecast }
  air = if @wind == :forecast { forecast } else { day.wind() }
  @preview = preview_of(day, Sniff { ..@preview.sniff, air })
}

pub fn Plan.route_for(self, day: Search, role: Role) -> Route {
  route.find(day.terrain, day.team, role, @cursor())
}

pub fn Plan.outlook(self, day: Search, role: Role) -> Outlook {
  if role == :dog { return @dogs_outlook(day) }
  Outlook { way: @route_for(day, role), wind: @wind }
}

// Whether some walk puts the dog on `nose` with the effort to sniff there in that turn.
spec fn could_sniff(day: Search, nose: Square, turn: Int) -> Bool {
  any steps: [Step] {
    route.gets_ready(day.terrain, day.team, :dog, steps, nose, turn - day.turn, search.sniff_effort)
  }
}

fn Plan.dogs_outlook(self, day: Search) -> Outlook {
  spec shown_turn = day.turn + Int(@wind == :forecast)

  // It warns of a repeat just when she could be there to sniff in that wind, and already has.
  claim (result.obstacle is some(:repeat))
    == (could_sniff(day, @cursor(), min(shown_turn, day.turn_count() - 1))
      and day.has_taken(@preview.sniff))

  // She's only told to wait when she has to, and for no longer.
  claim (result.obstacle is some(:nightfall))
    == not could_sniff(day, @cursor(), day.turn_count() - 1)
  claim if result.obstacle is some(:not_until(turn)) {
    shown_turn < turn < day.turn_count()
      and could_sniff(day, @cursor(), turn)
      and not could_sniff(day, @cursor(), turn - 1)
  }

  claim if result.obstacle is none { could_sniff(day, @cursor(), shown_turn) }

  way = @route_for(day, :dog)
  obstacle = @obstacle_after(day, way.arrival)
  Outlook { way, wind: @wind, preview: @preview, obstacle }
}

fn Plan.obstacle_after(self, day: Search, arrival: Arrival) -> Obstacle? {
  first_turn = day.turn + arrival.turns_ahead + Int(arrival.effort < search.sniff_effort)
  if first_turn >= day.turn_count() { return :nightfall }
  if first_turn > day.turn + Int(@wind == :forecast) { return :not_until(first_turn) }
  if day.has_taken(@preview.sniff) { :repeat } else { none }
}

// Plans are the same wherever the packs are, and whatever the winds after the forecast.
pub proof fn gives_nothing_away(a: Search, b: Search, open: Plan, role: Role) {
  require search.look_alike(a, b), a.team == b.team

  spec sniff = open.preview.sniff
  claim if preview_of(a, sniff) returns one and preview_of(b, sniff) returns other { one == other }
  claim if open.route_for(a, role) returns one and open.route_for(b, role) returns other {
    one == other
  }

  claim if open.outlook(a, role) returns one and open.outlook(b, role) returns other {
    one == other
  }

  search.gives_nothing_away(a, b)
}

spec fn smells_buried(terrain: Ground, sniff: Sniff, packs: [Square], found: [Square]) -> Bool {
  any pack in packs { not found.has(pack) and sniff.points_from(terrain, pack) > 0 }
}

fn preview_of(day: Search, sniff: Sniff) -> Preview {
  claim result.sniff == sniff

  // The chance is the share of the placements that fit the clues in which she'd smell a buried
  // pack.
  spec fits = helper.fitting(day.terrain, day.clues(), day.pack_count())
  spec found = day.found()
  claim helper.is_percentage(
    result.chance,
    fits.count(packs => smells_buried(day.terrain, sniff, packs, found)),
    fits.size,
  )

  claim result.dug_up_scent == found.sum(pack => sniff.points_from(day.terrain, pack))

  smelled = day.squares_in_play().filter(square => sniff.points_from(day.terrain, square) > 0)
  prove every packs in fits {
    packs.any(pack => smelled.has(pack)) == smells_buried(day.terrain, sniff, packs, found)
  }

  Preview {
    sniff,
    in_play: smelled.size,
    chance: day.map().chance_of_any(smelled, day.terrain, day.clues(), day.pack_count()),
    dug_up_scent: day.dug_up_scent(sniff),
  }
}
