// Puts a search into words: its clues, the news of each order or refusal, what a plan says, and
// what became of a goal. It draws nothing.
import ./clue { Clue }
import ./grid { Square }
import ./plan { Obstacle, Outlook, Preview }
import ./route { Route }
import ./search { Entry, Search }
import ./team { Member, Refusal, Role }

pub const welcome = "The dog can smell the yellow, underlined squares. Walk her out and press Space to sniff, or press p to plan her move first."

// What was done and what it found, in a sentence.
pub fn finding(entry: Entry) -> Text {
  (who, place) = (entry.role.title, grid.name(entry.clue.square()))
  match entry.clue {
    :reading(_, points) => "The dog {reaction(points)} at {place}: scent {points}."
    :check(_, :probe, false) => "{who}'s probe slides through at {place}: nothing there."
    :check(_, :probe, true) => "{who}'s probe strikes a pack at {place}!"
    :check(_, :shovel, false) => "{who} digs at {place}, and finds only snow."
    :check(_, :shovel, true) => "{who} digs up a pack at {place}!"
  }
}

table reaction(points: Int) -> Str {
  0     => "sniffs and looks back at you"
  1..=2 => "lifts her nose"
  3..=5 => "wags hard"
  else  => "barks"
}

// A clue in 15 columns, for a list.
pub fn brief(known: Clue, is_spent: Bool = false) -> Text {
  "{grid.name(known.square()).pad_end(3)} {gist(known, is_spent).pad_end(11)}"
}

// A clue with its wind and its turn, for a list of one square's clues.
pub fn dated(entry: Entry, is_spent: Bool) -> Text {
  what = if entry.clue is :reading(sniff, points) {
    "{sniff.air.toward.arrow} {sniff.air.force.name.pad_end(6)} {amount(points, is_spent)}"
  } else {
    gist(entry.clue, is_spent)
  }

  "{what.pad_end(18)} turn {entry.turn + 1}"
}

fn gist(known: Clue, is_spent: Bool) -> Text {
  match known {
    :reading(sniff, points) => "{sniff.air.toward.arrow} {amount(points, is_spent)}"
    :check(_, :probe, false) => "x no strike"
    :check(_, :probe, true) => "! strike"
    :check(_, :shovel, false) => "x only snow"
    :check(_, :shovel, true) => "★ dug up"
  }
}

fn amount(points: Int, is_spent: Bool) -> Text { "scent {points}{if is_spent { "*" } else { "" }}" }

// The newest clue, and what it did for the helper map.
pub fn news(day: Search) -> Text {
  entry = day.log.last() else panic("there's no clue yet")
  var text = finding(entry)
  if entry.clue is :reading(sniff, _) {
    known = day.dug_up_scent(sniff)
    if known > 0 { text.add(" What you've dug up accounts for {known}.") }
  }

  cleared = day.map_after(day.log.size - 1).squares_left() - entry.map.squares_left()
  if cleared > 0 {
    text.add(" That clears {cleared.with_noun("square", "squares")}.")
  }

  text
}

pub fn new_turn(day: Search) -> Text {
  "The wind shifts: {day.wind().describe()}."
    + if day.forecast() is none { " The light is going: this is the last turn." } else { "" }
}

// What's known of the square that a member stands on, which their badge hides.
pub fn underfoot(day: Search, role: Role) -> Text {
  square = day.team.member(role).square
  lie = if day.terrain.is_hollow(square) {
    "in a hollow"
  } else {
    "at height {day.terrain.heights[square]}"
  }

  "{role.title} is on {grid.name(square)}, {lie}. {odds(day, square)}"
}

pub fn under_cursor(day: Search, square: Square) -> Text {
  lie = if day.terrain.is_hollow(square) { "a hollow, " } else { "" }
  "{grid.name(square)} is {lie}at height {day.terrain.heights[square]}. {odds(day, square)}"
}

fn odds(day: Search, square: Square) -> Text {
  if day.found().has(square) { return "The pack here has been dug up." }
  match day.map().verdict(square) {
    :cleared => "No pack can be here."
    :open(0) => "The chance of a pack here is under 1%."
    :open(percent) => "The chance of a pack here is {percent}%."
    :certain => "There's a pack here, for a handler to dig up."
  }
}

pub fn journey(day: Search, role: Role, way: Route) -> Text {
  turn = day.turn + way.arrival.turns_ahead
  if turn >= day.turn_count() { return "The route costs {way.cost}, but night falls first." }
  "The route costs {way.cost}. {role.title} arrives in turn {turn + 1} with {way.arrival.effort} effort left."
}

// What the dog would smell from the cursor.
pub fn prospect(outlook: Outlook) -> Text {
  some(Preview { sniff, in_play, chance, .. }) = outlook.preview else return ""
  squares = in_play.with_noun("square", "squares")
  source = if outlook.wind == :forecast { "Forecast" } else { "Wind" }
  "{source} {sniff.air.describe()}: she'd smell {squares} in play, {chance}% chance of scent."
}

// These have to share one line, which is just long enough for all three if the last is kept short.
pub fn remarks(outlook: Outlook) -> Text {
  var sentences = List<Text>()
  if outlook.preview is some(Preview { sniff, dug_up_scent, .. }) {
    if dug_up_scent > 0 { sentences.push("Dug-up packs would add {dug_up_scent}.") }
    if outlook.obstacle is some(reason) { sentences.push(obstacle(reason, sniff.nose)) }
  }

  if outlook.wind == :forecast_refused {
    has_room = sentences.size < 2
    sentences.push(if has_room { "There's no forecast in the last turn." } else { "No forecast." })
  }

  sentences.join(" ")
}

fn obstacle(reason: Obstacle, nose: Square) -> Text {
  match reason {
    :not_until(turn) => "She can't sniff at {grid.name(nose)} until turn {turn + 1}."
    :nightfall => "She can't sniff at {grid.name(nose)} before nightfall."
    :repeat => "That sniff would be refused as a repeat."
  }
}

pub fn stopped_short(day: Search, role: Role, goal: Square) -> Text {
  "{role.title} stops at {grid.name(day.team.member(role).square)}, too tired to go on to {grid.name(goal)}."
    + if day.forecast() is none { "" } else { " Next turn, p plans the rest." }
}

pub fn stayed(role: Role, square: Square, dropped_goal: Square?) -> Text {
  stays = "{role.title} stays on {grid.name(square)}"
  goal = dropped_goal else return "{stays}."
  "{stays}, and is no longer heading for {grid.name(goal)}."
}

pub fn taken_back(role: Role, before: Member, after: Member) -> Text {
  refund = after.effort - before.effort
  "{role.title} takes back a step, returns to {grid.name(after.square)} and gets {refund} effort back."
}

pub fn refusal(reason: Refusal, role: Role) -> Text {
  match reason {
    :too_tired(needed) =>
      "{role.title} needs {needed} effort for that. Tab picks someone else, and e ends the turn."
    :off_the_field => "That's the edge of the training field."
    :dog_cannot_do_that => "The dog would love to, but that's a job for Ana or Ben."
    :already_known => "That would tell you nothing new here."
    :day_is_over => "The day is over."
    :no_step_this_turn => "{role.title} has no step to take back in this turn."
    :has_worked_since => {
      work = if role == :dog { "sniffed" } else { "probed or dug" }
      "{role.title} has {work} since that step, so it can't be taken back."
    }
    :trail_was_used(follower) => "{role.title} can't take that step back: {follower.title} has since used the snow that it trod firm."
  }
}
