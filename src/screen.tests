// Runs the whole game with no terminal, and reads the screen back as a player would.
import extra/term_ui as ui
import extra/tui { Frame, Style }
import ./app { App }
import ./clue { Clue }
import ./course { Course, FieldNumber }
import ./grid { Square }
import ./ground { Ground, Snow }
import ./helper { Verdict }
import ./play { Play }
import ./search { Search }
import ./team { Role }
import ./view
import ./wind { Wind }

pub type Game { pub readonly state: App, session: ui.Session }

// The terminal is 80 by 24 until it's resized.
pub fn Game.new(take state: App) -> Game { Game { state, session: ui.Session.new((80, 24)) } }

// A new day, started from the menu.
pub fn Game.on_field(course: Course, field: FieldNumber) -> Game {
  var game = Game(App { course, field })
  _ = game.press("\r")
  game
}

// A day that the test has laid out itself.
pub fn Game.of_day(take day: Search) -> Game {
  Game(App { course: :puppy, field: 1, play: Play { day } })
}

// A comma stands for a pause. Esc needs one before another key, or the two are read as Alt.
pub fn Game.press(edit self, keys: Str) -> Frame {
  for burst in keys.split(',') { @session.send_keys(burst) }
  edit state = @state
  @session.render((edit provider) => with ui.View = edit provider { view.show(edit state) })
}

// Presses one of the keys that the last screen listens for.
pub fn Game.press_any(edit self, choice: Size) -> Frame {
  events = @session.active_events()
  @session.send_event(events[choice % events.size])
  @press("")
}

pub fn Game.resize(edit self, columns: Int, rows: Int) { @session.resize((columns, rows)) }

pub fn Game.has_quit(self) -> Bool { @session.has_quit() }

pub fn Game.day(self) -> Search { @state.play?.day else panic("the menu is showing") }

// The screen after these keys, on a new day on the Rescue exam's field 7. The team starts on I12.
pub fn on_field_7(keys: Str) -> Frame {
  var game = Game.on_field(:exam, 7)
  game.press(keys)
}

pub fn keys_between(from: Square, to: Square) -> Text {
  (east, south) = (to % 16 - from % 16, to / 16 - from / 16)
  (if east < 0 { "h" } else { "l" }).repeat(east.abs())
    + (if south < 0 { "k" } else { "j" }).repeat(south.abs())
}

// How one square looks: its three characters, the color behind its sign, and what shows without
// color.
pub data Look { text: Text, background: tui.Color, is_underlined: Bool, is_reversed: Bool = false }

const field_top = 3
const field_left = 3
const side_left = 53

fn cells_in(row: [tui.Run]) -> List<(Char, Style)> {
  row.flat_map(run => run.text.char_list().map(char => (char, run.style)))
}

// One for each square.
pub fn looks(frame: Frame) -> List<Look> {
  frame.runs()[field_top..field_top + 12].flat_map(runs => {
    cells = cells_in(runs)
    List.filled_by(16, x => {
      [(left, _), (middle, style), (right, _)] = cells[field_left + 3 * x..][..3] else never
      Look {
        text: "{left}{middle}{right}",
        background: style.background,
        is_underlined: style.underline,
        is_reversed: style.reverse,
      }
    })
  })
}

// The color of a square's sign, and whether it's bold.
pub fn ink_at(frame: Frame, square: Square) -> (tui.Color, Bool) {
  (_, style) = cells_in(frame.runs()[field_top + square / 16])[field_left + 3 * (square % 16) + 1]
  (style.color, style.bold)
}

pub const black_ink: (tui.Color, Bool) = (:numbered(16), false)
pub const red_ink: (tui.Color, Bool) = (:numbered(124), true)

// The lines to the right of the field, and of the key that a plan has below it.
pub fn side_lines(frame: Frame) -> List<Text> {
  frame.text().lines()[field_top - 1..field_top + 13].map(line => {
    line.char_list()[min(side_left, line.char_count())..].map(char => "{char}").join("").trim()
  })
}

// What's picked out to the right of the field.
pub fn side_highlight(frame: Frame) -> Text {
  cells = frame.runs()[field_top..field_top + 12].flat_map(runs => {
    row = cells_in(runs)
    copy row[min(side_left, row.size)..]
  })

  cells.filter(((_, style)) => style.reverse).map(((char, _)) => "{char}").join("").trim()
}

// How a square with nobody on it should look, with a sign of up to two characters.
pub fn bare_look(terrain: Ground, square: Square, sign: Str, snow: Snow, is_yellow: Bool) -> Look {
  height = terrain.heights[square]
  shades: [u8; 6] = if is_yellow {
    [220, 226, 227, 228, 229, 230]
  } else {
    [74, 111, 153, 189, 255, 231]
  }

  signs = if sign.char_count() == 2 {
    copy sign
  } else {
    "{if height == 0 { "∪" } else { " " }}{sign}"
  }

  Look {
    text: signs + [" ", "~", "≈"][Int(snow)],
    background: :numbered(shades[height]),
    is_underlined: is_yellow,
  }
}

pub table verdict_sign(verdict: Verdict) -> Text {
  :cleared       => " "
  :open(0..=9)   => "•"
  :open(percent) => "{percent / 10}"
  :certain       => "!"
}

// How the sentence about a square's chance should end.
pub fn odds_ending(verdict: Verdict, is_dug_up: Bool) -> Text {
  if is_dug_up { return "has been dug up." }
  match verdict {
    :cleared => "No pack can be here."
    :open(0) => " is under 1%."
    :open(percent) => " is {percent}%."
    :certain => "for a handler to dig up."
  }
}

// The arrow and the compass point come from the way that the wind really carries scent.
fn compass(air: Wind) -> (Text, Text) {
  (x, y) = (air.toward.east_by + 1, air.toward.south_by + 1)
  arrows = [["↖", "↑", "↗"], ["←", "", "→"], ["↙", "↓", "↘"]]
  (arrows[y][x], ["N", "", "S"][y] + ["W", "", "E"][x])
}

pub fn wind_words(air: Wind) -> Text {
  (arrow, point) = compass(air)
  "{arrow} {air.force.name}, to {point}"
}

// How a clue should look in a list.
pub fn clue_row(known: Clue, is_spent: Bool = false) -> Text {
  what = match known {
    :reading(_, air, points) => "{compass(air).0} scent {points}{"*".repeat(Int(is_spent))}"
    :check(_, :probe, has_pack) => if has_pack { "! strike" } else { "x no strike" }
    :check(_, :shovel, has_pack) => if has_pack { "★ dug up" } else { "x only snow" }
  }

  grid.name(known.square()).pad_end(4) + what.pad_end(11)
}

// The sentence that should tell of a clue.
pub fn clue_sentence(role: Role, known: Clue) -> Text {
  (who, place) = (role.title, grid.name(known.square()))
  match known {
    :reading(_, _, 0) => "The dog sniffs and looks back at you at {place}: scent 0."
    :reading(_, _, points) if points < 3 => "The dog lifts her nose at {place}: scent {points}."
    :reading(_, _, points) if points < 6 => "The dog wags hard at {place}: scent {points}."
    :reading(_, _, points) => "The dog barks at {place}: scent {points}."
    :check(_, :probe, true) => "{who}'s probe strikes a pack at {place}!"
    :check(_, :probe, false) => "{who}'s probe slides through at {place}: nothing there."
    :check(_, :shovel, true) => "{who} digs up a pack at {place}!"
    :check(_, :shovel, false) => "{who} digs at {place}, and finds only snow."
  }
}
