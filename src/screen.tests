// Runs the whole game with no terminal, and reads the screen back as a player would.
//
// It ends with the tests' own wording of the screen, which mustn't borrow the game's.
import extra/term_ui as ui
import extra/tui { Frame, Run, Style }
import ./app { App }
import ./clue { Clue }
import ./course { Course, FieldNumber }
import ./grid { Square }
import ./ground { Ground, Snow }
import ./helper { Verdict }
import ./play { Play }
import ./search { Search }
import ./team { Role }
import ./view
import ./wind { Wind }

pub type Game { pub readonly state: App, session: ui.Session }

// The terminal is 80 by 24 until it's resized.
pub fn Game.new(take state: App) -> Game { Game { state, session: ui.Session.new((80, 24)) } }

// A new day, started from the menu.
pub fn Game.on_field(course: Course, field: FieldNumber) -> Game {
  var game = Game(App { course, field })
  _ = game.press("\r")
  game
}

// A day that the test has laid out itself.
pub fn Game.of_day(take day: Search) -> Game {
  Game(App { course: :puppy, field: 1, play: Play { day } })
}

// A comma stands for a pause. Esc needs one before another key, or the two are read as Alt.
pub fn Game.press(edit self, keys: Str) -> Screen {
  for burst in keys.split(',') { @session.send_keys(burst) }
  edit state = @state
  frame = @session.render((edit provider) => with ui.View = edit provider { view.show(edit state) })
  Screen { frame }
}

// Presses one of the keys that the last screen listens for.
pub fn Game.press_any(edit self, choice: Size) -> Screen {
  events = @session.active_events()
  @session.send_event(events[choice % events.size])
  @press("")
}

pub fn Game.resize(edit self, columns: Int, rows: Int) { @session.resize((columns, rows)) }

pub fn Game.has_quit(self) -> Bool { @session.has_quit() }

pub fn Game.day(self) -> Search { @state.play?.day else panic("the menu is showing") }

// The screen after these keys, on a new day on the Rescue exam's field 7. The team starts on I12.
pub fn on_field_7(keys: Str) -> Screen {
  var game = Game.on_field(:exam, 7)
  game.press(keys)
}

pub fn keys_between(from: Square, to: Square) -> Text {
  (east, south) = (to % 16 - from % 16, to / 16 - from / 16)
  (if east < 0 { "h" } else { "l" }).repeat(east.abs())
    + (if south < 0 { "k" } else { "j" }).repeat(south.abs())
}

// What the terminal showed after a key.
pub type Screen { frame: Frame }

// The rows that each part of a screen takes up. Those down to `key_lines` are in the same place on
// any screen that has them.
pub table Part   | top: Size | height: Size {
  heading        | 1         | 1
  column_letters | 2         | 1
  field          | 3         | 12
  side           | 2         | 14
  clue_list      | 10        | 6
  map_key        | 16        | 1
  ground_key     | 17        | 1
  key_lines      | 22        | 2
  // The search.
  underfoot      | 19        | 1
  news           | 20        | 2
  // A plan.
  under_cursor   | 18        | 1
  journey        | 19        | 1
  remarks        | 21        | 1
  // The debrief.
  yellow_key     | 17        | 1
  clue_title     | 18        | 1
  story          | 19        | 4
}

pub fn Screen.text(self) -> Text { @frame.text() }

pub fn Screen.lines_of(self, part: Part) -> List<Text> {
  @text().lines()[part.top..][..part.height].map(line => copy line)
}

// What a part says, on one line.
pub fn Screen.text_of(self, part: Part) -> Text { @lines_of(part).join(" ").trim_end() }

// Each row's text and styles. Compare these to tell whether two screens look just the same.
pub fn Screen.runs(self) -> List<List<Run>> { @frame.runs() }

pub fn Screen.runs_of(self, part: Part) -> List<List<Run>> { @runs()[part.top..][..part.height] }

pub fn Screen.runs_without(self, part: Part) -> List<List<Run>> {
  rows = @runs()
  rows[..part.top] + rows[part.top + part.height..]
}

// A larger screen that's blank but for this one.
pub fn Screen.placed_on(self, size: (Int, Int), column: Size, row: Size) -> Screen {
  var frame = Frame.new(size)
  frame.put_frame(column, row, @frame)
  Screen { frame }
}

// How one square looks: its three characters, the color behind its sign, and what shows without
// color.
pub data Look { text: Text, background: tui.Color, is_underlined: Bool, is_reversed: Bool = false }

const field_left = 3
const side_left = 53

fn cells_in(row: [Run]) -> List<(Char, Style)> {
  row.flat_map(run => run.text.char_list().map(char => (char, run.style)))
}

// One for each square.
pub fn Screen.looks(self) -> List<Look> {
  @runs_of(:field).flat_map(runs => {
    cells = cells_in(runs)
    List.filled_by(16, x => {
      [(left, _), (middle, style), (right, _)] = cells[field_left + 3 * x..][..3] else never
      Look {
        text: "{left}{middle}{right}",
        background: style.background,
        is_underlined: style.underline,
        is_reversed: style.reverse,
      }
    })
  })
}

pub fn Screen.look_at(self, name: Str) -> Look {
  square =
    grid.all_squares.find_where(square => grid.name(square) == name) else panic("no such square")
  @looks()[square]
}

// The color of a square's sign, and whether it's bold.
pub fn Screen.ink_at(self, square: Square) -> (tui.Color, Bool) {
  (_, style) = cells_in(@runs_of(:field)[square / 16])[field_left + 3 * (square % 16) + 1]
  (style.color, style.bold)
}

pub const black_ink: (tui.Color, Bool) = (:numbered(16), false)
pub const red_ink: (tui.Color, Bool) = (:numbered(124), true)

// What a part's rows have to the right of the field.
pub fn Screen.side_lines(self, part: Part = :side) -> List<Text> {
  @lines_of(part).map(line => {
    line.char_list()[min(side_left, line.char_count())..].map(char => "{char}").join("").trim()
  })
}

// The text to the right of the field that has such a style.
pub fn Screen.side_text_where(self, part: Part, is_wanted: fn(Style) -> Bool) -> Text {
  cells = @runs_of(part).flat_map(runs => {
    row = cells_in(runs)
    copy row[min(side_left, row.size)..]
  })

  cells.filter(((_, style)) => is_wanted(style)).map(((char, _)) => "{char}").join("").trim()
}

// How a square with nobody on it should look, with a sign of up to two characters.
pub fn bare_look(terrain: Ground, square: Square, sign: Str, snow: Snow, is_yellow: Bool) -> Look {
  height = terrain.heights[square]
  shades: [u8; 6] = if is_yellow {
    [220, 226, 227, 228, 229, 230]
  } else {
    [74, 111, 153, 189, 255, 231]
  }

  signs = if sign.char_count() == 2 {
    copy sign
  } else {
    "{if height == 0 { "∪" } else { " " }}{sign}"
  }

  Look {
    text: signs + [" ", "~", "≈"][Int(snow)],
    background: :numbered(shades[height]),
    is_underlined: is_yellow,
  }
}

pub table verdict_sign(verdict: Verdict) -> Text {
  :cleared       => " "
  :open(0..=9)   => "•"
  :open(percent) => "{percent / 10}"
  :certain       => "!"
}

// How the sentence about a square's chance should end.
pub fn odds_ending(verdict: Verdict, is_dug_up: Bool) -> Text {
  if is_dug_up { return "has been dug up." }
  match verdict {
    :cleared => "No pack can be here."
    :open(0) => " is under 1%."
    :open(percent) => " is {percent}%."
    :certain => "for a handler to dig up."
  }
}

// The arrow and the compass point come from the way that the wind really carries scent.
fn compass(air: Wind) -> (Text, Text) {
  (x, y) = (air.toward.east_by + 1, air.toward.south_by + 1)
  arrows = [["↖", "↑", "↗"], ["←", "", "→"], ["↙", "↓", "↘"]]
  (arrows[y][x], ["N", "", "S"][y] + ["W", "", "E"][x])
}

pub fn wind_words(air: Wind) -> Text {
  (arrow, point) = compass(air)
  "{arrow} {air.force.name}, to {point}"
}

// How a clue should look in a list.
pub fn clue_row(known: Clue, is_spent: Bool = false) -> Text {
  what = match known {
    :reading(sniff, points) => "{compass(sniff.air).0} scent {points}{"*".repeat(Int(is_spent))}"
    :check(_, :probe, has_pack) => if has_pack { "! strike" } else { "x no strike" }
    :check(_, :shovel, has_pack) => if has_pack { "★ dug up" } else { "x only snow" }
  }

  grid.name(known.square()).pad_end(4) + what.pad_end(11)
}

// The sentence that should tell of a clue.
pub fn clue_sentence(role: Role, known: Clue) -> Text {
  (who, place) = (role.title, grid.name(known.square()))
  match known {
    :reading(_, 0) => "The dog sniffs and looks back at you at {place}: scent 0."
    :reading(_, points) if points < 3 => "The dog lifts her nose at {place}: scent {points}."
    :reading(_, points) if points < 6 => "The dog wags hard at {place}: scent {points}."
    :reading(_, points) => "The dog barks at {place}: scent {points}."
    :check(_, :probe, true) => "{who}'s probe strikes a pack at {place}!"
    :check(_, :probe, false) => "{who}'s probe slides through at {place}: nothing there."
    :check(_, :shovel, true) => "{who} digs up a pack at {place}!"
    :check(_, :shovel, false) => "{who} digs at {place}, and finds only snow."
  }
}
