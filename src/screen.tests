// Runs the whole game on a terminal of 80 by 24, and reads the screen back as a player would.
import extra/term_ui as ui
import extra/tui { Frame, Style }
import ./app { App }
import ./grid { Square }
import ./ground { Ground, Snow }
import ./helper { Verdict }
import ./view

pub type Game { state: App, session: ui.Session }

pub fn Game.new(take state: App) -> Game { Game { state, session: ui.Session.new((80, 24)) } }

pub fn Game.press(edit self, keys: Str) -> Frame {
  @session.send_keys(keys, uses_alt: false)
  edit state = @state
  @session.render((edit provider) => with ui.View = edit provider { view.show(edit state) })
}

// How one square looks: its three characters, and the color behind them.
pub data Look { text: Text, background: tui.Color }

const field_top = 3
const field_left = 3
const side_left = 53

// One for each square.
pub fn looks(frame: Frame) -> List<Look> {
  frame.runs()[field_top..field_top + 12].flat_map(runs => {
    cells = runs.flat_map(run => run.text.char_list().map(char => (char, run.style.background)))
    List.filled_by(16, x => {
      [(left, background), (middle, _), (right, _)] = cells[field_left + 3 * x..][..3] else never
      Look { text: "{left}{middle}{right}", background }
    })
  })
}

// The lines to the right of the field.
pub fn side_lines(frame: Frame) -> List<Text> {
  frame.text().lines()[field_top - 1..field_top + 12].map(line => {
    line.char_list()[min(side_left, line.char_count())..].map(char => "{char}").join("").trim()
  })
}

// How a square with nobody on it should look, with a sign of up to two characters.
pub fn bare_look(terrain: Ground, square: Square, sign: Str, snow: Snow, is_yellow: Bool) -> Look {
  height = terrain.heights[square]
  shades: [u8; 6] = if is_yellow {
    [178, 179, 221, 222, 229, 230]
  } else {
    [74, 111, 153, 189, 255, 231]
  }

  signs = if sign.char_count() == 2 {
    copy sign
  } else {
    "{if height == 0 { "∪" } else { " " }}{sign}"
  }

  Look { text: signs + [" ", "~", "≈"][Int(snow)], background: :numbered(shades[height]) }
}

pub table verdict_sign(verdict: Verdict) -> Text {
  :cleared       => " "
  :open(0..=9)   => "•"
  :open(percent) => "{percent / 10}"
  :certain       => "!"
}
