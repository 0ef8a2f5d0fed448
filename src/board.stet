// Draws the snowfield. Each square is three cells wide, shaded by its height, and has room for a
// mark.
import extra/term_ui as ui
import extra/tui { Color, Frame, Run, Style }
import ./grid { Heading, Square }
import ./ground { Ground, Height, Snow }
import ./helper { Verdict }
import ./styles { muted }
import ./team { Role }

const square_width = 3
const margin = 3
pub const width = margin + grid.columns * square_width
pub const height = 1 + grid.rows

// From the lowest ground to the highest.
const snow_shades: [u8; 6] = [74, 111, 153, 189, 255, 231]
const lit_shades: [u8; 6] = [220, 226, 227, 228, 229, 230]

const white = Color.numbered(231)

// These are all dark, so that they can be read on any of the shades.
pub table Ink | color: u8 | is_bold: Bool {
  faint       | 60        | false
  plain       | 16        | false
  warm        | 124       | true
  good        | 22        | true
  route       | 55        | true
}

// How the debrief draws a pack.
pub table Pack | sign: Str | ink: Ink {
  buried       | "■"       | :warm
  dug_up       | "★"       | :good
}

pub type Mark =
  | blank
  // One or two characters, written on the snow.
  | sign(Text, Ink)
  // Three characters that cover the square, in a member's color.
  | badge(Text, Role)
  // A solid block with the pack's sign, its square's chance, and the letter of anyone who's there.
  | pack(Pack, Verdict, Role?)

// What to draw for one square. All of it has to show without color too.
pub data Tile {
  mark: Mark,
  snow: Snow,
  // Yellow and underlined.
  is_lit: Bool,
  // The way that a route leaves this square.
  arrow: Heading? = none,
  has_cursor: Bool = false,
}

pub fn show(terrain: Ground, tile_at: fn(Square) -> Tile) {
  ui.canvas(width: :fixed(width), height: :fixed(height), (edit frame) => {
    for x in 0..grid.columns {
      frame.put(margin + x * square_width + 1, 0, "{grid.column_letter(x)}", muted)
    }

    for y in 0..grid.rows { frame.put(0, 1 + y, "{y + 1}".pad_start(2), muted) }

    for square in grid.all_squares {
      (x, y) = (margin + grid.column(square) * square_width, 1 + grid.row(square))
      for offset, cell in cells_of(terrain, square, tile_at(square)) {
        frame.put(x + offset, y, "{cell.char}", cell.style)
      }
    }
  })
}

// Says what the shades and the ground's signs mean.
pub fn show_ground_key() {
  var runs: List<Run> = [Run { text: "low " }]
  for shade in snow_shades {
    runs.push(Run { text: " ", style: Style { background: :numbered(shade) } })
  }

  runs.push(Run { text: " high   {hollow_sign} hollow" })
  for snow in [Snow.powder, :deep] {
    runs.push(Run { text: "   {snow_sign(snow)} {snow.title} ({snow.effort} effort)" })
  }

  ui.styled_text(runs, wraps: false)
}

pub fn verdict_mark(verdict: Verdict) -> Mark {
  // On the screen too, only a cleared square is left blank.
  claim (result is :blank) == (verdict is :cleared)

  match verdict {
    :cleared => :blank
    :open(percent) if percent < 10 => :sign("•", :plain)
    :open(percent) => :sign("{percent / 10}", :warm)
    :certain => :sign("!", :warm)
  }
}

pub fn badge_style(role: Role) -> Style {
  Style { color: white, background: :numbered(jacket(role)), bold: true }
}

table jacket(role: Role) -> u8 {
  :dog => 130
  :ana => 161
  :ben => 25
}

const hollow_sign: Char = '∪'

table snow_sign(snow: Snow) -> Char {
  :firm   => ' '
  :powder => '~'
  :deep   => '≈'
}

table arrow_sign(heading: Heading) -> Char {
  :north => '↑'
  :east  => '→'
  :south => '↓'
  :west  => '←'
}

data Cell { char: Char, style: Style }
type Cells = [Cell; square_width]

fn cells_of(terrain: Ground, square: Square, tile: Tile) -> Cells {
  background = shade(terrain.heights[square], tile.is_lit)
  var cells: Cells = [Cell { char: ' ', style: inked(:faint, background) }; square_width]
  if terrain.is_hollow(square) { cells[0].char = hollow_sign }
  cells[2].char = snow_sign(tile.snow)
  match tile.mark {
    :blank => {}
    :sign(text, ink) => write(edit cells, 2 - text.char_count(), text, inked(ink, background))
    :badge(text, role) => write(edit cells, 0, text, badge_style(role))
    :pack(pack, verdict, visitor) => {
      :sign(chance, _) = verdict_mark(verdict) else panic("a pack's square is never cleared")
      write(edit cells, 0, "{pack.sign}{chance}{snow_sign(tile.snow)}", solid(pack.ink))
      if visitor is some(role) { write(edit cells, 2, role.letter, badge_style(role)) }
    }
  }

  if tile.arrow is some(heading) {
    side = if cells[0].shows_ground() { 0 } else { 2 }
    cells[side] = Cell { char: arrow_sign(heading), style: solid(:route) }
  }

  if tile.has_cursor {
    if cells[0].shows_ground() { cells[0].char = '(' }
    if cells[2].shows_ground() { cells[2].char = ')' }
    for edit cell in cells {
      cell.style = Style { ..inked(:plain, background), bold: true, reverse: true }
    }
  }

  for edit cell in cells { cell.style.underline = tile.is_lit }
  cells
}

// The route and the cursor may cover the ground's signs, but never a mark.
fn Cell.shows_ground(self) -> Bool {
  @char == hollow_sign or Snow.all.any(snow => snow_sign(snow) == @char)
}

fn write(edit cells: Cells, start: Int, text: Str, style: Style) {
  for offset, char in text.char_list() { cells[start + offset] = Cell { char, style } }
}

fn shade(level: Height, is_lit: Bool) -> Color {
  :numbered(if is_lit { lit_shades[level] } else { snow_shades[level] })
}

fn inked(ink: Ink, background: Color) -> Style {
  Style { color: :numbered(ink.color), background, bold: ink.is_bold }
}

fn solid(ink: Ink) -> Style { Style { ..inked(ink, white), reverse: true } }
