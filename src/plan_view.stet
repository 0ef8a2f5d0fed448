// The screen while a plan is open, and its keys.
import extra/term_ui as ui
import ./board
import ./controls
import ./grid { Heading, Square }
import ./layer { Layer }
import ./panels { team_rows, wind_rows }
import ./plan { Outlook, Plan }
import ./play { Play }
import ./report
import ./route { Step }
import ./styles { bold, muted }

// Beside the field and its key. That's just enough for a square with a reading in every turn, a
// strike and a dig.
const side_rows = board.height + 1

const nose_key = "What a pack on each square would add to a reading at the cursor"

pub fn show(edit state: Play) {
  draw(state, state.plan else panic("no plan is open"))
  handle_keys(edit state)
}

fn handle_keys(edit state: Play) {
  if edit state.plan is some(open) {
    if controls.pressed_heading() is some(heading) { open.move(state.day, heading) }
    if ui.is_pressed(:char('w')) { open.switch_wind(state.day, state.selected) }
  }

  controls.handle_choices(edit state)
  if ui.is_pressed(:char('p')) or ui.is_pressed(:escape) { state.plan = none }
  if ui.is_pressed(:enter) { state.follow_plan() }
}

fn draw(state: Play, open: Plan) {
  day = state.day
  outlook = open.outlook(day, state.selected)
  panels.show_tabs(state)
  ui.row(gap: 2, () => {
    ui.column(width: :fixed(board.width), () => {
      show_field(state, outlook.way.steps, open.cursor())
      ui.label("Plan   ( ) cursor   → route")
    })

    ui.column(width: :fill, () => show_side(state, open.cursor()))
  })

  ui.label(map_key(state.layer, outlook))
  board.show_ground_key()
  ui.label(report.under_cursor(day, open.cursor()))
  ui.label(report.journey(day, state.selected, outlook.way))
  ui.label(report.prospect(outlook))
  ui.label(report.remarks(outlook), style: bold)
  ui.spacer()
  ui.label("Arrows move the cursor   Enter walk the route   {wind_key(outlook)}", style: muted)
  ui.label("Tab or 1-3 who   p or Esc close   m map   ? help   q quit", style: muted)
}

// Each square between the member and the cursor has an arrow for the step that leaves it.
fn show_field(state: Play, steps: [Step], cursor: Square) {
  var arrows: List<Heading?> = List.filled(grid.square_count, none)
  for next in 1..steps.size { arrows[steps[next - 1].onto] = steps[next].heading }
  panels.show_field_with(state, (square, edit tile) => {
    tile.arrow = arrows[square]
    tile.has_cursor = square == cursor
  })
}

fn map_key(shown: Layer, outlook: Outlook) -> Str {
  if shown == :nose and outlook.preview is not none { nose_key } else { shown.key }
}

fn wind_key(outlook: Outlook) -> Str {
  if outlook.preview is none { return "" }
  if outlook.wind == :forecast { "w this turn's wind" } else { "w forecast" }
}

// No clue is left out, so a long list takes the room of what's above it.
fn show_side(state: Play, cursor: Square) {
  entries = state.day.log.filter(entry => entry.clue.square() == cursor)
  spare_rows = side_rows - entries.size
  if spare_rows > wind_rows + team_rows { panels.show_winds(state.day) }
  if spare_rows > team_rows { panels.show_team(state) }
  if spare_rows > 0 {
    ui.label("{entries.size.with_noun("clue", "clues")} at {grid.name(cursor)}")
  }

  for entry in reverse entries {
    ui.label(report.dated(entry, state.day.is_spent(entry.clue)))
  }
}
