// The screen while a plan is open, and its keys.
import extra/term_ui as ui
import ./board
import ./plan { Plan }
import ./play { Play }
import ./play_view { muted }
import ./report

pub fn show(edit state: Play) {
  draw(state, state.plan else panic("no plan is open"))
  handle_keys(edit state)
}

fn handle_keys(edit state: Play) {
  if edit state.plan is some(open) {
    if play_view.pressed_heading() is some(heading) { open.move(heading) }
  }

  play_view.handle_choices(edit state)
  if ui.is_pressed(:char('p')) or ui.is_pressed(:escape) { state.plan = none }
  if ui.is_pressed(:enter) { state.follow_plan() }
}

fn draw(state: Play, open: Plan) {
  day = state.day
  way = open.route_for(day, state.selected)
  play_view.show_tabs(state)
  ui.row(gap: 2, () => {
    ui.column(width: :fixed(board.width), () => {
      play_view.show_field(state, way.steps)
      ui.label("Plan   ( ) cursor   → route")
    })

    ui.column(width: :fill, () => play_view.show_side(state))
  })

  ui.label(state.layer.key)
  board.show_ground_key()
  ui.label(report.under_cursor(day, open.cursor))
  ui.label(report.journey(day, state.selected, way))
  ui.spacer()
  ui.label("Arrows move the cursor   Enter walk the route", style: muted)
  ui.label("Tab or 1-3 who   p or Esc close   m map   ? help   q quit", style: muted)
}
