// The screen during a search, and its keys.
import extra/term_ui as ui
import extra/tui { Style }
import ./board
import ./controls
import ./panels
import ./play { Play }
import ./report
import ./search
import ./styles { bold, muted }
import ./team { Role }

const recent_clue_count = 4

pub fn show(edit state: Play) {
  panels.show_tabs(state)
  ui.row(gap: 2, () => {
    panels.show_field(state)
    ui.column(width: :fill, () => show_side(state))
  })

  ui.label("")
  ui.label(state.layer.key)
  board.show_ground_key()
  ui.label("")
  ui.label(report.underfoot(state.day, state.selected))
  ui.text(state.message, style: bold)
  ui.spacer()
  show_keys(state.selected)
  handle_keys(edit state)
}

fn handle_keys(edit state: Play) {
  if controls.pressed_heading() is some(heading) { state.give(:step(heading)) }
  if ui.is_pressed(:char('u')) { state.give(:take_back) }
  if ui.is_pressed(:char(' ')) { state.give(:sense) }
  if ui.is_pressed(:char('d')) { state.give(:dig) }
  if ui.is_pressed(:char('e')) { state.give(:end_turn) }
  if ui.is_pressed(:char('p')) { state.open_plan() }
  controls.handle_choices(edit state)
}

fn show_keys(selected: Role) {
  work = if selected == :dog {
    "Space sniff ({search.sniff_effort} effort)"
  } else {
    "Space probe ({search.probe_effort} effort)   d dig ({search.dig_effort} effort)"
  }

  ui.label("Arrows walk   u take back a step   {work}", style: muted)
  ui.label("Tab or 1-3 who   p plan   e end turn   m map   ? help   q quit", style: muted)
}

fn show_side(state: Play) {
  day = state.day
  panels.show_winds(day)
  panels.show_team(state)
  in_play = day.squares_in_play().size
  ui.label("{in_play.with_noun("square", "squares")} in play")
  for entry in reverse day.log.last_items(recent_clue_count) {
    what = report.brief(entry.clue, day.is_spent(entry.clue))
    ui.label("{what}  turn {entry.turn + 1}", style: Style { dim: entry.turn != day.turn })
  }
}
