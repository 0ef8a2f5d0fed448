// What's around every screen: the title, and the keys that always work.
import extra/term_ui as ui
import extra/tui { Style }
import ./app { App }
import ./debrief_view
import ./help_view
import ./menu_view
import ./plan_view
import ./play_view
import ./styles { bold }

const page_columns = 80
const page_rows = 24

// This runs again after every key, so the state only changes inside a handler.
pub fn show(edit state: App) {
  ui.with_size((columns, rows) => {
    if columns < page_columns or rows < page_rows {
      ui.text(
        "The game needs a terminal of {page_columns} by {page_rows}. Make this one larger, or press Ctrl-C."
      )
    } else {
      margins = (Size((columns - page_columns) / 2), Size((rows - page_rows) / 2))
      ui.column(height: :fill, padding: margins, () => show_page(edit state))
    }
  })
}

fn show_page(edit state: App) {
  ui.row(style: Style { reverse: true }, () => {
    ui.label(" Scent Under the Snow", style: bold, width: :fill)
    ui.label("{state.course.title}, field {state.field} ")
  })

  if state.shows_help { help_view.show() } else { show_stage(edit state) }
  if ui.is_pressed(:char('?')) { state.shows_help = not state.shows_help }
  if ui.is_pressed(:escape) { state.shows_help = false }
  if ui.is_pressed(:char('q')) {
    if state.is_searching() { state.is_confirming_quit = true } else { ui.quit() }
  }

  if state.is_confirming_quit { confirm_quit(edit state) }
}

fn confirm_quit(edit state: App) {
  ui.dialog("quit", "Call off the search?", () => {
    ui.label("y quit   n keep searching", align: :center)
    if ui.is_pressed(:char('y')) { ui.quit() }
    if ui.is_pressed(:char('n')) or ui.is_pressed(:escape) { state.is_confirming_quit = false }
  })
}

fn show_stage(edit state: App) {
  edit play = state.play else return menu_view.show(edit state)
  if play.plan is not none { return plan_view.show(edit play) }
  packs = play.day.revealed_packs() else return play_view.show(edit play)
  debrief_view.show(play.day, packs, edit play.debrief_clue)
  if ui.is_pressed(:char('n')) { state.finish_day() }
}
