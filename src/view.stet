// What's around every screen: the title, and the keys that always work.
import extra/term_ui as ui
import extra/tui { Style }
import ./app { App }
import ./debrief_view
import ./menu_view
import ./play_view

const page_columns = 80
const page_rows = 24

// This runs again after every key, so the state only changes inside a handler.
pub fn show(edit state: App) {
  ui.with_size((columns, rows) => {
    if columns < page_columns or rows < page_rows {
      ui.text(
        "The game needs a terminal of {page_columns} by {page_rows}. Make this one larger, or press Ctrl-C."
      )
    } else {
      margins = (Size((columns - page_columns) / 2), Size((rows - page_rows) / 2))
      ui.column(height: :fill, padding: margins, () => show_page(edit state))
    }
  })
}

fn show_page(edit state: App) {
  ui.row(style: Style { reverse: true }, () => {
    ui.label(" Scent Under the Snow", style: Style { bold: true }, width: :fill)
    ui.label("{state.course.title}, field {state.field} ")
  })

  show_stage(edit state)
  if ui.is_pressed(:char('q')) { ui.quit() }
}

fn show_stage(edit state: App) {
  edit play = state.play else return menu_view.show(edit state)
  packs = play.day.revealed_packs() else return play_view.show(edit play)
  debrief_view.show(play.day, packs, edit play.debrief_clue)
  if ui.is_pressed(:char('n')) { state.finish_day() }
}
