// The first screen, where the player chooses a course.
import extra/term_ui as ui
import extra/tui { Style }
import ./app { App }
import ./course { Course }
import ./styles { muted }

const picture = [
  `      *        /\      *            .       *`,
  `  .      /\   /  \  /\         *                 .`,
  `        /  \_/    \/  \    .         ^__       *`,
  `   *   /   /       \   \     \______/ '_o  ~  ~`,
  `      /                 \     ( ____ /       ~  ~  ~`,
  `_____/___________________\____|_|__|_|__________~__~____`,
  `                                                  [★]`,
]

pub fn show(edit state: App) {
  ui.column(height: :fill, gap: 1, padding: (12, 1), () => {
    ui.column(() => for line in picture { ui.label(line, style: Style { color: :cyan }) })
    ui.text(
      "It's a training day, and scented packs lie buried in the snowfield. Read the wind, "
        + "trust the dog, and have Ana and Ben dig up every pack before nightfall."
    )
    chosen = ui.list("courses", Course.all.size, Size(Int(state.course)), index => {
      option = Course.all[index]
      ui.label("  {option.title.pad_end(16)}{option.pack_count} packs")
    })

    state.course = Course.all[chosen]
  })

  ui.label("Up and Down choose   Enter start   ? help   q quit", style: muted)
  if ui.is_pressed(:enter) { state.start_day() }
}
