// The screen after a search, which has a page for each of its clues.
import extra/term_ui as ui
import ./board { Mark, Pack, Tile }
import ./debrief { Narrowing }
import ./grid { Square }
import ./report
import ./search { Search }
import ./styles { bold, muted }

// `selected` is the position of the clue that's showing.
pub fn show(day: Search, packs: [Square], edit selected: Size) {
  history = debrief.narrowings(day)
  narrowing = history.get(selected)
  sharpest = debrief.sharpest(history)

  ui.label(" {debrief.headline(day, packs)}", style: bold)
  ui.row(height: :fixed(board.height), gap: 2, () => {
    show_field(day, packs, history.first_items(selected + 1))
    ui.column(width: :fill, () => {
      ui.label("Turn Clue        Squares", style: muted)
      selected = ui.list(
        "clues",
        history.size,
        selected,
        index => ui.label(list_row(history[index], index == sharpest)),
      )
    })
  })

  is_reading = narrowing?.entry.clue is some(:reading(_, _))
  ui.label("")
  ui.label("- cleared by this clue   • 1-9 ! still open   ■ buried pack   ★ dug up")
  ui.label(if is_reading { "The dog could smell the yellow, underlined squares" } else { "" })
  if narrowing is some(shown) {
    praise = if selected == sharpest { ", the sharpest of the day ◆" } else { "" }
    ui.label("Clue {selected + 1} of {history.size}{praise}", style: bold)
    ui.text(shown.story(day, packs))
    ui.text(shown.effect())
  } else {
    ui.text("The team gathered no clues. The dog enjoyed the walk.")
  }

  ui.spacer()
  ui.label(
    "Arrows step through the clues   Tab skip misses   n new day   ? help   q quit",
    style: muted,
  )

  handle_keys(history, edit selected)
}

// The list itself takes Up, Down, Home and End.
fn handle_keys(history: [Narrowing], edit selected: Size) {
  if ui.is_pressed(:left) or ui.is_pressed(:char('h')) or ui.is_pressed(:char('k')) {
    if selected > 0 { selected -= 1 }
  }

  if ui.is_pressed(:right) or ui.is_pressed(:char('l')) or ui.is_pressed(:char('j')) {
    if selected + 1 < history.size { selected += 1 }
  }

  if ui.is_pressed(:tab) { selected = debrief.next_notable(history, selected) }
}

fn list_row(narrowing: Narrowing, is_sharpest: Bool) -> Text {
  turn = "{narrowing.entry.turn + 1}".pad_start(3)
  squares_left = "{narrowing.entry.map.squares_left()}".pad_start(3)
  "{turn}  {report.brief(narrowing.entry.clue)} {squares_left}{if is_sharpest { " ◆" } else { "" }}"
}

// The field as it stood after the last of these clues.
fn show_field(day: Search, packs: [Square], so_far: [Narrowing]) {
  latest = so_far.last()
  map = latest?.entry.map else day.map()
  board.show(day.terrain, square => {
    visitor = if latest?.entry.clue.square() == square { latest?.entry.role } else { none }
    mark: Mark = if packs.has(square) {
      pack: Pack = if debrief.is_dug_up(so_far, square) { :dug_up } else { :buried }
      :pack(pack, map.verdict(square), visitor)
    } else if visitor is some(role) {
      :badge("[{role.letter}]", role)
    } else if latest?.clears(square) == true {
      :sign("-", :plain)
    } else {
      board.verdict_mark(map.verdict(square))
    }

    Tile {
      mark,
      snow: day.terrain.snow[square],
      is_lit: latest?.smells(day.terrain, square) == true,
    }
  })
}
