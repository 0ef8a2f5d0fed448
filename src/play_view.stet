// The screen during a search, and its keys.
import extra/term_ui as ui
import extra/tui { Key, Run, Style }
import ./board { Mark, Tile }
import ./grid { Heading, Square }
import ./layer { Layer }
import ./play { Play }
import ./report
import ./route { Step }
import ./search { Search }
import ./styles { bold, muted }
import ./team { Role }

const recent_clue_count = 4

pub fn show(edit state: Play) {
  show_tabs(state)
  ui.row(gap: 2, () => {
    show_field(state, [])
    ui.column(width: :fill, () => show_side(state))
  })

  ui.label("")
  ui.label(state.layer.key)
  board.show_ground_key()
  ui.label("")
  ui.label(report.underfoot(state.day, state.selected))
  ui.text(state.message, style: bold)
  ui.spacer()
  show_keys(state.selected)
  handle_keys(edit state)
}

fn handle_keys(edit state: Play) {
  if pressed_heading() is some(heading) { state.give(:step(heading)) }
  if ui.is_pressed(:char('u')) { state.give(:take_back) }
  if ui.is_pressed(:char(' ')) { state.give(:sense) }
  if ui.is_pressed(:char('d')) { state.give(:dig) }
  if ui.is_pressed(:char('e')) { state.give(:end_turn) }
  if ui.is_pressed(:char('p')) { state.open_plan() }
  handle_choices(edit state)
}

// The keys that choose a map or a member.
pub fn handle_choices(edit state: Play) {
  if ui.is_pressed(:char('m')) { state.layer = state.layer.next() }
  if ui.is_pressed(:tab) { state.select_next() }
  for index, role in Role.all {
    if ui.is_pressed(:char(Char('1' + u8(index)))) { state.selected = role }
  }
}

pub fn pressed_heading() -> Heading? {
  for heading in Heading.all {
    for key in keys_for(heading) {
      if ui.is_pressed(key) { return heading }
    }
  }

  none
}

table keys_for(heading: Heading) -> [Key; 2] {
  :north => [:up, :char('k')]
  :east  => [:right, :char('l')]
  :south => [:down, :char('j')]
  :west  => [:left, :char('h')]
}

fn show_keys(selected: Role) {
  work = if selected == :dog {
    "Space sniff ({search.sniff_effort} effort)"
  } else {
    "Space probe ({search.probe_effort} effort)   d dig ({search.dig_effort} effort)"
  }

  ui.label("Arrows walk   u take back a step   {work}", style: muted)
  ui.label("Tab or 1-3 who   p plan   e end turn   m map   ? help   q quit", style: muted)
}

pub fn show_tabs(state: Play) {
  day = state.day
  ui.row(gap: 2, () => {
    tabs = Layer.all.map(tab => Run {
      text: " {tab.title} ",
      style: Style { reverse: tab == state.layer },
    })

    ui.styled_text(tabs, wraps: false, align: :center, width: :fixed(board.width))
    ui.label(
      "Turn {day.turn + 1}/{day.turn_count()}   Found {day.found().size}/{day.pack_count()}",
      style: bold,
    )
  })
}

pub fn show_field(state: Play, planned: [Step]) {
  day = state.day
  sniff = state.shown_sniff()
  marks = state.layer.marks(day, sniff)
  var arrows: List<Heading?> = List.filled(grid.square_count, none)
  for next in 1..planned.size { arrows[planned[next - 1].onto] = planned[next].heading }
  board.show(day.terrain, square => Tile {
    mark: badge_at(state, square) else marks[square],
    snow: day.team.snow_at(day.terrain, square),
    is_lit: state.selected == :dog and sniff.points_from(day.terrain, square) > 0,
    arrow: arrows[square],
    has_cursor: state.plan?.cursor() == square,
  })
}

// The badge for whoever stands on a square. The selected member has brackets when alone, and in
// company has the only capital.
fn badge_at(state: Play, square: Square) -> Mark? {
  present = Role.all.filter(role => state.day.team.member(role).square == square)
  first = try present.first()
  if present.has(state.selected) {
    letters = present
      .map(role => if role == state.selected {
        copy role.letter
      } else {
        role.letter.lower_ascii()
      })
      .join("")
    :badge(if present.size == 1 { "[{letters}]" } else { letters.pad_end(3) }, state.selected)
  } else {
    :badge(present.map(role => role.letter).join("").pad_start(2).pad_end(3), first)
  }
}

fn show_side(state: Play) {
  day = state.day
  show_winds(day)
  show_team(state)
  in_play = day.squares_in_play().size
  ui.label("{in_play.with_noun("square", "squares")} in play")
  for entry in reverse day.log.last_items(recent_clue_count) {
    what = report.brief(entry.clue, day.is_spent(entry.clue))
    ui.label("{what}  turn {entry.turn + 1}", style: Style { dim: entry.turn != day.turn })
  }
}

pub fn show_winds(day: Search) {
  ui.label("")
  ui.label("Wind {day.wind().describe()}", style: bold)
  ui.label("Next {day.forecast()?.describe() else "nightfall"}")
  ui.label("")
}

pub fn show_team(state: Play) {
  for role in Role.all { show_member(state.day, role, role == state.selected) }
  ui.label("")
}

fn show_member(day: Search, role: Role, is_selected: Bool) {
  effort = day.team.member(role).effort
  ui.styled_text(
    [
      Run {
        text: if is_selected { "[{role.title}]" } else { " {role.title} " },
        style: board.badge_style(role),
      },
      Run {
        text: " {"●".repeat(effort)}{"○".repeat(role.stamina - effort)} {effort}",
        style: Style { bold: is_selected, dim: not is_selected },
      },
    ],
    wraps: false,
  )
}
