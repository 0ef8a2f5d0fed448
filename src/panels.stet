// What the search's screen and the plan's both draw: the tabs, the field, the winds and the team.
import extra/term_ui as ui
import extra/tui { Run, Style }
import ./board { Mark, Tile }
import ./grid { Square }
import ./layer { Layer }
import ./play { Play }
import ./search { Search }
import ./styles { bold }
import ./team { Role }

pub fn show_tabs(state: Play) {
  day = state.day
  ui.row(gap: 2, () => {
    tabs = Layer.all.map(tab => Run {
      text: " {tab.title} ",
      style: Style { reverse: tab == state.layer },
    })

    ui.styled_text(tabs, wraps: false, align: :center, width: :fixed(board.width))
    ui.label(
      "Turn {day.turn + 1}/{day.turn_count()}   Found {day.found().size}/{day.pack_count()}",
      style: bold,
    )
  })
}

pub fn show_field(state: Play) {
  show_field_with(state, (_, edit _tile) => {})
}

// `decorate` may add to each square's tile before it's drawn.
pub fn show_field_with(state: Play, decorate: fn(Square, edit Tile)) {
  day = state.day
  sniff = state.shown_sniff()
  marks = state.layer.marks(day, sniff)
  board.show(day.terrain, square => {
    var tile = Tile {
      mark: badge_at(state, square) else marks[square],
      snow: day.team.snow_at(day.terrain, square),
      is_lit: state.selected == :dog and sniff.points_from(day.terrain, square) > 0,
    }

    decorate(square, edit tile)
    tile
  })
}

// The badge for whoever stands on a square. The selected member has brackets when alone, and in
// company has the only capital.
fn badge_at(state: Play, square: Square) -> Mark? {
  present = Role.all.filter(role => state.day.team.member(role).square == square)
  first = try present.first()
  if present.has(state.selected) {
    letters = present
      .map(role => if role == state.selected {
        copy role.letter
      } else {
        role.letter.lower_ascii()
      })
      .join("")
    :badge(if present.size == 1 { "[{letters}]" } else { letters.pad_end(3) }, state.selected)
  } else {
    :badge(present.map(role => role.letter).join("").pad_start(2).pad_end(3), first)
  }
}

pub const wind_rows = 4

pub fn show_winds(day: Search) {
  ui.label("")
  ui.label("Wind {day.wind().describe()}", style: bold)
  ui.label("Next {day.forecast()?.describe() else "nightfall"}")
  ui.label("")
}

pub const team_rows = 4

pub fn show_team(state: Play) {
  for role in Role.all { show_member(state.day, role, role == state.selected) }
  ui.label("")
}

fn show_member(day: Search, role: Role, is_selected: Bool) {
  effort = day.team.member(role).effort
  ui.styled_text(
    [
      Run {
        text: if is_selected { "[{role.title}]" } else { " {role.title} " },
        style: board.badge_style(role),
      },
      Run {
        text: " {"●".repeat(effort)}{"○".repeat(role.stamina - effort)} {effort}",
        style: Style { bold: is_selected, dim: not is_selected },
      },
    ],
    wraps: false,
  )
}
