// The keys that the search's screen and the plan's share.
import extra/term_ui as ui
import extra/tui { Key }
import ./grid { Heading }
import ./play { Play }
import ./team { Role }

// The keys that choose a map or a member.
pub fn handle_choices(edit state: Play) {
  if ui.is_pressed(:char('m')) { state.layer = state.layer.next() }
  if ui.is_pressed(:tab) { state.select_next() }
  for index, role in Role.all {
    if ui.is_pressed(:char(Char('1' + u8(index)))) { state.selected = role }
  }
}

pub fn pressed_heading() -> Heading? {
  for heading in Heading.all {
    for key in keys_for(heading) {
      if ui.is_pressed(key) { return heading }
    }
  }

  none
}

table keys_for(heading: Heading) -> [Key; 2] {
  :north => [:up, :char('k')]
  :east  => [:right, :char('l')]
  :south => [:down, :char('j')]
  :west  => [:left, :char('h')]
}
