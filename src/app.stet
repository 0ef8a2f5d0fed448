// The whole program's state: the menu's choices, and the day that's being played.
import ./course { Course, FieldNumber }
import ./play { Play }

pub data App {
  course: Course,
  field: FieldNumber,
  // The menu shows while this is none.
  play: Play? = none,
  shows_help: Bool = false,
  is_confirming_quit: Bool = false,
}

pub fn App.is_searching(self) -> Bool { @play is some(current) and current.day.outcome() is none }

pub fn App.start_day(edit self) { @play = Play { day: @course.lay_out(@field) } }

// Goes back to the menu, with a fresh field. After the last field comes the first.
pub fn App.finish_day(edit self) {
  @play = none
  @field = @field +% 1
}
