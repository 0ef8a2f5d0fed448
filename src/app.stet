// The whole program's state.
import ./course { Course, FieldNumber }
import ./play { Play }

pub data App { course: Course, field: FieldNumber, play: Play }

pub fn App.new(chosen: Course, field: FieldNumber) -> App {
  App { course: chosen, field, play: Play { day: chosen.lay_out(field) } }
}
