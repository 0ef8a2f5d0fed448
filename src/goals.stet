// Where each member is heading. A goal is a square that a plan set out for and they haven't
// reached.
import ./grid { Square }
import ./team { Role }

pub type Goals { squares: [Square?; 3] }

pub fn Goals.new() -> Goals { Goals { squares: [none; 3] } }

pub fn Goals.of(self, role: Role) -> Square? { @squares[Int(role)] }

// This replaces any goal that the member had.
pub fn Goals.set(edit self, role: Role, goal: Square) { @squares[Int(role)] = goal }

// Returns the goal that the member had.
pub fn Goals.remove(edit self, role: Role) -> Square? { @squares[Int(role)].take() }

// Any step onto a goal reaches it, even by hand or in passing.
pub fn Goals.note_step(edit self, role: Role, onto: Square) {
  if @of(role) == onto { _ = @remove(role) }
}
