// Types into the built program, PROGRAM, on a terminal of its own, and checks what it draws.
import exec
import net
import settings
import tasks
import extra/tui

// Plays the program's output on `screen`, which is a terminal emulator, until that shows `text`.
fn wait_for(terminal: net.Conn, edit screen: tui.Pane, text: Str) {
  while not screen.frame(0).text().contains(text) {
    output = tasks.limit_waits(10s, () => terminal.next()) catch _ { none }
    _ = screen.push(output else panic("it didn't show {text}, but {screen.frame(0).text()}"))
  }
}

fn main() {
  program = settings.program("PROGRAM") else panic("PROGRAM isn't set")
  options = exec.Start {
    input: :terminal,
    output: :terminal,
    rows: 24,
    columns: 80,
    input_permit: exec.any_input(),
  }

  :started(child) = exec.start(program, options) else panic("it didn't start")
  terminal = Exec.stream(child, :input) else panic("it has no terminal")
  var screen = tui.Pane.new(80, 24, 0)
  wait_for(terminal, edit screen, "Rescue exam")
  terminal.add("\x1b[B\r".bytes)
  wait_for(terminal, edit screen, "Turn 1/12")

  // A plan that's closed by Esc, and one that's walked.
  terminal.add("p\x1b[A".bytes)
  wait_for(terminal, edit screen, "I11 is ")
  terminal.add("\x1b".bytes)
  wait_for(terminal, edit screen, "Dog is on I12")
  terminal.add("p\x1b[D\r".bytes)
  wait_for(terminal, edit screen, "Dog is on H12")

  terminal.add("u".bytes)
  wait_for(terminal, edit screen, "Dog takes back a step, returns to I12")

  // After Alt-E, the plan is still open, in the same turn.
  terminal.add("p\x1be2".bytes)
  wait_for(terminal, edit screen, "The route costs 0. Ana arrives in turn 1 with 6 effort left.")
  terminal.add("1p".bytes)

  // A whole day on the largest course, with a step and a sniff in each turn.
  terminal.add("k e".repeat(12).bytes)
  wait_for(terminal, edit screen, "Night falls, with 0 of 5 found.")
  terminal.add("q".bytes)

  // Read to the end, since it can't end while the terminal's buffer is full.
  while tasks.limit_waits(10s, () => terminal.next()) is not none {}
  if not exec.wait_for_end(child) is :exited(0) { panic("it didn't end cleanly") }
}
