// These tests run the real main on a fake terminal. Time is simulated, so waiting takes no time.
import sockets { FakeSignals }
import system { FakeEnv, FakeLog, FakeStdin, FakeStdout }
import unix { FakeTerminal }

with Env = FakeEnv.new(),
  Log = FakeLog.new(),
  Signals = FakeSignals.new(),
  Stdin = FakeStdin { input: [], stays_open: true },
  Stdout, Console = FakeStdout.new(),
  Terminal = FakeTerminal.new()

test "q quits, and the terminal is put back" {
  // If the q were lost, the program would rightly keep running.
  run_as_written()
  Stdin.after(1s, "\r ")
  Stdin.after(2s, "qy")
  expect main() == 0 and Terminal.mode is :normal
  expect Stdout.out.contains("The dog")
}

test "Ctrl-C isn't a success" {
  run_as_written()
  Stdin.after(1s, "\x03")
  expect main() == 130
}

test "the terminal is put back after SIGTERM" {
  run_as_written()  // If the signal were lost, the program would rightly keep running.
  Signals.after(1s, :term)
  _ = main()
  expect Terminal.mode is :normal and Signals.exit_signal == :term
}

test "it says so if there's no terminal" {
  Terminal.attached = false
  expect main() == 1 and Log.lines.any(line => line.contains("can't use the terminal"))
}

test "the options choose the course and the field" {
  run_as_written()
  Env.arguments = ["--course", "exam", "--field", "4294967295"]
  Stdin.after(1s, "q")
  expect main() == 0 and Stdout.out.contains("Rescue exam, field 4294967295")
}

test "a field that doesn't exist is refused" {
  Env.arguments = ["--field", "4294967296"]
  expect main() == 2
}

// All that the program draws on the Rescue exam's field 7, with a pause after each burst of keys.
fn drawn_after(bursts: [Text]) -> Text {
  Env.arguments = ["--course", "exam", "--field", "7"]
  Stdout.out = []
  for index, keys in bursts { Stdin.after(1s * (index + 1), keys) }
  Stdin.after(1s * (bursts.size + 1), "\x03")
  expect main() == 130
  Stdout.out.utf8_lossy()
}

fn alt(key: Char) -> Text { "\x1b{key}" }

test "Alt-E leaves a plan open, and Esc closes it" {
  run_as_written()
  expect drawn_after(["\rp", alt('e')]) == drawn_after(["\rp"])
  expect drawn_after(["\rp", alt('e'), "\x1b"]) == drawn_after(["\rp", "p"])
}

test "Alt doesn't dig, walk, probe or choose a member" {
  run_as_written()
  expect drawn_after(["\r2", alt('d'), alt('h'), alt(' '), alt('3')]) == drawn_after(["\r2"])
}

test "Alt with a small letter, a digit or Space does nothing, on any screen" {
  run_as_written()
  menu = ""
  debrief = "\r l l {"e".repeat(12)}j"
  into = each(menu, "?", "\rk", "\r2k", "\rpk", "\r2pk", "\r?", "\rp?", "\rq", "\rpq", debrief)

  // The last keys would bring out a change that the help or a question had hidden.
  out = "\x1b"
  alts = "abcdefghijklmnopqrstuvwxyz0123456789 ".char_list().map(key => alt(key))
  expect drawn_after([into] + alts + [out, "\r"]) == drawn_after([into, out, "\r"])
}
