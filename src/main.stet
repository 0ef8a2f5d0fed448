// scent [--course NAME] [--field NUMBER]
//
// Runs the game on the terminal until the player quits.
import cli
import io
import screen_io { ScreenIo }
import terminal
import extra/term_ui as ui
import ./app { App }
import ./course { Course, FieldNumber }
import ./view

// Scent Under the Snow: find the buried packs with a dog and two handlers.
data Options {
  course: Course = :patrol,  // the course that the menu starts on
  field: FieldNumber?,       // play this field again, and not a random one
}

Options is cli.Cli { course as "--course", field as "--field NUMBER" }

// A random field's number is kept short, so that it's easy to pass on.
const random_field_count = 99_999

// How long the program has to finish after a signal such as SIGTERM.
const time_to_stop = 5s

// Takes over the terminal, runs the view until it ends, and then puts the terminal back.
fn run_on_screen(edit app: App) -> ui.Ending {
  (ending, received) = terminal.full_screen(time_to_stop, screen => with ScreenIo = screen.io() {
    // `uses_alt` is what keeps Alt from giving orders. With it, Alt-E is one key that nothing
    // handles. Without it, that would be Esc and then e, which closes a plan and ends the turn.
    options = ui.Options { uses_mouse: false, uses_alt: true }
    ui.run(edit app, options, (edit draft, edit provider) => with ui.View = edit provider {
      view.show(edit draft)
    })
  })

  // If a signal stopped the program, it exits by that signal once main has returned.
  if received is some(signal) { Signals.exit_with_signal(signal) }
  ending
}

fn main() -> u8 {
  options = cli.read<Options>("scent") catch e { return cli.report(e) }
  field = options.field else u32(1 + Random.below(random_field_count))
  var app = App { course: options.course, field }
  ending = run_on_screen(edit app) catch e {
    return io.report(1, "scent: can't use the terminal: {e}")
  }

  match ending {
    :quit => 0
    :interrupted => 130  // as a shell reports Ctrl-C
  }
}
