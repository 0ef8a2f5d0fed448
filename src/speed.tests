// The game doesn't freeze while the helper counts.
import tasks
import ./app { App }
import ./screen { Game }

// A test's CPU time is counted from its calls and loop passes, so it's the same on every machine.
// This much takes the built program about a third of a second.
const one_clue = tasks.Limits { cpu: :total(3s) }

test "a strong reading after many probes doesn't hold up the keys" {
  set_time_limit(120s)
  var game = Game(App { course: :exam, field: 70 })
  _ = game.press("\r2l l l 3k j h 1kkkkkkkke2l l l 3k k l 1e2l k 3l j l 1e2k k3l l l1e2k j 3l h 1")
  shown = tasks.isolated(limits: one_clue, () => {
    var sniffing = copy game
    sniffing.press(" ").text()
  })

  expect shown.contains("The dog barks at I4")
}
