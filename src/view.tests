// A Session runs the view with no terminal.
import extra/tui { Frame }
import ./course { Course }
import ./grid { Square }
import ./play { Play }
import ./samples
import ./trainee

fn app_with(packs: [Square]) -> App {
  App { course: :puppy, field: 1, play: Play { day: samples.day_with(packs) } }
}

fn render(edit session: ui.Session, edit state: App) -> Frame {
  session.render((edit provider) => with ui.View = edit provider { show(edit state) })
}

fn frame_after(take state: App, keys: Str) -> Frame {
  var session = ui.Session.new((80, 24))
  session.send_keys(keys)
  render(edit session, edit state)
}

// The screen after these keys, on a day with packs at B1 and D1.
fn screen_after(keys: Str) -> Text { frame_after(app_with([1, 3]), keys).text() }

test "a search starts with the team together, the wind and the forecast" {
  expect screen_after("").contains(
    each(
      " 1 Dab •  • ",
      "Turn 1/2   Found 0/2",
      "Wind ← steady, to W",
      "Next → steady, to E",
      "192 squares in play",
    )
  )
}

test "arrows and hjkl walk the selected member" {
  screen = screen_after(each("\x1b[C\x1b[C\x1b[B\x1b[D\x1b[A", "lljhk"))
  expect screen.contains(" 1 AB [D] • ") and screen.contains("[Dog] ●●●●●○○○○○ 5")
}

test "Tab and the digits choose a member" {
  expect screen_after(each("\t", "2")).contains("[Ana]")
  expect screen_after(each("\t\t", "3")).contains("[Ben]")
  expect screen_after(each("\t\t\t", "31")).contains("[Dog]")
}

test "a shared badge shows who's selected" {
  (keys, badges) = each(("", "Dab"), ("2", "dAb"), ("3", "daB"), ("l2", "Ab  D "), ("l3", "aB  D "))
  expect screen_after(keys).contains(" 1 {badges}")
}

test "Space sniffs or probes, and d digs" {
  expect screen_after(" ").contains("The dog barks at A1: scent 9.")
  expect screen_after("2l ").contains("Ana's probe strikes a pack at B1!")
  expect screen_after("2l d").contains("Found 1/2")
}

test "a refusal says why" {
  expect screen_after("d").contains("a job for Ana or Ben")
  expect screen_after("k").contains("the edge of the training field")
  expect screen_after("3llld").contains("Ben needs 4 effort")
  expect screen_after("  ").contains("nothing new")
}

test "e ends the turn, and the last one comes with a warning" {
  expect screen_after("2e")
    .contains(each("Turn 2/2", "Wind → steady", "Next nightfall", "last turn", "[Dog]"))
}

test "m goes round the layers" {
  expect screen_after("m").contains(" 1 Dab 5  4  4  3  2  1 ")
  expect screen_after("mmmm") == screen_after("")
}

// The dog sniffs, Ana digs up B1, and in the second turn Ben digs up D1.
const winning_keys = " 2ld3llle3d"

test "the last pack opens the debrief at the first clue" {
  expect screen_after(winning_keys).contains(
    each(
      "All 2 packs found, in 2 of 2 turns.",
      "Clue 1 of 3, the sharpest",
      "5 from B1 + 4",
      " 1 [D]■3  1 ■1 ",
    )
  )
  expect screen_after(winning_keys).contains("12  -  -  - ")
}

test "the debrief steps through the clues, and stops at each end" {
  expect screen_after(winning_keys + each("j", "l", "\x1b[B", "\x1b[C", "llllh", "hhl"))
    .contains("Clue 2 of 3")
}

test "a lost day shows where the packs were, even with no clues" {
  expect screen_after("eejl").contains(each("Still buried: B1, D1.", " 1  • ■•  • ■• ", "no clues"))
}

test "the menu starts the course that was chosen" {
  menu = App { course: :patrol, field: 7 }
  expect frame_after(menu, "").text().contains("Rescue exam     5 packs")
  expect frame_after(menu, "\r").text().contains("Found 0/3")
  expect frame_after(menu, "\x1b[B\r").text().contains(each("Rescue exam, field 7", "Found 0/5"))
}

test "n leads from the debrief to a fresh field, and does nothing during a search" {
  expect screen_after("een").contains(each("Enter start", "field 2"))
  expect screen_after("een\r").contains("Turn 1/12")
  expect screen_after("n") == screen_after("")
}

test "the help fits on the screen, and the search waits behind it" {
  expect screen_after("?").contains(
    each(
      "Dig up every pack",
      "u takes back a member's last step",
      "someone used its trail.",
      "in ten do.",
      "p or Esc closes it.",
      "strike or find.",
      "? or Esc go back",
    )
  )
  expect screen_after("?e l" + each("?", "\x1b")) == screen_after("")
}

fn quits_after(keys: Str) -> Bool {
  var state = app_with([1, 3]), session = ui.Session.new((80, 24))
  session.send_keys(keys)
  _ = render(edit session, edit state)
  session.has_quit()
}

test "q asks first only if a search would be lost" {
  expect quits_after(each("qy", "eeq"))
  expect not quits_after(each("q", "qny"))
  expect screen_after("qe n") == screen_after("")
}

test "whatever is typed, everything fits on the screen" (field: u32, choices: List<u8>) {
  var state = App { course: :patrol, field }, session = ui.Session.new((80, 24))
  state.start_day()
  _ = render(edit session, edit state)
  for choice in choices {
    events = session.active_events()
    session.send_event(events[choice % events.size])
    frame = render(edit session, edit state)
    if session.has_quit() { return }
    expect not frame.text().contains("…")
  }
}

test "every page of a whole day's debrief fits on the screen" {
  set_time_limit(120s)
  var day = Course.exam.lay_out(u32(each(1..=3)))
  trainee.play_day(edit day)
  for index in 0..day.log.size {
    state = App { course: :exam, field: 1, play: Play { day, debrief_clue: index } }
    screen = frame_after(state, "").text()
    expect screen.contains("Clue {index + 1} of")
      and screen.contains("q quit")
      and not screen.contains("…")
  }
}

type KeyChoice = Int where 0 <= it < 12

test "the screen is the same wherever the packs are, as long as the clues are" (
  choices: List<KeyChoice>,
  ends_turn: Bool,
) {
  var keys: Text = if ends_turn { "e" } else { "" }
  for choice in choices.first_items(30) {
    keys.add(["h", "j", "k", "l", "l", " ", " ", "d", "m", "1", "2", "3"][choice])
  }

  // In one turn, the team can neither reach nor smell any of these.
  expect frame_after(app_with([175, 190]), keys).runs()
    == frame_after(app_with([143, 188]), keys).runs()
}

test "a terminal that's too small says so, and takes no orders" (columns: u8, rows: u8) {
  var state = app_with([1, 3]), session = ui.Session.new((Int(columns), Int(rows)))
  session.send_keys("e")
  frame = render(edit session, edit state)
  is_large_enough = columns >= 80 and rows >= 24
  expect frame.text().contains("Turn 2/2") == is_large_enough
  if not is_large_enough {
    expect state == app_with([1, 3])
    if columns >= 40 and rows >= 3 { expect frame.text().contains("80 by 24") }
  }
}
