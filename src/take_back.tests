// Taking back a step, by the keys, on the Rescue exam's field 7. F12 is powder.
import ./grid
import ./screen { Game, on_field_7 }
import ./team { Role }

const f12 = 181

fn shows_powder_on_f12(keys: Str) -> Bool { on_field_7(keys).looks()[f12].text.ends_with("~") }

// The square and the effort of the dog, Ana and Ben.
fn team_after(keys: Str) -> Text {
  var game = Game.on_field(:exam, 7)
  _ = game.press(keys)
  members = Role.all.map(role => game.day().team.member(role))
  members.map(member => "{grid.name(member.square)} {member.effort}").join(", ")
}

test "u takes back one step at a time, until there are none" {
  expect team_after("kk") == "I10 8, I12 6, I12 6"
  expect team_after("kku") == "I11 9, I12 6, I12 6"
  expect team_after(each("kkuu", "kkuuu")) == "I12 10, I12 6, I12 6"
  expect on_field_7("kku").text_of(:news)
    == "Dog takes back a step, returns to I11 and gets 1 effort back."
  expect on_field_7("kkuuu").text_of(:news) == "Dog has no step to take back in this turn."
}

test "powder that the step trod firm is powder again" {
  expect team_after("2hhh") == "I12 10, F12 2, I12 6"
  expect team_after("2hhhu") == "I12 10, G12 4, I12 6" and shows_powder_on_f12("2hhhu")
  expect on_field_7("2hhhu").text_of(:news)
    == "Ana takes back a step, returns to G12 and gets 2 effort back."
  expect on_field_7("2hhhu1phhhh").text().contains(each("E12 is at", "The route costs 5."))
}

test "snow that was already firm stays firm" {
  expect team_after("2hhhhl") == "I12 10, F12 0, I12 6"
  expect team_after("2hhhhlu") == "I12 10, E12 1, I12 6"
  expect not shows_powder_on_f12(each("2hhhhlu", "2hhhhe2lu", "2hhhh3hhhu"))
}

test "only the selected member goes back" { expect team_after("2h3ll2u") == "I12 10, I12 6, K12 4" }

test "the steps that Enter walked go back one at a time" {
  walk = "2phhhhhhh\r"
  expect team_after(walk) == "I12 10, D12 0, I12 6"
  expect team_after("{walk}u") == "I12 10, E12 1, I12 6"
}

test "a refusal, another map, the help and a plan don't lose the step" {
  keys = "ljm?u\x1b,pu\x1b,"
  expect team_after(keys) == "J12 9, I12 6, I12 6"
  expect team_after("{keys}u") == "I12 10, I12 6, I12 6"
  expect on_field_7("{keys}u").text().contains("What a pack on each square would add")
}

test "work that's refused doesn't lose the step" {
  (keys, expected) = each(
    ("ldu", "I12 10, I12 6, I12 6"),
    (" lh u", "J12 6, I12 6, I12 6"),
    ("2hhhdu", "I12 10, G12 4, I12 6"),
  )
  expect team_after(keys) == expected
}

test "a step after a sniff goes back, and the reading stays" {
  expect team_after(" l") == "J12 6, I12 6, I12 6"
  expect team_after(" lu") == "I12 7, I12 6, I12 6"
  expect on_field_7(" lu").text().contains("I12 ↓ scent 0")
}

test "a step that can't be taken back says why, and nothing else changes" {
  (keys, reason) = each(
    ("l3", "Ben has no step to take back in this turn."),
    ("le", "Dog has no step to take back in this turn."),
    ("l ", "Dog has sniffed since that step, so it can't be taken back."),
    ("2l lu", "Ana has probed or dug since that step, so it can't be taken back."),
    ("3ld", "Ben has probed or dug since that step, so it can't be taken back."),
    ("2hhh3hhhh2", "Ana can't take that step back: Ben has since used the snow that it trod firm."),
  )
  (before, after) = (on_field_7(keys), on_field_7("{keys}u"))
  expect after.text_of(:news) == reason
  expect after.runs_without(:news) == before.runs_without(:news)
}

test "a step is final once someone who used its trail can't take that back" {
  keys = "2hhh3hhh u"
  expect on_field_7(keys).text_of(:news)
    == "Ben has probed or dug since that step, so it can't be taken back."
  expect on_field_7("{keys}2u").text_of(:news)
    == "Ana can't take that step back: Ben has since used the snow that it trod firm."
  expect team_after("{keys}2u") == "I12 10, F12 2, F12 2"
}

test "u does nothing in a plan, the help, the quit question, the debrief or the menu" {
  last_step = "e".repeat(11) + "le"
  (into, out) =
    each(("lp", "p"), ("l?", "?"), ("lq", "n"), ("{last_step}", "n"), ("{last_step}n", "\r"))
  expect on_field_7("{into}u").runs() == on_field_7(into).runs()
  expect on_field_7("{into}u{out}").runs() == on_field_7(into + out).runs()
}
