// The game doesn't freeze while the helper counts.
import random
import tasks
import ./clue { Clue }
import ./referee { Referee }
import ./scent { Sniff }
import ./screen { Game }
import ./grid
import ./helper

// A test's CPU time is counted from its calls and loop passes, so it's the same on every machine.
// This much takes the built program about a third of a second.
const one_clue = tasks.Limits { cpu: :total(3s) }

// A key that's held comes thirty times a second. The chance of scent gets a quarter of that time.
const one_held_key = tasks.Limits { cpu: :total(300ms) }
const one_preview = tasks.Limits { cpu: :total(75ms) }

// On the exam's field 70, these leave the dog in a hollow, about to take one.
const to_strong_reading =
  "2l l l 3k j h 1kkkkkkkke2l l l 3k k l 1e2l k 3l j l 1e2k k3l l l1e2k j 3l h 1"

test "a strong reading after many probes doesn't hold up the keys" {
  set_time_limit(120s)
  var game = Game.on_field(:exam, 70)
  _ = game.press(to_strong_reading)
  shown = tasks.isolated(limits: one_clue, () => {
    var sniffing = copy game
    sniffing.press(" ").text()
  })

  expect shown.contains("The dog barks at I4")
}

test "the cursor keeps up with a held key after a strong reading" {
  set_time_limit(120s)
  var game = Game.on_field(:exam, 70)
  _ = game.press("{to_strong_reading} ")
  for key in "pkkkhhhhhhhhjjjjjjjjjjjwlllllllllllllllkkkkkkkkhhhhhhh".chars {
    game = tasks.isolated(limits: one_held_key, () => {
      var moving = copy game
      expect moving.press("{key}").text().contains("% chance of scent.")
      moving
    })
  }
}

// The day's readings in hollows that are strong enough to be made up in millions of ways.
fn strong_readings(day: Referee) -> List<Clue> {
  grid.all_squares.filter(square => day.terrain.is_hollow(square)).flat_map(nose => {
    day.winds.filter_map(air => {
      sniff = Sniff { nose, air }
      points = sniff.reading(day.terrain, day.packs)
      if points >= 30 { some(Clue.reading(sniff, points)) } else { none }
    })
  })
}

fn day_with_strong_readings(edit rng: random.Rng) -> Referee {
  loop {
    day = Referee(:exam, u32(rng.below(100_000)))
    if strong_readings(day).size >= 3 { return day }
  }
}

// A whole day's probes, which all miss, and are too far from `nose` to narrow down its reading.
fn distant_misses(day: Referee, nose: grid.Square) -> List<Clue> {
  empty = grid.all_squares.filter(square => not day.packs.has(square))
  farthest = empty.sorted_by(square => -grid.distance(square, nose))
  farthest[..72].map(square => Clue.check(square, :probe, false))
}

test "the hardest clues are counted promptly" {
  set_time_limit(120s)
  var rng = random.new(u64(each(0..8)))
  day = day_with_strong_readings(edit rng)
  readings = rng.sample(strong_readings(day), each(1..=3))
  clues = distant_misses(day, readings[0].square()) + readings
  map = tasks.isolated(limits: one_clue, () => helper.survey(day.terrain, clues, day.packs.size))
  expect day.packs.all(pack => map.verdict(pack) != :cleared)

  // A chance is hardest to work out when its squares rule out the fewest placements.
  expect tasks.isolated(
    limits: one_preview,
    () => map.chance_of_any([], day.terrain, clues, day.packs.size),
  ) == 0
}
