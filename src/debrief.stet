// Works out how each clue narrowed the search.
import ./grid { Square }
import ./ground { Ground }
import ./helper { HelperMap }
import ./report
import ./search { Entry, Search }

// One clue, and the helper map as it stood just before it.
pub data Narrowing { entry: Entry, before: HelperMap }

pub fn narrowings(day: Search) -> List<Narrowing> {
  List.filled_by(day.log.size, index => Narrowing {
    entry: day.log[index],
    before: day.map_after(index),
  })
}

// Whether it was this clue that cleared the square.
pub fn Narrowing.clears(self, square: Square) -> Bool {
  @entry.map.verdict(square) == :cleared and @before.verdict(square) != :cleared
}

// Whether this clue is a reading that a pack on the square would have added to.
pub fn Narrowing.smells(self, terrain: Ground, square: Square) -> Bool {
  @entry.clue is :reading(sniff, _) and sniff.points_from(terrain, square) > 0
}

// Whether one of these clues is the dig that got the pack out.
pub fn is_dug_up(history: [Narrowing], pack: Square) -> Bool {
  history.any(narrowing => narrowing.entry.clue == :check(pack, :shovel, true))
}

// The position of the clue that ruled out the largest share of the placements that were left.
pub fn sharpest(history: [Narrowing]) -> Size? {
  history.find_min_by(
    narrowing => F64(narrowing.entry.map.placements()) / F64(narrowing.before.placements())
  )
}

// The position of the next reading, strike or find, wrapping round. With no other, it's `from`.
pub fn next_notable(history: [Narrowing], from: Size) -> Size {
  for ahead in 1..history.size {
    index = (from + ahead) % history.size
    if history[index].entry.clue is not :check(_, _, false) { return index }
  }

  from
}

// What was found, and for a reading, which packs it really came from.
pub fn Narrowing.story(self, day: Search, packs: [Square]) -> Text {
  finding = report.finding(@entry)
  :reading(sniff, _) = @entry.clue else return finding
  shares = packs.filter_map(pack => {
    points = sniff.points_from(day.terrain, pack)
    if points > 0 { some("{points} from {grid.name(pack)}") } else { none }
  })

  sources = if shares.is_empty() {
    "No plume reached her."
  } else {
    "That was {shares.join(" + ")}."
  }

  "{finding} Wind {sniff.air.describe()}. {sources}"
}

// What the clue did to the helper map.
pub fn Narrowing.effect(self) -> Text {
  after = @entry.map
  if after.placements() == @before.placements() { return "The helper map already knew that." }

  var text = "Ways to place the packs: {@before.placements().with_commas()} → {after.placements().with_commas()}."
  cleared = grid.all_squares.count(square => @clears(square))
  if cleared > 0 {
    text.add(" It cleared {cleared.with_noun("square", "squares")}.")
  }

  pinned = grid.all_squares.filter(
    square => after.verdict(square) == :certain and @before.verdict(square) != :certain
  )
  if not pinned.is_empty() {
    text.add(" It pinned down {pinned.map(square => grid.name(square)).join(", ")}.")
  }

  text
}

pub fn headline(day: Search, packs: [Square]) -> Text {
  found = day.found()
  missed = packs.filter(pack => not found.has(pack)).map(pack => grid.name(pack))
  if missed.is_empty() {
    "All {packs.size} packs found, in {day.turn + 1} of {day.turn_count()} turns. Good dog!"
  } else {
    "Night falls, with {found.size} of {packs.size} found. Still buried: {missed.join(", ")}."
  }
}
