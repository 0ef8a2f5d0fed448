// One training day: the hidden packs, the turns, and the clues that the team's work turns up.
// This module knows nothing about the screen, and it's the only one that can see the packs.
import ./clue { Clue, Tool }
import ./grid { Heading, Square }
import ./ground { Ground }
import ./helper { HelperMap }
import ./placements { is_placement }
import ./scent { Sniff }
import ./team { Refusal, Role, Team }
import ./wind { Wind }

pub const sniff_effort = 3
pub const probe_effort = 1
pub const dig_effort = 4

// A clue, and the helper map as it stood just after it.
pub data Entry { turn: Size, role: Role, clue: Clue, map: HelperMap }

pub type Outcome = all_found | out_of_time

pub type Search {
  packs: List<Square>,
  // One for each turn.
  winds: List<Wind>,
  is_dark: Bool = false,
  pub readonly terrain: Ground,
  pub readonly team: Team,
  // Counted from 0.
  pub readonly turn: Size = 0,
  pub readonly log: List<Entry> = [],
}
  claim is_placement(@packs, @packs.size) and @turn < @winds.size
  // Every reading follows exactly from the packs, and every probe and dig is right.
  claim every entry in @log { clue.fits(entry.clue, @terrain, @packs) }
  // Every reading was taken in its own turn's wind.
  claim every entry in @log {
    entry.turn <= @turn and if entry.clue is :reading(sniff, _) { sniff.air == @winds[entry.turn] }
  }
  // No pack is dug up twice.
  claim dug_up(@log).all_distinct(square => square)
  // Night only falls after the last turn.
  claim if @is_dark { @turn + 1 == @winds.size }
  // Each helper map knows all of the clues up to its own, and nothing else.
  claim every index, entry in @log {
    entry.map.is_exact(@terrain, clues_in(@log[..index + 1]), @packs.size)
  }
  // The helper map has never cleared a square that really holds a pack.
  claim every entry in @log {
    every pack in @packs { entry.map.verdict(pack) is not :cleared }
  }
  // Taking back a step never leaves anyone with a cheap walk through powder.
  claim @team.has_paid_its_way(@terrain) and @team.has_true_footsteps(@terrain)
  // The packs never move, and nor does the ground or any turn's wind change.
  claim every method {
    @packs == old @packs and @terrain == old @terrain and @winds == old @winds
  }
  // So the wind only shifts between turns.
  claim every method except [end_turn] { @turn == old @turn and @is_dark == old @is_dark }
  // Only the five orders move the team or change its effort, and each says how.
  claim every method except [step, take_back, sniff, check, end_turn] { @team == old @team }
  // Only a sniff, a probe or a dig gives a clue.
  claim every method except [sniff, check, record] { @log == old @log }

pub spec fn Search.has_shifting_winds(self) -> Bool {
  every turn in 1..@winds.size { @winds[turn].can_follow(@winds[turn - 1]) }
}

pub spec fn clues_in(log: [Entry]) -> [Clue] { log.map(entry => entry.clue) }

// The squares where a shovel has turned up a pack.
spec fn dug_up(log: [Entry]) -> [Square] {
  log.filter(entry => entry.clue is :check(_, :shovel, true)).map(entry => entry.clue.square())
}

// Whether `after` has the same log as `before`, but for one new entry.
spec fn logs_one(before: Search, after: Search, role: Role, fresh: Clue) -> Bool {
  after.log.last() is some(entry)
    and after.log == before.log + [entry]
    and entry.turn == before.turn
    and entry.role == role
    and entry.clue == fresh
}

pub fn Search.new(
  terrain: Ground,
  take packs: List<Square>,
  take winds: List<Wind>,
  start: Square,
) -> Search {
  require every i in 0..packs.size {
    every j in 0..i { packs[i] != packs[j] }
  }

  require not winds.is_empty()
  claim result.log.is_empty() and result.turn == 0 and not result.is_dark
  claim result.packs == old packs and result.winds == old winds and result.terrain == terrain
  claim result.team == Team.new(start)

  Search { packs, winds, terrain, team: Team.new(start) }
}

pub fn Search.pack_count(self) -> Size { @packs.size }

pub fn Search.turn_count(self) -> Size { @winds.size }

pub fn Search.wind(self) -> Wind { @winds[@turn] }

// The next turn's wind, or none in the last turn.
pub fn Search.forecast(self) -> Wind? {
  claim (result is none) == (@turn + 1 == @turn_count())

  @winds.get(@turn + 1)
}

// The helper map as it stood after this many clues.
pub fn Search.map_after(self, clue_count: Size) -> HelperMap {
  require clue_count <= @log.size
  claim result.is_exact(@terrain, clues_in(@log[..clue_count]), @packs.size)
  claim every pack in @packs { result.verdict(pack) is not :cleared }

  if clue_count == 0 { helper.survey(@terrain, [], @packs.size) } else { @log[clue_count - 1].map }
}

pub fn Search.map(self) -> HelperMap {
  claim result.is_exact(@terrain, clues_in(@log), @packs.size)

  // A square is cleared when no placement that fits the clues puts a pack there, and only then.
  claim every square: Square {
    (result.verdict(square) is :cleared) == not any packs: [Square] {
      is_placement(packs, @packs.size)
        and clue.all_fit(clues_in(@log), @terrain, packs)
        and packs.has(square)
    }
  } by {
    helper.verdicts_are_right(result, @terrain, clues_in(@log), @packs.size, square)
  }

  // Nobody is sent to dig where there's no pack.
  claim every square: Square {
    if result.verdict(square) is :certain { @packs.has(square) }
  }

  @map_after(@log.size)
}

// The packs that have been dug up.
pub fn Search.found(self) -> List<Square> {
  claim result == dug_up(@log)
  claim every square in result { @packs.has(square) }

  @log.filter_map(entry => if entry.clue is :check(square, :shovel, true) { square } else { none })
}

// The squares that may hold a pack that's still buried.
pub fn Search.squares_in_play(self) -> List<Square> {
  claim every square: Square {
    result.has(square)
      == (not dug_up(@log).has(square)
        and any packs in helper.fitting(@terrain, clues_in(@log), @packs.size) {
          packs.has(square)
        })
  }

  (map, found) = (@map(), @found())
  proof grid.squares_are_distinct()
  grid.all_squares.filter(square => map.verdict(square) is not :cleared and not found.has(square))
}

pub fn Search.clues(self) -> List<Clue> { @log.map(entry => entry.clue) }

// The sniff that the dog would take where she stands, in this turn's wind.
pub fn Search.sniff_here(self) -> Sniff { Sniff { nose: @team.member(:dog).square, air: @wind() } }

pub fn Search.has_taken(self, sniff: Sniff) -> Bool {
  @log.any(entry => entry.clue is :reading(taken, _) and taken == sniff)
}

// The points that the packs dug up so far add to a sniff.
pub fn Search.dug_up_scent(self, sniff: Sniff) -> Int { sniff.reading(@terrain, @found()) }

// Whether this is a reading above 0 that the packs dug up so far account for in full.
pub fn Search.is_spent(self, known: Clue) -> Bool {
  // A true reading with some scent is spent just when no buried pack had a share in it.
  claim if clue.fits(known, @terrain, @packs) and known is :reading(taken, total) {
    result
      == (total > 0 and every pack in @packs {
        dug_up(@log).has(pack) or taken.points_from(@terrain, pack) == 0
      })
  }

  :reading(sniff, points) = known else return false
  proof accounts_for_all(@terrain, sniff, @found(), @packs)
  points > 0 and points == @dug_up_scent(sniff)
}

// Returns none while the search goes on.
pub fn Search.outcome(self) -> Outcome? {
  // The day is won when every pack has been dug up, and otherwise goes on until night falls.
  spec is_won = every pack in @packs { dug_up(@log).has(pack) }
  claim result
    == if is_won {
      some(Outcome.all_found)
    } else if @is_dark {
      some(Outcome.out_of_time)
    } else {
      none
    }

  proof same_size_iff_same_squares(@found(), @packs)
  if @found().size == @packs.size { :all_found } else if @is_dark { :out_of_time } else { none }
}

// Where the packs are, which is only told once the day is over.
pub fn Search.revealed_packs(self) -> List<Square>? {
  claim (result is none) == (@outcome() is none)
  claim if result is some(packs) { packs == @packs }

  if @outcome() is none { none } else { @packs }
}

// Whether `a` is still going on, and `b` has the same ground, clues and winds up to the forecast.
pub spec fn look_alike(a: Search, b: Search) -> Bool {
  a.terrain == b.terrain
    and a.packs.size == b.packs.size
    and a.winds.size == b.winds.size
    and a.turn == b.turn
    and a.is_dark == b.is_dark
    and (every turn in 0..min(a.turn + 2, a.winds.size) { a.winds[turn] == b.winds[turn] })
    and clues_in(a.log) == clues_in(b.log)
    and a.outcome() is none
}

// While the day goes on, what the other modules can ask of a search depends on the clues, and not
// on where the packs are or on any wind after the forecast. A new way to ask belongs in this list.
pub proof fn gives_nothing_away(a: Search, b: Search) {
  require look_alike(a, b)

  claim b.outcome() is none and a.revealed_packs() is none and b.revealed_packs() is none
  claim a.pack_count() == b.pack_count() and a.turn_count() == b.turn_count()
  claim a.wind() == b.wind() and a.forecast() == b.forecast()
  claim if a.team == b.team { a.sniff_here() == b.sniff_here() }
  claim a.found() == b.found() and a.clues() == b.clues()
  claim every sniff: Sniff { a.has_taken(sniff) == b.has_taken(sniff) }
  claim every sniff: Sniff {
    if a.dug_up_scent(sniff) returns one and b.dug_up_scent(sniff) returns other { one == other }
  }

  claim every known: Clue {
    if a.is_spent(known) returns one and b.is_spent(known) returns other { one == other }
  }

  claim if a.squares_in_play() returns one and b.squares_in_play() returns other { one == other }
  claim if a.map() returns one and b.map() returns other { one == other }
  claim every count in 0..=a.log.size {
    if a.map_after(count) returns one and b.map_after(count) returns other { one == other }
  }

  claim every index in 0..a.log.size { a.log[index].map == b.log[index].map }

  prove every count in 0..=a.log.size { clues_in(a.log[..count]) == clues_in(b.log[..count]) }

  same_digs(a.log, b.log)
}

pub fn Search.step(edit self, role: Role, heading: Heading) {
  claim succeeds == ((old self).outcome() is none and (old @team).can_step(role, heading, @terrain))
  claim if fails { identical(self, old self) }
  claim if succeeds { @team.has_stepped(old @team, role, heading, @terrain) }

  @refuse_if_over()
  @team.step(role, heading, @terrain)
}

pub fn Search.take_back(edit self, role: Role) {
  claim succeeds == ((old self).outcome() is none and (old @team).can_take_back(role))
  claim if fails { identical(self, old self) }
  claim if succeeds { @team.has_taken_back(old @team, role, @terrain) }

  @refuse_if_over()
  @team.take_back(role)
}

// Any step can be taken back at once, and that leaves the whole search as it was. This is only here
// for its claim, since a lemma can't give orders.
pub fn can_undo_any_step(day: Search, role: Role, heading: Heading) -> Bool {
  claim succeeds and result

  var tried = copy day
  tried.step(role, heading) catch _ { return true }
  tried.take_back(role)
  tried == day
}

// The dog takes a reading where it stands.
pub fn Search.sniff(edit self) {
  spec dog = (old @team).member(:dog)
  spec here_and_now = Sniff { nose: dog.square, air: (old self).wind() }
  spec is_repeat = any entry in old @log {
    entry.clue is :reading(taken, _) and taken == here_and_now
  }

  claim succeeds == ((old self).outcome() is none and not is_repeat and dog.effort >= sniff_effort)
  claim if fails { identical(self, old self) }
  claim if succeeds { @team.has_spent(old @team, :dog, sniff_effort) }
  claim if succeeds {
    @log.last() is some(entry)
      and entry.clue is :reading(taken, _)
      and taken == here_and_now
      and logs_one(old self, self, :dog, entry.clue)
  }

  sniff = @sniff_here()
  @refuse_if_over()
  if @has_taken(sniff) { fail Refusal.already_known }
  @team.spend(:dog, sniff_effort)
  @record(:dog, :reading(sniff, sniff.reading(@terrain, @packs)))
}

// A handler probes or digs where they stand.
pub fn Search.check(edit self, role: Role, tool: Tool) {
  spec here = (old @team).member(role).square
  spec effort = if tool == :probe { probe_effort } else { dig_effort }
  spec is_repeat = any entry in old @log {
    entry.clue is :check(square, used, has_pack)
      and square == here
      and (tool == :probe or used == :shovel or not has_pack)
  }

  claim succeeds
    == ((old self).outcome() is none
      and role != :dog
      and not is_repeat
      and (old @team).member(role).effort >= effort)
  claim if fails { identical(self, old self) }
  claim if succeeds { @team.has_spent(old @team, role, effort) }
  claim if succeeds {
    logs_one(old self, self, role, :check(here, tool, @packs.has(here)))
  }

  square = @team.member(role).square
  @refuse_if_over()
  if role == :dog { fail Refusal.dog_cannot_do_that }
  if @log.any(entry => makes_pointless(entry.clue, square, tool)) { fail Refusal.already_known }
  @team.spend(role, if tool == :probe { probe_effort } else { dig_effort })
  @record(role, :check(square, tool, @packs.has(square)))
}

pub fn Search.end_turn(edit self) {
  claim succeeds == ((old self).outcome() is none)
  claim if fails { identical(self, old self) }
  claim if succeeds and old @turn + 1 < @winds.size {
    @turn == old @turn + 1 and not @is_dark and @team.has_rested(old @team)
  }

  // The forecast is always right, whether it's of a wind or of nightfall.
  claim if succeeds and (old self).forecast() is some(next) { @wind() == next }
  claim if succeeds { @is_dark == ((old self).forecast() is none) }
  claim if succeeds and old @turn + 1 == @winds.size {
    @is_dark and @turn == old @turn and @team == old @team
  }

  @refuse_if_over()
  if @turn + 1 == @winds.size {
    @is_dark = true
  } else {
    @turn += 1
    @team.rest()
  }
}

fn Search.refuse_if_over(self) {
  if @outcome() is not none { fail Refusal.day_is_over }
}

// Once a square has been checked, all that's left to do there is to dig up what a probe struck.
fn makes_pointless(known: Clue, square: Square, tool: Tool) -> Bool {
  :check(checked, used, has_pack) = known else return false
  checked == square and not (used == :probe and has_pack and tool == :shovel)
}

fn Search.record(edit self, role: Role, fresh: Clue) {
  proved require clue.fits(fresh, @terrain, @packs)
  proved require if fresh is :reading(sniff, _) { sniff.air == @winds[@turn] }
  proved require if fresh is :check(square, :shovel, true) { not dug_up(@log).has(square) }
  claim logs_one(old self, self, role, fresh)

  var clues = @clues()
  clues.push(fresh)
  map = helper.survey(@terrain, clues, @packs.size)
  @log.push(Entry { turn: @turn, role, clue: fresh, map })
}

proof fn same_size_iff_same_squares(found: [Square], packs: [Square]) {
  require found.all_distinct(square => square), packs.all_distinct(pack => pack)
  require every square in found { packs.has(square) }
  claim (found.size == packs.size) == every pack in packs { found.has(pack) }

  pigeonhole(found, square => square, packs)
  if packs.all(pack => found.has(pack)) { pigeonhole(packs, pack => pack, found) }
}

// Some of the packs account for a whole reading just when the others add nothing to it.
proof fn accounts_for_all(terrain: Ground, sniff: Sniff, found: [Square], packs: [Square]) {
  require found.all_distinct(square => square), packs.all_distinct(pack => pack)
  require every square in found { packs.has(square) }
  claim (found.sum(pack => sniff.points_from(terrain, pack))
      == packs.sum(pack => sniff.points_from(terrain, pack)))
    == every pack in packs { found.has(pack) or sniff.points_from(terrain, pack) == 0 }

  buried = packs.filter(pack => not found.has(pack))
  prove is_permutation(packs, found + buried)
  prove packs.sum(pack => sniff.points_from(terrain, pack))
    == (found + buried).sum(pack => sniff.points_from(terrain, pack))
}

proof fn same_digs(a: [Entry], b: [Entry]) {
  require a.size == b.size, every i in 0..a.size { a[i].clue == b[i].clue }
  claim dug_up(a) == dug_up(b)

  if a.size > 0 { same_digs(a[..a.size - 1], b[..b.size - 1]) }
}
