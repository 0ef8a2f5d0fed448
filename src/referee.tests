// A second, plain version of a day's rules, written from README.md and NOTES.md, which follows the
// player's keys. It shares only the plumes and the helper's survey with the game.
import random { Rng }
import ./clue { Clue, Tool }
import ./course { Course }
import ./grid { Square }
import ./ground { Ground, Snow }
import ./helper { HelperMap }
import ./scent { Sniff }
import ./team { Role }
import ./wind { Wind }

const stamina = [10, 6, 6]

pub data Note { turn: Int, role: Role, clue: Clue, map: HelperMap }

// Effort that was paid for a step onto `square`, or for work there.
pub data Payment { role: Role, square: Square, effort: Int, is_step: Bool }

pub data Referee {
  terrain: Ground,
  packs: List<Square>,
  winds: List<Wind>,
  squares: [Square; 3],
  trodden: Set<Square>,
  // Those two as they were when this turn began, and all that has been paid for since.
  turn_start: ([Square; 3], Set<Square>),
  payments: List<Payment> = [],
  map: HelperMap,
  efforts: [Int; 3] = stamina,
  turn: Int = 0,
  notes: List<Note> = [],
  selected: Role = :dog,
  // Helper, nose, readings or heights.
  layer: Int = 0,
}

// Learns a day's winds and packs by sitting it out.
pub fn Referee.new(course: Course, field: u32) -> Referee {
  var day = course.lay_out(field), winds = List<Wind>()
  start = day.team.member(:dog).square
  while day.outcome() is none {
    winds.push(day.wind())
    day.end_turn() catch _ { panic("the day isn't over") }
  }

  packs = day.revealed_packs() else panic("the day is over")
  map = helper.survey(day.terrain, [], packs.size)
  (squares, trodden) = ([start; 3], Set.of([start]))
  Referee {
    terrain: day.terrain,
    packs,
    winds,
    squares,
    trodden,
    turn_start: (squares, trodden),
    map,
  }
}

pub fn Referee.clues(self) -> List<Clue> { @notes.map(note => note.clue) }

pub fn Referee.here(self) -> Square { @squares[Int(@selected)] }

pub fn Referee.is_dug_up(self, square: Square) -> Bool {
  @notes.any(note => note.clue == :check(square, :shovel, true))
}

pub fn Referee.found_count(self) -> Int { @packs.count(pack => @is_dug_up(pack)) }

pub fn Referee.is_over(self) -> Bool { @turn == 12 or @found_count() == @packs.size }

pub fn Referee.snow_at(self, square: Square) -> Snow {
  if @trodden.has(square) { :firm } else { @terrain.snow[square] }
}

fn Referee.dogs_sniff(self) -> Sniff { Sniff { nose: @squares[0], air: @winds[@turn] } }

// What a pack on this square would add to a reading where the dog is now.
pub fn Referee.smell_of(self, square: Square) -> Int { @dogs_sniff().points_from(@terrain, square) }

// Whether this is a reading with some scent, and none of it from a pack that's still buried. The
// game has to tell that without looking at those packs.
pub fn Referee.is_spent(self, known: Clue) -> Bool {
  :reading(sniff, points) = known else return false
  points > 0 and @packs.all(pack => @is_dug_up(pack) or sniff.points_from(@terrain, pack) == 0)
}

// The first turn in which the selected member can be on `goal`, and the most effort that they can
// have left there. It lists every square that they can be on with each amount of effort.
pub fn Referee.best_arrival(self, goal: Square) -> (Int, Int) {
  var reached = Set.of([@here()]), turn = @turn, effort = @efforts[Int(@selected)]
  loop {
    var with_left = List.filled(effort + 1, Set<Square>())
    with_left[effort] = reached
    for left in reverse 0..effort + 1 {
      if with_left[left].has(goal) { return (turn, left) }
      for square in with_left[left].keys() {
        reached.add(square)
        for next in grid.Heading.all.filter_map(heading => grid.neighbor(square, heading)) {
          if @price_of(next) <= left { with_left[left - @price_of(next)].add(next) }
        }
      }
    }

    (turn, effort) = (turn + 1, stamina[Int(@selected)])
  }
}

pub fn Referee.price_of(self, square: Square) -> Int { [1, 2, 3][Int(@snow_at(square))] }

pub fn Referee.press(edit self, key: Char) {
  match key {
    'h' => @walk(-1, 0)
    'j' => @walk(0, 1)
    'k' => @walk(0, -1)
    'l' => @walk(1, 0)
    ' ' => if @selected == :dog { @sniff() } else { @check(:probe, 1) }
    'd' => if @selected != :dog { @check(:shovel, 4) }
    'u' => @take_back()
    'e' => {
      (@turn, @efforts, @selected) = (@turn + 1, stamina, :dog)
      (@turn_start, @payments) = ((@squares, @trodden), [])
    }
    'm' => @layer = (@layer + 1) % 4
    '1' => @selected = :dog
    '2' => @selected = :ana
    '3' => @selected = :ben
    else => panic("that's no key")
  }
}

fn Referee.walk(edit self, east: Int, south: Int) {
  (x, y) = (@here() % 16 + east, @here() / 16 + south)
  if not (0 <= x < 16 and 0 <= y < 12) { return }
  @step_onto(Square(16 * y + x))
}

fn Referee.step_onto(edit self, next: Square) {
  if not @pays(@price_of(next), onto: next) { return }
  @squares[Int(@selected)] = next
  if @selected != :dog { @trodden.add(next) }
}

// Plays the turn again without the step. That stands only if everything else still happens on the
// same square and at the same price, so that taking back a step can't gain anything.
fn Referee.take_back(edit self) {
  at = @payments.find_last_where(paid => paid.role == @selected and paid.is_step) else return
  kept = @payments[..at] + @payments[at + 1..]
  (squares, trodden) = @turn_start
  var again = Referee { ..self, squares, trodden, efforts: stamina, payments: [] }
  for paid in kept {
    again.selected = paid.role
    if paid.is_step { again.step_onto(paid.square) } else { _ = again.pays(paid.effort) }
  }

  if again.payments == kept { self = Referee { ..again, selected: @selected } }
}

fn Referee.sniff(edit self) {
  reading = Clue.reading(@dogs_sniff(), @packs.sum(pack => @smell_of(pack)))
  if not @clues().has(reading) and @pays(3) { @note(reading) }
}

fn Referee.check(edit self, tool: Tool, effort: Int) {
  earlier = @clues().filter(known => known is :check(square, _, _) and square == @here())
  is_new = earlier.is_empty() or (tool == :shovel and earlier == [:check(@here(), :probe, true)])
  if is_new and @pays(effort) { @note(:check(@here(), tool, @packs.has(@here()))) }
}

fn Referee.pays(edit self, effort: Int, onto: Square? = none) -> Bool {
  if effort > @efforts[Int(@selected)] { return false }
  @efforts[Int(@selected)] -= effort
  @payments.push(Payment {
    role: @selected,
    square: onto else @here(),
    effort,
    is_step: onto is not none,
  })

  true
}

fn Referee.note(edit self, fresh: Clue) {
  @map = helper.survey(@terrain, @clues() + [fresh], @packs.size)
  @notes.push(Note { turn: @turn, role: @selected, clue: fresh, map: @map })
}

// The keys for a whole day. They're random, but lean toward the packs, so that there are readings,
// strikes and finds among the refusals.
pub fn Referee.keys_for_day(take self, seed: u32) -> List<Char> {
  var rng = random.new(seed), keys = List<Char>(), state = self
  while not state.is_over() {
    key = if keys.size % 40 == 39 { 'e' } else { state.pick_key(edit rng) }
    state.press(key)
    keys.push(key)
  }

  keys
}

fn Referee.pick_key(self, edit rng: Rng) -> Char {
  buried = @packs.filter(pack => not @is_dug_up(pack))
  goal = buried.min_by(pack => grid.distance(pack, @here())) else panic("the day isn't over")
  (east, south) = (goal % 16 - @here() % 16, goal / 16 - @here() / 16)
  options = if @efforts[Int(@selected)] == 0 {
    "1122333m d"
  } else if rng.chance(0.7) {
    "hjkl       mm123"
  } else if goal == @here() {
    " dd"
  } else if east.abs() > south.abs() {
    if east < 0 { "h" } else { "l" }
  } else {
    if south < 0 { "k" } else { "j" }
  }

  if rng.chance(0.05) { return 'u' }
  if rng.chance(0.02) { 'd' } else { Char(options[rng.below(options.size)]) }
}

// The fields of each course on which the tests play whole days.
pub const sample_fields: List<u32> = [1, 2, 3, 4]

test "the sample days are long and eventful" {
  var days = List<Referee>()
  for course in Course.all {
    for field in sample_fields {
      var day = Referee(course, field)
      for key in day.keys_for_day(field) { day.press(key) }
      days.push(day)
    }
  }

  clues = days.flat_map(day => day.clues())
  expect days.any(day => day.turn == 12) and days.any(day => day.found_count() == day.packs.size)
  expect days.count(day => day.notes.size > 40) >= 3
  expect [0, 1, 2, 10].all(
    points => clues.any(known => known is :reading(_, got) and got == points)
  )
  for tool in Tool.all {
    for has_pack in [false, true] {
      expect clues.any(known => known == :check(known.square(), tool, has_pack))
    }
  }

  expect days.count(day => day.clues().any(known => day.is_spent(known))) >= 6

  for snow in [Snow.powder, :deep] {
    expect days.any(day => day.trodden.any(square => day.terrain.snow[square] == snow))
  }
}
