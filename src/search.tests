// Each day here has two turns, with the team at A1 and packs at B1 and D1.
import ./samples { day_with, to_east, to_west }

fn at_a1(air: Wind) -> Sniff { Sniff { nose: 0, air } }

test "the same square reads differently once the wind has shifted" {
  var day = day_with([1, 3])
  expect day.forecast() == to_east
  day.sniff()
  expect day.team.member(:dog).effort == 7
  expect day.sniff() fails :already_known
  day.end_turn()
  day.sniff()
  expect day.clues() == [:reading(at_a1(to_west), 5 + 4), :reading(at_a1(to_east), 1)]
  expect day.forecast() is none
}

test "a probe strikes a pack, and only a dig recovers it" {
  var day = day_with([1, 3])
  day.step(:ana, :east)
  day.check(:ana, :probe)
  expect day.found().is_empty() and day.map().verdict(1) == :certain
  expect day.check(:ana, :probe) fails :already_known
  day.check(:ana, :shovel)
  expect day.found() == [1] and day.team.member(:ana).effort == 0
}

test "a pack can't be found twice, and still smells" {
  var day = day_with([1, 3])
  day.step(:ana, :east)
  day.check(:ana, :shovel)
  day.step(:ben, :east)
  expect day.check(:ben, each(Tool.all)) fails :already_known
  day.sniff()
  expect day.clues() == [:check(1, :shovel, true), :reading(at_a1(to_west), 9)]
}

test "a square that was found empty isn't checked again" {
  var day = day_with([1, 3])
  day.check(:ana, each(Tool.all))
  expect day.map().verdict(0) == :cleared
  expect day.check(:ben, each(Tool.all)) fails :already_known
}

test "the dog has no tools, and a tired handler can't dig" {
  var day = day_with([1, 3])
  expect day.check(:dog, each(Tool.all)) fails :dog_cannot_do_that
  for _ in 0..3 { day.step(:ben, :east) }
  expect day.check(:ben, :shovel) fails :too_tired(4)
  expect day.log.is_empty()
}

test "the day is won with the last pack, even in the last turn" {
  var day = day_with([1, 3])
  day.step(:ana, :east)
  day.check(:ana, :shovel)
  for _ in 0..3 { day.step(:ben, :east) }
  day.end_turn()
  expect day.outcome() is none and day.revealed_packs() is none
  day.check(:ben, :shovel)
  expect day.outcome() == :all_found
  expect day.end_turn() fails :day_is_over
}

test "after the last turn, the packs are shown and nobody works on" {
  var day = day_with([1, 3])
  day.end_turn()
  day.end_turn()
  expect day.outcome() == :out_of_time and day.revealed_packs() == [1, 3]
  expect day.sniff() fails :day_is_over
  expect day.step(:ana, :east) fails :day_is_over
  expect day.take_back(:ana) fails :day_is_over
  expect day.check(:ana, :probe) fails :day_is_over
}

test "the walk to a clue can't be taken back, but another member's can" {
  var day = day_with([1, 3])
  for role in Role.all { day.step(role, :east) }
  worker = each(Role.all)
  if worker == :dog { day.sniff() } else { day.check(worker, each(Tool.all)) }
  for other in Role.all.filter(role => role != worker) { day.take_back(other) }
  expect day.take_back(worker) fails :has_worked_since
}

test "last turn's steps can't be taken back" {
  var day = day_with([1, 3])
  day.step(:ana, :east)
  day.end_turn()
  expect day.take_back(:ana) fails :no_step_this_turn
}
