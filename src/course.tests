import ./clue { Tool }
import ./referee { Referee }
import ./scent { Sniff }
import ./team { Role }
import ./trainee

test "a field's number always gives the same day, and the next number another" (
  course: Course,
  field: u16,
) {
  expect course.lay_out(field) == course.lay_out(field)
  expect course.lay_out(field).terrain != course.lay_out(u32(field) + 1).terrain
}

test "a field that was passed on is still the same day" {
  day = Referee(:exam, 7)
  expect day.packs.map(pack => grid.name(pack)).join(" ") == "M6 M10 N12 B11 C5"
  expect day.winds.map(air => "{air.toward.arrow}{Int(air.force)}").join(" ")
    == "↓1 ←2 ↙2 ↖2 ↙2 ↖2 ↑2 ↗2 ↖2 ←2 ↙1 ↓1"
  expect day.terrain.heights[80..96].map(height => "{height}").join("") == "5554322233321012"
  expect day.terrain.snow[80..96].map(snow => "{snow.effort}").join("") == "1111121111222111"

  // Nearly any change to how scent travels changes this total.
  readings = day.winds.flat_map(
    air => grid.all_squares.map(nose => Sniff { nose, air }.reading(day.terrain, grid.all_squares))
  )
  expect readings.sum() == 115_715
}

// Otherwise the helper's share of the placements wouldn't be the chance of a pack.
test "every square gets about its share of the packs" {
  var counts = [0; grid.square_count]
  for field in 0..1920 {
    for pack in Referee(:exam, u32(field)).packs { counts[pack] += 1 }
  }

  // Each should have about 50, give or take 7.
  expect counts.all(count => 25 <= count <= 75)
}

test "a simple player can finish most days of each course" {
  set_time_limit(120s)
  course = each(Course.all)
  var wins = 0
  for field in 1..=8 {
    var day = course.lay_out(u32(field))
    trainee.play_day(edit day)
    if day.outcome() == :all_found {
      expect day.found().sorted() == day.revealed_packs()?.sorted()
      wins += 1
    }
  }

  expect wins >= 5
}

type Order = step(Role, grid.Heading) | sniff | check(Role, Tool) | end_turn

fn give(edit day: Search, order: Order) {
  match order {
    :step(role, heading) => day.step(role, heading)
    :sniff => day.sniff()
    :check(role, tool) => day.check(role, tool)
    :end_turn => day.end_turn()
  }
}

fn effort_left(day: Search) -> Int { Role.all.sum(role => day.team.member(role).effort) }

test "all work costs effort, and only the end of a turn shifts the wind" (
  field: u32,
  orders: List<Order>,
) {
  var day = Course.patrol.lay_out(field)
  for order in orders {
    before = copy day
    give(edit day, order) catch _ {
      expect day == before
      continue
    }

    if order is :end_turn {
      expect day.outcome() == :out_of_time
        or (day.wind() != before.wind() and day.wind() == before.forecast())
    } else {
      expect day.wind() == before.wind() and effort_left(day) < effort_left(before)
    }
  }
}
