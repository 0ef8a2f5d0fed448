// The ways to look at the field during a search, and the mark that each puts on a square.
import ./board { Mark }
import ./grid
import ./scent { Sniff }
import ./search { Search }

pub table Layer | title: Str | key: Str {
  helper        | "Helper"   | "• may hold a pack   1-9 chance in ten   ! certain   x empty   ★ dug up"
  nose          | "Nose"     | "What a pack on each square would add to a reading where the dog is now"
  readings      | "Readings" | "The latest reading on each square   ! probe strike   x empty   ★ dug up"
  heights       | "Heights"  | "The height of each square. Scent sinks, and 0 is a hollow"
}

pub fn Layer.next(self) -> Layer { Layer.all[(Int(self) + 1) % Layer.all.size] }

// One mark for each square. The nose map is for this sniff.
pub fn Layer.marks(self, day: Search, sniff: Sniff) -> List<Mark> {
  match self {
    :helper => {
      map = day.map()
      with_checks(grid.all_squares.map(square => board.verdict_mark(map.verdict(square))), day)
    }
    :nose => grid.all_squares.map(square => {
      points = sniff.points_from(day.terrain, square)
      if points == 0 { Mark.blank } else { Mark.sign("{points}", :plain) }
    })
    :readings => with_checks(reading_marks(day), day)
    :heights => day.terrain.heights.map(height => Mark.sign("{height}", :plain))
  }
}

fn reading_marks(day: Search) -> List<Mark> {
  var marks = List.filled(grid.square_count, Mark.blank)
  for entry in day.log {
    if entry.clue is :reading(sniff, points) {
      is_lead = points > 0 and not day.is_spent(entry.clue)
      marks[sniff.nose] = :sign("{points}", if is_lead { :warm } else { :plain })
    }
  }

  marks
}

// Adds what the probes and shovels have found.
fn with_checks(take marks: List<Mark>, day: Search) -> List<Mark> {
  for entry in day.log {
    match entry.clue {
      :check(square, _, false) => marks[square] = :sign("x", :plain)
      :check(square, :probe, true) => marks[square] = :sign("!", :warm)
      :check(square, :shovel, true) => marks[square] = :sign("★", :good)
      :reading(_, _) => {}
    }
  }

  marks
}
