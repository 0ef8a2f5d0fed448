// A search as the player sits at it: who is selected, which layer is showing, any open plan, the
// members' goals and the last message. Orders are given here, and plans are walked.
import ./goals { Goals }
import ./grid { Heading, Square }
import ./layer { Layer }
import ./plan { Plan }
import ./report
import ./scent { Sniff }
import ./search { Search }
import ./team { Role }

pub type Order =
  | step(Heading)
  | take_back
  // The dog sniffs, or a handler probes.
  | sense
  | dig
  | end_turn

pub data Play {
  day: Search,
  selected: Role = :dog,
  layer: Layer = :helper,
  message: Text = report.welcome,
  // While this is open, the keys move its cursor and give no orders.
  plan: Plan? = none,
  goals: Goals = Goals(),
  // The position of the clue that the debrief shows, once the day is over.
  debrief_clue: Size = 0,
}

pub fn Play.select_next(edit self) { @selected = Role.all[(Int(@selected) + 1) % Role.all.size] }

// The sniff that the yellow squares and the nose map show.
pub fn Play.shown_sniff(self) -> Sniff {
  if @selected == :dog and @plan is some(open) { return open.preview.sniff }
  @day.sniff_here()
}

fn Play.here(self) -> Square { @day.team.member(@selected).square }

pub fn Play.open_plan(edit self) {
  claim identical(self, Play { ..old self, plan: @plan })

  @plan = Plan(@day, @goals.of(@selected) else @here())
}

// Closes the plan, and walks its route as far as this turn's effort allows.
pub fn Play.follow_plan(edit self) {
  // It never ends the turn or takes a clue, and nobody else moves or pays.
  claim @day.turn == (old @day).turn and @day.log == (old @day).log
  claim @day.outcome() == (old @day).outcome()
  claim every other: Role {
    other == @selected or @day.team.member(other) == (old @day).team.member(other)
  }

  open = @plan.take() else panic("no plan is open")
  @message = if open.cursor() == @here() { @stay() } else { @walk(open) }
}

// Drops any goal, and returns the news.
fn Play.stay(edit self) -> Text {
  dropped = @goals.remove(@selected)
  report.stayed(@selected, @here(), dropped)
}

// Sets out for the plan's square, and returns the news. There's none if the member gets there.
fn Play.walk(edit self, open: Plan) -> Text {
  @goals.set(@selected, open.cursor())
  for step in open.route_for(@day, @selected).steps {
    @step(step.heading) catch _ { return report.stopped_short(@day, @selected, open.cursor()) }
  }

  ""
}

fn Play.step(edit self, heading: Heading) {
  @day.step(@selected, heading)
  @goals.note_step(@selected, @here())
}

// Has the selected member carry out an order, and says what came of it.
pub fn Play.give(edit self, order: Order) {
  // Taking back a step leaves the selected member, the map and the goals alone.
  claim if order == :take_back {
    identical(self, Play { ..old self, day: @day, message: @message })
  }

  @message = @carry_out(order) catch reason { report.refusal(reason, @selected) }
}

fn Play.carry_out(edit self, order: Order) -> Text {
  match order {
    :step(heading) => {
      @step(heading)
      ""
    }
    :take_back => {
      before = @day.team.member(@selected)
      @day.take_back(@selected)
      report.taken_back(@selected, before, @day.team.member(@selected))
    }
    :sense => {
      if @selected == :dog { @day.sniff() } else { @day.check(@selected, :probe) }
      report.news(@day)
    }
    :dig => {
      @day.check(@selected, :shovel)
      report.news(@day)
    }
    :end_turn => {
      @day.end_turn()
      @selected = :dog
      report.new_turn(@day)
    }
  }
}
