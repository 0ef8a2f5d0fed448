// The dog and the two handlers: where they stand, and this turn's steps and the effort that's left.
import ./grid { Heading, Square, square_count }
import ./ground { Ground, Snow }

// `stamina` is the effort that they get each turn.
pub table Role | stamina: Size | title: Str | letter: Str {
  dog          | 10            | "Dog"      | "D"
  ana          | 6             | "Ana"      | "A"
  ben          | 6             | "Ben"      | "B"
}

pub data Member { square: Square, effort: Size }

// A step that has been paid for. `snow` is how `onto` lay just before it.
pub data Footstep { role: Role, from: Square, onto: Square, snow: Snow, led_to_work: Bool = false }

fn Footstep.broke_trail(self) -> Bool { @role != :dog and @snow != :firm }

// Why an order can't be carried out.
pub type Refusal =
  | too_tired(needed: Size)
  | off_the_field
  | dog_cannot_do_that
  | already_known
  | day_is_over
  | no_step_this_turn
  | has_worked_since
  | trail_was_used(follower: Role)

pub type Team {
  members: [Member; 3],
  trail: [Bool; square_count],
  // This turn's steps, oldest first, without those that were taken back.
  footsteps: List<Footstep> = [],
}
  // Nobody ever has more than one turn's effort.
  claim every role: Role { @members[Int(role)].effort <= role.stamina }
  // Nor would they if they took back all of their steps.
  claim every role: Role {
    @members[Int(role)].effort + walking_effort(@footsteps, role) <= role.stamina
  }

spec fn walking_effort(steps: [Footstep], role: Role) -> Int {
  steps.sum(step => if step.role == role { step.snow.effort } else { 0 })
}

// Whether no step that stands cost less than its square would now, and a handler's have left theirs
// firm. So nobody has had the use of a trail that was then taken back.
pub spec fn Team.has_paid_its_way(self, terrain: Ground) -> Bool {
  every step in @footsteps {
    @snow_at(terrain, step.onto).effort <= step.snow.effort
      and if step.role != :dog { @snow_at(terrain, step.onto) == :firm }
  }
}

// Whether each step that met powder met it as the day began, with only the dog there before it.
pub spec fn Team.has_true_footsteps(self, terrain: Ground) -> Bool {
  every at, step in @footsteps {
    if step.snow != :firm {
      step.snow == terrain.snow[step.onto] and every earlier in 0..at {
        if @footsteps[earlier].onto == step.onto {
          @footsteps[earlier].role == :dog and @footsteps[earlier].snow == step.snow
        }
      }
    }
  }
}

// Whether this is `before` with that much less effort for `role`, whose steps have now led to work,
// and no other change.
pub spec fn Team.has_spent(self, before: Team, role: Role, effort: Int) -> Bool {
  steps = before.footsteps.map(step => if step.role == role {
    Footstep { ..step, led_to_work: true }
  } else {
    step
  })

  @trail == before.trail and @footsteps == steps and every other: Role {
    @member(other).square == before.member(other).square
      and @member(other).effort
        == before.member(other).effort - if other == role { effort } else { 0 }
  }
}

// Whether everyone is where they were in `before`, with a whole turn's effort and no step to take
// back.
pub spec fn Team.has_rested(self, before: Team) -> Bool {
  @trail == before.trail and @footsteps.is_empty() and every role: Role {
    @member(role) == Member { square: before.member(role).square, effort: role.stamina }
  }
}

pub spec fn Team.can_step(self, role: Role, heading: Heading, terrain: Ground) -> Bool {
  grid.neighbor(@member(role).square, heading) is some(next)
    and @snow_at(terrain, next).effort <= @member(role).effort
}

// Whether `role` has taken this step since `before`, and paid what its snow asked. A handler
// leaves that square firm, and nothing else changes.
pub spec fn Team.has_stepped(
  self,
  before: Team,
  role: Role,
  heading: Heading,
  terrain: Ground,
) -> Bool {
  Member { square: next, effort } = @member(role)
  taken = Footstep {
    role,
    from: before.member(role).square,
    onto: next,
    snow: before.snow_at(terrain, next),
  }

  grid.neighbor(before.member(role).square, heading) == next
    and @footsteps == before.footsteps + [taken]
    and effort == before.member(role).effort - before.snow_at(terrain, next).effort
    and (every other: Role { other == role or @member(other) == before.member(other) })
    and every square: Square {
      @snow_at(terrain, square)
        == if square == next and role != :dog { Snow.firm } else { before.snow_at(terrain, square) }
    }
}

// The position of a member's last step in this turn.
spec fn Team.last_step(self, role: Role) -> Int? {
  @footsteps.find_last_where(step => step.role == role)
}

pub spec fn Team.can_take_back(self, role: Role) -> Bool {
  at = @last_step(role) else return false
  last = @footsteps[at]
  was_followed = any later in at + 1..@footsteps.size { @footsteps[later].onto == last.onto }
  not last.led_to_work and (role == :dog or last.snow == :firm or not was_followed)
}

// Whether `role` has gone back along their last step in `before`, and has its price again. A
// handler leaves its snow as they found it, and no other snow, member or step changes.
pub spec fn Team.has_taken_back(self, before: Team, role: Role, terrain: Ground) -> Bool {
  at = before.last_step(role) else return false
  Footstep { from, onto, snow, .. } = before.footsteps[at]
  @member(role).square == from
    and @member(role).effort == before.member(role).effort + snow.effort
    and @footsteps == before.footsteps[..at] + before.footsteps[at + 1..]
    and (every other: Role { other == role or @member(other) == before.member(other) })
    and every square: Square {
      @snow_at(terrain, square)
        == if square == onto and role != :dog { snow } else { before.snow_at(terrain, square) }
    }
}

pub fn Team.new(start: Square) -> Team {
  claim every role: Role { not result.can_take_back(role) }
  claim every role: Role {
    result.member(role) == Member { square: start, effort: role.stamina }
  }

  claim every terrain: Ground {
    every square: Square {
      result.snow_at(terrain, square)
        == if square == start { Snow.firm } else { terrain.snow[square] }
    }
  }

  var team = Team {
    members: [Member { square: start, effort: 0 }; 3],
    trail: [false; square_count],
  }

  team.trail[start] = true
  team.rest()
  team
}

pub fn Team.member(self, role: Role) -> Member { @members[Int(role)] }

// The handlers tread the snow firm wherever they walk. The dog is too light to.
pub fn Team.snow_at(self, terrain: Ground, square: Square) -> Snow {
  if @trail[square] { :firm } else { terrain.snow[square] }
}

pub fn Team.step(edit self, role: Role, heading: Heading, terrain: Ground) {
  claim succeeds == (old self).can_step(role, heading, terrain)
  claim if fails { identical(self, old self) }
  claim if succeeds { @has_stepped(old self, role, heading, terrain) }

  from = @member(role).square
  onto = grid.neighbor(from, heading) else fail Refusal.off_the_field
  taken = Footstep { role, from, onto, snow: @snow_at(terrain, onto) }
  @members[Int(role)].pay(taken.snow.effort)
  @members[Int(role)].square = onto
  if taken.broke_trail() { @trail[onto] = true }
  @footsteps.push(taken)
}

// Undoes a member's last step, unless something that was done since depends on it.
pub fn Team.take_back(edit self, role: Role) {
  claim succeeds == (old self).can_take_back(role)
  claim if fails { identical(self, old self) }

  // It undoes just that step, on any ground that fits the footsteps. A Search's ground always does.
  claim every terrain: Ground {
    if succeeds
        and (old self).has_true_footsteps(terrain)
        and (old self).has_paid_its_way(terrain) {
      @has_taken_back(old self, role, terrain)
    }
  }

  at = @footsteps.find_last_where(step => step.role == role) else fail Refusal.no_step_this_turn
  last = @footsteps[at]
  if last.led_to_work { fail Refusal.has_worked_since }
  if last.broke_trail() {
    if @footsteps[at + 1..].last_where(step => step.onto == last.onto) is some(later) {
      fail Refusal.trail_was_used(later.role)
    }

    @trail[last.onto] = false
  }

  @members[Int(role)] = Member {
    square: last.from,
    effort: @member(role).effort + last.snow.effort,
  }

  _ = @footsteps.remove(at)
}

// Pays for work where a member stands. The steps that got them there can't be taken back after it.
pub fn Team.spend(edit self, role: Role, effort: Size) {
  claim fails == (effort > (old self).member(role).effort)
  claim if fails { identical(self, old self) }
  claim if succeeds { @has_spent(old self, role, effort) }
  claim if succeeds { not @can_take_back(role) }

  @members[Int(role)].pay(effort)
  @footsteps =
    @footsteps.map(step => Footstep { ..step, led_to_work: step.led_to_work or step.role == role })
}

fn Member.pay(edit self, effort: Size) {
  if effort > @effort { fail Refusal.too_tired(effort) }
  @effort -= effort
}

// Gives everyone a new turn's effort. What they didn't use isn't carried over.
pub fn Team.rest(edit self) {
  claim @has_rested(old self)

  for role in Role.all { @members[Int(role)].effort = role.stamina }
  @footsteps.clear()
}
