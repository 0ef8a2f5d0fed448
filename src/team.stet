// The dog and the two handlers: where they stand, and how much effort they have left this turn.
import ./grid { Heading, Square, square_count }
import ./ground { Ground, Snow }

// `stamina` is the effort that they get each turn.
pub table Role | stamina: Size | title: Str | letter: Str {
  dog          | 10            | "Dog"      | "D"
  ana          | 6             | "Ana"      | "A"
  ben          | 6             | "Ben"      | "B"
}

pub data Member { square: Square, effort: Size }

// Why an order can't be carried out.
pub type Refusal =
  | too_tired(needed: Size)
  | off_the_field
  | dog_cannot_do_that
  | already_known
  | day_is_over

pub type Team { members: [Member; 3], trail: [Bool; square_count] }
  // Nobody ever has more than one turn's effort.
  claim every role: Role { @members[Int(role)].effort <= role.stamina }

// Whether this is `before` with that much less effort for `role`, and no other change.
pub spec fn Team.has_spent(self, before: Team, role: Role, effort: Int) -> Bool {
  @trail == before.trail and every other: Role {
    @member(other).square == before.member(other).square
      and @member(other).effort
        == before.member(other).effort - if other == role { effort } else { 0 }
  }
}

// Whether everyone is where they were in `before`, with a whole turn's effort.
pub spec fn Team.has_rested(self, before: Team) -> Bool {
  @trail == before.trail and every role: Role {
    @member(role) == Member { square: before.member(role).square, effort: role.stamina }
  }
}

pub spec fn Team.can_step(self, role: Role, heading: Heading, terrain: Ground) -> Bool {
  grid.neighbor(@member(role).square, heading) is some(next)
    and @snow_at(terrain, next).effort <= @member(role).effort
}

// Whether `role` has taken this step since `before`, and paid what its snow asked. A handler
// leaves that square firm, and nothing else changes.
pub spec fn Team.has_stepped(
  self,
  before: Team,
  role: Role,
  heading: Heading,
  terrain: Ground,
) -> Bool {
  Member { square: next, effort } = @member(role)
  grid.neighbor(before.member(role).square, heading) == next
    and effort == before.member(role).effort - before.snow_at(terrain, next).effort
    and (every other: Role { other == role or @member(other) == before.member(other) })
    and every square: Square {
      @snow_at(terrain, square)
        == if square == next and role != :dog { Snow.firm } else { before.snow_at(terrain, square) }
    }
}

pub fn Team.new(start: Square) -> Team {
  claim every role: Role {
    result.member(role) == Member { square: start, effort: role.stamina }
  }

  claim every terrain: Ground {
    every square: Square {
      result.snow_at(terrain, square)
        == if square == start { Snow.firm } else { terrain.snow[square] }
    }
  }

  var team = Team {
    members: [Member { square: start, effort: 0 }; 3],
    trail: [false; square_count],
  }

  team.trail[start] = true
  team.rest()
  team
}

pub fn Team.member(self, role: Role) -> Member { @members[Int(role)] }

// The handlers tread the snow firm wherever they walk. The dog is too light to.
pub fn Team.snow_at(self, terrain: Ground, square: Square) -> Snow {
  if @trail[square] { :firm } else { terrain.snow[square] }
}

pub fn Team.step(edit self, role: Role, heading: Heading, terrain: Ground) {
  claim succeeds == (old self).can_step(role, heading, terrain)
  claim if fails { identical(self, old self) }
  claim if succeeds { @has_stepped(old self, role, heading, terrain) }

  next = grid.neighbor(@member(role).square, heading) else fail Refusal.off_the_field
  @spend(role, @snow_at(terrain, next).effort)
  @members[Int(role)].square = next
  if role != :dog { @trail[next] = true }
}

pub fn Team.spend(edit self, role: Role, effort: Size) {
  claim fails == (effort > (old self).member(role).effort)
  claim if fails { identical(self, old self) }
  claim if succeeds { @has_spent(old self, role, effort) }

  edit member = @members[Int(role)]
  if effort > member.effort { fail Refusal.too_tired(effort) }
  member.effort -= effort
}

// Gives everyone a new turn's effort. What they didn't use isn't carried over.
pub fn Team.rest(edit self) {
  claim @has_rested(old self)

  for role in Role.all { @members[Int(role)].effort = role.stamina }
}
