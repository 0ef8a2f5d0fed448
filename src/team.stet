// The dog and the two handlers: where they stand, and how much effort they have left this turn.
import ./grid { Heading, Square, square_count }
import ./ground { Ground, Snow }

// `stamina` is the effort that they get each turn.
pub table Role | stamina: Size | title: Str | letter: Str {
  dog          | 10            | "Dog"      | "D"
  ana          | 6             | "Ana"      | "A"
  ben          | 6             | "Ben"      | "B"
}

pub data Member { square: Square, effort: Size }

// Why an order can't be carried out.
pub type Refusal =
  | too_tired(needed: Size)
  | off_the_field
  | dog_cannot_do_that
  | already_known
  | day_is_over

pub type Team { members: [Member; 3], trail: [Bool; square_count] }

pub fn Team.new(start: Square) -> Team {
  var team = Team {
    members: [Member { square: start, effort: 0 }; 3],
    trail: [false; square_count],
  }

  team.trail[start] = true
  team.rest()
  team
}

pub fn Team.member(self, role: Role) -> Member { @members[Int(role)] }

// The handlers tread the snow firm wherever they walk. The dog is too light to.
pub fn Team.snow_at(self, terrain: Ground, square: Square) -> Snow {
  if @trail[square] { :firm } else { terrain.snow[square] }
}

pub fn Team.step(edit self, role: Role, heading: Heading, terrain: Ground) {
  claim if fails { identical(self, old self) }
  claim if succeeds {
    grid.neighbor((old self).member(role).square, heading) == @member(role).square
      and @member(role).effort
        == (old self).member(role).effort - (old self).snow_at(terrain, @member(role).square).effort
  }

  claim every other: Role { other == role or @member(other) == (old self).member(other) }

  next = grid.neighbor(@member(role).square, heading) else fail Refusal.off_the_field
  @spend(role, @snow_at(terrain, next).effort)
  @members[Int(role)].square = next
  if role != :dog { @trail[next] = true }
}

pub fn Team.spend(edit self, role: Role, effort: Size) {
  claim fails == (effort > (old self).member(role).effort)
  claim if fails { identical(self, old self) }
  claim if succeeds {
    @member(role).effort == (old self).member(role).effort - effort
  }

  edit member = @members[Int(role)]
  if effort > member.effort { fail Refusal.too_tired(effort) }
  member.effort -= effort
}

// Gives everyone a new turn's effort. What they didn't use isn't carried over.
pub fn Team.rest(edit self) {
  for role in Role.all { @members[Int(role)].effort = role.stamina }
}
