// A move that the player is thinking over. Nothing here can change a search.
import ./grid { Heading, Square }
import ./route { Route }
import ./search { Search }
import ./team { Role }

pub data Plan { cursor: Square }

// The cursor stops at the edges.
pub fn Plan.move(edit self, heading: Heading) {
  if grid.neighbor(@cursor, heading) is some(next) { @cursor = next }
}

pub fn Plan.route_for(self, day: Search, role: Role) -> Route {
  route.find(day.terrain, day.team, role, @cursor)
}
