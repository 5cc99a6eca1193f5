// Hills and closed airspace. Each is a convex outline, with the heights that it closes.
import ./route { Altitude, Coordinate }

pub data Corner { east: Coordinate, north: Coordinate }

// `below` and `above` close their own altitude too.
pub type Heights = all | below(Altitude) | above(Altitude)

// The corners go anticlockwise, so the inside is on the left of every side.
pub type Zone {
  pub readonly name: Text,
  pub readonly heights: Heights,
  pub readonly corners: List<Corner>,
}
  claim @corners.size >= 3 and every at in 0..@corners.size { turn_at(@corners, at) > 0 }

pub type Flaw = too_few | repeated(Corner) | in_line(Corner) | bends_back(Corner) | crosses_itself

// The corners may go round in either direction.
pub fn Zone.new(name: Str, heights: Heights, outline: [Corner]) -> Zone {
  claim if succeeds {
    result.name == name
      and result.heights == heights
      and (result.corners == outline or result.corners == outline.reversed())
  }

  if outline.size < 3 { fail Flaw.too_few }
  var seen = Set<Corner>()
  for corner in outline {
    if seen.has(corner) { fail Flaw.repeated(corner) }
    seen.add(corner)
  }

  // The westernmost corner can't be a dent, so it shows which way the outline goes.
  westernmost =
    outline.find_min_by(corner => (corner.east, corner.north)) else panic("there are corners")
  corners: List<Corner> = if turn_at(outline, westernmost) < 0 {
    outline.reversed()
  } else {
    outline
  }

  for at, corner in corners {
    if turn_at(corners, at) == 0 { fail Flaw.in_line(corner) }
    if turn_at(corners, at) < 0 { fail Flaw.bends_back(corner) }
  }

  // A star turns left at every corner too, but goes round more than once.
  var laps = 0
  for at, corner in corners {
    if corner.is_west_of(before(corners, at)) and corner.is_west_of(after(corners, at)) {
      laps += 1
    }
  }

  if laps > 1 { fail Flaw.crosses_itself }
  Zone { name, heights, corners }
}

// Of two corners that are equally far west, the southern one counts as further.
fn Corner.is_west_of(self, other: Corner) -> Bool { (@east, @north) < (other.east, other.north) }

pub fn before(corners: [Corner], at: Int) -> Corner {
  corners[if at == 0 { corners.size - 1 } else { at - 1 }]
}

pub fn after(corners: [Corner], at: Int) -> Corner {
  corners[if at == corners.size - 1 { 0 } else { at + 1 }]
}

// This is positive for a turn to the left, and negative for one to the right.
fn turn_at(corners: [Corner], at: Int) -> Int {
  (from, corner, to) = (before(corners, at), corners[at], after(corners, at))
  (corner.east - from.east) * (to.north - corner.north)
    - (corner.north - from.north) * (to.east - corner.east)
}
