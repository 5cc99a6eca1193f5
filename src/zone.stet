// Hills and closed airspace. Each is a convex outline, with the heights that it closes.
import ./route { Altitude, Coordinate }

pub data Corner { east: Coordinate, north: Coordinate }

// `below` and `above` close their own altitude too.
pub type Heights = all | below(Altitude) | above(Altitude)

// The corners go anticlockwise, so the inside is on the left of every side.
pub type Zone {
  pub readonly name: Text,
  pub readonly heights: Heights,
  pub readonly corners: List<Corner>,
}
  claim @corners.size >= 3 and every at in 0..@corners.size { turn_at(@corners, at) > 0 }

// A point that needn't be on whole metres. Each of its numbers is multiplied by `scale`.
pub spec data ExactPoint { east: Int, north: Int, altitude: Int, scale: Int }

// Whether the point is on the line through these corners, or to its left.
pub spec fn ExactPoint.is_left_of(self, from: Corner, to: Corner) -> Bool {
  (to.east - from.east) * (@north - @scale * from.north)
    >= (to.north - from.north) * (@east - @scale * from.east)
}

pub spec fn ExactPoint.is_within(self, heights: Heights) -> Bool {
  match heights {
    :all => true
    :below(top) => @altitude <= @scale * top
    :above(bottom) => @altitude >= @scale * bottom
  }
}

// Whether the point is inside the zone, or on its surface.
pub spec fn Zone.holds(self, point: ExactPoint) -> Bool {
  point.is_within(@heights) and every at, corner in @corners {
    point.is_left_of(corner, @corners[if at + 1 < @corners.size { at + 1 } else { 0 }])
  }
}

pub type Flaw = too_few | repeated(Corner) | in_line(Corner) | bends_back(Corner) | crosses_itself

// The corners may go round in either direction.
pub fn Zone.new(name: Str, heights: Heights, outline: [Corner]) -> Zone {
  claim if succeeds {
    result.name == name
      and result.heights == heights
      and (result.corners == outline or result.corners == outline.reversed())
  }

  if outline.size < 3 { fail Flaw.too_few }
  var seen = Set<Corner>()
  for corner in outline {
    if seen.has(corner) { fail Flaw.repeated(corner) }
    seen.add(corner)
  }

  // The westernmost corner can't be a dent, so it shows which way the outline goes.
  westernmost =
    outline.find_min_by(corner => (corner.east, corner.north)) else panic("there are corners")
  corners: List<Corner> = if turn_at(outline, westernmost) < 0 {
    outline.reversed()
  } else {
    outline
  }

  for at, corner in corners {
    if turn_at(corners, at) == 0 { fail Flaw.in_line(corner) }
    if turn_at(corners, at) < 0 { fail Flaw.bends_back(corner) }
  }

  // A star turns left at every corner too, but goes round more than once.
  var laps = 0
  for at, corner in corners {
    if corner.is_west_of(previous_corner(corners, at))
        and corner.is_west_of(next_corner(corners, at)) {
      laps += 1
    }
  }

  if laps > 1 { fail Flaw.crosses_itself }
  Zone { name, heights, corners }
}

// Of two corners that are equally far west, the southern one counts as further.
fn Corner.is_west_of(self, other: Corner) -> Bool { (@east, @north) < (other.east, other.north) }

// An outline is a ring, so these two wrap round at its ends.
fn previous_corner(corners: [Corner], at: Int) -> Corner {
  corners[if at == 0 { corners.size - 1 } else { at - 1 }]
}

pub fn next_corner(corners: [Corner], at: Int) -> Corner {
  corners[if at == corners.size - 1 { 0 } else { at + 1 }]
}

// This is positive for a turn to the left, and negative for one to the right.
fn turn_at(corners: [Corner], at: Int) -> Int {
  require 0 <= at < corners.size
  claim never panics

  (from, corner, to) = (previous_corner(corners, at), corners[at], next_corner(corners, at))
  (corner.east - from.east) * (to.north - corner.north)
    - (corner.north - from.north) * (to.east - corner.east)
}

// In any direction, no point of a zone is further out than its furthest corner.
pub proof fn furthest_is_a_corner(
  zone: Zone,
  point: ExactPoint,
  east: Int,
  north: Int,
  limit: Int,
) {
  require point.scale > 0, zone.holds(point)
  require every corner in zone.corners { east * corner.east + north * corner.north <= limit }
  claim east * point.east + north * point.north <= point.scale * limit

  at = furthest(zone.corners, east, north)
  (from, corner, to) =
    (previous_corner(zone.corners, at), zone.corners[at], next_corner(zone.corners, at))
  prove turn_at(zone.corners, at) > 0
  wedge_points_back(
    (from.east - corner.east, from.north - corner.north),
    (to.east - corner.east, to.north - corner.north),
    (point.east - point.scale * corner.east, point.north - point.scale * corner.north),
    (east, north),
  )
}

spec fn furthest(corners: [Corner], east: Int, north: Int) -> Int {
  claim if corners.size > 0 {
    0 <= result < corners.size and every other in corners {
      east * other.east + north * other.north
        <= east * corners[result].east + north * corners[result].north
    }
  }

  if corners.size <= 1 { return 0 }
  last = corners.size - 1
  best = furthest(corners[..last], east, north)
  if east * corners[last].east + north * corners[last].north
      > east * corners[best].east + north * corners[best].north {
    last
  } else {
    best
  }
}

spec fn cross(u: (Int, Int), v: (Int, Int)) -> Int { u.0 * v.1 - u.1 * v.0 }
spec fn dot(u: (Int, Int), v: (Int, Int)) -> Int { u.0 * v.0 + u.1 * v.1 }

// If neither side of a wedge gains any ground in a direction, nothing between them does.
proof fn wedge_points_back(
  left: (Int, Int),
  right: (Int, Int),
  between: (Int, Int),
  direction: (Int, Int),
) {
  require cross(right, left) > 0, cross(right, between) >= 0, cross(between, left) >= 0
  require dot(left, direction) <= 0, dot(right, direction) <= 0
  claim dot(between, direction) <= 0

  prove cross(right, left) * dot(between, direction)
    == cross(between, left) * dot(right, direction) + cross(right, between) * dot(left, direction)
}
