// Whether a leg or a diversion enters a zone. It's all in whole numbers, with no rounding.
import ./route { Altitude, Coordinate, Position, max_altitude, max_coordinate }
import ./zone { Heights, ExactPoint, Zone, after, furthest_is_a_corner }

// The straight ways to a site from every point of a leg fill a triangle. Its corners may be the
// same, so a leg or a single point is one too.
pub data Triangle { a: Position, b: Position, c: Position }

// A point of a triangle is a weighted mean of its corners.
pub spec data Weights { a: Int, b: Int, c: Int }

pub spec fn Weights.are_valid(self) -> Bool { @a >= 0 and @b >= 0 and @c >= 0 and @a + @b + @c > 0 }

pub spec fn Triangle.point(self, weights: Weights) -> ExactPoint {
  ExactPoint {
    east: weights.a * @a.east + weights.b * @b.east + weights.c * @c.east,
    north: weights.a * @a.north + weights.b * @b.north + weights.c * @c.north,
    altitude: weights.a * @a.altitude + weights.b * @b.altitude + weights.c * @c.altitude,
    scale: weights.a + weights.b + weights.c,
  }
}

pub spec fn Triangle.has_no_point_in(self, zone: Zone) -> Bool {
  every weights: Weights {
    if weights.are_valid() { not zone.holds(@point(weights)) }
  }
}

// The first two tests settle most zones of a large map, so they're inline in each search.
pub inline fn Triangle.is_clear_of(self, zone: Zone) -> Bool {
  claim if result { @has_no_point_in(zone) }

  (a, b, c) = @depths(zone.heights)
  a < 0 and b < 0 and c < 0 or @is_aside_from(zone) or @misses_outline(zone)
}

// Whether the whole zone is west, east, south or north of the whole triangle.
inline fn Triangle.is_aside_from(self, zone: Zone) -> Bool {
  claim if result { @has_no_point_in(zone) }

  (west, east) = (min(@a.east, min(@b.east, @c.east)), max(@a.east, max(@b.east, @c.east)))
  (south, north) = (min(@a.north, min(@b.north, @c.north)), max(@a.north, max(@b.north, @c.north)))
  proof a_line_keeps_them_apart(self, zone, 1, 0, west - 1)
  proof a_line_keeps_them_apart(self, zone, -1, 0, -east - 1)
  proof a_line_keeps_them_apart(self, zone, 0, 1, south - 1)
  proof a_line_keeps_them_apart(self, zone, 0, -1, -north - 1)
  zone.corners.all(corner => corner.east < west)
    or zone.corners.all(corner => corner.east > east)
    or zone.corners.all(corner => corner.north < south)
    or zone.corners.all(corner => corner.north > north)
}

// If the triangle's corners reach beyond a line, and the zone's don't, the two have no point in
// common.
proof fn a_line_keeps_them_apart(
  triangle: Triangle,
  zone: Zone,
  east: Int,
  north: Int,
  limit: Int,
) {
  spec is_behind = every corner in zone.corners {
    east * corner.east + north * corner.north <= limit
  }

  require east * triangle.a.east + north * triangle.a.north > limit
  require east * triangle.b.east + north * triangle.b.north > limit
  require east * triangle.c.east + north * triangle.c.north > limit

  claim if is_behind { triangle.has_no_point_in(zone) }

  prove every weights: Weights {
    if is_behind and weights.are_valid() { not zone.holds(triangle.point(weights)) }
  } by {
    point = triangle.point(weights)

    // Every point of the triangle is beyond the line, like its corners.
    prove east * point.east + north * point.north > point.scale * limit
    if zone.holds(point) { furthest_is_a_corner(zone, point, east, north, limit) }
  }
}

// Take the part of the triangle that's at the zone's heights, and look at it from above. It's
// convex, like the outline, so if the two don't touch, one of them has a side with the other beyond
// it.
fn Triangle.misses_outline(self, zone: Zone) -> Bool {
  claim if result { @has_no_point_in(zone) }

  // The triangle's own sides come first, since they settle most zones that aren't aside from it.
  if @is_apart(zone, across(@a, @b))
      or @is_apart(zone, across(@b, @c))
      or @is_apart(zone, across(@c, @a)) {
    return true
  }

  for at, from in zone.corners {
    to = after(zone.corners, at)
    outward = Direction { east: to.north - from.north, north: from.east - to.east }
    if @is_beyond(outward, outward.reach(from.east, from.north), zone.heights) { return true }
  }

  // That part has one more side, the level line where it leaves those heights.
  @is_apart(zone, @slope())
}

type Depth = Int where -2 * max_altitude <= it <= 2 * max_altitude

// How far an altitude is into the closed heights. It's negative outside them.
fn depth(heights: Heights, altitude: Altitude) -> Depth {
  match heights {
    :all => 0
    :below(top) => top - altitude
    :above(bottom) => altitude - bottom
  }
}

fn Triangle.depths(self, heights: Heights) -> (Depth, Depth, Depth) {
  (depth(heights, @a.altitude), depth(heights, @b.altitude), depth(heights, @c.altitude))
}

// A direction on the map. Its length doesn't matter.
data Direction { east: Component, north: Component }
const max_component = 8 * max_coordinate * max_altitude
type Component = Int where -max_component <= it <= max_component

const max_reach: i128 = 2 * i128(max_component) * max_coordinate
type Reach = i128 where -max_reach <= it <= max_reach

// How far a place is in this direction.
fn Direction.reach(self, east: Coordinate, north: Coordinate) -> Reach {
  i128(@east) * east + i128(@north) * north
}

fn across(from: Position, to: Position) -> Direction {
  Direction { east: to.north - from.north, north: from.east - to.east }
}

// The direction that crosses the triangle's level lines at right angles.
fn Triangle.slope(self) -> Direction {
  (b_up, c_up) = (@b.altitude - @a.altitude, @c.altitude - @a.altitude)
  Direction {
    east: (@b.north - @a.north) * c_up - (@c.north - @a.north) * b_up,
    north: (@c.east - @a.east) * b_up - (@b.east - @a.east) * c_up,
  }
}

// Whether the part that's at the zone's heights is beyond the whole outline, in this direction or
// the opposite one.
fn Triangle.is_apart(self, zone: Zone, direction: Direction) -> Bool {
  claim if result { @has_no_point_in(zone) }

  var least = direction.reach(zone.corners[0].east, zone.corners[0].north), most = least
  for corner in zone.corners {
    reach = direction.reach(corner.east, corner.north)
    (least, most) = (min(least, reach), max(most, reach))
  }

  opposite = Direction { east: -direction.east, north: -direction.north }
  prove every point: ExactPoint {
    if point.scale > 0 and zone.holds(point) {
      not is_past(point, direction, most) and not is_past(point, opposite, -least)
    }
  } by {
    furthest_is_a_corner(zone, point, direction.east, direction.north, most)
    furthest_is_a_corner(zone, point, opposite.east, opposite.north, -least)
  }

  @is_beyond(direction, most, zone.heights) or @is_beyond(opposite, -least, zone.heights)
}

spec fn is_past(point: ExactPoint, direction: Direction, limit: Int) -> Bool {
  direction.east * point.east + direction.north * point.north > point.scale * limit
}

// Whether all of the part that's at these heights reaches further than the limit.
fn Triangle.is_beyond(self, direction: Direction, limit: Reach, heights: Heights) -> Bool {
  claim if result {
    every weights: Weights {
      if weights.are_valid() and @point(weights).is_within(heights) {
        is_past(@point(weights), direction, limit)
      }
    }
  }

  (a_depth, b_depth, c_depth) = @depths(heights)
  a = Clearance { gap: direction.reach(@a.east, @a.north) - limit, depth: a_depth }
  b = Clearance { gap: direction.reach(@b.east, @b.north) - limit, depth: b_depth }
  c = Clearance { gap: direction.reach(@c.east, @c.north) - limit, depth: c_depth }
  holds = a.holds_towards(b, c) and b.holds_towards(c, a) and c.holds_towards(a, b)
  prove every weights: Weights {
    if holds and weights.are_valid() and @point(weights).is_within(heights) {
      is_past(@point(weights), direction, limit)
    }
  } by {
    sides_settle_the_inside(a, b, c, weights)
  }

  holds
}

// How far a triangle's corner is beyond a line on the map, and how far into a zone's heights.
data Clearance { gap: Gap, depth: Depth }
type Gap = i128 where -2 * max_reach <= it <= 2 * max_reach

// Whether the two sides from this corner stay beyond the line until they leave the zone's heights.
// A side that never leaves them is settled by its two ends.
fn Clearance.holds_towards(self, one: Clearance, other: Clearance) -> Bool {
  @depth < 0
    or @gap > 0
      and (one.depth >= 0 or one.gap * @depth > @gap * one.depth)
      and (other.depth >= 0 or other.gap * @depth > @gap * other.depth)
}

// If the triangle's sides are beyond the line wherever they're at the zone's heights, so is the
// rest.
proof fn sides_settle_the_inside(a: Clearance, b: Clearance, c: Clearance, weights: Weights) {
  require a.holds_towards(b, c), b.holds_towards(c, a), c.holds_towards(a, b)
  require weights.are_valid(), weights.a * a.depth + weights.b * b.depth + weights.c * c.depth >= 0
  claim weights.a * a.gap + weights.b * b.gap + weights.c * c.gap > 0

  // Split the point into the share of the corners that are at the zone's heights, and the rest.
  (a_in, b_in, c_in) = (share(a, weights.a), share(b, weights.b), share(c, weights.c))
  (a_out, b_out, c_out) = (weights.a - a_in, weights.b - b_in, weights.c - c_in)
  (gap, depth_in) =
    (a_in * a.gap + b_in * b.gap + c_in * c.gap, a_in * a.depth + b_in * b.depth + c_in * c.depth)
  (gap_out, depth_out) = (
    a_out * a.gap + b_out * b.gap + c_out * c.gap,
    a_out * a.depth + b_out * b.depth + c_out * c.depth,
  )
  prove a_in + b_in + c_in > 0
  prove gap > 0
  if a_out + b_out + c_out > 0 {
    prove if a.depth < 0 { a.gap * depth_in > gap * a.depth }
    prove if b.depth < 0 { b.gap * depth_in > gap * b.depth }
    prove if c.depth < 0 { c.gap * depth_in > gap * c.depth }
    weighed(a_out, a.gap * depth_in - gap * a.depth)
    weighed(b_out, b.gap * depth_in - gap * b.depth)
    weighed(c_out, c.gap * depth_in - gap * c.depth)
    side_stays_beyond(gap, depth_in, gap_out, depth_out)
  }
}

proof fn weighed(weight: Int, value: Int) {
  claim if weight > 0 and value > 0 { weight * value > 0 }
}

proof fn side_stays_beyond(gap: Int, depth: Int, other_gap: Int, other_depth: Int) {
  require gap > 0, other_depth < 0, depth + other_depth >= 0, other_gap * depth > gap * other_depth
  claim gap + other_gap > 0
}

spec fn share(corner: Clearance, weight: Int) -> Int {
  if corner.depth >= 0 { weight } else { 0 }
}
