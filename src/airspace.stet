// Whether a leg or a diversion enters a zone. It's all in whole numbers, with no rounding.
import ./route { Altitude, Coordinate, Position, max_altitude, max_coordinate }
import ./zone { Corner, ExactPoint, Heights, Zone, furthest_is_a_corner, next_corner }

part airspace/proofs

// The straight ways to a site from every point of a leg fill a triangle. Its corners are the
// leg's start, its end and the site. They may be the same, so a leg or a single point is one too.
pub data Triangle { start: Position, end: Position, site: Position }

// The first two tests settle most zones of a large map, so they're inline in each search.
pub inline fn Triangle.is_clear_of(self, zone: Zone) -> Bool {
  claim if result { @has_no_point_in(zone) }

  @is_over_or_under(zone) or @is_aside_from(zone) or @misses_outline(zone)
}

// Whether the whole triangle is outside the heights that the zone closes.
inline fn Triangle.is_over_or_under(self, zone: Zone) -> Bool {
  (start_depth, end_depth, site_depth) = @depths(zone.heights)
  start_depth < 0 and end_depth < 0 and site_depth < 0
}

// Whether the whole zone is west, east, south or north of the whole triangle.
inline fn Triangle.is_aside_from(self, zone: Zone) -> Bool {
  claim if result { @has_no_point_in(zone) }

  west = min(@start.east, min(@end.east, @site.east))
  east = max(@start.east, max(@end.east, @site.east))
  south = min(@start.north, min(@end.north, @site.north))
  north = max(@start.north, max(@end.north, @site.north))
  proof a_line_keeps_them_apart(self, zone, 1, 0, west - 1)
  proof a_line_keeps_them_apart(self, zone, -1, 0, -east - 1)
  proof a_line_keeps_them_apart(self, zone, 0, 1, south - 1)
  proof a_line_keeps_them_apart(self, zone, 0, -1, -north - 1)
  zone.corners.all(corner => corner.east < west)
    or zone.corners.all(corner => corner.east > east)
    or zone.corners.all(corner => corner.north < south)
    or zone.corners.all(corner => corner.north > north)
}

// Take the part of the triangle that's at the zone's heights, and look at it from above. It's
// convex, like the outline, so if the two don't touch, one of them has a side with the other beyond
// it.
fn Triangle.misses_outline(self, zone: Zone) -> Bool {
  claim if result { @has_no_point_in(zone) }

  // The triangle's own sides come first, since they settle most zones that aren't aside from it.
  (start, end, site) = (on_map(@start), on_map(@end), on_map(@site))
  if @is_apart(zone, across(start, end))
      or @is_apart(zone, across(end, site))
      or @is_apart(zone, across(site, start)) {
    return true
  }

  for at, from in zone.corners {
    outward = across(from, next_corner(zone.corners, at))
    if @is_beyond(outward, outward.reach(from.east, from.north), zone.heights) { return true }
  }

  // That part has one more side, the level line where it leaves those heights.
  @is_apart(zone, @slope())
}

type Depth = Int where -2 * max_altitude <= it <= 2 * max_altitude

// How far an altitude is into the closed heights. It's negative outside them.
fn depth(heights: Heights, altitude: Altitude) -> Depth {
  match heights {
    :all => 0
    :below(top) => top - altitude
    :above(bottom) => altitude - bottom
  }
}

fn Triangle.depths(self, heights: Heights) -> (Depth, Depth, Depth) {
  (depth(heights, @start.altitude), depth(heights, @end.altitude), depth(heights, @site.altitude))
}

// A direction on the map. Its length doesn't matter.
data Direction { east: Component, north: Component }
const max_component = 8 * max_coordinate * max_altitude
type Component = Int where -max_component <= it <= max_component

const max_reach: i128 = 2 * i128(max_component) * max_coordinate
type Reach = i128 where -max_reach <= it <= max_reach

// How far a place is in this direction.
fn Direction.reach(self, east: Coordinate, north: Coordinate) -> Reach {
  i128(@east) * east + i128(@north) * north
}

fn on_map(position: Position) -> Corner { Corner { east: position.east, north: position.north } }

// The direction that's at right angles to a side, and on its right.
fn across(from: Corner, to: Corner) -> Direction {
  Direction { east: to.north - from.north, north: from.east - to.east }
}

// The direction that crosses the triangle's level lines at right angles.
fn Triangle.slope(self) -> Direction {
  (end_up, site_up) = (@end.altitude - @start.altitude, @site.altitude - @start.altitude)
  Direction {
    east: (@end.north - @start.north) * site_up - (@site.north - @start.north) * end_up,
    north: (@site.east - @start.east) * end_up - (@end.east - @start.east) * site_up,
  }
}

// Whether the part that's at the zone's heights is beyond the whole outline, in this direction or
// the opposite one.
fn Triangle.is_apart(self, zone: Zone, direction: Direction) -> Bool {
  claim if result { @has_no_point_in(zone) }

  var least = direction.reach(zone.corners[0].east, zone.corners[0].north), most = least
  for corner in zone.corners {
    reach = direction.reach(corner.east, corner.north)
    (least, most) = (min(least, reach), max(most, reach))
  }

  opposite = Direction { east: -direction.east, north: -direction.north }
  prove every point: ExactPoint {
    if point.scale > 0 and zone.holds(point) {
      not is_past(point, direction, most) and not is_past(point, opposite, -least)
    }
  } by {
    furthest_is_a_corner(zone, point, direction.east, direction.north, most)
    furthest_is_a_corner(zone, point, opposite.east, opposite.north, -least)
  }

  @is_beyond(direction, most, zone.heights) or @is_beyond(opposite, -least, zone.heights)
}

// Whether all of the part that's at these heights reaches further than the limit.
fn Triangle.is_beyond(self, direction: Direction, limit: Reach, heights: Heights) -> Bool {
  claim if result {
    every weights: Weights {
      if weights.are_valid() and @point(weights).is_within(heights) {
        is_past(@point(weights), direction, limit)
      }
    }
  }

  (start_depth, end_depth, site_depth) = @depths(heights)
  start = Clearance { gap: direction.reach(@start.east, @start.north) - limit, depth: start_depth }
  end = Clearance { gap: direction.reach(@end.east, @end.north) - limit, depth: end_depth }
  site = Clearance { gap: direction.reach(@site.east, @site.north) - limit, depth: site_depth }
  holds = start.holds_towards(end, site)
    and end.holds_towards(site, start)
    and site.holds_towards(start, end)
  prove every weights: Weights {
    if holds and weights.are_valid() and @point(weights).is_within(heights) {
      is_past(@point(weights), direction, limit)
    }
  } by {
    sides_settle_the_inside(start, end, site, weights)
  }

  holds
}

// How far a triangle's corner is beyond a line on the map, and how far into a zone's heights.
data Clearance { gap: Gap, depth: Depth }
type Gap = i128 where -2 * max_reach <= it <= 2 * max_reach

// Whether the two sides from this corner stay beyond the line until they leave the zone's heights.
// A side that never leaves them is settled by its two ends.
fn Clearance.holds_towards(self, one: Clearance, other: Clearance) -> Bool {
  if @depth < 0 { return true }
  @gap > 0
    and (one.depth >= 0 or one.gap * @depth > @gap * one.depth)
    and (other.depth >= 0 or other.gap * @depth > @gap * other.depth)
}
