// Whether a leg or a diversion enters a zone. It's all in whole numbers, with no rounding.
import ./route { Altitude, Coordinate, Position, max_altitude, max_coordinate }
import ./zone { Corner, ExactPoint, Heights, Zone, furthest_is_a_corner, next_corner }

// The straight ways to a site from every point of a leg fill a triangle. Its corners are the
// leg's start, its end and the site. They may be the same, so a leg or a single point is one too.
pub data Triangle { start: Position, end: Position, site: Position }

// A point of a triangle is a weighted mean of its corners.
pub spec data Weights { start: Int, end: Int, site: Int }

pub spec fn Weights.are_valid(self) -> Bool {
  @start >= 0 and @end >= 0 and @site >= 0 and @start + @end + @site > 0
}

pub spec fn Triangle.point(self, weights: Weights) -> ExactPoint {
  ExactPoint {
    east: weights.start * @start.east + weights.end * @end.east + weights.site * @site.east,
    north: weights.start * @start.north + weights.end * @end.north + weights.site * @site.north,
    altitude: weights.start * @start.altitude
      + weights.end * @end.altitude
      + weights.site * @site.altitude,
    scale: weights.start + weights.end + weights.site,
  }
}

pub spec fn Triangle.has_no_point_in(self, zone: Zone) -> Bool {
  every weights: Weights {
    if weights.are_valid() { not zone.holds(@point(weights)) }
  }
}

// The first two tests settle most zones of a large map, so they're inline in each search.
pub inline fn Triangle.is_clear_of(self, zone: Zone) -> Bool {
  claim if result { @has_no_point_in(zone) }

  @is_over_or_under(zone) or @is_aside_from(zone) or @misses_outline(zone)
}

// Whether the whole triangle is outside the heights that the zone closes.
inline fn Triangle.is_over_or_under(self, zone: Zone) -> Bool {
  (start_depth, end_depth, site_depth) = @depths(zone.heights)
  start_depth < 0 and end_depth < 0 and site_depth < 0
}

// Whether the whole zone is west, east, south or north of the whole triangle.
inline fn Triangle.is_aside_from(self, zone: Zone) -> Bool {
  claim if result { @has_no_point_in(zone) }

  (west, east) =
    (min(@start.east, min(@end.east, @site.east)), max(@start.east, max(@end.east, @site.east)))
  (south, north) = (
    min(@start.north, min(@end.north, @site.north)),
    max(@start.north, max(@end.north, @site.north)),
  )
  proof a_line_keeps_them_apart(self, zone, 1, 0, west - 1)
  proof a_line_keeps_them_apart(self, zone, -1, 0, -east - 1)
  proof a_line_keeps_them_apart(self, zone, 0, 1, south - 1)
  proof a_line_keeps_them_apart(self, zone, 0, -1, -north - 1)
  zone.corners.all(corner => corner.east < west)
    or zone.corners.all(corner => corner.east > east)
    or zone.corners.all(corner => corner.north < south)
    or zone.corners.all(corner => corner.north > north)
}

// If the triangle's corners reach beyond a line, and the zone's don't, the two have no point in
// common.
proof fn a_line_keeps_them_apart(
  triangle: Triangle,
  zone: Zone,
  east: Int,
  north: Int,
  limit: Int,
) {
  spec is_behind = every corner in zone.corners {
    east * corner.east + north * corner.north <= limit
  }

  require east * triangle.start.east + north * triangle.start.north > limit
  require east * triangle.end.east + north * triangle.end.north > limit
  require east * triangle.site.east + north * triangle.site.north > limit

  claim if is_behind { triangle.has_no_point_in(zone) }

  prove every weights: Weights {
    if is_behind and weights.are_valid() { not zone.holds(triangle.point(weights)) }
  } by {
    point = triangle.point(weights)

    // Every point of the triangle is beyond the line, like its corners.
    prove east * point.east + north * point.north > point.scale * limit
    if zone.holds(point) { furthest_is_a_corner(zone, point, east, north, limit) }
  }
}

// Take the part of the triangle that's at the zone's heights, and look at it from above. It's
// convex, like the outline, so if the two don't touch, one of them has a side with the other beyond
// it.
fn Triangle.misses_outline(self, zone: Zone) -> Bool {
  claim if result { @has_no_point_in(zone) }

  // The triangle's own sides come first, since they settle most zones that aren't aside from it.
  (start, end, site) = (on_map(@start), on_map(@end), on_map(@site))
  if @is_apart(zone, across(start, end))
      or @is_apart(zone, across(end, site))
      or @is_apart(zone, across(site, start)) {
    return true
  }

  for at, from in zone.corners {
    outward = across(from, next_corner(zone.corners, at))
    if @is_beyond(outward, outward.reach(from.east, from.north), zone.heights) { return true }
  }

  // That part has one more side, the level line where it leaves those heights.
  @is_apart(zone, @slope())
}

type Depth = Int where -2 * max_altitude <= it <= 2 * max_altitude

// How far an altitude is into the closed heights. It's negative outside them.
fn depth(heights: Heights, altitude: Altitude) -> Depth {
  match heights {
    :all => 0
    :below(top) => top - altitude
    :above(bottom) => altitude - bottom
  }
}

fn Triangle.depths(self, heights: Heights) -> (Depth, Depth, Depth) {
  (depth(heights, @start.altitude), depth(heights, @end.altitude), depth(heights, @site.altitude))
}

// A direction on the map. Its length doesn't matter.
data Direction { east: Component, north: Component }
const max_component = 8 * max_coordinate * max_altitude
type Component = Int where -max_component <= it <= max_component

const max_reach: i128 = 2 * i128(max_component) * max_coordinate
type Reach = i128 where -max_reach <= it <= max_reach

// How far a place is in this direction.
fn Direction.reach(self, east: Coordinate, north: Coordinate) -> Reach {
  i128(@east) * east + i128(@north) * north
}

fn on_map(position: Position) -> Corner { Corner { east: position.east, north: position.north } }

// The direction that's at right angles to a side, and on its right.
fn across(from: Corner, to: Corner) -> Direction {
  Direction { east: to.north - from.north, north: from.east - to.east }
}

// The direction that crosses the triangle's level lines at right angles.
fn Triangle.slope(self) -> Direction {
  (end_up, site_up) = (@end.altitude - @start.altitude, @site.altitude - @start.altitude)
  Direction {
    east: (@end.north - @start.north) * site_up - (@site.north - @start.north) * end_up,
    north: (@site.east - @start.east) * end_up - (@end.east - @start.east) * site_up,
  }
}

// Whether the part that's at the zone's heights is beyond the whole outline, in this direction or
// the opposite one.
fn Triangle.is_apart(self, zone: Zone, direction: Direction) -> Bool {
  claim if result { @has_no_point_in(zone) }

  var least = direction.reach(zone.corners[0].east, zone.corners[0].north), most = least
  for corner in zone.corners {
    reach = direction.reach(corner.east, corner.north)
    (least, most) = (min(least, reach), max(most, reach))
  }

  opposite = Direction { east: -direction.east, north: -direction.north }
  prove every point: ExactPoint {
    if point.scale > 0 and zone.holds(point) {
      not is_past(point, direction, most) and not is_past(point, opposite, -least)
    }
  } by {
    furthest_is_a_corner(zone, point, direction.east, direction.north, most)
    furthest_is_a_corner(zone, point, opposite.east, opposite.north, -least)
  }

  @is_beyond(direction, most, zone.heights) or @is_beyond(opposite, -least, zone.heights)
}

spec fn is_past(point: ExactPoint, direction: Direction, limit: Int) -> Bool {
  direction.east * point.east + direction.north * point.north > point.scale * limit
}

// Whether all of the part that's at these heights reaches further than the limit.
fn Triangle.is_beyond(self, direction: Direction, limit: Reach, heights: Heights) -> Bool {
  claim if result {
    every weights: Weights {
      if weights.are_valid() and @point(weights).is_within(heights) {
        is_past(@point(weights), direction, limit)
      }
    }
  }

  (start_depth, end_depth, site_depth) = @depths(heights)
  start = Clearance { gap: direction.reach(@start.east, @start.north) - limit, depth: start_depth }
  end = Clearance { gap: direction.reach(@end.east, @end.north) - limit, depth: end_depth }
  site = Clearance { gap: direction.reach(@site.east, @site.north) - limit, depth: site_depth }
  holds = start.holds_towards(end, site)
    and end.holds_towards(site, start)
    and site.holds_towards(start, end)
  prove every weights: Weights {
    if holds and weights.are_valid() and @point(weights).is_within(heights) {
      is_past(@point(weights), direction, limit)
    }
  } by {
    sides_settle_the_inside(start, end, site, weights)
  }

  holds
}

// How far a triangle's corner is beyond a line on the map, and how far into a zone's heights.
data Clearance { gap: Gap, depth: Depth }
type Gap = i128 where -2 * max_reach <= it <= 2 * max_reach

// Whether the two sides from this corner stay beyond the line until they leave the zone's heights.
// A side that never leaves them is settled by its two ends.
fn Clearance.holds_towards(self, one: Clearance, other: Clearance) -> Bool {
  if @depth < 0 { return true }
  @gap > 0
    and (one.depth >= 0 or one.gap * @depth > @gap * one.depth)
    and (other.depth >= 0 or other.gap * @depth > @gap * other.depth)
}

// If the triangle's sides are beyond the line wherever they're at the zone's heights, so is the
// rest.
proof fn sides_settle_the_inside(
  start: Clearance,
  end: Clearance,
  site: Clearance,
  weights: Weights,
) {
  require start.holds_towards(end, site),
    end.holds_towards(site, start),
    site.holds_towards(start, end)
  require weights.are_valid(),
    weights.start * start.depth + weights.end * end.depth + weights.site * site.depth >= 0
  claim weights.start * start.gap + weights.end * end.gap + weights.site * site.gap > 0

  // Split the point into the share of the corners that are at the zone's heights, and the rest.
  (start_in, end_in, site_in) = (
    weight_if_closed(start, weights.start),
    weight_if_closed(end, weights.end),
    weight_if_closed(site, weights.site),
  )
  (start_out, end_out, site_out) =
    (weights.start - start_in, weights.end - end_in, weights.site - site_in)
  (gap, depth_in) = (
    start_in * start.gap + end_in * end.gap + site_in * site.gap,
    start_in * start.depth + end_in * end.depth + site_in * site.depth,
  )
  (gap_out, depth_out) = (
    start_out * start.gap + end_out * end.gap + site_out * site.gap,
    start_out * start.depth + end_out * end.depth + site_out * site.depth,
  )
  prove start_in + end_in + site_in > 0
  prove gap > 0
  if start_out + end_out + site_out > 0 {
    prove if start.depth < 0 { start.gap * depth_in > gap * start.depth }
    prove if end.depth < 0 { end.gap * depth_in > gap * end.depth }
    prove if site.depth < 0 { site.gap * depth_in > gap * site.depth }
    product_is_positive(start_out, start.gap * depth_in - gap * start.depth)
    product_is_positive(end_out, end.gap * depth_in - gap * end.depth)
    product_is_positive(site_out, site.gap * depth_in - gap * site.depth)
    side_stays_beyond(gap, depth_in, gap_out, depth_out)
  }
}

proof fn product_is_positive(weight: Int, value: Int) {
  claim if weight > 0 and value > 0 { weight * value > 0 }
}

proof fn side_stays_beyond(gap: Int, depth: Int, other_gap: Int, other_depth: Int) {
  require gap > 0, other_depth < 0, depth + other_depth >= 0, other_gap * depth > gap * other_depth
  claim gap + other_gap > 0
}

// A corner keeps its weight if it's at the heights that the zone closes.
spec fn weight_if_closed(corner: Clearance, weight: Int) -> Int {
  if corner.depth >= 0 { weight } else { 0 }
}
