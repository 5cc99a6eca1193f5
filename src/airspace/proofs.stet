// What the claims in airspace.stet mean, and the lemmas that prove them. None of this runs.
part of airspace

// A point of a triangle is a weighted mean of its corners.
pub spec data Weights { start: Int, end: Int, site: Int }

pub spec fn Weights.are_valid(self) -> Bool {
  @start >= 0 and @end >= 0 and @site >= 0 and @start + @end + @site > 0
}

pub spec fn Triangle.point(self, weights: Weights) -> ExactPoint {
  ExactPoint {
    east: weights.start * @start.east + weights.end * @end.east + weights.site * @site.east,
    north: weights.start * @start.north + weights.end * @end.north + weights.site * @site.north,
    altitude: weights.start * @start.altitude
      + weights.end * @end.altitude
      + weights.site * @site.altitude,
    scale: weights.start + weights.end + weights.site,
  }
}

pub spec fn Triangle.has_no_point_in(self, zone: Zone) -> Bool {
  every weights: Weights {
    if weights.are_valid() { not zone.holds(@point(weights)) }
  }
}

spec fn is_past(point: ExactPoint, direction: Direction, limit: Int) -> Bool {
  direction.east * point.east + direction.north * point.north > point.scale * limit
}

// If the triangle's corners reach beyond a line, and the zone's don't, the two have no point in
// common.
proof fn a_line_keeps_them_apart(
  triangle: Triangle,
  zone: Zone,
  east: Int,
  north: Int,
  limit: Int,
) {
  spec is_behind = every corner in zone.corners {
    east * corner.east + north * corner.north <= limit
  }

  require east * triangle.start.east + north * triangle.start.north > limit
  require east * triangle.end.east + north * triangle.end.north > limit
  require east * triangle.site.east + north * triangle.site.north > limit

  claim if is_behind { triangle.has_no_point_in(zone) }

  prove every weights: Weights {
    if is_behind and weights.are_valid() { not zone.holds(triangle.point(weights)) }
  } by {
    point = triangle.point(weights)

    // Every point of the triangle is beyond the line, like its corners.
    prove east * point.east + north * point.north > point.scale * limit
    if zone.holds(point) { furthest_is_a_corner(zone, point, east, north, limit) }
  }
}

// If the triangle's sides are beyond the line wherever they're at the zone's heights, so is the
// rest.
proof fn sides_settle_the_inside(
  start: Clearance,
  end: Clearance,
  site: Clearance,
  weights: Weights,
) {
  require start.holds_towards(end, site),
    end.holds_towards(site, start),
    site.holds_towards(start, end)
  require weights.are_valid(),
    weights.start * start.depth + weights.end * end.depth + weights.site * site.depth >= 0
  claim weights.start * start.gap + weights.end * end.gap + weights.site * site.gap > 0

  // Split the point into the share of the corners that are at the zone's heights, and the rest.
  (start_in, end_in, site_in) = (
    weight_if_closed(start, weights.start),
    weight_if_closed(end, weights.end),
    weight_if_closed(site, weights.site),
  )
  (start_out, end_out, site_out) =
    (weights.start - start_in, weights.end - end_in, weights.site - site_in)
  (gap, depth_in) = (
    start_in * start.gap + end_in * end.gap + site_in * site.gap,
    start_in * start.depth + end_in * end.depth + site_in * site.depth,
  )
  (gap_out, depth_out) = (
    start_out * start.gap + end_out * end.gap + site_out * site.gap,
    start_out * start.depth + end_out * end.depth + site_out * site.depth,
  )
  prove start_in + end_in + site_in > 0
  prove gap > 0
  if start_out + end_out + site_out > 0 {
    prove if start.depth < 0 { start.gap * depth_in > gap * start.depth }
    prove if end.depth < 0 { end.gap * depth_in > gap * end.depth }
    prove if site.depth < 0 { site.gap * depth_in > gap * site.depth }
    product_is_positive(start_out, start.gap * depth_in - gap * start.depth)
    product_is_positive(end_out, end.gap * depth_in - gap * end.depth)
    product_is_positive(site_out, site.gap * depth_in - gap * site.depth)
    side_stays_beyond(gap, depth_in, gap_out, depth_out)
  }
}

// A corner keeps its weight if it's at the heights that the zone closes.
spec fn weight_if_closed(corner: Clearance, weight: Int) -> Int {
  if corner.depth >= 0 { weight } else { 0 }
}

proof fn product_is_positive(weight: Int, value: Int) {
  claim if weight > 0 and value > 0 { weight * value > 0 }
}

proof fn side_stays_beyond(gap: Int, depth: Int, other_gap: Int, other_depth: Int) {
  require gap > 0, other_depth < 0, depth + other_depth >= 0, other_gap * depth > gap * other_depth
  claim gap + other_gap > 0
}
