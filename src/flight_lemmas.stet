// Facts about straight flights in a steady wind, which other modules' proofs use.
import ./wind { Drift, is_enough_time, metre, outruns, usable_speed }

pub proof fn flights_scale(
  factor: Int,
  time: Int,
  east: Int,
  north: Int,
  speed: Int,
  drift: Drift,
) {
  require factor >= 0, is_enough_time(time, east, north, speed, drift)
  claim is_enough_time(factor * time, factor * east, factor * north, speed, drift)
}

// A straight flight takes no longer than two flights with a turn between them.
pub proof fn flights_add(
  time: Int,
  east: Int,
  north: Int,
  next_time: Int,
  next_east: Int,
  next_north: Int,
  speed: Int,
  drift: Drift,
) {
  require speed > 0
  require is_enough_time(time, east, north, speed, drift)
  require is_enough_time(next_time, next_east, next_north, speed, drift)
  claim is_enough_time(time + next_time, east + next_east, north + next_north, speed, drift)

  triangle_inequality(
    east * metre - drift.east * time,
    north * metre - drift.north * time,
    usable_speed(speed, drift) * time,
    next_east * metre - drift.east * next_time,
    next_north * metre - drift.north * next_time,
    usable_speed(speed, drift) * next_time,
  )
}

// An aircraft that's faster than the wind can hold its place, so spare time never hurts.
pub proof fn more_time_is_enough(
  time: Int,
  longer: Int,
  east: Int,
  north: Int,
  speed: Int,
  drift: Drift,
) {
  require speed > 0, outruns(speed, drift)
  claim if time <= longer and is_enough_time(time, east, north, speed, drift) {
    is_enough_time(longer, east, north, speed, drift)
  }

  if time <= longer and is_enough_time(time, east, north, speed, drift) {
    flights_add(time, east, north, longer - time, 0, 0, speed, drift)
  }
}

// The other claims speak of the rounded drift. This carries them over to the wind as it was given:
// a time that's enough by their rule is enough, at full airspeed, in any wind within the margin.
// That wind blows `wind_east / scale` and `wind_north / scale` m/s. The units are written out, so
// that a slip in the code's constants can't change what this means.
pub proof fn margin_covers_rounding(
  time: Int,
  east: Int,
  north: Int,
  speed: Int,
  drift: Drift,
  wind_east: Int,
  wind_north: Int,
  scale: Int,
) {
  spec error_east = scale * drift.east - 100_000 * wind_east
  spec error_north = scale * drift.north - 100_000 * wind_north

  require speed > 0, scale > 0, is_enough_time(time, east, north, speed, drift)
  require is_within(error_east, error_north, scale * drift.margin)

  claim is_within(
    scale * east * 1000 - wind_east * time,
    scale * north * 1000 - wind_north * time,
    scale * speed * time,
  )

  triangle_inequality(
    scale * (east * metre - drift.east * time),
    scale * (north * metre - drift.north * time),
    scale * usable_speed(speed, drift) * time,
    error_east * time,
    error_north * time,
    scale * drift.margin * time,
  )
}

spec fn is_within(east: Int, north: Int, length: Int) -> Bool {
  east * east + north * north <= length * length
}

// If (a, b) is no longer than r, and (c, d) no longer than s, their sum is no longer than r + s.
proof fn triangle_inequality(a: Int, b: Int, r: Int, c: Int, d: Int, s: Int) {
  require r >= 0, s >= 0, a * a + b * b <= r * r, c * c + d * d <= s * s
  claim (a + c) * (a + c) + (b + d) * (b + d) <= (r + s) * (r + s)

  dot = a * c + b * d
  cross = a * d - b * c

  // This is Lagrange's identity, which bounds the dot product by the two lengths.
  prove dot * dot + cross * cross == (a * a + b * b) * (c * c + d * d)
  products_keep_order(a * a + b * b, r * r, c * c + d * d, s * s)
  roots_keep_order(dot, cross, r * s)
}

proof fn products_keep_order(a: Int, b: Int, c: Int, d: Int) {
  require 0 <= a <= b, 0 <= c <= d
  claim a * c <= b * d
}

proof fn roots_keep_order(side: Int, other_side: Int, limit: Int) {
  require limit >= 0, side * side + other_side * other_side <= limit * limit
  claim side <= limit
}
