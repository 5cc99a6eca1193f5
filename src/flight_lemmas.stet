// Facts about straight flights in a steady wind, which other modules' proofs use.
import ./wind { Drift, is_enough_time, outruns }

pub proof fn flights_scale(
  factor: Int,
  time: Int,
  east: Int,
  north: Int,
  speed: Int,
  drift: Drift,
) {
  require factor >= 0, is_enough_time(time, east, north, speed, drift)
  claim is_enough_time(factor * time, factor * east, factor * north, speed, drift)
}

// A straight flight takes no longer than two flights with a turn between them.
pub proof fn flights_add(
  time: Int,
  east: Int,
  north: Int,
  next_time: Int,
  next_east: Int,
  next_north: Int,
  speed: Int,
  drift: Drift,
) {
  require speed >= 0
  require is_enough_time(time, east, north, speed, drift)
  require is_enough_time(next_time, next_east, next_north, speed, drift)
  claim is_enough_time(time + next_time, east + next_east, north + next_north, speed, drift)

  triangle_inequality(
    east * 1_000_000 - drift.east * time,
    north * 1_000_000 - drift.north * time,
    speed * 1000 * time,
    next_east * 1_000_000 - drift.east * next_time,
    next_north * 1_000_000 - drift.north * next_time,
    speed * 1000 * next_time,
  )
}

// An aircraft that's faster than the wind can hold its place, so spare time never hurts.
pub proof fn more_time_is_enough(
  time: Int,
  longer: Int,
  east: Int,
  north: Int,
  speed: Int,
  drift: Drift,
) {
  require speed >= 0, outruns(speed, drift)
  claim if time <= longer and is_enough_time(time, east, north, speed, drift) {
    is_enough_time(longer, east, north, speed, drift)
  }

  if time <= longer and is_enough_time(time, east, north, speed, drift) {
    flights_add(time, east, north, longer - time, 0, 0, speed, drift)
  }
}

// If (a, b) is no longer than r, and (c, d) no longer than s, their sum is no longer than r + s.
proof fn triangle_inequality(a: Int, b: Int, r: Int, c: Int, d: Int, s: Int) {
  require r >= 0, s >= 0, a * a + b * b <= r * r, c * c + d * d <= s * s
  claim (a + c) * (a + c) + (b + d) * (b + d) <= (r + s) * (r + s)

  dot = a * c + b * d
  cross = a * d - b * c

  // This is Lagrange's identity, which bounds the dot product by the two lengths.
  prove dot * dot + cross * cross == (a * a + b * b) * (c * c + d * d)
  products_keep_order(a * a + b * b, r * r, c * c + d * d, s * s)
  roots_keep_order(dot, cross, r * s)
}

proof fn products_keep_order(a: Int, b: Int, c: Int, d: Int) {
  require 0 <= a <= b, 0 <= c <= d
  claim a * c <= b * d
}

proof fn roots_keep_order(side: Int, other_side: Int, limit: Int) {
  require limit >= 0, side * side + other_side * other_side <= limit * limit
  claim side <= limit
}
