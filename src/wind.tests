const origin = Position { east: 0, north: 0, altitude: 0 }

fn time_to(east: Int, north: Int, wind: Str) -> Milliseconds? {
  drift = (Wind.read(wind) else panic("that's a wind")).drift
  flight_time(origin, Position { east, north, altitude: 0 }, 25, drift)
}

test "a wind is a bearing and a speed" {
  expect Wind.read("270/6.5") == Wind(270, 6.5)
  expect Wind.read("090/0") == Wind(90, 0)
  expect Wind.read(each("", "270", "270/", "/6", "361/6", "-1/6", "90/-1", "90/6.55", "90/201"))
    is none
}

test "a wind is named for where it comes from" {
  expect time_to(0, 6000, "0/0") == 240_000
  expect time_to(0, 6000, each("0/5", "360/5")) == 300_000
  expect time_to(0, 6000, "180/5") == 200_000
  expect time_to(6000, 0, "90/5") == 300_000
  expect time_to(6000, 0, "270/5") == 200_000
}

test "every wind's parts are the nearest hundredth of a mm/s, and its margin covers the rest" {
  for from in 0..=360 {
    towards = F64(from + 180).to_radians()
    for tenths in 0..=2000 {
      drift = Wind(from, Tenths.units(tenths)).drift
      east_error = F64(drift.east) - F64(tenths * 10_000) * towards.sin()
      north_error = F64(drift.north) - F64(tenths * 10_000) * towards.cos()
      expect east_error.abs() <= 0.5 and north_error.abs() <= 0.5

      // The addition only allows for this test's own floats.
      expect east_error.hypot(north_error) <= F64(drift.margin) + 1e-7
    }
  }
}

test "a crosswind slows the aircraft too" {
  expect time_to(0, 6000, each("90/15", "270/15")) == 300_000
}

test "the shortest and the longest flights" {
  expect time_to(0, 0, "45/10") == 0
  expect time_to(0, 1, "180/5") == 34
  expect time_to(0, 1, "0/25") is none

  far = Position { east: 10_000_000, north: 10_000_000, altitude: 0 }
  other = Position { east: -10_000_000, north: -10_000_000, altitude: 0 }
  expect flight_time(far, other, 200, Wind(225, 200).drift) is none
  expect flight_time(far, other, 1, Wind(0, 0).drift) == 28_284_271_248
}

type Metres = Int where -100_000 <= it <= 100_000
type Breeze = Int where 0 <= it <= 200  // Tenths of a m/s.

// The milliseconds that a flight takes in the unrounded wind.
fn triangle_time(east: Int, north: Int, airspeed: Int, from: Int, tenths: Int) -> F64 {
  wind = F64(tenths) / 10.0
  off_the_nose = F64(from).to_radians() - F64(east).atan2(F64(north))
  crosswind = wind * off_the_nose.sin()
  ground_speed = (F64(airspeed).powi(2) - crosswind.powi(2)).sqrt() - wind * off_the_nose.cos()
  F64(east * east + north * north).sqrt() / ground_speed * 1000.0
}

test "agrees with the navigator's wind triangle" (
  east: Metres,
  north: Metres,
  from: Bearing,
  breeze: Breeze,
) {
  expected = triangle_time(east, north, 25, from, breeze)
  time = time_to(east, north, "{from}/{Tenths.units(breeze)}") else panic("the wind is slow enough")

  // The rounding and its margin cost under 0.03 mm/s, and the ground speed is at least 5 m/s.
  expect (F64(time) - expected).abs() <= 1.0 + expected / 150_000.0
}

test "no flight is timed as shorter than it is in the wind as given" (
  to: Position,
  airspeed: Airspeed,
  from: Bearing,
  lead: u16,
) {
  tenths = 10 * airspeed - 1 - Int(lead) % (10 * airspeed)
  drift = Wind(from, Tenths.units(tenths)).drift
  time = flight_time(origin, to, airspeed, drift) else panic("the wind is slow enough")

  // The factor only allows for the triangle's own floats.
  expect F64(time) >= triangle_time(to.east, to.north, airspeed, from, tenths) * (1.0 - 1e-11)
}

test "a sector holds the bearings that a clockwise walk passes" (first: Bearing, last: Bearing) {
  var passed = Set.of([first % 360]), at = Int(first)
  while at != last {
    at = if at == 360 { 0 } else { at + 1 }
    passed.add(at % 360)
  }

  for from in 0..=360 {
    expect WindRange { first, last }.has(Wind(from, 5)) == passed.has(from % 360)
  }
}
