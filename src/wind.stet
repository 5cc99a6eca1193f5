// The day's wind, and how long a straight flight takes in it.
import ./flight_lemmas { more_time_is_enough }
import ./route { Airspeed, Position }

pub type Bearing = Int where 0 <= it <= 360  // Degrees clockwise from north.
pub type Tenths = Decimal(1)
pub type WindSpeed = Tenths where 0 <= it <= 200  // m/s

// A speed's unit is a hundredth of a mm/s. In a much finer one, `arrives` would overflow.
const metre_per_second = 100_000
const tenth_per_second = metre_per_second / 10

// A distance's unit is how far that speed goes in a millisecond.
pub const metre = metre_per_second * 1000

// The wind as a forecast gives it. `from` is where it comes from. Rounding adds less than a unit to
// the drift. Proofs can't follow the floats, so that's checked when a wind is made.
pub type Wind {
  pub readonly from: Bearing,
  pub readonly speed: WindSpeed,
  pub readonly drift: Drift,
}
  where drift.east * drift.east + drift.north * drift.north
    <= (speed.units * tenth_per_second + 1) * (speed.units * tenth_per_second + 1)

// This is the only use of floats. Each part of the drift is rounded to the nearest unit.
pub fn Wind.new(from: Bearing, speed: WindSpeed) -> Wind {
  angle = F64(from).to_radians()
  is_exact = speed == 0 or from % 90 == 0
  drift = Drift {
    east: component(speed, -angle.sin()),
    north: component(speed, -angle.cos()),
    margin: if is_exact { 0 } else { 1 },
  }

  Wind { from, speed, drift }
}

// Reads a wind such as 270/6.5.
pub fn Wind.read(text: Str) -> Wind? {
  (from, speed) = text.cut('/')
  bearing = try Bearing.of(try from.parse_digits(10))
  Wind(bearing, try WindSpeed.of(try Tenths.read(try speed)))
}

// The airspeed that a flight may count on. The rest is kept back to make up for the drift's
// rounding.
pub spec fn usable_speed(speed: Int, drift: Drift) -> Int {
  speed * metre_per_second - drift.margin
}

// Whether an aircraft can make headway in every direction.
pub spec fn outruns(speed: Int, drift: Drift) -> Bool {
  usable = usable_speed(speed, drift)
  drift.east * drift.east + drift.north * drift.north < usable * usable
}

pub fn Wind.is_slower_than(self, airspeed: Airspeed) -> Bool {
  claim if result { outruns(airspeed, @drift) }

  @speed.units < airspeed * 10
}

// The winds that come from `first` clockwise to `last`, at up to `max_speed`. Each limit is
// included.
pub data WindRange { first: Bearing = 0, last: Bearing = 360, max_speed: WindSpeed = 200 }

pub fn WindRange.has(self, wind: Wind) -> Bool {
  width = if @first <= @last { @last - @first } else { @last + 360 - @first }
  (wind.from - @first).floor_mod(360) <= width and wind.speed <= @max_speed
}

const max_component = 200 * metre_per_second
type Component = Int where -max_component <= it <= max_component
type Margin = Int where 0 <= it <= 1

// Which way the air moves. The wind as it was given is no further from this than `margin`.
pub data Drift { east: Component, north: Component, margin: Margin }

fn component(speed: WindSpeed, share: F64) -> Component {
  (F64(speed.units * tenth_per_second) * share).round().to_int(-max_component, max_component)
    else panic("a part of the wind is no faster than the whole")
}

// The largest battery lasts this many milliseconds at the lowest power.
pub const longest_flight = 360_000_000_000
pub type Milliseconds = Int where 0 <= it <= longest_flight

// Whether `time` is enough to get `east` and `north` metres over the ground. The air carries the
// aircraft some of the way, and it has to fly the rest through the air.
pub spec fn is_enough_time(time: Int, east: Int, north: Int, speed: Int, drift: Drift) -> Bool {
  air_east = east * metre - drift.east * time
  air_north = north * metre - drift.north * time
  range = usable_speed(speed, drift) * time
  time >= 0 and air_east * air_east + air_north * air_north <= range * range
}

pub spec fn arrives_within(
  time: Int,
  from: Position,
  to: Position,
  speed: Int,
  drift: Drift,
) -> Bool {
  is_enough_time(time, to.east - from.east, to.north - from.north, speed, drift)
}

fn arrives(
  time: Milliseconds,
  from: Position,
  to: Position,
  speed: Airspeed,
  drift: Drift,
) -> Bool {
  claim result == arrives_within(time, from, to, speed, drift)

  air_east = i128((to.east - from.east) * metre - drift.east * time)
  air_north = i128((to.north - from.north) * metre - drift.north * time)
  range = i128((speed * metre_per_second - drift.margin) * time)
  air_east * air_east + air_north * air_north <= range * range
}

// Returns the time of a straight flight, rounded up, or none if it would outlast any battery. The
// search is on whole numbers, so that no rounding can make a flight look shorter than it is.
pub fn flight_time(from: Position, to: Position, speed: Airspeed, drift: Drift) -> Milliseconds? {
  claim (result is none) == not arrives_within(longest_flight, from, to, speed, drift)
  claim if result is some(time) {
    arrives_within(time, from, to, speed, drift)
      and not arrives_within(time - 1, from, to, speed, drift)
  }

  // If the aircraft is faster than the wind, this is the first arrival.
  claim if outruns(speed, drift) {
    every time in -1..=longest_flight {
      arrives_within(time, from, to, speed, drift) == (result is some(first) and first <= time)
    }
  } by {
    prove every time: Int, longer: Int {
      if time <= longer and arrives_within(time, from, to, speed, drift) {
        arrives_within(longer, from, to, speed, drift)
      }
    } by {
      more_time_is_enough(time, longer, to.east - from.east, to.north - from.north, speed, drift)
    }
  }

  if not arrives(longest_flight, from, to, speed, drift) { return none }
  var too_short = -1, enough = longest_flight
  while enough - too_short > 1 {
    invariant -1 <= too_short < enough <= longest_flight
    invariant arrives_within(enough, from, to, speed, drift)
    invariant not arrives_within(too_short, from, to, speed, drift)

    middle = too_short + (enough - too_short) / 2
    if arrives(middle, from, to, speed, drift) { enough = middle } else { too_short = middle }
  }

  enough
}
