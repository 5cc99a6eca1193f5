// The aircraft's energy table, and what a straight flight costs under it.
import ./route { Airspeed, Position, Settings, State }
import ./wind { Drift, Milliseconds, arrives_within, flight_time, outruns }

// Energy is counted in millijoules, so that watts times milliseconds needs no rounding.
pub const watt_hour = 3_600_000
pub const max_watt_hours = 100_000
pub const max_watts = 1_000_000
pub type Energy = Int where 0 <= it <= max_watt_hours * watt_hour
pub type Watts = Int where 1 <= it <= max_watts

// A file gives an energy in Wh, to a thousandth.
type WattHours = Decimal(3)
const thousandth = watt_hour / 1000

// Returns none if the text isn't such a number, or is out of range.
pub fn read_watt_hours(text: Str) -> Energy? {
  thousandths = (try WattHours.read(text)).units
  if 0 <= thousandths <= max_watt_hours * 1000 { thousandths * thousandth } else { none }
}

// Writes an energy that was read by `read_watt_hours`, with no more decimals than it needs.
pub fn watt_hours_text(energy: Energy) -> Text {
  WattHours.units(energy / thousandth).text().without_trailing_zeros()
}

pub type Load = loaded | empty
pub data ByLoad<T: Ordered> { loaded: T, empty: T } where loaded >= empty
pub type Power = ByLoad<Watts>
pub type Climb = ByLoad<Energy>  // For each metre gained.

pub data Aircraft {
  max_entries: Int,
  battery: Energy,
  reserve: Energy,  // What has to be left after any landing.
  launch: Energy,
  landing: Energy,
  climb: Climb,
  power: Map<Airspeed, Power>,
  defaults: Settings,
}

// A straight flight. It may cost more than the battery holds.
pub data Trip { time: Milliseconds, energy: Cost }
pub type Cost = Int where 0 <= it <= 1 << 60

// What the table charges for `time` in the air and a gain of `rise` metres. Descending gives
// nothing back.
pub spec fn table_energy(power: Power, climb: Climb, load: Load, time: Int, rise: Int) -> Int {
  match load {
    :loaded => power.loaded * time + if rise > 0 { climb.loaded * rise } else { 0 }
    :empty => power.empty * time + if rise > 0 { climb.empty * rise } else { 0 }
  }
}

// Carrying a parcel never makes a flight cheaper.
claim every power: Power, climb: Climb, time: Milliseconds, rise: Int {
  table_energy(power, climb, :loaded, time, rise) >= table_energy(power, climb, :empty, time, rise)
}

// Whether the trip has the time that it takes to get there, and the energy for that time.
pub spec fn Aircraft.is_true_trip(
  self,
  trip: Trip,
  state: State,
  load: Load,
  to: Position,
  drift: Drift,
) -> Bool {
  power = @power.get(state.settings.speed) else return false
  arrives_within(trip.time, state.position, to, state.settings.speed, drift)
    and not arrives_within(trip.time - 1, state.position, to, state.settings.speed, drift)
    and trip.energy
      == table_energy(power, @climb, load, trip.time, to.altitude - state.position.altitude)
}

// Returns none if the flight would outlast any battery.
pub fn Aircraft.trip(self, state: State, load: Load, to: Position, drift: Drift) -> Trip? {
  require @power.has(state.settings.speed)
  claim never panics
  claim terminates
  claim if result is some(trip) { @is_true_trip(trip, state, load, to, drift) }
  claim if outruns(state.settings.speed, drift) {
    every trip: Trip {
      if @is_true_trip(trip, state, load, to, drift) { result == trip }
    }
  }

  time = try flight_time(state.position, to, state.settings.speed, drift)
  power = @power[state.settings.speed]
  (watts, climb) = match load {
    :loaded => (power.loaded, @climb.loaded)
    :empty => (power.empty, @climb.empty)
  }

  Trip { time, energy: watts * time + climb * max(to.altitude - state.position.altitude, 0) }
}
