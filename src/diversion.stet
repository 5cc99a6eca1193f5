// The planner checks each leg's fallback from the leg's end alone. This proves that that's enough:
// the aircraft can also turn straight for the fallback from anywhere earlier on the leg.
import ./aircraft { Load, table_energy }
import ./flight_lemmas { flights_add, flights_scale }
import ./plan { Conditions, Leg }
import ./route { Place, State }
import ./wind { is_enough_time }

// Whether the aircraft can leave the leg `part / whole` of the way along, fly straight to the
// fallback in `time`, and land with at least the reserve that the list shows. Every distance, time
// and energy is multiplied by `whole`, so that nothing is rounded.
pub spec fn can_divert(
  day: Conditions,
  leg: Leg,
  state: State,
  load: Load,
  to: Place,
  before: Int,
  part: Int,
  whole: Int,
  time: Int,
) -> Bool {
  power = day.aircraft.power.get(state.settings.speed) else return false
  (from, end, site) = (state.position, to.position, leg.fallback.site.position)
  east = whole * (site.east - from.east) - part * (end.east - from.east)
  north = whole * (site.north - from.north) - part * (end.north - from.north)
  rise = whole * (site.altitude - from.altitude) - part * (end.altitude - from.altitude)
  left = whole * before
    - part * leg.trip.energy
    - table_energy(power, day.aircraft.climb, load, time, rise)
    - whole * day.aircraft.landing
  is_enough_time(time, east, north, state.settings.speed, day.wind.drift)
    and left >= whole * leg.fallback.reserve
}

pub proof fn fallback_is_reachable_from_anywhere(
  day: Conditions,
  leg: Leg,
  state: State,
  load: Load,
  to: Place,
  before: Int,
  part: Int,
  whole: Int,
) {
  require day.is_safe_leg(leg, state, load, to, before), 0 <= part <= whole, whole > 0

  // It takes no longer than finishing the leg and diverting from there.
  claim can_divert(
    day,
    leg,
    state,
    load,
    to,
    before,
    part,
    whole,
    (whole - part) * leg.trip.time + whole * leg.fallback.trip.time,
  )

  (from, end, site) = (state.position, to.position, leg.fallback.site.position)
  (speed, drift, rest) = (state.settings.speed, day.wind.drift, whole - part)
  (leg_east, leg_north) = (end.east - from.east, end.north - from.north)
  (site_east, site_north) = (site.east - end.east, site.north - end.north)
  flights_scale(rest, leg.trip.time, leg_east, leg_north, speed, drift)
  flights_scale(whole, leg.fallback.trip.time, site_east, site_north, speed, drift)
  flights_add(
    rest * leg.trip.time,
    rest * leg_east,
    rest * leg_north,
    whole * leg.fallback.trip.time,
    whole * site_east,
    whole * site_north,
    speed,
    drift,
  )

  power = day.aircraft.power[speed]
  (watts, climb) = match load {
    :loaded => (power.loaded, day.aircraft.climb.loaded)
    :empty => (power.empty, day.aircraft.climb.empty)
  }

  (leg_rise, site_rise) = (end.altitude - from.altitude, site.altitude - end.altitude)
  climbs_add(climb, rest, leg_rise, whole, site_rise)
  time = rest * leg.trip.time + whole * leg.fallback.trip.time
  rise = rest * leg_rise + whole * site_rise
  prove leg.trip.energy == watts * leg.trip.time + climb * max(leg_rise, 0)
  prove leg.fallback.trip.energy == watts * leg.fallback.trip.time + climb * max(site_rise, 0)
  prove table_energy(power, day.aircraft.climb, load, time, rise)
    == watts * time + climb * max(rise, 0)
  prove table_energy(power, day.aircraft.climb, load, time, rise)
    <= rest * leg.trip.energy + whole * leg.fallback.trip.energy
}

// A straight flight climbs no more than two flights between the same places.
proof fn climbs_add(cost: Int, factor: Int, rise: Int, next_factor: Int, next_rise: Int) {
  require cost >= 0, factor >= 0, next_factor >= 0
  claim cost * max(factor * rise + next_factor * next_rise, 0)
    <= factor * (cost * max(rise, 0)) + next_factor * (cost * max(next_rise, 0))
}
