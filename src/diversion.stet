// The planner checks each leg's fallback from the leg's end alone. This proves that that's enough:
// the aircraft can also turn straight for the fallback from anywhere earlier on the leg.
import ./aircraft { Load, table_energy }
import ./flight_lemmas { flights_add, flights_scale }
import ./plan { Conditions, Leg, Plan, load_after, start_of }
import ./route { FallbackChoice, Place, Route, State, state_after }
import ./wind { is_enough_time }

// Whether the aircraft can leave the leg `part / whole` of the way along, fly straight to the
// fallback in `time`, and land with at least the reserve that the list shows. Every distance, time
// and energy is multiplied by `whole`, so that nothing is rounded.
pub spec fn can_divert(
  day: Conditions,
  leg: Leg,
  state: State,
  load: Load,
  to: Place,
  before: Int,
  part: Int,
  whole: Int,
  time: Int,
) -> Bool {
  power = day.aircraft.power.get(state.settings.speed) else return false
  (from, end, site) = (state.position, to.position, leg.fallback.site.position)
  east = whole * (site.east - from.east) - part * (end.east - from.east)
  north = whole * (site.north - from.north) - part * (end.north - from.north)
  rise = whole * (site.altitude - from.altitude) - part * (end.altitude - from.altitude)
  left = whole * before
    - part * leg.trip.energy
    - table_energy(power, day.aircraft.climb, load, time, rise)
    - whole * day.aircraft.landing
  is_enough_time(time, east, north, state.settings.speed, day.wind.drift)
    and left >= whole * leg.fallback.reserve
}

// The time to finish the leg and divert from its end. The straight way takes no longer.
pub spec fn detour_time(leg: Leg, part: Int, whole: Int) -> Int {
  (whole - part) * leg.trip.time + whole * leg.fallback.trip.time
}

// Whether the leg's fallback is a site that can be reached from every point of the leg, with the
// required reserve. It names no part of the planner's own rule, `is_safe_leg`.
pub spec fn has_a_way_out(
  day: Conditions,
  leg: Leg,
  state: State,
  load: Load,
  to: Place,
  before: Int,
) -> Bool {
  opaque
  day.sites.has(leg.fallback.site)
    and leg.fallback.reserve >= day.aircraft.reserve
    and every part: Int, whole: Int {
      if 0 <= part <= whole and whole > 0 {
        can_divert(day, leg, state, load, to, before, part, whole, detour_time(leg, part, whole))
      }
    }
}

pub spec fn is_never_stranded(day: Conditions, plan: Plan, route: Route) -> Bool {
  plan.rows.size == route.entries.size and every at, entry in route.entries {
    if entry is :fly(to, _) {
      plan.rows[at].leg is some(leg)
        and has_a_way_out(
          day,
          leg,
          state_after(start_of(route, day.aircraft), route.entries[..at]),
          load_after(route.parcels, route.entries[..at]),
          to,
          if at == 0 { plan.launch_reserve } else { plan.rows[at - 1].reserve },
        )
    }
  }
}

pub proof fn safe_plans_never_strand(day: Conditions, plan: Plan, route: Route) {
  require day.is_safe_plan(plan, route)
  claim is_never_stranded(day, plan, route)

  prove every leg: Leg, state: State, load: Load, to: Place, choice: FallbackChoice, before: Int {
    if day.is_safe_leg(leg, state, load, to, choice, before) {
      has_a_way_out(day, leg, state, load, to, before)
    }
  } by {
    safe_legs_have_a_way_out(day, leg, state, load, to, choice, before)
  }
}

proof fn safe_legs_have_a_way_out(
  day: Conditions,
  leg: Leg,
  state: State,
  load: Load,
  to: Place,
  choice: FallbackChoice,
  before: Int,
) {
  require day.is_safe_leg(leg, state, load, to, choice, before)
  claim has_a_way_out(day, leg, state, load, to, before)

  prove every part: Int, whole: Int {
    if 0 <= part <= whole and whole > 0 {
      can_divert(day, leg, state, load, to, before, part, whole, detour_time(leg, part, whole))
    }
  } by {
    fallback_is_reachable_from_anywhere(day, leg, state, load, to, choice, before, part, whole)
  }
}

proof fn fallback_is_reachable_from_anywhere(
  day: Conditions,
  leg: Leg,
  state: State,
  load: Load,
  to: Place,
  choice: FallbackChoice,
  before: Int,
  part: Int,
  whole: Int,
) {
  require day.is_safe_leg(leg, state, load, to, choice, before), 0 <= part <= whole, whole > 0
  claim can_divert(day, leg, state, load, to, before, part, whole, detour_time(leg, part, whole))

  (from, end, site) = (state.position, to.position, leg.fallback.site.position)
  (speed, drift, rest) = (state.settings.speed, day.wind.drift, whole - part)
  (leg_east, leg_north) = (end.east - from.east, end.north - from.north)
  (site_east, site_north) = (site.east - end.east, site.north - end.north)
  flights_scale(rest, leg.trip.time, leg_east, leg_north, speed, drift)
  flights_scale(whole, leg.fallback.trip.time, site_east, site_north, speed, drift)
  flights_add(
    rest * leg.trip.time,
    rest * leg_east,
    rest * leg_north,
    whole * leg.fallback.trip.time,
    whole * site_east,
    whole * site_north,
    speed,
    drift,
  )

  power = day.aircraft.power[speed]
  (watts, climb) = match load {
    :loaded => (power.loaded, day.aircraft.climb.loaded)
    :empty => (power.empty, day.aircraft.climb.empty)
  }

  (leg_rise, site_rise) = (end.altitude - from.altitude, site.altitude - end.altitude)
  climbs_add(climb, rest, leg_rise, whole, site_rise)
  time = rest * leg.trip.time + whole * leg.fallback.trip.time
  rise = rest * leg_rise + whole * site_rise
  prove leg.trip.energy == watts * leg.trip.time + climb * max(leg_rise, 0)
  prove leg.fallback.trip.energy == watts * leg.fallback.trip.time + climb * max(site_rise, 0)
  prove table_energy(power, day.aircraft.climb, load, time, rise)
    == watts * time + climb * max(rise, 0)
  prove table_energy(power, day.aircraft.climb, load, time, rise)
    <= rest * leg.trip.energy + whole * leg.fallback.trip.energy
}

// A straight flight climbs no more than two flights between the same places.
pub proof fn climbs_add(cost: Int, factor: Int, rise: Int, next_factor: Int, next_rise: Int) {
  require cost >= 0, factor >= 0, next_factor >= 0
  claim cost * max(factor * rise + next_factor * next_rise, 0)
    <= factor * (cost * max(rise, 0)) + next_factor * (cost * max(next_rise, 0))
}
