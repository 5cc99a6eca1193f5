// What it means for a plan to be safe. The planner's claims are stated in these terms, and none of
// this runs.
part of plan

pub spec fn Conditions.is_safe_speed(self, speed: Airspeed) -> Bool {
  @aircraft.power.has(speed) and @wind.speed.units < 10 * speed
}

// Whether the leg, and the straight way to `site` from every point of it, keep out of every zone.
pub spec fn Conditions.is_clear(self, from: Position, to: Position, site: Position) -> Bool {
  every zone in @zones { Triangle { start: from, end: to, site }.is_clear_of(zone) }
}

// Whether this is one of the sites that the choice allows, is clear for the leg from `from`, and
// takes `trip` from its end.
pub spec fn Conditions.is_diversion(
  self,
  choice: FallbackChoice,
  site: Place,
  trip: Trip,
  from: Position,
  at_end: State,
  load: Load,
) -> Bool {
  @sites.has(site)
    and choice.allows(site)
    and @is_clear(from, at_end.position, site.position)
    and @aircraft.is_true_trip(trip, at_end, load, site.position, @wind.drift)
}

// The aircraft can fly at its speed, and the fallback is an allowed, clear site. After the whole
// leg, with the same speed and load, it can still fly there and land with the required reserve.
pub spec fn Conditions.is_safe_leg(
  self,
  leg: Leg,
  state: State,
  load: Load,
  to: Place,
  choice: FallbackChoice,
  before: Int,
) -> Bool {
  fallback = leg.fallback
  at_end = State { position: to.position, settings: state.settings }
  @is_safe_speed(state.settings.speed)
    and @aircraft.is_true_trip(leg.trip, state, load, to.position, @wind.drift)
    and @is_diversion(choice, fallback.site, fallback.trip, state.position, at_end, load)
    and fallback.reserve == before - leg.trip.energy - fallback.trip.energy - @aircraft.landing
    and fallback.reserve >= @aircraft.reserve
}

// `state`, `load` and `before` describe the aircraft as it begins the row's entry.
pub spec fn Conditions.is_safe_row(self, row: Row, state: State, load: Load, before: Int) -> Bool {
  opaque
  match row.entry {
    :fly(to, choice) => row.leg is some(leg)
      and @is_safe_leg(leg, state, load, to, choice, before)
      and row.reserve == before - leg.trip.energy
    :act(action) => row.leg is none
      and @is_safe_speed(state.settings.speed)
      and row.reserve == if action is :land { before - @aircraft.landing } else { before }
    :set(_) => row.leg is none and row.reserve == before
  }
}

pub spec fn load_after(parcels: Int, entries: [Entry]) -> Load {
  if entries.count(entry => entry is :act(:drop)) < parcels { :loaded } else { :empty }
}

// Whether the plan is the route's list, fits the aircraft, and is safe at every entry.
pub spec fn Conditions.is_safe_plan(self, plan: Plan, route: Route) -> Bool {
  plan.launch == route.launch
    and plan.rows.size == route.entries.size
    and 1 + plan.rows.size <= @aircraft.max_entries
    and @is_clear(plan.launch.position, plan.launch.position, plan.launch.position)
    and plan.launch_reserve == @aircraft.battery - @aircraft.launch
    and plan.launch_reserve >= @aircraft.reserve
    and every at, row in plan.rows {
      row.entry == route.entries[at]
        and row.reserve >= @aircraft.reserve
        and @is_safe_row(
          row,
          state_after(start_of(route, @aircraft), route.entries[..at]),
          load_after(route.parcels, route.entries[..at]),
          if at == 0 { plan.launch_reserve } else { plan.rows[at - 1].reserve },
        )
    }
}

// Whether `row` has the same reserve as `other`, and a fallback that leaves at least as much.
pub spec fn is_as_good(row: Row, other: Row) -> Bool {
  row.reserve == other.reserve
    and if other.leg is some(rival) {
      row.leg is some(leg) and leg.fallback.reserve >= rival.fallback.reserve
    } else {
      true
    }
}
