// Whether a list is safe, however long it is, and what it leaves in the battery. This lets a claim
// compare a mission as it's written with its shortened list.
import ./aircraft { Aircraft, Load, Trip }
import ./diversion { climbs_add }
import ./flight_lemmas { flights_add }
import ./plan { Conditions, load_after, start_of }
import ./route { Entry, FallbackChoice, Place, Position, Route, State, state_after }
import ./wind { Drift, arrives_within, outruns }

// Whether the leg has an allowed, clear site that can be reached by spending no more than `budget`.
pub spec fn has_fallback(
  day: Conditions,
  state: State,
  load: Load,
  to: Position,
  choice: FallbackChoice,
  budget: Int,
) -> Bool {
  any site: Place, trip: Trip {
    day.is_diversion(choice, site, trip, state.position, State { ..state, position: to }, load)
      and trip.energy <= budget
  }
}

// Returns none if the entry isn't safe.
pub spec fn charge_after_entry(
  day: Conditions,
  entry: Entry,
  state: State,
  load: Load,
  before: Int,
) -> Int? {
  opaque
  if entry is not :set(_) and not day.is_safe_speed(state.settings.speed) { return none }
  var left = before
  if entry is :act(:land) { left -= day.aircraft.landing }
  if entry is :fly(to, choice) {
    trip = try day.aircraft.trip(state, load, to.position, day.wind.drift)
    left -= trip.energy
    if not has_fallback(
      day,
      state,
      load,
      to.position,
      choice,
      left - day.aircraft.landing - day.aircraft.reserve,
    ) {
      return none
    }
  }

  if left >= day.aircraft.reserve { left } else { none }
}

// Flies `entries` from the route's launch. Returns none if the launch or any entry isn't safe.
pub spec fn charge_after(day: Conditions, route: Route, entries: [Entry]) -> Int? {
  claim if result is some(left) { day.aircraft.reserve <= left <= day.aircraft.battery }

  if entries.is_empty() {
    (pad, left) = (route.launch.position, day.aircraft.battery - day.aircraft.launch)
    return if day.is_clear(pad, pad, pad) and left >= day.aircraft.reserve { left } else { none }
  }

  earlier = entries[..entries.size - 1]
  charge_after_entry(
    day,
    entries[entries.size - 1],
    state_after(start_of(route, day.aircraft), earlier),
    load_after(route.parcels, earlier),
    try charge_after(day, route, earlier),
  )
}

pub spec fn is_safe_route(day: Conditions, route: Route) -> Bool {
  charge_after(day, route, route.entries) is not none
}

pub proof fn safe_lists_begin_safely(day: Conditions, route: Route, entries: [Entry]) {
  claim if charge_after(day, route, entries) is not none {
    every size in 0..=entries.size { charge_after(day, route, entries[..size]) is not none }
  }
}

// Whether `charge` is safe if `other` is, and no lower.
pub spec fn is_no_worse(charge: Int?, other: Int?) -> Bool {
  other is none or other is some(least) and charge is some(left) and left >= least
}

// Whether the leg from `from` has as cheap a fallback as its last stretch, which begins at `state`.
// A named site that isn't clear for the first stretch was lost already.
pub spec fn keeps_fallback(
  day: Conditions,
  from: Position,
  state: State,
  load: Load,
  to: Position,
  choice: FallbackChoice,
) -> Bool {
  every site: Place, trip: Trip {
    if day.is_diversion(choice, site, trip, state.position, State { ..state, position: to }, load)
        and (choice is :automatic or day.is_clear(from, state.position, site.position)) {
      has_fallback(day, State { ..state, position: from }, load, to, choice, trip.energy)
    }
  }
}

pub proof fn more_charge_never_hurts(
  day: Conditions,
  entry: Entry,
  state: State,
  load: Load,
  less: Int,
  more: Int,
) {
  claim if less <= more {
    is_no_worse(
      charge_after_entry(day, entry, state, load, more),
      charge_after_entry(day, entry, state, load, less),
    )
  }
}

// Leaving out `middle` does no harm, so long as the second leg's fallback is kept.
pub proof fn joined_leg_is_no_worse(
  day: Conditions,
  state: State,
  load: Load,
  middle: Place,
  to: Place,
  choice: FallbackChoice,
  before: Int,
) {
  spec midway = State { ..state, position: middle.position }

  require before <= day.aircraft.battery
  require if day.is_safe_speed(state.settings.speed) {
    keeps_fallback(day, state.position, midway, load, to.position, choice)
  }

  claim if charge_after_entry(day, :fly(middle, choice), state, load, before) is some(left) {
    is_no_worse(
      charge_after_entry(day, :fly(to, choice), state, load, before),
      charge_after_entry(day, :fly(to, choice), midway, load, left),
    )
  }

  left = charge_after_entry(day, :fly(middle, choice), state, load, before) else return
  if charge_after_entry(day, :fly(to, choice), midway, load, left) is none { return }
  first = day.aircraft.trip(state, load, middle.position, day.wind.drift) else return
  second = day.aircraft.trip(midway, load, to.position, day.wind.drift) else return
  prove day.wind.is_slower_than(state.settings.speed)
  trips_add(day.aircraft, day.wind.drift, state, load, middle.position, to.position, first, second)
}

// The straight way takes no longer and climbs no more, so it's within a battery's range too.
proof fn trips_add(
  aircraft: Aircraft,
  drift: Drift,
  state: State,
  load: Load,
  middle: Position,
  to: Position,
  first: Trip,
  second: Trip,
) {
  require aircraft.power.has(state.settings.speed), outruns(state.settings.speed, drift)
  require aircraft.is_true_trip(first, state, load, middle, drift)
  require aircraft.is_true_trip(second, State { ..state, position: middle }, load, to, drift)
  require first.energy + second.energy <= aircraft.battery
  claim aircraft.trip(state, load, to, drift) is some(trip)
    and trip.energy <= first.energy + second.energy

  (from, speed) = (state.position, state.settings.speed)
  flights_add(
    first.time,
    middle.east - from.east,
    middle.north - from.north,
    second.time,
    to.east - middle.east,
    to.north - middle.north,
    speed,
    drift,
  )
  prove arrives_within(first.time + second.time, from, to, speed, drift)
  trip = aircraft.trip(state, load, to, drift) else return
  (watts, climb) = match load {
    :loaded => (aircraft.power[speed].loaded, aircraft.climb.loaded)
    :empty => (aircraft.power[speed].empty, aircraft.climb.empty)
  }

  climbs_add(climb, 1, middle.altitude - from.altitude, 1, to.altitude - middle.altitude)
  prove watts * trip.time <= watts * first.time + watts * second.time
  prove first.energy == watts * first.time + climb * max(middle.altitude - from.altitude, 0)
}

// Both lists have brought the aircraft to the same state, and get the same entry next.
pub proof fn same_entry_is_no_worse(
  day: Conditions,
  route: Route,
  short: [Entry],
  long: [Entry],
  entry: Entry,
) {
  spec start = start_of(route, day.aircraft)

  require state_after(start, short) == state_after(start, long)
  require load_after(route.parcels, short) == load_after(route.parcels, long)
  require is_no_worse(charge_after(day, route, short), charge_after(day, route, long))

  claim is_no_worse(
    charge_after(day, route, short + [entry]),
    charge_after(day, route, long + [entry]),
  )

  less = charge_after(day, route, long) else return
  more = charge_after(day, route, short) else return
  more_charge_never_hurts(
    day,
    entry,
    state_after(start, long),
    load_after(route.parcels, long),
    less,
    more,
  )
}

// The same, but the short list's last leg is stretched to the next point.
pub proof fn stretched_leg_is_no_worse(
  day: Conditions,
  route: Route,
  short: [Entry],
  long: [Entry],
  to: Place,
  choice: FallbackChoice,
) {
  spec start = start_of(route, day.aircraft)
  spec earlier = short[..max(short.size - 1, 0)]
  spec state = state_after(start, long)
  spec load = load_after(route.parcels, long)

  require short.last() is some(:fly(_, last_choice)) and last_choice == choice
  require state_after(start, short) == state, load_after(route.parcels, short) == load
  require is_no_worse(charge_after(day, route, short), charge_after(day, route, long))
  require if day.is_safe_speed(state.settings.speed) {
    keeps_fallback(day, state_after(start, earlier).position, state, load, to.position, choice)
  }

  claim is_no_worse(
    charge_after(day, route, earlier + [Entry.fly(to, choice)]),
    charge_after(day, route, long + [Entry.fly(to, choice)]),
  )

  same_entry_is_no_worse(day, route, short, long, :fly(to, choice))
  :fly(middle, _) = short[short.size - 1] else return
  before = charge_after(day, route, earlier) else return
  joined_leg_is_no_worse(day, state_after(start, earlier), load, middle, to, choice, before)
}
