// Predicts the reserve at each entry of a route, and gives each leg a fallback landing site.
import ./aircraft { Aircraft, Load, Trip }
import ./airspace { Triangle }
import ./charge { charge_after, charge_after_entry, is_safe_route, safe_lists_begin_safely }
import ./route {
  Airspeed, Entry, FallbackChoice, Place, Position, Route, State, entry_number, state_after,
}
import ./search { Search }
import ./wind { Wind, outruns }
import ./zone { Zone }

pub data Conditions { aircraft: Aircraft, wind: Wind, sites: List<Place>, zones: List<Zone> }

// `trip` starts at the end of the leg, which is the worst place to divert from. `reserve` is what's
// left after landing at the site.
pub data Fallback { site: Place, trip: Trip, reserve: Int }
pub data Leg { trip: Trip, fallback: Fallback }

// `reserve` is what's left in the battery once the entry is done.
pub data Row { entry: Entry, reserve: Int, leg: Leg? }
pub data Plan { launch: Place, launch_reserve: Int, rows: List<Row> }

pub type Reason =
  | unknown_speed(Airspeed)
  | wind_too_strong(Airspeed)
  | out_of_range  // The leg, or the way from it to every allowed site, would outlast any battery.
  | enters_zone(Text)
  | out_of_reach(FallbackChoice, best: Fallback)
  | cut_off(FallbackChoice, site: Text, zone: Text)
  | low_reserve(Int)

pub type Refusal =
  | too_long(needed: Int)
  | launch_in_zone(Text)
  | at_launch(reserve: Int)
  | at_entry(number: Int, entry: Entry, reason: Reason)

pub fn start_of(route: Route, aircraft: Aircraft) -> State {
  claim result.position == route.launch.position and result.settings == aircraft.defaults

  State { position: route.launch.position, settings: aircraft.defaults }
}

pub spec fn Conditions.is_safe_speed(self, speed: Airspeed) -> Bool {
  @aircraft.power.has(speed) and @wind.speed.units < 10 * speed
}

// Whether the leg, and the straight way to `site` from every point of it, keep out of every zone.
pub spec fn Conditions.is_clear(self, from: Position, to: Position, site: Position) -> Bool {
  every zone in @zones { Triangle { a: from, b: to, c: site }.is_clear_of(zone) }
}

// Returns the name of the first zone that's in the way of those.
pub fn Conditions.first_obstacle(self, from: Position, to: Position, site: Position) -> Text? {
  claim (result is none) == @is_clear(from, to, site)

  triangle = Triangle { a: from, b: to, c: site }
  @zones.first_where(zone => not triangle.is_clear_of(zone))?.name
}

// Whether this is one of the sites that the choice allows, is clear for the leg from `from`, and
// takes `trip` from its end.
pub spec fn Conditions.is_diversion(
  self,
  choice: FallbackChoice,
  site: Place,
  trip: Trip,
  from: Position,
  at_end: State,
  load: Load,
) -> Bool {
  @sites.has(site)
    and choice.allows(site)
    and @is_clear(from, at_end.position, site.position)
    and @aircraft.is_true_trip(trip, at_end, load, site.position, @wind.drift)
}

// The aircraft can fly at its speed, and the fallback is an allowed, clear site. After the whole
// leg, with the same speed and load, it can still fly there and land with the required reserve.
pub spec fn Conditions.is_safe_leg(
  self,
  leg: Leg,
  state: State,
  load: Load,
  to: Place,
  choice: FallbackChoice,
  before: Int,
) -> Bool {
  fallback = leg.fallback
  at_end = State { position: to.position, settings: state.settings }
  @is_safe_speed(state.settings.speed)
    and @aircraft.is_true_trip(leg.trip, state, load, to.position, @wind.drift)
    and @is_diversion(choice, fallback.site, fallback.trip, state.position, at_end, load)
    and fallback.reserve == before - leg.trip.energy - fallback.trip.energy - @aircraft.landing
    and fallback.reserve >= @aircraft.reserve
}

// `state`, `load` and `before` describe the aircraft as it begins the row's entry.
pub spec fn Conditions.is_safe_row(self, row: Row, state: State, load: Load, before: Int) -> Bool {
  opaque
  match row.entry {
    :fly(to, choice) => row.leg is some(leg)
      and @is_safe_leg(leg, state, load, to, choice, before)
      and row.reserve == before - leg.trip.energy
    :act(action) => row.leg is none
      and @is_safe_speed(state.settings.speed)
      and row.reserve == if action is :land { before - @aircraft.landing } else { before }
    :set(_) => row.leg is none and row.reserve == before
  }
}

pub spec fn load_after(parcels: Int, entries: [Entry]) -> Load {
  if entries.count(entry => entry is :act(:drop)) < parcels { :loaded } else { :empty }
}

// Whether the plan is the route's list, fits the aircraft, and is safe at every entry.
pub spec fn Conditions.is_safe_plan(self, plan: Plan, route: Route) -> Bool {
  plan.launch == route.launch
    and plan.rows.size == route.entries.size
    and 1 + plan.rows.size <= @aircraft.max_entries
    and @is_clear(plan.launch.position, plan.launch.position, plan.launch.position)
    and plan.launch_reserve == @aircraft.battery - @aircraft.launch
    and plan.launch_reserve >= @aircraft.reserve
    and every at, row in plan.rows {
      row.entry == route.entries[at]
        and row.reserve >= @aircraft.reserve
        and @is_safe_row(
          row,
          state_after(start_of(route, @aircraft), route.entries[..at]),
          load_after(route.parcels, route.entries[..at]),
          if at == 0 { plan.launch_reserve } else { plan.rows[at - 1].reserve },
        )
    }
}

// Whether `row` has the same reserve as `other`, and a fallback that leaves at least as much.
pub spec fn is_as_good(row: Row, other: Row) -> Bool {
  row.reserve == other.reserve
    and if other.leg is some(rival) {
      row.leg is some(leg) and leg.fallback.reserve >= rival.fallback.reserve
    } else {
      true
    }
}

// A site, and the flight to it from the end of a leg.
pub data Diversion { site: Place, trip: Trip }

// Returns the allowed site that costs least to reach, and of equals the first.
fn Conditions.cheapest_site(self, choice: FallbackChoice, state: State, load: Load) -> Diversion? {
  require @aircraft.power.has(state.settings.speed)
  claim if result is some(Diversion { site, trip }) {
    @sites.has(site)
      and choice.allows(site)
      and @aircraft.is_true_trip(trip, state, load, site.position, @wind.drift)
  }

  claim if outruns(state.settings.speed, @wind.drift) {
    every site in @sites {
      every trip: Trip {
        if choice.allows(site)
            and @aircraft.is_true_trip(trip, state, load, site.position, @wind.drift) {
          result is some(cheapest) and cheapest.trip.energy <= trip.energy
        }
      }
    }
  }

  var best: Diversion? = none
  for site in @sites {
    if not choice.allows(site) { continue }
    trip = @aircraft.trip(state, load, site.position, @wind.drift) else continue
    if best is some(cheapest) and cheapest.trip.energy <= trip.energy { continue }
    best = Diversion { site, trip }
  }

  best
}

// Of the allowed sites that are clear for the leg from `from` to `at_end`, returns the one that
// costs least to reach, and of equals the first. It may still lack the required reserve.
pub fn Conditions.best_clear_site(
  self,
  choice: FallbackChoice,
  from: Position,
  at_end: State,
  load: Load,
) -> Diversion? {
  require @aircraft.power.has(at_end.settings.speed)
  claim if result is some(Diversion { site, trip }) {
    @is_diversion(choice, site, trip, from, at_end, load)
  }

  claim if outruns(at_end.settings.speed, @wind.drift) {
    every site: Place, trip: Trip {
      if @is_diversion(choice, site, trip, from, at_end, load) {
        result is some(best) and best.trip.energy <= trip.energy
      }
    }
  }

  // The cheapest is usually clear, which saves ranking the others.
  cheapest = try @cheapest_site(choice, at_end, load)
  to = at_end.position
  var search = Search(@zones)
  if search.is_clear(Triangle { a: from, b: to, c: cheapest.site.position }) { return cheapest }

  // A named site is the only one allowed, and it has just been tried. The ranking below takes in
  // every site, so it would replace the named one with another.
  if choice is :named(_) { return none }

  in_range = @sites.filter_map(site => Diversion {
    site,
    trip: try @aircraft.trip(at_end, load, site.position, @wind.drift),
  })

  // Sorting uses up `in_range`, so this keeps it for the proof that no allowed, clear site is left
  // out of the ranking. It's never built, and copies nothing.
  spec unranked = in_range
  ranked = in_range.sorted_by(diversion => diversion.trip.energy)
  prove if outruns(at_end.settings.speed, @wind.drift) {
    every site: Place, trip: Trip {
      if @is_diversion(choice, site, trip, from, at_end, load) {
        unranked.has(Diversion { site, trip }) and ranked.has(Diversion { site, trip })
      }
    }
  }

  for at, diversion in ranked {
    invariant every tried in ranked[..at] { not @is_clear(from, to, tried.site.position) }

    if search.is_clear(Triangle { a: from, b: to, c: diversion.site.position }) { return diversion }
  }

  none
}

fn Conditions.plan_leg(
  self,
  state: State,
  load: Load,
  to: Place,
  choice: FallbackChoice,
  before: Int,
) -> Leg {
  require @aircraft.power.has(state.settings.speed), @wind.is_slower_than(state.settings.speed)
  claim if succeeds { @is_safe_leg(result, state, load, to, choice, before) }
  claim every other: Leg {
    if @is_safe_leg(other, state, load, to, choice, before) {
      succeeds and result.trip == other.trip and result.fallback.reserve >= other.fallback.reserve
    }
  }

  trip = @aircraft.trip(state, load, to.position, @wind.drift) else fail Reason.out_of_range
  spare = before - trip.energy - @aircraft.landing
  at_end = State { ..state, position: to.position }
  if @best_clear_site(choice, state.position, at_end, load) is some(best)
      and spare - best.trip.energy >= @aircraft.reserve {
    return Leg {
      trip,
      fallback: Fallback { site: best.site, trip: best.trip, reserve: spare - best.trip.energy },
    }
  }

  fail @why_no_fallback(choice, state.position, at_end, load, spare)
}

// `spare` is what would be left after landing at the end of the leg. A leg that enters a zone has
// no clear site, since a diversion may begin inside the zone.
fn Conditions.why_no_fallback(
  self,
  choice: FallbackChoice,
  from: Position,
  at_end: State,
  load: Load,
  spare: Int,
) -> Reason {
  require @aircraft.power.has(at_end.settings.speed)

  to = at_end.position
  if @first_obstacle(from, to, to) is some(zone) { return :enters_zone(zone) }
  Diversion { site, trip } = @cheapest_site(choice, at_end, load) else return :out_of_range
  reserve = spare - trip.energy
  if reserve >= @aircraft.reserve and @first_obstacle(from, to, site.position) is some(zone) {
    return :cut_off(choice, site.name, zone)
  }

  :out_of_reach(choice, Fallback { site, trip, reserve })
}

fn Conditions.plan_row(self, entry: Entry, state: State, load: Load, before: Int) -> Row {
  claim if succeeds {
    result.entry == entry
      and result.reserve >= @aircraft.reserve
      and @is_safe_row(result, state, load, before)
  }

  claim every other: Row {
    if other.entry == entry
        and other.reserve >= @aircraft.reserve
        and @is_safe_row(other, state, load, before) {
      succeeds and is_as_good(result, other)
    }
  }

  spec left = charge_after_entry(self, entry, state, load, before)
  claim if 0 <= before <= @aircraft.battery {
    if succeeds { left == result.reserve } else { left is none }
  }

  if entry is not :set(_) {
    speed = state.settings.speed
    if not @aircraft.power.has(speed) { fail Reason.unknown_speed(speed) }
    if not @wind.is_slower_than(speed) { fail Reason.wind_too_strong(speed) }
  }

  row = match entry {
    :fly(to, choice) => {
      leg = @plan_leg(state, load, to, choice, before)
      Row { entry, reserve: before - leg.trip.energy, leg }
    }
    :act(:land) => Row { entry, reserve: before - @aircraft.landing, leg: none }
    :act(:drop) | :set(_) => Row { entry, reserve: before, leg: none }
  }

  if row.reserve < @aircraft.reserve { fail Reason.low_reserve(row.reserve) }
  row
}

pub fn Conditions.plan(self, route: Route) -> Plan {
  claim if succeeds { @is_safe_plan(result, route) }

  // A route is refused only if it has no safe plan at all, and no safe plan has a better fallback.
  claim every other: Plan {
    if @is_safe_plan(other, route) {
      succeeds and every at, row in result.rows { is_as_good(row, other.rows[at]) }
    }
  }

  claim succeeds == (is_safe_route(self, route) and 1 + route.entries.size <= @aircraft.max_entries)
  claim if 1 + route.entries.size > @aircraft.max_entries { fails Refusal.too_long(_) }

  proof safe_lists_begin_safely(self, route, route.entries)
  needed = 1 + route.entries.size
  if needed > @aircraft.max_entries { fail Refusal.too_long(needed) }
  pad = route.launch.position

  // A safe route is safe before its first entry, so its launch is in no zone.
  prove if is_safe_route(self, route) { @is_clear(pad, pad, pad) } by {
    prove charge_after(self, route, route.entries[..0]) is not none
  }

  if @first_obstacle(pad, pad, pad) is some(zone) { fail Refusal.launch_in_zone(zone) }
  launch_reserve = @aircraft.battery - @aircraft.launch
  if launch_reserve < @aircraft.reserve { fail Refusal.at_launch(launch_reserve) }

  var rows = List<Row>(), state = start_of(route, @aircraft), reserve = launch_reserve, drops = 0
  for at, entry in route.entries {
    invariant state == state_after(start_of(route, @aircraft), route.entries[..at])
    invariant drops == route.entries[..at].count(done => done is :act(:drop))
    invariant reserve == if at == 0 { launch_reserve } else { rows[at - 1].reserve }
    invariant charge_after(self, route, route.entries[..at]) == reserve
    invariant every other: Plan {
      if @is_safe_plan(other, route) {
        every done, row in rows { is_as_good(row, other.rows[done]) }
      }
    }

    load: Load = if drops < route.parcels { :loaded } else { :empty }
    row = @plan_row(entry, state, load, reserve) catch reason {
      fail Refusal.at_entry(entry_number(at), entry, reason)
    }

    reserve = row.reserve
    rows.push(row)
    state = state.after(entry)
    if entry is :act(:drop) { drops += 1 }
  }

  Plan { launch: route.launch, launch_reserve, rows }
}
