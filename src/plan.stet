// Predicts the reserve at each entry of a route, and gives each leg a fallback landing site.
import ./aircraft { Aircraft, Load, Trip }
import ./airspace { Triangle }
import ./charge { charge_after, charge_after_entry, is_safe_route, safe_lists_begin_safely }
import ./route {
  Airspeed, Entry, FallbackChoice, Place, Position, Route, State, entry_number, state_after,
}
import ./search { Search }
import ./wind { Wind, outruns }
import ./zone { Zone }

part plan/refusal, plan/safety, plan/sites

pub data Conditions { aircraft: Aircraft, wind: Wind, sites: List<Place>, zones: List<Zone> }

// `trip` starts at the end of the leg, which is the worst place to divert from. `reserve` is what's
// left after landing at the site.
pub data Fallback { site: Place, trip: Trip, reserve: Int }
pub data Leg { trip: Trip, fallback: Fallback }

// `reserve` is what's left in the battery once the entry is done.
pub data Row { entry: Entry, reserve: Int, leg: Leg? }
pub data Plan { launch: Place, launch_reserve: Int, rows: List<Row> }

pub fn start_of(route: Route, aircraft: Aircraft) -> State {
  claim result.position == route.launch.position and result.settings == aircraft.defaults

  State { position: route.launch.position, settings: aircraft.defaults }
}

pub fn Conditions.plan(self, route: Route) -> Plan {
  claim if succeeds { @is_safe_plan(result, route) }

  // A route is refused only if it has no safe plan at all, and no safe plan has a better fallback.
  claim every other: Plan {
    if @is_safe_plan(other, route) {
      succeeds and every at, row in result.rows { is_as_good(row, other.rows[at]) }
    }
  }

  claim succeeds == (is_safe_route(self, route) and 1 + route.entries.size <= @aircraft.max_entries)
  claim if 1 + route.entries.size > @aircraft.max_entries { fails Refusal.too_long(_) }

  proof safe_lists_begin_safely(self, route, route.entries)
  needed = 1 + route.entries.size
  if needed > @aircraft.max_entries { fail Refusal.too_long(needed) }
  pad = route.launch.position

  // A safe route is safe before its first entry, so its launch is in no zone.
  prove if is_safe_route(self, route) { @is_clear(pad, pad, pad) } by {
    prove charge_after(self, route, route.entries[..0]) is not none
  }

  if @first_obstacle(pad, pad, pad) is some(zone) { fail Refusal.launch_in_zone(zone) }
  launch_reserve = @aircraft.battery - @aircraft.launch
  if launch_reserve < @aircraft.reserve { fail Refusal.at_launch(launch_reserve) }

  var rows = List<Row>(), state = start_of(route, @aircraft), reserve = launch_reserve, drops = 0
  for at, entry in route.entries {
    invariant state == state_after(start_of(route, @aircraft), route.entries[..at])
    invariant drops == route.entries[..at].count(done => done is :act(:drop))
    invariant reserve == if at == 0 { launch_reserve } else { rows[at - 1].reserve }
    invariant charge_after(self, route, route.entries[..at]) == reserve
    invariant every other: Plan {
      if @is_safe_plan(other, route) {
        every done, row in rows { is_as_good(row, other.rows[done]) }
      }
    }

    load: Load = if drops < route.parcels { :loaded } else { :empty }
    row = @plan_row(entry, state, load, reserve) catch reason {
      fail Refusal.at_entry(entry_number(at), entry, reason)
    }

    reserve = row.reserve
    rows.push(row)
    state = state.after(entry)
    if entry is :act(:drop) { drops += 1 }
  }

  Plan { launch: route.launch, launch_reserve, rows }
}

fn Conditions.plan_row(self, entry: Entry, state: State, load: Load, before: Int) -> Row {
  claim if succeeds {
    result.entry == entry
      and result.reserve >= @aircraft.reserve
      and @is_safe_row(result, state, load, before)
  }

  claim every other: Row {
    if other.entry == entry
        and other.reserve >= @aircraft.reserve
        and @is_safe_row(other, state, load, before) {
      succeeds and is_as_good(result, other)
    }
  }

  spec left = charge_after_entry(self, entry, state, load, before)
  claim if 0 <= before <= @aircraft.battery {
    if succeeds { left == result.reserve } else { left is none }
  }

  if entry is not :set(_) {
    speed = state.settings.speed
    if not @aircraft.power.has(speed) { fail Reason.unknown_speed(speed) }
    if not @wind.is_slower_than(speed) { fail Reason.wind_too_strong(speed) }
  }

  row = match entry {
    :fly(to, choice) => {
      leg = @plan_leg(state, load, to, choice, before)
      Row { entry, reserve: before - leg.trip.energy, leg }
    }
    :act(:land) => Row { entry, reserve: before - @aircraft.landing, leg: none }
    :act(:drop) | :set(_) => Row { entry, reserve: before, leg: none }
  }

  if row.reserve < @aircraft.reserve { fail Reason.low_reserve(row.reserve) }
  row
}

fn Conditions.plan_leg(
  self,
  state: State,
  load: Load,
  to: Place,
  choice: FallbackChoice,
  before: Int,
) -> Leg {
  require @aircraft.power.has(state.settings.speed), @wind.is_slower_than(state.settings.speed)
  claim if succeeds { @is_safe_leg(result, state, load, to, choice, before) }
  claim every other: Leg {
    if @is_safe_leg(other, state, load, to, choice, before) {
      succeeds and result.trip == other.trip and result.fallback.reserve >= other.fallback.reserve
    }
  }

  trip = @aircraft.trip(state, load, to.position, @wind.drift) else fail Reason.out_of_range
  spare = before - trip.energy - @aircraft.landing
  at_end = State { ..state, position: to.position }
  if @best_clear_site(choice, state.position, at_end, load) is some(best)
      and spare - best.trip.energy >= @aircraft.reserve {
    return Leg {
      trip,
      fallback: Fallback { site: best.site, trip: best.trip, reserve: spare - best.trip.energy },
    }
  }

  fail @why_no_fallback(choice, state.position, at_end, load, spare)
}
