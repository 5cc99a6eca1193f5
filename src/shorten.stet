// Removes the entries that make no difference to the flight.
import ./aircraft { Load }
import ./charge {
  charge_after, is_no_worse, keeps_fallback, same_entry_is_no_worse, stretched_leg_is_no_worse,
}
import ./plan { Conditions, start_of }
import ./route { Entry, FallbackChoice, Move, Position, Route, Settings, State, moves, state_after }

// Whether `point` is exactly `part / whole` of the way along the leg, and at neither end.
spec fn is_fraction_along(
  point: Position,
  from: Position,
  to: Position,
  part: Int,
  whole: Int,
) -> Bool {
  0 < part < whole
    and whole * (point.east - from.east) == part * (to.east - from.east)
    and whole * (point.north - from.north) == part * (to.north - from.north)
    and whole * (point.altitude - from.altitude) == part * (to.altitude - from.altitude)
}

spec fn lies_on_leg(point: Position, from: Position, to: Position) -> Bool {
  opaque
  any part: Int, whole: Int { is_fraction_along(point, from, to, part, whole) }
}

// Whether two flights have the same moves in the same order, except that a leg of `short` may be
// flown in `long` as several pieces, each with that leg's settings and choice of fallback.
pub spec fn is_same_flight(long: [Move], short: [Move]) -> Bool {
  decreases long.size

  if long.is_empty() or short.is_empty() { return long.is_empty() and short.is_empty() }
  long_before = long[..long.size - 1]
  short_before = short[..short.size - 1]
  if long[long.size - 1] == short[short.size - 1] {
    return is_same_flight(long_before, short_before)
  }

  :leg(cut, piece_end, piece_settings, piece_choice) = long[long.size - 1] else return false
  :leg(from, to, settings, choice) = short[short.size - 1] else return false
  piece_end == to
    and piece_settings == settings
    and piece_choice == choice
    and lies_on_leg(cut, from, to)
    and is_same_flight(long_before, short_before + [Move.leg(from, cut, settings, choice)])
}

// The distance along the axes. On one straight line, it's in proportion to the true distance.
fn grid_distance(a: Position, b: Position) -> Int {
  (a.east - b.east).abs() + (a.north - b.north).abs() + (a.altitude - b.altitude).abs()
}

fn is_on_the_way(point: Position, from: Position, to: Position) -> Bool {
  claim if result {
    lies_on_leg(point, from, to) and from != to and from != point
  }

  part = grid_distance(from, point)
  whole = grid_distance(from, to)
  is_on_line = 0 < part < whole
    and whole * (point.east - from.east) == part * (to.east - from.east)
    and whole * (point.north - from.north) == part * (to.north - from.north)
    and whole * (point.altitude - from.altitude) == part * (to.altitude - from.altitude)
  prove if is_on_line { is_fraction_along(point, from, to, part, whole) }
  is_on_line
}

spec fn count_differences(a: Settings, b: Settings) -> Int {
  (if a.speed == b.speed { 0 } else { 1 }) + (if a.lights == b.lights { 0 } else { 1 })
}

// The aircraft is at a point on the straight way from `from` to `to`. Both stretches have the same
// choice. Returns whether the rest of the way would lose its fallback without that point.
fn is_needed_for_fallback(
  day: Conditions,
  from: Position,
  state: State,
  load: Load,
  to: Position,
  choice: FallbackChoice,
) -> Bool {
  claim if day.zones.is_empty() { not result }
  claim if not result and day.is_safe_speed(state.settings.speed) {
    keeps_fallback(day, from, state, load, to, choice)
  }

  // This saves searching the sites.
  if day.zones.is_empty() { return false }

  // A site that's clear for both stretches is clear for the whole way, so this should never keep a
  // point. But it's only tested that no zone is found in the way when it isn't, and shortening must
  // never cause a refusal.
  if choice is :named(site) {
    return day.first_obstacle(from, to, site.position) is not none
      and day.first_obstacle(from, state.position, site.position) is none
      and day.first_obstacle(state.position, to, site.position) is none
  }

  speed = state.settings.speed
  if not day.aircraft.power.has(speed) or not day.wind.is_slower_than(speed) { return false }
  best = day.best_clear_site(choice, state.position, State { ..state, position: to }, load)
    else return false
  day.first_obstacle(from, to, best.site.position) is not none
}

// Leaves out repeated points, points in the middle of a straight leg that no fallback needs, and
// setting changes that change nothing or are overridden before they're used.
pub fn shorten(day: Conditions, route: Route) -> List<Entry> {
  spec launched = start_of(route, day.aircraft)
  claim is_same_flight(moves(launched, route.entries), moves(launched, result))
  claim result.size <= route.entries.size
  claim is_no_worse(charge_after(day, route, result), charge_after(day, route, route.entries))

  (start, entries) = (start_of(route, day.aircraft), route.entries)
  var short = List<Entry>()
  var state = start, drops = 0

  // Changes are held back until a move needs them, so these can lag behind the state's.
  var written = start.settings

  // Where the last leg began, if nothing has been written since.
  var leg_start: Position? = none
  for at, entry in entries {
    invariant state == state_after(start, entries[..at])
    invariant state_after(start, short) == State { position: state.position, settings: written }
    invariant is_same_flight(moves(start, entries[..at]), moves(start, short))
    invariant short.size + count_differences(written, state.settings) <= at
    invariant drops == entries[..at].count(done => done is :act(:drop))
    invariant drops == short.count(done => done is :act(:drop))
    invariant is_no_worse(charge_after(day, route, short), charge_after(day, route, entries[..at]))
    invariant if leg_start is some(from) {
      short.size > 0
        and short[short.size - 1] is :fly(_, _)
        and from != state.position
        and state_after(start, short[..short.size - 1])
          == State { position: from, settings: written }
    }

    load: Load = if drops < route.parcels { :loaded } else { :empty }
    match entry {
      :set(_) => {}
      :fly(place, _) if place.position == state.position => {}
      :fly(place, choice)
          if leg_start is some(from)
            and written == state.settings
            and short[short.size - 1] is :fly(_, last_choice)
            and last_choice == choice
            and is_on_the_way(state.position, from, place.position)
            and not is_needed_for_fallback(day, from, state, load, place.position, choice) => {
        proof stretched_leg_is_no_worse(day, route, short, entries[..at], place, choice)
        spec earlier = moves(start, short[..short.size - 1])

        // The last leg ended here.
        prove moves(start, short) == earlier + [Move.leg(from, state.position, written, choice)]
        short[short.size - 1] = entry

        // Now it ends at the next point, and nothing before it has changed.
        prove moves(start, short) == earlier + [Move.leg(from, place.position, written, choice)]

        // The long list gains that leg's last piece.
        prove moves(start, entries[..at + 1])
          == moves(start, entries[..at])
            + [Move.leg(state.position, place.position, written, choice)]
      }
      :fly(_, _) | :act(_) => {
        for change in written.changes_to(state.settings) { short.push(:set(change)) }

        // The changes move nothing, and bring the short list's settings up to date.
        prove is_same_flight(moves(start, entries[..at]), moves(start, short))
        prove state_after(start, short) == state
        proof same_entry_is_no_worse(day, route, short, entries[..at], entry)
        short.push(entry)
        written = state.settings
        leg_start = if entry is :fly(_, _) { state.position } else { none }
      }
    }

    state = state.after(entry)
    if entry is :act(:drop) { drops += 1 }
  }

  short
}
