// Joins the passes that stand between an expanded mission and its list.
import ./charge { is_safe_route }
import ./diversion { is_never_stranded, safe_plans_never_strand }
import ./plan { Conditions, Plan, Refusal, is_as_good, start_of }
import ./route { Route, moves, state_after }
import ./shorten { is_same_flight, shorten }
import ./trespass { never_enters_a_zone, safe_plans_never_enter_a_zone }

// `route` is the shortened one, and `plan` has a row for each of its entries.
pub data Compiled { route: Route, plan: Plan }

// Whether every leg, drop and landing has a speed that's in the table, and is faster than the wind.
// It names no part of the planner's own rule.
spec fn keeps_to_flyable_speeds(day: Conditions, route: Route) -> Bool {
  every at, entry in route.entries {
    speed = state_after(start_of(route, day.aircraft), route.entries[..at]).settings.speed
    entry is :set(_) or day.aircraft.power.has(speed) and day.wind.speed.units < 10 * speed
  }
}

// Whether every leg that names a site has that very site as its fallback. It doesn't use `allows`.
spec fn keeps_to_named_fallbacks(plan: Plan, route: Route) -> Bool {
  plan.rows.size == route.entries.size and every at, entry in route.entries {
    if entry is :fly(_, :named(site)) {
      plan.rows[at].leg is some(leg) and leg.fallback.site == site.value
    }
  }
}

// The list is shortened first, so that the fallbacks are for the legs that are really flown.
pub fn compile(day: Conditions, full: Route) -> Compiled {
  spec start = start_of(full, day.aircraft)
  claim if succeeds {
    result.route.launch == full.launch and result.route.parcels == full.parcels
  }

  claim if succeeds {
    is_same_flight(moves(start, full.entries), moves(start, result.route.entries))
  }

  claim if succeeds { day.is_safe_plan(result.plan, result.route) }

  // Wherever the aircraft has to turn away, it can land with its reserve.
  claim if succeeds { is_never_stranded(day, result.plan, result.route) } by {
    safe_plans_never_strand(day, result.plan, result.route)
  }

  // Whether it keeps to the list or turns away, it's never in a zone.
  claim if succeeds { never_enters_a_zone(day, result.plan, result.route) } by {
    safe_plans_never_enter_a_zone(day, result.plan, result.route)
  }

  // The aircraft is never told to do anything at a speed that it can't fly.
  claim if succeeds { keeps_to_flyable_speeds(day, result.route) }

  // It's never sent to another site than the one that was named for the leg.
  claim if succeeds { keeps_to_named_fallbacks(result.plan, result.route) }

  // A mission is refused only if its shortened list has no safe plan at all.
  spec short = Route { ..full, entries: shorten(day, full) }
  claim every other: Plan {
    if day.is_safe_plan(other, short) { succeeds }
  }

  // Shortening never causes a refusal, for want of a clear fallback or for anything else.
  claim if is_safe_route(day, full) { succeeds or fails Refusal.too_long(_) }

  // No safe plan of this list has a better fallback on any leg.
  claim if succeeds {
    every other: Plan {
      if day.is_safe_plan(other, result.route) {
        every at, row in result.plan.rows { is_as_good(row, other.rows[at]) }
      }
    }
  }

  route = Route { ..full, entries: shorten(day, full) }
  Compiled { plan: day.plan(route), route }
}
