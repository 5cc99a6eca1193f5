// The planner checks a triangle for each leg. This proves what that means for the aircraft: it's
// never in a zone, wherever it is on a leg, or on the way from there to that leg's fallback.
import ./airspace { Triangle, Weights }
import ./plan { Conditions, Plan, start_of }
import ./route { Position, Route, state_after }
import ./zone { ExactPoint, Zone }

// A share of the way, from none of it to all of it.
spec data Fraction { part: Int, whole: Int }

spec fn Fraction.is_valid(self) -> Bool { 0 <= @part <= @whole and @whole > 0 }

spec fn exactly(position: Position) -> ExactPoint {
  ExactPoint { east: position.east, north: position.north, altitude: position.altitude, scale: 1 }
}

// Where the aircraft is once it has flown that share of the straight way.
spec fn towards(from: ExactPoint, to: Position, flown: Fraction) -> ExactPoint {
  ExactPoint {
    east: flown.whole * from.east + flown.part * (from.scale * to.east - from.east),
    north: flown.whole * from.north + flown.part * (from.scale * to.north - from.north),
    altitude: flown.whole * from.altitude + flown.part * (from.scale * to.altitude - from.altitude),
    scale: flown.whole * from.scale,
  }
}

// If `diverted` is none of the way, the aircraft is on the leg itself.
spec fn keeps_out_of(zone: Zone, from: Position, to: Position, site: Position) -> Bool {
  opaque
  every flown: Fraction, diverted: Fraction {
    if flown.is_valid() and diverted.is_valid() {
      not zone.holds(towards(towards(exactly(from), to, flown), site, diverted))
    }
  }
}

// It names no part of the planner's own rule, `is_clear`.
pub spec fn never_enters_a_zone(day: Conditions, plan: Plan, route: Route) -> Bool {
  plan.rows.size == route.entries.size and every zone in day.zones {
    not zone.holds(exactly(route.launch.position)) and every at, entry in route.entries {
      if entry is :fly(to, _) {
        from = state_after(start_of(route, day.aircraft), route.entries[..at]).position
        plan.rows[at].leg is some(leg)
          and keeps_out_of(zone, from, to.position, leg.fallback.site.position)
      }
    }
  }
}

pub proof fn safe_plans_never_enter_a_zone(day: Conditions, plan: Plan, route: Route) {
  require day.is_safe_plan(plan, route)
  claim never_enters_a_zone(day, plan, route)

  pad = route.launch.position
  prove Triangle { start: pad, end: pad, site: pad }.point(Weights { start: 1, end: 0, site: 0 })
    == exactly(pad)
  prove every zone in day.zones { not zone.holds(exactly(pad)) }
  prove every zone: Zone, from: Position, to: Position, site: Position {
    if Triangle { start: from, end: to, site }.is_clear_of(zone) {
      keeps_out_of(zone, from, to, site)
    }
  } by {
    diversions_stay_in_the_triangle(zone, from, to, site)
  }
}

proof fn diversions_stay_in_the_triangle(zone: Zone, from: Position, to: Position, site: Position) {
  spec triangle = Triangle { start: from, end: to, site }

  require triangle.has_no_point_in(zone)

  claim keeps_out_of(zone, from, to, site)

  prove every flown: Fraction, diverted: Fraction {
    if flown.is_valid() and diverted.is_valid() {
      not zone.holds(towards(towards(exactly(from), to, flown), site, diverted))
    }
  } by {
    weights = Weights {
      start: (diverted.whole - diverted.part) * (flown.whole - flown.part),
      end: (diverted.whole - diverted.part) * flown.part,
      site: diverted.part * flown.whole,
    }

    prove weights.are_valid()

    // Those weights give the very point where the aircraft is.
    prove triangle.point(weights) == towards(towards(exactly(from), to, flown), site, diverted)
  }
}
