// Chooses the site that a leg falls back to.
part of plan

// A site, and the flight to it from the end of a leg.
pub data Diversion { site: Place, trip: Trip }

// Returns the name of the first zone that's in the way of the leg, or of the straight way to `site`
// from any point of it.
pub fn Conditions.first_obstacle(self, from: Position, to: Position, site: Position) -> Text? {
  claim (result is none) == @is_clear(from, to, site)

  triangle = Triangle { start: from, end: to, site }
  @zones.first_where(zone => not triangle.is_clear_of(zone))?.name
}

// Returns the allowed site that costs least to reach, and of equals the first.
fn Conditions.cheapest_site(self, choice: FallbackChoice, state: State, load: Load) -> Diversion? {
  require @aircraft.power.has(state.settings.speed)
  claim if result is some(Diversion { site, trip }) {
    @sites.has(site)
      and choice.allows(site)
      and @aircraft.is_true_trip(trip, state, load, site.position, @wind.drift)
  }

  claim if outruns(state.settings.speed, @wind.drift) {
    every site in @sites {
      every trip: Trip {
        if choice.allows(site)
            and @aircraft.is_true_trip(trip, state, load, site.position, @wind.drift) {
          result is some(cheapest) and cheapest.trip.energy <= trip.energy
        }
      }
    }
  }

  var best: Diversion? = none
  for site in @sites {
    if not choice.allows(site) { continue }
    trip = @aircraft.trip(state, load, site.position, @wind.drift) else continue
    if best is some(cheapest) and cheapest.trip.energy <= trip.energy { continue }
    best = Diversion { site, trip }
  }

  best
}

// Of the allowed sites that are clear for the leg from `from` to `at_end`, returns the one that
// costs least to reach, and of equals the first. It may still lack the required reserve.
pub fn Conditions.best_clear_site(
  self,
  choice: FallbackChoice,
  from: Position,
  at_end: State,
  load: Load,
) -> Diversion? {
  require @aircraft.power.has(at_end.settings.speed)
  claim if result is some(Diversion { site, trip }) {
    @is_diversion(choice, site, trip, from, at_end, load)
  }

  claim if outruns(at_end.settings.speed, @wind.drift) {
    every site: Place, trip: Trip {
      if @is_diversion(choice, site, trip, from, at_end, load) {
        result is some(best) and best.trip.energy <= trip.energy
      }
    }
  }

  // The cheapest is usually clear, which saves ranking the others.
  cheapest = try @cheapest_site(choice, at_end, load)
  to = at_end.position
  var search = Search(@zones)
  if search.is_clear(Triangle { start: from, end: to, site: cheapest.site.position }) {
    return cheapest
  }

  // A named site is the only one allowed, and it has just been tried. The ranking below takes in
  // every site, so it would replace the named one with another.
  if choice is :named(_) { return none }

  in_range = @sites.filter_map(site => Diversion {
    site,
    trip: try @aircraft.trip(at_end, load, site.position, @wind.drift),
  })

  // Sorting uses up `in_range`, so this keeps it for the proof that no allowed, clear site is left
  // out of the ranking. It's never built, and copies nothing.
  spec unranked = in_range
  ranked = in_range.sorted_by(diversion => diversion.trip.energy)
  prove if outruns(at_end.settings.speed, @wind.drift) {
    every site: Place, trip: Trip {
      if @is_diversion(choice, site, trip, from, at_end, load) {
        unranked.has(Diversion { site, trip }) and ranked.has(Diversion { site, trip })
      }
    }
  }

  for at, diversion in ranked {
    invariant every tried in ranked[..at] { not @is_clear(from, to, tried.site.position) }

    if search.is_clear(Triangle { start: from, end: to, site: diversion.site.position }) {
      return diversion
    }
  }

  none
}
