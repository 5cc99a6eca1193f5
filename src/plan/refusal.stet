// The reasons for refusing a route. report.stet words them.
part of plan

pub type Refusal =
  | too_long(needed: Int)
  | launch_in_zone(Text)
  | at_launch(reserve: Int)
  | at_entry(number: Int, entry: Entry, reason: Reason)

// What is wrong with one entry.
pub type Reason =
  | unknown_speed(Airspeed)
  | wind_too_strong(Airspeed)
  | out_of_range  // The leg, or the way from it to every allowed site, would outlast any battery.
  | enters_zone(Text)
  | out_of_reach(FallbackChoice, best: Fallback)
  | cut_off(FallbackChoice, site: Text, zone: Text)
  | low_reserve(Int)

// `spare` is what would be left after landing at the end of the leg. A leg that enters a zone has
// no clear site, since a diversion may begin inside the zone.
fn Conditions.why_no_fallback(
  self,
  choice: FallbackChoice,
  from: Position,
  at_end: State,
  load: Load,
  spare: Int,
) -> Reason {
  require @aircraft.power.has(at_end.settings.speed)

  to = at_end.position
  if @first_obstacle(from, to, to) is some(zone) { return :enters_zone(zone) }
  Diversion { site, trip } = @cheapest_site(choice, at_end, load) else return :out_of_range
  reserve = spare - trip.energy
  if reserve >= @aircraft.reserve and @first_obstacle(from, to, site.position) is some(zone) {
    return :cut_off(choice, site.name, zone)
  }

  :out_of_reach(choice, Fallback { site, trip, reserve })
}
