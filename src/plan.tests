import ./aircraft { watt_hour }
import ./test_support/samples { block, naming, place, sample_aircraft }

const base = place("base", 0, 0)

fn conditions(sites: [Place] = [], wind: Wind = Wind(0, 0)) -> Conditions {
  Conditions { aircraft: sample_aircraft(), wind, sites: [base] + sites, zones: [] }
}

fn north(km: Int, choice: FallbackChoice = :automatic) -> Entry {
  :fly(place("point", 0, km * 1000), choice)
}

fn delivery(km: Int, parcels: Int = 1) -> Route {
  Route {
    launch: base,
    parcels,
    entries: [north(km), :act(:drop), :fly(base, :automatic), :act(:land)],
  }
}

fn reserves(plan: Plan) -> List<Int> { plan.rows.map(row => row.reserve / watt_hour) }

fn fallbacks(plan: Plan) -> List<Text> {
  plan.rows.filter_map(
    row => row.leg.map(leg => "{leg.fallback.site.name} {leg.fallback.reserve / watt_hour}")
  )
}

test "each entry has its reserve, and each leg a fallback" {
  plan = conditions().plan(delivery(20))
  expect plan.launch_reserve == 490 * watt_hour
  expect reserves(plan) == [390, 390, 310, 305]
  expect fallbacks(plan) == ["base 285", "base 305"]
}

test "the aircraft is loaded until its last parcel is dropped" {
  expect reserves(conditions().plan(delivery(20, parcels: 2))) == [390, 390, 290, 285]
}

test "the fallback is the cheapest site, which needn't be the nearest" {
  sites = [place("upwind", 0, 24_000), place("downwind", 0, 15_000), place("hill", 0, 20_000, 900)]
  expect fallbacks(conditions(sites).plan(delivery(20)))[0] == "upwind 365"
  expect fallbacks(conditions(sites, Wind(0, 5)).plan(delivery(20)))[0] == "downwind 339"
}

test "of equal sites the first is chosen" {
  sites = [place("west", -1000, 20_000), place("east", 1000, 20_000)]
  expect fallbacks(conditions(sites).plan(delivery(20)))[0] == "west 380"
}

test "a mission that could get home empty is refused if it couldn't divert loaded" {
  expect conditions().plan(delivery(40)) fails Refusal.at_entry(
    2,
    _,
    :out_of_reach(:automatic, Fallback { reserve: 306_000_000, .. }),
  )

  expect reserves(conditions([place("strip", 0, 30_000)]).plan(delivery(40)))
    == [290, 290, 130, 125]
}

test "exactly the required reserve is enough, and a millijoule less isn't" {
  var day = conditions()
  day.aircraft.reserve = 285 * watt_hour
  expect day.plan(delivery(20)).rows.size == 4
  day.aircraft.reserve += 1
  expect day.plan(delivery(20)) fails Refusal.at_entry(2, _, :out_of_reach(:automatic, _))
}

test "the launch counts as an entry" {
  var day = conditions()
  day.aircraft.max_entries = 5
  expect day.plan(delivery(1)).rows.size == 4
  day.aircraft.max_entries = 4
  expect day.plan(delivery(1)) fails Refusal.too_long(5)
}

test "a mission with no legs still needs its reserve" {
  var day = conditions()
  hop = Route { launch: base, parcels: 0, entries: [:act(:land)] }
  day.aircraft.reserve = 486 * watt_hour
  expect day.plan(hop) fails Refusal.at_entry(2, _, :low_reserve(_))
  day.aircraft.reserve = 491 * watt_hour
  expect day.plan(hop) fails Refusal.at_launch(_)
}

test "a leg is refused if the table can't cost it" {
  route = Route { launch: base, parcels: 0, entries: [:set(:speed(21)), north(1)] }
  expect conditions().plan(route) fails Refusal.at_entry(3, _, :unknown_speed(21))
  expect conditions(wind: Wind(180, 25)).plan(delivery(1)) fails Refusal.at_entry(
    2,
    _,
    :wind_too_strong(25),
  )
  expect Conditions { ..conditions(), sites: [] }.plan(delivery(1)) fails Refusal.at_entry(
    2,
    _,
    :out_of_range,
  )
}

fn hop_at(speed: Airspeed) -> Route {
  Route { launch: base, parcels: 0, entries: [:set(:speed(speed)), :act(:land)] }
}

test "a landing's missing row is named before the wind, and the wind before its reserve" {
  var day = conditions(wind: Wind(0, 22))
  day.aircraft.reserve = 486 * watt_hour
  expect day.plan(hop_at(21)) fails Refusal.at_entry(3, _, :unknown_speed(21))
  expect day.plan(hop_at(20)) fails Refusal.at_entry(3, _, :wind_too_strong(20))
  expect day.plan(hop_at(25)) fails Refusal.at_entry(3, _, :low_reserve(_))
}

test "a zone is named after the list's length and the leg's speed, and before the reserve" {
  var day = conditions(wind: Wind(0, 22))
  day.zones = [block("hill", (-10, 500), (10, 600))]
  for speed in [21, 20, 25] {
    route = Route { launch: base, parcels: 0, entries: [:set(:speed(speed)), north(900)] }
    match speed {
      21 => expect day.plan(route) fails Refusal.at_entry(3, _, :unknown_speed(21))
      20 => expect day.plan(route) fails Refusal.at_entry(3, _, :wind_too_strong(20))
      else => expect day.plan(route) fails Refusal.at_entry(3, _, :enters_zone("hill"))
    }
  }

  day.zones.push(block("yard", (0, 0), (10, 10)))
  day.aircraft.reserve = 491 * watt_hour
  expect day.plan(delivery(1)) fails Refusal.launch_in_zone("yard")
  day.aircraft.max_entries = 4
  expect day.plan(delivery(1)) fails Refusal.too_long(5)
}

test "the fallback is the cheapest clear site, and of equals the first" {
  var day = conditions([
    place("hidden", 0, 20_500),
    place("far", 9000, 20_000),
    place("west", -1000, 20_000),
    place("east", 1000, 20_000),
  ])

  day.zones = [block("wall", (-100, 20_100), (100, 20_200))]
  expect fallbacks(day.plan(delivery(20)))[0] == "west 380"
}

test "a site that's cut off is named only if it has the reserve" {
  var day = conditions([place("strip", 0, 21_000)])
  day.zones = [
    block("elsewhere", (5000, 0), (6000, 1000)),
    block("far", (-100, 20_800), (100, 20_900)),
    block("near", (-100, 20_100), (100, 20_200)),
  ]

  day.aircraft.reserve = 285 * watt_hour
  expect fallbacks(day.plan(delivery(20)))[0] == "base 285"
  day.aircraft.reserve = each(285 * watt_hour + 1, 380 * watt_hour)
  expect day.plan(delivery(20)) fails Refusal.at_entry(2, _, :cut_off(:automatic, "strip", "far"))
  day.aircraft.reserve = 380 * watt_hour + 1
  expect day.plan(delivery(20)) fails Refusal.at_entry(2, _, :out_of_reach(:automatic, Fallback {
    reserve: 1_368_000_000,
    ..,
  }))
}

const strip = place("strip", 0, 21_000)

// The way out has a named fallback, and the way back is automatic.
fn delivery_falling_back_to(site: Place) -> Route {
  var route = delivery(20)
  route.entries[0] = north(20, naming(site))
  route
}

test "a named site is the fallback, though another is cheaper or is at the same position" {
  twin = Place { ..strip, name: "twin" }
  day = conditions([strip, twin])
  expect fallbacks(day.plan(delivery(20))) == ["strip 380", "base 305"]
  expect fallbacks(day.plan(delivery_falling_back_to(base))) == ["base 285", "base 305"]
  expect fallbacks(day.plan(delivery_falling_back_to(twin))) == ["twin 380", "base 305"]
}

test "a named site needs the required reserve, though another site has it" {
  var day = conditions([strip])
  day.aircraft.reserve = 285 * watt_hour
  expect day.plan(delivery_falling_back_to(base)) succeeds
  day.aircraft.reserve += 1
  expect day.plan(delivery(20)) succeeds
  expect day.plan(delivery_falling_back_to(base)) fails Refusal.at_entry(
    2,
    _,
    :out_of_reach(:named(_), Fallback { reserve: 1_026_000_000, .. }),
  )
}

test "a named site has to be clear, which is reported after the leg's own zone and the reserve" {
  var day = conditions([strip])
  route = delivery_falling_back_to(strip)
  day.zones = [block("wall", (-100, 20_100), (100, 20_200))]
  expect day.plan(delivery(20)) succeeds
  expect day.plan(route) fails Refusal.at_entry(2, _, :cut_off(:named(_), "strip", "wall"))
  day.aircraft.reserve = 380 * watt_hour + 1
  expect day.plan(route) fails Refusal.at_entry(2, _, :out_of_reach(:named(_), _))
  day.zones.push(block("hill", (-10, 500), (10, 600)))
  expect day.plan(route) fails Refusal.at_entry(2, _, :enters_zone("hill"))
}
