// Flies generated missions by a plain model in floats, and holds the printed list against it. The
// model shares no code with the program.
import server/scenarios
import /src/test_support/command { file, run }
import /src/test_support/samples { sample_aircraft_file }

type Kilometres = Int where -12 <= it <= 12
type Hundreds = Int where 0 <= it <= 3
type Degrees = Int where 0 <= it <= 360
type Breeze = Int where 0 <= it <= 12
data Spot { east: Kilometres, north: Kilometres, height: Hundreds }
data Visit { spot: Spot, is_slow: Bool, drops: Bool }
data Weather { from: Degrees, speed: Breeze }

data Point { east: F64, north: F64, altitude: F64 }
data Drone { at: Point, speed: Int, parcels: Int, charge: F64 }

// The program's rounding of the wind and of each time may cost a mission up to this many Wh.
const slack = 0.06

// It may never gain any. This only allows for the model's own floats.
const noise = 1e-9

fn Spot.words(self) -> Text { "{@east * 1000} {@north * 1000} {@height * 100}" }

fn point_of(words: [Str]) -> Point {
  Point { east: number(words[0]), north: number(words[1]), altitude: number(words[2]) }
}

fn Spot.point(self) -> Point { point_of(@words().words().list()) }

fn number(word: Str) -> F64 { word.to_float() else panic("that's a number") }

fn Drone.flown_to(self, to: Point, wind: Weather) -> Drone {
  (east, north, airspeed) = (to.east - @at.east, to.north - @at.north, F64(@speed))
  off_the_nose = F64(wind.from).to_radians() - east.atan2(north)
  crosswind = F64(wind.speed) * off_the_nose.sin()
  ground_speed =
    (airspeed.powi(2) - crosswind.powi(2)).sqrt() - F64(wind.speed) * off_the_nose.cos()
  hours = (east.powi(2) + north.powi(2)).sqrt() / ground_speed / 3600.0
  (watts, climb) = match (@speed, @parcels > 0) {
    (25, true) => (450.0, 0.1)
    (25, false) => (360.0, 0.05)
    (_, true) => (432.0, 0.1)
    (_, false) => (324.0, 0.05)
  }

  rise = if to.altitude > @at.altitude { to.altitude - @at.altitude } else { 0.0 }
  Drone { ..self, at: to, charge: @charge - watts * hours - climb * rise }
}

fn Drone.reserve_at(self, site: Spot, wind: Weather) -> F64 {
  @flown_to(site.point(), wind).charge - 5.0
}

fn Drone.best_reserve(self, sites: [Spot], wind: Weather) -> F64 {
  @reserve_at(sites.max_by(site => @reserve_at(site, wind)) else panic("there's a site"), wind)
}

fn launched(base: Spot, visits: [Visit]) -> Drone {
  Drone { at: base.point(), speed: 25, parcels: visits.count(visit => visit.drops), charge: 490.0 }
}

fn mission_text(sites: [Spot], visits: [Visit]) -> Text {
  var text = "approach here\noffset 0 0 0\ndrop\nend\n"
  for at, site in sites { text.add("site {at} {site.words()}\n") }
  for at, visit in visits { text.add("point p{at} {visit.spot.words()}\n") }
  text.add("mission m\nlaunch 0 parcels {visits.count(visit => visit.drops)}\n")
  for at, visit in visits {
    text.add("speed {if visit.is_slow { 20 } else { 25 }}\n")
    text.add(if visit.drops { "deliver here at p{at}\n" } else { "fly p{at}\n" })
  }

  text + "speed 25\nland 0\nend\n"
}

// The least that the mission, as it's written, would have left at its best fallback.
fn worst_reserve(sites: [Spot], visits: [Visit], wind: Weather) -> F64 {
  var drone = launched(sites[0], visits), worst = 485.0
  for visit in visits + [Visit { spot: sites[0], is_slow: false, drops: false }] {
    drone.speed = if visit.is_slow { 20 } else { 25 }
    if drone.at != visit.spot.point() {
      drone = drone.flown_to(visit.spot.point(), wind)
      if drone.best_reserve(sites, wind) < worst { worst = drone.best_reserve(sites, wind) }
    }

    if visit.drops { drone.parcels -= 1 }
  }

  worst
}

fn expect_rounded_down(printed: Str, energy: F64) {
  expect -noise <= energy - number(printed) <= 0.1 + slack
}

fn expect_safe_list(list: Str, sites: [Spot], visits: [Visit], wind: Weather) {
  var drone = launched(sites[0], visits)
  for line in list.lines()[6..] {
    words = line.words().list()
    match words {
      [_, "speed", speed] => drone.speed = speed.to_int() else panic("that's a speed")
      [_, "drop", ..] => drone.parcels -= 1
      [_, "land", _, _, _, _, reserve] => expect_rounded_down(reserve, drone.charge - 5.0)
      [_, "fly", _, _, _, _, _, reserve, fallback, reserve_there] => {
        (from, to) = (drone.at, point_of(words[3..6]))
        site = sites[fallback.to_int() else panic("sites are numbered")]
        for tenth in 0..=10 {
          share = F64(tenth) / 10.0
          on_the_way = Point {
            east: from.east + share * (to.east - from.east),
            north: from.north + share * (to.north - from.north),
            altitude: from.altitude + share * (to.altitude - from.altitude),
          }

          expect drone.flown_to(on_the_way, wind).reserve_at(site, wind)
            >= number(reserve_there) - noise
        }

        drone = drone.flown_to(to, wind)
        expect_rounded_down(reserve, drone.charge)
        expect_rounded_down(reserve_there, drone.best_reserve(sites, wind))
        expect number(reserve_there) >= 100.0
      }
      else => panic("a line of the list has no known form")
    }
  }

  expect drone.at == sites[0].point() and drone.parcels == 0
}

test "a mission is refused just when it's unsafe, and its list is safe to fly" (
  base: Spot,
  strips: List<Spot>,
  visits: List<Visit>,
  wind: Weather,
) with scenarios {
  sites = [base] + strips
  aircraft = sample_aircraft_file.replace("entries 20", "entries 100000")
  outcome = run(aircraft, "{wind.from}/{wind.speed}", [file("m", mission_text(sites, visits))])
  if outcome.exit_code == 0 {
    expect worst_reserve(sites, visits, wind) >= 100.0 - noise
    expect_safe_list(outcome.stdout, sites, visits, wind)
  } else {
    expect worst_reserve(sites, visits, wind) < 100.0 + slack
    expect outcome.exit_code == 1 and outcome.stdout.is_empty()
    expect outcome.stderr.contains("no fallback")
  }
}
