import ./route { Action, Lights, Place }
import ./test_support/samples { block, naming, place, sample_aircraft }
import ./wind { Wind }

const base = place("base", 0, 0)

fn open_country() -> Conditions {
  var day = Conditions { aircraft: sample_aircraft(), wind: Wind(0, 0), sites: [base], zones: [] }
  day.aircraft.defaults.speed = 28
  day
}

fn shortened(entries: [Entry], day: Conditions = open_country(), parcels: Int = 0) -> List<Entry> {
  shorten(day, Route { launch: base, parcels, entries })
}

fn fly(east: Int, north: Int, altitude: Int = 0, choice: FallbackChoice = :automatic) -> Entry {
  :fly(Place { name: "point", position: Position { east, north, altitude } }, choice)
}

fn is_kept(entries: [Entry]) -> Bool { shortened(entries) == entries }

test "repeated points and points on a straight leg are removed" {
  expect shortened([]).is_empty()
  expect shortened([fly(0, 0), fly(5, 1), fly(5, 1)]) == [fly(5, 1)]
  expect shortened([fly(2, 1, 3), fly(4, 2, 6), fly(10, 5, 15)]) == [fly(10, 5, 15)]
}

test "a turn, a reversal and a change of slope are kept, however slight" {
  expect is_kept([fly(5_000_000, 0), fly(10_000_000, 1)])
  expect is_kept([fly(10, 0), fly(5, 0)])
  expect is_kept([fly(10, 0), fly(0, 0)])
  expect is_kept([fly(10, 0), fly(-10, 0)])
  expect is_kept([fly(10, 0), fly(20, 0, 1)])
}

test "a point on a straight leg is kept if something happens there" {
  expect is_kept([fly(1, 0), :set(:speed(20)), fly(2, 0)])
  expect is_kept([fly(1, 0), :set(:lights(:on)), fly(2, 0)])
  expect is_kept([fly(1, 0), :act(:drop), :act(:drop), fly(2, 0)])
}

test "changes that nothing uses are removed" {
  expect shortened([:set(:speed(28)), fly(1, 0), :set(:speed(20))]) == [fly(1, 0)]
  expect shortened([fly(1, 0), :set(:speed(20)), fly(1, 0), :set(:speed(28)), fly(2, 0)])
    == [fly(2, 0)]
}

// The strip is hidden from the first kilometre of the way north.
fn walled_strip() -> Conditions {
  Conditions {
    aircraft: sample_aircraft(),
    wind: Wind(0, 0),
    sites: [base, place("strip", 1000, 4000)],
    zones: [block("wall", (500, 0), (600, 2499))],
  }
}

test "a point stays just when the stretch after it would lose its best clear site" {
  expect shortened([fly(0, 500), fly(0, 1000), fly(0, 3000), fly(0, 4000)], walled_strip())
    == [fly(0, 1000), fly(0, 4000)]
  expect shortened([fly(0, 500), fly(0, 4000)], walled_strip()) == [fly(0, 4000)]
}

test "a point is removed if the stretch after it has no clear site, or can't be flown" {
  var day = walled_strip()
  expect shortened([fly(0, 1000), fly(0, 4000)], day).size == 2
  match each(0..3) {
    0 => day.zones.push(block("mast", (0, 3000), (1, 3001)))
    1 => day.aircraft.defaults.speed = 21
    else => day.wind = Wind(0, 25)
  }

  expect shortened([fly(0, 1000), fly(0, 4000)], day) == [fly(0, 4000)]
}

test "a point is judged with the load that's on board" {
  // From the end, the hill costs 1 Wh more than the strip when loaded, and 1 Wh less when empty.
  var day = walled_strip()
  day.sites.push(place("hill", 0, 4000, 60))
  entries = [Entry.act(:drop), fly(0, 1000), fly(0, 4000)]
  expect shortened(entries, day, parcels: 2) == entries
  expect shortened(entries, day, parcels: 1) == [:act(:drop), fly(0, 4000)]
}

fn choices() -> List<FallbackChoice> { [:automatic, naming(base), naming(place("twin", 0, 0))] }

test "a point on a straight leg stays just when the choice of fallback changes there" {
  (first, second) = (choices()[each(0..3)], choices()[each(0..3)])
  entries = [fly(1, 0, choice: first), fly(2, 0, choice: second)]
  expect shortened(entries) == if first == second { entries[1..] } else { entries[..] }
}

test "the choice on a flight to where the aircraft already is has no effect" {
  (choice, unused) = (choices()[each(0..3)], choices()[each(0..3)])
  expect shortened([
    fly(1, 0, choice: choice),
    fly(1, 0, choice: unused),
    fly(2, 0, choice: choice),
  ]) == [fly(2, 0, choice: choice)]
}

test "zones never keep a point between two stretches with the same named site" {
  day = walled_strip()
  choice = naming(day.sites[each(0, 1)])
  expect shortened([fly(0, 1000, choice: choice), fly(0, 4000, choice: choice)], day)
    == [fly(0, 4000, choice: choice)]
}

// The model flies a list in the smallest steps that land on whole metres. Two lists have the same
// path, settings and choices of fallback just when they have the same steps.
data Tick {
  east: Int,
  north: Int,
  altitude: Int,
  speed: Int,
  lights: Lights,
  action: Action?,
  choice: FallbackChoice? = none,
}

fn ticks(entries: [Entry]) -> List<Tick> {
  var now = Tick { east: 0, north: 0, altitude: 0, speed: 28, lights: :off, action: none }
  var seen = List<Tick>()
  for entry in entries {
    match entry {
      :set(:speed(speed)) => now.speed = speed
      :set(:lights(lights)) => now.lights = lights
      :act(action) => seen.push(Tick { ..now, action })
      :fly(place, choice) => {
        east = place.position.east - now.east
        north = place.position.north - now.north
        up = place.position.altitude - now.altitude
        steps = east.gcd(north).gcd(up)
        for _ in 0..steps {
          now.east += east / steps
          now.north += north / steps
          now.altitude += up / steps
          seen.push(Tick { ..now, choice })
        }
      }
    }
  }

  seen
}

// Moves are short and relative, so that they often line up.
type Shift = Int where -1 <= it <= 2
type ChoiceNumber = Int where 0 <= it < 3

type Step =
  | level(Shift, Shift)
  | slope(Shift, Shift)
  | again
  | fast
  | slow
  | light(Lights)
  | drop
  | choose(ChoiceNumber)

fn entries_of(steps: [Step]) -> List<Entry> {
  var at = (0, 0, 0), shift = (1, 0, 0), entries = List<Entry>(), choice = FallbackChoice.automatic
  for step in steps {
    match step {
      :level(east, north) => shift = (east, north, 0)
      :slope(east, up) => shift = (east, 0, up)
      :again => {}
      :fast => entries.push(:set(:speed(28)))
      :slow => entries.push(:set(:speed(20)))
      :light(lights) => entries.push(:set(:lights(lights)))
      :drop => entries.push(:act(:drop))
      :choose(number) => choice = choices()[number]
    }

    if step is :level(_, _) | :slope(_, _) | :again {
      at = (at.0 + shift.0, at.1 + shift.1, at.2 + shift.2)
      entries.push(fly(at.0, at.1, at.2, choice))
    }
  }

  entries
}

test "the short list flies the same steps, and needs every entry that it has" (steps: List<Step>) {
  entries = entries_of(steps)
  short = shortened(entries)
  expect ticks(short) == ticks(entries)
  for at in 0..short.size {
    var fewer = copy short
    _ = fewer.remove(at)
    expect ticks(fewer) != ticks(entries)
  }
}
