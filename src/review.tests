// Works out every word that the command should print for a generated aircraft, wind and mission.
// It's written from README.md, and shares no code with the program. It rounds as README.md says, so
// it needs no tolerance. model.tests checks that the rounding does no harm.
import random { Rng }
import server/scenarios { run_command, write_file }
import ./drafts {
  Deed, Draft, Mode, Move, Point, Spot, Weather, between, draw_draft, draw_weather, lights_text,
  one_in, pick, speeds, tenths_text,
}
import ./main

data ByLoad { loaded: Int, empty: Int }

// Energies are in thousandths of a Wh, as the file has them.
data Craft {
  entries: Int,
  battery: Int,
  reserve: Int,
  launch: Int,
  landing: Int,
  climb: ByLoad,
  watts: Map<Int, ByLoad>,
  defaults: Mode,
}

const millijoules = 3600  // In a thousandth of a Wh.

fn draw_by_load(edit rng: Rng, low: Int, high: Int) -> ByLoad {
  ByLoad { loaded: between(edit rng, low, high), empty: between(edit rng, low, high) }
}

fn draw_craft(edit rng: Rng) -> Craft {
  defaults = Mode { speed: pick(edit rng, speeds), is_lit: one_in(edit rng, 2) }
  known = speeds.filter(speed => speed == defaults.speed or not one_in(edit rng, 15))
  Craft {
    entries: if one_in(edit rng, 6) { between(edit rng, 1, 15) } else { 1000 },
    battery: between(edit rng, 60_000, 500_000),
    reserve: between(edit rng, 0, 80_000),
    launch: between(edit rng, 0, 20_000),
    landing: between(edit rng, 0, 20_000),
    climb: draw_by_load(edit rng, 0, 150),
    watts: Map.of(known, speed => (speed, draw_by_load(edit rng, 200, 600))),
    defaults,
  }
}

fn watt_hours(thousandths: Int) -> Text {
  "{thousandths / 1000}.{(thousandths % 1000).zero_pad(3)}".without_trailing_zeros()
}

fn Craft.file(self, edit rng: Rng) -> Text {
  var lines: List<Text> = [
    "entries {@entries}",
    "battery {watt_hours(@battery)} Wh",
    "reserve {watt_hours(@reserve)} Wh",
    "launch {watt_hours(@launch)} Wh",
    "landing {watt_hours(@landing)} Wh",
    "climb loaded {watt_hours(@climb.loaded)} empty {watt_hours(@climb.empty)} Wh/m",
    "default speed {@defaults.speed}",
    "default {lights_text(@defaults.is_lit)}",
  ]

  for speed, watts in @watts {
    lines.push("speed {speed} m/s loaded {watts.loaded} empty {watts.empty} W")
  }

  rng.shuffle(edit lines)
  lines.join("\n")
}

// The smallest step in whole metres that leads from one point to another.
fn direction(from: Point, to: Point) -> (Int, Int, Int) {
  (east, north, up) = (to.east - from.east, to.north - from.north, to.altitude - from.altitude)
  steps = east.gcd(north).gcd(up)
  (east / steps, north / steps, up / steps)
}

// Leaves out the legs that go nowhere, and joins those that carry straight on.
fn straightened(launch: Point, moves: [Move]) -> List<Move> {
  var kept = List<Move>(), at = launch, course: ((Int, Int, Int), Mode)? = none
  for move in moves {
    if move.deed is :fly(spot) {
      if spot.at == at { continue }
      next = (direction(at, spot.at), move.mode)
      if course == next { _ = kept.pop() }
      (at, course) = (spot.at, next)
    } else {
      course = none
    }

    kept.push(move)
  }

  kept
}

type Entry = setting(Text) | move(Move)

fn entries_of(defaults: Mode, moves: [Move]) -> List<Entry> {
  var entries = List<Entry>(), mode = defaults
  for move in moves {
    if move.mode.speed != mode.speed { entries.push(:setting("speed {move.mode.speed}")) }
    if move.mode.is_lit != mode.is_lit { entries.push(:setting(lights_text(move.mode.is_lit))) }
    entries.push(:move(move))
    mode = move.mode
  }

  entries
}

// The wind triangle gives a t² + 2 b t = c. Its root is worked out in floats, and the last
// millisecond is settled in whole numbers. Speeds are in hundredths of a mm/s.
fn milliseconds(from: Point, to: Point, speed: Int, wind: Weather) -> Int {
  towards = F64(wind.from + 180).to_radians()
  wind_east = nearest(F64(wind.tenths * 10_000) * towards.sin())
  wind_north = nearest(F64(wind.tenths * 10_000) * towards.cos())
  (east, north) = (to.east - from.east, to.north - from.north)
  kept_back = if wind.tenths == 0 or wind.from is 0 | 90 | 180 | 270 | 360 { 0 } else { 1 }
  a = (speed * 100_000 - kept_back).pow(2) - wind_east.pow(2) - wind_north.pow(2)
  b = east * wind_east + north * wind_north
  c = east.pow(2) + north.pow(2)
  root = ((F64(b).powi(2) + F64(a) * F64(c)).sqrt() - F64(b)) / F64(a)
  time = nearest(root * 1e8)
  is_enough = (i128(a) * time + i128(b) * 200_000_000) * time >= i128(c) * 10_000_000_000_000_000
  if is_enough { time } else { time + 1 }
}

fn nearest(number: F64) -> Int { number.round().to_int() else panic("that's a small number") }

data Refused { message: Text }

// `charge` is in millijoules.
data Drone { craft: Craft, wind: Weather, at: Point, parcels: Int, time: Int = 0, charge: Int }

fn Drone.fly(edit self, to: Point, speed: Int) {
  time = milliseconds(@at, to, speed, @wind)
  watts = if @parcels > 0 { @craft.watts[speed].loaded } else { @craft.watts[speed].empty }
  climb = if @parcels > 0 { @craft.climb.loaded } else { @craft.climb.empty }
  @charge -= watts * time + millijoules * climb * max(to.altitude - @at.altitude, 0)
  @time += time
  @at = to
}

fn Drone.charge_after_diverting(self, site: Spot, speed: Int) -> Int {
  var diverted = copy self
  diverted.fly(site.at, speed)
  diverted.charge - millijoules * @craft.landing
}

fn charge_text(charge: Int) -> Text { tenths_text(charge / (100 * millijoules)) }

fn Drone.cells(self) -> Text {
  seconds = (@time + 999) / 1000
  "{@at.words()} {seconds / 60}:{(seconds % 60).zero_pad(2)} {charge_text(@charge)}"
}

fn Craft.keep_reserve(self, charge: Int, subject: Str) {
  shortfall = millijoules * @reserve - charge
  if shortfall <= 0 { return }
  amount = charge_text(shortfall + 100 * millijoules - 1)
  fail Refused { message: "{subject} {amount} Wh short of the {watt_hours(@reserve)} Wh reserve" }
}

// `entry` is how a refusal begins.
fn Drone.keep_airspeed(self, speed: Int, entry: Str) {
  if not @craft.watts.has(speed) {
    fail Refused { message: "{entry}: the energy table has no row for {speed} m/s" }
  }

  if @wind.tenths >= 10 * speed {
    wind = "the wind, at {tenths_text(@wind.tenths)} m/s"
    fail Refused { message: "{entry}: {wind}, is as fast as the aircraft, at {speed} m/s" }
  }
}

// Flies a leg, and returns its fallback's cells.
fn Drone.fly_leg(edit self, to: Point, speed: Int, sites: [Spot], entry: Str) -> Text {
  @keep_airspeed(speed, entry)
  @fly(to, speed)
  best = sites.sorted_by(site => -@charge_after_diverting(site, speed))[0]
  left = @charge_after_diverting(best, speed)
  @craft.keep_reserve(left, "{entry}: no fallback is in reach; the best, {best.name}, is")
  "{best.name} {charge_text(left)}"
}

fn rows_of(draft: Draft, craft: Craft, wind: Weather, entries: [Entry]) -> List<Text> {
  charge = millijoules * (craft.battery - craft.launch)
  craft.keep_reserve(charge, "the launch ends")
  var drone = Drone { craft, wind, at: draft.launch.at, parcels: draft.parcels, charge }
  var rows: List<Text> = ["1 launch {draft.launch.name} {drone.cells()}"]
  for entry in entries {
    number = rows.size + 1
    match entry {
      :setting(text) => rows.push("{number} {text}")
      :move(Move { deed: :fly(to), mode }) => {
        fallback = drone.fly_leg(to.at, mode.speed, draft.sites, "entry {number} (fly {to.name})")
        rows.push("{number} fly {to.name} {drone.cells()} {fallback}")
      }
      :move(Move { deed: :drop, mode }) => {
        drone.keep_airspeed(mode.speed, "entry {number} (drop)")
        drone.parcels -= 1
        rows.push("{number} drop {drone.cells()}")
      }
      :move(Move { deed: :land, mode }) => {
        drone.keep_airspeed(mode.speed, "entry {number} (land)")
        drone.charge -= millijoules * craft.landing
        craft.keep_reserve(drone.charge, "entry {number} (land): this ends")
        rows.push("{number} land {drone.cells()}")
      }
    }
  }

  rows
}

// The output's lines, with one space between words.
fn expected_review(draft: Draft, craft: Craft, wind: Weather) -> List<Text> {
  weather = "wind from {wind.from.zero_pad(3)} at {tenths_text(wind.tenths)} m/s"
  flight = draft.flight(craft.defaults, wind) catch e {
    fail Refused { message: "{e.part} has no choice for a {weather}" }
  }

  entries = entries_of(craft.defaults, straightened(draft.launch.at, flight.moves))
  size = 1 + entries.size
  if size > craft.entries {
    fail Refused {
      message: "the shortened list has {size} entries, and the aircraft accepts {craft.entries}",
    }
  }

  var lines: List<Text> = [
    "Mission today, {weather}",
    "Entries: {size} of {craft.entries}",
    "Required reserve: {watt_hours(craft.reserve)} Wh",
  ]

  for choice in flight.choices { lines.push("Chosen for {choice}") }
  lines.append(["", "# Entry East North Alt Time Reserve Fallback Reserve there"])
  lines + rows_of(draft, craft, wind, entries)
}

// How many entries were removed depends on how the program expands, so it's left out.
fn without_layout(output: Str) -> List<Text> {
  output.lines().map(line => line.cut('(').0.words().list().join(" "))
}

// Runs a generated case, checks all that it prints, and returns its standard error.
fn run_case(edit rng: Rng) -> Text {
  (draft, craft, wind) = (draw_draft(edit rng), draw_craft(edit rng), draw_weather(edit rng))
  write_file("a", craft.file(edit rng))
  write_file("network", draft.network_file())
  write_file("m", draft.mission_file())
  run = run_command("--aircraft a --wind {wind.from}/{tenths_text(wind.tenths)} network m")
  expected = expected_review(draft, craft, wind) catch refused {
    expect run.stderr == "waypoints: refused: {refused.message}\n"
    expect run.exit_code == 1 and run.stdout.is_empty()
    return run.stderr
  }

  expect run.stderr == "" and run.exit_code == 0
  expect without_layout(run.stdout) == expected
  run.stderr
}

test "the list is the mission as written, or the refusal is its first problem" (seed: u64)
    with scenarios {
  var rng = random.new(seed)
  scenarios.run(main.main, autostart: false, () => { _ = run_case(edit rng) })
}

test "the cases are mostly accepted, and reach each kind of refusal" with scenarios {
  set_time_limit(120s)
  var rng = random.new(1)
  scenarios.run(main.main, autostart: false, () => {
    errors = List.filled_by(1000, _ => run_case(edit rng))
    expect errors.count(error => error.is_empty()) > 500
    for reason in [
      "no choice", "accepts", "the launch", "no row", "as fast as", "no fallback", "this ends",
    ] {
      expect errors.any(error => error.contains(reason))
    }

    for action in ["drop", "land"] {
      expect errors.any(error => error.contains("({action}): the energy table"))
      expect errors.any(error => error.contains("({action}): the wind"))
    }
  })
}
