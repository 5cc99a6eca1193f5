// Works out every word that the command should print for a generated aircraft, wind and mission.
// It's written from README.md, and shares no code with the program. It rounds as README.md says, so
// it needs no tolerance. energy_model.tests checks that the rounding does no harm.
import random { Rng }
import server/scenarios
import /src/test_support/chance { between, one_in, pick }
import /src/test_support/command { file, run }
import /src/test_support/random_missions {
  Draft, Mode, Point, Spot, Weather, draw_draft, draw_route_point, draw_straight_draft,
  draw_weather, lights_text, speeds, tenths_text,
}
import ./expansion_model { Move, written_flight }
import ./zone_model { Barrier, draw_barrier }

data ByLoad { loaded: Int, empty: Int }

// Energies are in thousandths of a Wh, as the file has them.
data Craft {
  entries: Int,
  battery: Int,
  reserve: Int,
  launch: Int,
  landing: Int,
  climb: ByLoad,
  watts: Map<Int, ByLoad>,
  defaults: Mode,
}

const millijoules = 3600  // In a thousandth of a Wh.

fn draw_by_load(edit rng: Rng, low: Int, high: Int) -> ByLoad {
  (one, other) = (between(edit rng, low, high), between(edit rng, low, high))
  ByLoad { loaded: max(one, other), empty: min(one, other) }
}

fn draw_craft(edit rng: Rng) -> Craft {
  defaults = Mode { speed: pick(edit rng, speeds), is_lit: one_in(edit rng, 2) }
  known = speeds.filter(speed => speed == defaults.speed or not one_in(edit rng, 15))
  Craft {
    entries: if one_in(edit rng, 6) { between(edit rng, 1, 15) } else { 1000 },
    battery: between(edit rng, 60_000, 500_000),
    reserve: between(edit rng, 0, 80_000),
    launch: between(edit rng, 0, 20_000),
    landing: between(edit rng, 0, 20_000),
    climb: draw_by_load(edit rng, 0, 150),
    watts: Map.of(known, speed => (speed, draw_by_load(edit rng, 200, 600))),
    defaults,
  }
}

fn watt_hours(thousandths: Int) -> Text {
  "{thousandths / 1000}.{(thousandths % 1000).zero_pad(3)}".without_trailing_zeros()
}

fn Craft.file(self, edit rng: Rng) -> Text {
  var lines: List<Text> = [
    "entries {@entries}",
    "battery {watt_hours(@battery)} Wh",
    "reserve {watt_hours(@reserve)} Wh",
    "launch {watt_hours(@launch)} Wh",
    "landing {watt_hours(@landing)} Wh",
    "climb loaded {watt_hours(@climb.loaded)} empty {watt_hours(@climb.empty)} Wh/m",
    "default speed {@defaults.speed}",
    "default {lights_text(@defaults.is_lit)}",
  ]

  for speed, watts in @watts {
    lines.push("speed {speed} m/s loaded {watts.loaded} empty {watts.empty} W")
  }

  rng.shuffle(edit lines)
  lines.join("\n") + "\n"
}

// The smallest step in whole metres that leads from one point to another.
fn direction(from: Point, to: Point) -> (Int, Int, Int) {
  (east, north, up) = (to.east - from.east, to.north - from.north, to.altitude - from.altitude)
  steps = east.gcd(north).gcd(up)
  (east / steps, north / steps, up / steps)
}

// Leaves out the legs that go nowhere, and joins those that carry straight on with the same choice
// of fallback, unless `stays` says otherwise. That's given the joined leg's start, the point, the
// move after it and the drops so far.
fn straightened(
  launch: Point,
  moves: [Move],
  stays: fn(Point, Point, Move, Int) -> Bool,
) -> List<Move> {
  var kept = List<Move>()
  var from = launch
  var at = launch
  var course: ((Int, Int, Int), Mode, Spot?)? = none
  for move in moves {
    if move.deed is :fly(spot) {
      if spot.at == at { continue }
      next = (direction(at, spot.at), move.mode, move.named)
      if course == next and not stays(from, at, move, kept.count(done => done.deed is :drop)) {
        _ = kept.pop()
      } else {
        from = at
      }

      (at, course) = (spot.at, next)
    } else {
      course = none
    }

    kept.push(move)
  }

  kept
}

type Entry = setting(Text) | move(Move)

fn entries_of(defaults: Mode, moves: [Move]) -> List<Entry> {
  var entries = List<Entry>(), mode = defaults
  for move in moves {
    if move.mode.speed != mode.speed { entries.push(:setting("speed {move.mode.speed}")) }
    if move.mode.is_lit != mode.is_lit { entries.push(:setting(lights_text(move.mode.is_lit))) }
    entries.push(:move(move))
    mode = move.mode
  }

  entries
}

// The wind triangle gives a t² + 2 b t = c. Its root is worked out in floats, and the last
// millisecond is settled in whole numbers. Speeds are in hundredths of a mm/s.
fn milliseconds(from: Point, to: Point, speed: Int, wind: Weather) -> Int {
  towards = F64(wind.from + 180).to_radians()
  wind_east = nearest(F64(wind.tenths * 10_000) * towards.sin())
  wind_north = nearest(F64(wind.tenths * 10_000) * towards.cos())
  (east, north) = (to.east - from.east, to.north - from.north)
  kept_back = if wind.tenths == 0 or wind.from is 0 | 90 | 180 | 270 | 360 { 0 } else { 1 }
  a = (speed * 100_000 - kept_back).pow(2) - wind_east.pow(2) - wind_north.pow(2)
  b = east * wind_east + north * wind_north
  c = east.pow(2) + north.pow(2)
  root = ((F64(b).powi(2) + F64(a) * F64(c)).sqrt() - F64(b)) / F64(a)
  time = nearest(root * 1e8)
  is_enough = (i128(a) * time + i128(b) * 200_000_000) * time >= i128(c) * 10_000_000_000_000_000
  if is_enough { time } else { time + 1 }
}

fn nearest(number: F64) -> Int { number.round().to_int() else panic("that's a small number") }

data Refused { message: Text }

// `charge` is in millijoules.
data Drone {
  craft: Craft,
  wind: Weather,
  zones: List<Barrier>,
  at: Point,
  parcels: Int,
  time: Int = 0,
  charge: Int,
}

fn Drone.fly(edit self, to: Point, speed: Int) {
  time = milliseconds(@at, to, speed, @wind)
  watts = if @parcels > 0 { @craft.watts[speed].loaded } else { @craft.watts[speed].empty }
  climb = if @parcels > 0 { @craft.climb.loaded } else { @craft.climb.empty }
  @charge -= watts * time + millijoules * climb * max(to.altitude - @at.altitude, 0)
  @time += time
  @at = to
}

fn Drone.charge_after_diverting(self, site: Spot, speed: Int) -> Int {
  var diverted = copy self
  diverted.fly(site.at, speed)
  diverted.charge - millijoules * @craft.landing
}

fn charge_text(charge: Int) -> Text { tenths_text(charge / (100 * millijoules)) }

fn Drone.cells(self) -> Text {
  seconds = (@time + 999) / 1000
  "{@at.words()} {seconds / 60}:{(seconds % 60).zero_pad(2)} {charge_text(@charge)}"
}

fn Craft.keep_reserve(self, charge: Int, subject: Str) {
  shortfall = millijoules * @reserve - charge
  if shortfall <= 0 { return }
  amount = charge_text(shortfall + 100 * millijoules - 1)
  fail Refused { message: "{subject} {amount} Wh short of the {watt_hours(@reserve)} Wh reserve" }
}

// `entry` is how a refusal begins.
fn Drone.keep_airspeed(self, speed: Int, entry: Str) {
  if not @craft.watts.has(speed) {
    fail Refused { message: "{entry}: the energy table has no row for {speed} m/s" }
  }

  if @wind.tenths >= 10 * speed {
    wind = "the wind, at {tenths_text(@wind.tenths)} m/s"
    fail Refused { message: "{entry}: {wind}, is as fast as the aircraft, at {speed} m/s" }
  }
}

// The sites that leave the most come first.
fn Drone.ranked(self, sites: [Spot], speed: Int) -> List<Spot> {
  sites.sorted_by(site => -@charge_after_diverting(site, speed))
}

// The drone is at the end of a leg that began at `from`.
fn Drone.obstacle(self, from: Point, site: Spot) -> Text? {
  @zones.first_where(zone => zone.cuts_off(from, @at, site.at))?.name
}

fn Drone.best_clear(self, from: Point, sites: [Spot], speed: Int) -> Spot? {
  @ranked(sites, speed).first_where(site => @obstacle(from, site) is none)
}

// Flies a leg, and returns its fallback's cells.
fn Drone.fly_leg(
  edit self,
  to: Point,
  speed: Int,
  sites: [Spot],
  named: Spot?,
  entry: Str,
) -> Text {
  @keep_airspeed(speed, entry)
  from = @at
  for zone in @zones {
    if zone.meets_line(from, to) {
      fail Refused { message: "{entry}: the leg enters zone {zone.name}" }
    }
  }

  @fly(to, speed)
  if named is some(site) {
    subject = "{entry}: the named fallback, {site.name}, is"
    left = @charge_after_diverting(site, speed)
    @craft.keep_reserve(left, subject)
    if @obstacle(from, site) is some(zone) {
      fail Refused { message: "{subject} cut off by zone {zone}" }
    }

    return "{site.name} {charge_text(left)}"
  }

  best = @ranked(sites, speed)[0]
  @craft.keep_reserve(
    @charge_after_diverting(best, speed),
    "{entry}: no fallback is in reach; the best, {best.name}, is",
  )
  if @best_clear(from, sites, speed) is some(site) {
    left = @charge_after_diverting(site, speed)
    if left >= millijoules * @craft.reserve { return "{site.name} {charge_text(left)}" }
  }

  zone = @obstacle(from, best) else panic("the best site has the reserve, so it isn't clear")
  fail Refused {
    message: "{entry}: no fallback is clear and in reach; {best.name} is cut off by zone {zone}",
  }
}

data Case { draft: Draft, craft: Craft, wind: Weather, zones: List<Barrier> = [] }

fn Case.launched(self) -> Drone {
  charge = millijoules * (@craft.battery - @craft.launch)
  Drone {
    craft: @craft,
    wind: @wind,
    zones: @zones,
    at: @draft.launch.at,
    parcels: @draft.parcels,
    charge,
  }
}

fn Case.shortened(self, moves: [Move]) -> List<Move> {
  straightened(@draft.launch.at, moves, (from, point, next, drops) => {
    if next.named is not none { return false }
    :fly(to) = next.deed else panic("a straight leg carries on")
    drone = Drone { ..@launched(), at: to.at, parcels: @draft.parcels - drops }
    drone.keep_airspeed(next.mode.speed, "") catch _ { return false }
    site = drone.best_clear(point, @draft.sites, next.mode.speed) else return false
    drone.obstacle(from, site) is not none
  })
}

fn rows_of(case: Case, entries: [Entry]) -> List<Text> {
  (draft, craft) = (case.draft, case.craft)
  var drone = case.launched()
  for zone in case.zones {
    if zone.meets_line(drone.at, drone.at) {
      fail Refused { message: "the launch is inside zone {zone.name}" }
    }
  }

  craft.keep_reserve(drone.charge, "the launch ends")
  var rows: List<Text> = ["1 launch {draft.launch.name} {drone.cells()}"]
  for entry in entries {
    number = rows.size + 1
    match entry {
      :setting(text) => rows.push("{number} {text}")
      :move(Move { deed: :fly(to), mode, named }) => {
        fallback =
          drone.fly_leg(to.at, mode.speed, draft.sites, named, "entry {number} (fly {to.name})")
        rows.push("{number} fly {to.name} {drone.cells()} {fallback}")
      }
      :move(Move { deed: :drop, mode, .. }) => {
        drone.keep_airspeed(mode.speed, "entry {number} (drop)")
        drone.parcels -= 1
        rows.push("{number} drop {drone.cells()}")
      }
      :move(Move { deed: :land, mode, .. }) => {
        drone.keep_airspeed(mode.speed, "entry {number} (land)")
        drone.charge -= millijoules * craft.landing
        craft.keep_reserve(drone.charge, "entry {number} (land): this ends")
        rows.push("{number} land {drone.cells()}")
      }
    }
  }

  rows
}

// The output's lines, with one space between words.
fn expected_output(case: Case) -> List<Text> {
  (draft, craft, wind) = (case.draft, case.craft, case.wind)
  weather = "wind from {wind.from.zero_pad(3)} at {tenths_text(wind.tenths)} m/s"
  flight = written_flight(draft, craft.defaults, wind) catch e {
    fail Refused { message: "{e.part} has no choice for a {weather}" }
  }

  entries = entries_of(craft.defaults, case.shortened(flight.moves))
  size = 1 + entries.size
  if size > craft.entries {
    fail Refused {
      message: "the shortened list has {size} entries, and the aircraft accepts {craft.entries}",
    }
  }

  var lines: List<Text> = [
    "Mission today, {weather}",
    "Entries: {size} of {craft.entries}",
    "Required reserve: {watt_hours(craft.reserve)} Wh",
  ]

  if case.zones.size > 0 { lines.push("Zones avoided: {case.zones.size}") }
  for choice in flight.choices { lines.push("Chosen for {choice}") }
  lines.append(["", "# Entry East North Alt Time Reserve Fallback Reserve there"])
  lines + rows_of(case, entries)
}

// How many entries were removed depends on how the program expands, so it's left out.
fn without_layout(output: Str) -> List<Text> {
  output.lines().map(line => line.cut('(').0.words().list().join(" "))
}

fn draw_case(edit rng: Rng) -> Case {
  Case { draft: draw_draft(edit rng), craft: draw_craft(edit rng), wind: draw_weather(edit rng) }
}

// Corners and altitudes are on the same grid as the points, so that a zone is often just touched.
fn draw_case_with_zones(edit rng: Rng) -> Case {
  var case = draw_case(edit rng)
  if not one_in(edit rng, 4) { case.draft = draw_straight_draft(edit rng) }
  for at in 0..between(edit rng, 1, 4) {
    var start = draw_route_point(edit rng, 650)
    start.east += pick(edit rng, [-390, -130, 130, 390])
    case.zones.push(draw_barrier(edit rng, "zone{at}", start, pick(edit rng, [65, 130])))
  }

  case
}

fn draw_case_with_fallbacks(edit rng: Rng) -> Case {
  var case = draw_case_with_zones(edit rng)
  case.draft.add_fallbacks(edit rng)
  case
}

// Runs a case, checks all that it prints, and returns its standard error.
fn check_case(edit rng: Rng, case: Case) -> Text {
  files = [
    file("network", case.draft.network_file()),
    file("m", case.draft.mission_file() + case.zones.map(zone => zone.text()).join("")),
  ]

  outcome =
    run(case.craft.file(edit rng), "{case.wind.from}/{tenths_text(case.wind.tenths)}", files)
  expected = expected_output(case) catch refused {
    expect outcome.stderr == "waypoints: refused: {refused.message}\n"
    expect outcome.exit_code == 1 and outcome.stdout.is_empty()
    return outcome.stderr
  }

  expect outcome.stderr == "" and outcome.exit_code == 0
  expect without_layout(outcome.stdout) == expected
  outcome.stderr
}

// `error` is what the command printed on standard error.
data Trial { case: Case, error: Text }

// The seed is fixed, so that a test can count on what its cases reach.
fn check_cases(count: Int, draw: fn(edit Rng) -> Case) -> List<Trial> {
  var rng = random.new(1)
  List.filled_by(count, _ => {
    case = draw(edit rng)
    Trial { error: check_case(edit rng, case), case }
  })
}

// Expects that no mission that's safe as written was refused, but for its length. Returns each of
// those missions with its moves.
fn check_safe_missions(trials: [Trial]) -> List<(Case, List<Move>)> {
  var safe = List<(Case, List<Move>)>()
  for trial in trials {
    case = trial.case
    flight = written_flight(case.draft, case.craft.defaults, case.wind) catch _ { continue }
    moves = straightened(case.draft.launch.at, flight.moves, (_, _, _, _) => true)
    if not case.is_safe(moves) { continue }
    expect trial.error.is_empty() or trial.error.contains("the aircraft accepts")
    safe.push((case, moves))
  }

  safe
}

// Whether the moves keep every rule but the list's length.
fn Case.is_safe(self, moves: [Move]) -> Bool {
  _ = rows_of(self, entries_of(@craft.defaults, moves)) catch _ { return false }
  true
}

// The moves as they'd be if no point stayed for a clear fallback's sake.
fn Case.shortest(self, moves: [Move]) -> List<Move> {
  straightened(@draft.launch.at, moves, (_, _, _, _) => false)
}

fn count_named(moves: [Move]) -> Int { moves.count(move => move.named is not none) }

test "the list is the mission as written, or the refusal is its first problem" (seed: u64)
    with scenarios {
  var rng = random.new(seed)
  var case = if each(false, true) { draw_case_with_zones(edit rng) } else { draw_case(edit rng) }
  if each(false, true) { case.draft.add_fallbacks(edit rng) }
  _ = check_case(edit rng, case)
}

test "the cases are mostly accepted, and reach each kind of refusal" with scenarios {
  set_time_limit(120s)
  errors = check_cases(1000, draw_case).map(trial => trial.error)
  expect errors.count(error => error.is_empty()) > 500
  for reason in [
    "no choice", "accepts", "the launch", "no row", "as fast as", "no fallback", "this ends",
  ] {
    expect errors.any(error => error.contains(reason))
  }

  for action in ["drop", "land"] {
    expect errors.any(error => error.contains("({action}): the energy table"))
    expect errors.any(error => error.contains("({action}): the wind"))
  }
}

test "with zones, a mission that's safe as written is refused only for its length" with scenarios {
  set_time_limit(120s)
  trials = check_cases(1500, draw_case_with_zones)
  safe = check_safe_missions(trials)

  // The cases have to reach what's being tested.
  saved_by_a_point = safe.count(((case, moves)) => not case.is_safe(case.shortest(moves)))
  expect saved_by_a_point >= 5
  expect trials.count(trial => trial.error.is_empty()) > 300
  for reason in [
    "the launch is inside",
    "the leg enters",
    "is cut off",
    "no fallback is in reach",
  ] {
    expect trials.any(trial => trial.error.contains(reason))
  }
}

test "with named fallbacks too, a mission that's safe as written is refused only for its length"
    with scenarios {
  set_time_limit(120s)
  trials = check_cases(1000, draw_case_with_fallbacks)
  safe = check_safe_missions(trials)

  // The cases have to reach what's being tested.
  joined = safe.count(((case, moves)) => count_named(case.shortest(moves)) < count_named(moves))
  split = safe.count(((case, moves)) => {
    unnamed = moves.map(move => Move { ..move, named: none })
    case.shortest(unnamed).size < case.shortest(moves).size
  })

  expect joined >= 50 and split >= 50
  for ending in ["Wh reserve", "is cut off by zone"] {
    expect trials.any(
      trial => trial.error.contains("the named fallback") and trial.error.contains(ending)
    )
  }
}
