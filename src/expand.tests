import random
import ./mission_file { read_program }
import ./source { Source }
import ./test_models/expansion_model { Flight, Move, written_flight }
import ./test_support/random_missions { Draft, Mode, Point, Spot, draw_draft, draw_weather }
import ./wind { Tenths }

const network =
  "site base 0 0 1500; point a 0 1000 1600; point b 500 2000 1600; point c 0 3000 1700"

// Lines are separated by semicolons, to keep each case short.
fn expansion_of(parts: Str, steps: Str, wind: Wind) -> Expansion {
  text = "{network}; {parts}; mission m; launch base parcels 1; {steps}; land base; end"
  program = read_program([Source { name: "m", text: text.replace(";", "\n") }])
  expand(program, Settings { speed: 25, lights: :off }, wind)
}

fn route_of(parts: Str, steps: Str) -> Route { expansion_of(parts, steps, Wind(0, 0)).route }

// Names each point with the speed of the leg to it, and a star if its lights are on.
fn legs(parts: Str, steps: Str) -> List<Text> {
  var speed = 25, star = "", names = List<Text>()
  for entry in route_of(parts, steps).entries {
    match entry {
      :set(:speed(next)) => speed = next
      :set(:lights(lights)) => star = if lights is :on { "*" } else { "" }
      :fly(place, _) => names.push("{place.name} {speed}{star}")
      :act(action) => names.push(action.name)
    }
  }

  names
}

const valley = "corridor valley; fly a; speed 20; fly b; lights on; fly c; end"

test "a corridor starts with its user's settings, and puts them back" {
  expect legs(valley, "speed 30; follow valley") == ["a 30", "b 20", "c 20*", "base 30", "land"]
}

test "a reversed corridor keeps the settings between its points" {
  expect legs(valley, "speed 30; follow valley reversed")
    == ["c 30", "b 20*", "a 20", "base 30", "land"]
}

test "corridors nest, and reversing twice gives the original" {
  parts = "{valley}; corridor back; follow valley reversed; end"
  expect legs(parts, "follow back reversed") == legs(parts, "follow valley")
}

table CorridorLine | text: Str {
  a                | "fly a"
  b                | "fly b"
  slow             | "speed 20"
  fast             | "speed 30"
  lit              | "lights on"
  forward          | "follow valley"
  backward         | "follow valley reversed"
}

test "any corridor has the same stretches in both directions" (lines: List<CorridorLine>) {
  parts = "{valley}; corridor any; fly c; {lines.map(line => line.text).join(";")}; end"
  out = legs(parts, "follow any").map(leg => leg.words().map(word => "{word}"))
  back = legs(parts, "follow any reversed").map(leg => leg.words().map(word => "{word}"))
  points = out.size - 2
  expect back.size == out.size and back[points..] == out[points..]
  for at in 0..points { expect back[at][0] == out[points - 1 - at][0] }
  expect back[0][1] == out[0][1]
  for at in 1..points { expect back[at][1] == out[points - at][1] }
}

// Each corridor follows the one before it `times` times.
fn nested(depth: Int, times: Int) -> Text {
  var parts = "corridor c1; fly a; end"
  for level in 2..=depth {
    parts.add("; corridor c{level}; {"follow c{level - 1};".repeat(times)} end")
  }

  parts
}

test "a mission that would exhaust memory is refused" {
  set_time_limit(120s)
  expect route_of(nested(100, 1), "follow c100").entries.size == 3
  expect route_of(nested(101, 1), "follow c101") fails Problem.too_deep
  expect route_of(nested(60, 2), "follow c60") fails Problem.too_large
}

const ring = "pattern ring; offset 100 0 0; speed 20; offset 0 100 0; end"

test "each lap of a hold closes at its first point, and has the same settings" {
  lap: List<Text> = ["a/ring/1 25", "a/ring/2 20", "a/ring/1 20"]
  expect legs(ring, "hold ring at a laps 2") == lap + lap + ["base 25", "land"]
}

test "an approach is measured from the place that it delivers to" {
  pass = "approach pass; lights on; offset -300 40 60; speed 20; offset 1 2 30; drop; end"
  expect legs(pass, "deliver pass at b")
    == ["b/pass/1 25*", "b/pass/2 20*", "drop", "base 25", "land"]
  expect route_of(pass, "deliver pass at b").entries[1] == :fly(
    Place { name: "b/pass/1", position: Position { east: 200, north: 2040, altitude: 1660 } },
    :automatic,
  )
}

test "an offset moves each way along each axis" {
  (east, north, up) = (each(-7, 7), each(-20, 20), each(-300, 300))
  pass = "approach pass; offset {east} {north} {up}; drop; end"
  expect route_of(pass, "deliver pass at b").entries[0] == :fly(
    Place {
      name: "b/pass/1",
      position: Position { east: 500 + east, north: 2000 + north, altitude: 1600 + up },
    },
    :automatic,
  )
}

test "an offset may reach each edge of the map, but not pass it" {
  sign = each(-1, 1)
  corner = "point corner {sign * 9_999_999} {sign * 9_999_999} {sign * 19_999}"
  within = "{corner}; approach pass; offset {sign} {sign} {sign}; drop; end"
  expect route_of(within, "deliver pass at corner") succeeds

  shift = each("{2 * sign} 0 0", "0 {2 * sign} 0", "0 0 {2 * sign}")
  beyond = "{corner}; approach pass; offset {shift}; drop; end"
  expect route_of(beyond, "deliver pass at corner") fails Problem.off_the_map("corner/pass/1")
}

test "endless laps, and points off the map, are refused" {
  set_time_limit(120s)
  expect route_of(ring, "hold ring at a laps 9223372036854775807") fails Problem.too_large
  expect route_of(
    "{ring}; point edge 10000000 0 0",
    "hold ring at edge laps 1",
  ) fails Problem.off_the_map("edge/ring/1")
}

const windy = """
  corridor windy
  when wind up to 2; fly a
  when wind from 315 to 45 up to 10; fly b
  when wind from 45 to 180; fly c
  """

fn chosen(parts: Str, wind: Wind) -> Text {
  :fly(place, _) =
    expansion_of(parts, "follow windy", wind).route.entries[0] else panic("that's a point")
  place.name
}

test "the first choice that suits the wind is flown" {
  expect chosen("{windy}; end", Wind(each(0, 90, 270), 2)) == "a"
  expect chosen("{windy}; end", Wind(each(315, 360, 0, 45), 10)) == "b"
  expect chosen("{windy}; end", Wind(each(45, 180), 10.1)) == "c"
  expect chosen("{windy}; otherwise; fly base; end", Wind(270, 2.1)) == "base"
}

test "a part with no choice for the wind is refused, but only if it's used" {
  expect chosen("{windy}; end", Wind(44, 10.1)) fails Problem.no_choice("corridor windy")
  expect expansion_of("{windy}; end", "", Wind(44, 10.1)).choices.is_empty()
}

test "each choice that was made is listed once" {
  parts = """
    {windy}; end; {valley}
    pattern ring; when wind up to 1; offset 0 0 0; offset 1 0 0; otherwise; offset 0 0 0; offset 2 0 0; end
    approach pass; when wind from 0 to 90; offset 0 0 9; drop; end
    """
  steps =
    "follow valley; follow windy; hold ring at a laps 2; deliver pass at a; follow windy reversed"
  expect expansion_of(parts, steps, Wind(90, 5)).choices == [
    "corridor windy: when wind from 45 to 180",
    "pattern ring: otherwise",
    "approach pass: when wind from 0 to 90",
  ]
}

fn spot_of(place: Place) -> Spot {
  Position { east, north, altitude } = place.position
  Spot { name: place.name, at: Point { east, north, altitude } }
}

fn flight_of(expansion: Expansion, defaults: Mode) -> Flight {
  var mode = defaults, moves = List<Move>()
  for entry in expansion.route.entries {
    match entry {
      :set(:speed(speed)) => mode.speed = speed
      :set(:lights(lights)) => mode.is_lit = lights is :on
      :act(:drop) => moves.push(Move { deed: :drop, mode })
      :act(:land) => moves.push(Move { deed: :land, mode })
      :fly(place, :automatic) => moves.push(Move { deed: :fly(spot_of(place)), mode })
      :fly(place, :named(site)) =>
        moves.push(Move { deed: :fly(spot_of(place)), mode, named: spot_of(site.value) })
    }
  }

  Flight { moves, choices: expansion.choices }
}

test "any mission expands to the flight that was written" (seed: u64, defaults: Settings) {
  var rng = random.new(seed)
  var draft = draw_draft(edit rng)
  weather = draw_weather(edit rng)
  if each(false, true) { draft.add_fallbacks(edit rng) }
  program = read_program([Source { name: "m", text: draft.network_file() + draft.mission_file() }])
  wind = Wind(weather.from, Tenths.units(weather.tenths))
  mode = Mode { speed: defaults.speed, is_lit: defaults.lights is :on }
  written = written_flight(draft, mode, weather) catch e {
    expect expand(program, defaults, wind) fails Problem.no_choice(e.part)
    return
  }

  expect flight_of(expand(program, defaults, wind), mode) == written
}

// Returns none if a part has no choice for the wind.
fn entries_without_choices(draft: Draft, wind: Wind) -> List<Entry>? {
  program = read_program([Source { name: "m", text: draft.network_file() + draft.mission_file() }])
  expansion = expand(program, Settings { speed: 25, lights: :off }, wind) catch _ { return none }
  expansion.route.entries.map(entry => if entry is :fly(place, _) {
    Entry.fly(place, :automatic)
  } else {
    entry
  })
}

test "fallback lines add no entry, and change no point or setting" (seed: u64) {
  var rng = random.new(seed), draft = draw_draft(edit rng)
  weather = draw_weather(edit rng)
  wind = Wind(weather.from, Tenths.units(weather.tenths))
  plain = entries_without_choices(draft, wind)
  draft.add_fallbacks(edit rng)
  expect entries_without_choices(draft, wind) == plain
}
