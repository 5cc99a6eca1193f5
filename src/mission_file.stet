// Reads the files that describe places, zones and a mission. A name has to be defined before it's
// used.
import ./mission { Choice, Library, LocalStep, Mission, Offset, Part, Program, Step }
import ./route { Altitude, Change, Coordinate, Place, Position, max_altitude, max_coordinate }
import ./source { Line, Mistake, Source }
import ./wind { Tenths, WindRange, WindSpeed }
import ./zone { Corner, Flaw, Heights, Zone }

const top_forms: List<Text> = [
  "site NAME EAST NORTH ALTITUDE",
  "point NAME EAST NORTH ALTITUDE",
  "corridor NAME",
  "pattern NAME",
  "approach NAME",
  "zone NAME",
  "zone NAME below ALTITUDE",
  "zone NAME above ALTITUDE",
  "mission NAME",
]

const setting_forms: List<Text> = ["speed SPEED", "lights on|off"]
const corridor_forms: List<Text> = ["fly PLACE", "follow CORRIDOR", "follow CORRIDOR reversed"]

const mission_forms: List<Text> = [
  "hold PATTERN at PLACE laps COUNT",
  "deliver APPROACH at PLACE",
  "fallback to SITE",
  "fallback automatic",
]

const pattern_forms: List<Text> = ["offset EAST NORTH UP"]
const approach_forms: List<Text> = ["offset EAST NORTH UP", "drop"]
const zone_forms: List<Text> = ["corner EAST NORTH"]

const when_forms: List<Text> = [
  "when wind from DEGREES to DEGREES",
  "when wind up to SPEED",
  "when wind from DEGREES to DEGREES up to SPEED",
  "otherwise",
]

type Reader {
  places: Map<Text, Place> = Map(),
  site_names: Set<Text> = Set(),
  zones: Map<Text, Zone> = Map(),
  library: Library = Library {},
  mission: Mission? = none,
}

pub fn read_program(sources: [Source]) -> Program {
  var reader = Reader {}
  for source in sources { reader.read_file(source.lines()) }
  mission = reader.mission else fail Mistake {
    location: sources.map(source => source.name).join(", "),
    message: "there's no `mission`",
  }

  Program {
    sites: reader.site_names.map(name => reader.places[name]),
    zones: reader.zones.values(),
    library: reader.library,
    mission,
  }
}

fn Reader.read_file(edit self, lines: [Line]) {
  var at = 0
  while at < lines.size {
    line = lines[at]
    match line.words {
      ["point", name, east, north, altitude] =>
        @add_place(line, name, read_position(line, east, north, altitude))
      ["site", name, east, north, altitude] => {
        @add_place(line, name, read_position(line, east, north, altitude))
        @site_names.add(name)
      }
      ["corridor", name] => @library.corridors[name] = read_part(
        take_block(lines, edit at),
        @library.corridors,
        (header, body) => @read_corridor(header, body),
      )
      ["pattern", name] => @library.patterns[name] =
        read_part(take_block(lines, edit at), @library.patterns, read_pattern)
      ["approach", name] => @library.approaches[name] =
        read_part(take_block(lines, edit at), @library.approaches, read_approach)
      ["zone", _] => @add_zone(take_block(lines, edit at), :all)
      ["zone", _, "below", top] =>
        @add_zone(take_block(lines, edit at), :below(read_altitude(line, top)))
      ["zone", _, "above", bottom] =>
        @add_zone(take_block(lines, edit at), :above(read_altitude(line, bottom)))
      ["mission", _] => {
        if @mission is not none { fail line.mistake("there can be only one mission") }
        @mission = @read_mission(take_block(lines, edit at))
      }
      else => fail line.unexpected(top_forms)
    }

    at += 1
  }
}

// A definition that runs from a line such as `corridor NAME` to an `end`. `body` is what's between.
data Block { header: read Line, name: Str, body: [Line] }

// Returns the block that begins at `at`, and moves `at` on to its `end`.
fn take_block(lines: [Line], edit at: Int) -> Block {
  header = lines[at]
  rest = lines[at + 1..]
  size =
    rest.find_where(line => line.words is ["end"]) else fail header.mistake("this has no `end`")
  at += size + 1
  Block { header, name: header.words[1], body: rest[..size] }
}

fn Block.check_name_is_new<T>(self, defined: Map<Text, T>) {
  if defined.has(@name) {
    fail @header.mistake("the {@header.words[0]} `{@name}` is already defined")
  }
}

fn read_position(line: Line, east: Str, north: Str, altitude: Str) -> Position {
  Position {
    east: read_coordinate(line, east, "east"),
    north: read_coordinate(line, north, "north"),
    altitude: read_altitude(line, altitude),
  }
}

fn read_coordinate(line: Line, word: Str, axis: Str) -> Coordinate {
  line.whole_number(word, axis, -max_coordinate, max_coordinate)
}

fn read_altitude(line: Line, word: Str) -> Altitude {
  line.whole_number(word, "altitude", -max_altitude, max_altitude)
}

fn Reader.add_place(edit self, line: Line, name: Str, position: Position) {
  if @places.has(name) { fail line.mistake("there's already a place named `{name}`") }
  @places[name] = Place { name, position }
}

fn Reader.place(self, line: Line, name: Str) -> Place {
  @places.get(name) else fail line.mistake("no place named `{name}` has been defined yet")
}

fn Reader.site(self, line: Line, name: Str) -> Place {
  place = @place(line, name)
  if not @site_names.has(name) {
    fail line.mistake("`{name}` is a point, and not a landing site")
  }

  place
}

fn Reader.add_zone(edit self, block: Block, heights: Heights) {
  outline = block.body.map(line => read_corner(line))
  zone = Zone(block.name, heights, outline) catch flaw {
    fail block.header.mistake(flaw_text(flaw))
  }

  block.check_name_is_new(@zones)
  @zones[block.name] = zone
}

fn read_corner(line: Line) -> Corner {
  ["corner", east, north] = line.words else fail line.unexpected(zone_forms)
  Corner { east: read_coordinate(line, east, "east"), north: read_coordinate(line, north, "north") }
}

fn flaw_text(flaw: Flaw) -> Text {
  match flaw {
    :too_few => "a zone needs at least three corners"
    :repeated(corner) => "{corner_text(corner)} is repeated"
    :in_line(corner) => "{corner_text(corner)} is in a line with the corners on either side of it"
    :bends_back(corner) =>
      "the outline isn't convex; it turns the other way at {corner_text(corner)}"
    :crosses_itself => "the outline's sides cross"
  }
}

fn corner_text(corner: Corner) -> Text { "`corner {corner.east} {corner.north}`" }

// `defined` has the earlier parts of the same kind.
fn read_part<S>(
  block: Block,
  defined: Map<Text, Part<S>>,
  read_steps: fn(Line, [Line]) -> List<S> fails Mistake,
) -> Part<S> {
  choices = read_choices(block.header, block.body, read_steps)
  block.check_name_is_new(defined)
  Part { choices }
}

fn is_heading(line: Line) -> Bool { line.words[0] is "when" | "otherwise" }

// A part is either plain steps, or choices that each begin with a heading.
fn read_choices<S>(
  header: Line,
  body: [Line],
  read_steps: fn(Line, [Line]) -> List<S> fails Mistake,
) -> List<Choice<S>> {
  if not body.any(is_heading) {
    return [Choice { heading: none, winds: WindRange {}, steps: read_steps(header, body) }]
  }

  if not is_heading(body[0]) {
    fail body[0].mistake("a step can't come before the first `when`")
  }

  var choices = List<Choice<S>>(), at = 0
  while at < body.size {
    (heading, rest) = (body[at], body[at + 1..])
    size = rest.find_where(is_heading) else rest.size
    if heading.words is ["otherwise"] and size < rest.size {
      fail heading.mistake("`otherwise` has to be the last choice")
    }

    choices.push(Choice {
      heading: heading.words.join(" "),
      winds: read_winds(heading),
      steps: read_steps(heading, rest[..size]),
    })

    at += 1 + size
  }

  choices
}

fn read_winds(line: Line) -> WindRange {
  match line.words {
    ["otherwise"] => WindRange {}
    ["when", "wind", "up", "to", speed] => WindRange { max_speed: read_wind_speed(line, speed) }
    ["when", "wind", "from", first, "to", last] => read_sector(line, first, last)
    ["when", "wind", "from", first, "to", last, "up", "to", speed] => WindRange {
      ..read_sector(line, first, last),
      max_speed: read_wind_speed(line, speed),
    }
    else => fail line.unexpected(when_forms)
  }
}

fn read_sector(line: Line, first: Str, last: Str) -> WindRange {
  WindRange {
    first: line.whole_number(first, "a bearing", 0, 360),
    last: line.whole_number(last, "a bearing", 0, 360),
  }
}

fn read_wind_speed(line: Line, word: Str) -> WindSpeed {
  if Tenths.read(word) is some(number) and WindSpeed.of(number) is some(speed) { return speed }
  fail line.mistake("a wind speed has to be from 0 to 200, with at most 1 decimal, not `{word}`")
}

fn defined_name<S>(parts: Map<Text, Part<S>>, line: Line, kind: Str, name: Str) -> Text {
  if not parts.has(name) {
    fail line.mistake("no {kind} named `{name}` has been defined yet")
  }

  name
}

fn Reader.read_corridor(self, header: Line, body: [Line]) -> List<Step> {
  steps = body.map(line => @read_corridor_step(line, corridor_forms))
  if steps.all(step => step is :set(_)) { fail header.mistake("this has no points") }
  steps
}

fn read_pattern(header: Line, body: [Line]) -> List<LocalStep> {
  steps = body.map(line => read_local_step(line, pattern_forms))
  if steps.count(step => step is :offset(_)) < 2 {
    fail header.mistake("a pattern needs at least two points")
  }

  steps
}

fn read_approach(header: Line, body: [Line]) -> List<LocalStep> {
  steps = body.map(line => if line.words is ["drop"] {
    LocalStep.drop
  } else {
    read_local_step(line, approach_forms)
  })

  if steps.count(step => step is :drop) != 1 {
    fail header.mistake("an approach needs exactly one `drop`")
  }

  // Without a point first, the parcel would fall wherever the aircraft happened to be.
  if steps.first_where(step => step is not :set(_)) is some(:drop) {
    fail header.mistake("an approach needs a point before its `drop`")
  }

  steps
}

fn Reader.read_mission(self, block: Block) -> Mission {
  body = block.body
  if body.size < 2 {
    fail block.header.mistake("a mission needs a `launch` and a `land`")
  }

  (first, last) = (body[0], body[body.size - 1])
  ["launch", launch, "parcels", parcels] =
    first.words else fail first.mistake("a mission begins with `launch SITE parcels COUNT`")
  ["land", landing] = last.words else fail last.mistake("a mission ends with `land SITE`")
  mission = Mission {
    name: block.name,
    launch: @site(first, launch),
    parcels: first.count(parcels, "`parcels`", 0),
    steps: body[1..body.size - 1].map(line => @read_mission_step(line)),
    landing: @site(last, landing),
  }

  deliveries = mission.steps.count(step => step is :deliver(_, _))
  if deliveries > mission.parcels {
    fail first.mistake("too few parcels for {deliveries.with_noun("delivery", "deliveries")}")
  }

  mission
}

fn Reader.read_mission_step(self, line: Line) -> Step {
  match line.words {
    ["hold", name, "at", place, "laps", laps] => {
      pattern = defined_name(@library.patterns, line, "pattern", name)
      :hold(pattern, @place(line, place), line.count(laps, "`laps`", 1))
    }
    ["deliver", name, "at", place] =>
      :deliver(defined_name(@library.approaches, line, "approach", name), @place(line, place))
    ["fallback", "to", site] => :fallback(:named(Frozen.of(@site(line, site))))
    ["fallback", "automatic"] => :fallback(:automatic)
    else => @read_corridor_step(line, corridor_forms + mission_forms)
  }
}

fn Reader.read_corridor_step(self, line: Line, forms: [Text]) -> Step {
  match line.words {
    ["fly", place] => :fly(@place(line, place))
    ["follow", name] => :follow(@corridor_name(line, name), is_reversed: false)
    ["follow", name, "reversed"] => :follow(@corridor_name(line, name), is_reversed: true)
    else => :set(read_change(line, forms))
  }
}

fn Reader.corridor_name(self, line: Line, name: Str) -> Text {
  defined_name(@library.corridors, line, "corridor", name)
}

fn read_local_step(line: Line, forms: [Text]) -> LocalStep {
  ["offset", east, north, up] = line.words else return :set(read_change(line, forms))
  :offset(Offset {
    east: read_coordinate(line, east, "east"),
    north: read_coordinate(line, north, "north"),
    up: read_altitude(line, up),
  })
}

// Any block can change a setting. `forms` are the other lines that this one could have been.
fn read_change(line: Line, forms: [Text]) -> Change {
  match line.words {
    ["speed", speed] => :speed(line.airspeed(speed))
    ["lights", lights] => :lights(line.lights(lights))
    else => fail line.unexpected(forms + setting_forms)
  }
}
