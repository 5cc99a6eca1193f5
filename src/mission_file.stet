// Reads the files that describe places and a mission. A name has to be defined before it's used.
import ./mission { Mission, Part, Program, Step }
import ./route { Place, Position, max_altitude, max_coordinate }
import ./source { Line, Mistake, Source }

const top_forms: List<Text> = [
  "site NAME EAST NORTH ALTITUDE",
  "point NAME EAST NORTH ALTITUDE",
  "corridor NAME",
  "mission NAME",
]

const mission_forms: List<Text> = [
  "fly PLACE",
  "follow CORRIDOR",
  "follow CORRIDOR reversed",
  "speed SPEED",
  "lights on|off",
]

type Reader {
  places: Map<Text, Place> = Map(),
  site_names: Set<Text> = Set(),
  parts: List<Part> = [],
  part_numbers: Map<Text, Size> = Map(),
  mission: Mission? = none,
}

pub fn read_program(sources: [Source]) -> Program {
  var reader = Reader {}
  for source in sources { reader.read_file(source.lines()) }
  mission = reader.mission else fail Mistake {
    location: sources.map(source => source.name).join(", "),
    message: "there's no `mission`",
  }

  Program {
    sites: reader.site_names.map(name => reader.places[name]),
    parts: reader.parts,
    mission,
  }
}

fn Reader.read_file(edit self, lines: [Line]) {
  var at = 0
  while at < lines.size {
    line = lines[at]
    at += 1
    match line.words {
      ["point", name, east, north, altitude] =>
        @add_place(line, name, read_position(line, east, north, altitude))
      ["site", name, east, north, altitude] => {
        @add_place(line, name, read_position(line, east, north, altitude))
        @site_names.add(name)
      }
      ["corridor", name] => @add_part(line, name, take_body(line, lines, edit at))
      ["mission", name] => {
        if @mission is not none { fail line.mistake("there can be only one mission") }
        @mission = @read_mission(line, name, take_body(line, lines, edit at))
      }
      else => fail line.unexpected(top_forms)
    }
  }
}

// Returns the lines from `at` up to the next `end`, and moves `at` past that.
fn take_body(header: Line, lines: [Line], edit at: Int) -> List<Line> {
  size = lines[at..].find_where(line => line.words is ["end"])
    else fail header.mistake("this has no `end`")
  body = copy lines[at..at + size]
  at += size + 1
  body
}

fn read_position(line: Line, east: Str, north: Str, altitude: Str) -> Position {
  Position {
    east: line.whole_number(east, "east", -max_coordinate, max_coordinate),
    north: line.whole_number(north, "north", -max_coordinate, max_coordinate),
    altitude: line.whole_number(altitude, "altitude", -max_altitude, max_altitude),
  }
}

fn Reader.add_place(edit self, line: Line, name: Str, position: Position) {
  if @places.has(name) { fail line.mistake("there's already a place named `{name}`") }
  @places[name] = Place { name, position }
}

fn Reader.place(self, line: Line, name: Str) -> Place {
  @places.get(name) else fail line.mistake("no place named `{name}` has been defined yet")
}

fn Reader.site(self, line: Line, name: Str) -> Place {
  place = @place(line, name)
  if not @site_names.has(name) {
    fail line.mistake("`{name}` is a point, and not a landing site")
  }

  place
}

fn Reader.add_part(edit self, header: Line, name: Str, body: [Line]) {
  if @part_numbers.has(name) {
    fail header.mistake("there's already a corridor named `{name}`")
  }

  steps = body.map(line => @read_step(line))
  if steps.all(step => step is :set(_)) { fail header.mistake("this has no points") }
  @part_numbers[name] = @parts.size
  @parts.push(Part { name, steps })
}

fn Reader.part(self, line: Line, name: Str) -> Size {
  @part_numbers.get(name) else fail line.mistake("no corridor named `{name}` has been defined yet")
}

fn Reader.read_mission(self, header: Line, name: Str, body: [Line]) -> Mission {
  if body.size < 2 {
    fail header.mistake("a mission needs a `launch` and a `land`")
  }

  (first, last) = (body[0], body[body.size - 1])
  ["launch", launch, "parcels", parcels] =
    first.words else fail first.mistake("a mission begins with `launch SITE parcels COUNT`")
  ["land", landing] = last.words else fail last.mistake("a mission ends with `land SITE`")
  Mission {
    name,
    launch: @site(first, launch),
    parcels: first.count(parcels, "`parcels`", 0),
    steps: body[1..body.size - 1].map(line => @read_step(line)),
    landing: @site(last, landing),
  }
}

fn Reader.read_step(self, line: Line) -> Step {
  match line.words {
    ["fly", place] => :fly(@place(line, place))
    ["follow", name] => :follow(@part(line, name), false)
    ["follow", name, "reversed"] => :follow(@part(line, name), true)
    ["speed", speed] => :set(:speed(line.airspeed(speed)))
    ["lights", lights] => :set(:lights(line.lights(lights)))
    else => fail line.unexpected(mission_forms)
  }
}
