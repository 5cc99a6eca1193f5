// Reads the files that describe places, zones and a mission. A name has to be defined before it's
// used.
import ./mission { Choice, Library, LocalStep, Mission, Offset, Part, Program, Step }
import ./route { Altitude, Change, Coordinate, Place, Position, max_altitude, max_coordinate }
import ./source { Line, Mistake, Source }
import ./wind { Tenths, WindRange, WindSpeed }
import ./zone { Corner, Flaw, Heights, Zone }

part mission_file/parts, mission_file/places, mission_file/steps, mission_file/zones

const top_forms: List<Text> = [
  "site NAME EAST NORTH ALTITUDE",
  "point NAME EAST NORTH ALTITUDE",
  "corridor NAME",
  "pattern NAME",
  "approach NAME",
  "zone NAME",
  "zone NAME below ALTITUDE",
  "zone NAME above ALTITUDE",
  "mission NAME",
]

type Reader {
  places: Map<Text, Place> = Map(),
  site_names: Set<Text> = Set(),
  zones: Map<Text, Zone> = Map(),
  library: Library = Library {},
  mission: Mission? = none,
}

pub fn read_program(sources: [Source]) -> Program {
  var reader = Reader {}
  for source in sources { reader.read_file(source.lines()) }
  mission = reader.mission else fail Mistake {
    location: sources.map(source => source.name).join(", "),
    message: "there's no `mission`",
  }

  Program {
    sites: reader.site_names.map(name => reader.places[name]),
    zones: reader.zones.values(),
    library: reader.library,
    mission,
  }
}

fn Reader.read_file(edit self, lines: [Line]) {
  var at = 0
  while at < lines.size {
    line = lines[at]
    match line.words {
      ["point", name, east, north, altitude] =>
        @add_place(line, name, read_position(line, east, north, altitude))
      ["site", name, east, north, altitude] => {
        @add_place(line, name, read_position(line, east, north, altitude))
        @site_names.add(name)
      }
      ["corridor", name] => @library.corridors[name] = read_part(
        take_block(lines, edit at),
        @library.corridors,
        (header, body) => @read_corridor(header, body),
      )
      ["pattern", name] => @library.patterns[name] =
        read_part(take_block(lines, edit at), @library.patterns, read_pattern)
      ["approach", name] => @library.approaches[name] =
        read_part(take_block(lines, edit at), @library.approaches, read_approach)
      ["zone", _] => @add_zone(take_block(lines, edit at), :all)
      ["zone", _, "below", top] =>
        @add_zone(take_block(lines, edit at), :below(read_altitude(line, top)))
      ["zone", _, "above", bottom] =>
        @add_zone(take_block(lines, edit at), :above(read_altitude(line, bottom)))
      ["mission", _] => {
        if @mission is not none { fail line.mistake("there can be only one mission") }
        @mission = @read_mission(take_block(lines, edit at))
      }
      else => fail line.unexpected(top_forms)
    }

    at += 1
  }
}

// A definition that runs from a line such as `corridor NAME` to an `end`. `body` is what's between.
data Block { header: read Line, name: Str, body: [Line] }

// Returns the block that begins at `at`, and moves `at` on to its `end`.
fn take_block(lines: [Line], edit at: Int) -> Block {
  header = lines[at]
  rest = lines[at + 1..]
  size =
    rest.find_where(line => line.words is ["end"]) else fail header.mistake("this has no `end`")
  at += size + 1
  Block { header, name: header.words[1], body: rest[..size] }
}

fn Block.check_name_is_new<T>(self, defined: Map<Text, T>) {
  if defined.has(@name) {
    fail @header.mistake("the {@header.words[0]} `{@name}` is already defined")
  }
}
