// Reads points and sites, and finds them by name.
part of mission_file

fn Reader.add_place(edit self, line: Line, name: Str, position: Position) {
  if @places.has(name) { fail line.mistake("there's already a place named `{name}`") }
  @places[name] = Place { name, position }
}

fn Reader.place(self, line: Line, name: Str) -> Place {
  @places.get(name) else fail line.mistake("no place named `{name}` has been defined yet")
}

fn Reader.site(self, line: Line, name: Str) -> Place {
  place = @place(line, name)
  if not @site_names.has(name) {
    fail line.mistake("`{name}` is a point, and not a landing site")
  }

  place
}

fn read_position(line: Line, east: Str, north: Str, altitude: Str) -> Position {
  Position {
    east: read_coordinate(line, east, "east"),
    north: read_coordinate(line, north, "north"),
    altitude: read_altitude(line, altitude),
  }
}

fn read_coordinate(line: Line, word: Str, axis: Str) -> Coordinate {
  line.whole_number(word, axis, -max_coordinate, max_coordinate)
}

fn read_altitude(line: Line, word: Str) -> Altitude {
  line.whole_number(word, "altitude", -max_altitude, max_altitude)
}
