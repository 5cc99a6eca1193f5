// Reads the mission, and each step of a mission or a part.
part of mission_file

const setting_forms: List<Text> = ["speed SPEED", "lights on|off"]

const corridor_forms: List<Text> = ["fly PLACE", "follow CORRIDOR", "follow CORRIDOR reversed"]

const mission_forms: List<Text> = [
  "hold PATTERN at PLACE laps COUNT",
  "deliver APPROACH at PLACE",
  "fallback to SITE",
  "fallback automatic",
]

const pattern_forms: List<Text> = ["offset EAST NORTH UP"]

const approach_forms: List<Text> = ["offset EAST NORTH UP", "drop"]

fn Reader.read_mission(self, block: Block) -> Mission {
  body = block.body
  if body.size < 2 {
    fail block.header.mistake("a mission needs a `launch` and a `land`")
  }

  (first, last) = (body[0], body[body.size - 1])
  ["launch", launch, "parcels", parcels] =
    first.words else fail first.mistake("a mission begins with `launch SITE parcels COUNT`")
  ["land", landing] = last.words else fail last.mistake("a mission ends with `land SITE`")
  mission = Mission {
    name: block.name,
    launch: @site(first, launch),
    parcels: first.count(parcels, "`parcels`", 0),
    steps: body[1..body.size - 1].map(line => @read_mission_step(line)),
    landing: @site(last, landing),
  }

  deliveries = mission.steps.count(step => step is :deliver(_, _))
  if deliveries > mission.parcels {
    fail first.mistake("too few parcels for {deliveries.with_noun("delivery", "deliveries")}")
  }

  mission
}

fn Reader.read_mission_step(self, line: Line) -> Step {
  match line.words {
    ["hold", name, "at", place, "laps", laps] => {
      pattern = defined_name(@library.patterns, line, "pattern", name)
      :hold(pattern, @place(line, place), line.count(laps, "`laps`", 1))
    }
    ["deliver", name, "at", place] =>
      :deliver(defined_name(@library.approaches, line, "approach", name), @place(line, place))
    ["fallback", "to", site] => :fallback(:named(Frozen.of(@site(line, site))))
    ["fallback", "automatic"] => :fallback(:automatic)
    else => @read_corridor_step(line, corridor_forms + mission_forms)
  }
}

fn Reader.read_corridor_step(self, line: Line, forms: [Text]) -> Step {
  match line.words {
    ["fly", place] => :fly(@place(line, place))
    ["follow", name] => :follow(@corridor_name(line, name), is_reversed: false)
    ["follow", name, "reversed"] => :follow(@corridor_name(line, name), is_reversed: true)
    else => :set(read_change(line, forms))
  }
}

fn read_local_step(line: Line, forms: [Text]) -> LocalStep {
  ["offset", east, north, up] = line.words else return :set(read_change(line, forms))
  :offset(Offset {
    east: read_coordinate(line, east, "east"),
    north: read_coordinate(line, north, "north"),
    up: read_altitude(line, up),
  })
}

// Any block can change a setting. `forms` are the other lines that this one could have been.
fn read_change(line: Line, forms: [Text]) -> Change {
  match line.words {
    ["speed", speed] => :speed(line.airspeed(speed))
    ["lights", lights] => :lights(line.lights(lights))
    else => fail line.unexpected(forms + setting_forms)
  }
}

fn Reader.corridor_name(self, line: Line, name: Str) -> Text {
  defined_name(@library.corridors, line, "corridor", name)
}

fn defined_name<S>(parts: Map<Text, Part<S>>, line: Line, kind: Str, name: Str) -> Text {
  if not parts.has(name) {
    fail line.mistake("no {kind} named `{name}` has been defined yet")
  }

  name
}
