// Reads corridors, patterns and approaches, with their choices by wind.
part of mission_file

const when_forms: List<Text> = [
  "when wind from DEGREES to DEGREES",
  "when wind up to SPEED",
  "when wind from DEGREES to DEGREES up to SPEED",
  "otherwise",
]

// `defined` has the earlier parts of the same kind.
fn read_part<S>(
  block: Block,
  defined: Map<Text, Part<S>>,
  read_steps: fn(Line, [Line]) -> List<S> fails Mistake,
) -> Part<S> {
  choices = read_choices(block.header, block.body, read_steps)
  block.check_name_is_new(defined)
  Part { choices }
}

fn is_heading(line: Line) -> Bool { line.words[0] is "when" | "otherwise" }

// A part is either plain steps, or choices that each begin with a heading.
fn read_choices<S>(
  header: Line,
  body: [Line],
  read_steps: fn(Line, [Line]) -> List<S> fails Mistake,
) -> List<Choice<S>> {
  if not body.any(is_heading) {
    return [Choice { heading: none, winds: WindRange {}, steps: read_steps(header, body) }]
  }

  if not is_heading(body[0]) {
    fail body[0].mistake("a step can't come before the first `when`")
  }

  var choices = List<Choice<S>>(), at = 0
  while at < body.size {
    (heading, rest) = (body[at], body[at + 1..])
    size = rest.find_where(is_heading) else rest.size
    if heading.words is ["otherwise"] and size < rest.size {
      fail heading.mistake("`otherwise` has to be the last choice")
    }

    choices.push(Choice {
      heading: heading.words.join(" "),
      winds: read_winds(heading),
      steps: read_steps(heading, rest[..size]),
    })

    at += 1 + size
  }

  choices
}

fn read_winds(line: Line) -> WindRange {
  match line.words {
    ["otherwise"] => WindRange {}
    ["when", "wind", "up", "to", speed] => WindRange { max_speed: read_wind_speed(line, speed) }
    ["when", "wind", "from", first, "to", last] => read_sector(line, first, last)
    ["when", "wind", "from", first, "to", last, "up", "to", speed] => WindRange {
      ..read_sector(line, first, last),
      max_speed: read_wind_speed(line, speed),
    }
    else => fail line.unexpected(when_forms)
  }
}

fn read_sector(line: Line, first: Str, last: Str) -> WindRange {
  WindRange {
    first: line.whole_number(first, "a bearing", 0, 360),
    last: line.whole_number(last, "a bearing", 0, 360),
  }
}

fn read_wind_speed(line: Line, word: Str) -> WindSpeed {
  if Tenths.read(word) is some(number) and WindSpeed.of(number) is some(speed) { return speed }
  fail line.mistake("a wind speed has to be from 0 to 200, with at most 1 decimal, not `{word}`")
}

fn Reader.read_corridor(self, header: Line, body: [Line]) -> List<Step> {
  steps = body.map(line => @read_corridor_step(line, corridor_forms))
  if steps.all(step => step is :set(_)) { fail header.mistake("this has no points") }
  steps
}

fn read_pattern(header: Line, body: [Line]) -> List<LocalStep> {
  steps = body.map(line => read_local_step(line, pattern_forms))
  if steps.count(step => step is :offset(_)) < 2 {
    fail header.mistake("a pattern needs at least two points")
  }

  steps
}

fn read_approach(header: Line, body: [Line]) -> List<LocalStep> {
  steps = body.map(line => if line.words is ["drop"] {
    LocalStep.drop
  } else {
    read_local_step(line, approach_forms)
  })

  if steps.count(step => step is :drop) != 1 {
    fail header.mistake("an approach needs exactly one `drop`")
  }

  // Without a point first, the parcel would fall wherever the aircraft happened to be.
  if steps.first_where(step => step is not :set(_)) is some(:drop) {
    fail header.mistake("an approach needs a point before its `drop`")
  }

  steps
}
