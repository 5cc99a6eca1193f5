// Makes up missions that use the whole language, and writes them as files. This shares no code with
// the program.
import random { Rng }
import ./chance { between, one_in, pick }

pub data Point { east: Int, north: Int, altitude: Int }
pub data Spot { name: Text, at: Point }
pub data Mode { speed: Int, is_lit: Bool }
pub data Weather { from: Int, tenths: Int }

// A part is named by its position among those of its kind.
pub type Line =
  | speed(Int)
  | lights(is_lit: Bool)
  | fly(Spot)
  | follow(corridor: Int, is_reversed: Bool)
  | hold(pattern: Int, at: Spot, laps: Int)
  | deliver(approach: Int, at: Spot)
  | offset(Point)
  | drop
  | fallback(site: Spot?)

pub type Heading = plain | otherwise | when(sector: (Int, Int)?, max_tenths: Int?)
pub data Choice { heading: Heading, lines: List<Line> }
pub data Part { kind: Text, name: Text, choices: List<Choice> }

// A made-up mission, with the places and parts that it may use.
pub data Draft {
  sites: List<Spot>,
  points: List<Spot>,
  corridors: List<Part> = [],
  patterns: List<Part> = [],
  approaches: List<Part> = [],
  launch: Spot,
  parcels: Int = 0,
  lines: List<Line> = [],
  landing: Spot,
}

// Drawing. Values come from short lists, so that points often repeat or line up, and the wind is
// often on or beside a choice's limit.

pub const speeds: List<Int> = [18, 22, 25]
const bearings: List<Int> = [0, 1, 44, 45, 46, 180, 270, 359, 360]
const wind_limits: List<Int> = [0, 20, 21, 65, 120]

pub fn draw_weather(edit rng: Rng) -> Weather {
  Weather {
    from: if one_in(edit rng, 3) { between(edit rng, 0, 360) } else { pick(edit rng, bearings) },
    tenths: if one_in(edit rng, 6) {
      pick(edit rng, [121, 179, 180])
    } else {
      pick(edit rng, wind_limits)
    },
  }
}

// Returns a point on a narrow grid, most often level and on the line from south to north.
pub fn draw_route_point(edit rng: Rng, spacing: Int) -> Point {
  Point {
    east: spacing * pick(edit rng, [-1, 0, 0, 0, 1]),
    north: spacing * between(edit rng, -2, 2),
    altitude: pick(edit rng, [-35, 0, 0, 0, 35]),
  }
}

fn draw_spots(edit rng: Rng, prefix: Str) -> List<Spot> {
  List.filled_by(between(edit rng, 1, 5), at => Spot {
    name: "{prefix}{at}",
    at: draw_route_point(edit rng, 1300),
  })
}

// Puts setting changes anywhere among the lines, even after the last.
fn with_settings(edit rng: Rng, take lines: List<Line>) -> List<Line> {
  for _ in 0..rng.below(4) {
    line: Line = if one_in(edit rng, 2) {
      :speed(pick(edit rng, speeds))
    } else {
      :lights(one_in(edit rng, 2))
    }

    lines.insert(rng.below(lines.size + 1), line)
  }

  lines
}

fn draw_condition(edit rng: Rng) -> Heading {
  sector = (pick(edit rng, bearings), pick(edit rng, bearings))
  limit = pick(edit rng, wind_limits)
  pick(edit rng, [Heading.when(sector, none), :when(none, limit), :when(sector, limit)])
}

fn draw_part(edit rng: Rng, kind: Str, at: Int, draw_lines: fn(edit Rng) -> List<Line>) -> Part {
  var headings = List.filled_by(rng.below(3), _ => draw_condition(edit rng))
  if headings.is_empty() {
    headings.push(:plain)
  } else if not one_in(edit rng, 6) {
    headings.push(:otherwise)
  }

  choices = headings.map(heading => {
    lines = draw_lines(edit rng)
    Choice { heading, lines: with_settings(edit rng, lines) }
  })

  // Parts of different kinds may have the same name.
  Part { kind, name: "n{at}", choices }
}

fn draw_offsets(edit rng: Rng, least: Int) -> List<Line> {
  List.filled_by(between(edit rng, least, 3), _ => Line.offset(draw_route_point(edit rng, 130)))
}

fn draw_pass(edit rng: Rng) -> List<Line> {
  var lines = draw_offsets(edit rng, 1)
  at = between(edit rng, 1, lines.size)
  lines.insert(at, :drop)

  // A drop often has a speed that no leg before it has used.
  if one_in(edit rng, 2) { lines.insert(at, :speed(pick(edit rng, speeds))) }
  lines
}

fn Draft.draw_spot(self, edit rng: Rng) -> Spot { pick(edit rng, @sites + @points) }

fn Draft.draw_corridor_line(self, edit rng: Rng) -> Line {
  if @corridors.is_empty() or one_in(edit rng, 2) { return :fly(@draw_spot(edit rng)) }
  :follow(rng.below(@corridors.size), one_in(edit rng, 2))
}

fn Draft.draw_mission_line(self, edit rng: Rng) -> Line {
  match rng.below(4) {
    0 => :hold(rng.below(@patterns.size), @draw_spot(edit rng), between(edit rng, 1, 3))
    1 => :deliver(rng.below(@approaches.size), @draw_spot(edit rng))
    else => @draw_corridor_line(edit rng)
  }
}

pub fn draw_draft(edit rng: Rng) -> Draft {
  sites = draw_spots(edit rng, "site")
  (launch, landing) = (pick(edit rng, sites), pick(edit rng, sites))
  var draft = Draft { sites, points: draw_spots(edit rng, "point"), launch, landing }
  for at in 0..3 {
    corridor = draw_part(edit rng, "corridor", at, (edit inner) => {
      List.filled_by(between(edit inner, 1, 3), _ => draft.draw_corridor_line(edit inner))
    })

    draft.corridors.push(corridor)
    draft.patterns.push(
      draw_part(edit rng, "pattern", at, (edit inner) => draw_offsets(edit inner, 2))
    )
    draft.approaches.push(draw_part(edit rng, "approach", at, draw_pass))
  }

  lines = List.filled_by(rng.below(7), _ => draft.draw_mission_line(edit rng))
  draft.parcels = lines.count(line => line is :deliver(_, _)) + pick(edit rng, [0, 0, 1])
  draft.lines = with_settings(edit rng, lines)
  draft
}

// Returns a shorter mission, with a straight run of points that passes between the sites.
pub fn draw_straight_draft(edit rng: Rng) -> Draft {
  var draft = draw_draft(edit rng)
  draft.lines.truncate(rng.below(3))
  (middle, step) = (draw_route_point(edit rng, 650), draw_route_point(edit rng, 650))
  for count in -2..=2 {
    at = Point {
      east: middle.east + count * step.east,
      north: middle.north + count * step.north,
      altitude: middle.altitude + count * step.altitude + 35,
    }

    spot = Spot { name: "run{count}", at }
    draft.points.push(spot)
    draft.lines.push(:fly(spot))
  }

  draft
}

// Puts `fallback` lines anywhere among the mission's own. They often repeat, or have no leg under
// them.
pub fn Draft.add_fallbacks(edit self, edit rng: Rng) {
  for _ in 0..between(edit rng, 1, 4) {
    site: Spot? = if one_in(edit rng, 4) { none } else { pick(edit rng, @sites) }
    @lines.insert(rng.below(@lines.size + 1), :fallback(site))
  }
}

// Writing.

pub fn Point.words(self) -> Text { "{@east} {@north} {@altitude}" }

pub fn tenths_text(tenths: Int) -> Text { "{tenths / 10}.{tenths % 10}" }

pub fn lights_text(is_lit: Bool) -> Text {
  if is_lit { "lights on" } else { "lights off" }
}

pub fn Heading.words(self) -> Text {
  :when(sector, max_tenths) = self else return if self is :otherwise { "otherwise" } else { "" }
  var words = "when wind"
  if sector is some((first, last)) { words.add(" from {first} to {last}") }
  if max_tenths is some(tenths) { words.add(" up to {tenths_text(tenths)}") }
  words
}

fn Line.words(self) -> Text {
  match self {
    :speed(speed) => "speed {speed}"
    :lights(is_lit) => lights_text(is_lit)
    :fly(spot) => "fly {spot.name}"
    :follow(corridor, is_reversed) =>
      "follow n{corridor}{if is_reversed { " reversed" } else { "" }}"
    :hold(pattern, spot, laps) => "hold n{pattern} at {spot.name} laps {laps}"
    :deliver(approach, spot) => "deliver n{approach} at {spot.name}"
    :offset(shift) => "offset {shift.words()}"
    :drop => "drop"
    :fallback(some(site)) => "fallback to {site.name}"
    :fallback(none) => "fallback automatic"
  }
}

fn block_text(lines: [Line]) -> Text { lines.map(line => "  {line.words()}\n").join("") }

pub fn Draft.network_file(self) -> Text {
  var text = ""
  for point in @points { text.add("point {point.name} {point.at.words()}\n") }
  for site in @sites { text.add("site {site.name} {site.at.words()}\n") }
  for part in @corridors + @patterns + @approaches {
    text.add("{part.kind} {part.name}\n")
    for choice in part.choices {
      text.add("{choice.heading.words()}\n{block_text(choice.lines)}")
    }

    text.add("end\n")
  }

  text
}

pub fn Draft.mission_file(self) -> Text {
  launch = "launch {@launch.name} parcels {@parcels}"
  "mission today\n  {launch}\n{block_text(@lines)}  land {@landing.name}\nend\n"
}
