// Words a plan, or its refusal, for the person who reviews it.
import printf
import unicode { Align }
import ./aircraft { Aircraft, watt_hour, watt_hours_text }
import ./expand { Expansion, Problem, max_nesting, max_size }
import ./plan { Conditions, Fallback, Plan, Reason, Refusal, Row }
import ./route { Entry, Position, entry_number }
import ./wind { Tenths, Wind }

const tenth = watt_hour / 10

// Whether the text, read as Wh, is this energy rounded down. A tenth of a Wh is 360,000 mJ.
spec fn shows_rounded_down(text: Str, energy: Int) -> Bool {
  text.size <= Size.max_items()
    and Tenths.read(text) is some(shown)
    and 0 <= energy - shown.units * 360_000 < 360_000
}

// A reserve is rounded down and a shortfall up, so that neither looks better than it is.
fn reserve_text(energy: Int) -> Text {
  claim shows_rounded_down(result, energy)

  Tenths.units(energy.floor_div(tenth)).text()
}

fn shortfall(reserve: Int, aircraft: Aircraft) -> Tenths {
  claim 0 <= reserve + result.units * 360_000 - aircraft.reserve < 360_000

  Tenths.units((aircraft.reserve - reserve).ceil_div(tenth))
}

fn shortfall_text(reserve: Int, aircraft: Aircraft) -> Text {
  "{shortfall(reserve, aircraft)} Wh short of the {watt_hours_text(aircraft.reserve)} Wh reserve"
}

fn time_text(milliseconds: Int) -> Text {
  seconds = milliseconds.ceil_div(1000)
  "{seconds / 60}:{(seconds % 60).zero_pad(2)}"
}

fn wind_text(wind: Wind) -> Text { "wind from {wind.from.zero_pad(3)} at {wind.speed} m/s" }

fn entry_text(entry: Entry) -> Text {
  match entry {
    :fly(place, _) => "fly {place.name}"
    :set(:speed(speed)) => "speed {speed}"
    :set(:lights(lights)) => "lights {lights.name}"
    :act(action) => action.name
  }
}

const headings: List<Text> = [
  "#", "Entry", "East", "North", "Alt", "Time", "Reserve", "Fallback", "Reserve there",
]

const alignments: List<Align> = [
  :right,
  :left,
  :right,
  :right,
  :right,
  :right,
  :right,
  :left,
  :right,
]

spec fn shows_point(cells: [Text], position: Position, reserve: Int) -> Bool {
  cells.size >= 7
    and parsed_int(cells[2]) == position.east
    and parsed_int(cells[3]) == position.north
    and parsed_int(cells[4]) == position.altitude
    and shows_rounded_down(cells[6], reserve)
}

spec fn shows_fallback(cells: [Text], fallback: Fallback) -> Bool {
  cells.size == 9
    and cells[7] == fallback.site.name
    and shows_rounded_down(cells[8], fallback.reserve)
}

// Whether the cells, under `headings`, say what the row does. It leaves the aircraft at `position`.
spec fn shows_row(cells: [Text], number: Int, row: Row, position: Position) -> Bool {
  opaque
  if cells.size < 2 or parsed_int(cells[0]) != number { return false }
  match row.entry {
    :set(:speed(speed)) => cells[1] == "speed {speed}"
    :set(:lights(:on)) => cells[1] == "lights on"
    :set(:lights(:off)) => cells[1] == "lights off"
    :act(:drop) => cells[1] == "drop" and shows_point(cells, position, row.reserve)
    :act(:land) => cells[1] == "land" and shows_point(cells, position, row.reserve)
    :fly(to, _) => cells[1] == "fly {to.name}"
      and shows_point(cells, position, row.reserve)
      and (row.leg is none or row.leg is some(leg) and shows_fallback(cells, leg.fallback))
  }
}

spec fn position_after(launch: Position, rows: [Row]) -> Position {
  last = rows.last() else return launch
  if last.entry is :fly(to, _) {
    to.position
  } else {
    position_after(launch, rows[..rows.size - 1])
  }
}

fn point_cells(position: Position, time: Int, reserve: Int) -> List<Text> {
  [
    "{position.east}",
    "{position.north}",
    "{position.altitude}",
    time_text(time),
    reserve_text(reserve),
  ]
}

// `position` and `time` are those after the row's entry.
fn row_cells(number: Int, row: Row, position: Position, time: Int) -> List<Text> {
  claim shows_row(result, number, row, position)

  var cells: List<Text> = ["{number}", entry_text(row.entry)]
  if row.entry is not :set(_) { cells.append(point_cells(position, time, row.reserve)) }
  if row.leg is some(leg) {
    cells.append([leg.fallback.site.name, reserve_text(leg.fallback.reserve)])
  }

  cells
}

fn list_cells(plan: Plan) -> List<List<Text>> {
  claim result.size == 2 + plan.rows.size
  claim shows_point(result[1], plan.launch.position, plan.launch_reserve)
  claim every at, row in plan.rows {
    shows_row(
      result[2 + at],
      2 + at,
      row,
      position_after(plan.launch.position, plan.rows[..at + 1]),
    )
  }

  var position = plan.launch.position, time = 0
  var launch: List<Text> = ["1", "launch {plan.launch.name}"]
  launch.append(point_cells(position, time, plan.launch_reserve))

  var lines: List<List<Text>> = [headings, launch]
  for at, row in plan.rows {
    invariant position == position_after(plan.launch.position, plan.rows[..at])

    if row.entry is :fly(place, _) { position = place.position }
    if row.leg is some(leg) { time += leg.trip.time }
    lines.push(row_cells(entry_number(at), row, position, time))
  }

  lines
}

pub fn plan_text(name: Str, day: Conditions, expansion: Expansion, plan: Plan) -> Text {
  claim result.ends_with(unicode.format_table(list_cells(plan), alignments))

  removed = expansion.route.entries.size - plan.rows.size
  var summary: List<Text> = [
    "Mission {name}, {wind_text(day.wind)}",
    "Entries: {1 + plan.rows.size} of {day.aircraft.max_entries} ({removed} removed)",
    "Required reserve: {watt_hours_text(day.aircraft.reserve)} Wh",
  ]

  if not day.zones.is_empty() { summary.push("Zones avoided: {day.zones.size}") }
  for choice in expansion.choices { summary.push("Chosen for {choice}") }
  list = unicode.format_table(list_cells(plan), alignments)

  // No word can hold a control character. But a name can hold one of U+10FE80 to U+10FEFF, which
  // Stet uses for bytes that aren't UTF-8, and this replaces those too.
  summary.map(line => printf.replace_control_chars(line)).join("\n") + "\n\n" + list
}

fn reason_text(reason: Reason, day: Conditions) -> Text {
  match reason {
    :unknown_speed(speed) => "the energy table has no row for {speed} m/s"
    :wind_too_strong(speed) =>
      "the wind, at {day.wind.speed} m/s, is as fast as the aircraft, at {speed} m/s"
    :out_of_range => "no battery would last for this leg and a diversion"
    :enters_zone(zone) => "the leg enters zone {zone}"
    :out_of_reach(:automatic, best) => "no fallback is in reach; the best, {best.site.name}, is {shortfall_text(best.reserve, day.aircraft)}"
    :out_of_reach(:named(_), named) =>
      "the named fallback, {named.site.name}, is {shortfall_text(named.reserve, day.aircraft)}"
    :cut_off(:automatic, site, zone) =>
      "no fallback is clear and in reach; {site} is cut off by zone {zone}"
    :cut_off(:named(_), site, zone) => "the named fallback, {site}, is cut off by zone {zone}"
    :low_reserve(reserve) => "this ends {shortfall_text(reserve, day.aircraft)}"
  }
}

pub fn refusal_text(refusal: Refusal, day: Conditions) -> Text {
  match refusal {
    :too_long(needed) =>
      "the shortened list has {needed} entries, and the aircraft accepts {day.aircraft.max_entries}"
    :launch_in_zone(zone) => "the launch is inside zone {zone}"
    :at_launch(reserve) => "the launch ends {shortfall_text(reserve, day.aircraft)}"
    :at_entry(number, entry, reason) =>
      "entry {number} ({entry_text(entry)}): {reason_text(reason, day)}"
  }
}

pub fn problem_text(problem: Problem, wind: Wind) -> Text {
  match problem {
    :too_large => "the mission expands to more than {max_size.with_commas()} entries"
    :too_deep => "corridors are nested more than {max_nesting} deep"
    :off_the_map(point) => "{point} is outside the range of coordinates"
    :no_choice(part) => "{part} has no choice for a {wind_text(wind)}"
  }
}

test "rounding never flatters" {
  expect reserve_text(150 * watt_hour) == "150.0"
  expect reserve_text(150 * watt_hour - 1) == "149.9"
  expect time_text(3_660_001) == "61:01"
}
