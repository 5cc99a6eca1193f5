// Words a plan, or its refusal, for the person who reviews it.
import printf
import unicode { Align }
import ./aircraft { Aircraft, watt_hour }
import ./expand { Expansion, Problem, max_nesting, max_size }
import ./plan { Conditions, Plan, Reason, Refusal }
import ./route { Entry, Position }
import ./wind { Tenths, Wind }

const tenth = watt_hour / 10

// A reserve is rounded down and a shortfall up, so that neither looks better than it is.
fn reserve_text(energy: Int) -> Text { Tenths.units(energy.floor_div(tenth)).text() }

fn shortfall_text(reserve: Int, aircraft: Aircraft) -> Text {
  shortfall = Tenths.units((aircraft.reserve - reserve).ceil_div(tenth))
  "{shortfall} Wh short of the {required_text(aircraft)} Wh reserve"
}

type Thousandths = Decimal(3)

fn required_text(aircraft: Aircraft) -> Text {
  Thousandths.units(aircraft.reserve / (watt_hour / 1000)).text().without_trailing_zeros()
}

fn time_text(milliseconds: Int) -> Text {
  seconds = milliseconds.ceil_div(1000)
  "{seconds / 60}:{(seconds % 60).zero_pad(2)}"
}

fn wind_text(wind: Wind) -> Text { "wind from {wind.from.zero_pad(3)} at {wind.speed} m/s" }

fn entry_text(entry: Entry) -> Text {
  match entry {
    :fly(place) => "fly {place.name}"
    :set(:speed(speed)) => "speed {speed}"
    :set(:lights(lights)) => "lights {lights.name}"
    :act(action) => action.name
  }
}

const headings: List<Text> = [
  "#", "Entry", "East", "North", "Alt", "Time", "Reserve", "Fallback", "Reserve there",
]

const alignments: List<Align> = [
  :right,
  :left,
  :right,
  :right,
  :right,
  :right,
  :right,
  :left,
  :right,
]

fn point_cells(position: Position, time: Int, reserve: Int) -> List<Text> {
  [
    "{position.east}",
    "{position.north}",
    "{position.altitude}",
    time_text(time),
    reserve_text(reserve),
  ]
}

fn list_text(plan: Plan) -> Text {
  var position = plan.launch.position, time = 0
  var launch: List<Text> = ["1", "launch {plan.launch.name}"]
  launch.append(point_cells(position, time, plan.launch_reserve))

  var lines: List<List<Text>> = [headings, launch]
  for at, row in plan.rows {
    if row.entry is :fly(place) { position = place.position }
    if row.leg is some(leg) { time += leg.trip.time }

    var cells: List<Text> = ["{at + 2}", entry_text(row.entry)]
    if row.entry is not :set(_) { cells.append(point_cells(position, time, row.reserve)) }
    if row.leg is some(leg) {
      cells.append([leg.fallback.site.name, reserve_text(leg.fallback.reserve)])
    }

    lines.push(cells)
  }

  unicode.format_table(lines, alignments)
}

pub fn plan_text(name: Str, day: Conditions, expansion: Expansion, plan: Plan) -> Text {
  removed = expansion.route.entries.size - plan.rows.size
  var summary: List<Text> = [
    "Mission {name}, {wind_text(day.wind)}",
    "Entries: {1 + plan.rows.size} of {day.aircraft.max_entries} ({removed} removed)",
    "Required reserve: {required_text(day.aircraft)} Wh",
  ]

  for choice in expansion.choices { summary.push("Chosen for {choice}") }
  summary.map(line => printf.replace_control_chars(line)).join("\n") + "\n\n" + list_text(plan)
}

fn reason_text(reason: Reason, day: Conditions) -> Text {
  match reason {
    :unknown_speed(speed) => "the energy table has no row for {speed} m/s"
    :wind_too_strong(speed) =>
      "the wind, at {day.wind.speed} m/s, is as fast as the aircraft, at {speed} m/s"
    :out_of_range => "no battery would last for this leg and a diversion"
    :no_fallback(best) => "no fallback is in reach; the best, {best.site.name}, is {shortfall_text(best.reserve, day.aircraft)}"
    :low_reserve(reserve) => "this ends {shortfall_text(reserve, day.aircraft)}"
  }
}

pub fn refusal_text(refusal: Refusal, day: Conditions) -> Text {
  match refusal {
    :too_long(needed) =>
      "the shortened list has {needed} entries, and the aircraft accepts {day.aircraft.max_entries}"
    :at_launch(reserve) => "the launch ends {shortfall_text(reserve, day.aircraft)}"
    :at_entry(number, entry, reason) =>
      "entry {number} ({entry_text(entry)}): {reason_text(reason, day)}"
  }
}

pub fn problem_text(problem: Problem, wind: Wind) -> Text {
  match problem {
    :too_large => "the mission expands to more than {max_size.with_commas()} entries"
    :too_deep => "corridors are nested more than {max_nesting} deep"
    :off_the_map(point) => "{point} is outside the range of coordinates"
    :no_choice(part) => "{part} has no choice for a {wind_text(wind)}"
  }
}

test "rounding never flatters" {
  expect reserve_text(150 * watt_hour) == "150.0"
  expect reserve_text(150 * watt_hour - 1) == "149.9"
  expect time_text(3_660_001) == "61:01"
}
