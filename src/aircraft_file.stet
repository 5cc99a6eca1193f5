// Reads the file that describes the aircraft.
import ./aircraft {
  Aircraft, ByLoad, Climb, Energy, Power, Watts, max_watt_hours, max_watts, read_watt_hours,
}
import ./route { Airspeed, Lights, Settings }
import ./source { Line, Mistake, Source }

const forms: List<Text> = [
  "entries COUNT",
  "battery ENERGY Wh",
  "reserve ENERGY Wh",
  "launch ENERGY Wh",
  "landing ENERGY Wh",
  "climb loaded ENERGY empty ENERGY Wh/m",
  "speed SPEED m/s loaded POWER empty POWER W",
  "default speed SPEED",
  "default lights on|off",
]

fn read_energy(line: Line, word: Str) -> Energy {
  read_watt_hours(word) else fail line.mistake(
    "an energy has to be from 0 to {max_watt_hours}, with at most 3 decimals, not `{word}`"
  )
}

fn read_watts(line: Line, word: Str) -> Watts { line.whole_number(word, "a power", 1, max_watts) }

fn read_by_load<T: Ordered>(
  line: Line,
  loaded_word: Str,
  empty_word: Str,
  read_figure: fn(Line, Str) -> T fails Mistake,
) -> ByLoad<T> {
  (loaded, empty) = (read_figure(line, loaded_word), read_figure(line, empty_word))
  if loaded < empty {
    fail line.mistake(
      "`loaded {loaded_word}` is below `empty {empty_word}`; are they the wrong way round?"
    )
  }

  ByLoad { loaded, empty }
}

fn set_once<T>(edit slot: T?, take value: T, line: Line) {
  if slot is not none { fail line.mistake("this was already given") }
  slot = value
}

// Nothing has a default, since a guess about energy could bring an aircraft down.
pub fn read_aircraft(source: Source) -> Aircraft {
  var entries: Int? = none, climb: Climb? = none, power = Map<Airspeed, Power>()
  var battery: Energy? = none, reserve: Energy? = none
  var launch: Energy? = none, landing: Energy? = none
  var speed: Airspeed? = none, lights: Lights? = none
  for line in source.lines() {
    match line.words {
      ["entries", count] => set_once(edit entries, line.count(count, "`entries`", 1), line)
      ["battery", amount, "Wh"] => set_once(edit battery, read_energy(line, amount), line)
      ["reserve", amount, "Wh"] => set_once(edit reserve, read_energy(line, amount), line)
      ["launch", amount, "Wh"] => set_once(edit launch, read_energy(line, amount), line)
      ["landing", amount, "Wh"] => set_once(edit landing, read_energy(line, amount), line)
      ["climb", "loaded", loaded, "empty", empty, "Wh/m"] =>
        set_once(edit climb, read_by_load(line, loaded, empty, read_energy), line)
      ["speed", word, "m/s", "loaded", loaded, "empty", empty, "W"] => {
        airspeed = line.airspeed(word)
        if power.has(airspeed) { fail line.mistake("speed {airspeed} was already given") }
        power[airspeed] = read_by_load(line, loaded, empty, read_watts)
      }
      ["default", "speed", word] => set_once(edit speed, line.airspeed(word), line)
      ["default", "lights", word] => set_once(edit lights, line.lights(word), line)
      else => fail line.unexpected(forms)
    }
  }

  aircraft = Aircraft {
    max_entries: entries else fail missing(source, "entries"),
    battery: battery else fail missing(source, "battery"),
    reserve: reserve else fail missing(source, "reserve"),
    launch: launch else fail missing(source, "launch"),
    landing: landing else fail missing(source, "landing"),
    climb: climb else fail missing(source, "climb"),
    power,
    defaults: Settings {
      speed: speed else fail missing(source, "default speed"),
      lights: lights else fail missing(source, "default lights"),
    },
  }

  if not aircraft.power.has(aircraft.defaults.speed) {
    fail missing(source, "speed {aircraft.defaults.speed}")
  }

  aircraft
}

fn missing(source: Source, keyword: Str) -> Mistake {
  Mistake { location: source.name, message: "there's no `{keyword}` line" }
}
