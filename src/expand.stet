// Turns a mission's steps into entries, without trying to keep the list short.
import ./mission { Library, LocalStep, Offset, Part, Program, Step }
import ./route { Altitude, Coordinate, Entry, FallbackChoice, Place, Position, Route, Settings }
import ./wind { Wind }

// A few lines of nested corridors or laps can stand for more entries than memory holds.
pub const max_size = 1_000_000
pub const max_nesting = 100

pub type Problem = too_large | too_deep | off_the_map(point: Text) | no_choice(part: Text)

// `choices` says which `when` was taken in each part that has some, for the reviewer.
pub data Expansion { route: Route, choices: List<Text> }

type Expander {
  wind: Wind,
  settings: Settings,                     // Those in force after the last entry.
  fallback: FallbackChoice = :automatic,  // For the legs that are added next.
  entries: List<Entry> = [],
  choices: Set<Text> = Set(),
}

pub fn expand(program: Program, defaults: Settings, wind: Wind) -> Expansion {
  spec written = program.mission
  claim if succeeds {
    result.route.launch == written.launch and result.route.parcels == written.parcels
  }

  claim if succeeds {
    result.route.entries.last_items(2) is [:fly(last, _), :act(:land)] and last == written.landing
  }

  mission = program.mission
  var expander = Expander { wind, settings: defaults }
  expander.add_steps(program.library, mission.steps, depth: 0)
  expander.add(:fly(mission.landing, expander.fallback))
  expander.add(:act(:land))
  route = Route { launch: mission.launch, parcels: mission.parcels, entries: expander.entries }
  Expansion { route, choices: expander.choices.keys() }
}

// Returns the steps that a part has for the day's wind.
fn Expander.choose<S: Copy>(edit self, title: Str, part: Part<S>) -> List<S> {
  choice =
    part.choices.first_where(choice => choice.winds.has(@wind)) else fail Problem.no_choice(title)
  if choice.heading is some(heading) { @choices.add("{title}: {heading}") }
  choice.steps
}

fn Expander.add(edit self, take entry: Entry) {
  if 1 + @entries.size >= max_size { fail Problem.too_large }
  if entry is :set(change) { @settings = @settings.after(change) }
  @entries.push(entry)
}

fn Expander.change_to(edit self, wanted: Settings) {
  for change in @settings.changes_to(wanted) { @add(:set(change)) }
}

fn Expander.add_steps(edit self, library: Library, steps: [Step], depth: Int) {
  if depth > max_nesting { fail Problem.too_deep }
  for step in steps {
    match step {
      :fly(place) => @add(:fly(place, @fallback))
      :set(change) => @add(:set(change))
      :fallback(choice) => @fallback = choice
      :follow(corridor, is_reversed) => {
        (first, outer) = (@entries.size, @settings)
        inner = @choose("corridor {corridor}", library.corridors[corridor])
        @add_steps(library, inner, depth + 1)
        if is_reversed { @reverse_from(first, outer) }
        @change_to(outer)
      }
      :hold(pattern, place, laps) => {
        outer = @settings
        shape = @choose("pattern {pattern}", library.patterns[pattern])
        lap = entries_at(place, pattern, shape, @fallback)
        first_point =
          lap.first_where(entry => entry is :fly(_, _)) else panic("a pattern has points")
        for _ in 0..laps {
          for entry in lap { @add(entry) }
          @add(first_point)
          @change_to(outer)
        }
      }
      :deliver(approach, place) => {
        outer = @settings
        pass = @choose("approach {approach}", library.approaches[approach])
        for entry in entries_at(place, approach, pass, @fallback) { @add(entry) }
        @change_to(outer)
      }
    }
  }
}

// Sets a pattern or an approach down at a place. Its points get names such as ridge/racetrack/2.
fn entries_at(
  place: Place,
  part: Str,
  steps: [LocalStep],
  fallback: FallbackChoice,
) -> List<Entry> {
  var entries = List<Entry>(), points = 0
  for step in steps {
    match step {
      :set(change) => entries.push(:set(change))
      :drop => entries.push(:act(:drop))
      :offset(offset) => {
        points += 1
        name = "{place.name}/{part}/{points}"
        position = shifted(place.position, offset) else fail Problem.off_the_map(name)
        entries.push(:fly(Place { name, position }, fallback))
      }
    }
  }

  entries
}

fn shifted(position: Position, offset: Offset) -> Position? {
  claim if result is some(moved) {
    moved.east - position.east == offset.east
      and moved.north - position.north == offset.north
      and moved.altitude - position.altitude == offset.up
  }

  Position {
    east: try Coordinate.of(position.east + offset.east),
    north: try Coordinate.of(position.north + offset.north),
    altitude: try Altitude.of(position.altitude + offset.up),
  }
}

// Reverses the points from `first` on. The stretch between any two of them keeps its settings, and
// so does the leg that joins the corridor. The choice of fallback can't change within a corridor.
fn Expander.reverse_from(edit self, first: Size, before: Settings) {
  var legs = List<(Place, Settings)>(), settings = before
  for entry in take @entries.split_off(first) {
    match take entry {
      :fly(place, _) => legs.push((place, settings))
      :set(change) => settings = settings.after(change)
      :act(_) => panic("a corridor has no drop or landing")
    }
  }

  @settings = before
  for at in reverse 0..legs.size {
    @change_to(legs[(at + 1) % legs.size].1)
    @add(:fly(legs[at].0, @fallback))
  }
}
