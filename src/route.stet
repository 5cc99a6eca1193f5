// The entries of the aircraft's list, and what the aircraft does when it follows them.

// These ranges hold any UTM coordinate and any height that a drone can fly at, in metres.
pub const max_coordinate = 10_000_000
pub const max_altitude = 20_000
pub const max_airspeed = 200  // m/s

pub type Coordinate = Int where -max_coordinate <= it <= max_coordinate
pub type Altitude = Int where -max_altitude <= it <= max_altitude
pub type Airspeed = Int where 1 <= it <= max_airspeed

pub data Position { east: Coordinate, north: Coordinate, altitude: Altitude }
pub data Place { name: Text, position: Position }

pub type Lights = on | off
pub data Settings { speed: Airspeed, lights: Lights }
pub type Change = speed(Airspeed) | lights(Lights)

pub fn Settings.after(self, change: Change) -> Settings {
  match change {
    :speed(speed) => Settings { ..self, speed }
    :lights(lights) => Settings { ..self, lights }
  }
}

// Returns the fewest changes that turn these settings into the wanted ones.
pub fn Settings.changes_to(self, wanted: Settings) -> List<Change> {
  var changes = List<Change>()
  if @speed != wanted.speed { changes.push(:speed(wanted.speed)) }
  if @lights != wanted.lights { changes.push(:lights(wanted.lights)) }
  changes
}

// Something that the aircraft does where it is.
pub type Action = drop | land

// How a leg gets its fallback: the best clear site, or the one that the mission names. That's
// shared, since a million entries may have it.
pub type FallbackChoice = automatic | named(Frozen<Place>)

pub fn FallbackChoice.allows(self, site: Place) -> Bool {
  // The planner's claims call this, so they'd still hold if it left out a site.
  claim if self is :automatic { result }
  claim if self is :named(named) and named.value == site { result }

  match self {
    :automatic => true
    :named(named) => named.value == site
  }
}

// Only `fly` moves the aircraft. It flies a straight leg with the settings that are in force.
pub type Entry = fly(Place, FallbackChoice) | set(Change) | act(Action)

pub data State { position: Position, settings: Settings }

pub fn State.after(self, entry: Entry) -> State {
  match entry {
    :fly(place, _) => State { ..self, position: place.position }
    :set(change) => State { ..self, settings: @settings.after(change) }
    :act(_) => self
  }
}

// This doesn't call `State.after`, so that a slip there can't change what the claims mean.
pub spec fn state_after(start: State, entries: [Entry]) -> State {
  last = entries.last() else return start
  var state = state_after(start, entries[..entries.size - 1])
  match last {
    :fly(place, _) => state.position = place.position
    :set(:speed(speed)) => state.settings.speed = speed
    :set(:lights(lights)) => state.settings.lights = lights
    :act(_) => {}
  }

  state
}

// What an observer would see the aircraft do, and how each leg gets its fallback.
pub type Move =
  | leg(from: Position, to: Position, settings: Settings, choice: FallbackChoice)
  | action(Action, state: State)

// The flight that a list describes. Flying to where the aircraft already is moves nothing.
pub spec fn moves(start: State, entries: [Entry]) -> [Move] {
  last = entries.last() else return []
  earlier = entries[..entries.size - 1]
  state = state_after(start, earlier)
  match last {
    :fly(place, choice) if place.position != state.position =>
      moves(start, earlier) + [Move.leg(state.position, place.position, state.settings, choice)]
    :act(action) => moves(start, earlier) + [Move.action(action, state)]
    :fly(_, _) | :set(_) => moves(start, earlier)
  }
}

// A flight from its launch, which is entry 1 of the list.
pub data Route { launch: Place, parcels: Int, entries: List<Entry> }

// The number that `entries[at]` has in the list, which counts from 1 and begins with the launch.
pub fn entry_number(at: Size) -> Int { at + 2 }
