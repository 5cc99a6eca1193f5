// A mission as its planner wrote it. Every name in it is defined.
import ./route { Altitude, Change, Coordinate, FallbackChoice, Place }
import ./wind { WindRange }
import ./zone { Zone }

// A step of a mission or a corridor. A corridor only follows earlier ones, so none contains itself.
pub type Step =
  | fly(Place)
  | set(Change)
  | follow(corridor: Text, is_reversed: Bool)
  | hold(pattern: Text, at: Place, laps: Int)
  | deliver(approach: Text, at: Place)
  | fallback(FallbackChoice)

// A step of a holding pattern or an approach. Its points are measured from the place where it's
// used, so that one shape serves many places.
pub type LocalStep = offset(Offset) | set(Change) | drop
pub data Offset { east: Coordinate, north: Coordinate, up: Altitude }

// Steps that are written once, and used by name. The first choice that suits the wind is flown.
pub data Part<S> { choices: List<Choice<S>> }

// `heading` is the `when` or `otherwise` line, if the part has any.
pub data Choice<S> { heading: Text?, winds: WindRange, steps: List<S> }

pub data Library {
  corridors: Map<Text, Part<Step>> = Map(),
  patterns: Map<Text, Part<LocalStep>> = Map(),
  approaches: Map<Text, Part<LocalStep>> = Map(),
}

pub data Mission { name: Text, launch: Place, parcels: Int, steps: List<Step>, landing: Place }

// All that the mission's files say.
pub data Program { sites: List<Place>, zones: List<Zone>, library: Library, mission: Mission }
