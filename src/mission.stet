// A mission as its planner wrote it, with every name looked up.
import ./route { Change, Place }

// A step names a part by its position in `Program.parts`. A part can only name earlier ones, so
// none contains itself.
pub type Step = fly(Place) | set(Change) | follow(corridor: Size, is_reversed: Bool)

// Steps that are written once, and used by name.
pub data Part { name: Text, steps: List<Step> }

pub data Mission { name: Text, launch: Place, parcels: Int, steps: List<Step>, landing: Place }

// All that the mission's files say.
pub data Program { sites: List<Place>, parts: List<Part>, mission: Mission }
