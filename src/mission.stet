// A mission as its planner wrote it, with every name looked up.
import ./route { Change, Place }

pub type Step = fly(Place) | set(Change)

pub data Mission { name: Text, launch: Place, parcels: Int, steps: List<Step>, landing: Place }

// All that the mission's files say.
pub data Program { sites: List<Place>, mission: Mission }
