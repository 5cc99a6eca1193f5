// Turns a mission's steps into entries, without trying to keep the list short.
import ./mission { Program }
import ./route { Entry, Route }

pub fn expand(program: Program) -> Route {
  mission = program.mission
  var entries = List<Entry>()
  for step in mission.steps {
    match step {
      :fly(place) => entries.push(:fly(place))
      :set(change) => entries.push(:set(change))
    }
  }

  entries.push(:fly(mission.landing))
  entries.push(:act(:land))
  Route { launch: mission.launch, parcels: mission.parcels, entries }
}
