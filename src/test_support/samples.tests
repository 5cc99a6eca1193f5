// Values that several modules' tests use.
import /src/aircraft { Aircraft, Climb, Power, watt_hour }
import /src/route { FallbackChoice, Place, Position, Settings }
import /src/zone { Corner, Heights, Zone }
import ./command { File, file }

// The numbers are round. In still air at 25 m/s, a kilometre costs 5 Wh loaded and 4 Wh empty.
pub fn sample_aircraft() -> Aircraft {
  Aircraft {
    max_entries: 20,
    battery: 500 * watt_hour,
    reserve: 100 * watt_hour,
    launch: 10 * watt_hour,
    landing: 5 * watt_hour,
    climb: Climb { loaded: watt_hour / 10, empty: watt_hour / 20 },
    power: Map.of_pairs([
      (25, Power { loaded: 450, empty: 360 }),
      (20, Power { loaded: 432, empty: 324 }),
    ]),
    defaults: Settings { speed: 25, lights: :off },
  }
}

pub fn place(name: Str, east: Int, north: Int, altitude: Int = 0) -> Place {
  Place { name, position: Position { east, north, altitude } }
}

pub fn naming(site: Place) -> FallbackChoice { :named(Frozen.of(site)) }

// A rectangular zone, from its south-west corner to its north-east one.
pub fn block(name: Str, from: (Int, Int), to: (Int, Int), heights: Heights = :all) -> Zone {
  outline = [from, (to.0, from.1), to, (from.0, to.1)]
  Zone(name, heights, outline.map(((east, north)) => Corner { east, north })) catch _ {
    panic("a rectangle is convex")
  }
}

pub const sample_aircraft_file = """
  entries 20
  battery 500 Wh
  reserve 100 Wh
  launch 10 Wh
  landing 5 Wh
  climb loaded 0.1 empty 0.05 Wh/m
  speed 25 m/s loaded 450 empty 360 W
  speed 20 m/s loaded 432 empty 324 W
  default speed 25
  default lights off
  """

pub const sample_network = """
  site base 0 0 1500
  site strip 0 21000 1500
  point bridge 0 5000 1550
  point ridge 0 10000 1600
  point far 0 90000 1500
  point edge 10000000 0 0
  corridor dark
    speed 25
    lights off
    fly bridge
  end
  pattern ring
    offset 0 0 0
    offset 1 0 0
  end
  """

// The sample network, and a mission from its base to its strip.
pub fn to_strip(steps: Str) -> List<File> {
  [
    file("network", sample_network),
    file("m", "mission m;launch base parcels 1;{steps};land strip;end"),
  ]
}

pub const example_aircraft: [u8] = embed "../../examples/aircraft.txt"
pub const example_network: [u8] = embed "../../examples/network.txt"
pub const example_mission: [u8] = embed "../../examples/nyanza.txt"

// The shortest whole mission. Its lines, like those below, are separated by semicolons.
pub const hop = "site base 0 0 1800;mission m;launch base parcels 0;land base;end"

// The lines that define a `block`.
pub fn zone_lines(header: Str, from: (Int, Int), to: (Int, Int)) -> Text {
  corners = [from, (to.0, from.1), to, (from.0, to.1)].map(at => "corner {at.0} {at.1};")
  "zone {header};{corners.join("")}end"
}
