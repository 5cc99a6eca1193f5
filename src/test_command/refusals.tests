// What the command says when a mission lacks its reserve, or can't be flown or listed at all.
import server/scenarios
import /src/test_support/command { file, refused, run }
import /src/test_support/samples { sample_aircraft_file, sample_network, to_strip }

test "a refusal says why, and writes no list" with scenarios {
  expect run(sample_aircraft_file, "0/0", to_strip("fly far")) == refused(
    "entry 2 (fly far): no fallback is in reach; the best, strip, is 410.0 Wh short of the 100 Wh reserve"
  )
  expect run(sample_aircraft_file, "0/0", to_strip("fly bridge; fly base;".repeat(9)))
    == refused("the shortened list has 21 entries, and the aircraft accepts 20")
  expect run(sample_aircraft_file, "0/0", to_strip("speed 30"))
    == refused("entry 3 (fly strip): the energy table has no row for 30 m/s")
  expect run(sample_aircraft_file, "180/25", to_strip(""))
    == refused("entry 2 (fly strip): the wind, at 25.0 m/s, is as fast as the aircraft, at 25 m/s")
}

test "a shortfall is rounded up, so a refusal is never 0.0 Wh short" with scenarios {
  // The ferry to the strip lands with exactly 380 Wh.
  just_enough = sample_aircraft_file.replace("reserve 100", "reserve 380")
  expect run(just_enough, "0/0", to_strip("")).exit_code == 0

  (reserve, shortfall) = each(("380.001", "0.1"), ("380.1", "0.1"), ("380.101", "0.2"))
  aircraft = sample_aircraft_file.replace("reserve 100", "reserve {reserve}")
  expect run(aircraft, "0/0", to_strip("")) == refused(
    "entry 2 (fly strip): no fallback is in reach; the best, strip, is {shortfall} Wh short of the {reserve} Wh reserve"
  )
}

// Each flies straight into a wind from the north-east, whose east and north parts are irrational.
test "a mission that misses its reserve in the wind as given is refused" with scenarios {
  // 57,289.8 m at 18.6 m/s and 450 W takes 385.01 Wh, and 322.4 m at 0.1 m/s and 432 W 386.93 Wh.
  (speed, wind, metres, shortfall) = each((25, "6.4", 40_510, "0.1"), (20, "19.9", 228, "2.0"))
  aircraft = sample_aircraft_file.replace("default speed 25", "default speed {speed}")
  mission = "site a 0 0 0;site b {metres} {metres} 0;mission m;launch a parcels 1;land b;end"
  expect run(aircraft, "45/{wind}", [file("m", mission)]) == refused(
    "entry 2 (fly b): no fallback is in reach; the best, b, is {shortfall} Wh short of the 100 Wh reserve"
  )
}

test "a launch or a landing that breaks the reserve is refused" with scenarios {
  expect run(sample_aircraft_file.replace("battery 500", "battery 108.77"), "0/0", to_strip(""))
    == refused("the launch ends 1.3 Wh short of the 100 Wh reserve")

  files = [
    file("network", sample_network),
    file("m", "mission m;launch base parcels 0;land base;end"),
  ]
  expect run(sample_aircraft_file.replace("battery 500", "battery 112.77"), "0/0", files)
    == refused("entry 2 (land): this ends 2.3 Wh short of the 100 Wh reserve")
}

test "a mission that's beyond the map or any battery is refused" with scenarios {
  expect run(sample_aircraft_file, "0/0", to_strip("hold ring at edge laps 1"))
    == refused("edge/ring/2 is outside the range of coordinates")

  // Against this wind, the aircraft makes 0.1 m/s.
  expect run(sample_aircraft_file, "90/24.9", to_strip("fly edge")) == refused(
    "entry 2 (fly edge): no fallback is in reach; the best, base, is 12524815.2 Wh short of the 100 Wh reserve"
  )
}
