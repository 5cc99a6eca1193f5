// What the command does with a mission among zones.
import server/scenarios
import /src/test_support/command { file, listed, refused, run }
import /src/test_support/samples { example_aircraft, hop, zone_lines }

const valleys =
  "site base 0 0 1500;site field 0 22400 1500;point top_a 0 2800 2001;point top_b 0 19600 2001"

const crossing = "mission m;launch base parcels 0;fly top_a;fly top_b;land field;end"
const ridge = zone_lines("ridge below 1950", (-5000, 11_000), (5000, 11_400))

test "a launch or a leg in a zone is refused, naming the first that was defined" with scenarios {
  peaks = [
    zone_lines("low_hill below 2000", (-500, 5000), (500, 6000)),
    zone_lines("far_peak below 2001", (0, 15_000), (500, 16_000)),
    zone_lines("near_peak below 2400", (-500, 8000), (500, 9000)),
  ]

  airport = "zone airport;corner -300 100;corner 600 -200;corner 500 900;end"
  expect run(example_aircraft, "000/0", [file("m", "{valleys};{peaks.join(";")};{crossing}")])
    == refused("entry 3 (fly top_b): the leg enters zone far_peak")
  expect run(example_aircraft, "000/0", [file("m", "{airport};{hop}")])
    == refused("the launch is inside zone airport")
}

test "a site is passed over if a diversion from the middle of the leg would enter a zone"
    with scenarios {
  expected = """
    Mission m, wind from 270 at 6.5 m/s
    Entries: 4 of 30 (0 removed)
    Required reserve: 150 Wh
    Zones avoided: 1

    #  Entry        East  North   Alt   Time  Reserve  Fallback  Reserve there
    1  launch base     0      0  1800   0:00    888.0
    2  fly clinic      0  14000  1800   8:35    816.6  base              737.2
    3  fly base        0      0  1800  17:09    745.2  base              737.2
    4  land            0      0  1800  17:09    737.2

    """
  places = "site base 0 0 1800;site field 8400 5600 1800;point clinic 0 14000 1800"
  mission = "{places};mission m;launch base parcels 0;fly clinic"
  mast = "zone mast;corner 3000 6000;corner 3000 6100;corner 3100 6000;end"
  round_trip = [file("m", "{mission};land base;end"), file("zones.txt", mast)]
  expect run(example_aircraft, "270/6.5", round_trip) == listed(expected)

  weak = example_aircraft.replace("battery 900", "battery 300")
  expect run(weak, "000/0", [file("m", "{mast};{mission};land field;end")]) == refused(
    "entry 2 (fly clinic): no fallback is clear and in reach; field is cut off by zone mast"
  )
}

test "a site in a zone is no fallback, and a leg may pass just under a zone" with scenarios {
  expected = """
    Mission m, wind from 000 at 0.0 m/s
    Entries: 5 of 30 (0 removed)
    Required reserve: 150 Wh
    Zones avoided: 2

    #  Entry              East  North   Alt  Time  Reserve  Fallback  Reserve there
    1  launch base           0      0  1800  0:00    888.0
    2  fly clinic/pass/1     0   5600  1830  3:20    855.3  base              817.3
    3  drop                  0   5600  1830  3:20    855.3
    4  fly base              0      0  1800  6:40    827.5  base              819.5
    5  land                  0      0  1800  6:40    819.5

    """
  lines = [
    "site base 0 0 1800;site school 0 6000 1800;point clinic 0 5600 1800",
    "approach pass;offset 0 0 30;drop;end",
    zone_lines("control above 1831", (-9000, -9000), (9000, 9000)),
    zone_lines("market", (-100, 5900), (100, 6100)),
    "mission m;launch base parcels 1;deliver pass at clinic;land base;end",
  ]

  expect run(example_aircraft, "000/0", [file("m", lines.join(";"))]) == listed(expected)
}

test "a leg that clears a ridge is refused if no diversion does" with scenarios {
  expect run(example_aircraft, "000/0", [file("m", "{valleys};{ridge};{crossing}")]) == refused(
    "entry 3 (fly top_b): no fallback is clear and in reach; field is cut off by zone ridge"
  )
}

test "a point on a crest stays, so that each side has its own fallback" with scenarios {
  expected = """
    Mission m, wind from 000 at 0.0 m/s
    Entries: 6 of 30 (2 removed)
    Required reserve: 150 Wh
    Zones avoided: 1

    #  Entry        East  North   Alt   Time  Reserve  Fallback  Reserve there
    1  launch base     0      0  1500   0:00    888.0
    2  fly top_a       0   2800  2001   1:40    834.0  base              812.1
    3  fly crest       0  11200  2001   6:40    792.3  base              728.8
    4  fly top_b       0  19600  2001  11:40    750.6  field             728.8
    5  fly field       0  22400  1500  13:20    736.8  field             728.8
    6  land            0  22400  1500  13:20    728.8

    """
  points = "point early 0 5600 2001;point crest 0 11200 2001;point late 0 16800 2001"
  mission = crossing.replace("fly top_b", "fly early;fly crest;fly late;fly top_b")
  files = [file("m", "{valleys};{points};{ridge};{mission}")]
  expect run(example_aircraft, "000/0", files) == listed(expected)
  expect run(example_aircraft.replace("entries 30", "entries 5"), "000/0", files)
    == refused("the shortened list has 6 entries, and the aircraft accepts 5")
}
