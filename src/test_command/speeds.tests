// What the command does with a speed that can't be flown.
import server/scenarios
import /src/test_support/command { File, file, listed, refused, run }
import /src/test_support/samples { example_aircraft, example_mission, example_network }

// `pass` is what the approach does once it's over the clinic.
fn delivery(pass: Str) -> List<File> {
  places = "site base 0 0 1800;point clinic 0 5600 1800"
  mission = "mission m;launch base parcels 1;deliver pass at clinic;land base;end"
  [file("m", "{places};approach pass;offset 0 0 30;{pass};end;{mission}")]
}

fn landing_at(speed: Int) -> List<File> {
  places = "site base 0 0 1800;site field 5600 0 1800"
  [file("m", "{places};mission m;launch base parcels 0;fly field;speed {speed};land field;end")]
}

test "a drop at a speed that can't be flown is refused" with scenarios {
  expect run(example_aircraft, "090/10", delivery("speed 2; drop"))
    == refused("entry 4 (drop): the energy table has no row for 2 m/s")
  expect run(example_aircraft, "090/21", delivery("speed 20; drop; offset 0 600 30"))
    == refused("entry 4 (drop): the wind, at 21.0 m/s, is as fast as the aircraft, at 20 m/s")

  easterly = "offset 15 0 30\n"
  mistyped = example_network.replace("{easterly}  drop", "{easterly}speed 2\ndrop\nspeed 20")
  expect run(example_aircraft, "090/10", [file("network", mistyped), file("m", example_mission)])
    == refused("entry 17 (drop): the energy table has no row for 2 m/s")
}

test "a landing is refused just when its speed can't be flown" with scenarios {
  expected = """
    Mission m, wind from 270 at 19.9 m/s
    Entries: 4 of 30 (1 removed)
    Required reserve: 150 Wh

    #  Entry        East  North   Alt  Time  Reserve  Fallback  Reserve there
    1  launch base     0      0  1800  0:00    888.0
    2  fly field    5600      0  1800  1:57    871.7  field             863.7
    3  speed 20
    4  land         5600      0  1800  1:57    863.7

    """
  expect run(example_aircraft, "270/19.9", landing_at(20)) == listed(expected)
  expect run(example_aircraft, "270/20", landing_at(20))
    == refused("entry 4 (land): the wind, at 20.0 m/s, is as fast as the aircraft, at 20 m/s")
  expect run(example_aircraft, "000/0", landing_at(82))
    == refused("entry 4 (land): the energy table has no row for 82 m/s")
}

test "a speed that's overridden before it's used is just removed" with scenarios {
  expected = """
    Mission m, wind from 000 at 0.0 m/s
    Entries: 7 of 30 (2 removed)
    Required reserve: 150 Wh

    #  Entry              East  North   Alt  Time  Reserve  Fallback  Reserve there
    1  launch base           0      0  1800  0:00    888.0
    2  fly clinic/pass/1     0   5600  1830  3:20    855.3  base              817.3
    3  speed 20
    4  drop                  0   5600  1830  3:20    855.3
    5  speed 28
    6  fly base              0      0  1800  6:40    827.5  base              819.5
    7  land                  0      0  1800  6:40    819.5

    """
  expect run(example_aircraft, "000/0", delivery("speed 2; speed 20; drop; speed 3"))
    == listed(expected)
}
