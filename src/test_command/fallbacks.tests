// What the command does with `fallback` lines.
import server/scenarios
import /src/test_support/command { File, file, listed, mistaken, refused, run }
import /src/test_support/samples { example_aircraft, example_network, zone_lines }

const valley_places = """
  site base 0 0 1500;site field 0 16800 1500
  point gate 0 2800 1600;point river 0 8400 1600;point bend 0 14000 1600;point clinic 4200 19600 1600
  """

// A mission from base to field. `definitions` come before it, and end with a semicolon.
fn to_field(steps: Str, definitions: Str = "") -> List<File> {
  [file("m", "{valley_places};{definitions}mission m;launch base parcels 0;{steps};land field;end")]
}

test "a named fallback covers corridors, holds, approaches and the leg to the landing"
    with scenarios {
  expected = """
    Mission m, wind from 000 at 0.0 m/s
    Entries: 14 of 30 (3 removed)
    Required reserve: 150 Wh

     #  Entry              East  North   Alt   Time  Reserve  Fallback  Reserve there
     1  launch base           0      0  1500   0:00    888.0
     2  fly gate              0   2800  1600   1:40    864.0  base              841.0
     3  fly bend              0  14000  1600   8:20    804.0  base              721.0
     4  speed 20
     5  fly clinic/wait/1  4200  19600  1600  14:10    762.1  base              634.4
     6  fly clinic/wait/2  4600  19600  1600  14:30    759.8  base              631.5
     7  fly clinic/wait/1  4200  19600  1600  14:50    757.4  base              629.7
     8  speed 28
     9  drop               4200  19600  1600  14:50    757.4
    10  fly clinic/pass/2  4200  20160  1600  15:10    754.6  base              644.4
    11  fly bend              0  14000  1600  19:37    717.6  base              640.2
    12  fly gate              0   2800  1600  26:17    662.1  base              640.2
    13  fly base              0      0  1500  27:57    648.2  base              640.2
    14  land                  0      0  1500  27:57    640.2

    """
  lines = [
    valley_places,
    "corridor valley;fly gate;fly river;fly bend;end",
    "pattern wait;speed 20;offset 0 0 0;offset 400 0 0;end",
    "approach pass;offset 0 0 0;drop;offset 0 560 0;end",
    "mission m;launch base parcels 1;fallback to base;follow valley;hold wait at clinic laps 1",
    "deliver pass at clinic;follow valley reversed;land base;end",
  ]

  expect run(example_aircraft, "000/0", [file("m", lines.join(";"))]) == listed(expected)
}

test "the example can come home from its valley, and then go back to automatic" with scenarios {
  expected = """
    Mission nyanza_blood, wind from 090 at 6.5 m/s
    Entries: 18 of 30 (2 removed)
    Required reserve: 150 Wh
    Zones avoided: 1
    Chosen for approach low_pass: when wind from 0 to 180 up to 12

     #  Entry                     East   North   Alt   Time  Reserve  Fallback       Reserve there
     1  launch muhanga               0       0  1800   0:00    888.0
     2  fly south_gate            1000   -2000  1950   1:32    860.8  muhanga                841.7
     3  fly ruhango               3000  -14000  1950   9:16    791.1  muhanga                708.1
     4  fly ridge                 1500  -24000  2050  15:15    728.3  ruhango_field          678.9
     5  fly nyanza_wait           -800  -31000  1950  19:26    690.6  nyanza_field           676.5
     6  fly hospital/low_pass/1  -1800  -33000  1870  20:40    679.6  nyanza_field           651.8
     7  speed 20
     8  fly hospital/low_pass/2  -1185  -33000  1820  21:25    674.1  nyanza_field           645.2
     9  drop                     -1185  -33000  1820  21:25    674.1
    10  fly hospital/low_pass/3   -600  -33000  1890  22:09    663.8  nyanza_field           638.4
    11  speed 28
    12  fly ridge                 1500  -24000  2050  28:07    601.3  nyanza_field           563.4
    13  lights on
    14  fly ruhango               3000  -14000  1950  34:31    547.9  ruhango_field          524.6
    15  lights off
    16  fly south_gate            1000   -2000  1950  41:41    488.2  muhanga                470.0
    17  fly muhanga                  0       0  1800  42:55    478.0  muhanga                470.0
    18  land                         0       0  1800  42:55    470.0

    """
  mission = """
    mission nyanza_blood
      launch muhanga parcels 1
      fallback to muhanga
      follow valley
      fallback automatic
      fly ridge
      fly nyanza_wait
      deliver low_pass at hospital
      follow south reversed
      land muhanga
    end
    """
  files = [file("network", example_network), file("m", mission)]
  expect run(example_aircraft, "090/6.5", files) == listed(expected)
}

test "a point stays between two named sites" with scenarios {
  expected = """
    Mission m, wind from 000 at 0.0 m/s
    Entries: 6 of 30 (0 removed)
    Required reserve: 150 Wh

    #  Entry        East  North   Alt   Time  Reserve  Fallback  Reserve there
    1  launch base     0      0  1500   0:00    888.0
    2  fly gate        0   2800  1600   1:40    866.1  base              844.2
    3  fly river       0   8400  1600   5:00    838.3  base              788.6
    4  fly bend        0  14000  1600   8:20    810.5  field             788.6
    5  fly field       0  16800  1500  10:00    796.6  base              705.3
    6  land            0  16800  1500  10:00    788.6

    """
  steps = "fly gate;fallback to base;fly river;fallback to field;fly bend;fallback to base"
  expect run(example_aircraft, "000/0", to_field(steps)) == listed(expected)
}

test "a point stays between automatic and a named site, even if the site is the same"
    with scenarios {
  expected = """
    Mission m, wind from 000 at 0.0 m/s
    Entries: 6 of 30 (0 removed)
    Required reserve: 150 Wh

    #  Entry        East  North   Alt   Time  Reserve  Fallback  Reserve there
    1  launch base     0      0  1500   0:00    888.0
    2  fly gate        0   2800  1600   1:40    866.1  base              844.2
    3  fly river       0   8400  1600   5:00    838.3  base              788.6
    4  fly bend        0  14000  1600   8:20    810.5  base              733.1
    5  fly field       0  16800  1500  10:00    796.6  base              705.3
    6  land            0  16800  1500  10:00    788.6

    """
  steps = "fly gate;fly river;fallback to base;fly bend"
  expect run(example_aircraft, "000/0", to_field(steps)) == listed(expected)
}

test "a fallback line with no leg under it has no effect" with scenarios {
  expected = """
    Mission m, wind from 000 at 0.0 m/s
    Entries: 5 of 30 (3 removed)
    Required reserve: 150 Wh

    #  Entry        East  North   Alt   Time  Reserve  Fallback  Reserve there
    1  launch base     0      0  1500   0:00    888.0
    2  fly gate        0   2800  1600   1:40    866.1  base              844.2
    3  fly bend        0  14000  1600   8:20    810.5  base              733.1
    4  fly field       0  16800  1500  10:00    796.6  field             788.6
    5  land            0  16800  1500  10:00    788.6

    """
  steps = [
    "fallback to field;fallback to base;fly gate;fly river",
    "fallback automatic;fly river",
    "fallback to base;fly bend",
    "fallback automatic;fly field",
    "fallback to base",
  ]

  expect run(example_aircraft, "000/0", to_field(steps.join(";"))) == listed(expected)
}

test "a named site that's out of reach or cut off is refused, and never replaced" with scenarios {
  (far, mast) = ("site far 0 -140000 1600;", "{zone_lines("mast", (900, 9000), (1000, 9100))};")
  expect run(
    example_aircraft,
    "000/0",
    to_field("fly gate;fallback to far;fly river;fly bend", far),
  )
    == refused(
      "entry 3 (fly bend): the named fallback, far, is 111.4 Wh short of the 150 Wh reserve"
    )
  unused = "fly gate;fallback to far;fly gate;fallback automatic"
  expect run(example_aircraft, "000/0", to_field(unused, far)).exit_code == 0

  expect run(example_aircraft, "000/0", to_field("fly clinic", mast)).exit_code == 0
  expect run(example_aircraft, "000/0", to_field("fallback to field;fly clinic", mast))
    == refused("entry 2 (fly clinic): the named fallback, field, is cut off by zone mast")
}

test "a fallback to a point, or in a corridor, exits with 2" with scenarios {
  expect run(example_aircraft, "000/0", to_field("fallback to gate;fly gate"))
    == mistaken("m:9: `gate` is a point, and not a landing site")

  corridor = "corridor valley;fallback to base;fly gate;end;"
  expect run(example_aircraft, "000/0", to_field("follow valley", corridor))
    == mistaken("m:8: `fallback` can't be used here; expected one of: fly, follow, speed, lights")
}
