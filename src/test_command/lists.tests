// The list that the command writes for an accepted mission.
import server/scenarios
import /src/test_support/command { file, listed, refused, run }
import /src/test_support/samples {
  example_aircraft, example_mission, example_network, hop, sample_aircraft_file, to_strip,
}

const readme: [u8] = embed "../../README.md"
const first_mission: [u8] = embed "../../examples/clinic.txt"
const example_list: [u8] = embed "../../examples/nyanza.list"

// Whether one of README.md's indented blocks is just this text.
fn is_shown_in_readme(text: [u8]) -> Bool {
  block = text.utf8_lossy().lines().map(line => if line.is_empty() { "" } else { "    {line}" })
  not block.is_empty() and readme.contains("\n\n{block.join("\n")}\n\n")
}

test "writes the shortened list, with its reserves and fallbacks" with scenarios {
  expected = """
    Mission m, wind from 000 at 0.0 m/s
    Entries: 6 of 20 (2 removed)
    Required reserve: 100 Wh

    #  Entry        East  North   Alt   Time  Reserve  Fallback  Reserve there
    1  launch base     0      0  1500   0:00    490.0
    2  fly ridge       0  10000  1600   6:40    430.0  base              375.0
    3  speed 20
    4  lights on
    5  fly strip       0  21000  1500  15:50    364.0  strip             359.0
    6  land            0  21000  1500  15:50    359.0

    """
  steps = "speed 25; fly bridge; fly ridge; lights on; speed 20"
  expect run(sample_aircraft_file, "0/0", to_strip(steps)) == listed(expected)
}

test "a corridor puts back the aircraft's own defaults" with scenarios {
  expected = """
    Mission m, wind from 000 at 0.0 m/s
    Entries: 9 of 20 (0 removed)
    Required reserve: 100 Wh

    #  Entry        East  North   Alt   Time  Reserve  Fallback  Reserve there
    1  launch base     0      0  1500   0:00    490.0
    2  speed 25
    3  lights off
    4  fly bridge      0   5000  1550   3:20    460.0  base              430.0
    5  speed 20
    6  lights on
    7  fly ridge       0  10000  1600   7:30    425.0  base              360.0
    8  fly strip       0  21000  1500  16:40    359.0  strip             354.0
    9  land            0  21000  1500  16:40    354.0

    """
  aircraft =
    sample_aircraft_file.replace("speed 25\ndefault lights off", "speed 20\ndefault lights on")
  expect run(aircraft, "0/0", to_strip("follow dark; fly ridge")) == listed(expected)
}

test "the README's first mission gives the list that it shows" with scenarios {
  outcome = run(example_aircraft, "090/6.5", [file("m", first_mission)])
  expect outcome.exit_code == 0 and is_shown_in_readme(outcome.stdout)
  expect is_shown_in_readme(first_mission) and is_shown_in_readme(example_aircraft)
}

test "the README's larger example" with scenarios {
  files = [file("network", example_network), file("m", example_mission)]
  expect run(example_aircraft, "090/6.5", files) == listed(example_list.utf8_lossy())
  expect run(example_aircraft, "0/13", files)
    == refused("approach low_pass has no choice for a wind from 000 at 13.0 m/s")
}

test "the summary replaces a character that's allowed in a name, but is unsafe to print"
    with scenarios {
  mission = hop.replace("mission m", "mission m{each("\u{10fe80}", "\u{10feff}")}")
  expect run(example_aircraft, "0/0", [file("m", mission)]).stdout.starts_with("Mission m\u{fffd},")
}
