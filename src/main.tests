// These tests run the real main on a simulated machine.
import server/scenarios { CommandResult, run_command, start_command, write_file }
import ./test_support/command { mistaken, refused }
import ./test_support/samples {
  example_aircraft, example_mission, example_network, sample_aircraft_file, sample_network,
}

fn with_tool(scene: fn()) {
  files = [("aircraft", sample_aircraft_file), ("network", sample_network)]
  scenarios.run(main, autostart: false, files: files.map(x => (x.0, x.1.bytes)), scene)
}

// Compiles a mission from base to strip. Its steps are separated by semicolons.
fn run_steps(steps: Str, wind: Str = "0/0") -> CommandResult {
  write_file("m", "mission m;launch base parcels 1;{steps};land strip;end".replace(";", "\n"))
  run_command("--aircraft aircraft --wind {wind} network m")
}

// Gives later runs the sample aircraft with one change.
fn change_aircraft(original: Str, replacement: Str) {
  write_file("aircraft", sample_aircraft_file.replace(original, replacement))
}

test "writes the shortened list, with its reserves and fallbacks" with scenarios {
  expected = """
    Mission m, wind from 000 at 0.0 m/s
    Entries: 6 of 20 (2 removed)
    Required reserve: 100 Wh

    #  Entry        East  North   Alt   Time  Reserve  Fallback  Reserve there
    1  launch base     0      0  1500   0:00    490.0
    2  fly ridge       0  10000  1600   6:40    430.0  base              375.0
    3  speed 20
    4  lights on
    5  fly strip       0  21000  1500  15:50    364.0  strip             359.0
    6  land            0  21000  1500  15:50    359.0

    """
  with_tool(() => {
    expect run_steps("speed 25; fly bridge; fly ridge; lights on; speed 20")
      == CommandResult { stdout: expected }
  })
}

test "a corridor puts back the aircraft's own defaults" with scenarios {
  expected = """
    Mission m, wind from 000 at 0.0 m/s
    Entries: 9 of 20 (0 removed)
    Required reserve: 100 Wh

    #  Entry        East  North   Alt   Time  Reserve  Fallback  Reserve there
    1  launch base     0      0  1500   0:00    490.0
    2  speed 25
    3  lights off
    4  fly bridge      0   5000  1550   3:20    460.0  base              430.0
    5  speed 20
    6  lights on
    7  fly ridge       0  10000  1600   7:30    425.0  base              360.0
    8  fly strip       0  21000  1500  16:40    359.0  strip             354.0
    9  land            0  21000  1500  16:40    354.0

    """
  with_tool(() => {
    change_aircraft("speed 25\ndefault lights off", "speed 20\ndefault lights on")
    expect run_steps("follow dark; fly ridge") == CommandResult { stdout: expected }
  })
}

test "wrong input exits with 2" with scenarios {
  with_tool(() => {
    expect run_steps("fly away") == mistaken("m:3: no place named `away` has been defined yet")
    expect run_steps("", wind: "west") == mistaken(
      "--wind: expected degrees from 0 to 360, a slash, and 0 to 200 m/s with at most 1 decimal"
    )
    expect run_command("--aircraft x --wind 0/0 m") == mistaken("x: no such file or folder")
    expect run_command("--aircraft aircraft network m").exit_code == 2
    expect run_command("--aircraft aircraft --wind 0/0").exit_code == 2
    expect run_command("--help").stdout.contains("usage")
  })
}

test "an option that's given twice is a mistake, whatever its values and form" with scenarios {
  (option, first, second) = each(
    ("--wind", "090/25", "090/6.5"),
    ("--wind", "090/6.5", "090/6.5"),
    ("--aircraft", "worn", "aircraft"),
    ("--aircraft", "aircraft", "aircraft"),
  )

  other = if option == "--wind" { "--aircraft aircraft" } else { "--wind 000/0" }
  (once, again) = ("{option}{each(" ", "=")}{first}", "{option}{each(" ", "=")}{second}")
  arguments = each(
    "{once} {again} {other} network m",
    "{once} {other} {again} network m",
    "{other} {once} network m {again}",
  )

  with_tool(() => {
    write_file("worn", sample_aircraft_file.replace("battery 500", "battery 400"))
    write_file("m", "mission m\nlaunch base parcels 0\nland strip\nend")
    run = run_command(arguments)
    expect run.exit_code == 2 and run.stdout.is_empty()
    expect run.stderr.contains("{option} was given twice")
  })
}

test "a list that can't be written exits with 3" with scenarios {
  with_tool(() => {
    expect run_steps("").exit_code == 0
    process = start_command("--aircraft aircraft --wind 0/0 network m")
    process.close_output()
    expect process.wait_for_exit(1m) == 3
  })
}

const example_list: [u8] = embed "../examples/nyanza.list"

fn run_example(files: [List<u8>], wind: Str) -> CommandResult {
  for at, contents in files { write_file("{at}", contents) }
  run_command("--aircraft 0 --wind {wind} 1 2")
}

fn example_files() -> List<List<u8>> { [example_aircraft, example_network, example_mission] }

test "the example in the README" with scenarios {
  with_tool(() => {
    expect run_example(example_files(), "090/6.5")
      == CommandResult { stdout: example_list.utf8_lossy() }
    expect run_example(example_files(), "0/13")
      == refused("approach low_pass has no choice for a wind from 000 at 13.0 m/s")
  })
}
