// These tests run the real main on a simulated machine.
import server/scenarios { CommandResult, run_command, start_command, write_file }
import ./test_support/command { mistaken, refused }
import ./test_support/samples {
  example_aircraft, example_mission, example_network, sample_aircraft_file, sample_network,
}

fn with_tool(scene: fn()) {
  files = [("aircraft", sample_aircraft_file), ("network", sample_network)]
  scenarios.run(main, autostart: false, files: files.map(x => (x.0, x.1.bytes)), scene)
}

// Compiles a mission from base to strip. Its steps are separated by semicolons.
fn run_steps(steps: Str, wind: Str = "0/0") -> CommandResult {
  write_file("m", "mission m;launch base parcels 1;{steps};land strip;end".replace(";", "\n"))
  run_command("--aircraft aircraft --wind {wind} network m")
}

// Gives later runs the sample aircraft with one change.
fn change_aircraft(original: Str, replacement: Str) {
  write_file("aircraft", sample_aircraft_file.replace(original, replacement))
}

test "writes the shortened list, with its reserves and fallbacks" with scenarios {
  expected = """
    Mission m, wind from 000 at 0.0 m/s
    Entries: 6 of 20 (2 removed)
    Required reserve: 100 Wh

    #  Entry        East  North   Alt   Time  Reserve  Fallback  Reserve there
    1  launch base     0      0  1500   0:00    490.0
    2  fly ridge       0  10000  1600   6:40    430.0  base              375.0
    3  speed 20
    4  lights on
    5  fly strip       0  21000  1500  15:50    364.0  strip             359.0
    6  land            0  21000  1500  15:50    359.0

    """
  with_tool(() => {
    expect run_steps("speed 25; fly bridge; fly ridge; lights on; speed 20")
      == CommandResult { stdout: expected }
  })
}

test "a corridor puts back the aircraft's own defaults" with scenarios {
  expected = """
    Mission m, wind from 000 at 0.0 m/s
    Entries: 9 of 20 (0 removed)
    Required reserve: 100 Wh

    #  Entry        East  North   Alt   Time  Reserve  Fallback  Reserve there
    1  launch base     0      0  1500   0:00    490.0
    2  speed 25
    3  lights off
    4  fly bridge      0   5000  1550   3:20    460.0  base              430.0
    5  speed 20
    6  lights on
    7  fly ridge       0  10000  1600   7:30    425.0  base              360.0
    8  fly strip       0  21000  1500  16:40    359.0  strip             354.0
    9  land            0  21000  1500  16:40    354.0

    """
  with_tool(() => {
    change_aircraft("speed 25\ndefault lights off", "speed 20\ndefault lights on")
    expect run_steps("follow dark; fly ridge") == CommandResult { stdout: expected }
  })
}

test "a refusal says why, and writes no list" with scenarios {
  with_tool(() => {
    expect run_steps("fly far") == refused(
      "entry 2 (fly far): no fallback is in reach; the best, strip, is 410.0 Wh short of the 100 Wh reserve"
    )
    expect run_steps("fly bridge; fly base;".repeat(9))
      == refused("the shortened list has 21 entries, and the aircraft accepts 20")
    expect run_steps("speed 30")
      == refused("entry 3 (fly strip): the energy table has no row for 30 m/s")
    expect run_steps("", wind: "180/25") == refused(
      "entry 2 (fly strip): the wind, at 25.0 m/s, is as fast as the aircraft, at 25 m/s"
    )
  })
}

test "a shortfall is rounded up, so a refusal is never 0.0 Wh short" with scenarios {
  with_tool(() => {
    // The ferry to the strip lands with exactly 380 Wh.
    change_aircraft("reserve 100", "reserve 380")
    expect run_steps("").exit_code == 0
    (reserve, shortfall) = each(("380.001", "0.1"), ("380.1", "0.1"), ("380.101", "0.2"))
    change_aircraft("reserve 100", "reserve {reserve}")
    expect run_steps("") == refused(
      "entry 2 (fly strip): no fallback is in reach; the best, strip, is {shortfall} Wh short of the {reserve} Wh reserve"
    )
  })
}

// Each flies straight into a wind from the north-east, whose east and north parts are irrational.
test "a mission that misses its reserve in the wind as given is refused" with scenarios {
  // 57,289.8 m at 18.6 m/s and 450 W takes 385.01 Wh, and 322.4 m at 0.1 m/s and 432 W 386.93 Wh.
  (speed, wind, metres, shortfall) = each((25, "6.4", 40_510, "0.1"), (20, "19.9", 228, "2.0"))
  with_tool(() => {
    change_aircraft("default speed 25", "default speed {speed}")
    sites = "site a 0 0 0\nsite b {metres} {metres} 0"
    write_file("m", "{sites}\nmission m\nlaunch a parcels 1\nland b\nend")
    expect run_command("--aircraft aircraft --wind 45/{wind} m") == refused(
      "entry 2 (fly b): no fallback is in reach; the best, b, is {shortfall} Wh short of the 100 Wh reserve"
    )
  })
}

test "a launch or a landing that breaks the reserve is refused" with scenarios {
  with_tool(() => {
    change_aircraft("battery 500", "battery 108.77")
    expect run_steps("") == refused("the launch ends 1.3 Wh short of the 100 Wh reserve")

    change_aircraft("battery 500", "battery 112.77")
    write_file("hop", "mission hop\nlaunch base parcels 0\nland base\nend")
    expect run_command("--aircraft aircraft --wind 0/0 network hop")
      == refused("entry 2 (land): this ends 2.3 Wh short of the 100 Wh reserve")
  })
}

test "a mission that's beyond the map or any battery is refused" with scenarios {
  with_tool(() => {
    expect run_steps("hold ring at edge laps 1")
      == refused("edge/ring/2 is outside the range of coordinates")

    // Against this wind, the aircraft makes 0.1 m/s.
    expect run_steps("fly edge", wind: "90/24.9") == refused(
      "entry 2 (fly edge): no fallback is in reach; the best, base, is 12524815.2 Wh short of the 100 Wh reserve"
    )
  })
}

test "wrong input exits with 2" with scenarios {
  with_tool(() => {
    expect run_steps("fly away") == mistaken("m:3: no place named `away` has been defined yet")
    expect run_steps("", wind: "west") == mistaken(
      "--wind: expected degrees from 0 to 360, a slash, and 0 to 200 m/s with at most 1 decimal"
    )
    expect run_command("--aircraft x --wind 0/0 m") == mistaken("x: no such file or folder")
    expect run_command("--aircraft aircraft network m").exit_code == 2
    expect run_command("--aircraft aircraft --wind 0/0").exit_code == 2
    expect run_command("--help").stdout.contains("usage")
  })
}

test "an option that's given twice is a mistake, whatever its values and form" with scenarios {
  (option, first, second) = each(
    ("--wind", "090/25", "090/6.5"),
    ("--wind", "090/6.5", "090/6.5"),
    ("--aircraft", "worn", "aircraft"),
    ("--aircraft", "aircraft", "aircraft"),
  )

  other = if option == "--wind" { "--aircraft aircraft" } else { "--wind 000/0" }
  (once, again) = ("{option}{each(" ", "=")}{first}", "{option}{each(" ", "=")}{second}")
  arguments = each(
    "{once} {again} {other} network m",
    "{once} {other} {again} network m",
    "{other} {once} network m {again}",
  )

  with_tool(() => {
    write_file("worn", sample_aircraft_file.replace("battery 500", "battery 400"))
    write_file("m", "mission m\nlaunch base parcels 0\nland strip\nend")
    run = run_command(arguments)
    expect run.exit_code == 2 and run.stdout.is_empty()
    expect run.stderr.contains("{option} was given twice")
  })
}

test "a list that can't be written exits with 3" with scenarios {
  with_tool(() => {
    expect run_steps("").exit_code == 0
    process = start_command("--aircraft aircraft --wind 0/0 network m")
    process.close_output()
    expect process.wait_for_exit(1m) == 3
  })
}

const example_list: [u8] = embed "../examples/nyanza.list"

fn run_example(files: [List<u8>], wind: Str) -> CommandResult {
  for at, contents in files { write_file("{at}", contents) }
  run_command("--aircraft 0 --wind {wind} 1 2")
}

fn example_files() -> List<List<u8>> { [example_aircraft, example_network, example_mission] }

test "the example in the README" with scenarios {
  with_tool(() => {
    expect run_example(example_files(), "090/6.5")
      == CommandResult { stdout: example_list.utf8_lossy() }
    expect run_example(example_files(), "0/13")
      == refused("approach low_pass has no choice for a wind from 000 at 13.0 m/s")
  })
}

// Compiles a mission for the example's aircraft. Its lines are separated by semicolons.
fn run_with_example_aircraft(lines: Str, wind: Str) -> CommandResult {
  write_file("aircraft", example_aircraft)
  write_file("m", lines.replace(";", "\n"))
  run_command("--aircraft aircraft --wind {wind} m")
}

// `pass` is what the approach does once it's over the clinic.
fn run_delivery(pass: Str, wind: Str) -> CommandResult {
  places = "site base 0 0 1800;point clinic 0 5600 1800"
  mission = "mission m;launch base parcels 1;deliver pass at clinic;land base;end"
  run_with_example_aircraft("{places};approach pass;offset 0 0 30;{pass};end;{mission}", wind)
}

fn run_landing(speed: Int, wind: Str) -> CommandResult {
  places = "site base 0 0 1800;site field 5600 0 1800"
  mission = "mission m;launch base parcels 0;fly field;speed {speed};land field;end"
  run_with_example_aircraft("{places};{mission}", wind)
}

test "a drop at a speed that can't be flown is refused" with scenarios {
  with_tool(() => {
    expect run_delivery("speed 2; drop", "090/10")
      == refused("entry 4 (drop): the energy table has no row for 2 m/s")
    expect run_delivery("speed 20; drop; offset 0 600 30", "090/21")
      == refused("entry 4 (drop): the wind, at 21.0 m/s, is as fast as the aircraft, at 20 m/s")

    easterly = "offset 15 0 30\n"
    mistyped = example_network.replace("{easterly}  drop", "{easterly}speed 2\ndrop\nspeed 20")
    expect run_example([example_aircraft, mistyped, example_mission], "090/10")
      == refused("entry 17 (drop): the energy table has no row for 2 m/s")
  })
}

test "a landing is refused just when its speed can't be flown" with scenarios {
  expected = """
    Mission m, wind from 270 at 19.9 m/s
    Entries: 4 of 30 (1 removed)
    Required reserve: 150 Wh

    #  Entry        East  North   Alt  Time  Reserve  Fallback  Reserve there
    1  launch base     0      0  1800  0:00    888.0
    2  fly field    5600      0  1800  1:57    871.7  field             863.7
    3  speed 20
    4  land         5600      0  1800  1:57    863.7

    """
  with_tool(() => {
    expect run_landing(20, "270/19.9") == CommandResult { stdout: expected }
    expect run_landing(20, "270/20")
      == refused("entry 4 (land): the wind, at 20.0 m/s, is as fast as the aircraft, at 20 m/s")
    expect run_landing(82, "000/0")
      == refused("entry 4 (land): the energy table has no row for 82 m/s")
  })
}

test "a speed that's overridden before it's used is just removed" with scenarios {
  expected = """
    Mission m, wind from 000 at 0.0 m/s
    Entries: 7 of 30 (2 removed)
    Required reserve: 150 Wh

    #  Entry              East  North   Alt  Time  Reserve  Fallback  Reserve there
    1  launch base           0      0  1800  0:00    888.0
    2  fly clinic/pass/1     0   5600  1830  3:20    855.3  base              817.3
    3  speed 20
    4  drop                  0   5600  1830  3:20    855.3
    5  speed 28
    6  fly base              0      0  1800  6:40    827.5  base              819.5
    7  land                  0      0  1800  6:40    819.5

    """
  with_tool(() => {
    expect run_delivery("speed 2; speed 20; drop; speed 3", "000/0")
      == CommandResult { stdout: expected }
  })
}
