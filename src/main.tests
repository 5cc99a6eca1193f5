// These tests run the real main on a simulated machine.
import server/scenarios { CommandResult, run_command, start_command, write_file }
import ./test_support/command { mistaken, refused }
import ./test_support/samples {
  example_aircraft, example_mission, example_network, hop, sample_aircraft_file, zone_lines,
}

const network = """
  site base 0 0 1500
  site strip 0 21000 1500
  point bridge 0 5000 1550
  point ridge 0 10000 1600
  point far 0 90000 1500
  point edge 10000000 0 0
  corridor dark
    speed 25
    lights off
    fly bridge
  end
  pattern ring
    offset 0 0 0
    offset 1 0 0
  end
  """

fn with_tool(scene: fn()) {
  files = [("aircraft", sample_aircraft_file), ("network", network)]
  scenarios.run(main, autostart: false, files: files.map(x => (x.0, x.1.bytes)), scene)
}

// Compiles a mission from base to strip. Its steps are separated by semicolons.
fn run_steps(steps: Str, wind: Str = "0/0") -> CommandResult {
  write_file("m", "mission m;launch base parcels 1;{steps};land strip;end".replace(";", "\n"))
  run_command("--aircraft aircraft --wind {wind} network m")
}

// Gives later runs the sample aircraft with one change.
fn change_aircraft(original: Str, replacement: Str) {
  write_file("aircraft", sample_aircraft_file.replace(original, replacement))
}

test "writes the shortened list, with its reserves and fallbacks" with scenarios {
  expected = """
    Mission m, wind from 000 at 0.0 m/s
    Entries: 6 of 20 (2 removed)
    Required reserve: 100 Wh

    #  Entry        East  North   Alt   Time  Reserve  Fallback  Reserve there
    1  launch base     0      0  1500   0:00    490.0
    2  fly ridge       0  10000  1600   6:40    430.0  base              375.0
    3  speed 20
    4  lights on
    5  fly strip       0  21000  1500  15:50    364.0  strip             359.0
    6  land            0  21000  1500  15:50    359.0

    """
  with_tool(() => {
    expect run_steps("speed 25; fly bridge; fly ridge; lights on; speed 20")
      == CommandResult { stdout: expected }
  })
}

test "a corridor puts back the aircraft's own defaults" with scenarios {
  expected = """
    Mission m, wind from 000 at 0.0 m/s
    Entries: 9 of 20 (0 removed)
    Required reserve: 100 Wh

    #  Entry        East  North   Alt   Time  Reserve  Fallback  Reserve there
    1  launch base     0      0  1500   0:00    490.0
    2  speed 25
    3  lights off
    4  fly bridge      0   5000  1550   3:20    460.0  base              430.0
    5  speed 20
    6  lights on
    7  fly ridge       0  10000  1600   7:30    425.0  base              360.0
    8  fly strip       0  21000  1500  16:40    359.0  strip             354.0
    9  land            0  21000  1500  16:40    354.0

    """
  with_tool(() => {
    change_aircraft("speed 25\ndefault lights off", "speed 20\ndefault lights on")
    expect run_steps("follow dark; fly ridge") == CommandResult { stdout: expected }
  })
}

test "a refusal says why, and writes no list" with scenarios {
  with_tool(() => {
    expect run_steps("fly far") == refused(
      "entry 2 (fly far): no fallback is in reach; the best, strip, is 410.0 Wh short of the 100 Wh reserve"
    )
    expect run_steps("fly bridge; fly base;".repeat(9))
      == refused("the shortened list has 21 entries, and the aircraft accepts 20")
    expect run_steps("speed 30")
      == refused("entry 3 (fly strip): the energy table has no row for 30 m/s")
    expect run_steps("", wind: "180/25") == refused(
      "entry 2 (fly strip): the wind, at 25.0 m/s, is as fast as the aircraft, at 25 m/s"
    )
  })
}

test "a shortfall is rounded up, so a refusal is never 0.0 Wh short" with scenarios {
  with_tool(() => {
    // The ferry to the strip lands with exactly 380 Wh.
    change_aircraft("reserve 100", "reserve 380")
    expect run_steps("").exit_code == 0
    (reserve, shortfall) = each(("380.001", "0.1"), ("380.1", "0.1"), ("380.101", "0.2"))
    change_aircraft("reserve 100", "reserve {reserve}")
    expect run_steps("") == refused(
      "entry 2 (fly strip): no fallback is in reach; the best, strip, is {shortfall} Wh short of the {reserve} Wh reserve"
    )
  })
}

// Each flies straight into a wind from the north-east, whose east and north parts are irrational.
test "a mission that misses its reserve in the wind as given is refused" with scenarios {
  // 57,289.8 m at 18.6 m/s and 450 W takes 385.01 Wh, and 322.4 m at 0.1 m/s and 432 W 386.93 Wh.
  (speed, wind, metres, shortfall) = each((25, "6.4", 40_510, "0.1"), (20, "19.9", 228, "2.0"))
  with_tool(() => {
    change_aircraft("default speed 25", "default speed {speed}")
    sites = "site a 0 0 0\nsite b {metres} {metres} 0"
    write_file("m", "{sites}\nmission m\nlaunch a parcels 1\nland b\nend")
    expect run_command("--aircraft aircraft --wind 45/{wind} m") == refused(
      "entry 2 (fly b): no fallback is in reach; the best, b, is {shortfall} Wh short of the 100 Wh reserve"
    )
  })
}

test "a launch or a landing that breaks the reserve is refused" with scenarios {
  with_tool(() => {
    change_aircraft("battery 500", "battery 108.77")
    expect run_steps("") == refused("the launch ends 1.3 Wh short of the 100 Wh reserve")

    change_aircraft("battery 500", "battery 112.77")
    write_file("hop", "mission hop\nlaunch base parcels 0\nland base\nend")
    expect run_command("--aircraft aircraft --wind 0/0 network hop")
      == refused("entry 2 (land): this ends 2.3 Wh short of the 100 Wh reserve")
  })
}

test "a mission that's beyond the map or any battery is refused" with scenarios {
  with_tool(() => {
    expect run_steps("hold ring at edge laps 1")
      == refused("edge/ring/2 is outside the range of coordinates")

    // Against this wind, the aircraft makes 0.1 m/s.
    expect run_steps("fly edge", wind: "90/24.9") == refused(
      "entry 2 (fly edge): no fallback is in reach; the best, base, is 12524815.2 Wh short of the 100 Wh reserve"
    )
  })
}

test "wrong input exits with 2" with scenarios {
  with_tool(() => {
    expect run_steps("fly away") == mistaken("m:3: no place named `away` has been defined yet")
    expect run_steps("", wind: "west") == mistaken(
      "--wind: expected degrees from 0 to 360, a slash, and 0 to 200 m/s with at most 1 decimal"
    )
    expect run_command("--aircraft x --wind 0/0 m") == mistaken("x: no such file or folder")
    expect run_command("--aircraft aircraft network m").exit_code == 2
    expect run_command("--aircraft aircraft --wind 0/0").exit_code == 2
    expect run_command("--help").stdout.contains("usage")
  })
}

test "an option that's given twice is a mistake, whatever its values and form" with scenarios {
  (option, first, second) = each(
    ("--wind", "090/25", "090/6.5"),
    ("--wind", "090/6.5", "090/6.5"),
    ("--aircraft", "worn", "aircraft"),
    ("--aircraft", "aircraft", "aircraft"),
  )

  other = if option == "--wind" { "--aircraft aircraft" } else { "--wind 000/0" }
  (once, again) = ("{option}{each(" ", "=")}{first}", "{option}{each(" ", "=")}{second}")
  arguments = each(
    "{once} {again} {other} network m",
    "{once} {other} {again} network m",
    "{other} {once} network m {again}",
  )

  with_tool(() => {
    write_file("worn", sample_aircraft_file.replace("battery 500", "battery 400"))
    write_file("m", "mission m\nlaunch base parcels 0\nland strip\nend")
    run = run_command(arguments)
    expect run.exit_code == 2 and run.stdout.is_empty()
    expect run.stderr.contains("{option} was given twice")
  })
}

test "a step that follows a comment and a lone CR isn't silently left out" with scenarios {
  with_tool(() => {
    expect run_steps("fly bridge # then climb\rfly ridge")
      == mistaken("m:3: this has a line break, U+000D, that isn't LF or CR LF")
  })
}

// On a terminal, such a name could erase or rewrite the numbers that are being reviewed.
test "a name's control characters are never printed" with scenarios {
  name = "x\u{1b}[2J"
  place = each("0 100 1500", "0 900000 1500", "0 0 {name}")
  with_tool(() => {
    lines = "site {name} {place};mission {name};launch base parcels 0;fly {name};land base;end"
    write_file("m", lines.replace(";", "\n"))
    expect run_command("--aircraft aircraft --wind 0/0 network m")
      == mistaken("m:1: {hidden_in_word(2, "U+001B")}")
  })
}

test "a list that can't be written exits with 3" with scenarios {
  with_tool(() => {
    expect run_steps("").exit_code == 0
    process = start_command("--aircraft aircraft --wind 0/0 network m")
    process.close_output()
    expect process.wait_for_exit(1m) == 3
  })
}

const example_list: [u8] = embed "../examples/nyanza.list"

fn run_example(files: [List<u8>], wind: Str) -> CommandResult {
  for at, contents in files { write_file("{at}", contents) }
  run_command("--aircraft 0 --wind {wind} 1 2")
}

fn example_files() -> List<List<u8>> { [example_aircraft, example_network, example_mission] }

test "the example in the README" with scenarios {
  with_tool(() => {
    expect run_example(example_files(), "090/6.5")
      == CommandResult { stdout: example_list.utf8_lossy() }
    expect run_example(example_files(), "0/13")
      == refused("approach low_pass has no choice for a wind from 000 at 13.0 m/s")
  })
}

// Compiles a mission for the example's aircraft. Its lines are separated by semicolons.
fn run_with_example_aircraft(lines: Str, wind: Str) -> CommandResult {
  write_file("aircraft", example_aircraft)
  write_file("m", lines.replace(";", "\n"))
  run_command("--aircraft aircraft --wind {wind} m")
}

// `pass` is what the approach does once it's over the clinic.
fn run_delivery(pass: Str, wind: Str) -> CommandResult {
  places = "site base 0 0 1800;point clinic 0 5600 1800"
  mission = "mission m;launch base parcels 1;deliver pass at clinic;land base;end"
  run_with_example_aircraft("{places};approach pass;offset 0 0 30;{pass};end;{mission}", wind)
}

fn run_landing(speed: Int, wind: Str) -> CommandResult {
  places = "site base 0 0 1800;site field 5600 0 1800"
  mission = "mission m;launch base parcels 0;fly field;speed {speed};land field;end"
  run_with_example_aircraft("{places};{mission}", wind)
}

test "a drop at a speed that can't be flown is refused" with scenarios {
  with_tool(() => {
    expect run_delivery("speed 2; drop", "090/10")
      == refused("entry 4 (drop): the energy table has no row for 2 m/s")
    expect run_delivery("speed 20; drop; offset 0 600 30", "090/21")
      == refused("entry 4 (drop): the wind, at 21.0 m/s, is as fast as the aircraft, at 20 m/s")

    easterly = "offset 15 0 30\n"
    mistyped = example_network.replace("{easterly}  drop", "{easterly}speed 2\ndrop\nspeed 20")
    expect run_example([example_aircraft, mistyped, example_mission], "090/10")
      == refused("entry 17 (drop): the energy table has no row for 2 m/s")
  })
}

test "a landing is refused just when its speed can't be flown" with scenarios {
  expected = """
    Mission m, wind from 270 at 19.9 m/s
    Entries: 4 of 30 (1 removed)
    Required reserve: 150 Wh

    #  Entry        East  North   Alt  Time  Reserve  Fallback  Reserve there
    1  launch base     0      0  1800  0:00    888.0
    2  fly field    5600      0  1800  1:57    871.7  field             863.7
    3  speed 20
    4  land         5600      0  1800  1:57    863.7

    """
  with_tool(() => {
    expect run_landing(20, "270/19.9") == CommandResult { stdout: expected }
    expect run_landing(20, "270/20")
      == refused("entry 4 (land): the wind, at 20.0 m/s, is as fast as the aircraft, at 20 m/s")
    expect run_landing(82, "000/0")
      == refused("entry 4 (land): the energy table has no row for 82 m/s")
  })
}

test "a speed that's overridden before it's used is just removed" with scenarios {
  expected = """
    Mission m, wind from 000 at 0.0 m/s
    Entries: 7 of 30 (2 removed)
    Required reserve: 150 Wh

    #  Entry              East  North   Alt  Time  Reserve  Fallback  Reserve there
    1  launch base           0      0  1800  0:00    888.0
    2  fly clinic/pass/1     0   5600  1830  3:20    855.3  base              817.3
    3  speed 20
    4  drop                  0   5600  1830  3:20    855.3
    5  speed 28
    6  fly base              0      0  1800  6:40    827.5  base              819.5
    7  land                  0      0  1800  6:40    819.5

    """
  with_tool(() => {
    expect run_delivery("speed 2; speed 20; drop; speed 3", "000/0")
      == CommandResult { stdout: expected }
  })
}

// Like `run_with_example_aircraft`, with a file of zones after the mission's.
fn run_with_zones(lines: Str, zones: Str, wind: Str) -> CommandResult {
  write_file("aircraft", example_aircraft)
  write_file("m", lines.replace(";", "\n"))
  write_file("zones.txt", zones.replace(";", "\n"))
  run_command("--aircraft aircraft --wind {wind} m zones.txt")
}

test "a zone whose sides cross is a mistake in its own file" with scenarios {
  star = "corner 5000 1000;corner 5588 -809;corner 4049 309;corner 5951 309;corner 4412 -809"
  with_tool(() => {
    expect run_with_zones(hop, "zone star;{star};end", "000/0")
      == mistaken("zones.txt:1: the outline's sides cross")
  })
}

test "a zone's control characters are never printed" with scenarios {
  with_tool(() => {
    expect run_with_zones(hop, zone_lines("x\u{1b}[2J", (0, 0), (1, 1)), "000/0")
      == mistaken("zones.txt:1: {hidden_in_word(2, "U+001B")}")
  })
}

test "loaded and empty figures that are the wrong way round are a mistake" with scenarios {
  (right, swapped, message) = each(
    ("540 empty 500", "500 empty 540", "9: `loaded 500` is below `empty 540`"),
    ("430 empty 390", "390 empty 430", "8: `loaded 390` is below `empty 430`"),  // It's not flown.
    ("0.09 empty 0.08", "0.08 empty 0.09", "7: `loaded 0.08` is below `empty 0.09`"),
  )

  ferry = "site base 0 0 1800;site clinic 0 140000 1800;mission m;launch base parcels 1;land clinic"
  with_tool(() => {
    write_file("a", example_aircraft.replace(right, swapped))
    write_file("m", "{ferry};end".replace(";", "\n"))
    expect run_command("--aircraft a --wind 000/0 m")
      == mistaken("a:{message}; are they the wrong way round?")
  })
}

test "a # in a name doesn't hide the rest of its line" with scenarios {
  corridor = "point near 0 2000 1900;point far 3000 9000 1900;corridor route#1;fly near;fly far;end"
  mission = "mission m;launch base parcels 0;follow route#1;follow route#1 reversed;land base;end"
  advice = "has a `#` joined to it; remove that, or put a space before it to begin a comment"
  with_tool(() => {
    expect run_with_example_aircraft("site base 0 0 1800;{corridor};{mission}", "090/6.5")
      == mistaken("m:4: `route` {advice}")
    expect run_with_zones(hop, zone_lines("ridge#1 below 1700", (0, 0), (9, 9)), "000/0")
      == mistaken("zones.txt:1: `ridge` {advice}")

    change_aircraft("reserve 100 Wh", "reserve 100 Wh# at least")
    expect run_steps("") == mistaken("aircraft:3: `Wh` {advice}")
  })
}

test "a file that ends in a digit may be cut short, unless that's in a comment" with scenarios {
  expected = """
    Mission m, wind from 090 at 6.5 m/s
    Entries: 4 of 30 (0 removed)
    Required reserve: 150 Wh

    #  Entry        East  North   Alt   Time  Reserve  Fallback  Reserve there
    1  launch base     0      0  1800   0:00    888.0
    2  fly p           0  60000  1900  36:44    574.0  clinic            497.3
    3  fly base        0      0  1800  73:27    268.0  base              260.0
    4  land            0      0  1800  73:27    260.0

    """
  advice = "the file ends in a digit, so it may be cut short; if it's whole, end this line"
  trip =
    "site base 0 0 1800;point p 0 60000 1900;mission m;launch base parcels 0;fly p;land base;end"
  with_tool(() => {
    expect run_with_zones(trip, "# More sites;site clinic 1000 58000 26", "090/6.5")
      == mistaken("zones.txt:2: {advice}")
    ending = each(" # surveyed in 2026", "\n", "\r\n", " ")
    expect run_with_zones(trip, "site clinic 1000 58000 2600{ending}", "090/6.5")
      == CommandResult { stdout: expected }

    change_aircraft("default speed 25\ndefault lights off", "default lights off\ndefault speed 20")
    expect run_steps("") == mistaken("aircraft:10: {advice}")
  })
}

fn hidden_in_word(number: Int, code: Str) -> Text {
  "word {number} has {code}, which is invisible or an unusual space; type that word again"
}

test "an invisible mark or a no-break space in a word is a mistake" with scenarios {
  twins = "site muhanga 0 0 1800;site muhanga\u{200e} 1200 -2500 1800;point gate 1000 -2000 1950"
  mission = "mission m;launch muhanga parcels 0;fly gate;land muhanga;end"
  with_tool(() => {
    expect run_with_example_aircraft("{twins};{mission}", "090/6.5")
      == mistaken("m:2: {hidden_in_word(2, "U+200E")}")
    expect run_with_zones(hop, zone_lines("ridge\u{a0}below\u{a0}1700", (0, 0), (9, 9)), "090/6.5")
      == mistaken("zones.txt:1: {hidden_in_word(2, "U+00A0")}")

    // Only the first of these is the file's byte-order mark.
    change_aircraft("entries", "\u{feff}\u{feff}entries")
    expect run_steps("") == mistaken("aircraft:1: {hidden_in_word(1, "U+FEFF")}")
  })
}

test "accents, equal figures and anything in a comment are no mistakes" with scenarios {
  expected = """
    Mission m, wind from 000 at 0.0 m/s
    Entries: 3 of 30 (0 removed)
    Required reserve: 150 Wh

    #  Entry        East  North   Alt  Time  Reserve  Fallback  Reserve there
    1  launch base     0      0  1800  0:00    888.0
    2  fly hôpital     0  14000  1900  8:20    804.0  hôpital           796.0
    3  land            0  14000  1900  8:20    796.0

    """
  lines = [
    "\u{feff}#route#1, as pasted:\u{a0}\u{200e}",
    "site base 0 0 1800\t#home",
    "site hôpital 0 14000 1900 ## was site#2",
    "mission m\nlaunch base parcels 1\nland hôpital\nend\n",
  ]

  with_tool(() => {
    write_file("a", example_aircraft.replace("0.08", "0.09").replace("empty 500", "empty 540"))
    write_file("m", lines.join("\n"))
    expect run_command("--aircraft a --wind 000/0 m") == CommandResult { stdout: expected }
  })
}

type FileNumber = Int where 0 <= it < 3
type Damage = byte(u8) | digits(Int) | lost_line | cut_short

test "a damaged file gives a whole list or none, and never a crash" (
  file: FileNumber,
  position: u16,
  damage: Damage,
) with scenarios {
  var files = example_files()
  text = files[file]
  at = Int(position) % text.size
  files[file] = match damage {
    :byte(byte) => concat([text[..at], [byte], text[at + 1..]])
    :digits(number) => concat([text[..at], "{number}", text[at..]])
    :lost_line => concat([text[..at], text[at + text[at..].find_or_end('\n')..]])
    :cut_short => text[..at]
  }

  with_tool(() => {
    run = run_example(files, "090/6.5")
    if run.exit_code == 0 {
      expect run.stderr.is_empty() and run.stdout.lines().last()?.contains(" land ") == true
    } else {
      expect run.exit_code is 1 | 2 and run.stdout.is_empty() and run.stderr.lines().size == 1
    }
  })
}
