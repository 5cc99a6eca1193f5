// The command line and the exit codes. The command's other tests are in test_command/, by subject.
import server/scenarios { run_command, start_command }
import ./test_support/command { file, mistaken, run, with_files }
import ./test_support/samples { sample_aircraft_file, sample_network, to_strip }

test "wrong input exits with 2" with scenarios {
  expect run(sample_aircraft_file, "0/0", to_strip("fly away"))
    == mistaken("m:3: no place named `away` has been defined yet")
  expect run(sample_aircraft_file, "west", to_strip("")) == mistaken(
    "--wind: expected degrees from 0 to 360, a slash, and 0 to 200 m/s with at most 1 decimal"
  )

  with_files([file("aircraft", sample_aircraft_file)] + to_strip(""), () => {
    expect run_command("--aircraft x --wind 0/0 m") == mistaken("x: no such file or folder")
    expect run_command("--aircraft aircraft network m").exit_code == 2
    expect run_command("--aircraft aircraft --wind 0/0").exit_code == 2
    expect run_command("--help").stdout.contains("usage")
  })
}

test "an option that's given twice is a mistake, whatever its values and form" with scenarios {
  (option, first, second) = each(
    ("--wind", "090/25", "090/6.5"),
    ("--wind", "090/6.5", "090/6.5"),
    ("--aircraft", "worn", "aircraft"),
    ("--aircraft", "aircraft", "aircraft"),
  )

  other = if option == "--wind" { "--aircraft aircraft" } else { "--wind 000/0" }
  (once, again) = ("{option}{each(" ", "=")}{first}", "{option}{each(" ", "=")}{second}")
  arguments = each(
    "{once} {again} {other} network m",
    "{once} {other} {again} network m",
    "{other} {once} network m {again}",
  )

  files = [
    file("aircraft", sample_aircraft_file),
    file("worn", sample_aircraft_file.replace("battery 500", "battery 400")),
    file("network", sample_network),
    file("m", "mission m;launch base parcels 0;land strip;end"),
  ]

  with_files(files, () => {
    outcome = run_command(arguments)
    expect outcome.exit_code == 2 and outcome.stdout.is_empty()
    expect outcome.stderr.contains("{option} was given twice")
  })
}

test "a list that can't be written exits with 3" with scenarios {
  expect run(sample_aircraft_file, "0/0", to_strip("")).exit_code == 0
  with_files([file("aircraft", sample_aircraft_file)] + to_strip(""), () => {
    process = start_command("--aircraft aircraft --wind 0/0 network m")
    process.close_output()
    expect process.wait_for_exit(1m) == 3
  })
}
