// Runs the real main on a simulated machine. A test that uses this says `with scenarios`.
import server/scenarios { CommandResult, run_command }
import /src/main

pub data File { name: Text, contents: List<u8> }

// The lines may be separated by semicolons, to keep each case short.
pub fn file(name: Str, lines: [u8]) -> File { File { name, contents: lines.replace(";", "\n") } }

// Runs `waypoints --aircraft aircraft --wind WIND FILE...`. Each run has a new machine, so the
// command sees only what's passed here.
pub fn run(aircraft: [u8], wind: Str, files: [File]) -> CommandResult {
  names = files.map(given => given.name).join(" ")
  var outcome = CommandResult {}
  with_files([File { name: "aircraft", contents: aircraft }] + files, () => {
    outcome = run_command("--aircraft aircraft --wind {wind} {names}")
  })

  outcome
}

// A test of the command line itself uses this, and calls `run_command` in the scene.
pub fn with_files(files: [File], scene: fn()) {
  disk = files.map(given => (given.name[..], given.contents[..]))
  scenarios.run(main.main, autostart: false, files: disk, scene)
}

pub fn listed(list: Str) -> CommandResult { CommandResult { stdout: list } }

pub fn refused(message: Str) -> CommandResult {
  CommandResult { exit_code: 1, stderr: "waypoints: refused: {message}\n" }
}

pub fn mistaken(message: Str) -> CommandResult {
  CommandResult { exit_code: 2, stderr: "waypoints: {message}\n" }
}
