// waypoints --aircraft FILE --wind FROM/SPEED FILE...
import cli
import io
import system
import ./aircraft_file { read_aircraft }
import ./compile { compile }
import ./expand { expand }
import ./mission_file { read_program }
import ./plan { Conditions }
import ./report { plan_text, problem_text, refusal_text }
import ./source { Mistake, Source }
import ./wind { Wind }

// Compiles a delivery mission into a drone's waypoint list, with a fallback landing for every leg.
data Options {
  aircraft: cli.File,  // the energy table, and the size of the aircraft's list
  wind: Text,          // where the wind comes from in degrees, and its speed in m/s, as in 270/6.5
  files: Files,        // places, reusable parts and one mission, read in this order
}

type Files = List<cli.File> where it.size > 0

Options is cli.Cli {
  aircraft as "--aircraft FILE", wind as "--wind FROM/SPEED", files as "FILE"
}

type Refused { message: Text }

fn read_source(file: cli.File) -> Source {
  Source { name: file.text(), text: io.read_text(file.path()) }
}

spec fn is_read_from(source: Source, file: cli.File) -> Bool {
  source.name == file.text() and any io.read_text(path, _) returned text {
    identical(path, file.path()) and text == source.text
  }
}

// What's proved of each pass is only worth something if that pass gets the real values. So these
// claims follow them from the command line and the files to the text that's returned.
fn review_text(options: Options) -> Text {
  claim before read_aircraft(source) { is_read_from(source, options.aircraft) }
  claim before read_program(sources) {
    sources.size == options.files.size
      and every at, file in options.files { is_read_from(sources[at], file) }
  }

  claim before expand(program, defaults, wind) {
    Wind.read(options.wind) == wind
      and (any read_aircraft(_) returned aircraft { defaults == aircraft.defaults })
      and any read_program(_) returned written { identical(program, written) }
  }

  claim before compile(day, route) {
    Wind.read(options.wind) == day.wind
      and (any read_aircraft(_) returned aircraft { identical(day.aircraft, aircraft) })
      and (any read_program(_) returned program {
        day.sites == program.sites and day.zones == program.zones
      })
      and any expand(_, _, _) returned expansion { route == expansion.route }
  }

  claim before plan_text(name, day, expansion, plan) {
    (any read_program(_) returned program { name == program.mission.name })
      and (any expand(_, _, _) returned expanded { expansion == expanded })
      and any compile(conditions, _) returned compiled {
        identical(day, conditions) and plan == compiled.plan
      }
  }

  claim if succeeds {
    any plan_text(_, _, _, _) returned text { result == text }
  }

  wind = Wind.read(options.wind) else fail Mistake {
    location: "--wind",
    message: "expected degrees from 0 to 360, a slash, and 0 to 200 m/s with at most 1 decimal",
  }

  aircraft = read_aircraft(read_source(options.aircraft))
  program = read_program(options.files.map(file => read_source(file)))
  day = Conditions { aircraft, wind, sites: program.sites, zones: program.zones }
  expansion = expand(program, aircraft.defaults, wind) catch problem {
    fail Refused { message: problem_text(problem, wind) }
  }

  compiled = compile(day, expansion.route) catch refusal {
    fail Refused { message: refusal_text(refusal, day) }
  }

  plan_text(program.mission.name, day, expansion, compiled.plan)
}

fn complain(exit_code: u8, message: Str) -> u8 {
  io.report(exit_code, "waypoints: {system.unquoted_line(message)}")
}

fn main() -> u8 {
  claim before review_text(options) {
    any cli.read<Options>(_, _, _, _, _) returned given { identical(options, given) }
  }

  // Nothing is written for a mission that wasn't compiled.
  claim before io.write_stdout(_) { compile returned _ }
  claim never uses Stdout except [io.write_stdout, cli.read, cli.report]

  // What's written is that mission's list, whole and once.
  claim before io.write_stdout(bytes) {
    any review_text(_) returned text { bytes == text.bytes }
  }

  claim io.write_stdout.calls.size <= 1

  // A script can trust the exit code. A request for help counts as a failure of `cli.read`.
  claim cli.read<Options> failed _ or (result == 0) == (io.write_stdout returned _)
  claim if expand failed _ or compile failed _ { result == 1 }

  options = cli.read<Options>("waypoints", reject_repeats: true) catch e { return cli.report(e) }
  text = review_text(options) catch e {
    return match e {
      Refused(refused) => complain(1, "refused: {refused.message}")
      Mistake(mistake) => complain(2, "{mistake.location}: {mistake.message}")
      io.Error(error) => complain(2, error.unquoted())
    }
  }

  io.write_stdout(text) catch e { return complain(3, "the list is incomplete: {e.unquoted()}") }
  0
}
