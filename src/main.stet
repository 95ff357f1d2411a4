// defrost STORE.json [--rounds N] [--seed N]
import cli
import io
import system
import ./advice
import ./plant { Plant }
import ./report
import ./store

// Looks for a defrost timetable that keeps food cold and flattens the compressor load. Exits with 1
// if it finds none that keeps all food within its limit.
data Options {
  file: cli.FileOrDash,  // the store and its cases, in JSON
  rounds: u32 = 500,     // how many times to vary the best timetables
  seed: u64 = 1,         // another seed tries other variations
}

Options is cli.Cli { file as "STORE" }

fn report_error(exit_code: u8, message: Str) -> u8 {
  io.report(exit_code, "defrost: {system.unquoted_line(message)}")
}

fn main() -> u8 {
  options = cli.read<Options>("defrost") catch e { return cli.report(e) }
  source = io.reader_or_stdin(options.file.path()).read_all() catch e {
    return report_error(2, "{e}")
  }

  given = store.read(source) catch e { return report_error(2, e.message) }
  plant = Plant.of(given) catch e { return report_error(2, e.message) }

  answer = advice.advise(given, plant, options.rounds, options.seed)
  io.with_stdout(add => add(report.text(given, answer))) catch e {
    return report_error(3, "the output is incomplete: {e.text()}")
  }

  if answer.is_recommended { 0 } else { 1 }
}
