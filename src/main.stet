// defrost STORE.json [--rounds N] [--seed N] [--step N]
import cli
import io
import system
import ./advice
import ./defrosts { Step }
import ./plant { plants_for }
import ./report
import ./store

// Looks for a defrost timetable that keeps food cold and flattens the compressor load. Exits with 1
// if it finds none that keeps all food within its limit for 12 weeks in every condition.
data Options {
  file: cli.FileOrDash,  // the store and its cases, in JSON
  rounds: u32 = 500,     // how many times to vary the best timetables
  seed: u64 = 1,         // another seed tries other variations
  step: Step = 1,        // start defrosts on steps of N minutes, where N divides 60
}

Options is cli.Cli { file as "STORE" }

fn report_error(exit_code: u8, message: Str) -> u8 {
  io.report(exit_code, "defrost: {system.unquoted_line(message)}")
}

// Returns the exit code, or 3 if the text was lost. Buffered prints would choose a code themselves.
fn print_for_exit(text: Str, exit_code: u8) -> u8 {
  io.write_stdout(text) catch e {
    return report_error(3, "the output is incomplete: {e.text()}")
  }

  exit_code
}

fn main() -> u8 {
  // The advice is for the store that was read, put on steps, and for the plants made from that.
  claim before advice.advise(given, plants, _, _) {
    last store.read returned read
      and last store.Store.on_steps(written, _) returned stepped
      and identical((written, stepped), (read, given))
      and last plants_for(from) returned made
      and identical(from, given)
      and identical(made, plants)
  }

  // The step is the one that the command line asked for, and each of the advice's starts is on it.
  claim before store.Store.on_steps(_, step) {
    last cli.read<Options> returned asked and step == asked.step
  }

  claim every cli.read<Options> returned asked {
    every advice.advise(_, _, _, _) returned answer {
      every times in answer.timetable {
        every start in times.starts { start % asked.step == 0 }
      }
    }
  }

  // Unless output was lost, that advice is all that's printed, and it decides the exit code.
  claim every advice.advise(given, _, _, _) returned answer {
    result == 3
      or (result == (if answer.is_recommended { 0 } else { 1 })
        and io.printed() == report.text(given, answer).bytes)
  }

  claim if io.write_stdout failed _ { result == 3 }
  claim result != 3 or io.write_stdout failed _ or cli.read<Options> failed _

  // With no advice it exits with 2, unless the command line was only a request for help, or wrong.
  claim advice.advise called or result == 2 or cli.read<Options> failed _

  // A store is only refused if it can't be read, is invalid, or doesn't fit on the steps.
  claim advice.advise called
    or cli.read<Options> failed _
    or io.reader_or_stdin failed _
    or io.Reader.read_all failed _
    or store.read failed _
    or store.Store.on_steps failed _
    or plants_for failed _

  options = cli.read<Options>("defrost", prints_help: false) catch e {
    if e.reason is not :help { return cli.report(e) }
    return print_for_exit(e.help.map(line => "{line}\n").join(""), 0)
  }

  source = io.reader_or_stdin(options.file.path()).read_all() catch e {
    return report_error(2, "{e}")
  }

  given = store.read(source).on_steps(options.step) catch e { return report_error(2, e.message) }
  plants = plants_for(given) catch e { return report_error(2, e.message) }

  answer = advice.advise(given, plants, options.rounds, options.seed)
  print_for_exit(report.text(given, answer), if answer.is_recommended { 0 } else { 1 })
}
