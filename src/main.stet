// salt [--all] [--recover] [FILE...]
//
// Reads a county's records, and prints guaranteed bounds on its road salt.
import cli
import io
import system
import ./inputs
import ./reader
import ./recovery { Outcome }
import ./report

// Reports how much salt each shed certainly holds, which storm routes that covers, and any records
// that contradict each other. It reads standard input if no file is named.
data Options {
  files: List<cli.File>,
  all: Bool,      // list every contradiction in full
  recover: Bool,  // start again after records that contradict each other
}

Options is cli.Cli { files as "FILE" }

const short_list = 10

const exit_contradiction = 1
const exit_bad_input = 2
const exit_output_lost = 3

fn read_files(named: [cli.File]) -> List<inputs.File> {
  if named.is_empty() {
    text = io.read_stdin().into_text() else fail io.error("input", :not_utf8)
    return [inputs.File { name: "input", text }]
  }

  named.map(file => inputs.File { name: file.text(), text: io.read_text(file.path()) })
}

fn main() -> u8 {
  options = cli.read<Options>("salt") catch e { return cli.report(e) }
  files = read_files(options.files) catch e { return io.report(exit_bad_input, "salt: {e}") }
  ledger = reader.read(files) catch e {
    for mistake in e.mistakes {
      message = "{mistake.line.position()}: {mistake.message}"
      Log.line("salt: {system.unquoted_line(message)}")
    }

    return exit_bad_input
  }

  outcome = Outcome.of(ledger, options.recover)
  limit = if options.all { system.no_limit } else { short_list }
  io.with_stdout(add => add(report.write(ledger, outcome, limit))) catch e {
    return io.report(exit_output_lost, "salt: the report is incomplete: {e}")
  }

  if outcome.contradictions().is_empty() { 0 } else { exit_contradiction }
}
