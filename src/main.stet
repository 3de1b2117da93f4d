// allocate FILE
//
// Reads a claim file and prints its settlement. Nothing is saved, so the file is the whole record.
import cli
import io
import system
import ./claim_file
import ./history
import ./statement

// Shows who bears every cent of a property loss.
data Options {
  file: cli.File,  // the event's policies, items and revisions, as JSON
}

Options is cli.Cli { file as "FILE" }

// Prints the message on standard error, with any control characters escaped, and returns the code.
fn report_error(exit_code: u8, message: Str) -> u8 {
  io.report(exit_code, "allocate: {system.unquoted_line(message)}")
}

fn main() -> u8 {
  options = cli.read<Options>("allocate") catch e { return cli.report(e) }
  contents = io.read(options.file.path()) catch e { return report_error(2, "{e}") }
  event = claim_file.read(contents) catch mistake {
    return report_error(1, "{options.file.text()}: {mistake.message}")
  }

  text =
    statement.write(event.title, history.settle_versions(event.policies, event.versions).latest)
  io.with_stdout(add => add(text)) catch e {
    return report_error(3, "the output is incomplete: {e}")
  }

  0
}
