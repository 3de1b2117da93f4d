// allocate FILE [--revision N]
//
// Reads a claim file and prints its settlement. Nothing is saved, so the file is the whole record.
import cli
import io
import system
import ./claim_file
import ./history
import ./statement

// Shows who bears every cent of a property loss.
data Options {
  file: cli.File,       // the event's policies, items and revisions, as JSON
  revision: Revision?,  // stop after this revision, or with 0, at the first settlement
}

type Revision = Int where it >= 0, "can't be negative"

Options is cli.Cli { file as "FILE", revision as "--revision N" }

// Prints the message on standard error, with any control characters escaped, and returns the code.
fn report_error(exit_code: u8, message: Str) -> u8 {
  io.report(exit_code, "allocate: {system.unquoted_line(message)}")
}

fn main() -> u8 {
  options = cli.read<Options>("allocate") catch e { return cli.report(e) }
  contents = io.read(options.file.path()) catch e { return report_error(2, "{e}") }
  event = claim_file.read(contents) catch mistake {
    return report_error(1, "{options.file.text()}: {mistake.message}")
  }

  latest = event.versions.size - 1
  revision = options.revision else latest
  if revision > latest {
    return report_error(
      2,
      "there's no revision {revision}: the file has {latest.with_noun("revision", "revisions")}",
    )
  }

  versions = event.versions[..revision + 1]
  text = statement.write(event.title, versions, history.settle_versions(event.policies, versions))
  io.with_stdout(add => add(text)) catch e {
    return report_error(3, "the output is incomplete: {e}")
  }

  0
}
