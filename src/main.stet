// lease-alive FILE --as-of DATE [--on DATE | --json]
//
// Exits with 0 if the lease is in force, 1 if it needs legal review, 2 if the input can't be used,
// and 3 if output was lost. With nothing left to review, it's 5 if a tract is awaiting payment, or
// else 4 if one has lapsed.
import cli
import io
import system
import time { Date }
import ./lease { Lease }
import ./report { Traced }

// Traces what kept a mineral lease in force, and finds the next date it could lapse.
data Options {
  file: cli.FileOrDash,  // the lease as JSON, or - for standard input
  as_of: Date,           // the date through which its records are complete
  on: Date?,             // show only what holds each tract on this date
  json: Bool,            // print the whole history as JSON
} where on is none or not json, "--on can't be used with --json"

Options is cli.Cli { file as "FILE", as_of as "--as-of DATE", on as "--on DATE" }

fn read_and_trace(options: Options) -> Traced {
  claim if succeeds { result.history.as_of == options.as_of }

  source = io.reader_or_stdin(options.file.path()).read_all()
  Traced(Lease.from_json(source), options.as_of)
}

fn output(traced: Traced, options: Options) -> Text {
  if options.json { return report.as_json(traced.history) }
  if options.on is some(date) { report.one_day(traced, date) } else { report.whole(traced) }
}

// Prints the message on standard error, with any control characters escaped, and returns the code.
fn report_error(exit_code: u8, message: Str) -> u8 {
  io.report(exit_code, "lease-alive: {system.unquoted_line(message)}")
}

fn main() -> u8 {
  // Unless output is lost, the exit code says whether the lease that was traced needs review,
  // and if not, whether it's awaiting payment, and if not, whether it's all held.
  claim every read_and_trace(_) returned traced {
    history = traced.history
    is_settled = not history.needs_review() and not history.is_awaiting_payment()
    result == 3
      or ((result == 1) == history.needs_review()
        and (result == 5) == (not history.needs_review() and history.is_awaiting_payment())
        and (result == 0) == (is_settled and history.is_all_held())
        and (result == 4) == (is_settled and not history.is_all_held()))
  }

  // A run that went wrong doesn't look like either answer.
  claim if read_and_trace failed _ { result == 2 }
  claim (result == 3) == (io.write_stdout failed _)

  // Only the command line itself can end a run before the lease is read and its report is written.
  claim after cli.read<Options> returned options { read_and_trace(options) called }
  claim after read_and_trace returned _ { io.write_stdout called }

  options = cli.read<Options>("lease-alive") catch e { return cli.report(e) }
  traced = read_and_trace(options) catch e { return report_error(2, "{e}") }
  io.write_stdout(output(traced, options)) catch e {
    return report_error(3, "the output is incomplete: {e}")
  }

  history = traced.history
  if history.needs_review() { return 1 }
  if history.is_awaiting_payment() { 5 } else if history.is_all_held() { 0 } else { 4 }
}
