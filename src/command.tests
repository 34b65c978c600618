// Helpers for the tests that run the command. Call them inside main's `with_tool`.
import json
import server/scenarios { CommandResult, run_command }
import ./history { History }
import ./lease { Finding, Lease, Ratification }
import ./samples { miller_lease }
import ./summaries { lines_under }

pub fn run_on(lease: Lease, options: Str) -> CommandResult {
  run_command("- {options}", input: json.encode(lease))
}

// The exit code, and how the headline ends.
pub fn verdict(printed: CommandResult) -> Text {
  "{printed.exit_code} {printed.stdout.lines()[0].cut_text(": ").1 else printed.stderr}"
}

// The verdict, and then the lines that are for legal review or give a payment that's due.
pub fn to_do(lease: Lease, as_of: Str = "2022-01-31") -> List<Text> {
  printed = run_on(lease, "--as-of {as_of}")
  expect run_on(lease, "--as-of {as_of} --json").stdout.count("pay_by")
    == printed.stdout.count(": renew ")

  [verdict(printed)]
    + lines_under("For legal review", printed.stdout)
    + lines_under("Payments due", printed.stdout)
}

// The history that --json prints.
pub fn history_of(lease: Lease, as_of: Str = "2022-01-31") -> History {
  json.decode_strict<History>(run_on(lease, "--as-of {as_of} --json").stdout)
}

// Runs the command on the example as of 2026-12-31, with what legal review decided.
pub fn run_on_miller(
  ratifications: List<Ratification>,
  findings: List<Finding>,
  options: Str = "",
) -> CommandResult {
  run_on(Lease { ..miller_lease(), ratifications, findings }, "--as-of 2026-12-31{options}")
}
