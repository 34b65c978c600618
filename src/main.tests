// These tests run the real main on a simulated machine. The command_*.tests files have more, by
// subject.
import server/scenarios { CommandResult, run_command }
import ./command { run_on }
import ./samples { date, march_lease, march_run, miller_json, sample_lease, stopped }

const miller_report: Str = embed "../examples/miller.txt"

pub fn with_tool(scene: fn()) {
  scenarios.run(main, autostart: false, files: [("in", miller_json)], scene)
}

test "a lease that needs review is reported in full, and exits with 1" with scenarios {
  with_tool(() => {
    expected = CommandResult { exit_code: 1, stdout: miller_report }
    expect run_command("in --as-of 2026-12-31") == expected
    expect run_command("- --as-of 2026-12-31", input: miller_json) == expected
  })
}

test "the headline says whether the lease is in force" with scenarios {
  with_tool(() => {
    held = run_command("in --as-of 2024-01-01")
    expect held.exit_code == 0 and not held.stdout.contains("review")
    expect held.stdout.lines()[..2]
      == ["Lease MILLER-1 as of 2024-01-01: in force", "Next date it could lapse: 2025-03-15"]

    lapsed = run_command("in --as-of 2027-05-10")
    expect lapsed.exit_code == 1
    expect lapsed.stdout.lines()[..2] == ["Lease MILLER-1 as of 2027-05-10: apparently lapsed", ""]
  })
}

fn rows_on(day: Str) -> List<Text> {
  output = run_command("in --as-of 2026-12-31 --on {day}").stdout
  expect output.contains("South: apparent lapse on 2025-05-31")
  output.lines().last_items(2).map(row => "{row.trim()}")
}

test "--on shows what holds each tract on one date" with scenarios {
  with_tool(() => {
    expect rows_on("2025-05-30") == [
      "North  grace after drilling    Para. 6(a)  D-1",
      "South  grace after production  Para. 6(b)  P-102",
    ]
    expect rows_on("2026-12-01")[1] == "South  apparently lapsed"
    expect rows_on("2027-05-10") == ["North  not held so far", "South  apparently lapsed"]
    expect rows_on("2022-03-14") == ["North  not yet leased", "South  not yet leased"]
  })
}

test "a stop in the middle of a month that outlasts its grace period is a lapse" with scenarios {
  var lease = march_lease([march_run("M1", 1, 5), march_run("M2", 25, 31)])
  if each(false, true) { lease.production.reverse() }
  with_tool(() => {
    printed = run_on(lease, "--as-of 2021-04-30")
    expect printed.stderr == "" and printed.exit_code == 1
    expect printed.stdout.lines()[..6] == [
      "Lease L-1 as of 2021-04-30: apparently lapsed",
      "",
      "For legal review",
      "  A: apparent lapse on 2021-03-16",
      "  A: later production doesn't revive it: M2, APR",
      "",
    ]
    expect printed.stdout.lines().last_items(3) == [
      "  2021-03-01 to 2021-03-05  production              Habendum   M1",
      "  2021-03-06 to 2021-03-15  grace after production  Cessation  M1",
      "  2021-03-16 apparent lapse",
    ]
  })
}

test "a name can't forge a line or control the terminal" with scenarios {
  with_tool(() => {
    hostile =
      miller_json.replace("South", `S\n\u001b`).replace("P-10", `P\r\n`).replace("LER", `\n`)
    output = run_command("- --as-of 2026-12-31", input: hostile).stdout
    expect output.lines().size == miller_report.lines().size
    expect output.bytes.all(byte => byte == '\n' or byte >= ' ')
  })
}

test "a clause with no cap still shows the days that it has held" with scenarios {
  with_tool(() => {
    var lease = Lease { ..sample_lease(), stoppages: [stopped("North", "2021-01-01")] }
    if edit lease.clauses.stoppages is some(clause) { clause.cap_days = none }
    expect run_on(lease, "--as-of 2021-12-31").stdout.lines().last_items(3) == [
      "Days used so far",
      "  excused stoppages: 365 with no cap",
      "  idle-well payments: 0 of 500",
    ]
  })
}
