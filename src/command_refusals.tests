// The command refuses input that it can't use.
import json
import tasks
import time { Date }
import server/scenarios { CommandResult, run_command }
import ./command { run_on }
import ./lease { Lease, Production }
import ./main { with_tool }
import ./report { Traced }
import ./samples {
  date, march_lease, march_run, miller_json, miller_lease, south_found_held, south_ratified,
}

fn refused(message: Str) -> CommandResult {
  CommandResult { exit_code: 2, stderr: "lease-alive: {message}\n" }
}

test "input that can't be used exits with 2" with scenarios {
  with_tool(() => {
    expect run_command("x --as-of 2026-12-31") == refused(`"x": no such file or folder`)
    expect run_command("in --as-of 2022-03-14")
      == refused("the lease doesn't begin until 2022-03-15")
    expect run_command("- --as-of 2026-12-31", input: miller_json.replace("P-102", "P-101"))
      == refused("the id P-101 is used twice")
    expect run_command("- --as-of 2026-12-31", input: "\{}") == refused(`"id": is needed`)
    expect run_command("in").exit_code == 2
    expect run_command("in --as-of 2026-12-31 --json --on 2026-01-01").exit_code == 2
  })
}

test "reports that share a month are refused unless they give days of their own" with scenarios {
  m1 = march_run("M1", 1, 5)
  m2 = march_run("M2", 25, 31)
  needs = "so it needs both from and through"
  with_tool(() => {
    for (first, second, message) in [
      (m1, march_run("M2", 5, 31), "M2 reports the same well as M1 on 2021-03-05"),
      (Production { ..m1, from: none }, m2, "M1 reports the same well and month as M2, {needs}"),
      (m1, Production { ..m2, through: none }, "M2 reports the same well and month as M1, {needs}"),
    ] {
      expect run_on(march_lease([first, second]), "--as-of 2021-04-30") == refused(message)
      expect run_on(march_lease([second, first]), "--as-of 2021-04-30") == refused(message)
    }
  })
}

test "a ratification or a finding that can't be used exits with 2" with scenarios {
  input = json.encode(Lease {
    ..miller_lease(),
    ratifications: [south_ratified("2026-10-15")],
    findings: [south_found_held()],
  })

  with_tool(() => {
    for (from, to, message) in [
      (`"signed":"2026-10-15"`, `"signed":"2026-10-14"`, "is signed before it begins"),
      ("2026-10-15", "2026-12-01", "ends before it begins"),
      (`["South"],"outcome"`, `["East"],"outcome"`, "F-1 names the tract East"),
      (`"held"`, `"waived"`, "findings[0].outcome"),
      ("F-1", "P-101", "the id P-101 is used twice"),
    ] {
      printed = run_command("- --as-of 2026-12-31", input: input.replace(from, to))
      expect printed.exit_code == 2 and printed.stdout == "" and printed.stderr.contains(message)
    }
  })
}

// Changes one byte of a valid input, or truncates the input there.
test "damaged input is refused or traced, with no panic or hang" (position: u16, new_byte: u8?) {
  var input = copy miller_json.bytes
  index = Int(position) % input.size
  if new_byte is some(byte) { input[index] = byte } else { input.truncate(index) }
  as_of = Date.of(2026, 12, 31) else panic("that's a date")
  _ = tasks.isolated(limits: tasks.Limits { cpu: :total(1s), memory: 1 << 28 }, () => {
    lease = Lease.from_json(input) catch e { return "{e}" }
    report.whole(Traced(lease, as_of)) catch e { "{e}" }
  })
}
