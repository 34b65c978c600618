// These tests run the real main on a simulated machine.
import server/scenarios { CommandResult, run_command }
import ./command { run_on, run_on_miller, to_do, verdict }
import ./lease { Grace, ProductionClause, Ratification }
import ./samples {
  conflicting_lease, date, drilled, found_held, found_lapsed, half_conflicting_lease, idle_finding,
  idle_lease, march_lease, march_run, miller_json, miller_lease, missed_month_lease, produced,
  ratified_conflict_lease, ratified_neighbor_lease, redrilled_lease, renewed_lease, sample_lease,
  south_found_held, south_found_lapsed, south_ratified, stopped, two_calls_lease,
  two_tract_idle_lease, unrenewed_miller_lease, winter_lease,
}

const miller_report: Str = embed "../examples/miller.txt"

pub fn with_tool(scene: fn()) {
  scenarios.run(main, autostart: false, files: [("in", miller_json)], scene)
}

test "a lease that needs review is reported in full, and exits with 1" with scenarios {
  with_tool(() => {
    expected = CommandResult { exit_code: 1, stdout: miller_report }
    expect run_command("in --as-of 2026-12-31") == expected
    expect run_command("- --as-of 2026-12-31", input: miller_json) == expected
  })
}

test "the headline says whether the lease is in force" with scenarios {
  with_tool(() => {
    held = run_command("in --as-of 2024-01-01")
    expect held.exit_code == 0 and not held.stdout.contains("review")
    expect held.stdout.lines()[..2]
      == ["Lease MILLER-1 as of 2024-01-01: in force", "Next date it could lapse: 2025-03-15"]

    lapsed = run_command("in --as-of 2027-05-10")
    expect lapsed.exit_code == 1
    expect lapsed.stdout.lines()[..2] == ["Lease MILLER-1 as of 2027-05-10: apparently lapsed", ""]
  })
}

fn rows_on(day: Str) -> List<Text> {
  output = run_command("in --as-of 2026-12-31 --on {day}").stdout
  expect output.contains("South: apparent lapse on 2025-05-31")
  output.lines().last_items(2).map(row => "{row.trim()}")
}

test "--on shows what holds each tract on one date" with scenarios {
  with_tool(() => {
    expect rows_on("2025-05-30") == [
      "North  grace after drilling    Para. 6(a)  D-1",
      "South  grace after production  Para. 6(b)  P-102",
    ]
    expect rows_on("2026-12-01")[1] == "South  apparently lapsed"
    expect rows_on("2027-05-10") == ["North  not held so far", "South  apparently lapsed"]
    expect rows_on("2022-03-14") == ["North  not yet leased", "South  not yet leased"]
  })
}

test "a close call needs review, though nothing has lapsed" with scenarios {
  with_tool(() => {
    input =
      miller_json.replace(`"2025-08-20"`, `"2025-09-20"`).replace("alone\": true", "alone\": false")
    printed = run_command("- --as-of 2025-12-31", input: input)
    expect printed.exit_code == 1
    expect printed.stdout.lines()[0].ends_with("apparently in force, with a close call")
    expect printed.stdout.contains("North: may have lapsed on 2025-08-31, depending on which days")
  })
}

fn early(day: Str) -> Text {
  "  or as early as {day}, depending on which days its wells produced\n"
}

test "a tract's section gives its past close call, and then its next" with scenarios {
  with_tool(() => {
    both = run_on(missed_month_lease(), "--as-of 2021-06-30")
    expect both.exit_code == 1
    expect both.stdout.lines()[1..5] == [
      "Next date it could lapse: 2021-07-01",
      "",
      "For legal review",
      "  A: may have lapsed on 2021-01-31, depending on which days its wells produced"
        + " (in doubt through 2021-02-27)",
    ]
    expect both.stdout.ends_with(
      "2021-07-31 could lapse\n{early("2021-01-31")}{early("2021-07-01")}"
    )

    var steady = missed_month_lease()
    steady.production.push(produced("W", "2021-01"))
    only_next = run_on(steady, "--as-of 2021-06-30")
    expect only_next.exit_code == 0
    expect only_next.stdout.lines()[..2]
      == ["Lease L-1 as of 2021-06-30: in force", "Next date it could lapse: 2021-07-01"]
    expect only_next.stdout.ends_with("2021-07-31 could lapse\n{early("2021-07-01")}")

    var dated = missed_month_lease()
    dated.production[4].through = date("2021-05-20")
    only_past = run_on(dated, "--as-of 2021-06-30")
    expect only_past.stdout.ends_with("2021-07-20 could lapse\n{early("2021-01-31")}")
  })
}

test "a stop in the middle of a month that outlasts its grace period is a lapse" with scenarios {
  var lease = march_lease([march_run("M1", 1, 5), march_run("M2", 25, 31)])
  if each(false, true) { lease.production.reverse() }
  with_tool(() => {
    printed = run_on(lease, "--as-of 2021-04-30")
    expect printed.stderr == "" and printed.exit_code == 1
    expect printed.stdout.lines()[..6] == [
      "Lease L-1 as of 2021-04-30: apparently lapsed",
      "",
      "For legal review",
      "  A: apparent lapse on 2021-03-16",
      "  A: later production doesn't revive it: M2, APR",
      "",
    ]
    expect printed.stdout.lines().last_items(3) == [
      "  2021-03-01 to 2021-03-05  production              Habendum   M1",
      "  2021-03-06 to 2021-03-15  grace after production  Cessation  M1",
      "  2021-03-16 apparent lapse",
    ]
  })
}

test "a ratified lease exits with 0 once all that was flagged is settled" with scenarios {
  close_call = "1 apparently in force, with a close call"
  earlier_lapse = "1 apparently in force, with an earlier lapse"
  signed = date("2026-10-15")
  with_tool(() => {
    expect verdict(run_on_miller([south_ratified("2026-10-15")], [])) == close_call
    expect verdict(run_on_miller([south_ratified("2026-10-15")], [south_found_held()]))
      == "0 in force"
    expect verdict(run_on_miller([south_ratified("2026-10-15")], [south_found_held("2025-05-29")]))
      == close_call
    expect verdict(run_on_miller([south_ratified("2026-11-15")], [south_found_held()]))
      == earlier_lapse
    expect verdict(
      run_on_miller(
        [south_ratified("2026-11-15")],
        [south_found_held(), south_found_lapsed("2026-11-01")],
      )
    ) == "0 in force"
    expect verdict(run_on_miller([Ratification { ..south_ratified("2025-05-01"), signed }], []))
      == "0 in force"
    expect verdict(run_on_miller([Ratification { ..south_ratified("2025-05-31"), signed }], []))
      == close_call
  })
}

test "a lapsed lease exits with 4 once nothing is left to review" with scenarios {
  with_tool(() => {
    settled = run_on_miller([], [south_found_held(), south_found_lapsed("2026-12-31")])
    expect verdict(settled) == "4 lapsed on 1 of 2 tracts"
      and not settled.stdout.contains("apparent")
    expect settled.stdout.lines()[2..7] == [
      "",
      "Settled",
      "  South: close call from 2025-05-01 to 2025-05-30 cleared by F-1",
      "  South: lapse on 2025-05-31 accepted by F-2",
      "",
    ]
    expect not settled.stdout.contains("For legal review")

    open = run_on_miller(
      [],
      each(
        [south_found_lapsed("2026-12-31")],
        [south_found_held(), south_found_lapsed("2026-11-30")],
        [south_found_held(), south_found_lapsed("2026-12-31", from: "2025-05-30")],
        [south_found_held(), south_found_lapsed("2027-01-01")],
        [south_found_held("2026-12-31")],
      ),
    )
    expect verdict(open) == "1 apparently lapsed on 1 of 2 tracts"

    findings = ["North", "South"].map(name => found_lapsed(name, name, "2021-01-01", "2021-01-01"))
    expect verdict(run_on(Lease { ..sample_lease(), findings }, "--as-of 2021-01-01")) == "4 lapsed"
  })
}

fn two_calls_held_through(days: [Str]) -> CommandResult {
  findings = days.map(day => found_held("F", "A", "2021-02-01", day))
  run_on(Lease { ..two_calls_lease(), findings }, "--as-of 2021-07-31")
}

test "every close call is listed for review until it's cleared" with scenarios {
  with_tool(() => {
    expect two_calls_held_through([]).stdout.count("A: may have lapsed on") == 2
    one = two_calls_held_through(["2021-03-31"])
    expect one.exit_code == 1 and one.stdout.count("A: may have lapsed on") == 1
    expect one.stdout.ends_with("could lapse\n{early("2021-05-17")}{early("2021-08-16")}")
    expect verdict(two_calls_held_through(["2021-07-31"])) == "0 in force"
  })
}

test "a lease that's awaiting payment gives the date to pay by, and exits with 5" with scenarios {
  as_of = each("2022-01-01", "2022-01-31", "2022-03-02")
  with_tool(() => {
    printed = run_on(idle_lease(), "--as-of {as_of}")
    expect printed.exit_code == 5
      and printed.stdout.lines() == [
        "Lease L-3 as of {as_of}: in force, awaiting payment",
        "Next date it could lapse: 2022-03-03",
        "",
        "Payments due",
        "  A: renew C-1 by 2022-03-02",
        "",
        "Tract A",
        "  2020-01-01 to 2020-12-31  primary term       Term     L-3",
        "  2021-01-01 to 2021-12-31  idle-well payment  Shut-in  C-1",
        "  2022-01-01 awaiting payment",
        "",
        "Days used so far",
        "  idle-well payments: 365 with no cap",
      ]
  })
}

fn idle_row_on(day: Str) -> Text {
  printed = run_on(idle_lease(), "--as-of 2022-01-31 --on {day}")
  expect verdict(printed) == "5 in force, awaiting payment"
  expect printed.stdout.lines()[3..7]
    == ["Payments due", "  A: renew C-1 by 2022-03-02", "", "On {day}"]
  printed.stdout.lines()[7].trim()
}

test "--on shows a tract as awaiting payment from its lapse until its next" with scenarios {
  with_tool(() => {
    expect idle_row_on("2021-12-31") == "A  idle-well payment  Shut-in  C-1"
    for day in ["2022-01-01", "2022-01-15", "2022-03-02"] {
      expect idle_row_on(day) == "A  awaiting payment"
    }

    for day in ["2022-03-03", "2023-01-01"] { expect idle_row_on(day) == "A  not held so far" }

    capped = run_on(idle_lease(cap_days: 396), "--as-of 2022-01-31 --on 2022-02-01")
    expect capped.stdout.ends_with("  A  not held so far\n")

    // It goes by the tract's own date, and not the lease's.
    both = run_on(ratified_neighbor_lease("2022-01-31"), "--as-of 2022-01-31 --on 2022-02-01")
    expect both.stdout.ends_with("  A  awaiting payment\n  B  not held so far\n")
  })
}

const renew_a = "A: renew C-1 by 2022-03-02"

test "only a renewal that could still hold the tract spares it from review" with scenarios {
  with_tool(() => {
    for lease in [
      renewed_lease("2022-01-20", amount: 99),
      renewed_lease("2022-02-10"),
      idle_lease(cap_days: 396),
      idle_lease(grace: Grace { name: "Grace", days: 10 }),
    ] {
      expect to_do(lease) == ["5 in force, awaiting payment", renew_a]
    }

    expect to_do(idle_lease(), "2021-12-31") == ["0 in force"]
    expect to_do(renewed_lease("2022-01-20")) == ["0 in force"]

    lapsed = "1 apparently lapsed"
    expect to_do(idle_lease(), "2022-03-03") == [lapsed, "A: apparent lapse on 2022-01-01"]
    expect to_do(idle_lease(cap_days: 395)) == [lapsed, "A: apparent lapse on 2022-01-01"]
    expect to_do(Lease { ..idle_lease(), idle_payments: [] }, "2021-01-31")
      == [lapsed, "A: apparent lapse on 2021-01-01"]

    findings = [found_lapsed("F", "A", "2022-01-01", "2022-01-31")]
    expect to_do(Lease { ..idle_lease(), findings }) == ["4 lapsed"]
  })
}

test "a waiting tract's neighbors are reviewed, and exit code 1 beats 5, and 5 beats 4"
    with scenarios {
  with_tool(() => {
    expect to_do(two_tract_idle_lease(false))
      == ["5 in force, awaiting payment", renew_a, "B: renew C-1 by 2022-03-02"]
    expect to_do(two_tract_idle_lease(true)) == [
      "1 apparently lapsed on 1 of 2 tracts, awaiting payment",
      "B: apparent lapse on 2021-01-01",
      renew_a,
    ]

    renew_north = "North: renew CHK-5630 by 2027-01-30"
    south = to_do(miller_lease(), "2026-12-31")[1..]
    open = to_do(unrenewed_miller_lease(), "2026-12-31")
    expect open[0] == "1 apparently lapsed on 1 of 2 tracts, awaiting payment"
    expect south.size == 3 and open[1..4] == south and open[4..] == [renew_north]

    settled = Lease {
      ..unrenewed_miller_lease(),
      findings: [south_found_held(), south_found_lapsed("2026-12-31")],
    }

    expect to_do(settled, "2026-12-31")
      == ["5 lapsed on 1 of 2 tracts, awaiting payment", renew_north]
  })
}

test "a tract that's awaiting payment still has its close calls reviewed" with scenarios {
  var lease = Lease { ..idle_lease(), production: [produced("W", "2021-01")] }
  lease.clauses.production = ProductionClause { name: "Habendum" }
  lease.idle_payments[0].from = date("2021-02-01")
  with_tool(() => {
    lines = to_do(lease, "2022-02-01")
    expect lines.size == 3 and lines[1].starts_with("A: may have lapsed on 2021-01-01")
    expect lines[0] == "1 apparently in force, with a close call, awaiting payment"
    expect lines[2] == "A: renew C-1 by 2022-04-02"
  })
}

test "production during a wait for payment is flagged, but drilling alone isn't" with scenarios {
  var lease = Lease { ..idle_lease(), drilling: [drilled("W", "2022-01-10")] }
  lease.clauses.production = ProductionClause { name: "Habendum" }
  resumed = Lease { ..lease, production: [produced("W", "2022-02")] }
  later = "A: later records don't close the gap: W/rig"
  with_tool(() => {
    expect to_do(lease, "2022-02-28") == ["5 in force, awaiting payment", renew_a, later]
    expect to_do(resumed, "2022-02-28") == [
      "1 apparently lapsed, awaiting payment",
      "A: apparent lapse on 2022-01-01",
      "A: later production doesn't revive it: W/2022-02",
      "A: other later records don't revive it: W/rig",
      renew_a,
      later,
    ]

    both = "apparently lapsed, awaiting payment\n"
    expect run_on(resumed, "--as-of 2022-02-28").stdout.contains("  2022-01-01 {both}")
    expect run_on(resumed, "--as-of 2022-02-28 --on 2022-02-15").stdout.ends_with("  A  {both}")
    late = run_on(resumed, "--as-of 2022-02-28 --on 2022-03-03")
    expect late.stdout.ends_with("  A  apparently lapsed\n")

    // The renewal leaves no lapse for the production to follow.
    idle_payments = renewed_lease("2022-02-28").idle_payments
    expect to_do(Lease { ..resumed, idle_payments }, "2022-02-28") == ["0 in force"]
  })
}

const conflicting = "1 apparently in force, with a conflicting finding"

test "a finding of a lapse on a held day goes back to counsel, until it's ratified" with scenarios {
  with_tool(() => {
    for open in [conflicting_lease(), ratified_conflict_lease(signed: "2022-02-01")] {
      expect to_do(open)
        == [conflicting, "A: shown as held on 2022-01-01, but F-1 finds that it lapsed then"]
    }

    expect run_on(conflicting_lease(), "--as-of 2022-01-31").stdout
      .contains("2022-01-01 to 2022-12-31  idle-well payment  Shut-in  C-2")
    expect to_do(ratified_conflict_lease(signed: "2022-01-25")) == ["0 in force"]
  })
}

test "the headline names both a conflict and a payment that's awaited" with scenarios {
  findings = [found_lapsed("F", "A", "2021-06-01", "2021-06-30")]
  with_tool(() => {
    expect to_do(Lease { ..idle_lease(), findings }) == [
      "{conflicting}, awaiting payment",
      "A: shown as held on 2021-06-01, but F finds that it lapsed then",
      "A: renew C-1 by 2022-03-02",
    ]
  })
}

test "a close call comes before a conflict, in the headline and for review" with scenarios {
  findings = [found_lapsed("F", "A", "2021-02-12", "2021-02-28")]
  with_tool(() => {
    expect to_do(Lease { ..winter_lease(grace_days: 10), findings }, "2021-03-01") == [
      "1 apparently in force, with a close call",
      "A: may have lapsed on 2021-02-12, depending on which days its wells produced"
        + " (in doubt through 2021-03-01)",
      "A: shown as held on 2021-02-12, but F finds that it lapsed then",
    ]
  })
}

test "one finding can accept a tract's lapse, and conflict on its neighbor" with scenarios {
  lease = half_conflicting_lease()
  with_tool(() => {
    expect to_do(lease, "2021-06-30") == [
      "1 apparently lapsed on 1 of 2 tracts",
      "A: shown as held on 2021-01-01, but F finds that it lapsed then",
    ]
    expect run_on(lease, "--as-of 2021-06-30").stdout
      .contains("B: lapse on 2021-01-01 accepted by F")
  })
}

test "a lapse that a newer record reopens goes back to counsel, and isn't awaited" with scenarios {
  findings = [idle_finding()]
  drilling = Lease { ..redrilled_lease(), findings }
  payment = Lease { ..renewed_lease("2022-01-20", from: "2022-01-20"), findings }
  with_tool(() => {
    expect to_do(drilling, "2022-01-19") == ["4 lapsed"]
    for (lease, as_of, record) in [
      (drilling, "2022-01-20", "D-1"),
      (drilling, "2022-03-02", "D-1"),
      (payment, "2022-01-31", "C-2"),
    ] {
      expect to_do(lease, as_of) == [
        "1 apparently lapsed",
        "A: apparent lapse on 2022-01-01",
        "A: other later records don't revive it: {record}",
      ]
    }
  })
}

test "the headline's next date takes in a tract that's awaiting payment" with scenarios {
  with_tool(() => {
    printed = run_on(ratified_neighbor_lease("2029-12-31"), "--as-of 2022-01-31")
    expect printed.exit_code == 5
    expect printed.stdout.lines()[1] == "Next date it could lapse: 2022-03-03"
  })
}

test "a payment that's due names the later records that don't close the gap" with scenarios {
  (lease, record) =
    each((renewed_lease("2021-12-15", from: "2022-01-02"), "C-2"), (redrilled_lease(), "D-1"))
  later = "A: later records don't close the gap: {record}"
  with_tool(() => {
    expect to_do(lease) == ["5 in force, awaiting payment", renew_a, later]
    expect run_on(lease, "--as-of 2022-01-31 --on 2022-01-15").stdout
      .contains("\nPayments due\n  {renew_a}\n  {later}\n\n")
    expect to_do(idle_lease()) == ["5 in force, awaiting payment", renew_a]
  })
}

test "a name can't forge a line or control the terminal" with scenarios {
  with_tool(() => {
    hostile =
      miller_json.replace("South", `S\n\u001b`).replace("P-10", `P\r\n`).replace("LER", `\n`)
    output = run_command("- --as-of 2026-12-31", input: hostile).stdout
    expect output.lines().size == miller_report.lines().size
    expect output.bytes.all(byte => byte == '\n' or byte >= ' ')
  })
}

test "a clause with no cap still shows the days that it has held" with scenarios {
  with_tool(() => {
    var lease = Lease { ..sample_lease(), stoppages: [stopped("North", "2021-01-01")] }
    if edit lease.clauses.stoppages is some(clause) { clause.cap_days = none }
    expect run_on(lease, "--as-of 2021-12-31").stdout.lines().last_items(3) == [
      "Days used so far",
      "  excused stoppages: 365 with no cap",
      "  idle-well payments: 0 of 500",
    ]
  })
}
