// What the command says of a tract that's awaiting payment.
import server/scenarios
import ./command { run_on, to_do, verdict }
import ./lease { Grace, Lease, ProductionClause }
import ./main { with_tool }
import ./samples {
  date, drilled, found_lapsed, idle_lease, miller_lease, produced, ratified_neighbor_lease,
  redrilled_lease, renewed_lease, south_found_held, south_found_lapsed, two_tract_idle_lease,
  unrenewed_miller_lease,
}

test "a lease that's awaiting payment gives the date to pay by, and exits with 5" with scenarios {
  as_of = each("2022-01-01", "2022-01-31", "2022-03-02")
  with_tool(() => {
    printed = run_on(idle_lease(), "--as-of {as_of}")
    expect printed.exit_code == 5
      and printed.stdout.lines() == [
        "Lease L-3 as of {as_of}: in force, awaiting payment",
        "Next date it could lapse: 2022-03-03",
        "",
        "Payments due",
        "  A: renew C-1 by 2022-03-02",
        "",
        "Tract A",
        "  2020-01-01 to 2020-12-31  primary term       Term     L-3",
        "  2021-01-01 to 2021-12-31  idle-well payment  Shut-in  C-1",
        "  2022-01-01 awaiting payment",
        "",
        "Days used so far",
        "  idle-well payments: 365 with no cap",
      ]
  })
}

test "the headline's next date takes in a tract that's awaiting payment" with scenarios {
  with_tool(() => {
    printed = run_on(ratified_neighbor_lease("2029-12-31"), "--as-of 2022-01-31")
    expect printed.exit_code == 5
    expect printed.stdout.lines()[1] == "Next date it could lapse: 2022-03-03"
  })
}

fn idle_row_on(day: Str) -> Text {
  printed = run_on(idle_lease(), "--as-of 2022-01-31 --on {day}")
  expect verdict(printed) == "5 in force, awaiting payment"
  expect printed.stdout.lines()[3..7]
    == ["Payments due", "  A: renew C-1 by 2022-03-02", "", "On {day}"]
  printed.stdout.lines()[7].trim()
}

test "--on shows a tract as awaiting payment from its lapse until its next" with scenarios {
  with_tool(() => {
    expect idle_row_on("2021-12-31") == "A  idle-well payment  Shut-in  C-1"
    for day in ["2022-01-01", "2022-01-15", "2022-03-02"] {
      expect idle_row_on(day) == "A  awaiting payment"
    }

    for day in ["2022-03-03", "2023-01-01"] { expect idle_row_on(day) == "A  not held so far" }

    capped = run_on(idle_lease(cap_days: 396), "--as-of 2022-01-31 --on 2022-02-01")
    expect capped.stdout.ends_with("  A  not held so far\n")

    // It goes by the tract's own date, and not the lease's.
    both = run_on(ratified_neighbor_lease("2022-01-31"), "--as-of 2022-01-31 --on 2022-02-01")
    expect both.stdout.ends_with("  A  awaiting payment\n  B  not held so far\n")
  })
}

const renew_a = "A: renew C-1 by 2022-03-02"

test "only a renewal that could still hold the tract spares it from review" with scenarios {
  with_tool(() => {
    for lease in [
      renewed_lease("2022-01-20", amount: 99),
      renewed_lease("2022-02-10"),
      idle_lease(cap_days: 396),
      idle_lease(grace: Grace { name: "Grace", days: 10 }),
    ] {
      expect to_do(lease) == ["5 in force, awaiting payment", renew_a]
    }

    expect to_do(idle_lease(), "2021-12-31") == ["0 in force"]
    expect to_do(renewed_lease("2022-01-20")) == ["0 in force"]

    lapsed = "1 apparently lapsed"
    expect to_do(idle_lease(), "2022-03-03") == [lapsed, "A: apparent lapse on 2022-01-01"]
    expect to_do(idle_lease(cap_days: 395)) == [lapsed, "A: apparent lapse on 2022-01-01"]
    expect to_do(Lease { ..idle_lease(), idle_payments: [] }, "2021-01-31")
      == [lapsed, "A: apparent lapse on 2021-01-01"]

    findings = [found_lapsed("F", "A", "2022-01-01", "2022-01-31")]
    expect to_do(Lease { ..idle_lease(), findings }) == ["4 lapsed"]
  })
}

test "a payment that's due names the later records that don't close the gap" with scenarios {
  (lease, record) =
    each((renewed_lease("2021-12-15", from: "2022-01-02"), "C-2"), (redrilled_lease(), "D-1"))
  later = "A: later records don't close the gap: {record}"
  with_tool(() => {
    expect to_do(lease) == ["5 in force, awaiting payment", renew_a, later]
    expect run_on(lease, "--as-of 2022-01-31 --on 2022-01-15").stdout
      .contains("\nPayments due\n  {renew_a}\n  {later}\n\n")
    expect to_do(idle_lease()) == ["5 in force, awaiting payment", renew_a]
  })
}

test "a waiting tract's neighbors are reviewed, and exit code 1 beats 5, and 5 beats 4"
    with scenarios {
  with_tool(() => {
    expect to_do(two_tract_idle_lease(false))
      == ["5 in force, awaiting payment", renew_a, "B: renew C-1 by 2022-03-02"]
    expect to_do(two_tract_idle_lease(true)) == [
      "1 apparently lapsed on 1 of 2 tracts, awaiting payment",
      "B: apparent lapse on 2021-01-01",
      renew_a,
    ]

    renew_north = "North: renew CHK-5630 by 2027-01-30"
    south = to_do(miller_lease(), "2026-12-31")[1..]
    open = to_do(unrenewed_miller_lease(), "2026-12-31")
    expect open[0] == "1 apparently lapsed on 1 of 2 tracts, awaiting payment"
    expect south.size == 3 and open[1..4] == south and open[4..] == [renew_north]

    settled = Lease {
      ..unrenewed_miller_lease(),
      findings: [south_found_held(), south_found_lapsed("2026-12-31")],
    }

    expect to_do(settled, "2026-12-31")
      == ["5 lapsed on 1 of 2 tracts, awaiting payment", renew_north]
  })
}

test "a tract that's awaiting payment still has its close calls reviewed" with scenarios {
  var lease = Lease { ..idle_lease(), production: [produced("W", "2021-01")] }
  lease.clauses.production = ProductionClause { name: "Habendum" }
  lease.idle_payments[0].from = date("2021-02-01")
  with_tool(() => {
    lines = to_do(lease, "2022-02-01")
    expect lines.size == 3 and lines[1].starts_with("A: may have lapsed on 2021-01-01")
    expect lines[0] == "1 apparently in force, with a close call, awaiting payment"
    expect lines[2] == "A: renew C-1 by 2022-04-02"
  })
}

test "production during a wait for payment is flagged, but drilling alone isn't" with scenarios {
  var lease = Lease { ..idle_lease(), drilling: [drilled("W", "2022-01-10")] }
  lease.clauses.production = ProductionClause { name: "Habendum" }
  resumed = Lease { ..lease, production: [produced("W", "2022-02")] }
  later = "A: later records don't close the gap: W/rig"
  with_tool(() => {
    expect to_do(lease, "2022-02-28") == ["5 in force, awaiting payment", renew_a, later]
    expect to_do(resumed, "2022-02-28") == [
      "1 apparently lapsed, awaiting payment",
      "A: apparent lapse on 2022-01-01",
      "A: later production doesn't revive it: W/2022-02",
      "A: other later records don't revive it: W/rig",
      renew_a,
      later,
    ]

    both = "apparently lapsed, awaiting payment\n"
    expect run_on(resumed, "--as-of 2022-02-28").stdout.contains("  2022-01-01 {both}")
    expect run_on(resumed, "--as-of 2022-02-28 --on 2022-02-15").stdout.ends_with("  A  {both}")
    late = run_on(resumed, "--as-of 2022-02-28 --on 2022-03-03")
    expect late.stdout.ends_with("  A  apparently lapsed\n")

    // The renewal leaves no lapse for the production to follow.
    idle_payments = renewed_lease("2022-02-28").idle_payments
    expect to_do(Lease { ..resumed, idle_payments }, "2022-02-28") == ["0 in force"]
  })
}
