// What the command lists for legal review, and how ratifications and findings settle it.
import server/scenarios { CommandResult, run_command }
import ./command { run_on, run_on_miller, to_do, verdict }
import ./lease { Lease, Ratification }
import ./main { with_tool }
import ./samples {
  conflicting_lease, date, found_held, found_lapsed, half_conflicting_lease, idle_finding,
  idle_lease, miller_json, missed_month_lease, produced, ratified_conflict_lease, redrilled_lease,
  renewed_lease, sample_lease, south_found_held, south_found_lapsed, south_ratified,
  two_calls_lease, winter_lease,
}

test "a close call needs review, though nothing has lapsed" with scenarios {
  with_tool(() => {
    input =
      miller_json.replace(`"2025-08-20"`, `"2025-09-20"`).replace("alone\": true", "alone\": false")
    printed = run_command("- --as-of 2025-12-31", input: input)
    expect printed.exit_code == 1
    expect printed.stdout.lines()[0].ends_with("apparently in force, with a close call")
    expect printed.stdout.contains("North: may have lapsed on 2025-08-31, depending on which days")
  })
}

fn early(day: Str) -> Text {
  "  or as early as {day}, depending on which days its wells produced\n"
}

test "a tract's section gives its past close call, and then its next" with scenarios {
  with_tool(() => {
    both = run_on(missed_month_lease(), "--as-of 2021-06-30")
    expect both.exit_code == 1
    expect both.stdout.lines()[1..5] == [
      "Next date it could lapse: 2021-07-01",
      "",
      "For legal review",
      "  A: may have lapsed on 2021-01-31, depending on which days its wells produced"
        + " (in doubt through 2021-02-27)",
    ]
    expect both.stdout.ends_with(
      "2021-07-31 could lapse\n{early("2021-01-31")}{early("2021-07-01")}"
    )

    var steady = missed_month_lease()
    steady.production.push(produced("W", "2021-01"))
    only_next = run_on(steady, "--as-of 2021-06-30")
    expect only_next.exit_code == 0
    expect only_next.stdout.lines()[..2]
      == ["Lease L-1 as of 2021-06-30: in force", "Next date it could lapse: 2021-07-01"]
    expect only_next.stdout.ends_with("2021-07-31 could lapse\n{early("2021-07-01")}")

    var dated = missed_month_lease()
    dated.production[4].through = date("2021-05-20")
    only_past = run_on(dated, "--as-of 2021-06-30")
    expect only_past.stdout.ends_with("2021-07-20 could lapse\n{early("2021-01-31")}")
  })
}

fn two_calls_held_through(days: [Str]) -> CommandResult {
  findings = days.map(day => found_held("F", "A", "2021-02-01", day))
  run_on(Lease { ..two_calls_lease(), findings }, "--as-of 2021-07-31")
}

test "every close call is listed for review until it's cleared" with scenarios {
  with_tool(() => {
    expect two_calls_held_through([]).stdout.count("A: may have lapsed on") == 2
    one = two_calls_held_through(["2021-03-31"])
    expect one.exit_code == 1 and one.stdout.count("A: may have lapsed on") == 1
    expect one.stdout.ends_with("could lapse\n{early("2021-05-17")}{early("2021-08-16")}")
    expect verdict(two_calls_held_through(["2021-07-31"])) == "0 in force"
  })
}

test "a ratified lease exits with 0 once all that was flagged is settled" with scenarios {
  close_call = "1 apparently in force, with a close call"
  october = south_ratified("2026-10-15")
  november = south_ratified("2026-11-15")
  held = south_found_held()
  with_tool(() => {
    expect verdict(run_on_miller([october], [])) == close_call
    expect verdict(run_on_miller([october], [held])) == "0 in force"
    expect verdict(run_on_miller([october], [south_found_held("2025-05-29")])) == close_call
    expect verdict(run_on_miller([november], [held]))
      == "1 apparently in force, with an earlier lapse"
    expect verdict(run_on_miller([november], [held, south_found_lapsed("2026-11-01")]))
      == "0 in force"

    to_the_close_call = Ratification { ..october, from: date("2025-05-01") }
    to_the_lapse = Ratification { ..october, from: date("2025-05-31") }
    expect verdict(run_on_miller([to_the_close_call], [])) == "0 in force"
    expect verdict(run_on_miller([to_the_lapse], [])) == close_call
  })
}

test "a lapsed lease exits with 4 once nothing is left to review" with scenarios {
  with_tool(() => {
    settled = run_on_miller([], [south_found_held(), south_found_lapsed("2026-12-31")])
    expect verdict(settled) == "4 lapsed on 1 of 2 tracts"
      and not settled.stdout.contains("apparent")
    expect settled.stdout.lines()[2..7] == [
      "",
      "Settled",
      "  South: close call from 2025-05-01 to 2025-05-30 cleared by F-1",
      "  South: lapse on 2025-05-31 accepted by F-2",
      "",
    ]
    expect not settled.stdout.contains("For legal review")

    open = run_on_miller(
      [],
      each(
        [south_found_lapsed("2026-12-31")],
        [south_found_held(), south_found_lapsed("2026-11-30")],
        [south_found_held(), south_found_lapsed("2026-12-31", from: "2025-05-30")],
        [south_found_held(), south_found_lapsed("2027-01-01")],
        [south_found_held("2026-12-31")],
      ),
    )
    expect verdict(open) == "1 apparently lapsed on 1 of 2 tracts"

    findings = ["North", "South"].map(name => found_lapsed(name, name, "2021-01-01", "2021-01-01"))
    expect verdict(run_on(Lease { ..sample_lease(), findings }, "--as-of 2021-01-01")) == "4 lapsed"
  })
}

test "a lapse that a newer record reopens goes back to counsel, and isn't awaited" with scenarios {
  findings = [idle_finding()]
  drilling = Lease { ..redrilled_lease(), findings }
  payment = Lease { ..renewed_lease("2022-01-20", from: "2022-01-20"), findings }
  with_tool(() => {
    expect to_do(drilling, "2022-01-19") == ["4 lapsed"]
    for (lease, as_of, record) in [
      (drilling, "2022-01-20", "D-1"),
      (drilling, "2022-03-02", "D-1"),
      (payment, "2022-01-31", "C-2"),
    ] {
      expect to_do(lease, as_of) == [
        "1 apparently lapsed",
        "A: apparent lapse on 2022-01-01",
        "A: other later records don't revive it: {record}",
      ]
    }
  })
}

const conflicting = "1 apparently in force, with a conflicting finding"

test "a finding of a lapse on a held day goes back to counsel, until it's ratified" with scenarios {
  with_tool(() => {
    for open in [conflicting_lease(), ratified_conflict_lease(signed: "2022-02-01")] {
      expect to_do(open)
        == [conflicting, "A: shown as held on 2022-01-01, but F-1 finds that it lapsed then"]
    }

    expect run_on(conflicting_lease(), "--as-of 2022-01-31").stdout
      .contains("2022-01-01 to 2022-12-31  idle-well payment  Shut-in  C-2")
    expect to_do(ratified_conflict_lease(signed: "2022-01-25")) == ["0 in force"]
  })
}

test "one finding can accept a tract's lapse, and conflict on its neighbor" with scenarios {
  lease = half_conflicting_lease()
  with_tool(() => {
    expect to_do(lease, "2021-06-30") == [
      "1 apparently lapsed on 1 of 2 tracts",
      "A: shown as held on 2021-01-01, but F finds that it lapsed then",
    ]
    expect run_on(lease, "--as-of 2021-06-30").stdout
      .contains("B: lapse on 2021-01-01 accepted by F")
  })
}

test "the headline names both a conflict and a payment that's awaited" with scenarios {
  findings = [found_lapsed("F", "A", "2021-06-01", "2021-06-30")]
  with_tool(() => {
    expect to_do(Lease { ..idle_lease(), findings }) == [
      "{conflicting}, awaiting payment",
      "A: shown as held on 2021-06-01, but F finds that it lapsed then",
      "A: renew C-1 by 2022-03-02",
    ]
  })
}

test "a close call comes before a conflict, in the headline and for review" with scenarios {
  findings = [found_lapsed("F", "A", "2021-02-12", "2021-02-28")]
  with_tool(() => {
    expect to_do(Lease { ..winter_lease(grace_days: 10), findings }, "2021-03-01") == [
      "1 apparently in force, with a close call",
      "A: may have lapsed on 2021-02-12, depending on which days its wells produced"
        + " (in doubt through 2021-03-01)",
      "A: shown as held on 2021-02-12, but F finds that it lapsed then",
    ]
  })
}
