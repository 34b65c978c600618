// Answers that could surprise a user. README.md gives each under "Limits".
import server/scenarios
import ./command { history_of, to_do }
import ./history { CloseCall }
import ./lease { Grace, IdlePayment, Lease, Production, ProductionClause, Well }
import ./main { with_tool }
import ./samples {
  date, drilled, found_lapsed, idle_lease, paid, produced, ratified_neighbor_lease, renewed_lease,
  winter_lease, with_reports,
}
import ./summaries { reasons }

test "a stop between consecutive reports with no days gets no close call" with scenarios {
  undated = winter_lease(grace_days: 30)
  var dated = copy undated
  dated.production[1].through = date("2021-01-05")
  dated.production[2].from = date("2021-02-20")
  with_tool(() => {
    history = history_of(undated, "2021-02-28")
    expect history.tracts[0].close_calls.is_empty() and history.next_lapse == date("2021-03-04")
    expect to_do(undated, "2021-02-28") == ["0 in force"]
    expect to_do(dated, "2021-02-28") == [
      "1 apparently lapsed",
      "A: apparent lapse on 2021-02-05",
      "A: later production doesn't revive it: FEB",
    ]
  })
}

test "doubt about the as-of month is listed for review only after that month" with scenarios {
  lease = winter_lease(grace_days: 10)
  with_tool(() => {
    expect to_do(lease, "2021-02-28") == ["0 in force"]
    expect history_of(lease, "2021-02-28").next_lapse == date("2021-03-01")
    expect to_do(lease, "2021-03-01")[0] == "1 apparently in force, with a close call"
    expect history_of(lease, "2021-03-01").tracts[0].close_calls
      == [CloseCall { from: date("2021-02-12"), through: date("2021-03-01") }]
  })
}

test "a minimum that's left out is zero, so a trace of gas counts" with scenarios {
  trace_of_gas = Production {
    ..produced("W", "2021-01"),
    barrels: 1,
    mcf: 0.001,
    from: date("2021-01-01"),
    through: date("2021-01-31"),
  }

  clause = ProductionClause { name: "Habendum", minimum_barrels: 10 }
  var oil_only = Lease { ..idle_lease(), idle_payments: [], production: [trace_of_gas] }
  oil_only.clauses.production = clause
  var both = copy oil_only
  both.clauses.production = ProductionClause { ..clause, minimum_mcf: 60 }
  with_tool(() => {
    expect to_do(oil_only, "2021-01-31") == ["0 in force"]
    expect to_do(both, "2021-01-31") == ["1 apparently lapsed", "A: apparent lapse on 2021-01-01"]
    expect reasons(history_of(both, "2021-01-31")) == ["W/2021-01 below_minimum"]
  })
}

test "grace after a payment that outlasts the days to pay hides the date to pay by" with scenarios {
  lease = idle_lease(grace: Grace { name: "Grace", days: 90 })
  late = Lease { ..lease, idle_payments: renewed_lease("2022-03-20").idle_payments }
  with_tool(() => {
    held = history_of(lease, "2022-02-28")
    expect to_do(lease, "2022-02-28") == ["0 in force"]
    expect held.next_lapse == date("2022-04-01") and held.caps[0].days_used == 424

    lapsed = history_of(late, "2022-04-01")
    expect to_do(late, "2022-04-01") == ["1 apparently lapsed", "A: apparent lapse on 2022-04-01"]
    expect reasons(lapsed) == ["C-2 paid_late"] and lapsed.caps[0].days_used == 455
  })
}

test "monthly payments dated at each month's end leave unheld days after February" with scenarios {
  var lease = Lease { ..idle_lease(), idle_payments: [] }
  if edit lease.clauses.idle_payments is some(clause) { clause.months = 1 }
  for i, day in ["2020-12-31", "2021-01-31", "2021-02-28", "2021-03-31"] {
    lease.idle_payments.push(IdlePayment { ..paid("W", day, day), id: "M-{i + 1}", amount: 100 })
  }

  with_tool(() => {
    history = history_of(lease, "2021-04-30")
    expect history.tracts[0].lapse.date == date("2021-03-28") and history.caps[0].days_used == 86
    expect to_do(lease, "2021-04-30") == [
      "5 in force, awaiting payment",
      "A: renew M-3 by 2021-05-27",
      "A: later records don't close the gap: M-4",
    ]
  })
}

test "a finding takes a report with no days to begin on its month's first day" with scenarios {
  var undated = with_reports(idle_lease(), [produced("W", "2022-04")])
  undated.findings.push(found_lapsed("F-1", "A", "2022-01-01", "2022-04-01"))
  var dated = copy undated
  dated.production[0].from = date("2022-04-25")
  with_tool(() => {
    lapse = history_of(undated, "2022-04-30").tracts[0].lapse
    expect lapse.date == date("2022-01-01") and lapse.accepted_by == "F-1"
    expect to_do(undated, "2022-04-30") == ["4 lapsed"]
    expect to_do(dated, "2022-04-30") == [
      "1 apparently lapsed",
      "A: apparent lapse on 2022-01-01",
      "A: later production doesn't revive it: W/2022-04",
    ]
  })
}

test "awaiting payment goes by the cap's days as shown, and ignores doubt" with scenarios {
  undated = with_reports(idle_lease(cap_days: 370), [produced("W", "2021-06")])
  var dated = copy undated
  dated.production[0].from = date("2021-06-01")
  dated.production[0].through = date("2021-06-02")
  with_tool(() => {
    waiting = history_of(undated)
    expect to_do(undated) == ["5 in force, awaiting payment", "A: renew C-1 by 2022-03-02"]
    expect waiting.tracts[0].close_calls.is_empty() and waiting.tracts[0].close_call is none
    expect waiting.next_lapse == date("2022-02-05") and waiting.caps[0].days_used == 335

    lapsed = history_of(dated)
    expect to_do(dated) == ["1 apparently lapsed", "A: apparent lapse on 2022-01-01"]
    expect lapsed.tracts[0].lapse.pay_by is none and lapsed.caps[0].days_used == 363
  })
}

test "drilling with no end goes on for ever, and a payment is timely however early" with scenarios {
  drilling = Lease { ..idle_lease(), drilling: [drilled("W", "2020-06-01")] }
  var early = idle_lease()
  early.idle_payments[0].paid = date("1900-01-01")
  with_tool(() => {
    expect to_do(drilling, "2026-12-31") == ["0 in force"]
    expect to_do(early, "2021-12-31") == ["0 in force"]
  })
}

test "a renewal spends the shared cap, and can bring a neighbor's lapse forward" with scenarios {
  var waiting = ratified_neighbor_lease("2022-02-28", cap_days: 420)
  waiting.wells.push(Well { id: "V", tracts: ["B"] })
  waiting.idle_payments.push(paid("V", "2022-03-01", on: "2022-01-01"))
  var renewed = copy waiting
  renewed.idle_payments.push(paid("W", "2022-01-01", on: "2022-03-02"))
  with_tool(() => {
    expect history_of(waiting, "2022-03-02").tracts[1].lapse.date == date("2022-04-25")
    expect history_of(renewed, "2022-03-02").tracts[1].lapse.date == date("2022-03-01")
  })
}
