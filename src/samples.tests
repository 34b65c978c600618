// Short ways to write leases and records in tests.
import time { Date, YearMonth }
import ./history { History }
import ./lease {
  Clauses, Drilling, DrillingClause, Finding, Grace, IdlePayment, IdlePaymentClause, Lease, Money,
  PrimaryTerm, Production, ProductionClause, Ratification, Stoppage, StoppageClause, Volume, Well,
}

pub fn date(text: Str) -> Date { Date.parse(text) else panic("not a date") }

// Its primary term is the year 2020. The wells N and S serve one tract each, and NS serves both.
pub fn sample_lease() -> Lease {
  Lease {
    id: "L",
    effective: date("2020-01-01"),
    tracts: ["North", "South"],
    clauses: Clauses {
      tracts_stand_alone: true,
      primary_term: PrimaryTerm { name: "Term", months: 12 },
      production: ProductionClause {
        name: "Habendum",
        minimum_barrels: 10,
        minimum_mcf: 60,
        grace: Grace { name: "Cessation", days: 60 },
      },
      drilling: DrillingClause { name: "Operations", grace: Grace { name: "Dry hole", days: 90 } },
      stoppages: StoppageClause {
        name: "Force majeure",
        cap_days: 100,
        grace: Grace { name: "Restart", days: 10 },
      },
      idle_payments: IdlePaymentClause {
        name: "Shut-in",
        amount: 640,
        months: 12,
        days_to_pay: 30,
        cap_days: 500,
      },
    },
    wells: [
      Well { id: "N", tracts: ["North"] },
      Well { id: "S", tracts: ["South"] },
      Well { id: "NS", tracts: ["North", "South"] },
    ],
  }
}

pub fn produced(well: Str, month: Str) -> Production {
  year_month = YearMonth.parse(month) else panic("not a month")
  Production { id: "{well}/{month}", well, month: year_month, barrels: 100 }
}

pub fn first_day(report: Production) -> Date { report.from else report.month.first_day() }
pub fn last_day(report: Production) -> Date { report.through else report.month.last_day() }

pub fn drilled(well: Str, from: Str, through: Str? = none) -> Drilling {
  Drilling { id: "{well}/rig", well, from: date(from), through: through.map(day => date(day)) }
}

pub fn stopped(tract: Str, from: Str, through: Str? = none) -> Stoppage {
  Stoppage {
    id: "{tract}/flood",
    tracts: [tract],
    from: date(from),
    through: through.map(day => date(day)),
  }
}

pub fn paid(well: Str, from: Str, on: Str) -> IdlePayment {
  IdlePayment { id: "{well}/{from}", well, from: date(from), paid: date(on), amount: 640 }
}

// It's signed on its first day.
pub fn ratified(tract: Str, from: Str, through: Str) -> Ratification {
  Ratification {
    id: "{tract}/{from}",
    clause: "Sec. 1",
    tracts: [tract],
    from: date(from),
    through: date(through),
    signed: date(from),
  }
}

pub fn found_held(id: Str, tract: Str, from: Str, through: Str) -> Finding {
  Finding { id, tracts: [tract], outcome: :held, from: date(from), through: date(through) }
}

pub fn found_lapsed(id: Str, tract: Str, from: Str, through: Str) -> Finding {
  Finding { ..found_held(id, tract, from, through), outcome: :lapsed }
}

pub const miller_json: Str = embed "../examples/miller.json"

// The example lease. As of 2026-12-31, South has a close call from 2025-05-01 and lapses on
// 2025-05-31, before P-106 and P-107 report November and December 2026.
pub fn miller_lease() -> Lease { Lease.from_json(miller_json) }

// Traces the example as of 2026-12-31, and expects these records to leave North as it was.
pub fn miller_with(ratifications: List<Ratification>, findings: List<Finding> = []) -> History {
  history = History.of(Lease { ..miller_lease(), ratifications, findings }, date("2026-12-31"))
  expect history.tracts[0] == History.of(miller_lease(), history.as_of).tracts[0]
  history
}

pub fn south_ratified(from: Str, through: Str = "2026-11-30") -> Ratification {
  Ratification { ..ratified("South", from, through), id: "R-1" }
}

pub fn south_found_held(through: Str = "2025-05-30") -> Finding {
  found_held("F-1", "South", "2025-05-01", through)
}

pub fn south_found_lapsed(through: Str, from: Str = "2025-05-31") -> Finding {
  found_lapsed("F-2", "South", from, through)
}

// Its well W missed January 2021, which is a close call on January 31, and last reported for May.
pub fn missed_month_lease() -> Lease {
  months = ["2020-12", "2021-02", "2021-03", "2021-04", "2021-05"]
  Lease {
    id: "L-1",
    effective: date("2020-01-01"),
    tracts: ["A"],
    clauses: Clauses {
      tracts_stand_alone: true,
      primary_term: PrimaryTerm { name: "Term", months: 12 },
      production: ProductionClause {
        name: "Habendum",
        grace: Grace { name: "Cessation", days: 60 },
      },
    },
    wells: [Well { id: "W", tracts: ["A"] }],
    production: months.map(month => produced("W", month)),
  }
}

// It gives 45 days of grace, and its well W missed February and May 2021.
pub fn two_calls_lease() -> Lease {
  months = ["2020-12", "2021-01", "2021-03", "2021-04", "2021-06", "2021-07"]
  var lease = Lease { ..missed_month_lease(), id: "L-2" }
  lease.production = months.map(month => produced("W", month))
  lease.clauses.production = ProductionClause {
    name: "Habendum",
    grace: Grace { name: "Cessation", days: 45 },
  }

  lease
}

// Its one record, C-1, pays for the well W for 2021. There are 60 days to pay for 2022.
pub fn idle_lease(cap_days: Size? = none, grace: Grace? = none, days_to_pay: Size = 60) -> Lease {
  Lease {
    id: "L-3",
    effective: date("2020-01-01"),
    tracts: ["A"],
    clauses: Clauses {
      tracts_stand_alone: true,
      primary_term: PrimaryTerm { name: "Term", months: 12 },
      drilling: DrillingClause { name: "Operations" },
      idle_payments: IdlePaymentClause {
        name: "Shut-in",
        amount: 100,
        months: 12,
        days_to_pay,
        cap_days,
        grace,
      },
    },
    wells: [Well { id: "W", tracts: ["A"] }],
    idle_payments: [
      IdlePayment { ..paid("W", "2021-01-01", "2021-01-01"), id: "C-1", amount: 100 },
    ],
  }
}

// The same lease, with C-2 for 2022.
pub fn renewed_lease(on: Str, amount: Money = 100, from: Str = "2022-01-01") -> Lease {
  var lease = idle_lease()
  lease.idle_payments.push(IdlePayment { ..paid("W", from, on), id: "C-2", amount })
  lease
}

// The same lease, with drilling that began after C-1 ran out.
pub fn redrilled_lease() -> Lease {
  Lease { ..idle_lease(), drilling: [Drilling { ..drilled("W", "2022-01-20"), id: "D-1" }] }
}

// Counsel's finding that A lapsed when C-1 ran out.
pub fn idle_finding() -> Finding { found_lapsed("F-1", "A", "2022-01-01", "2022-01-10") }

// The same lease, with a tract B that no well serves.
pub fn two_tract_idle_lease(tracts_stand_alone: Bool) -> Lease {
  var lease = Lease { ..idle_lease(), tracts: ["A", "B"] }
  lease.clauses.tracts_stand_alone = tracts_stand_alone
  lease
}

// The same lease, with a tract B that's ratified from the end of the primary term.
pub fn ratified_neighbor_lease(through: Str, cap_days: Size? = none) -> Lease {
  ratifications = [ratified("B", "2021-01-01", through)]
  Lease { ..idle_lease(cap_days), tracts: ["A", "B"], ratifications }
}

// Counsel found that A lapsed on the first day that C-2 holds.
pub fn conflicting_lease() -> Lease {
  Lease { ..renewed_lease("2022-01-20"), findings: [idle_finding()] }
}

// The same lease, with that month ratified.
pub fn ratified_conflict_lease(signed: Str) -> Lease {
  january = Ratification { ..ratified("A", "2022-01-01", "2022-01-31"), signed: date(signed) }
  Lease { ..conflicting_lease(), ratifications: [january] }
}

// Counsel found that A and B lapsed when the primary term ended, but C-1 holds A.
pub fn half_conflicting_lease() -> Lease {
  finding = Finding { ..found_lapsed("F", "A", "2021-01-01", "2021-01-31"), tracts: ["A", "B"] }
  Lease { ..two_tract_idle_lease(true), findings: [finding] }
}

// Gives a lease these reports, under a production clause with no minimums.
pub fn with_reports(take lease: Lease, reports: [Production], grace: Grace? = none) -> Lease {
  lease.clauses.production = ProductionClause { name: "Habendum", grace }
  Lease { ..lease, production: reports }
}

// The idle lease without C-1, and with a report with no days for each month from December 2020 to
// February 2021.
pub fn winter_lease(grace_days: Size) -> Lease {
  months = [("DEC", "2020-12"), ("JAN", "2021-01"), ("FEB", "2021-02")]
  reports = months.map(((id, month)) => Production { ..produced("W", month), id })
  grace = Grace { name: "Cessation", days: grace_days }
  with_reports(Lease { ..idle_lease(), idle_payments: [] }, reports, grace)
}

// The example lease without CHK-6012, which renews North's payment from 2026-11-01.
pub fn unrenewed_miller_lease() -> Lease {
  var lease = miller_lease()
  lease.idle_payments.retain(payment => payment.id != "CHK-6012")
  lease
}

// One run of the well W in March 2021, with both days included.
pub fn march_run(id: Str, from: Int, through: Int, barrels: Volume = 50) -> Production {
  Production {
    ..produced("W", "2021-03"),
    id,
    barrels,
    from: date("2021-03-{from.zero_pad(2)}"),
    through: date("2021-03-{through.zero_pad(2)}"),
  }
}

// It gives 10 days of grace. Its well W has these reports for March 2021, and one with no days for
// each other month from December to April.
pub fn march_lease(runs: [Production]) -> Lease {
  months = [("DEC", "2020-12"), ("JAN", "2021-01"), ("FEB", "2021-02"), ("APR", "2021-04")]
  var lease = missed_month_lease()
  lease.production = months.map(((id, month)) => Production { ..produced("W", month), id })
  lease.production.extend(runs)
  lease.clauses.production = ProductionClause {
    name: "Habendum",
    minimum_barrels: 10,
    grace: Grace { name: "Cessation", days: 10 },
  }

  lease
}
