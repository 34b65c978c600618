// Small, busy leases, whose records overlap, leave gaps and come in no order.
import random { Rng }
import time { Date, YearMonth }
import ./history { History }
import ./lease {
  Clauses, Drilling, DrillingClause, Finding, Grace, IdlePayment, IdlePaymentClause, Lease, Name,
  PrimaryTerm, Production, ProductionClause, Ratification, Stoppage, StoppageClause, Volume, Well,
}

const wells: List<Name> = ["A", "B", "BC"]

fn shifted(date: Date, days: Int) -> Date { date.plus_days(days) else panic("within the calendar") }

// From December 2023 to the end of 2024, which takes in a leap day.
fn some_date(edit rng: Rng) -> Date {
  shifted(Date { year: 2023, month: 12, day: 1 }, rng.below(397))
}

fn some_end(edit rng: Rng, from: Date) -> Date? {
  if rng.below(8) == 0 { none } else { shifted(from, rng.below(90)) }
}

fn some_grace(edit rng: Rng, name: Name) -> Grace? {
  if rng.below(4) == 0 { none } else { Grace { name, days: rng.below(70) } }
}

fn some_cap(edit rng: Rng) -> Size? {
  if rng.below(4) == 0 { none } else { rng.below(60) }
}

fn some_clauses(edit rng: Rng) -> Clauses {
  var clauses = Clauses {
    tracts_stand_alone: rng.below(3) > 0,
    primary_term: PrimaryTerm { name: "term", months: 1 + rng.below(3) },
    production: ProductionClause {
      name: "production",
      minimum_barrels: if rng.below(2) == 0 { 0 } else { 10 },
      minimum_mcf: 60,
      grace: some_grace(edit rng, "after production"),
    },
    drilling: DrillingClause { name: "drilling", grace: some_grace(edit rng, "after drilling") },
    stoppages: StoppageClause {
      name: "stoppage",
      cap_days: some_cap(edit rng),
      grace: some_grace(edit rng, "after stoppage"),
    },
    idle_payments: IdlePaymentClause {
      name: "payment",
      amount: 100,
      months: 1 + rng.below(4),
      days_to_pay: rng.below(4),
      cap_days: some_cap(edit rng),
      grace: some_grace(edit rng, "after payment"),
    },
  }

  match rng.below(16) {
    0 => clauses.production = none
    1 => clauses.drilling = none
    2 => clauses.stoppages = none
    3 => clauses.idle_payments = none
    else => {}
  }

  clauses
}

fn some_production(edit rng: Rng) -> List<Production> {
  var records = List<Production>()
  for well in wells {
    for month in YearMonth { year: 2023, month: 12 }.through(YearMonth { year: 2024, month: 12 }) {
      from = if rng.below(6) == 0 { shifted(month.first_day(), rng.below(15)) } else { none }
      through = if rng.below(6) == 0 { shifted(month.last_day(), -rng.below(15)) } else { none }
      record = Production { id: "{well} {month}", well, month, from, through }
      match rng.below(12) {
        0 => records.push(record)
        1 => records.push(Production { ..record, barrels: 9, mcf: 59 })
        2 | 3 => records.push(Production { ..record, barrels: 10 })
        4 => records.push(Production { ..record, mcf: 60 })
        else => {}
      }
    }
  }

  rng.shuffle(edit records)
  records
}

// Returns a lease, and a date to trace it on.
pub fn random_lease(seed: u64) -> (Lease, Date) {
  var rng = random.new(seed)
  var lease = Lease {
    id: "lease",
    effective: shifted(Date { year: 2024, month: 1, day: 1 }, rng.below(62)),
    tracts: ["a", "b", "c"],
    clauses: some_clauses(edit rng),
    wells: [
      Well { id: "A", tracts: ["a"] },
      Well { id: "B", tracts: ["b"] },
      Well { id: "BC", tracts: ["c", "b"] },
    ],
    production: some_production(edit rng),
  }

  for n in 0..rng.below(16) {
    from = some_date(edit rng)
    through = some_end(edit rng, from)
    well = wells[rng.below(3)]
    tract = lease.tracts[rng.below(3)]
    match rng.below(4) {
      0 => lease.drilling.push(Drilling { id: "{n}", well, from, through })
      1 => lease.stoppages.push(Stoppage { id: "{n}", tracts: [tract], from, through })
      else => lease.idle_payments.push(IdlePayment {
        id: "{n}",
        well,
        from,
        paid: shifted(from, if rng.below(4) == 0 { -40 } else { rng.below(3) }),
        amount: if rng.below(8) == 0 { 99.99 } else { 100 },
      })
    }
  }

  as_of = shifted(lease.effective, rng.below(365))
  (lease, as_of)
}

// The same, for a lease whose tracts have a record for every month, and are paid for as idle after
// the as-of month. They mostly live until a cap runs out, so what happens to one decides what's
// left for the others.
pub fn contested_lease(seed: u64) -> (Lease, Date) {
  var rng = random.new(seed)
  tracts: List<Name> = ["a", "b", "c"]
  var lease = Lease {
    id: "lease",
    effective: Date { year: 2024, month: 1, day: 1 },
    tracts,
    clauses: Clauses {
      tracts_stand_alone: true,
      primary_term: PrimaryTerm { name: "term", months: 1 },
      production: ProductionClause {
        name: "production",
        grace: Grace { name: "grace", days: rng.below(10) },
      },
      stoppages: StoppageClause { name: "stoppage", cap_days: 20 + rng.below(50) },
      idle_payments: IdlePaymentClause {
        name: "payment",
        amount: 100,
        months: 1,
        cap_days: 20 + rng.below(100),
      },
    },
    wells: tracts.map(tract => Well { id: tract, tracts: [tract] }),
  }

  // The tracts take turns at being stopped, and the later ones more often give their days.
  for turn, well in tracts {
    gives_days = rng.below(2 * turn + 1) > 0
    stopped_month = if rng.below(3) > 0 { 3 + turn } else { none }
    idle_month = 4 + turn + rng.below(4)
    for month in YearMonth { year: 2024, month: 2 }.through(YearMonth { year: 2024, month: 10 }) {
      id: Name = "{well} {month}"
      from = month.first_day()
      through = month.last_day()
      report = Production { id, well, month, barrels: 1 }
      if month.month == idle_month or month.month > 7 {
        lease.idle_payments.push(IdlePayment { id, well, from, paid: lease.effective, amount: 100 })
      } else if month.month == stopped_month {
        lease.stoppages.push(Stoppage { id, tracts: [well], from, through })
      } else {
        lease.production.push(
          if gives_days { Production { ..report, from, through } } else { report }
        )
      }
    }
  }

  (lease, Date { year: 2024, month: 7, day: 1 + rng.below(31) })
}

// Reports for up to four runs of a well in one month. Some meet, and most are too little alone.
fn some_runs(edit rng: Rng, well: Name, month: YearMonth) -> List<Production> {
  var runs = List<Production>(), from = month.first_day()
  while runs.size < 4 {
    if rng.below(2) == 0 { from = shifted(from, rng.below(15)) }
    if from > month.last_day() { break }
    through = min(shifted(from, rng.below(16)), month.last_day())
    barrels = Volume(5 * rng.below(3))
    mcf = Volume(30 * rng.below(2))
    runs.push(Production { id: "{well} from {from}", well, month, barrels, mcf, from, through })
    from = shifted(through, 1)
  }

  runs
}

// Either kind of lease, with half of its months reported run by run, and often with less grace.
pub fn stop_and_start_lease(seed: u64) -> (Lease, Date) {
  (drawn, as_of) = if seed % 3 == 0 { contested_lease(seed) } else { random_lease(seed) }
  var rng = random.new(~seed), lease = Lease { ..drawn, production: [] }
  for report in drawn.production {
    runs = some_runs(edit rng, report.well, report.month)
    lease.production += if rng.below(2) == 0 { runs } else { [report] }
  }

  rng.shuffle(edit lease.production)
  if edit lease.clauses.production is some(clause) and rng.below(2) == 0 {
    clause.grace = Grace { name: "after production", days: rng.below(15) }
  }

  (lease, as_of)
}

// Any of those kinds of lease, with up to eight ratifications. Most are short.
pub fn ratified_lease(seed: u64) -> (Lease, Date) {
  (drawn, as_of) = match seed % 4 {
    0 => random_lease(seed)
    1 => stop_and_start_lease(seed)
    else => contested_lease(seed)
  }

  var rng = random.new(seed ^ 1), lease = drawn
  for n in 0..=rng.below(8) {
    from = shifted(lease.effective, rng.below(time.days_between(lease.effective, as_of) + 20) - 15)
    lease.ratifications.push(Ratification {
      id: "R{n}",
      clause: "section {n}",
      tracts: some_tracts(edit rng, lease),
      from,
      through: shifted(from, rng.below(if rng.below(3) == 0 { 90 } else { 10 })),
      signed: shifted(from, if rng.below(4) == 0 { rng.below(60) } else { 0 }),
    })
  }

  (lease, as_of)
}

fn some_tracts(edit rng: Rng, lease: Lease) -> List<Name> {
  first = rng.below(lease.tracts.size)
  if rng.below(4) == 0 { lease.tracts[first..] } else { [lease.tracts[first]] }
}

fn near(edit rng: Rng, date: Date) -> Date {
  if rng.below(3) > 0 { date } else { shifted(date, rng.below(3) - 1) }
}

// A lease, usually ratified, with findings on or next to the days of its close calls and lapses.
pub fn reviewed_lease(seed: u64) -> (Lease, Date) {
  (drawn, as_of) = if seed % 5 == 0 { random_lease(seed) } else { ratified_lease(seed) }
  var rng = random.new(seed ^ 2), lease = drawn
  for tract in History.of(drawn, as_of).tracts {
    flagged = tract.close_calls.map(call => (call.from, call.through, true))
      + tract.lapses().map(lapse => (lapse.date, shifted(lapse.date, rng.below(90)), false))
    for (first, last, is_held) in flagged {
      for _ in 0..rng.below(4) {
        from = near(edit rng, first)
        lease.findings.push(Finding {
          id: "F{lease.findings.size}",
          tracts: if rng.below(4) == 0 { some_tracts(edit rng, lease) } else { [tract.name] },
          outcome: if is_held == (rng.below(8) > 0) { :held } else { :lapsed },
          from,
          through: max(from, near(edit rng, [first, last, last, as_of][rng.below(4)])),
        })
      }
    }
  }

  rng.shuffle(edit lease.findings)
  (lease, as_of)
}

// A lease with longer to pay and more of its cap, traced soon after a payment runs out.
pub fn renewing_lease(seed: u64) -> (Lease, Date) {
  (drawn, drawn_as_of) = if seed % 2 == 0 { random_lease(seed) } else { reviewed_lease(seed) }
  var rng = random.new(seed ^ 3), lease = drawn
  edit clause = lease.clauses.idle_payments else return (drawn, drawn_as_of)
  clause.days_to_pay = rng.below(100)
  clause.cap_days = if rng.below(3) == 0 { none } else { 30 + rng.below(150) }
  clause.grace = Grace { name: "after payment", days: rng.below(2) * rng.below(20) }
  days_to_pay = clause.days_to_pay

  // Each tract is paid for from about the day on which it would have lapsed.
  for number, tract in History.of(lease, drawn_as_of).tracts {
    from = near(edit rng, tract.lapse.date)
    well = lease.wells[number].id
    lease.idle_payments.push(IdlePayment { id: "for {well}", well, from, paid: from, amount: 100 })
  }

  tracts = History.of(lease, shifted(lease.effective, 500)).tracts
  lapse = tracts[rng.below(tracts.size)].lapse.date
  as_of = near(edit rng, shifted(lapse, [0, days_to_pay, rng.below(60)][rng.below(3)]))
  if rng.below(6) == 0 {
    lease.findings.push(Finding {
      id: "last",
      tracts: some_tracts(edit rng, lease),
      outcome: :lapsed,
      from: lapse,
      through: max(lapse, near(edit rng, as_of)),
    })
  }

  (lease, as_of)
}
