// A well that stops and starts within a month has a report for each run.
import random { Rng }
import time { Date }
import ./history { CapUse, History, Lapse, Tract }
import ./lease {
  Grace, IdlePayment, IdlePaymentClause, Lease, Production, ProductionClause, Volume, Well,
}
import ./random_leases { stop_and_start_lease }
import ./samples { date, first_day, last_day, march_lease, march_run, missed_month_lease, paid }
import ./summaries { reasons }

// Traces the lease, and expects the same history with its reports listed in reverse.
fn traced(lease: Lease, as_of: Str = "2021-04-30") -> History {
  var history = History.of(lease, date(as_of))
  var reversed = History.of(Lease { ..lease, production: lease.production.reversed() }, date(as_of))
  history.set_aside.sort_by(aside => aside.record[..])
  reversed.set_aside.sort_by(aside => aside.record[..])
  expect reversed == history
  history
}

// The well runs from March 1 to 5, and again from that day to the month's end.
fn resuming_on(day: Int) -> Lease {
  march_lease([march_run("M1", 1, 5), march_run("M2", day, 31)])
}

fn cited_on(history: History, day: Str) -> Text {
  period = history.tracts[0].held_on(date(day)) else return "nothing"
  "{period.from} {period.through} {period.clause} {period.record}"
}

fn lapse_on(day: Str, later_production: List<Text>) -> Lapse {
  Lapse { date: date(day), has_come: true, caps_used_up: [], later_production, later_records: [] }
}

test "each run holds its own days and earns its own grace, and a later one revives nothing" {
  history = traced(resuming_on(each(17, 25)))
  expect cited_on(history, "2021-03-01") == "2021-03-01 2021-03-05 Habendum M1"
  expect cited_on(history, "2021-03-06") == "2021-03-06 2021-03-15 Cessation M1"
  expect history.tracts[0].lapse == lapse_on("2021-03-16", ["M2", "APR"])
  expect history.tracts[0].close_call is none and history.needs_review()
}

test "a well that resumes as its grace runs out keeps the lease in force" {
  history = traced(resuming_on(16))
  expect cited_on(history, "2021-03-16") == "2021-03-16 2021-03-31 Habendum M2"
  expect history.tracts[0].lapse.date == date("2021-05-11")
  expect history.next_lapse == date("2021-05-01") and not history.needs_review()
}

// The well gives 6 barrels from March 1 to 5, and these from the 16th on.
fn six_and(barrels: Volume) -> Lease {
  march_lease([march_run("M1", 1, 5, barrels: 6), march_run("M2", 16, 31, barrels)])
}

test "a month's runs are added together to meet the minimum" {
  expect traced(six_and(4)) == traced(resuming_on(16))

  short = traced(six_and(3.999))
  expect reasons(short) == ["M1 below_minimum", "M2 below_minimum"]
  expect short.tracts[0].lapse == lapse_on("2021-03-11", ["APR"])
  expect short.tracts[0].close_call == date("2021-02-12")
}

test "a run that's later than the as-of date adds nothing" {
  history = traced(six_and(4), "2021-03-10")
  expect reasons(history) == ["APR after_as_of", "M1 below_minimum", "M2 after_as_of"]
  expect history.tracts[0].lapse.date == date("2021-03-11")
  expect history.tracts[0].close_call == date("2021-02-12") and history.needs_review()
}

test "a run that ended before the lease began adds nothing" {
  expect reasons(traced(Lease { ..six_and(4), effective: date("2021-03-05") }))[3..].is_empty()
  expect reasons(traced(Lease { ..six_and(4), effective: date("2021-03-06") }))[3..]
    == ["M1 before_lease", "M2 below_minimum"]
}

test "oil isn't added to gas, but a run with only gas counts in a month with enough oil" {
  gas = Production { ..march_run("M2", 16, 31, barrels: 0), mcf: 9 }
  var lease = march_lease([gas, march_run("M1", 1, 5, barrels: 9)])
  if edit lease.clauses.production is some(clause) { clause.minimum_mcf = 10 }
  expect reasons(traced(lease)) == ["M1 below_minimum", "M2 below_minimum"]

  lease.production.push(march_run("M3", 6, 6, barrels: 1))
  expect reasons(traced(lease)).is_empty()
}

test "a month's total may be more than one report could give" {
  most = Volume.units(Int.max_value())
  runs = List.filled_by(31, n => Production { ..march_run("M{n}", n + 1, n + 1, most), mcf: most })
  expect not traced(march_lease(runs)).needs_review()
}

test "a run with no oil and no gas is too little, whatever the rest of its month produced" {
  history = traced(march_lease([march_run("M1", 1, 5), march_run("M2", 6, 31, barrels: 0)]))
  expect reasons(history) == ["M2 below_minimum"]
  expect history.tracts[0].lapse == lapse_on("2021-03-16", ["APR"])
}

fn paid_between_runs(cap_days: Size) -> History {
  var lease = resuming_on(25)
  lease.clauses.idle_payments = IdlePaymentClause { name: "Idle", amount: 100, months: 1, cap_days }
  payment = paid("W", "2021-03-06", on: "2021-03-06")
  lease.idle_payments.push(IdlePayment { ..payment, id: "CHK", amount: 100 })
  traced(lease)
}

test "a payment can hold the days between runs, as far as its cap goes" {
  held = paid_between_runs(9)
  expect cited_on(held, "2021-03-16") == "2021-03-16 2021-03-24 Idle CHK"
  expect held.caps == [CapUse { cap: :idle_payments, days_allowed: 9, days_used: 9 }]
  expect not held.needs_review()
  expect paid_between_runs(8).tracts[0].lapse
    == Lapse { ..lapse_on("2021-03-24", ["M2", "APR"]), caps_used_up: [:idle_payments] }
}

test "the months on either side are close calls unless a run reaches them" {
  ends_early = traced(march_lease([march_run("M1", 1, 10), march_run("M2", 15, 28)]))
  expect ends_early.tracts[0].periods.last()?.through == date("2021-05-10")
  expect ends_early.tracts[0].close_call == date("2021-04-08") and ends_early.needs_review()

  begins_late = traced(march_lease([march_run("M1", 3, 10), march_run("M2", 15, 31)]))
  expect begins_late.tracts[0].close_call == date("2021-02-12")
}

test "a pooled well's stop lapses each tract that it serves" {
  lease = Lease {
    ..resuming_on(25),
    tracts: ["A", "B", "C"],
    wells: [Well { id: "W", tracts: ["A", "C"] }],
  }

  alone = traced(resuming_on(25)).tracts[0]
  tracts = traced(lease).tracts
  expect tracts[0] == alone and tracts[2] == Tract { ..alone, name: "C" }
  expect tracts[1].lapse == lapse_on("2021-01-01", [])
}

// The days on which a well really produced. It stops and starts with no regard to months.
fn some_days(edit rng: Rng, days: [Date]) -> List<Date> {
  var producing = List<Date>(), is_running = true
  for day in days {
    if rng.below(if is_running { 12 } else { 5 }) == 0 { is_running = not is_running }
    if is_running { producing.push(day) }
  }

  producing
}

// A report for each unbroken run of these days within a month.
fn reports_of(days: [Date]) -> List<Production> {
  var reports = List<Production>()
  for day in days {
    if day.day > 1 and edit reports.last() is some(run) and run.through == day.plus_days(-1) {
      run.through = day
    } else {
      month = day.year_month()
      reports.push(Production {
        id: "{day}",
        well: "W",
        month,
        barrels: 1,
        from: day,
        through: day,
      })
    }
  }

  reports
}

test "however a well stops and starts, a stop that outlasts its grace is a lapse" (seed: u64) {
  var rng = random.new(seed), lease = missed_month_lease()
  as_of = date("2021-04-30")
  grace = Grace { name: "Cessation", days: rng.below(30) }
  days = some_days(edit rng, date("2020-12-01").through(as_of))
  lease.clauses.production = ProductionClause { name: "Habendum", grace }
  lease.production = reports_of(days)
  rng.shuffle(edit lease.production)

  // The first day after the primary term that's too long after any on which the well produced.
  lapse = date("2021-01-01").through(date("2021-12-31")).first_where(day => {
    not days.any(produced => 0 <= time.days_between(produced, day) <= grace.days)
  }) else panic("the last grace period ends in May")

  history = History.of(lease, as_of)
  tract = history.tracts[0]
  later = reports_of(days).filter(report => first_day(report) >= lapse)
  expect tract.lapse.date == lapse and tract.close_call is none
  expect history.needs_review() == (lapse <= as_of)
  expect tract.lapse.later_production == later.map(report => "{report.id}")
  for period in tract.periods.filter(each => each.basis is :production) {
    cited = lease.production.first_where(report => report.id == period.record) else panic("cited")
    expect first_day(cited) <= period.from and period.through == last_day(cited)
  }
}

// Cuts a report in two after some day, with some oil or gas on each side. It stays whole if it
// can't.
fn split(edit rng: Rng, report: Production) -> List<Production> {
  days = first_day(report).through(last_day(report))
  barrels = Volume.units(rng.below(report.barrels.units + 1))
  mcf = Volume.units(rng.below(report.mcf.units + 1))
  cut = rng.below(days.size)
  next = days.get(cut + 1) else return [report]
  parts: List<Production> = [
    Production { ..report, id: "{report.id}<", barrels, mcf, through: days[cut] },
    Production {
      ..report,
      id: "{report.id}>",
      barrels: report.barrels - barrels,
      mcf: report.mcf - mcf,
      from: next,
    },
  ]
  if parts.all(part => part.barrels > 0 or part.mcf > 0) { parts } else { [report] }
}

fn dates(history: History) -> List<(Date, Date?, Date?)> {
  history.tracts.map(tract => (tract.lapse.date, tract.close_call, tract.next_lapse))
}

test "splitting reports that count changes no lapse date, close call or days used" {
  var splits = 0
  for seed in 0..1000 {
    (whole, as_of) = stop_and_start_lease(u64(seed))
    before = History.of(whole, as_of)
    var rng = random.new(u64(seed)), lease = Lease { ..whole, production: [] }
    for report in whole.production {
      var parts: List<Production> = [report]
      if before.set_aside.all(aside => aside.record != report.id)
          and report.from is some(from)
          and from >= whole.effective
          and report.through is some(through)
          and through <= as_of {
        for _ in 0..rng.below(4) { parts = parts.flat_map(part => split(edit rng, part)) }
      }

      splits += parts.size - 1
      lease.production += parts
    }

    rng.shuffle(edit lease.production)
    after = History.of(lease, as_of)
    expect dates(after) == dates(before) and after.caps == before.caps
  }

  expect splits >= 10_000
}
