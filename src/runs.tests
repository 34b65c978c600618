// A well that stops and starts within a month has a report for each run.
import random { Rng }
import time { Date }
import ./history { History }
import ./lease { Grace, Lease, Production, ProductionClause }
import ./samples { date, first_day, last_day, missed_month_lease }

// The days on which a well really produced. It stops and starts with no regard to months.
fn some_days(edit rng: Rng, days: [Date]) -> List<Date> {
  var producing = List<Date>(), is_running = true
  for day in days {
    if rng.below(if is_running { 12 } else { 5 }) == 0 { is_running = not is_running }
    if is_running { producing.push(day) }
  }

  producing
}

// A report for each unbroken run of these days within a month.
fn reports_of(days: [Date]) -> List<Production> {
  var reports = List<Production>()
  for day in days {
    if day.day > 1 and edit reports.last() is some(run) and run.through == day.plus_days(-1) {
      run.through = day
    } else {
      month = day.year_month()
      reports.push(Production {
        id: "{day}",
        well: "W",
        month,
        barrels: 1,
        from: day,
        through: day,
      })
    }
  }

  reports
}

test "however a well stops and starts, a stop that outlasts its grace is a lapse" (seed: u64) {
  var rng = random.new(seed), lease = missed_month_lease()
  as_of = date("2021-04-30")
  grace = Grace { name: "Cessation", days: rng.below(30) }
  days = some_days(edit rng, date("2020-12-01").through(as_of))
  lease.clauses.production = ProductionClause { name: "Habendum", grace }
  lease.production = reports_of(days)
  rng.shuffle(edit lease.production)

  // The first day after the primary term that's too long after any on which the well produced.
  lapse = date("2021-01-01").through(date("2021-12-31")).first_where(day => {
    not days.any(produced => 0 <= time.days_between(produced, day) <= grace.days)
  }) else panic("the last grace period ends in May")

  history = History.of(lease, as_of)
  tract = history.tracts[0]
  later = reports_of(days).filter(report => first_day(report) >= lapse)
  expect tract.lapse.date == lapse and tract.close_call is none
  expect history.needs_review() == (lapse <= as_of)
  expect tract.lapse.later_production == later.map(report => "{report.id}")
  for period in tract.periods.filter(each => each.basis is :production) {
    cited = lease.production.first_where(report => report.id == period.record) else panic("cited")
    expect first_day(cited) <= period.from and period.through == last_day(cited)
  }
}
