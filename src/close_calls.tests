import random
import ./history { History }
import ./random_leases { random_lease }
import ./samples { date, missed_month_lease, paid, produced, sample_lease }

// The grace period after production is 60 days.
fn traced(production: List<Production>, as_of: Str) -> History {
  History.of(Lease { ..sample_lease(), production }, date(as_of))
}

fn ending_on(month: Str, day: Str) -> Production {
  Production { ..produced("NS", month), through: date("{month}-{day}") }
}

test "a well that comes back in the month when grace runs out is a close call" {
  stopped = ending_on("2020-12", "31")
  march = ending_on("2021-03", "31")
  unknown = traced([stopped, march], "2021-03-31")
  expect unknown.tracts[0].close_call == date("2021-03-02")
  expect unknown.needs_review() and not unknown.tracts[0].lapse.has_come

  in_time = traced([stopped, Production { ..march, from: date("2021-03-02") }], "2021-03-31")
  expect not in_time.needs_review()

  late = traced([stopped, Production { ..march, from: date("2021-03-03") }], "2021-03-31")
  expect late.tracts[0].lapse.later_production == ["NS/2021-03"]
}

test "the next lapse allows for a well that stopped early in its last month" {
  months: List<Production> = [produced("NS", "2020-12"), produced("NS", "2021-01")]
  history = traced(months, each("2021-01-31", "2021-03-02"))
  expect history.tracts[0].lapse.date == date("2021-04-02")
  expect history.next_lapse == date("2021-03-03") and not history.needs_review()
  expect traced(months, "2021-03-03").needs_review()
}

test "steady production is no close call, even with no grace period" {
  months = ["2020-12", "2021-01", "2021-02"].map(month => produced("NS", month))
  var lease = Lease { ..sample_lease(), production: months }
  if edit lease.clauses.production is some(clause) { clause.grace = none }
  history = History.of(lease, date("2021-02-28"))
  expect not history.needs_review() and history.next_lapse == date("2021-03-01")
}

test "a first month's production may all have come before the lease, and then earns no grace" {
  var lease = Lease {
    ..sample_lease(),
    effective: date("2020-01-15"),
    production: [produced("NS", "2020-01")],
  }

  lease.clauses.primary_term.months = 1
  expect History.of(lease, date("2020-02-01")).next_lapse == date("2020-02-15")
}

test "a tract that survives its close call may spend the cap that its neighbor needs" {
  // North is in doubt from January 1, and could then spend the cap from the 10th, not February 1.
  var lease = Lease {
    ..sample_lease(),
    production: [
      produced("N", "2021-01"),
      produced("S", "2020-12"),
      Production { ..produced("S", "2021-01"), through: date("2021-01-31") },
    ],
    idle_payments: [
      paid("N", "2021-01-10", on: "2021-01-10"),
      paid("S", "2021-02-01", on: "2021-02-01"),
    ],
  }

  if edit lease.clauses.production is some(clause) { clause.grace = none }
  history = History.of(lease, date("2021-02-28"))
  expect history.tracts[0].close_call == date("2021-01-01")
  expect history.tracts[1].lapse.date == date("2022-02-01") and history.tracts[1].close_call is none

  if edit lease.clauses.idle_payments is some(clause) { clause.cap_days = 100 }
  expect History.of(lease, date("2021-02-28")).tracts[1].close_call
    == date("2021-01-10").plus_days(100)
}

test "a past close call needs review, and doesn't put off the next lapse" {
  history = History.of(missed_month_lease(), date("2021-06-30"))
  expect history.tracts[0].lapse.date == date("2021-07-31")
  expect history.tracts[0].close_call == date("2021-01-31") and history.needs_review()
  expect history.next_lapse == date("2021-07-01")
}

// Picks days for the months that lack them, on which the wells might really have produced. It
// leaves alone the as-of month, and any end of a month that touches a report for the same well.
fn with_real_days(lease: Lease, as_of: Date, seed: u64) -> Lease {
  var rng = random.new(seed), real = copy lease
  for edit record in real.production {
    if record.month >= as_of.year_month() { continue }
    steps = lease.production
      .filter(other => other.well == record.well)
      .map(other => record.month.months_until(other.month))
    days = (record.from else record.month.first_day()).through(
      record.through else record.month.last_day()
    )
    first = if steps.has(-1) or record.from is not none { 0 } else { rng.below(days.size) }
    is_end_known = steps.has(1) or record.through is not none
    last = if is_end_known { days.size - 1 } else { first + rng.below(days.size - first) }
    record = Production { ..record, from: days[first], through: days[last] }
  }

  real
}

test "whichever days the wells produced on, no tract lapses before the date that's warned of" {
  for seed in 0..1500 {
    (lease, as_of) = random_lease(u64(seed))
    real = History.of(with_real_days(lease, as_of, u64(seed)), as_of)
    for number, tract in History.of(lease, as_of).tracts {
      expect real.tracts[number].lapse.date >= (tract.close_call else tract.lapse.date)
    }
  }
}
