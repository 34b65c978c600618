import random { Rng }
import ./history { CloseCall, History }
import ./lease { IdlePaymentClause, Stoppage, StoppageClause, Well }
import ./random_leases { contested_lease, random_lease, ratified_lease, stop_and_start_lease }
import ./samples {
  date, first_day, last_day, missed_month_lease, paid, produced, ratified, sample_lease, stopped,
  two_calls_lease,
}

// The grace period after production is 60 days.
fn traced(production: List<Production>, as_of: Str) -> History {
  History.of(Lease { ..sample_lease(), production }, date(as_of))
}

fn ending_on(month: Str, day: Str) -> Production {
  Production { ..produced("NS", month), through: date("{month}-{day}") }
}

test "a well that comes back in the month when grace runs out is a close call" {
  stopped = ending_on("2020-12", "31")
  march = ending_on("2021-03", "31")
  unknown = traced([stopped, march], "2021-03-31")
  expect unknown.tracts[0].close_call == date("2021-03-02")
  expect unknown.needs_review() and not unknown.tracts[0].lapse.has_come

  in_time = traced([stopped, Production { ..march, from: date("2021-03-02") }], "2021-03-31")
  expect not in_time.needs_review()

  late = traced([stopped, Production { ..march, from: date("2021-03-03") }], "2021-03-31")
  expect late.tracts[0].lapse.later_production == ["NS/2021-03"]
}

test "the next lapse allows for a well that stopped early in its last month" {
  months: List<Production> = [produced("NS", "2020-12"), produced("NS", "2021-01")]
  history = traced(months, each("2021-01-31", "2021-03-02"))
  expect history.tracts[0].lapse.date == date("2021-04-02")
  expect history.next_lapse == date("2021-03-03") and not history.needs_review()
  expect traced(months, "2021-03-03").needs_review()
}

test "steady production is no close call, even with no grace period" {
  months = ["2020-12", "2021-01", "2021-02"].map(month => produced("NS", month))
  var lease = Lease { ..sample_lease(), production: months }
  if edit lease.clauses.production is some(clause) { clause.grace = none }
  history = History.of(lease, date("2021-02-28"))
  expect not history.needs_review() and history.next_lapse == date("2021-03-01")
}

test "a first month's production may all have come before the lease, and then earns no grace" {
  var lease = Lease {
    ..sample_lease(),
    effective: date("2020-01-15"),
    production: [produced("NS", "2020-01")],
  }

  lease.clauses.primary_term.months = 1
  expect History.of(lease, date("2020-02-01")).next_lapse == date("2020-02-15")
}

test "a tract that survives its close call may spend the cap that its neighbor needs" {
  // North is in doubt from January 1, and could then spend the cap from the 10th, not February 1.
  var lease = Lease {
    ..sample_lease(),
    production: [
      produced("N", "2021-01"),
      produced("S", "2020-12"),
      Production { ..produced("S", "2021-01"), through: date("2021-01-31") },
    ],
    idle_payments: [
      paid("N", "2021-01-10", on: "2021-01-10"),
      paid("S", "2021-02-01", on: "2021-02-01"),
    ],
  }

  if edit lease.clauses.production is some(clause) { clause.grace = none }
  history = History.of(lease, date("2021-02-28"))
  expect history.tracts[0].close_call == date("2021-01-01")
  expect history.tracts[1].lapse.date == date("2022-02-01") and history.tracts[1].close_call is none

  if edit lease.clauses.idle_payments is some(clause) { clause.cap_days = 100 }
  expect History.of(lease, date("2021-02-28")).tracts[1].close_call
    == date("2021-01-10").plus_days(100)
}

test "a past close call needs review, and doesn't put off the next lapse" {
  history = History.of(missed_month_lease(), date("2021-06-30"))
  expect history.tracts[0].lapse.date == date("2021-07-31")
  expect history.tracts[0].close_call == date("2021-01-31") and history.needs_review()
  expect history.next_lapse == date("2021-07-01")
}

test "every close call through the as-of date is listed, from its first day to its last" {
  first = CloseCall { from: date("2021-02-16"), through: date("2021-03-30") }
  second = CloseCall { from: date("2021-05-17"), through: date("2021-06-29") }
  history = History.of(two_calls_lease(), date("2021-07-31"))
  expect history.tracts[0].close_calls == [first, second]
  expect history.tracts[0].close_call == first.from and history.next_lapse == date("2021-08-16")

  running = History.of(two_calls_lease(), date("2021-05-20"))
  expect running.tracts[0].close_calls == [first, CloseCall { ..second, through: running.as_of }]
  expect History.of(two_calls_lease(), date("2021-05-16")).tracts[0].close_calls == [first]
}

test "a close call that's still running could be a lapse tomorrow" {
  var lease = missed_month_lease()
  lease.production.push(produced("W", "2021-01"))
  history = History.of(lease, date("2021-07-15"))
  expect history.tracts[0].close_call == date("2021-07-01") and history.needs_review()
  expect history.next_lapse == date("2021-07-16")
  expect History.of(lease, date("2021-07-01")).next_lapse == date("2021-07-02")
  expect History.of(lease, date("2021-07-30")).next_lapse == date("2021-07-31")
}

test "with no close call ahead, the next lapse is the lapse date" {
  var lease = missed_month_lease()
  lease.production[4].through = date("2021-05-20")
  history = History.of(lease, date("2021-06-30"))
  expect history.tracts[0].close_call == date("2021-01-31")
  expect history.next_lapse == date("2021-07-20")
    and history.tracts[0].lapse.date == date("2021-07-20")
}

test "a well that stopped early starts on its cap early, whatever close calls came before" {
  var lease = missed_month_lease()
  lease.clauses.idle_payments = IdlePaymentClause {
    name: "Shut-in",
    amount: 100,
    months: 12,
    cap_days: 100,
  }

  lease.idle_payments.push(paid("W", "2021-06-01", on: "2021-06-01"))
  lease.idle_payments[0].amount = 100
  history = History.of(lease, date("2021-06-30"))
  expect history.tracts[0].lapse.date == date("2021-11-08")
  expect history.tracts[0].lapse.caps_used_up == [:idle_payments]
  expect history.next_lapse == date("2021-10-09")
}

test "the lease's next lapse is the earliest of its tracts'" {
  var lease = missed_month_lease()
  lease.tracts.push("B")
  lease.wells.push(Well { id: "V", tracts: ["B"] })
  for month in ["2020-12", "2021-01", "2021-02", "2021-03", "2021-04"] {
    lease.production.push(produced("V", month))
  }

  lease.production.push(Production { ..produced("V", "2021-05"), through: date("2021-05-10") })
  history = History.of(lease, date("2021-06-30"))
  expect history.tracts[0].next_lapse == date("2021-07-01")
  expect history.tracts[1].next_lapse == date("2021-07-10")
  expect history.next_lapse == date("2021-07-01")
}

test "a tract that has lapsed has no next lapse" {
  history = History.of(missed_month_lease(), date("2021-07-31"))
  expect history.tracts[0].lapse.has_come and history.tracts[0].lapse.date == date("2021-07-31")
  expect history.tracts[0].next_lapse is none and history.next_lapse is none
}

// A report for each month from January 2021 on, with its days given.
fn known_months(well: Str, count: Size) -> List<Production> {
  List.filled_by(count, n => {
    report = produced(well, "2021-0{n + 1}")
    Production { ..report, from: first_day(report), through: last_day(report) }
  })
}

// North is in doubt from January 1, and then uses up the cap on stoppages. So South lapses on April
// 1, before its payment. East has the whole cap on payments, from June 1.
fn three_tract_lease() -> Lease {
  var lease = Lease {
    ..sample_lease(),
    production: [produced("N", "2021-01")],
    stoppages: [
      stopped("North", "2021-02-01", "2021-03-02"),
      stopped("South", "2021-04-01", "2021-04-10"),
    ],
    idle_payments: [
      paid("S", "2021-04-11", on: "2021-04-11"),
      paid("E", "2021-06-01", on: "2021-06-01"),
    ],
  }

  lease.tracts.push("East")
  lease.wells.push(Well { id: "E", tracts: ["East"] })
  lease.production += known_months("S", 3) + known_months("E", 5)
  lease.clauses.stoppages = StoppageClause { name: "Force majeure", cap_days: 30 }
  if edit lease.clauses.production is some(clause) { clause.grace = none }
  if edit lease.clauses.idle_payments is some(clause) { clause.cap_days = 100 }
  lease
}

test "a tract that's shown as lapsed may have lived on, and spent the cap that a third needs" {
  var lease = three_tract_lease()
  shown = History.of(lease, date("2021-06-30"))
  expect shown.tracts[1].lapse.date == date("2021-04-01")
  expect shown.tracts[2].lapse.date == date("2021-09-09")

  lease.production[0].from = date("2021-01-02")
  expect History.of(lease, date("2021-06-30")).tracts[2].lapse.date == date("2021-07-20")
  expect shown.next_lapse == date("2021-07-20") and shown.tracts[2].close_call == date("2021-07-20")
}

test "a close call that a lapsed neighbor causes needs review, even once the tract has lapsed" {
  as_of = date(each("2021-07-20", "2021-07-31", "2021-09-30"))
  east = History.of(three_tract_lease(), as_of).tracts[2]
  expect east.lapse.date == date("2021-09-09")
  expect east.past_close_call(as_of) == date("2021-07-20")
}

test "a lapsed tract spends nothing if only a lapse of the tract in question would have saved it" {
  var lease = three_tract_lease()
  lease.idle_payments.push(paid("N", "2021-06-01", on: "2021-06-01"))
  lease.production += known_months("N", 5)[2..]
  north = History.of(lease, date("2021-06-30")).tracts[0]
  expect north.close_call == date("2021-01-01") and north.next_lapse == date("2021-09-09")
}

test "a lapsed tract spends nothing if the tract that used up its cap was never in doubt" {
  var lease = three_tract_lease()
  lease.production[0] = known_months("N", 1)[0]
  expect History.of(lease, date("2021-06-30")).next_lapse == date("2021-09-09")
}

// Returns a tract's close calls, once it has checked them against the lease in which North's well
// began a day late. There the tract lapses on `lapse`, when the cap on payments runs out.
fn calls_that_warn_of(take lease: Lease, tract: Size, lapse: Str) -> List<Text> {
  shown = History.of(lease, date("2021-09-30"))
  lease.production[0].from = date("2021-01-02")
  real = History.of(lease, shown.as_of)
  expect real.tracts[tract].lapse.date == date(lapse)
  expect_fair_warning(shown, real)
  shown.tracts[tract].close_calls.map(call => "{call.from} {call.through}")
}

test "a neighbor may have lived on through an earlier lapse, and spent a tract's cap" {
  lease = Lease {
    ..three_tract_lease(),
    ratifications: [ratified("South", "2021-08-01", "2021-08-31")],
  }

  expect calls_that_warn_of(lease, 2, "2021-07-20") == ["2021-07-20 2021-09-08"]
}

test "a tract that's since been ratified may have saved a neighbor that then spends its cap" {
  var lease = three_tract_lease()
  lease.ratifications.push(ratified("North", "2021-03-03", "2021-05-31"))
  lease.idle_payments.push(paid("N", "2021-06-01", on: "2021-06-01"))
  expect calls_that_warn_of(lease, 0, "2021-07-20")
    == ["2021-01-01 2021-01-31", "2021-07-20 2021-09-08"]
}

test "a ratified tract may have saved one cap for itself, and then spent more of the other" {
  var lease = Lease {
    ..three_tract_lease(),
    ratifications: [
      ratified("North", "2021-03-03", "2021-03-31"),
      ratified("North", "2021-05-31", "2021-05-31"),
    ],
    idle_payments: [paid("N", "2021-04-11", on: "2021-04-11")],
  }

  lease.stoppages[1] = Stoppage { ..lease.stoppages[1], tracts: ["North"] }
  expect calls_that_warn_of(lease, 0, "2021-07-21")
    == ["2021-01-01 2021-01-31", "2021-07-21 2021-09-08"]

  // Without the first ratification, a lapse in January would have lasted until the second.
  lease.ratifications.remove(0)
  lease.production += known_months("N", 3)[2..]
  expect calls_that_warn_of(lease, 0, "2021-09-09") == ["2021-01-01 2021-01-31"]
}

// The ends of the range come up most, since they're where a lapse comes soonest.
fn pick(edit rng: Rng, low: Int, high: Int) -> Int {
  match rng.below(3) {
    0 => low
    1 => high
    else => low + rng.below(high - low + 1)
  }
}

type End = first | last

// Gives days to the months that lack them, on which the wells might really have produced. A well
// runs on from one month that counts into the next, and the as-of month's report holds that date.
// `choose` gets the earliest and the latest day that one end of a month's production can fall on.
fn with_days(lease: Lease, history: History, choose: fn(End, Int, Int) -> Int) -> Lease {
  counted = lease.production.filter(each => history.set_aside.all(aside => aside.record != each.id))
  today = history.as_of.day_number()
  grace_days = lease.clauses.production?.grace?.days else 0
  var real = copy lease
  for edit record in real.production {
    if not counted.has(record) { continue }
    var first: Int = first_day(record).day_number(), last: Int = last_day(record).day_number()
    own = counted.filter(other => other.well == record.well)
    was_running = own.any(other => last_day(other).day_number() == first - 1)
    runs_on = own.any(other => first_day(other).day_number() == last + 1)
    if record.from is none and not was_running { first = choose(:first, first, min(last, today)) }
    if record.through is none and not runs_on {
      last = choose(:last, if last >= today { max(first, today - grace_days) } else { first }, last)
    }

    record = Production {
      ..record,
      from: Date.from_day_number(first),
      through: Date.from_day_number(last),
    }
  }

  real
}

fn with_real_days(lease: Lease, history: History, seed: u64) -> Lease {
  var rng = random.new(seed)
  with_days(lease, history, (_, low, high) => pick(edit rng, low, high))
}

fn expect_fair_warning(shown: History, real: History) {
  // Giving every month its days settles every close call.
  expect real.tracts.all(tract => tract.close_call is none)

  for number, tract in shown.tracts {
    for lapse in real.tracts[number].lapses().map(each => each.date) {
      first = tract.lapses()[0].date
      expect lapse >= min(tract.close_call else first, first)
      if lapse <= shown.as_of and tract.held_on(lapse) is not none {
        expect tract.close_calls.any(call => call.from <= lapse <= call.through)
      }

      if not tract.lapse.has_come and lapse > shown.as_of {
        expect tract.next_lapse is some(own) and own <= lapse
        expect shown.next_lapse is some(warned) and warned <= lapse
      }
    }
  }
}

// Compares each drawn lease with one choice of the days on which its wells really produced.
fn expect_fair_warnings(lease_count: Size, draw: fn(u64) -> (Lease, Date)) {
  for seed in 0..lease_count {
    (lease, as_of) = draw(u64(seed))
    shown = History.of(lease, as_of)
    expect_fair_warning(shown, History.of(with_real_days(lease, shown, u64(seed)), as_of))
  }
}

test "whichever days the wells produced on, no tract lapses before the date that's warned of" {
  expect_fair_warnings(1500, random_lease)
}

test "no tract lapses before the date that's warned of, however its neighbors share out the caps" {
  expect_fair_warnings(3000, contested_lease)
}

test "no tract lapses before the date that's warned of, where a month has several reports" {
  expect_fair_warnings(1500, stop_and_start_lease)
}

test "no ratified tract lapses before the date that's warned of, however often it lapses" {
  set_time_limit(120s)
  expect_fair_warnings(4000, ratified_lease)
}

// Each month's production begins after `day` if it can, and ends as soon as it can.
fn with_worst_days(lease: Lease, history: History, day: Date) -> Lease {
  with_days(lease, history, (end, low, high) => {
    if end is :first and day.day_number() < high { high } else { low }
  })
}

// A close call that involves a cap may err early.
fn without_caps(take lease: Lease) -> Lease {
  if edit lease.clauses.stoppages is some(clause) { clause.cap_days = none }
  if edit lease.clauses.idle_payments is some(clause) { clause.cap_days = none }
  lease
}

// Returns how many close calls it tried.
fn expect_close_calls_to_come_true(drawn: Lease, as_of: Date) -> Int {
  lease = without_caps(drawn)
  shown = History.of(lease, as_of)
  for number, tract in shown.tracts {
    day = tract.close_call else continue
    expect day < tract.lapse.date
    expect History.of(with_worst_days(lease, shown, day), as_of).tracts[number].lapse.date == day
  }

  shown.tracts.count(tract => tract.close_call is not none)
}

test "no close call is needless: some choice of days makes the tract lapse on that very date" {
  var tried = 0
  for seed in 0..1500 {
    (lease, as_of) = if seed % 3 == 0 {
      contested_lease(u64(seed))
    } else {
      random_lease(u64(seed))
    }

    tried += expect_close_calls_to_come_true(lease, as_of)
  }

  expect tried >= 1000
}

test "no close call is needless where wells have several reports for some months" {
  var tried = 0
  for seed in 0..1500 {
    (lease, as_of) = stop_and_start_lease(u64(seed))
    tried += expect_close_calls_to_come_true(lease, as_of)
  }

  expect tried >= 500
}

test "without caps, some choice of days leaves a tract unheld at each end of every close call" {
  var tried = 0
  for seed in 0..600 {
    (drawn, as_of) = ratified_lease(u64(seed))
    lease = without_caps(drawn)
    shown = History.of(lease, as_of)
    for number, tract in shown.tracts {
      for day in tract.close_calls.flat_map(call => [call.from, call.through]) {
        real = History.of(with_worst_days(lease, shown, day), as_of)
        expect tract.held_on(day) is not none and real.tracts[number].held_on(day) is none
        tried += 1
      }
    }
  }

  expect tried >= 1000
}

// It's paid for through 2021 under a cap of 200 days. Its first report, for March, has no days.
fn paid_year_lease() -> Lease {
  var lease = Lease { ..missed_month_lease(), production: [produced("W", "2021-03")] }
  lease.clauses.idle_payments = IdlePaymentClause {
    name: "Shut-in",
    amount: 640,
    months: 12,
    cap_days: 200,
  }

  lease.idle_payments.push(paid("W", "2021-01-01", on: "2021-01-01"))
  lease
}

// The soonest that a tract lapses, over every choice of days for the lease's first report. Each
// choice has to settle the close call.
fn soonest_lapse(take lease: Lease, tract: Size, as_of: Date) -> Date? {
  month = lease.production[0].month
  var lapses = List<Date>()
  for from in month.first_day().through(month.last_day()) {
    for through in from.through(month.last_day()) {
      lease.production[0] = Production { ..lease.production[0], from, through }
      real = History.of(lease, as_of).tracts[tract]
      expect real.close_call is none
      lapses.push(real.lapse.date)
    }
  }

  lapses.min()
}

test "under a cap, a report that stands alone with no days can make a close call a month early" {
  as_of = date("2021-08-31")
  expect History.of(paid_year_lease(), as_of).tracts[0].close_call == date("2021-08-20")
  expect soonest_lapse(paid_year_lease(), 0, as_of) == date("2021-09-19")
}

test "a close call is early by years if the well runs again before the cap really runs out" {
  var lease = paid_year_lease()
  as_of = date("2025-12-31")
  for month in date("2021-09-01").year_month().through(as_of.year_month()) {
    report = produced("W", "{month}")
    lease.production.push(Production {
      ..report,
      from: first_day(report),
      through: last_day(report),
    })
  }

  expect History.of(lease, as_of).tracts[0].close_call == date("2021-08-20")
  expect soonest_lapse(lease, 0, as_of) == date("2026-03-02")
}

test "a lapsed neighbor is charged to a cap even if it couldn't have lived on for long enough" {
  // South's stoppage is longer than the whole cap, so it can never reach its payment.
  var lease = three_tract_lease()
  lease.stoppages[1] = stopped("South", "2021-04-01", "2021-05-05")
  lease.idle_payments[0] = paid("S", "2021-05-06", on: "2021-05-06")
  as_of = date("2021-06-30")
  expect History.of(lease, as_of).tracts[2].close_call == date("2021-08-14")
  expect soonest_lapse(lease, 2, as_of) == date("2021-09-09")
}
