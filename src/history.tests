import ./lease { Grace, Stoppage, StoppageClause }
import ./random_leases { random_lease }
import ./samples {
  date, drilled, idle_lease, missed_month_lease, paid, produced, sample_lease, stopped,
}
import ./summaries { period_lines }

test "every kind of ground is laid end to end" {
  lease = Lease {
    ..sample_lease(),
    drilling: [drilled("N", "2020-12-20", "2021-01-15")],
    production: [produced("N", "2021-04"), produced("N", "2021-03")],
    stoppages: [stopped("North", "2021-06-20", "2021-07-21")],
    idle_payments: [paid("N", "2021-08-01", on: "2021-08-20")],
  }

  history = History.of(lease, date("2021-09-30"))
  expect period_lines(history.tracts[0]) == [
    "2020-01-01 2020-12-31 Term L",
    "2021-01-01 2021-01-15 Operations N/rig",
    "2021-01-16 2021-02-28 Dry hole N/rig",
    "2021-03-01 2021-03-31 Habendum N/2021-03",
    "2021-04-01 2021-04-30 Habendum N/2021-04",
    "2021-05-01 2021-06-29 Cessation N/2021-04",
    "2021-06-30 2021-07-21 Force majeure North/flood",
    "2021-07-22 2021-07-31 Restart North/flood",
    "2021-08-01 2022-07-31 Shut-in N/2021-08-01",
  ]
  expect history.tracts.map(tract => tract.lapse.has_come) == [false, true]
  expect history.next_lapse == date("2022-08-01")
  expect history.caps == [
    CapUse { cap: :stoppages, days_allowed: 100, days_used: 32 },
    CapUse { cap: :idle_payments, days_allowed: 500, days_used: 61 },
  ]

  north = history.tracts[0]
  expect north.held_on(date(each("2021-05-01", "2021-06-29")))?.clause == "Cessation"
  expect north.held_on(date(each("2019-12-31", "2022-08-01"))) is none
}

test "a lease is held on its last day, and has lapsed on the next" {
  held = History.of(sample_lease(), date("2020-12-31"))
  expect held.next_lapse == date("2021-01-01") and not held.needs_review()
  lapsed = History.of(sample_lease(), date("2021-01-01"))
  expect lapsed.next_lapse is none and lapsed.needs_review()
}

test "production that resumes after a lapse is flagged, and holds nothing" {
  lease = Lease {
    ..sample_lease(),
    production: [produced("NS", "2020-12"), produced("N", "2021-04"), produced("N", "2021-05")],
    drilling: [drilled("N", "2021-03-03")],
  }

  history = History.of(lease, date("2021-05-31"))
  expect history.tracts[0].lapse == Lapse {
    date: date("2021-03-02"),
    has_come: true,
    caps_used_up: [],
    later_production: ["N/2021-04", "N/2021-05"],
    later_records: ["N/rig"],
  }

  expect history.tracts[0].held_on(date("2021-04-15")) is none
  expect history.tracts[1].lapse.later_production.is_empty()
}

test "the next lapse comes where the cap runs out, though the period is paid for" {
  payments = [
    paid("NS", "2021-01-01", on: "2021-01-01"),
    paid("NS", "2022-01-01", on: "2022-01-01"),
  ]
  history = History.of(Lease { ..sample_lease(), idle_payments: payments }, date("2022-01-31"))
  expect history.next_lapse == date("2021-01-01").plus_days(500)
  expect history.tracts[0].lapse.caps_used_up == [:idle_payments]
}

// Adds S-1, which is within C-1's year, and S-2, which follows that year.
fn stopped_twice(take lease: Lease, cap_days: Size?) -> History {
  lease.clauses.stoppages = StoppageClause { name: "Force majeure", cap_days }
  lease.stoppages = [
    Stoppage { ..stopped("A", "2021-03-01", "2021-05-29"), id: "S-1" },
    Stoppage { ..stopped("A", "2022-01-01"), id: "S-2" },
  ]
  History.of(lease, date("2022-03-15"))
}

fn days_used(history: History) -> List<Int> { history.caps.map(use => use.days_used) }

test "a stoppage doesn't spend its cap on days that a payment with no cap holds" {
  history = stopped_twice(idle_lease(), 90)
  expect period_lines(history.tracts[0])[1..]
    == ["2021-01-01 2021-12-31 Shut-in C-1", "2022-01-01 2022-03-15 Force majeure S-2"]
  expect days_used(history) == [74, 365] and history.next_lapse == date("2022-03-16")
  expect history.is_all_held() and not history.needs_review()

  with_grace = stopped_twice(idle_lease(grace: Grace { name: "Grace", days: 10 }), 90)
  expect period_lines(with_grace.tracts[0])[2..]
    == ["2022-01-01 2022-01-10 Grace C-1", "2022-01-11 2022-03-15 Force majeure S-2"]
  expect days_used(with_grace) == [64, 375]
}

test "a stoppage comes before a payment if both have caps, or neither has" {
  both = stopped_twice(idle_lease(cap_days: 1000), 90)
  expect period_lines(both.tracts[0])[2] == "2021-03-01 2021-05-29 Force majeure S-1"
  expect days_used(both) == [90, 275]
  expect both.tracts[0].lapse.date == date("2022-01-01") and both.needs_review()

  neither = stopped_twice(idle_lease(), none)
  expect days_used(neither) == [164, 275] and neither.is_all_held() and not neither.needs_review()
}

// With two caps, or a neighbor that needs the same one, a record can cost days later on.
test "under one cap, entering a stoppage or a payment never lapses a whole lease sooner" {
  var helped = 0
  for seed in 0..2000 {
    (drawn, as_of) = random_lease(u64(seed))
    var lease = drawn
    lease.clauses.tracts_stand_alone = false
    lease.production.truncate(seed % 5)
    if seed % 2 == 0 and edit lease.clauses.idle_payments is some(clause) { clause.cap_days = none }
    if seed % 2 == 1 and edit lease.clauses.stoppages is some(clause) { clause.cap_days = none }

    lapse = History.of(lease, as_of).tracts[0].lapse.date
    for id in lease.stoppages.map(each => each.id) + lease.idle_payments.map(each => each.id) {
      stoppages = lease.stoppages.filter(each => each.id != id)
      idle_payments = lease.idle_payments.filter(each => each.id != id)
      without = History.of(Lease { ..lease, stoppages, idle_payments }, as_of).tracts[0].lapse.date
      expect without <= lapse
      if without < lapse { helped += 1 }
    }
  }

  expect helped >= 500
}

test "without a Pugh clause, one well holds every tract" {
  months = ["2020-12", "2021-01"].map(month => produced("N", month))
  var lease = Lease { ..sample_lease(), production: months }
  lease.clauses.tracts_stand_alone = false
  history = History.of(lease, date("2021-01-31"))
  expect history.tracts[1].periods == history.tracts[0].periods and not history.needs_review()
}

test "a lease can't be traced before it begins" {
  expect History.of(sample_lease(), date("2019-12-31")) fails NotBegun { .. }
}

test "a history that's read from JSON with no list of close calls still needs review for one" {
  traced = History.of(missed_month_lease(), date("2021-06-30"))
  list = `"close_calls":[{"from":"2021-01-31","through":"2021-02-27"}],`
  saved = json.decode_strict<History>(json.encode(traced).replace(list, ""))
  expect saved.tracts[0].close_calls.is_empty() and saved.needs_review()
}
