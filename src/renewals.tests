import ./history { History, Tract }
import ./lease { Grace, IdlePayment, StoppageClause, Well }
import ./random_leases { renewing_lease }
import ./samples {
  date, found_lapsed, idle_lease, paid, ratified, ratified_neighbor_lease, renewed_lease, stopped,
  two_tract_idle_lease, unrenewed_miller_lease,
}

// Each tract's last lapse, with its date to pay by if it has one.
fn lapses(lease: Lease, as_of: Str = "2022-01-31") -> List<Text> {
  History.of(lease, date(as_of)).tracts.map(tract => match tract.lapse.pay_by {
    some(due) => "{tract.lapse.date}, pay by {due}"
    none => "{tract.lapse.date}"
  })
}

const awaiting = "2022-01-01, pay by 2022-03-02"

test "a tract is awaiting payment from its lapse until the renewal is due" {
  as_of = each("2022-01-01", "2022-01-31", "2022-03-02")
  expect lapses(idle_lease(), as_of) == [awaiting]

  history = History.of(idle_lease(), date(as_of))
  expect history.caps[0].days_used == 365 and history.next_lapse == date("2022-03-03")
  expect history.tracts[0].held_on(date("2022-01-01")) is none and not history.is_all_held()
}

test "no payment is awaited before the lapse, once it's late, or if it would be the first" {
  expect lapses(idle_lease(), each("2021-12-31", "2022-03-03")) == ["2022-01-01"]
  expect lapses(Lease { ..idle_lease(), idle_payments: [] }, "2021-01-31") == ["2021-01-01"]
}

test "a good renewal ends the wait, and one that's set aside doesn't" {
  expect lapses(renewed_lease("2022-01-20")) == ["2023-01-01"]
  for lease in [renewed_lease("2022-01-20", amount: 99), renewed_lease("2022-02-10")] {
    expect lapses(lease) == [awaiting]
    expect History.of(lease, date("2022-01-31")).set_aside.map(each => each.record) == ["C-2"]
  }
}

test "what's left of the cap has to cover the days from the lapse through the as-of date" {
  expect lapses(idle_lease(cap_days: 396)) == [awaiting]
  expect lapses(idle_lease(cap_days: 395)) == ["2022-01-01"]
  expect lapses(idle_lease(cap_days: 364), "2021-12-31") == ["2021-12-31"]
}

test "a neighbor's days come out of a waiting tract's cap on payments, and no other cap matters" {
  var lease = Lease { ..idle_lease(cap_days: 426), tracts: ["A", "B"] }
  lease.clauses.stoppages = StoppageClause { name: "Force majeure", cap_days: 0 }
  expect lapses(lease) == [awaiting, "2021-01-01"]

  lease.wells.push(Well { id: "V", tracts: ["B"] })
  lease.idle_payments += ["2021-01-01", "2022-01-01"].map(from => paid("V", from, on: from))
  expect lapses(lease)[0] == "2022-01-01" and lapses(lease, "2022-01-30")[0] == awaiting
}

test "grace after a payment moves the lapse, but not the date to pay by" {
  expect lapses(idle_lease(grace: Grace { name: "Grace", days: 10 }))
    == ["2022-01-11, pay by 2022-03-02"]
  expect lapses(idle_lease(grace: Grace { name: "Grace", days: 61 }), "2022-03-03")
    == ["2022-03-03"]
}

test "a lapse that a finding accepts isn't awaiting payment" {
  findings = [found_lapsed("F", "A", "2022-01-01", "2022-01-31")]
  expect lapses(Lease { ..idle_lease(), findings }) == ["2022-01-01"]
  expect lapses(Lease { ..idle_lease(), findings }, "2022-01-30") == [awaiting]
}

test "no payment is awaited if something else held the last day, or the tract was revived" {
  var lease = Lease { ..idle_lease(), stoppages: [stopped("A", "2021-12-31", "2021-12-31")] }
  lease.clauses.stoppages = StoppageClause { name: "Force majeure" }
  expect lapses(lease) == ["2022-01-01"]

  revived = Lease { ..idle_lease(), ratifications: [ratified("A", "2022-01-10", "2022-01-20")] }
  expect History.of(revived, date("2022-01-31")).tracts[0].lapses().map(lapse => lapse.pay_by)
    == [none, none]
}

test "each tract that a payment held is awaiting its renewal" {
  expect lapses(two_tract_idle_lease(false)) == [awaiting, awaiting]
  expect lapses(two_tract_idle_lease(true)) == [awaiting, "2021-01-01"]
  expect lapses(unrenewed_miller_lease(), "2026-12-31")
    == ["2026-11-01, pay by 2027-01-30", "2025-05-31"]
}

test "with no days to pay, the renewal is due on the day of the lapse" {
  expect lapses(idle_lease(days_to_pay: 0), "2022-01-01") == ["2022-01-01, pay by 2022-01-01"]
  expect lapses(idle_lease(days_to_pay: 0), "2022-01-02") == ["2022-01-01"]
}

test "a renewal that's due beyond the calendar is to be paid by its last day" {
  lease = idle_lease(days_to_pay: each(3_000_000, 1 << 56))
  expect lapses(lease, each("2022-01-31", "9999-12-31")) == ["2022-01-01, pay by 9999-12-31"]
}

// The lease's next lapse date and then each tract's, while A is awaiting C-1's renewal.
fn next_lapses(lease: Lease) -> List<Text> {
  history = History.of(lease, date("2022-01-31"))
  expect lapses(lease)[0] == awaiting and history.tracts[0].close_call is none
  expect history.caps[0].days_used == 365 and not history.needs_review()
  days = [history.next_lapse] + history.tracts.map(tract => tract.next_lapse)
  days.map(next => if next is some(day) { "{day}" } else { "none" })
}

test "a tract that's awaiting payment could next lapse on the day after it's due" {
  expect next_lapses(ratified_neighbor_lease("2029-12-31"))
    == ["2022-03-03", "2022-03-03", "2030-01-01"]
  expect next_lapses(idle_lease()) == ["2022-03-03", "2022-03-03"]
}

test "a tract that's awaiting payment could lapse before it's due, if the cap would run out first" {
  (cap_days, day) = each((396, "2022-02-01"), (425, "2022-03-02"), (427, "2022-03-03"))
  expect next_lapses(idle_lease(cap_days)) == [day, day]
}

test "a wait for payment doesn't change the next lapse of a neighbor that shares the cap" {
  var lease = ratified_neighbor_lease("2022-02-28", cap_days: 420)
  lease.wells.push(Well { id: "V", tracts: ["B"] })
  lease.idle_payments.push(IdlePayment { ..paid("V", "2022-03-01", on: "2022-01-01"), amount: 100 })
  expect next_lapses(lease) == ["2022-02-25", "2022-02-25", "2022-04-25"]
}

test "a wait that outlasts the calendar has no next lapse date, unless the cap ends it" {
  as_of = date("2022-01-31")
  last = date("9999-12-31")
  days = time.days_between(date("2022-01-01"), last)
  expect History.of(idle_lease(days_to_pay: days - 1), as_of).next_lapse == last

  days_to_pay = each(days, 1 << 56)
  for cap_days in [none, some(365 + days + 1), some(1 << 56)] {
    expect History.of(idle_lease(cap_days, days_to_pay: days_to_pay), as_of).next_lapse is none
  }

  expect History.of(idle_lease(365 + days, days_to_pay: days_to_pay), as_of).next_lapse == last
}

// The same good payments, under a clause that leaves no time to pay.
fn with_no_days_to_pay(take lease: Lease, as_of: Date) -> Lease {
  edit clause = lease.clauses.idle_payments else return lease
  days = replace(edit clause.days_to_pay, 0)
  for edit payment in lease.idle_payments {
    is_timely = payment.paid <= as_of and time.days_between(payment.from, payment.paid) <= days
    if is_timely { payment.paid = min(payment.paid, payment.from) }
  }

  lease
}

fn without_waiting(take history: History) -> History {
  for edit tract in history.tracts {
    if tract.lapse.pay_by.take() is not none { tract.next_lapse = none }
  }

  history.next_lapse = history.tracts.filter_map(tract => tract.next_lapse).min()
  history
}

test "awaiting payment changes no held day, lapse date, days used or other tract's next lapse" {
  var changed = 0
  for seed in 0..1200 {
    (lease, as_of) = renewing_lease(u64(seed))
    waiting = History.of(lease, as_of)
    strict = History.of(with_no_days_to_pay(lease, as_of), as_of)
    if waiting.tracts != strict.tracts { changed += 1 }
    expect without_waiting(History { ..waiting, set_aside: strict.set_aside })
      == without_waiting(strict)
  }

  expect changed >= 200
}

// Renews the payment that last held a tract, and returns the history as of that day.
fn renewed_on(day: Date, take lease: Lease, tract: Tract) -> History {
  payment = lease.idle_payments.first_where(each => each.id == tract.last_period().record)
    else panic("a payment held it")

  // Its period ends when a primary term of the same months would.
  var alone = Lease {
    id: "alone",
    effective: payment.from,
    tracts: lease.tracts,
    clauses: lease.clauses,
  }

  alone.clauses.primary_term.months = lease.clauses.idle_payments?.months else panic("it has one")
  from = History.of(alone, payment.from).tracts[0].lapse.date
  lease.idle_payments.push(IdlePayment { ..payment, id: "renewal", from, paid: day })
  History.of(lease, day)
}

test "a renewal that's paid on the date to pay by is on time, and a day later it's late" {
  var seen = Set<Text>()
  for seed in 0..1000 {
    (lease, as_of) = renewing_lease(u64(seed))
    for number, tract in History.of(lease, as_of).tracts {
      due = tract.lapse.pay_by else continue
      late = due.plus_days(1) else panic("within the calendar")
      expect as_of <= due
      expect renewed_on(due, lease, tract).set_aside.all(each => each.record != "renewal")
      expect renewed_on(late, lease, tract).set_aside
        .any(each => each.record == "renewal" and each.reason is :paid_late)

      after = History.of(lease, late).tracts[number].lapse
      expect after.pay_by is none or after.date != tract.lapse.date

      seen.add(tract.last_period().basis.name)
      if due == as_of { seen.add("due today") }
      if not tract.earlier_lapses.is_empty() { seen.add("revived") }
      if not tract.close_calls.is_empty() { seen.add("close call") }
      if not tract.lapse.later_production.is_empty() { seen.add("later production") }
      if not tract.lapse.later_records.is_empty() { seen.add("later records") }
    }
  }

  expect seen.keys().sorted() == [
    "close call", "due today", "idle_payment", "idle_payment_grace", "later production",
    "later records", "revived",
  ]
}

test "where all tracts are held alike, a renewal's cap lasts until the next lapse date" {
  var ran_out = 0
  for seed in 0..1000 {
    (drawn, as_of) = renewing_lease(u64(seed))
    var lease = drawn
    lease.clauses.tracts_stand_alone = false
    tract = History.of(lease, as_of).tracts[0]
    due = tract.lapse.pay_by else continue
    lapse = renewed_on(due, lease, tract).tracts[0].lapse
    if not lapse.caps_used_up.has(:idle_payments) { continue }
    expect tract.next_lapse is some(warned) and warned <= lapse.date
    if lapse.date <= due { ran_out += 1 }
  }

  expect ran_out >= 10
}
