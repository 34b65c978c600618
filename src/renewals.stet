// A tract that lapses when a payment runs out may only be waiting for the renewal. That holds no
// day, but gives the office a date to pay by, and a next lapse date.
import time { Date }
import ./grounds
import ./history { Period }
import ./lease { Days, Lease }
import ./timeline { Day }

// Returns the date on which the renewal is due, if the tract with these periods is awaiting
// payment. `lapse` is its last, on which counsel has made no finding. Payments had held `days_used`
// days by today.
pub fn pay_by(lease: Lease, periods: [Period], lapse: Day, days_used: Days, today: Day) -> Date? {
  claim history.is_its_pay_by(result, lease, periods, lapse, days_used, today)

  clause = try lease.clauses.idle_payments
  days_waited = today - lapse + 1
  if days_waited < 1 { return none }
  if clause.cap_days is some(allowed) and allowed - days_used < days_waited { return none }

  period = periods.last() else panic("the primary term holds every tract")
  if period.basis is not :idle_payment | :idle_payment_grace { return none }
  payment = lease.idle_payments.first_where(each => each.id == period.record)
    else panic("a payment held the tract")

  due = grounds.renewal_due(clause, payment) catch _ { panic("its period is within the calendar") }
  if due < today { return none }

  // No payment can be dated later than the calendar's last day.
  Date.from_day_number(min(due, timeline.last_date))
}

// Returns the first day on which that renewal is late, or that the cap wouldn't cover, if the
// calendar has it.
pub fn next_lapse(lease: Lease, pay_by: Date, lapse: Day, days_used: Days) -> Date? {
  claim history.ends_the_wait(result, lease, pay_by, lapse, days_used)

  var day: Int = pay_by.day_number() + 1
  if lease.clauses.idle_payments?.cap_days is some(allowed) {
    day = min(day, lapse + allowed - days_used)
  }

  if day > timeline.last_date { none } else { Date.from_day_number(day) }
}
