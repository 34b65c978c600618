// A tract that lapses when a payment runs out may only be waiting for the renewal. That holds no
// day, but gives the office a date to pay by.
import time { Date }
import ./grounds
import ./history { CapUse, Tract }
import ./lease { Lease }
import ./timeline { Day }

fn has_days_left(caps: [CapUse], wanted: Int) -> Bool {
  caps.all(use => {
    use.cap is not :idle_payments
      or use.days_allowed is not some(allowed)
      or allowed - use.days_used >= wanted
  })
}

// Returns the date on which its renewal is due, if the tract is awaiting payment.
pub fn pay_by(lease: Lease, caps: [CapUse], tract: Tract, today: Day) -> Date? {
  if not tract.lapse.has_come or tract.lapse.accepted_by is not none { return none }
  if not has_days_left(caps, today - tract.lapse.date.day_number() + 1) { return none }

  period = tract.last_period()
  if period.basis is not :idle_payment | :idle_payment_grace { return none }
  clause = lease.clauses.idle_payments else panic("a payment held the tract")
  payment = lease.idle_payments.first_where(each => each.id == period.record)
    else panic("a payment held the tract")

  due = grounds.renewal_due(clause, payment) catch _ { panic("its period is within the calendar") }
  if due < today { return none }

  // No payment can be dated later than the calendar's last day.
  Date.from_day_number(min(due, timeline.last_date))
}
