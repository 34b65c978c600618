// The rules that a history obeys, in the terms that the claims use. None of this runs.
part of history

// No period is empty, and each begins after the one before it ends.
spec fn never_overlap(periods: [Period]) -> Bool {
  every i in 0..periods.size {
    periods[i].from.day_number() <= periods[i].through.day_number()
      and (i == 0 or periods[i - 1].through.day_number() < periods[i].from.day_number())
  }
}

spec fn has_day(periods: [Period], day: Int) -> Bool {
  any period in periods {
    period.from.day_number() <= day <= period.through.day_number()
  }
}

spec fn leaves_unheld(lapse: Lapse, day: Int) -> Bool {
  lapse.date.day_number() <= day and if lapse.revived_on is some(date) { day < date.day_number() }
}

// Each earlier lapse is revived before the next, and the last one isn't.
spec fn lapses_in_turn(tract: Tract) -> Bool {
  earlier = tract.earlier_lapses
  tract.lapse.revived_on is none and every i in 0..earlier.size {
    earlier[i].revived_on is some(date)
      and earlier[i].date.day_number() < date.day_number() < tract.lapse.date.day_number()
      and every j in i + 1..earlier.size { date.day_number() < earlier[j].date.day_number() }
  }
}

// So no day is skipped or shown twice, and none is held from a lapse until its revival.
pub spec fn is_held_but_for_its_lapses(start: Int, tract: Tract) -> Bool {
  start <= tract.lapse.date.day_number()
    and never_overlap(tract.periods)
    and lapses_in_turn(tract)
    and every day: Int {
      has_day(tract.periods, day)
        == (start <= day < tract.lapse.date.day_number()
          and every lapse in tract.earlier_lapses { not leaves_unheld(lapse, day) })
    }
}

// The ratification reaches this tract, begins on this day, and was signed by the as-of date.
spec fn revives(lease: Lease, as_of: Date, record: Ratification, number: Int, day: Int) -> Bool {
  grounds.takes_in(lease, record.tracts, number)
    and record.from.day_number() == day
    and record.signed.day_number() <= as_of.day_number()
}

// Whatever its lapses say, a tract that isn't held on one day is held on the next only if it's
// ratified from then.
pub spec fn is_revived_only_if_ratified(
  lease: Lease,
  as_of: Date,
  number: Int,
  tract: Tract,
) -> Bool {
  every day: Day {
    if day > lease.effective.day_number()
        and has_day(tract.periods, day)
        and not has_day(tract.periods, day - 1) {
      any record in lease.ratifications { revives(lease, as_of, record, number, day) }
    }
  }
}

pub spec fn names_its_revival(lease: Lease, as_of: Date, number: Int, lapse: Lapse) -> Bool {
  lapse.revived_on is some(date)
    and lapse.revived_by is some(id)
    and any record in lease.ratifications {
      record.id == id and revives(lease, as_of, record, number, date.day_number())
    }
}

// Every day of a signed ratification is held, from the lease's start on.
pub spec fn is_held_while_ratified(lease: Lease, as_of: Date, number: Int, tract: Tract) -> Bool {
  every record in lease.ratifications {
    every day: Int {
      if is_ratified_on(lease, as_of, record, number, day) { has_day(tract.periods, day) }
    }
  }
}

spec fn is_ratified_on(
  lease: Lease,
  as_of: Date,
  record: Ratification,
  number: Int,
  day: Int,
) -> Bool {
  grounds.takes_in(lease, record.tracts, number)
    and record.signed.day_number() <= as_of.day_number()
    and max(record.from.day_number(), lease.effective.day_number())
      <= day
      <= record.through.day_number()
}

spec fn is_drawn_from(period: Period, ground: Ground, tract: Int) -> Bool {
  period.basis == ground.basis
    and period.clause == ground.clause
    and period.record == ground.record
    and timeline.covers(ground, tract, period.from.day_number(), period.through.day_number())
}

spec fn cited_for(period: Period, tract: Int) -> grounds.Cited {
  grounds.Cited {
    tract,
    basis: period.basis,
    clause: period.clause,
    record: period.record,
    first: period.from.day_number(),
    last: period.through.day_number(),
  }
}

pub spec fn cites_the_lease(lease: Lease, as_of: Date, number: Int, tract: Tract) -> Bool {
  every period in tract.periods {
    grounds.is_backed(lease, as_of.day_number(), cited_for(period, number))
  }
}

spec fn cap_on(basis: Basis) -> Cap? {
  match basis {
    :stoppage | :stoppage_grace => :stoppages
    :idle_payment | :idle_payment_grace => :idle_payments
    else => none
  }
}

spec fn limit_of(lease: Lease, cap: Cap) -> Days? {
  match cap {
    :stoppages => lease.clauses.stoppages?.cap_days
    :idle_payments => lease.clauses.idle_payments?.cap_days
  }
}

spec fn days_held(periods: [Period], cap: Cap) -> Int {
  periods.sum(period => {
    days = period.through.day_number() - period.from.day_number() + 1
    if cap_on(period.basis) == cap { days } else { 0 }
  })
}

pub spec fn keeps_the_caps(lease: Lease, tract: Tract) -> Bool {
  every cap: Cap {
    if limit_of(lease, cap) is some(limit) { days_held(tract.periods, cap) <= limit }
  }
}

spec fn has_day_under(periods: [Period], cap: Cap, day: Int) -> Bool {
  any period in periods {
    cap_on(period.basis) == cap and period.from.day_number() <= day <= period.through.day_number()
  }
}

spec fn is_any_held_under(tracts: [Tract], cap: Cap, day: Int) -> Bool {
  any tract in tracts { has_day_under(tract.periods, cap, day) }
}

// The calendar days from `start` up to, but not including, `end`, on which any tract is shown as
// held under this cap.
spec fn shared_days(tracts: [Tract], cap: Cap, start: Int, end: Int) -> Int {
  range_list(start, end).count(day => is_any_held_under(tracts, cap, day))
}

pub spec fn share_the_caps(lease: Lease, tracts: [Tract]) -> Bool {
  every cap: Cap {
    every end: Day {
      if limit_of(lease, cap) is some(limit) {
        shared_days(tracts, cap, lease.effective.day_number(), end) <= limit
      }
    }
  }
}

// The lease has this clause and this record, and but for the caps they'd hold this tract on this
// day.
spec fn could_hold(lease: Lease, as_of: Date, cited: grounds.Cited, number: Int, day: Int) -> Bool {
  cited.tract == number
    and cited.first <= day <= cited.last
    and grounds.is_backed(lease, as_of.day_number(), cited)
}

// Every report that counts as production for this tract, on a day that's left unheld, is listed.
pub spec fn lists_later_production(lease: Lease, as_of: Date, number: Int, lapse: Lapse) -> Bool {
  every cited: grounds.Cited {
    if could_hold(lease, as_of, cited, number, cited.last)
        and cited.basis is :production
        and leaves_unheld(lapse, cited.last) {
      lapse.later_production.has(cited.record)
    }
  }
}

// The tracts are shown as held under this cap on all the days that it allows, before `day`.
spec fn is_used_up(lease: Lease, tracts: [Tract], cap: Cap, day: Int) -> Bool {
  limit_of(lease, cap) is some(limit)
    and shared_days(tracts, cap, lease.effective.day_number(), day) == limit
}

// Whatever could hold the day of the lapse is under a cap that the lapse names, and those are used
// up.
pub spec fn lapses_only_when_it_must(
  lease: Lease,
  as_of: Date,
  tracts: [Tract],
  number: Int,
  lapse: Lapse,
) -> Bool {
  day = lapse.date.day_number()
  (every cap in lapse.caps_used_up { is_used_up(lease, tracts, cap, day) })
    and every cited: grounds.Cited {
      if could_hold(lease, as_of, cited, number, day) {
        cap_on(cited.basis) is some(cap) and lapse.caps_used_up.has(cap)
      }
    }
}

// A next lapse date is still to come. Unless a tract is awaiting payment, it has one just while
// it's held, and that's never later than its lapse.
pub spec fn has_its_next_lapse(tract: Tract, today: Int) -> Bool {
  match tract.next_lapse {
    some(next) => today < next.day_number()
      and (tract.lapse.pay_by is not none or next.day_number() <= tract.lapse.date.day_number())
    none => tract.lapse.date.day_number() <= today
  }
}

// If the last period is held by a payment or its grace, this is when that payment's renewal is due.
spec fn renewal_due(lease: Lease, periods: [Period]) -> Int? {
  clause = try lease.clauses.idle_payments
  period = try periods.last()
  if cap_on(period.basis) != :idle_payments { return none }
  payment = try lease.idle_payments.first_where(each => each.id == period.record)
  grounds.last_day_of_months(payment.from, clause.months) + 1 + clause.days_to_pay
}

// Findings aside, there's a date to pay by just when a tract with these periods and this last lapse
// is awaiting payment, given the days that payments had held by today.
pub spec fn is_its_pay_by(
  pay_by: Date?,
  lease: Lease,
  periods: [Period],
  lapse: Int,
  days_used: Int,
  today: Int,
) -> Bool {
  due = renewal_due(lease, periods) else return pay_by is none
  is_awaiting = lapse <= today
    and today <= due
    and if limit_of(lease, :idle_payments) is some(limit) { limit - days_used > today - lapse }
  match pay_by {
    some(date) => is_awaiting and date.day_number() == min(due, timeline.last_date)
    none => not is_awaiting
  }
}

// A renewal that's paid on this day is on time, and the cap covers the days from the lapse through
// it.
spec fn can_wait_until(day: Int, lease: Lease, pay_by: Date, lapse: Int, days_used: Int) -> Bool {
  day <= pay_by.day_number()
    and if limit_of(lease, :idle_payments) is some(limit) { limit - days_used > day - lapse }
}

// The next lapse date is the first day that the tract can't wait until, if the calendar has one.
pub spec fn ends_the_wait(
  next: Date?,
  lease: Lease,
  pay_by: Date,
  lapse: Int,
  days_used: Int,
) -> Bool {
  match next {
    some(date) => can_wait_until(date.day_number() - 1, lease, pay_by, lapse, days_used)
      and not can_wait_until(date.day_number(), lease, pay_by, lapse, days_used)
    none => can_wait_until(timeline.last_date, lease, pay_by, lapse, days_used)
  }
}

spec fn ends_at_its_lapse(tract: Tract) -> Bool {
  if tract.periods.last() is some(period) {
    period.through.day_number() + 1 == tract.lapse.date.day_number()
  }
}

// That's judged by what held the day before its last lapse, and no earlier lapse has such a date.
// Nor has a lapse that counsel found.
spec fn has_its_pay_by(
  lease: Lease,
  tract: Tract,
  is_found_lapsed: Bool,
  days_used: Int,
  today: Int,
) -> Bool {
  pay_by = tract.lapse.pay_by
  day = tract.lapse.date.day_number()
  (if is_found_lapsed { pay_by is none })
    and (is_found_lapsed or is_its_pay_by(pay_by, lease, tract.periods, day, days_used, today))
    and (if pay_by is some(due) { ends_the_wait(tract.next_lapse, lease, due, day, days_used) })
    and ends_at_its_lapse(tract)
    and every lapse in tract.earlier_lapses { lapse.pay_by is none }
}

pub spec fn awaits_just_when_due(
  lease: Lease,
  as_of: Date,
  tracts: [Tract],
  number: Int,
  tract: Tract,
) -> Bool {
  today = as_of.day_number()
  days_used = shared_days(tracts, :idle_payments, lease.effective.day_number(), today + 1)
  is_found_lapsed = was_found_lapsed(lease, as_of, number, tract.lapse.date)
  has_its_pay_by(lease, tract, is_found_lapsed, days_used, today)
}

// Something has come that no finding has settled: its last lapse, unless that's awaiting payment
// and lists no production, an earlier one that lists a record, or a close call. Or else a finding
// conflicts.
pub spec fn has_open_question(tract: Tract, as_of: Date) -> Bool {
  (tract.lapse.date.day_number() <= as_of.day_number()
      and tract.lapse.accepted_by is none
      and (tract.lapse.pay_by is none or tract.lapse.later_production.size > 0))
    or (any lapse in tract.earlier_lapses {
      lapse.accepted_by is none and lapse.later_production.size + lapse.later_records.size > 0
    })
    or (any call in tract.close_calls { call.cleared_by is none })
    or tract.conflicts.size > 0
}

// A listed close call is on days that are shown as held, through the as-of date.
pub spec fn is_on_held_days(call: CloseCall, periods: [Period], today: Int) -> Bool {
  call.from.day_number() <= call.through.day_number() <= today and every day: Int {
    if call.from.day_number() <= day <= call.through.day_number() { has_day(periods, day) }
  }
}

// `close_call` comes before the last lapse. It begins the first listed one that isn't cleared, or
// else is still ahead and is the next lapse date. If there's none, that date isn't brought forward.
pub spec fn warns_of_its_close_call(tract: Tract, today: Int) -> Bool {
  open = tract.close_calls.first_where(call => call.cleared_by is none)
  match tract.close_call {
    some(date) => date.day_number() < tract.lapse.date.day_number() and match open {
      some(call) => date == call.from
      none => date.day_number() > today and tract.next_lapse == date
    }
    none => open is none
      and (tract.next_lapse is none
        or tract.next_lapse == tract.lapse.date
        or tract.lapse.pay_by is not none)
  }
}

// The finding reaches this tract, has this outcome, and isn't later than the as-of date.
spec fn finds(lease: Lease, as_of: Date, finding: Finding, number: Int, outcome: Outcome) -> Bool {
  grounds.takes_in(lease, finding.tracts, number)
    and finding.outcome == outcome
    and finding.through.day_number() <= as_of.day_number()
}

spec fn clears(lease: Lease, as_of: Date, finding: Finding, number: Int, call: CloseCall) -> Bool {
  finds(lease, as_of, finding, number, :held)
    and finding.from.day_number() <= call.from.day_number()
    and call.through.day_number() <= finding.through.day_number()
}

// A close call is cleared just when a finding that the tract was held takes in all of its days.
pub spec fn is_fairly_cleared(lease: Lease, as_of: Date, number: Int, call: CloseCall) -> Bool {
  match call.cleared_by {
    some(id) => any finding in lease.findings {
      finding.id == id and clears(lease, as_of, finding, number, call)
    }
    none => every finding in lease.findings { not clears(lease, as_of, finding, number, call) }
  }
}

// Counsel found that the tract lapsed on a day that these periods hold, and that isn't ratified.
pub spec fn is_a_conflict(
  lease: Lease,
  as_of: Date,
  finding: Finding,
  number: Int,
  periods: [Period],
) -> Bool {
  day = finding.from.day_number()
  finds(lease, as_of, finding, number, :lapsed)
    and has_day(periods, day)
    and every record in lease.ratifications {
      not is_ratified_on(lease, as_of, record, number, day)
    }
}

pub spec fn lists_its_conflicts(lease: Lease, as_of: Date, number: Int, tract: Tract) -> Bool {
  (every finding in lease.findings {
    if is_a_conflict(lease, as_of, finding, number, tract.periods) {
      tract.conflicts.has(finding.id)
    }
  })
    and every id in tract.conflicts {
      any finding in lease.findings {
        finding.id == id and is_a_conflict(lease, as_of, finding, number, tract.periods)
      }
    }
}

// Counsel found that the tract lapsed on this date, whether or not a newer record has reopened
// that.
pub spec fn was_found_lapsed(lease: Lease, as_of: Date, number: Int, date: Date) -> Bool {
  any finding in lease.findings {
    finds(lease, as_of, finding, number, :lapsed) and finding.from.day_number() == date.day_number()
  }
}

pub spec fn heeds_its_finding(lease: Lease, as_of: Date, number: Int, last: Lapse) -> Bool {
  if was_found_lapsed(lease, as_of, number, last.date) {
    last.pay_by is none and (last.accepted_by is not none or last.needs_review())
  }
}

spec fn has_begun_by(lease: Lease, as_of: Date, record: Text, day: Int) -> Bool {
  any cited: grounds.Cited {
    cited.record == record
      and cited.first <= day
      and grounds.is_backed(lease, as_of.day_number(), cited)
  }
}

spec fn accepts(lease: Lease, as_of: Date, finding: Finding, number: Int, lapse: Lapse) -> Bool {
  last = finding.through.day_number()
  finds(lease, as_of, finding, number, :lapsed)
    and finding.from.day_number() == lapse.date.day_number()
    and (every record in lapse.later_production { has_begun_by(lease, as_of, record, last) })
    and every record in lapse.later_records { has_begun_by(lease, as_of, record, last) }
}

// A lapse is accepted only by a finding of that very lapse, which no listed record is newer than.
pub spec fn is_fairly_accepted(lease: Lease, as_of: Date, number: Int, lapse: Lapse) -> Bool {
  if lapse.accepted_by is some(id) {
    any finding in lease.findings {
      finding.id == id and accepts(lease, as_of, finding, number, lapse)
    }
  }
}

// The rules for each lapse of a tract, whether it's an earlier one or the last.
pub spec fn is_a_true_lapse(
  lease: Lease,
  as_of: Date,
  tracts: [Tract],
  number: Int,
  lapse: Lapse,
) -> Bool {
  lapse.has_come == (lapse.date.day_number() <= as_of.day_number())
    and lapses_only_when_it_must(lease, as_of, tracts, number, lapse)
    and lists_later_production(lease, as_of, number, lapse)
    and is_fairly_accepted(lease, as_of, number, lapse)
}

pub spec fn is_earliest_next_lapse(earliest: Date?, tracts: [Tract]) -> Bool {
  (earliest is none or any tract in tracts { tract.next_lapse == earliest })
    and every tract in tracts {
      if tract.next_lapse is some(own) { earliest is some(date) and date <= own }
    }
}

// It's no later than the first day on which the renewal is late, if the calendar has that day.
pub spec fn warns_in_time(next_lapse: Date?, pay_by: Date?) -> Bool {
  if pay_by is some(due) and due.day_number() < timeline.last_date {
    next_lapse is some(date) and date.day_number() <= due.day_number() + 1
  }
}
