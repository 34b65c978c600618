// The rules that a history obeys, in the terms that the claims use. None of this runs.
part of history

// The periods take in each day from `start` up to, but not including, `end`, exactly once.
spec fn has_no_break(periods: [Period], start: Int, end: Int) -> Bool {
  end
      == (if periods.size == 0 {
        start
      } else {
        periods[periods.size - 1].through.day_number() + 1
      })
    and every i in 0..periods.size {
      periods[i].from.day_number()
          == (if i == 0 { start } else { periods[i - 1].through.day_number() + 1 })
        and periods[i].from.day_number() <= periods[i].through.day_number()
    }
}

// So no day is skipped, and none is held from the lapse on.
pub spec fn is_held_until_it_lapses(lease: Lease, tract: Tract) -> Bool {
  has_no_break(tract.periods, lease.effective.day_number(), tract.lapse.date.day_number())
}

spec fn is_drawn_from(period: Period, ground: Ground, tract: Int) -> Bool {
  period.basis == ground.basis
    and period.clause == ground.clause
    and period.record == ground.record
    and timeline.covers(ground, tract, period.from.day_number(), period.through.day_number())
}

spec fn cited_for(period: Period, tract: Int) -> grounds.Cited {
  grounds.Cited {
    tract,
    basis: period.basis,
    clause: period.clause,
    record: period.record,
    first: period.from.day_number(),
    last: period.through.day_number(),
  }
}

pub spec fn cites_the_lease(lease: Lease, as_of: Date, number: Int, tract: Tract) -> Bool {
  every period in tract.periods {
    grounds.is_backed(lease, as_of.day_number(), cited_for(period, number))
  }
}

spec fn cap_on(basis: Basis) -> Cap? {
  match basis {
    :stoppage | :stoppage_grace => :stoppages
    :idle_payment | :idle_payment_grace => :idle_payments
    else => none
  }
}

spec fn limit_of(lease: Lease, cap: Cap) -> Days? {
  match cap {
    :stoppages => lease.clauses.stoppages?.cap_days
    :idle_payments => lease.clauses.idle_payments?.cap_days
  }
}

spec fn days_held(periods: [Period], cap: Cap) -> Int {
  periods.sum(period => {
    days = period.through.day_number() - period.from.day_number() + 1
    if cap_on(period.basis) == cap { days } else { 0 }
  })
}

pub spec fn keeps_the_caps(lease: Lease, tract: Tract) -> Bool {
  every cap: Cap {
    if limit_of(lease, cap) is some(limit) { days_held(tract.periods, cap) <= limit }
  }
}

spec fn has_day_under(periods: [Period], cap: Cap, day: Int) -> Bool {
  any period in periods {
    cap_on(period.basis) == cap and period.from.day_number() <= day <= period.through.day_number()
  }
}

spec fn is_any_held_under(tracts: [Tract], cap: Cap, day: Int) -> Bool {
  any tract in tracts { has_day_under(tract.periods, cap, day) }
}

// The calendar days from `start` up to, but not including, `end`, on which any tract is shown as
// held under this cap.
spec fn shared_days(tracts: [Tract], cap: Cap, start: Int, end: Int) -> Int {
  range_list(start, end).count(day => is_any_held_under(tracts, cap, day))
}

pub spec fn share_the_caps(lease: Lease, tracts: [Tract]) -> Bool {
  every cap: Cap {
    every end: Day {
      if limit_of(lease, cap) is some(limit) {
        shared_days(tracts, cap, lease.effective.day_number(), end) <= limit
      }
    }
  }
}

pub spec fn counts_the_days_used(lease: Lease, history: History) -> Bool {
  start = lease.effective.day_number()
  every use in history.caps {
    use.days_allowed == limit_of(lease, use.cap)
      and use.days_used
        == shared_days(history.tracts, use.cap, start, history.as_of.day_number() + 1)
  }
}

// The lease has this clause and this record, and but for the caps they'd hold this tract on this
// day.
spec fn could_hold(lease: Lease, as_of: Date, cited: grounds.Cited, number: Int, day: Int) -> Bool {
  cited.tract == number
    and cited.first <= day <= cited.last
    and grounds.is_backed(lease, as_of.day_number(), cited)
}

// Every report that counts as production for this tract, on a day from its lapse on, is listed.
pub spec fn lists_later_production(lease: Lease, as_of: Date, number: Int, lapse: Lapse) -> Bool {
  every cited: grounds.Cited {
    if could_hold(lease, as_of, cited, number, cited.last)
        and cited.basis is :production
        and cited.last >= lapse.date.day_number() {
      lapse.later_production.has(cited.record)
    }
  }
}

// The tracts are shown as held under this cap on all the days that it allows, before `day`.
spec fn is_used_up(lease: Lease, tracts: [Tract], cap: Cap, day: Int) -> Bool {
  limit_of(lease, cap) is some(limit)
    and shared_days(tracts, cap, lease.effective.day_number(), day) == limit
}

// Whatever could hold the day of the lapse is under a cap that the lapse names, and those are used
// up.
pub spec fn lapses_only_when_it_must(
  lease: Lease,
  as_of: Date,
  tracts: [Tract],
  number: Int,
) -> Bool {
  tract = tracts.get(number) else return false
  day = tract.lapse.date.day_number()
  (every cap in tract.lapse.caps_used_up { is_used_up(lease, tracts, cap, day) })
    and every cited: grounds.Cited {
      if could_hold(lease, as_of, cited, number, day) {
        cap_on(cited.basis) is some(cap) and tract.lapse.caps_used_up.has(cap)
      }
    }
}

// A tract has a next lapse date just while it's held, and that's never later than its lapse.
pub spec fn has_its_next_lapse(tract: Tract, as_of: Date) -> Bool {
  match tract.next_lapse {
    some(next) => as_of.day_number() < next.day_number() <= tract.lapse.date.day_number()
    none => tract.lapse.date.day_number() <= as_of.day_number()
  }
}

// Its lapse date has come, or its close call has.
pub spec fn may_have_lapsed(tract: Tract, as_of: Date) -> Bool {
  tract.lapse.date.day_number() <= as_of.day_number()
    or (tract.close_call is some(date) and date.day_number() <= as_of.day_number())
}

// A close call comes before the lapse, and one that's still ahead is the next lapse date. With no
// close call, the next lapse date isn't brought forward.
pub spec fn warns_of_its_close_call(tract: Tract, as_of: Date) -> Bool {
  match tract.close_call {
    some(date) => date.day_number() < tract.lapse.date.day_number()
      and if date.day_number() > as_of.day_number() { tract.next_lapse == date }
    none => tract.next_lapse is none or tract.next_lapse == tract.lapse.date
  }
}

pub spec fn is_earliest_next_lapse(earliest: Date?, tracts: [Tract]) -> Bool {
  (earliest is none or any tract in tracts { tract.next_lapse == earliest })
    and every tract in tracts {
      if tract.next_lapse is some(own) { earliest is some(date) and date <= own }
    }
}
