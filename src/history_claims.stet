// What `History.of` claims, in the same order. history_rules.stet defines the terms that are used
// here. None of this runs.
part of history

pub spec fn has_every_tract(lease: Lease, history: History) -> Bool {
  history.tracts.size == lease.tracts.size
    and every number, tract in history.tracts { tract.name == lease.tracts[number] }
}

pub spec fn cites_every_held_day(lease: Lease, history: History) -> Bool {
  every number, tract in history.tracts { cites_the_lease(lease, history.as_of, number, tract) }
}

// That's so for each tract, and for all of them together.
pub spec fn exceeds_no_cap(lease: Lease, history: History) -> Bool {
  share_the_caps(lease, history.tracts)
    and every tract in history.tracts { keeps_the_caps(lease, tract) }
}

pub spec fn counts_the_days_used(lease: Lease, history: History) -> Bool {
  start = lease.effective.day_number()
  every use in history.caps {
    use.days_allowed == limit_of(lease, use.cap)
      and use.days_used
        == shared_days(history.tracts, use.cap, start, history.as_of.day_number() + 1)
  }
}

pub spec fn skips_no_day(lease: Lease, history: History) -> Bool {
  every tract in history.tracts {
    is_held_but_for_its_lapses(lease.effective.day_number(), tract)
  }
}

pub spec fn has_only_true_lapses(lease: Lease, history: History) -> Bool {
  every number, tract in history.tracts {
    is_a_true_lapse(lease, history.as_of, history.tracts, number, tract.lapse)
      and every lapse in tract.earlier_lapses {
        is_a_true_lapse(lease, history.as_of, history.tracts, number, lapse)
      }
  }
}

pub spec fn says_whether_all_is_held(history: History) -> Bool {
  history.is_all_held()
    == every tract in history.tracts { has_day(tract.periods, history.as_of.day_number()) }
}

pub spec fn revives_only_by_ratification(lease: Lease, history: History) -> Bool {
  every number, tract in history.tracts {
    is_revived_only_if_ratified(lease, history.as_of, number, tract)
      and every lapse in tract.earlier_lapses {
        names_its_revival(lease, history.as_of, number, lapse)
      }
  }
}

pub spec fn holds_every_ratified_day(lease: Lease, history: History) -> Bool {
  every number, tract in history.tracts {
    is_held_while_ratified(lease, history.as_of, number, tract)
  }
}

pub spec fn reviews_resumed_production(history: History) -> Bool {
  every tract in history.tracts {
    if tract.lapse.has_come and tract.lapse.later_production.size > 0 {
      tract.lapse.accepted_by is not none or history.needs_review()
    }
  }
}

pub spec fn awaits_just_what_is_due(lease: Lease, history: History) -> Bool {
  every number, tract in history.tracts {
    awaits_just_when_due(lease, history.as_of, history.tracts, number, tract)
  }
}

pub spec fn awaits_no_late_payment(history: History) -> Bool {
  every tract in history.tracts {
    if tract.lapse.pay_by is some(date) { history.as_of.day_number() <= date.day_number() }
  }
}

pub spec fn gives_the_next_lapse_dates(history: History) -> Bool {
  is_earliest_next_lapse(history.next_lapse, history.tracts)
    and every tract in history.tracts { has_its_next_lapse(tract, history.as_of.day_number()) }
}

pub spec fn warns_of_every_date_to_pay_by(history: History) -> Bool {
  every tract in history.tracts { warns_in_time(history.next_lapse, tract.lapse.pay_by) }
}

pub spec fn shows_close_calls_fairly(lease: Lease, history: History) -> Bool {
  today = history.as_of.day_number()
  every number, tract in history.tracts {
    warns_of_its_close_call(tract, today) and every call in tract.close_calls {
      is_on_held_days(call, tract.periods, today)
        and is_fairly_cleared(lease, history.as_of, number, call)
    }
  }
}

pub spec fn lists_just_the_conflicts(lease: Lease, history: History) -> Bool {
  every number, tract in history.tracts { lists_its_conflicts(lease, history.as_of, number, tract) }
}

pub spec fn reviews_every_conflict(lease: Lease, history: History) -> Bool {
  every number, tract in history.tracts {
    every finding in lease.findings {
      if is_a_conflict(lease, history.as_of, finding, number, tract.periods) {
        history.needs_review()
      }
    }
  }
}

pub spec fn heeds_every_finding_of_a_lapse(lease: Lease, history: History) -> Bool {
  every number, tract in history.tracts {
    heeds_its_finding(lease, history.as_of, number, tract.lapse)
  }
}

pub spec fn reviews_just_what_is_open(history: History) -> Bool {
  history.needs_review() == any tract in history.tracts { has_open_question(tract, history.as_of) }
}
