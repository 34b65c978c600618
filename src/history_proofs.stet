// Lemmas that carry the grounds' and the timeline's rules over to a history. None of this runs.
part of history

// The layout has just this lease's grounds, tracts and caps, as they stood on the as-of date.
spec fn is_laid_out_from(layout: Layout, lease: Lease, as_of: Date) -> Bool {
  layout.start == lease.effective.day_number()
    and layout.today == as_of.day_number()
    and layout.lives.size == lease.tracts.size
    and grounds.are_backed(lease, layout.today, layout.grounds)
    and grounds.are_complete(lease, layout.today, layout.grounds)
    and (every cap: Cap { layout.caps.days(cap) == limit_of(lease, cap) })
    and layout.is_well_formed()
    and layout.holds_all_it_can()
}

// All that the tract says follows from the layout, the decisions and the lease's payments.
spec fn tract_follows_from(
  tract: Tract,
  lease: Lease,
  layout: Layout,
  decisions: [Decision],
  number: Int,
) -> Bool {
  position = Size.of(number) else return false
  life = layout.lives.get(number) else return false
  is_found_lapsed = findings.is_found_lapsed(decisions, position, life.lapse)
  lease.tracts.get(number) == tract.name
    and shows_its_days(tract.periods, layout.grounds, layout.stretches, number)
    and is_held_but_for_its_lapses(layout.start, tract)
    and tract.lapse.date.day_number() == life.lapse
    and has_its_lapses_in(tract, layout, decisions, number)
    and (every lapse in tract.earlier_lapses {
      lapse.date.day_number() >= layout.start and is_revived_from(lapse, layout.grounds, number)
    })
    and (every call in tract.close_calls {
      is_on_held_days(call, tract.periods, layout.today)
        and is_cleared_from(call, decisions, number)
    })
    and conflicts_follow_from(tract.conflicts, layout, decisions, number)
    and warns_of_its_close_call(tract, layout.today)
    and has_its_next_lapse(tract, layout.today)
    and has_its_pay_by(lease, tract, is_found_lapsed, days_paid(layout), layout.today)
}

spec fn days_paid(layout: Layout) -> Int {
  timeline.days_spent_before(layout.grounds, layout.stretches, :idle_payments, layout.today + 1)
}

// Up to any day, the tracts show as many days under each cap as the layout spends.
spec fn show_the_days_spent(tracts: [Tract], layout: Layout) -> Bool {
  every cap: Cap {
    every end: Int {
      shared_days(tracts, cap, layout.start, end)
        == timeline.days_spent_before(layout.grounds, layout.stretches, cap, end)
    }
  }
}

// The main lemma: a history whose tracts follow from the lease's layout obeys these rules.
proof fn rules_carry_over(lease: Lease, layout: Layout, decisions: [Decision], history: History) {
  spec as_of = history.as_of
  spec tracts = history.tracts

  require is_laid_out_from(layout, lease, as_of), findings.are_of(decisions, lease, layout.today)
  require layout.start <= layout.today, tracts.size == lease.tracts.size
  require every number, tract in tracts {
    tract_follows_from(tract, lease, layout, decisions, number)
  }

  claim cites_every_held_day(lease, history)
  claim show_the_days_spent(tracts, layout) and exceeds_no_cap(lease, history)
  claim has_only_true_lapses(lease, history)
  claim holds_every_ratified_day(lease, history) and revives_only_by_ratification(lease, history)
  claim awaits_just_what_is_due(lease, history)
  claim lists_just_the_conflicts(lease, history) and reviews_every_conflict(lease, history)
  claim shows_close_calls_fairly(lease, history)
  claim every number, tract in tracts {
    has_day(tract.periods, layout.today) == not tract.lapse.has_come
      and is_flagged(tract, as_of) == has_open_question(tract, as_of)
  } by {
    verdict_carries_over(lease, as_of, number, tract)
  }

  prove every cap: Cap {
    every end: Int {
      shared_days(tracts, cap, layout.start, end)
        == timeline.days_spent_before(layout.grounds, layout.stretches, cap, end)
    }
  } by {
    shared_days_are_spent(tracts, layout.grounds, layout.stretches, layout.start, cap, end)
  }

  prove every number, tract in tracts { cites_the_lease(lease, as_of, number, tract) } by {
    backing_carries_over(lease, as_of, layout.grounds, number, tract)
  }

  prove every number, tract in tracts {
    is_a_true_lapse(lease, as_of, tracts, number, tract.lapse)
      and every lapse in tract.earlier_lapses {
        is_a_true_lapse(lease, as_of, tracts, number, lapse)
      }
  } by {
    lapses_carry_over(lease, as_of, layout, decisions, tracts, number)
  }

  prove every number, tract in tracts {
    is_held_while_ratified(lease, as_of, number, tract)
      and is_revived_only_if_ratified(lease, as_of, number, tract)
      and every lapse in tract.earlier_lapses { names_its_revival(lease, as_of, number, lapse) }
  } by {
    ratified_days_carry_over(lease, as_of, layout.grounds, number, tract)
    revivals_carry_over(lease, as_of, layout.grounds, number, tract)
  }

  prove every number, tract in tracts {
    awaits_just_when_due(lease, as_of, tracts, number, tract)
  } by {
    finding_carries_over(lease, as_of, decisions, number, tract.lapse.date)
  }

  prove every number, tract in tracts { lists_its_conflicts(lease, as_of, number, tract) } by {
    conflicts_carry_over(lease, as_of, layout, decisions, number, tract)
  }

  // A tract with a conflict lists one, and that sends the lease to review.
  prove every number, tract in tracts {
    every finding in lease.findings {
      if is_a_conflict(lease, as_of, finding, number, tract.periods) { tract.conflicts.size > 0 }
    }
  }

  prove every number, tract in tracts {
    every call in tract.close_calls { is_fairly_cleared(lease, as_of, number, call) }
  } by {
    clearings_carry_over(lease, as_of, decisions, number, tract.close_calls)
  }
}

proof fn backing_carries_over(lease: Lease, as_of: Date, all: [Ground], number: Int, tract: Tract) {
  require 0 <= number < lease.tracts.size, grounds.are_backed(lease, as_of.day_number(), all)
  require every period in tract.periods {
    any ground in all { is_drawn_from(period, ground, number) }
  }

  claim cites_the_lease(lease, as_of, number, tract)
}

// The periods are the days that the stretches hold for this tract, with the same grounds.
spec fn shows_its_days(periods: [Period], all: [Ground], stretches: [Stretch], tract: Int) -> Bool {
  never_overlap(periods)
    and (every day: Int {
      has_day(periods, day) == timeline.is_held_on(stretches, tract, day)
    })
    and (every period in periods {
      any ground in all { is_drawn_from(period, ground, tract) }
    })
    and (every cap: Cap {
      days_held(periods, cap) <= timeline.days_spent(all, stretches, cap)
    })
    and shows_its_spending(periods, all, stretches, tract)
}

spec fn cited_on(record: Ratification, tract: Int, day: Int) -> grounds.Cited {
  grounds.Cited {
    tract,
    basis: :ratification,
    clause: record.clause,
    record: record.id,
    first: day,
    last: day,
  }
}

// From the lease's start on, its ratifications and its grounds ratify the same days.
proof fn ratifications_carry_over(lease: Lease, as_of: Date, all: [Ground], number: Int) {
  spec start = lease.effective.day_number()
  spec today = as_of.day_number()

  require 0 <= number < lease.tracts.size
  require grounds.are_backed(lease, today, all), grounds.are_complete(lease, today, all)

  claim every day: Int {
    (day >= start and timeline.is_ratified_on(all, number, day))
      == any record in lease.ratifications { is_ratified_on(lease, as_of, record, number, day) }
  }

  prove every record in lease.ratifications {
    every day: Int {
      if is_ratified_on(lease, as_of, record, number, day) {
        timeline.is_ratified_on(all, number, day)
      }
    }
  } by {
    prove grounds.is_backed(lease, today, cited_on(record, number, day))
  }
}

proof fn ratified_days_carry_over(
  lease: Lease,
  as_of: Date,
  all: [Ground],
  number: Int,
  tract: Tract,
) {
  require 0 <= number < lease.tracts.size, grounds.are_backed(lease, as_of.day_number(), all)
  require grounds.are_complete(lease, as_of.day_number(), all)
  require every day: Int {
    if day >= lease.effective.day_number() and timeline.is_ratified_on(all, number, day) {
      has_day(tract.periods, day)
    }
  }

  claim is_held_while_ratified(lease, as_of, number, tract)

  ratifications_carry_over(lease, as_of, all, number)
}

// A ratification among the grounds has the id that the lapse names, and holds the day of its
// revival.
spec fn is_revived_from(lapse: Lapse, all: [Ground], tract: Int) -> Bool {
  lapse.revived_on is some(date) and lapse.revived_by is some(id) and any ground in all {
    ground.basis is :ratification
      and ground.record == id
      and timeline.covers(ground, tract, date.day_number(), date.day_number())
  }
}

// Had the ratification begun sooner, it would have held the day before the revival.
proof fn revival_carries_over(
  lease: Lease,
  as_of: Date,
  all: [Ground],
  number: Int,
  tract: Tract,
  lapse: Lapse,
) {
  require 0 <= number < lease.tracts.size, grounds.are_backed(lease, as_of.day_number(), all)
  require is_held_while_ratified(lease, as_of, number, tract), is_revived_from(lapse, all, number)
  require lapse.revived_on is some(date)
    and date.day_number() > lease.effective.day_number()
    and not has_day(tract.periods, date.day_number() - 1)
  claim names_its_revival(lease, as_of, number, lapse)
}

proof fn revivals_carry_over(lease: Lease, as_of: Date, all: [Ground], number: Int, tract: Tract) {
  require 0 <= number < lease.tracts.size, grounds.are_backed(lease, as_of.day_number(), all)
  require is_held_while_ratified(lease, as_of, number, tract)
  require is_held_but_for_its_lapses(lease.effective.day_number(), tract)
  require every lapse in tract.earlier_lapses {
    lapse.date.day_number() >= lease.effective.day_number() and is_revived_from(lapse, all, number)
  }

  claim every lapse in tract.earlier_lapses { names_its_revival(lease, as_of, number, lapse) }
  claim is_revived_only_if_ratified(lease, as_of, number, tract)

  prove every lapse in tract.earlier_lapses { names_its_revival(lease, as_of, number, lapse) } by {
    revival_carries_over(lease, as_of, all, number, tract, lapse)
  }
}

spec fn is_late_production(ground: Ground, tract: Int, lapse: Lapse) -> Bool {
  ground.basis is :production
    and ground.reach.includes(tract)
    and leaves_unheld(lapse, ground.first)
}

// The lapse lists the later production among the grounds, and names the caps of those that cover
// its day.
spec fn accounts_for(lapse: Lapse, all: [Ground], tract: Int) -> Bool {
  day = lapse.date.day_number()
  (every ground in all {
    if is_late_production(ground, tract, lapse) { lapse.later_production.has(ground.record) }
  })
    and every cap: Cap {
      lapse.caps_used_up.has(cap) == timeline.is_in_the_way(all, tract, day, cap)
    }
}

spec fn has_ground_by(all: [Ground], tract: Int, record: Text, day: Int) -> Bool {
  any ground in all {
    ground.record == record and ground.reach.includes(tract) and ground.first <= day
  }
}

spec fn is_accepted_by(lapse: Lapse, decision: Decision, all: [Ground], tract: Int) -> Bool {
  findings.is_decided(decision, tract, :lapsed)
    and decision.first == lapse.date.day_number()
    and (every record in lapse.later_production {
      has_ground_by(all, tract, record, decision.last)
    })
    and every record in lapse.later_records { has_ground_by(all, tract, record, decision.last) }
}

spec fn is_accepted_from(lapse: Lapse, decisions: [Decision], all: [Ground], tract: Int) -> Bool {
  if lapse.accepted_by is some(id) {
    any decision in decisions {
      decision.id == id and is_accepted_by(lapse, decision, all, tract)
    }
  }
}

proof fn listed_records_carry_over(
  lapse: Lapse,
  decisions: [Decision],
  all: [Ground],
  listed: [Ground],
  tract: Int,
) {
  require every ground in listed { has_ground_by(all, tract, ground.record, ground.first) }
  require every record in lapse.later_production {
    any ground in listed { ground.record == record }
  }

  require every record in lapse.later_records {
    any ground in listed { ground.record == record }
  }

  require if lapse.accepted_by is some(id) {
    any each in decisions {
      each.id == id and findings.accepts(each, tract, lapse.date.day_number(), listed)
    }
  }

  claim is_accepted_from(lapse, decisions, all, tract)
}

// Whether the lapse has come, what it lists and what accepts it all follow from the layout and the
// decisions.
spec fn lapse_follows_from(
  lapse: Lapse,
  layout: Layout,
  decisions: [Decision],
  tract: Int,
) -> Bool {
  lapse.has_come == (lapse.date.day_number() <= layout.today)
    and accounts_for(lapse, layout.grounds, tract)
    and is_accepted_from(lapse, decisions, layout.grounds, tract)
}

// The layout has the tract lapse on that date, and the rest of the lapse follows.
spec fn is_a_lapse_in(lapse: Lapse, layout: Layout, decisions: [Decision], tract: Int) -> Bool {
  timeline.lapses_on(layout.stretches, tract, lapse.date.day_number())
    and lapse_follows_from(lapse, layout, decisions, tract)
}

spec fn has_its_lapses_in(
  tract: Tract,
  layout: Layout,
  decisions: [Decision],
  number: Int,
) -> Bool {
  is_a_lapse_in(tract.lapse, layout, decisions, number)
    and every lapse in tract.earlier_lapses { is_a_lapse_in(lapse, layout, decisions, number) }
}

proof fn acceptance_carries_over(
  lease: Lease,
  as_of: Date,
  layout: Layout,
  decisions: [Decision],
  number: Int,
  lapse: Lapse,
) {
  require 0 <= number < lease.tracts.size,
    grounds.are_backed(lease, as_of.day_number(), layout.grounds)
  require findings.are_of(decisions, lease, as_of.day_number()),
    lapse_follows_from(lapse, layout, decisions, number)
  claim is_fairly_accepted(lease, as_of, number, lapse)

  prove every record: Text {
    every day: Day {
      if has_ground_by(layout.grounds, number, record, day) {
        has_begun_by(lease, as_of, record, day)
      }
    }
  }
}

proof fn caps_in_the_way_carry_over(
  lease: Lease,
  as_of: Date,
  all: [Ground],
  tracts: [Tract],
  number: Int,
  lapse: Lapse,
) {
  require grounds.are_complete(lease, as_of.day_number(), all), accounts_for(lapse, all, number)

  spec day = lapse.date.day_number()

  require every ground in all {
    if timeline.covers(ground, number, day, day) {
      ground.basis.cap is some(cap) and is_used_up(lease, tracts, cap, day)
    }
  }

  claim lapses_only_when_it_must(lease, as_of, tracts, number, lapse)
  claim lists_later_production(lease, as_of, number, lapse)
}

proof fn lapse_carries_over(
  lease: Lease,
  as_of: Date,
  layout: Layout,
  decisions: [Decision],
  tracts: [Tract],
  number: Int,
  lapse: Lapse,
) {
  require is_laid_out_from(layout, lease, as_of), findings.are_of(decisions, lease, layout.today)
  require tracts.size == lease.tracts.size, 0 <= number < tracts.size
  require show_the_days_spent(tracts, layout)
  require is_a_lapse_in(lapse, layout, decisions, number)
  claim is_a_true_lapse(lease, as_of, tracts, number, lapse)

  spec day = lapse.date.day_number()
  timeline.only_caps_stand_in_the_way(
    layout.grounds, layout.stretches, tracts.size, layout.caps, number, day,
  )
  caps_in_the_way_carry_over(lease, as_of, layout.grounds, tracts, number, lapse)
  acceptance_carries_over(lease, as_of, layout, decisions, number, lapse)
}

proof fn lapses_carry_over(
  lease: Lease,
  as_of: Date,
  layout: Layout,
  decisions: [Decision],
  tracts: [Tract],
  number: Int,
) {
  require is_laid_out_from(layout, lease, as_of), findings.are_of(decisions, lease, layout.today)
  require tracts.size == lease.tracts.size, 0 <= number < tracts.size
  require show_the_days_spent(tracts, layout)
  require has_its_lapses_in(tracts[number], layout, decisions, number)
  claim is_a_true_lapse(lease, as_of, tracts, number, tracts[number].lapse)
  claim every lapse in tracts[number].earlier_lapses {
    is_a_true_lapse(lease, as_of, tracts, number, lapse)
  } by {
    lapse_carries_over(lease, as_of, layout, decisions, tracts, number, lapse)
  }

  lapse_carries_over(lease, as_of, layout, decisions, tracts, number, tracts[number].lapse)
}

spec fn is_cleared_by(call: CloseCall, decision: Decision, tract: Int) -> Bool {
  findings.is_decided(decision, tract, :held)
    and decision.first <= call.from.day_number()
    and call.through.day_number() <= decision.last
}

spec fn is_cleared_from(call: CloseCall, decisions: [Decision], tract: Int) -> Bool {
  match call.cleared_by {
    some(id) => any decision in decisions {
      decision.id == id and is_cleared_by(call, decision, tract)
    }
    none => every decision in decisions { not is_cleared_by(call, decision, tract) }
  }
}

proof fn clearings_carry_over(
  lease: Lease,
  as_of: Date,
  decisions: [Decision],
  number: Int,
  calls: [CloseCall],
) {
  require 0 <= number < lease.tracts.size, findings.are_of(decisions, lease, as_of.day_number())
  require every call in calls { is_cleared_from(call, decisions, number) }
  claim every call in calls { is_fairly_cleared(lease, as_of, number, call) }
}

proof fn finding_carries_over(
  lease: Lease,
  as_of: Date,
  decisions: [Decision],
  number: Size,
  date: Date,
) {
  require number < lease.tracts.size, findings.are_of(decisions, lease, as_of.day_number())
  claim was_found_lapsed(lease, as_of, number, date)
    == findings.is_found_lapsed(decisions, number, date.day_number())
}

spec fn conflicts_follow_from(
  ids: [Text],
  layout: Layout,
  decisions: [Decision],
  tract: Int,
) -> Bool {
  layout.lives.get(tract) is some(life)
    and findings.are_the_conflicts(ids, decisions, tract, layout.start, life, layout.ratifications)
}

proof fn conflicts_carry_over(
  lease: Lease,
  as_of: Date,
  layout: Layout,
  decisions: [Decision],
  number: Int,
  tract: Tract,
) {
  spec start = lease.effective.day_number()
  spec today = as_of.day_number()

  require is_laid_out_from(layout, lease, as_of), findings.are_of(decisions, lease, today)
  require 0 <= number < lease.tracts.size
  require every day: Day {
    has_day(tract.periods, day) == layout.lives[number].holds(start, day)
  }

  require conflicts_follow_from(tract.conflicts, layout, decisions, number)

  claim lists_its_conflicts(lease, as_of, number, tract)

  ratifications_carry_over(lease, as_of, layout.grounds, number)
  prove every day: Int {
    timeline.is_ratified_on(layout.ratifications, number, day)
      == timeline.is_ratified_on(layout.grounds, number, day)
  }
}

spec fn shows_break(lapse: Lapse, days: Break, all: [Ground]) -> Bool {
  lapse.date.day_number() == days.lapse
    and lapse.revived_on is some(date)
    and date.day_number() == days.revival
    and lapse.revived_by is some(id)
    and days.holder < all.size
    and id == all[days.holder].record
}

proof fn life_carries_over(
  life: Life,
  all: [Ground],
  stretches: [Stretch],
  number: Int,
  tract: Tract,
) {
  require timeline.is_complete(stretches, number), timeline.cites_its_grounds(all, stretches)
  require timeline.revives_only_if_ratified(all, stretches)
  require life.is_of(stretches, number, stretches[0].first)
  require shows_its_days(tract.periods, all, stretches, number)
  require tract.lapse.date.day_number() == life.lapse and tract.lapse.revived_on is none
  require tract.earlier_lapses.size == life.breaks.size
  require every i, lapse in tract.earlier_lapses { shows_break(lapse, life.breaks[i], all) }
  claim is_held_but_for_its_lapses(stretches[0].first, tract)
  claim every lapse in tract.earlier_lapses {
    lapse.date.day_number() >= stretches[0].first
      and timeline.lapses_on(stretches, number, lapse.date.day_number())
      and is_revived_from(lapse, all, number)
  }
}

proof fn periods_end_in_order(periods: [Period]) {
  require never_overlap(periods), periods.size > 0
  claim every period in periods {
    period.through.day_number() <= periods[periods.size - 1].through.day_number()
  }

  if periods.size > 1 { periods_end_in_order(periods[..periods.size - 1]) }
}

proof fn last_period_ends_at_the_lapse(start: Int, tract: Tract) {
  require is_held_but_for_its_lapses(start, tract)
  claim ends_at_its_lapse(tract)

  if tract.periods.last() is some(period) {
    periods_end_in_order(tract.periods)
    prove has_day(tract.periods, period.through.day_number())
  }
}

proof fn earliest_warns_in_time(earliest: Date?, tracts: [Tract]) {
  require is_earliest_next_lapse(earliest, tracts)
  require every tract in tracts { warns_in_time(tract.next_lapse, tract.lapse.pay_by) }
  claim every tract in tracts { warns_in_time(earliest, tract.lapse.pay_by) }
}

spec fn shows_run(call: CloseCall, run: Run) -> Bool {
  call.from.day_number() == run.first and call.through.day_number() == run.last
}

proof fn close_calls_carry_over(
  call_days: CloseCallDays,
  stretches: [Stretch],
  number: Int,
  tract: Tract,
  today: Int,
) {
  require call_days.fit(stretches, number, today), tract.close_calls.size == call_days.past.size
  require every i, call in tract.close_calls { shows_run(call, call_days.past[i]) }
  require every day: Int {
    if timeline.is_held_on(stretches, number, day) {
      has_day(tract.periods, day) and day < tract.lapse.date.day_number()
    }
  }

  claim every call in tract.close_calls {
    is_on_held_days(call, tract.periods, today)
      and call.from.day_number() < tract.lapse.date.day_number()
  }

  claim if call_days.next is some(next) { today < next < tract.lapse.date.day_number() }

  prove every run in call_days.past { timeline.is_held_on(stretches, number, run.first) }
}

// What `needs_review` looks at.
spec fn is_flagged(tract: Tract, as_of: Date) -> Bool {
  tract.lapse.needs_review()
    or (any lapse in tract.earlier_lapses { lapse.needs_review() })
    or (tract.close_call is some(date) and date <= as_of)
    or tract.conflicts.size > 0
}

// A ratification is signed by the as-of date and no sooner than it begins, so every revival has
// come.
proof fn verdict_carries_over(lease: Lease, as_of: Date, number: Int, tract: Tract) {
  spec today = as_of.day_number()

  require lease.effective.day_number() <= today
  require is_held_but_for_its_lapses(lease.effective.day_number(), tract)
  require tract.lapse.has_come == (tract.lapse.date.day_number() <= today)
  require if tract.lapse.pay_by is not none {
    tract.lapse.has_come and tract.lapse.accepted_by is none
  }

  require every lapse in tract.earlier_lapses {
    lapse.has_come == (lapse.date.day_number() <= today)
      and lapse.pay_by is none
      and names_its_revival(lease, as_of, number, lapse)
  }

  require warns_of_its_close_call(tract, today)
  require every call in tract.close_calls { is_on_held_days(call, tract.periods, today) }

  claim has_day(tract.periods, today) == not tract.lapse.has_come
  claim is_flagged(tract, as_of) == has_open_question(tract, as_of)
}

proof fn days_carry_over(spans: [Ground], periods: [Period]) {
  require periods.size == spans.size
  require every i in 0..spans.size {
    periods[i].basis == spans[i].basis
      and periods[i].from.day_number() == spans[i].first
      and periods[i].through.day_number() == spans[i].last
  }

  claim every day: Int { has_day(periods, day) == timeline.has_day(spans, day) }
  claim every cap: Cap { days_held(periods, cap) == timeline.days_under(spans, cap) }
  claim every cap: Cap {
    every day: Int {
      has_day_under(periods, cap, day) == timeline.has_day_under(spans, cap, day)
    }
  }
}

// The periods show just the capped days that the stretches have for this tract.
spec fn shows_its_spending(
  periods: [Period],
  all: [Ground],
  stretches: [Stretch],
  tract: Int,
) -> Bool {
  every cap: Cap {
    every day: Int {
      has_day_under(periods, cap, day) == timeline.spends_on(all, stretches, tract, cap, day)
    }
  }
}

// Counting the tracts' capped days one by one gives the same total as adding up the stretches.
proof fn shared_days_are_spent(
  tracts: [Tract],
  all: [Ground],
  stretches: [Stretch],
  start: Int,
  cap: Cap,
  end: Int,
) {
  require timeline.skips_no_day(stretches, tracts.size, start)
  require every number, tract in tracts {
    shows_its_spending(tract.periods, all, stretches, number)
  }

  claim shared_days(tracts, cap, start, end) == timeline.days_spent_before(all, stretches, cap, end)

  prove every day in range_list(start, end) {
    is_any_held_under(tracts, cap, day) == timeline.is_spent_on(all, stretches, cap, day)
  }

  timeline.days_add_up(all, stretches, tracts.size, start, cap, end)
}
