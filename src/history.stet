// The library's entry point: what held each tract of a lease on every date, and when it lapses.
import json { Json }
import time { Date }
import ./close_calls
import ./findings { Decision }
import ./grounds { PastCalendar, SetAside }
import ./layout { Layout }
import ./lease { Days, Finding, Invalid, Lease, Name, Outcome, Ratification, reports_each_day_once }
import ./renewals
import ./timeline { Basis, Break, Cap, Caps, Day, Gaps, Ground, Life, Run, Stretch }

part history_rules, history_proofs

pub data History {
  lease: Name,
  as_of: Date,
  // The earliest of the tracts' next lapse dates. It's none if no tract has one.
  next_lapse: Date?,
  tracts: List<Tract>,
  caps: List<CapUse>,
  set_aside: List<SetAside>,
}

pub History is Json

// The periods run from the lease's start to the day before the last lapse, with a break only for
// each earlier one. Any days after the as-of date are held even if no more records arrive.
pub data Tract {
  name: Name,
  periods: List<Period>,
  // The lapses that a ratification ended, in order.
  earlier_lapses: List<Lapse> = [],
  lapse: Lapse,
  close_calls: List<CloseCall> = [],
  // The ids of the findings that it lapsed on a day that's shown as held, and isn't ratified.
  conflicts: List<Text> = [],
  // The first day of the first close call that isn't cleared, or else the first such day after the
  // as-of date.
  close_call: Date?,
  // The first close call after the as-of date, or else the lapse date. It's none once it has
  // lapsed, unless it's awaiting payment. Then it's the day after `pay_by`, or the day on which the
  // cap would run out if that's sooner.
  next_lapse: Date?,
}

// Days, both included, that one record holds under one clause.
pub data Period { from: Date, through: Date, basis: Basis, clause: Text, record: Text }

// A run of held days through the as-of date, both included. On any of them the tract lapses if its
// wells produced on the wrong days of their months.
pub data CloseCall {
  from: Date,
  through: Date,
  // The id of the finding that the tract was held on all of those days.
  cleared_by: Text? = none,
}

pub data Lapse {
  // The first day that nothing holds.
  date: Date,
  // True from that day on, and false for one that's still to come and can be avoided.
  has_come: Bool,
  // The caps without which a record would have held that day.
  caps_used_up: List<Cap>,
  // The ids of production records that begin on its unheld days.
  later_production: List<Text>,
  // The same, for drilling, stoppages and payments.
  later_records: List<Text>,
  // The id of the finding that it lapsed on that date, in spite of all those records.
  accepted_by: Text? = none,
  // For an earlier lapse, the day on which the tract is held again, and the ratification's id.
  revived_on: Date? = none,
  revived_by: Text? = none,
  // For the last lapse of a tract that's awaiting payment, the date on which the renewal is due.
  pay_by: Date? = none,
}

// How many days a capped clause had held by the as-of date.
pub data CapUse { cap: Cap, days_allowed: Days?, days_used: Days }

pub data NotBegun { effective: Date }

pub NotBegun is Shown {
  fn text(self) -> Text { "the lease doesn't begin until {@effective}" }
}

// Traces the lease from its records as they stood on `as_of`.
pub fn History.of(lease: Lease, as_of: Date) -> History fails Invalid | NotBegun | PastCalendar {
  claim if succeeds {
    result.as_of == as_of and result.tracts.size == lease.tracts.size
  }

  claim if succeeds {
    every number, tract in result.tracts { tract.name == lease.tracts[number] }
  }

  claim if succeeds {
    every tract in result.tracts {
      is_held_but_for_its_lapses(lease.effective.day_number(), tract)
    }
  }

  claim if succeeds {
    every number, tract in result.tracts {
      is_held_while_ratified(lease, as_of, number, tract)
        and is_revived_only_if_ratified(lease, as_of, number, tract)
        and every lapse in tract.earlier_lapses { names_its_revival(lease, as_of, number, lapse) }
    }
  }

  claim if succeeds {
    every number, tract in result.tracts { cites_the_lease(lease, as_of, number, tract) }
  }

  claim if succeeds {
    every tract in result.tracts { keeps_the_caps(lease, tract) }
  }

  claim if succeeds { reports_each_day_once(lease.production) }
  claim if succeeds { share_the_caps(lease, result.tracts) }
  claim if succeeds { counts_the_days_used(lease, result) }

  claim if succeeds {
    every number, tract in result.tracts {
      is_a_true_lapse(lease, as_of, result.tracts, number, tract.lapse)
        and every lapse in tract.earlier_lapses {
          is_a_true_lapse(lease, as_of, result.tracts, number, lapse)
        }
    }
  }

  claim if succeeds {
    every number, tract in result.tracts {
      every call in tract.close_calls {
        is_on_held_days(call, tract.periods, as_of.day_number())
          and is_fairly_cleared(lease, as_of, number, call)
      }
    }
  }

  claim if succeeds {
    every number, tract in result.tracts { lists_its_conflicts(lease, as_of, number, tract) }
  }

  claim if succeeds {
    result.needs_review() == any tract in result.tracts { has_open_question(tract, as_of) }
  }

  claim if succeeds {
    every number, tract in result.tracts {
      awaits_just_when_due(lease, as_of, result.tracts, number, tract)
    }
  }

  // The office is never given a date to pay by that has passed.
  claim if succeeds {
    every tract in result.tracts {
      if tract.lapse.pay_by is some(date) { as_of.day_number() <= date.day_number() }
    }
  }

  // Production that resumes after a lapse is never kept from counsel, whatever is awaited.
  claim if succeeds {
    every tract in result.tracts {
      if tract.lapse.has_come and tract.lapse.later_production.size > 0 {
        tract.lapse.accepted_by is not none or result.needs_review()
      }
    }
  }

  // Counsel's finding of a lapse is never overruled in silence.
  claim if succeeds {
    every number, tract in result.tracts {
      every finding in lease.findings {
        if is_overruled(lease, as_of, finding, number, tract.periods) { result.needs_review() }
      }
    }
  }

  // Nor is it undone by a newer record: the lapse stays accepted, or else goes back to counsel.
  claim if succeeds {
    every number, tract in result.tracts { heeds_its_finding(lease, as_of, number, tract.lapse) }
  }

  claim if succeeds {
    result.is_all_held()
      == every tract in result.tracts { has_day(tract.periods, as_of.day_number()) }
  }

  claim if succeeds {
    every tract in result.tracts { warns_of_its_close_call(tract, as_of.day_number()) }
  }

  claim if succeeds {
    every tract in result.tracts { has_its_next_lapse(tract, as_of.day_number()) }
  }

  claim if succeeds { is_earliest_next_lapse(result.next_lapse, result.tracts) }

  // An office that acts before the lease's next lapse date misses no date to pay by.
  claim if succeeds {
    every tract in result.tracts { warns_in_time(result.next_lapse, tract.lapse.pay_by) }
  }

  start = lease.effective.day_number()
  today = as_of.day_number()
  if today < start { fail NotBegun { effective: lease.effective } }

  evidence = grounds.gather(lease, as_of)
  layout = Layout(evidence.grounds, lease.tracts.size, start, today, caps_of(lease))
  decisions = findings.read(lease, today)
  tracts = tracts_of(lease, layout, decisions)

  prove every tract in 0..tracts.size { cites_the_lease(lease, as_of, tract, tracts[tract]) } by {
    backing_carries_over(lease, as_of, layout.grounds, tract, tracts[tract])
  }

  prove every cap: Cap {
    every end: Int {
      shared_days(tracts, cap, start, end)
        == timeline.days_spent_before(layout.grounds, layout.stretches, cap, end)
    }
  } by {
    shared_days_are_spent(tracts, layout.grounds, layout.stretches, start, cap, end)
  }

  prove every number, tract in tracts { is_held_while_ratified(lease, as_of, number, tract) } by {
    ratified_days_carry_over(lease, as_of, layout.grounds, number, tract)
  }

  prove every number, tract in tracts {
    is_revived_only_if_ratified(lease, as_of, number, tract)
      and every lapse in tract.earlier_lapses { names_its_revival(lease, as_of, number, lapse) }
  } by {
    revivals_carry_over(lease, as_of, layout.grounds, number, tract)
  }

  prove every number, tract in tracts {
    is_a_true_lapse(lease, as_of, tracts, number, tract.lapse)
      and every lapse in tract.earlier_lapses {
        is_a_true_lapse(lease, as_of, tracts, number, lapse)
      }
  } by {
    lapses_carry_over(lease, as_of, layout, decisions, tracts, number)
  }

  prove every number, tract in tracts {
    every call in tract.close_calls { is_fairly_cleared(lease, as_of, number, call) }
  } by {
    clearings_carry_over(lease, as_of, decisions, number, tract.close_calls)
  }

  prove every number, tract in tracts { lists_its_conflicts(lease, as_of, number, tract) } by {
    conflicts_carry_over(lease, as_of, layout, decisions, number, tract)
  }

  prove every number, tract in tracts {
    every finding in lease.findings {
      if is_overruled(lease, as_of, finding, number, tract.periods) { tract.conflicts.size > 0 }
    }
  }

  prove every number, tract in tracts {
    was_found_lapsed(lease, as_of, number, tract.lapse.date)
      == findings.is_found(decisions, number, layout.lives[number].lapse)
  } by {
    finding_carries_over(lease, as_of, decisions, number, tract.lapse.date)
  }

  prove every number, tract in tracts {
    has_day(tract.periods, today) == not tract.lapse.has_come
      and is_flagged(tract, as_of) == has_open_question(tract, as_of)
  } by {
    verdict_carries_over(lease, as_of, number, tract)
  }

  next_lapse = tracts.filter_map(tract => tract.next_lapse).min()
  proof earliest_warns_in_time(next_lapse, tracts)
  History {
    lease: lease.id,
    as_of,
    next_lapse,
    tracts,
    caps: cap_uses(lease, layout),
    set_aside: evidence.set_aside + findings.set_aside(decisions, tracts),
  }
}

// What legal review can be asked about. The first that applies is the main one.
internal table Question | text: Str {
  last_lapse            | "an apparent lapse"
  earlier_lapse         | "an earlier lapse"
  close_call            | "a close call"
  conflict              | "a conflicting finding"
}

pub fn History.needs_review(self) -> Bool {
  claim result == any tract in @tracts { is_flagged(tract, @as_of) }

  @tracts.any(tract => tract.main_question(@as_of) is not none)
}

internal fn History.main_question(self) -> Question? {
  claim (result is not none) == @needs_review()

  @tracts.filter_map(tract => tract.main_question(@as_of)).min_by(question => Int(question))
}

fn Tract.main_question(self, as_of: Date) -> Question? {
  claim (result is not none) == is_flagged(self, as_of)

  if @lapse.needs_review() { return :last_lapse }
  if @earlier_lapses.any(lapse => lapse.needs_review()) { return :earlier_lapse }

  // A history that's read from JSON may have `close_call` and no `close_calls`.
  if @past_close_call(as_of) is not none { return :close_call }
  if @conflicts.is_empty() { none } else { :conflict }
}

// An open close call needs review. A tract's first one gives it its `close_call`.
internal fn CloseCall.is_open(self) -> Bool { @cleared_by is none }

// Whether every tract is held on the as-of date. One that's awaiting payment isn't.
pub fn History.is_all_held(self) -> Bool { @tracts.all(tract => not tract.lapse.has_come) }

pub fn History.is_awaiting_payment(self) -> Bool {
  claim result == any tract in @tracts { tract.lapse.pay_by is not none }

  @tracts.any(tract => tract.lapse.pay_by is not none)
}

// Once a tract is revived, all that's left to review is what happened while it was unheld. While
// it's awaiting payment, there's only any production that resumed, which must never go unflagged.
pub fn Lapse.needs_review(self) -> Bool {
  if @pay_by is not none { return not @later_production.is_empty() }

  lists_any = not @later_production.is_empty() or not @later_records.is_empty()
  @has_come and @accepted_by is none and (@revived_on is none or lists_any)
}

// Returns all of its lapses, in order.
pub fn Tract.lapses(self) -> List<Lapse> { @earlier_lapses + [@lapse] }

// Returns the period that ends on the day before its last lapse.
internal fn Tract.last_period(self) -> Period {
  @periods.last() else panic("the primary term holds every tract")
}

pub fn Tract.past_close_call(self, as_of: Date) -> Date? {
  if @close_call is some(date) and date <= as_of { date } else { none }
}

// Returns none for a date before the lease's start, or while the tract is lapsed.
pub fn Tract.held_on(self, date: Date) -> Period? {
  claim match result {
    some(period) => @periods.has(period) and period.from <= date <= period.through
    none => every period in @periods { date < period.from or period.through < date }
  }

  @periods.first_where(period => period.from <= date <= period.through)
}

fn caps_of(lease: Lease) -> Caps {
  claim every cap: Cap { result.days(cap) == limit_of(lease, cap) }

  Caps {
    stoppages: lease.clauses.stoppages?.cap_days,
    idle_payments: lease.clauses.idle_payments?.cap_days,
  }
}

fn period_of(span: Ground) -> Period {
  Period {
    from: Date.from_day_number(span.first),
    through: Date.from_day_number(span.last),
    basis: span.basis,
    clause: span.clause,
    record: span.record,
  }
}

fn periods_of(all: [Ground], stretches: [Stretch], tract: Size) -> List<Period> {
  proved require timeline.is_complete(stretches, tract), timeline.cites_its_grounds(all, stretches)
  claim shows_its_days(result, all, stretches, tract)

  spans = timeline.spans_of(all, stretches, tract)
  periods = spans.map(span => period_of(span))
  proof days_carry_over(spans, periods)
  periods
}

fn tracts_of(lease: Lease, layout: Layout, decisions: [Decision]) -> List<Tract> {
  proved require layout.is_well_formed(), layout.lives.size == lease.tracts.size
  claim result.size == lease.tracts.size
  claim every number, tract in result {
    tract_follows_from(tract, lease, layout, decisions, number)
  }

  gaps = close_calls.find(lease, layout)
  paid_days = layout.days_used(:idle_payments)
  List.filled_by(lease.tracts.size, number => {
    tract_of(lease, layout, decisions, number, gaps[number], paid_days)
  })
}

// `paid_days` is how many days idle-well payments had held by today.
fn tract_of(
  lease: Lease,
  layout: Layout,
  decisions: [Decision],
  number: Size,
  gaps: Gaps,
  paid_days: Days,
) -> Tract {
  proved require layout.is_well_formed(), number < layout.lives.size, number < lease.tracts.size
  proved require gaps.fit(layout.stretches, number, layout.today)
  proved require paid_days == days_paid(layout)
  claim tract_follows_from(result, lease, layout, decisions, number)

  life = layout.lives[number]
  calls = gaps.past.map(run => close_call_of(decisions, number, run))
  open = calls.first_where(call => call.is_open())
  periods = periods_of(layout.grounds, layout.stretches, number)
  pay_by = if findings.is_found(decisions, number, life.lapse) {
    none
  } else {
    renewals.pay_by(lease, periods, life.lapse, paid_days, layout.today)
  }

  tract = Tract {
    name: lease.tracts[number],
    periods,
    earlier_lapses: life.breaks.map(each => earlier_lapse_of(layout, decisions, number, each)),
    lapse: Lapse { ..lapse_of(layout, decisions, number, life.lapse, none), pay_by },
    close_calls: calls,
    conflicts: findings.conflicting(decisions, number, layout.start, life, layout.ratifications),
    close_call: open?.from else gaps.next.map(day => Date.from_day_number(day)),
    next_lapse: match pay_by {
      some(due) => renewals.next_lapse(lease, due, life.lapse, paid_days)
      none => next_lapse_of(gaps.next, life.lapse, layout.today)
    },
  }

  proof life_carries_over(life, layout.grounds, layout.stretches, number, tract)
  proof last_period_ends_at_the_lapse(layout.start, tract)
  proof gaps_carry_over(gaps, layout.stretches, number, tract, layout.today)
  tract
}

fn earlier_lapse_of(layout: Layout, decisions: [Decision], tract: Size, days: Break) -> Lapse {
  proved require layout.is_well_formed()
  claim shows_break(result, days, layout.grounds)
  claim lapse_follows_from(result, layout, decisions, tract) and result.pay_by is none

  lapse = lapse_of(layout, decisions, tract, days.lapse, days.revival)
  Lapse { ..lapse, revived_by: layout.grounds[days.holder].record }
}

fn lapse_of(layout: Layout, decisions: [Decision], tract: Size, day: Day, revival: Day?) -> Lapse {
  proved require layout.is_well_formed()
  claim result.date.day_number() == day and result.revived_on?.day_number() == revival
  claim lapse_follows_from(result, layout, decisions, tract) and result.pay_by is none

  later = timeline.begun_after(layout.grounds, day, revival).filter(ground => {
    ground.basis is :production | :drilling | :stoppage | :idle_payment and ground.reaches(tract)
  })

  lapse = Lapse {
    date: Date.from_day_number(day),
    has_come: day <= layout.today,
    caps_used_up: timeline.caps_in_the_way(layout.capped, tract, day),
    later_production: later.filter(each => each.basis is :production).map(each => each.record),
    later_records: later.filter(each => each.basis is not :production).map(each => each.record),
    accepted_by: findings.accepting(decisions, tract, day, later),
    revived_on: revival.map(first => Date.from_day_number(first)),
  }

  prove every ground in later {
    has_ground_by(layout.grounds, tract, ground.record, ground.first)
  }

  prove every record in lapse.later_production {
    any ground in later { ground.record == record }
  }

  prove every record in lapse.later_records {
    any ground in later { ground.record == record }
  }

  proof listed_records_carry_over(lapse, decisions, layout.grounds, later, tract)
  lapse
}

fn close_call_of(decisions: [Decision], tract: Size, run: Run) -> CloseCall {
  claim shows_run(result, run) and is_cleared_from(result, decisions, tract)

  CloseCall {
    from: Date.from_day_number(run.first),
    through: Date.from_day_number(run.last),
    cleared_by: findings.clearing(decisions, tract, run),
  }
}

fn next_lapse_of(next_gap: Day?, lapse: Day, today: Day) -> Date? {
  if lapse <= today { none } else { Date.from_day_number(next_gap else lapse) }
}

fn cap_uses(lease: Lease, layout: Layout) -> List<CapUse> {
  Cap.all
    .filter(cap => match cap {
      :stoppages => lease.clauses.stoppages is not none
      :idle_payments => lease.clauses.idle_payments is not none
    })
    .map(cap => CapUse {
      cap,
      days_allowed: layout.caps.days(cap),
      days_used: layout.days_used(cap),
    })
}
