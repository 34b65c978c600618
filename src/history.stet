// The library's entry point: what held each tract of a lease on every date, and when it lapses.
import json { Json }
import time { Date }
import ./close_calls
import ./findings { Decision }
import ./grounds { PastCalendar, SetAside }
import ./layout { Layout }
import ./lease { Days, Finding, Invalid, Lease, Name, Outcome, Ratification, reports_each_day_once }
import ./renewals
import ./timeline { Basis, Break, Cap, Caps, Day, CloseCallDays, Ground, Life, Run, Stretch }

part history_claims, history_rules, history_proofs

pub data History {
  lease: Name,
  as_of: Date,
  // The earliest of the tracts' next lapse dates. It's none if no tract has one.
  next_lapse: Date?,
  tracts: List<Tract>,
  caps: List<CapUse>,
  set_aside: List<SetAside>,
}

pub History is Json

// The periods run from the lease's start to the day before the last lapse, with a break only for
// each earlier one. Any days after the as-of date are held even if no more records arrive.
pub data Tract {
  name: Name,
  periods: List<Period>,
  // The lapses that a ratification ended, in order.
  earlier_lapses: List<Lapse> = [],
  lapse: Lapse,
  close_calls: List<CloseCall> = [],
  // The ids of the findings that it lapsed on a day that's shown as held, and isn't ratified.
  conflicts: List<Text> = [],
  // The first day of the first close call that isn't cleared, or else the first such day after the
  // as-of date.
  close_call: Date?,
  // The first close call after the as-of date, or else the lapse date. It's none once it has
  // lapsed, unless it's awaiting payment. Then it's the day after `pay_by`, or the day on which the
  // cap would run out if that's sooner.
  next_lapse: Date?,
}

// Days, both included, that one record holds under one clause.
pub data Period { from: Date, through: Date, basis: Basis, clause: Text, record: Text }

// A run of held days through the as-of date, both included. On any of them the tract lapses if its
// wells produced on the wrong days of their months.
pub data CloseCall {
  from: Date,
  through: Date,
  // The id of the finding that the tract was held on all of those days.
  cleared_by: Text? = none,
}

pub data Lapse {
  // The first day that nothing holds.
  date: Date,
  // True from that day on, and false for one that's still to come and can be avoided.
  has_come: Bool,
  // The caps without which a record would have held that day.
  caps_used_up: List<Cap>,
  // The ids of production records that begin on its unheld days.
  later_production: List<Text>,
  // The same, for drilling, stoppages and payments.
  later_records: List<Text>,
  // The id of the finding that it lapsed on that date, in spite of all those records.
  accepted_by: Text? = none,
  // For an earlier lapse, the day on which the tract is held again, and the ratification's id.
  revived_on: Date? = none,
  revived_by: Text? = none,
  // For the last lapse of a tract that's awaiting payment, the date on which the renewal is due.
  pay_by: Date? = none,
}

// How many days a capped clause had held by the as-of date.
pub data CapUse { cap: Cap, days_allowed: Days?, days_used: Days }

pub data NotBegun { effective: Date }

pub NotBegun is Shown {
  fn text(self) -> Text { "the lease doesn't begin until {@effective}" }
}

// Traces the lease from its records as they stood on `as_of`.
pub fn History.of(lease: Lease, as_of: Date) -> History fails Invalid | NotBegun | PastCalendar {
  // It answers for the whole lease on that date, and never for reports that share a day.
  claim if succeeds { result.as_of == as_of and has_every_tract(lease, result) }
  claim if succeeds { reports_each_day_once(lease.production) }

  // Every day shown as held names the clause and the record that hold it.
  claim if succeeds { cites_every_held_day(lease, result) }

  // Days held by idle-well payments, or by stoppages, never exceed their cap.
  claim if succeeds { exceeds_no_cap(lease, result) }
  claim if succeeds { counts_the_days_used(lease, result) }

  // A tract is held on every day until it lapses, and lapses only when nothing can hold it.
  claim if succeeds { skips_no_day(lease, result) }
  claim if succeeds { has_only_true_lapses(lease, result) }
  claim if succeeds { says_whether_all_is_held(result) }

  // Only a ratification revives a tract. Production that resumes is never kept from counsel.
  claim if succeeds { revives_only_by_ratification(lease, result) }
  claim if succeeds { holds_every_ratified_day(lease, result) }
  claim if succeeds { reviews_resumed_production(result) }

  // A tract is awaiting payment only while its renewal could still be on time.
  claim if succeeds { awaits_just_what_is_due(lease, result) }
  claim if succeeds { awaits_no_late_payment(result) }

  // An office that acts before the lease's next lapse date misses no date to pay by.
  claim if succeeds { gives_the_next_lapse_dates(result) }
  claim if succeeds { warns_of_every_date_to_pay_by(result) }

  // Counsel's finding of a lapse is never undone in silence, by a held day or a newer record.
  claim if succeeds { lists_just_the_conflicts(lease, result) }
  claim if succeeds { reviews_every_conflict(lease, result) }
  claim if succeeds { heeds_every_finding_of_a_lapse(lease, result) }

  // A close call or a lapse needs review until it's settled.
  claim if succeeds { shows_close_calls_fairly(lease, result) }
  claim if succeeds { reviews_just_what_is_open(result) }

  start = lease.effective.day_number()
  today = as_of.day_number()
  if today < start { fail NotBegun { effective: lease.effective } }

  evidence = grounds.gather(lease, as_of)
  layout = Layout(evidence.grounds, lease.tracts.size, start, today, caps_of(lease))
  decisions = findings.read(lease, today)
  tracts = tracts_of(lease, layout, decisions)
  set_aside = evidence.set_aside + findings.set_aside(decisions, tracts)
  next_lapse = tracts.filter_map(tract => tract.next_lapse).min()
  caps = cap_uses(lease, layout)
  history = History { lease: lease.id, as_of, next_lapse, tracts, caps, set_aside }

  proof rules_carry_over(lease, layout, decisions, history)
  proof earliest_warns_in_time(next_lapse, history.tracts)
  history
}

// What legal review can be asked about. The first that applies is the main one.
internal table Question | text: Str {
  last_lapse            | "an apparent lapse"
  earlier_lapse         | "an earlier lapse"
  close_call            | "a close call"
  conflict              | "a conflicting finding"
}

pub fn History.needs_review(self) -> Bool {
  claim result == any tract in @tracts { is_flagged(tract, @as_of) }

  @tracts.any(tract => tract.main_question(@as_of) is not none)
}

internal fn History.main_question(self) -> Question? {
  claim (result is not none) == @needs_review()

  @tracts.filter_map(tract => tract.main_question(@as_of)).min_by(question => Int(question))
}

fn Tract.main_question(self, as_of: Date) -> Question? {
  claim (result is not none) == is_flagged(self, as_of)

  if @lapse.needs_review() { return :last_lapse }
  if @earlier_lapses.any(lapse => lapse.needs_review()) { return :earlier_lapse }

  // A history that's read from JSON may have `close_call` and no `close_calls`.
  if @past_close_call(as_of) is not none { return :close_call }
  if @conflicts.is_empty() { none } else { :conflict }
}

// An open close call needs review. A tract's first one gives it its `close_call`.
internal fn CloseCall.is_open(self) -> Bool { @cleared_by is none }

// Whether every tract is held on the as-of date. One that's awaiting payment isn't.
pub fn History.is_all_held(self) -> Bool { @tracts.all(tract => not tract.lapse.has_come) }

pub fn History.is_awaiting_payment(self) -> Bool {
  claim result == any tract in @tracts { tract.lapse.pay_by is not none }

  @tracts.any(tract => tract.lapse.pay_by is not none)
}

// Once a tract is revived, all that's left to review is what happened while it was unheld. While
// it's awaiting payment, there's only any production that resumed, which must never go unflagged.
pub fn Lapse.needs_review(self) -> Bool {
  if @pay_by is not none { return not @later_production.is_empty() }

  lists_any = not @later_production.is_empty() or not @later_records.is_empty()
  @has_come and @accepted_by is none and (@revived_on is none or lists_any)
}

// Returns all of its lapses, in order.
pub fn Tract.lapses(self) -> List<Lapse> { @earlier_lapses + [@lapse] }

// Returns the period that ends on the day before its last lapse.
internal fn Tract.last_period(self) -> Period {
  @periods.last() else panic("the primary term holds every tract")
}

pub fn Tract.past_close_call(self, as_of: Date) -> Date? {
  if @close_call is some(date) and date <= as_of { date } else { none }
}

// Returns none for a date before the lease's start, or while the tract is lapsed.
pub fn Tract.held_on(self, date: Date) -> Period? {
  claim match result {
    some(period) => @periods.has(period) and period.from <= date <= period.through
    none => every period in @periods { date < period.from or period.through < date }
  }

  @periods.first_where(period => period.from <= date <= period.through)
}

fn caps_of(lease: Lease) -> Caps {
  claim every cap: Cap { result.days(cap) == limit_of(lease, cap) }

  Caps {
    stoppages: lease.clauses.stoppages?.cap_days,
    idle_payments: lease.clauses.idle_payments?.cap_days,
  }
}

fn period_of(span: Ground) -> Period {
  Period {
    from: Date.from_day_number(span.first),
    through: Date.from_day_number(span.last),
    basis: span.basis,
    clause: span.clause,
    record: span.record,
  }
}

fn periods_of(all: [Ground], stretches: [Stretch], tract: Size) -> List<Period> {
  proved require timeline.is_complete(stretches, tract), timeline.cites_its_grounds(all, stretches)
  claim shows_its_days(result, all, stretches, tract)

  spans = timeline.spans_of(all, stretches, tract)
  periods = spans.map(span => period_of(span))
  proof days_carry_over(spans, periods)
  periods
}

fn tracts_of(lease: Lease, layout: Layout, decisions: [Decision]) -> List<Tract> {
  proved require layout.is_well_formed(), layout.lives.size == lease.tracts.size
  claim result.size == lease.tracts.size
  claim every number, tract in result {
    tract_follows_from(tract, lease, layout, decisions, number)
  }

  call_days = close_calls.find(lease, layout)
  paid_days = layout.days_used(:idle_payments)
  List.filled_by(lease.tracts.size, number => {
    tract_of(lease, layout, decisions, number, call_days[number], paid_days)
  })
}

// `paid_days` is how many days idle-well payments had held by today.
fn tract_of(
  lease: Lease,
  layout: Layout,
  decisions: [Decision],
  number: Size,
  call_days: CloseCallDays,
  paid_days: Days,
) -> Tract {
  proved require layout.is_well_formed(), number < layout.lives.size, number < lease.tracts.size
  proved require call_days.fit(layout.stretches, number, layout.today)
  proved require paid_days == days_paid(layout)
  claim tract_follows_from(result, lease, layout, decisions, number)

  life = layout.lives[number]
  calls = call_days.past.map(run => close_call_of(decisions, number, run))
  open = calls.first_where(call => call.is_open())
  periods = periods_of(layout.grounds, layout.stretches, number)
  pay_by = if findings.is_found_lapsed(decisions, number, life.lapse) {
    none
  } else {
    renewals.pay_by(lease, periods, life.lapse, paid_days, layout.today)
  }

  tract = Tract {
    name: lease.tracts[number],
    periods,
    earlier_lapses: life.breaks.map(each => earlier_lapse_of(layout, decisions, number, each)),
    lapse: Lapse { ..lapse_of(layout, decisions, number, life.lapse, none), pay_by },
    close_calls: calls,
    conflicts: findings.conflicting(decisions, number, layout.start, life, layout.ratifications),
    close_call: open?.from else call_days.next.map(day => Date.from_day_number(day)),
    next_lapse: match pay_by {
      some(due) => renewals.next_lapse(lease, due, life.lapse, paid_days)
      none => next_lapse_of(call_days.next, life.lapse, layout.today)
    },
  }

  proof life_carries_over(life, layout.grounds, layout.stretches, number, tract)
  proof last_period_ends_at_the_lapse(layout.start, tract)
  proof close_calls_carry_over(call_days, layout.stretches, number, tract, layout.today)
  tract
}

fn earlier_lapse_of(layout: Layout, decisions: [Decision], tract: Size, days: Break) -> Lapse {
  proved require layout.is_well_formed()
  claim shows_break(result, days, layout.grounds)
  claim lapse_follows_from(result, layout, decisions, tract) and result.pay_by is none

  lapse = lapse_of(layout, decisions, tract, days.lapse, days.revival)
  Lapse { ..lapse, revived_by: layout.grounds[days.holder].record }
}

fn lapse_of(layout: Layout, decisions: [Decision], tract: Size, day: Day, revival: Day?) -> Lapse {
  proved require layout.is_well_formed()
  claim result.date.day_number() == day and result.revived_on?.day_number() == revival
  claim lapse_follows_from(result, layout, decisions, tract) and result.pay_by is none

  later = timeline.begun_after(layout.grounds, day, revival).filter(ground => {
    ground.basis is :production | :drilling | :stoppage | :idle_payment and ground.reaches(tract)
  })

  lapse = Lapse {
    date: Date.from_day_number(day),
    has_come: day <= layout.today,
    caps_used_up: timeline.caps_in_the_way(layout.capped, tract, day),
    later_production: later.filter(each => each.basis is :production).map(each => each.record),
    later_records: later.filter(each => each.basis is not :production).map(each => each.record),
    accepted_by: findings.accepting(decisions, tract, day, later),
    revived_on: revival.map(first => Date.from_day_number(first)),
  }

  prove every ground in later {
    has_ground_by(layout.grounds, tract, ground.record, ground.first)
  }

  prove every record in lapse.later_production {
    any ground in later { ground.record == record }
  }

  prove every record in lapse.later_records {
    any ground in later { ground.record == record }
  }

  proof listed_records_carry_over(lapse, decisions, layout.grounds, later, tract)
  lapse
}

fn close_call_of(decisions: [Decision], tract: Size, run: Run) -> CloseCall {
  claim shows_run(result, run) and is_cleared_from(result, decisions, tract)

  CloseCall {
    from: Date.from_day_number(run.first),
    through: Date.from_day_number(run.last),
    cleared_by: findings.clearing(decisions, tract, run),
  }
}

fn next_lapse_of(next_close_call: Day?, lapse: Day, today: Day) -> Date? {
  if lapse <= today { none } else { Date.from_day_number(next_close_call else lapse) }
}

fn cap_uses(lease: Lease, layout: Layout) -> List<CapUse> {
  Cap.all
    .filter(cap => match cap {
      :stoppages => lease.clauses.stoppages is not none
      :idle_payments => lease.clauses.idle_payments is not none
    })
    .map(cap => CapUse {
      cap,
      days_allowed: layout.caps.days(cap),
      days_used: layout.days_used(cap),
    })
}
