// A slow model that asks every record about every day. It shares only types with the real code.
import time { Date }
import ./grounds { Reason, SetAside }
import ./history { CloseCall, History, Lapse, Tract }
import ./lease { Finding, Grace, Lease, Outcome, Production, ProductionClause }
import ./random_leases {
  contested_lease, random_lease, ratified_lease, renewing_lease, reviewed_lease,
  stop_and_start_lease,
}
import ./samples { first_day, last_day }
import ./timeline { Basis, Cap }

data Holder { basis: Basis, clause: Text, record: Text }

// A record that its clause accepts, with the days that it holds by itself.
data Accepted { holder: Holder, grace: Grace?, tracts: List<Text>, from: Date, through: Date }

fn next_day(date: Date) -> Date { date.plus_days(1) else panic("within the calendar") }

// The last day before the calendar reaches the same day number, that many months on.
fn end_of_months(from: Date, months: Int) -> Date {
  var last = from
  loop {
    next = next_day(last)
    if (next.year * 12 + next.month, next.day) >= (from.year * 12 + from.month + months, from.day) {
      return last
    }

    last = next
  }
}

fn served(lease: Lease, well: Str) -> List<Text> {
  lease.wells.filter(each => each.id == well).flat_map(each => each.tracts.map(name => "{name}"))
}

fn is_too_little(lease: Lease, as_of: Date, record: Production, clause: ProductionClause) -> Bool {
  added = lease.production
    .filter(each => each.well == record.well and each.month == record.month)
    .filter(each => first_day(each) <= as_of and last_day(each) >= lease.effective)
  volumes = [
    (added.sum(each => each.barrels.units), clause.minimum_barrels.units),
    (added.sum(each => each.mcf.units), clause.minimum_mcf.units),
  ]
  (record.barrels == 0 and record.mcf == 0)
    or volumes.all(((volume, minimum)) => volume == 0 or volume < minimum)
}

fn accepted(lease: Lease, as_of: Date) -> List<Accepted> {
  term = lease.clauses.primary_term
  var all: List<Accepted> = [
    Accepted {
      holder: Holder { basis: :primary_term, clause: term.name, record: lease.id },
      grace: none,
      tracts: lease.tracts.map(name => "{name}"),
      from: lease.effective,
      through: end_of_months(lease.effective, term.months),
    },
  ]

  for record in lease.production {
    clause = lease.clauses.production else break
    if is_too_little(lease, as_of, record, clause) { continue }
    holder = Holder { basis: :production, clause: clause.name, record: record.id }
    from = record.from else record.month.first_day()
    through = min(record.through else record.month.last_day(), as_of)
    all.push(Accepted {
      holder,
      grace: clause.grace,
      tracts: served(lease, record.well),
      from,
      through,
    })
  }

  for record in lease.drilling {
    clause = lease.clauses.drilling else break
    holder = Holder { basis: :drilling, clause: clause.name, record: record.id }
    tracts = served(lease, record.well)
    through = min(record.through else as_of, as_of)
    all.push(Accepted { holder, grace: clause.grace, tracts, from: record.from, through })
  }

  for record in lease.stoppages {
    clause = lease.clauses.stoppages else break
    holder = Holder { basis: :stoppage, clause: clause.name, record: record.id }
    tracts = record.tracts.map(name => "{name}")
    through = min(record.through else as_of, as_of)
    all.push(Accepted { holder, grace: clause.grace, tracts, from: record.from, through })
  }

  for record in lease.idle_payments {
    clause = lease.clauses.idle_payments else break
    is_late = time.days_between(record.from, record.paid) > clause.days_to_pay
    if is_late or record.amount < clause.amount or record.paid > as_of { continue }
    holder = Holder { basis: :idle_payment, clause: clause.name, record: record.id }
    tracts = served(lease, record.well)
    through = end_of_months(record.from, clause.months)
    all.push(Accepted { holder, grace: clause.grace, tracts, from: record.from, through })
  }

  for record in lease.ratifications {
    if record.signed > as_of { continue }
    holder = Holder { basis: :ratification, clause: record.clause, record: record.id }
    tracts = record.tracts.map(name => "{name}")
    all.push(Accepted { holder, grace: none, tracts, from: record.from, through: record.through })
  }

  all.filter(each => each.from <= each.through and each.through >= lease.effective)
}

fn Accepted.holder_on(self, date: Date) -> Holder? {
  if @from <= date <= @through { return @holder }
  grace = try @grace
  if not (1 <= time.days_between(@through, date) <= grace.days) { return none }
  basis = Basis.from_name("{@holder.basis.name}_grace") else panic("it has a grace period")
  Holder { ..@holder, basis, clause: grace.name }
}

table usual_preference(basis: Basis) -> Int {
  :primary_term       => 0
  :ratification       => 1
  :production         => 2
  :drilling           => 3
  :production_grace   => 4
  :drilling_grace     => 5
  :stoppage           => 6
  :stoppage_grace     => 7
  :idle_payment       => 8
  :idle_payment_grace => 9
}

table cap_for(basis: Basis) -> Cap? {
  :stoppage or :stoppage_grace         => :stoppages
  :idle_payment or :idle_payment_grace => :idle_payments
  else                                 => none
}

fn limit(lease: Lease, cap: Cap) -> Size? {
  match cap {
    :stoppages => lease.clauses.stoppages?.cap_days
    :idle_payments => lease.clauses.idle_payments?.cap_days
  }
}

// Payments come before stoppages just where stoppages have a cap and payments have none.
fn preference(lease: Lease, basis: Basis) -> Int {
  pays_first = limit(lease, :stoppages) is not none and limit(lease, :idle_payments) is none
  usual_preference(basis) + if pays_first and cap_for(basis) == :stoppages { 4 } else { 0 }
}

// The calendar days on which each cap was used.
type Used { days: Set<(Cap, Date)> = Set() }

fn Used.before(self, cap: Cap, date: Date) -> Int {
  @days.count(day => day.0 == cap and day.1 < date)
}

fn Used.allows(self, lease: Lease, basis: Basis, date: Date) -> Bool {
  cap = cap_for(basis) else return true
  limit(lease, cap) is not some(days) or @before(cap, date) < days
}

// The ways that a record's days may really have fallen. For a monthly report it's enough to try the
// earliest and the latest, since a day that both hold is held by any in between.
fn Accepted.readings(self, lease: Lease, all: [Accepted], as_of: Date) -> List<Accepted> {
  report = lease.production.first_where(each => each.id == @holder.record) else return [self]
  counted = lease.production.filter(each => {
    each.well == report.well and all.any(other => other.holder.record == each.id)
  })

  was_running = counted.any(each => next_day(last_day(each)) == @from)
  runs_on = counted.any(each => first_day(each) == next_day(@through))
  is_as_of_month = report.month == as_of.year_month()
  var ends: List<Date> = [@through]
  if report.through is none and not runs_on {
    ends = @from.through(@through).filter(through => {
      not is_as_of_month or (Accepted { ..self, through }).holder_on(as_of) is not none
    })
  }

  latest_start = if report.from is none and not was_running { @through } else { @from }
  [Accepted { ..self, through: ends[0] }, Accepted { ..self, from: latest_start }]
}

// The days on which each tract is shown as held, but isn't sure to be. A cap is taken to be spent
// on every day that a tract might need it: while it's held, and from any lapse that it has
// outlived.
fn doubts(
  lease: Lease,
  readings: [List<Accepted>],
  history: History,
  outlived: Map<Text, Date>,
) -> List<(Text, Date)> {
  var used = Used {}, in_doubt = List<(Text, Date)>()
  end = history.tracts.map(tract => tract.lapse.date).max() else return in_doubt
  for date in lease.effective.through(end) {
    for tract in history.tracts {
      name = "{tract.name}"
      is_held = tract.held_on(date) is not none
      if not is_held and not (outlived.get(name) is some(lapse) and lapse <= date) { continue }
      sure = readings
        .filter(ways => not lease.clauses.tracts_stand_alone or ways[0].tracts.has(name))
        .filter(ways => ways.all(way => {
          way.through >= lease.effective and way.holder_on(date) is not none
        }))
        .filter_map(ways => ways[0].holder_on(date)?.basis)
        .filter(basis => used.allows(lease, basis, date))
      match sure.min_by(basis => preference(lease, basis)) {
        some(basis) => if cap_for(basis) is some(cap) { used.days.add((cap, date)) }
        none => if is_held { in_doubt.push((name, date)) }
      }
    }
  }

  in_doubt
}

fn is_ratified_between(
  records: [Accepted],
  lease: Lease,
  name: Str,
  after: Date,
  end: Date?,
) -> Bool {
  records.any(each => {
    each.holder.basis is :ratification
      and (not lease.clauses.tracts_stand_alone or each.tracts.has(name))
      and each.from > after
      and (end is not some(date) or each.from < date)
  })
}

// The first lapse for want of a cap of which some day was spent only by tracts that were in doubt.
// This tract and the survivor may be among them only if they were ratified afterward.
fn outlived_lapse(
  lease: Lease,
  records: [Accepted],
  history: History,
  doubted: [(Text, Date)],
  tract: Tract,
  survivor: Str,
) -> Date? {
  tract.lapses()
    .first_where(lapse => {
      lapse.caps_used_up.any(cap => lease.effective.through(lapse.date).any(date => {
        spenders = history.tracts.filter(each => {
          each.held_on(date) is some(period) and cap_for(period.basis) == cap
        })

        not spenders.is_empty() and spenders.all(each => {
          (each.name != tract.name
              or is_ratified_between(records, lease, each.name, date, lapse.date))
            and (each.name != survivor or is_ratified_between(records, lease, survivor, date, none))
            and doubted.any(((name, day)) => name == each.name and day <= date)
        })
      }))
    })?.date
}

// The held days on which each tract isn't sure to be held. The history's periods and lapses have to
// have been checked already.
fn close_calls(lease: Lease, records: [Accepted], history: History) -> List<List<Date>> {
  readings = records.map(record => record.readings(lease, records, history.as_of))
  doubted = doubts(lease, readings, history, Map())
  history.tracts.map(tract => {
    var outlived = Map<Text, Date>()
    for other in history.tracts {
      lapse = outlived_lapse(lease, records, history, doubted, other, tract.name) else continue
      outlived[other.name] = lapse
    }

    in_doubt = if outlived.is_empty() {
      doubted
    } else {
      doubts(lease, readings, history, outlived)
    }

    in_doubt.filter(((name, _)) => name == tract.name).map(((_, day)) => day)
  })
}

fn reaches(finding: Finding, lease: Lease, name: Str) -> Bool {
  not lease.clauses.tracts_stand_alone or finding.tracts.any(each => each == name)
}

fn findings_for(lease: Lease, as_of: Date, name: Str, outcome: Outcome) -> List<Finding> {
  lease.findings.filter(each => {
    each.outcome == outcome and each.through <= as_of and reaches(each, lease, name)
  })
}

fn runs_of(days: [Date], held: [Finding]) -> List<CloseCall> {
  firsts = days.filter(day => not days.any(other => next_day(other) == day))
  lasts = days.filter(day => not days.has(next_day(day)))
  List.filled_by(firsts.size, i => {
    run = firsts[i].through(lasts[i])
    finding = held.first_where(each => run.all(day => each.from <= day <= each.through))
    CloseCall { from: firsts[i], through: lasts[i], cleared_by: finding?.id }
  })
}

fn conflicts(lease: Lease, as_of: Date, tract: Tract) -> List<Text> {
  ratifications = lease.ratifications.filter(each => {
    each.signed <= as_of and (not lease.clauses.tracts_stand_alone or each.tracts.has(tract.name))
  })

  findings_for(lease, as_of, tract.name, :lapsed)
    .filter(finding => tract.held_on(finding.from) is not none)
    .filter(finding => not ratifications.any(each => each.from <= finding.from <= each.through))
    .map(finding => "{finding.id}")
}

// The first day on which an awaited renewal is late, or that the cap would no longer cover.
fn end_of_wait(lease: Lease, used: Used, lapse: Lapse, as_of: Date) -> Date? {
  due = try lapse.pay_by
  var day = lapse.date, spent = used.before(:idle_payments, next_day(as_of))
  while day <= due and (limit(lease, :idle_payments) is not some(days) or spent < days) {
    day = next_day(day)
    spent += 1
  }

  day
}

fn check_warnings(lease: Lease, records: [Accepted], used: Used, history: History) {
  var needs_review = false
  for number, days in close_calls(lease, records, history) {
    tract = history.tracts[number]
    next = days.first_where(day => day > history.as_of) else tract.lapse.date
    held = findings_for(lease, history.as_of, tract.name, :held)
    calls = runs_of(days.filter(day => day <= history.as_of), held)
    open = days.filter(day => {
      not calls.any(call => call.from <= day <= call.through and call.cleared_by is not none)
    })

    expect tract.close_calls == calls and tract.close_call == open.first()
    lost = end_of_wait(lease, used, tract.lapse, history.as_of)
    expect tract.next_lapse == if tract.lapse.has_come { lost } else { next }
    if open.any(day => day <= history.as_of) { needs_review = true }
    if tract.lapses().any(lapse => lapse.needs_review()) { needs_review = true }
    expect tract.conflicts == conflicts(lease, history.as_of, tract)
    if not tract.conflicts.is_empty() { needs_review = true }
  }

  expect history.next_lapse == history.tracts.filter_map(tract => tract.next_lapse).min()
  expect history.needs_review() == needs_review
  expect history.is_all_held()
    == history.tracts.all(tract => tract.held_on(history.as_of) is not none)
}

// `own` has the tract's records, and `offered` what would hold it that day but for the caps.
fn check_lapse(lapse: Lapse, own: [Accepted], offered: [Holder], findings: [Finding], as_of: Date) {
  ratifications = own.filter(each => each.holder.basis is :ratification and each.from > lapse.date)
  revival = ratifications.map(each => each.from).min()
  expect lapse.has_come == (lapse.date <= as_of) and lapse.revived_on == revival
  expect Set.of(lapse.caps_used_up) == Set.of(offered.filter_map(each => cap_for(each.basis)))

  listed =
    own.filter(each => each.from >= lapse.date and (revival is not some(end) or each.from < end))
  later = listed.map(each => each.holder)
  expect Set.of(lapse.later_production) == ids(later.filter(each => each.basis is :production))
  expect Set.of(lapse.later_records) == ids(later.filter(each => each.basis is not :production))

  finding = findings.first_where(each => {
    each.from == lapse.date and not listed.any(record => record.from > each.through)
  })

  // `pay_by` is checked afterward.
  can_wait = lapse.pay_by is not none and later.all(each => each.basis is not :production)
  is_settled = finding is not none or (revival is not none and listed.is_empty()) or can_wait
  expect lapse.accepted_by == finding?.id
  expect lapse.needs_review() == (lapse.has_come and not is_settled)
}

// The date on which a tract's renewal is due, if it's awaiting payment. Its periods and lapses have
// to have been checked already.
fn awaited(lease: Lease, records: [Accepted], used: Used, tract: Tract, as_of: Date) -> Date? {
  clause = try lease.clauses.idle_payments
  dates_found_lapsed = findings_for(lease, as_of, tract.name, :lapsed).map(finding => finding.from)
  if tract.lapse.date > as_of or dates_found_lapsed.has(tract.lapse.date) { return none }

  before = try tract.held_on(try tract.lapse.date.plus_days(-1))
  if cap_for(before.basis) != :idle_payments { return none }
  payment = try records.first_where(each => each.holder.record == before.record)
  var due = next_day(payment.through)
  for _ in 0..clause.days_to_pay { due = next_day(due) }

  needed = used.before(:idle_payments, next_day(as_of)) + tract.lapse.date.through(as_of).size
  if due < as_of or (clause.cap_days is some(days) and needed > days) { none } else { due }
}

fn check_against_model(lease: Lease, as_of: Date) -> History {
  history = History.of(lease, as_of)
  records = accepted(lease, as_of)
  var used = Used {}, lapsed = Set<Text>(), date = lease.effective
  var lapse_counts = List.filled(lease.tracts.size, 0)
  while lapsed.size < lease.tracts.size or date <= as_of {
    for number, name in lease.tracts {
      tract = history.tracts[number]
      own = records.filter(each => not lease.clauses.tracts_stand_alone or each.tracts.has(name))
      if lapsed.has(name) {
        if not own.any(each => each.holder.basis is :ratification and each.from == date) {
          expect tract.held_on(date) is none
          continue
        }

        _ = lapsed.swap_remove(name)
        expect tract.earlier_lapses[lapse_counts[number] - 1].revived_by
          == tract.held_on(date)?.record
      }

      offered = own.filter_map(each => each.holder_on(date))
      holders = offered.filter(each => used.allows(lease, each.basis, date))
      if tract.held_on(date) is some(period) {
        expect holders.has(Holder {
          basis: period.basis,
          clause: period.clause,
          record: period.record,
        })

        expect holders.all(
          other => preference(lease, period.basis) <= preference(lease, other.basis)
        )
        alike = own.filter(each => each.holder_on(date)?.basis == period.basis)
        cited = alike.first_where(each => each.holder.record == period.record)
        expect cited?.through == alike.map(each => each.through).max()
        if cap_for(period.basis) is some(cap) { used.days.add((cap, date)) }
        continue
      }

      expect holders.is_empty()
      lapse = tract.lapses()[lapse_counts[number]]
      expect tract.name == name and lapse.date == date
      check_lapse(lapse, own, offered, findings_for(lease, as_of, name, :lapsed), as_of)
      lapse_counts[number] += 1
      lapsed.add(name)
    }

    date = next_day(date)
  }

  expect lapse_counts == history.tracts.map(tract => tract.lapses().size)
  expect history.tracts.all(tract => tract.lapse.revived_by is none)
  for tract in history.tracts {
    expect tract.lapse.pay_by == awaited(lease, records, used, tract, as_of)
    expect tract.earlier_lapses.all(lapse => lapse.pay_by is none)
  }

  check_warnings(lease, records, used, history)
  check_cap_uses(lease, used, history)
  check_set_aside(lease, records, history)
  history
}

fn check_cap_uses(lease: Lease, used: Used, history: History) {
  var caps = List<Cap>()
  if lease.clauses.stoppages is not none { caps.push(:stoppages) }
  if lease.clauses.idle_payments is not none { caps.push(:idle_payments) }
  expect history.caps.map(use => use.cap) == caps
  for use in history.caps {
    expect use.days_allowed == limit(lease, use.cap)
    expect use.days_used == used.before(use.cap, next_day(history.as_of))
  }
}

fn faults_of_work(lease: Lease, as_of: Date, from: Date, through: Date?) -> List<Reason> {
  if from > as_of { return [:after_as_of] }
  if through is some(last) and last < lease.effective { [:before_lease] } else { [] }
}

// Everything that's wrong with each record, by its id.
fn faults(lease: Lease, as_of: Date) -> Map<Text, List<Reason>> {
  var by_id = Map<Text, List<Reason>>()
  for record in lease.production {
    edit own = by_id.get_or_insert(record.id, [])
    own += faults_of_work(lease, as_of, first_day(record), last_day(record))
    match lease.clauses.production {
      some(clause) => if own.is_empty() and is_too_little(lease, as_of, record, clause) {
        own.push(:below_minimum)
      }
      none => own.push(:no_clause)
    }
  }

  for record in lease.drilling {
    by_id[record.id] = faults_of_work(lease, as_of, record.from, record.through)
    if lease.clauses.drilling is none { by_id[record.id].push(:no_clause) }
  }

  for record in lease.stoppages {
    by_id[record.id] = faults_of_work(lease, as_of, record.from, record.through)
    if lease.clauses.stoppages is none { by_id[record.id].push(:no_clause) }
  }

  for record in lease.idle_payments {
    edit own = by_id.get_or_insert(record.id, [])
    clause = lease.clauses.idle_payments else {
      own.push(:no_clause)
      continue
    }

    if end_of_months(record.from, clause.months) < lease.effective { own.push(:before_lease) }
    if record.paid > as_of { own.push(:after_as_of) }
    if time.days_between(record.from, record.paid) > clause.days_to_pay { own.push(:paid_late) }
    if record.amount < clause.amount { own.push(:paid_short) }
  }

  for record in lease.ratifications {
    edit own = by_id.get_or_insert(record.id, [])
    if record.signed > as_of { own.push(:after_as_of) }
    if record.through < lease.effective { own.push(:before_lease) }
  }

  by_id
}

fn fault_of_finding(lease: Lease, history: History, finding: Finding) -> Reason? {
  if finding.through > history.as_of { return :after_as_of }
  days = finding.from.through(finding.through)
  tracts = history.tracts.filter(tract => reaches(finding, lease, tract.name))
  has_match = tracts.any(tract => match finding.outcome {
    :held => tract.close_calls.any(call => days.any(day => call.from <= day <= call.through))
    :lapsed => tract.lapses().any(lapse => lapse.date == finding.from)
      or conflicts(lease, history.as_of, tract).has(finding.id)
  })

  if has_match { none } else { :no_match }
}

// Every record is either accepted or set aside once, for a reason that's true of it.
fn check_set_aside(lease: Lease, records: [Accepted], history: History) {
  findings = lease.findings.filter_map(finding => {
    SetAside { record: finding.id, reason: try fault_of_finding(lease, history, finding) }
  })

  expect history.set_aside.last_items(findings.size) == findings
  others = history.set_aside[..history.set_aside.size - findings.size]
  all = faults(lease, history.as_of)
  expect records.size - 1 + others.size == all.size
  expect Set.of(others.map(aside => aside.record)).size == others.size
  for aside in others {
    expect records.all(each => each.holder.record != aside.record)
    expect all[aside.record].has(aside.reason)
  }
}

fn ids(holders: [Holder]) -> Set<Text> { Set.of(holders.map(holder => holder.record)) }

test "a history agrees with the model on every day" (seed: u64) {
  (lease, as_of) = random_lease(seed)
  _ = check_against_model(lease, as_of)
}

test "a history agrees with the model where tracts compete for the caps" (seed: u64) {
  (lease, as_of) = contested_lease(seed)
  _ = check_against_model(lease, as_of)
}

test "a history agrees with the model where wells stop and start within a month" (seed: u64) {
  (lease, as_of) = stop_and_start_lease(seed)
  _ = check_against_model(lease, as_of)
}

test "a history agrees with the model once it's been ratified" (seed: u64) {
  (lease, as_of) = ratified_lease(seed)
  _ = check_against_model(lease, as_of)
}

test "a history agrees with the model once it's been through legal review" (seed: u64) {
  (lease, as_of) = reviewed_lease(seed)
  _ = check_against_model(lease, as_of)
}

test "a history agrees with the model when its payments have just run out" (seed: u64) {
  (lease, as_of) = renewing_lease(seed)
  _ = check_against_model(lease, as_of)
}

test "a history agrees with the model once counsel finds that a tract awaiting payment lapsed" {
  set_time_limit(120s)
  var reopened = 0
  for seed in 0..1000 {
    (lease, as_of) = renewing_lease(u64(seed))
    for number, tract in History.of(lease, as_of).tracts {
      if tract.lapse.pay_by is none { continue }
      day = tract.lapse.date
      finding = Finding {
        id: "new",
        tracts: [tract.name],
        outcome: :lapsed,
        from: day,
        through: day,
      }

      history = check_against_model(Lease { ..lease, findings: lease.findings + [finding] }, as_of)
      if history.tracts[number].lapse.accepted_by is none { reopened += 1 }
    }
  }

  expect reopened >= 20
}

test "the random leases reach every basis, cap and reason, close calls and late production" {
  var seen = Set<Text>()
  for seed in 0..400 {
    (lease, as_of) = if seed < 300 { random_lease(u64(seed)) } else { reviewed_lease(u64(seed)) }
    history = check_against_model(lease, as_of)
    for aside in history.set_aside { seen.add(aside.reason.name) }
    for tract in history.tracts {
      for period in tract.periods { seen.add(period.basis.name) }
      for cap in tract.lapse.caps_used_up { seen.add(cap.name) }
      if not tract.lapse.later_production.is_empty() { seen.add("resumed") }
      if tract.lapse.accepted_by is not none { seen.add("accepted") }
      if tract.earlier_lapses.any(lapse => lapse.accepted_by is not none) { seen.add("revived") }
      if tract.close_calls.any(call => call.cleared_by is not none) { seen.add("cleared") }
      if not tract.conflicts.is_empty() { seen.add("conflict") }
      if tract.close_call is some(date) {
        seen.add(if date <= as_of { "past" } else { "ahead" })
      }
    }
  }

  var wanted: List<Text> = [
    "resumed", "accepted", "revived", "cleared", "conflict", "past", "ahead",
  ]
  for basis in Basis.all { wanted.push(basis.name) }
  for cap in Cap.all { wanted.push(cap.name) }
  for reason in Reason.all { wanted.push(reason.name) }
  expect wanted.filter(name => not seen.has(name)) == []
}
