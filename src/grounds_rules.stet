// What it means for a lease's own clauses and records to back some days. None of this runs.
part of grounds

// Some days, both included, on one tract, and what's cited for them. The tract is given by its
// position in the lease.
pub spec data Cited { tract: Int, basis: Basis, clause: Text, record: Text, first: Int, last: Int }

pub spec fn cited_by(ground: Ground, tract: Int) -> Cited {
  Cited {
    tract,
    basis: ground.basis,
    clause: ground.clause,
    record: ground.record,
    first: ground.first,
    last: ground.last,
  }
}

// The tract is one of those named, or else the lease's tracts don't stand alone.
pub spec fn takes_in(lease: Lease, names: [Name], tract: Int) -> Bool {
  0 <= tract < lease.tracts.size
    and (not lease.clauses.tracts_stand_alone or names.has(lease.tracts[tract]))
}

spec fn serves(lease: Lease, id: Text, tract: Int) -> Bool {
  any well in lease.wells { well.id == id and takes_in(lease, well.tracts, tract) }
}

// The days lie within the record's own, under the clause's name, or else within the grace period
// that follows them, under that one's name.
spec fn is_within(
  cited: Cited,
  basis: Basis,
  clause: Text,
  grace: Grace?,
  from: Int,
  through: Int,
) -> Bool {
  if cited.basis == basis {
    cited.clause == clause and from <= cited.first and cited.last <= through
  } else {
    grace is some(granted)
      and cited.clause == granted.name
      and through < cited.first
      and cited.last <= through + granted.days
  }
}

spec fn known_until(through: Date?, today: Int) -> Int {
  if through is some(date) and date.day_number() < today { date.day_number() } else { today }
}

pub spec fn last_day_of_months(from: Date, months: Int) -> Int {
  anniversary = from.plus_months(months) else return from.day_number() - 1
  anniversary.day_number() - (if anniversary.day < from.day { 0 } else { 1 })
}

// The report is for this well and month, has begun by the as-of date, and didn't end before the
// lease's start.
spec fn adds_to(report: Production, well: Text, month: YearMonth, start: Int, today: Int) -> Bool {
  report.well == well
    and report.month == month
    and (report.from else report.month.first_day()).day_number() <= today
    and known_until(report.through else report.month.last_day(), today) >= start
}

spec fn barrels_in(all: [Production], well: Text, month: YearMonth, start: Int, today: Int) -> Int {
  all.sum(report => if adds_to(report, well, month, start, today) {
    report.barrels.units
  } else {
    0
  })
}

spec fn mcf_in(all: [Production], well: Text, month: YearMonth, start: Int, today: Int) -> Int {
  all.sum(report => if adds_to(report, well, month, start, today) { report.mcf.units } else { 0 })
}

spec fn are_totals_of(
  totals: Map<(Text, YearMonth), Total>,
  all: [Production],
  window: Window,
) -> Bool {
  (every report in all { totals.has((report.well, report.month)) })
    and every (well, month), total in totals {
      total.barrels == barrels_in(all, well, month, window.start, window.as_of)
        and total.mcf == mcf_in(all, well, month, window.start, window.as_of)
    }
}

spec fn production_backs(lease: Lease, record: Production, today: Int, cited: Cited) -> Bool {
  clause = lease.clauses.production else return false
  from = (record.from else record.month.first_day()).day_number()
  through = known_until(record.through else record.month.last_day(), today)
  start = lease.effective.day_number()
  barrels = barrels_in(lease.production, record.well, record.month, start, today)
  mcf = mcf_in(lease.production, record.well, record.month, start, today)
  has_oil = barrels > 0 and barrels >= clause.minimum_barrels.units
  has_gas = mcf > 0 and mcf >= clause.minimum_mcf.units
  cited.basis is :production | :production_grace
    and record.id == cited.record
    and serves(lease, record.well, cited.tract)
    and from <= today
    and through >= start
    and (record.barrels > 0 or record.mcf > 0)
    and (has_oil or has_gas)
    and is_within(cited, :production, clause.name, clause.grace, from, through)
}

spec fn drilling_backs(lease: Lease, record: Drilling, today: Int, cited: Cited) -> Bool {
  clause = lease.clauses.drilling else return false
  from = record.from.day_number()
  through = known_until(record.through, today)
  cited.basis is :drilling | :drilling_grace
    and record.id == cited.record
    and serves(lease, record.well, cited.tract)
    and from <= today
    and through >= lease.effective.day_number()
    and is_within(cited, :drilling, clause.name, clause.grace, from, through)
}

spec fn stoppage_backs(lease: Lease, record: Stoppage, today: Int, cited: Cited) -> Bool {
  clause = lease.clauses.stoppages else return false
  from = record.from.day_number()
  through = known_until(record.through, today)
  cited.basis is :stoppage | :stoppage_grace
    and record.id == cited.record
    and takes_in(lease, record.tracts, cited.tract)
    and from <= today
    and through >= lease.effective.day_number()
    and is_within(cited, :stoppage, clause.name, clause.grace, from, through)
}

spec fn payment_backs(lease: Lease, record: IdlePayment, today: Int, cited: Cited) -> Bool {
  clause = lease.clauses.idle_payments else return false
  from = record.from.day_number()
  through = last_day_of_months(record.from, clause.months)
  cited.basis is :idle_payment | :idle_payment_grace
    and record.id == cited.record
    and serves(lease, record.well, cited.tract)
    and record.amount >= clause.amount
    and record.paid.day_number() <= min(today, from + clause.days_to_pay)
    and through >= lease.effective.day_number()
    and is_within(cited, :idle_payment, clause.name, clause.grace, from, through)
}

spec fn ratification_backs(lease: Lease, record: Ratification, today: Int, cited: Cited) -> Bool {
  cited.basis is :ratification
    and record.id == cited.record
    and record.clause == cited.clause
    and takes_in(lease, record.tracts, cited.tract)
    and record.signed.day_number() <= today
    and record.through >= lease.effective
    and record.from.day_number() <= cited.first
    and cited.last <= record.through.day_number()
}

spec fn primary_term_backs(lease: Lease, cited: Cited) -> Bool {
  term = lease.clauses.primary_term
  cited.basis is :primary_term
    and cited.clause == term.name
    and cited.record == lease.id
    and lease.effective.day_number() <= cited.first
    and cited.last <= last_day_of_months(lease.effective, term.months)
}

// The lease has the clause and the record that are cited, and they cover that tract on those days.
pub spec fn is_backed(lease: Lease, today: Int, cited: Cited) -> Bool {
  primary_term_backs(lease, cited)
    or (any record in lease.ratifications { ratification_backs(lease, record, today, cited) })
    or (any record in lease.production { production_backs(lease, record, today, cited) })
    or (any record in lease.drilling { drilling_backs(lease, record, today, cited) })
    or (any record in lease.stoppages { stoppage_backs(lease, record, today, cited) })
    or any record in lease.idle_payments { payment_backs(lease, record, today, cited) }
}

// Each ground reaches only tracts of the lease, and only those for which the lease backs it.
pub spec fn are_backed(lease: Lease, today: Int, all: [Ground]) -> Bool {
  every ground in all {
    ground.reach.is_within(lease.tracts.size) and every tract in 0..lease.tracts.size {
      if ground.reach.includes(tract) { is_backed(lease, today, cited_by(ground, tract)) }
    }
  }
}

// One of the grounds is from the cited record, and covers that tract on those days.
pub spec fn is_offered(all: [Ground], cited: Cited) -> Bool {
  any ground in all {
    ground.basis == cited.basis
      and ground.record == cited.record
      and timeline.covers(ground, cited.tract, cited.first, cited.last)
  }
}

// No day that the lease's records back is left out of the grounds.
pub spec fn are_complete(lease: Lease, today: Int, all: [Ground]) -> Bool {
  every cited: Cited {
    if cited.first <= cited.last and is_backed(lease, today, cited) { is_offered(all, cited) }
  }
}

// The same, for one kind of record and its grace period.
spec fn are_complete_for(lease: Lease, today: Int, all: [Ground], basis: Basis) -> Bool {
  every cited: Cited {
    if cited.basis == basis or cited.basis == grace_after(basis) {
      if cited.first <= cited.last and is_backed(lease, today, cited) { is_offered(all, cited) }
    }
  }
}

spec fn Wells.are_of(self, lease: Lease) -> Bool {
  every id, reach in @reaches {
    reach.is_within(lease.tracts.size)
      and every tract in 0..lease.tracts.size { reach.includes(tract) == serves(lease, id, tract) }
  }
}
