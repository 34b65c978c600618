// Reads each record against its clause, to find which days and tracts it can hold.
import time { Date, YearMonth }
import ./lease {
  Drilling, DrillingClause, Grace, IdlePayment, IdlePaymentClause, Lease, Name, Production,
  ProductionClause, Ratification, Stoppage, StoppageClause, reports_each_day_once,
}
import ./timeline { Basis, Day, Ground, LastDay, Reach }

part grounds_rules

// Why a record holds nothing, or a finding settles nothing.
pub table Reason | text: Str {
  no_clause      | "the lease has no clause for it"
  before_lease   | "it ended before the lease began"
  after_as_of    | "it's later than the as-of date"
  below_minimum  | "the well produced too little"
  paid_late      | "it was paid late"
  paid_short     | "it's less than the amount due"
  no_match       | "it matches no close call or lapse"
}

pub data SetAside { record: Name, reason: Reason }

// The grounds are in order of their first days.
pub data Evidence { grounds: List<Ground> = [], set_aside: List<SetAside> = [] }

pub data PastCalendar { record: Name }

pub PastCalendar is Shown {
  fn text(self) -> Text { "{@record} would hold the lease beyond the year 9999" }
}

// The days in which a record has to fall: from the lease's start to the as-of date.
data Window { start: Day, as_of: Day }

// What a record is worth by itself, before any grace period or cap.
type Verdict = holds(first: Day, last: Int) | set_aside(Reason)

// Work is only known to have lasted until the as-of date, whatever its record says of later days.
fn judge_work(from: Date, through: Date?, window: Window) -> Verdict {
  first = from.day_number()
  last = if through is some(date) { min(date.day_number(), window.as_of) } else { window.as_of }
  if first > window.as_of { return :set_aside(:after_as_of) }
  if last < window.start { return :set_aside(:before_lease) }
  :holds(first, last)
}

fn judge_days(record: Production, window: Window) -> Verdict {
  from = record.from else record.month.first_day()
  judge_work(from, record.through else record.month.last_day(), window)
}

// What a well produced in a month, in a Volume's units. It may be more than a Volume can hold.
data Total { barrels: i128 = 0, mcf: i128 = 0 }

// Returns a total for each well and month that has a report. One outside the window adds nothing.
fn monthly_totals(records: [Production], window: Window) -> Map<(Text, YearMonth), Total> {
  claim are_totals_of(result, records, window)

  var totals = Map<(Text, YearMonth), Total>()
  for at, record in records {
    invariant are_totals_of(totals, records[..at], window)

    edit total = totals.get_or_insert((record.well, record.month), Total {})
    if judge_days(record, window) is :set_aside(_) { continue }
    total.barrels += record.barrels.units
    total.mcf += record.mcf.units
  }

  totals
}

fn Total.meets(self, clause: ProductionClause) -> Bool {
  has_oil = @barrels > 0 and @barrels >= clause.minimum_barrels.units
  has_gas = @mcf > 0 and @mcf >= clause.minimum_mcf.units
  has_oil or has_gas
}

fn judge_production(
  clause: ProductionClause,
  record: Production,
  total: Total,
  window: Window,
) -> Verdict {
  is_enough = (record.barrels > 0 or record.mcf > 0) and total.meets(clause)
  verdict = judge_days(record, window)
  if verdict is :holds(_, _) and not is_enough { return :set_aside(:below_minimum) }
  verdict
}

// A period ends the day before its anniversary. If that month is too short to have one, as from
// January 31 to February, the period takes in the whole month.
fn period_end(from: Date, months: Int, record: Name) -> Int {
  anniversary = from.plus_months(months) else fail PastCalendar { record }
  if anniversary.day < from.day { anniversary.day_number() } else { anniversary.day_number() - 1 }
}

// A timely payment holds its whole period, including the days before it arrived and any that are
// still to come.
fn judge_payment(clause: IdlePaymentClause, payment: IdlePayment, window: Window) -> Verdict {
  first = payment.from.day_number()
  paid = payment.paid.day_number()
  if paid > window.as_of { return :set_aside(:after_as_of) }
  if paid > first + clause.days_to_pay { return :set_aside(:paid_late) }
  if payment.amount < clause.amount { return :set_aside(:paid_short) }
  last = period_end(payment.from, clause.months, payment.id)
  if last < window.start { return :set_aside(:before_lease) }
  :holds(first, last)
}

// Returns the last day on which the period that follows this payment's can be paid for.
pub fn renewal_due(clause: IdlePaymentClause, payment: IdlePayment) -> Int {
  period_end(payment.from, clause.months, payment.id) + 1 + clause.days_to_pay
}

// Once it's signed, a ratification holds all of its days, including any that are still to come.
fn judge_ratification(record: Ratification, window: Window) -> Verdict {
  if record.signed.day_number() > window.as_of { return :set_aside(:after_as_of) }
  if record.through.day_number() < window.start { return :set_aside(:before_lease) }
  :holds(record.from.day_number(), record.through.day_number())
}

// The clause that a ground cites, and the grace period that follows it.
data Terms { basis: Basis, clause: Name, grace: Grace? = none }

table grace_after(basis: Basis) -> Basis? {
  :production   => :production_grace
  :drilling     => :drilling_grace
  :stoppage     => :stoppage_grace
  :idle_payment => :idle_payment_grace
  else          => none
}

fn ground_under(terms: Terms, record: Name, reach: Reach, first: Day, through: Int) -> Ground {
  last = LastDay.of(through) else fail PastCalendar { record }
  Ground { basis: terms.basis, clause: terms.clause, record, reach, first, last }
}

fn Evidence.add(edit self, terms: Terms, record: Name, reach: Reach, verdict: Verdict) {
  match verdict {
    :set_aside(reason) => @set_aside.push(SetAside { record, reason })
    :holds(first, last) => {
      @grounds.push(ground_under(terms, record, reach, first, last))
      if terms.grace is some(grace) and grace.days > 0 and grace_after(terms.basis) is some(basis) {
        grace_terms = Terms { basis, clause: grace.name }
        @grounds.push(ground_under(grace_terms, record, reach, last + 1, last + grace.days))
      }
    }
  }
}

fn Evidence.add_without_clause(edit self, records: [Name]) {
  for record in records { @set_aside.push(SetAside { record, reason: :no_clause }) }
}

pub fn reach_of(lease: Lease, tracts: [Name]) -> Reach {
  proved require lease.names_each_once()
  claim result.is_within(lease.tracts.size)
  claim every tract in 0..lease.tracts.size {
    result.includes(tract) == takes_in(lease, tracts, tract)
  }

  if not lease.clauses.tracts_stand_alone { return :whole_lease }
  Reach.of(tracts.map(tract => lease.tracts.find(tract) else panic("names were checked")))
}

// What each well's records reach.
type Wells { reaches: Map<Text, Reach> }

fn Wells.new(lease: Lease) -> Wells {
  proved require lease.names_each_once()
  claim result.are_of(lease)

  Wells { reaches: Map.of(lease.wells, well => (well.id, reach_of(lease, well.tracts))) }
}

fn Wells.reach(self, well: Name) -> Reach { @reaches.get(well) else panic("names were checked") }

fn Evidence.add_production(edit self, lease: Lease, wells: Wells, window: Window) {
  proved require wells.are_of(lease), window.start == lease.effective.day_number()
  claim if are_backed(lease, window.as_of, old @grounds) {
    are_backed(lease, window.as_of, @grounds)
  }

  claim (old @grounds).is_prefix_of(@grounds)
  claim if succeeds { are_complete_for(lease, window.as_of, @grounds, :production) }

  records = lease.production
  clause = lease.clauses.production else return @add_without_clause(records.map(each => each.id))
  terms = Terms { basis: :production, clause: clause.name, grace: clause.grace }
  totals = monthly_totals(records, window)
  for at, record in records {
    invariant every earlier in records[..at] {
      every cited: Cited {
        if cited.first <= cited.last and production_backs(lease, earlier, window.as_of, cited) {
          is_offered(@grounds, cited)
        }
      }
    }

    verdict = judge_production(clause, record, totals[(record.well, record.month)], window)
    @add(terms, record.id, wells.reach(record.well), verdict)
  }
}

fn Evidence.add_drilling(edit self, lease: Lease, wells: Wells, window: Window) {
  proved require wells.are_of(lease), window.start == lease.effective.day_number()
  claim if are_backed(lease, window.as_of, old @grounds) {
    are_backed(lease, window.as_of, @grounds)
  }

  claim (old @grounds).is_prefix_of(@grounds)
  claim if succeeds { are_complete_for(lease, window.as_of, @grounds, :drilling) }

  records = lease.drilling
  clause = lease.clauses.drilling else return @add_without_clause(records.map(each => each.id))
  terms = Terms { basis: :drilling, clause: clause.name, grace: clause.grace }
  for record in records {
    verdict = judge_work(record.from, record.through, window)
    @add(terms, record.id, wells.reach(record.well), verdict)
  }
}

fn Evidence.add_stoppages(edit self, lease: Lease, window: Window) {
  proved require lease.names_each_once(), window.start == lease.effective.day_number()
  claim if are_backed(lease, window.as_of, old @grounds) {
    are_backed(lease, window.as_of, @grounds)
  }

  claim (old @grounds).is_prefix_of(@grounds)
  claim if succeeds { are_complete_for(lease, window.as_of, @grounds, :stoppage) }

  records = lease.stoppages
  clause = lease.clauses.stoppages else return @add_without_clause(records.map(each => each.id))
  terms = Terms { basis: :stoppage, clause: clause.name, grace: clause.grace }
  for record in records {
    verdict = judge_work(record.from, record.through, window)
    @add(terms, record.id, reach_of(lease, record.tracts), verdict)
  }
}

fn Evidence.add_payments(edit self, lease: Lease, wells: Wells, window: Window) {
  proved require wells.are_of(lease), window.start == lease.effective.day_number()
  claim if are_backed(lease, window.as_of, old @grounds) {
    are_backed(lease, window.as_of, @grounds)
  }

  claim (old @grounds).is_prefix_of(@grounds)
  claim if succeeds {
    are_complete_for(lease, window.as_of, @grounds, :idle_payment)
  }

  records = lease.idle_payments
  clause = lease.clauses.idle_payments else return @add_without_clause(records.map(each => each.id))
  terms = Terms { basis: :idle_payment, clause: clause.name, grace: clause.grace }
  for record in records {
    @add(terms, record.id, wells.reach(record.well), judge_payment(clause, record, window))
  }
}

fn Evidence.add_ratifications(edit self, lease: Lease, window: Window) {
  proved require lease.names_each_once(), window.start == lease.effective.day_number()
  claim if are_backed(lease, window.as_of, old @grounds) {
    are_backed(lease, window.as_of, @grounds)
  }

  claim (old @grounds).is_prefix_of(@grounds)
  claim if succeeds {
    are_complete_for(lease, window.as_of, @grounds, :ratification)
  }

  for record in lease.ratifications {
    terms = Terms { basis: :ratification, clause: record.clause }
    @add(terms, record.id, reach_of(lease, record.tracts), judge_ratification(record, window))
  }
}

fn Evidence.add_primary_term(edit self, lease: Lease) {
  claim every today: Day {
    if are_backed(lease, today, old @grounds) { are_backed(lease, today, @grounds) }
  }

  term = lease.clauses.primary_term
  last = period_end(lease.effective, term.months, lease.id)
  terms = Terms { basis: :primary_term, clause: term.name }
  @add(terms, lease.id, :whole_lease, :holds(lease.effective.day_number(), last))
}

// Returns the grounds that the lease's records give, as they stood on `as_of`.
pub fn gather(lease: Lease, as_of: Date) -> Evidence {
  claim if succeeds { are_backed(lease, as_of.day_number(), result.grounds) }
  claim if succeeds { are_complete(lease, as_of.day_number(), result.grounds) }
  claim if succeeds { timeline.is_in_order(result.grounds) }
  claim if succeeds {
    lease.names_each_once() and reports_each_day_once(lease.production)
  }

  lease.validate()
  wells = Wells(lease)
  window = Window { start: lease.effective.day_number(), as_of: as_of.day_number() }

  var evidence = Evidence {}
  evidence.add_primary_term(lease)
  prove are_complete_for(lease, window.as_of, evidence.grounds, :primary_term)
  evidence.add_production(lease, wells, window)
  evidence.add_drilling(lease, wells, window)
  evidence.add_stoppages(lease, window)
  evidence.add_payments(lease, wells, window)
  evidence.add_ratifications(lease, window)
  prove are_complete(lease, window.as_of, evidence.grounds)
  evidence.grounds.sort_by_int(ground => ground.first)
  evidence
}
