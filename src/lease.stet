// What a royalty office supplies about one lease: its clauses and its records.
import json { Json }
import time { Date, YearMonth }

pub type Name = Text where not it.is_blank(), "can't be blank"
pub type Names = List<Name> where not it.is_empty(), "can't be empty"
pub type Months = Int where it >= 1, "must be at least 1"
pub type Days = Size
pub type Volume = Decimal(3) where it >= 0, "can't be negative"
pub type Money = Decimal(2) where it >= 0, "can't be negative"

pub data Lease {
  id: Name,
  effective: Date,
  tracts: Names,
  clauses: Clauses,
  wells: List<Well> = [],
  production: List<Production> = [],
  drilling: List<Drilling> = [],
  stoppages: List<Stoppage> = [],
  idle_payments: List<IdlePayment> = [],
  ratifications: List<Ratification> = [],
  findings: List<Finding> = [],
}

pub Lease is Json

// A pooled well serves several tracts.
pub data Well { id: Name, tracts: Names }

// A clause's `name` is how the lease refers to it, such as "Paragraph 6".
pub data Clauses {
  // True under a Pugh clause. If it's false, what holds one tract holds them all. It has no
  // default, since a wrong guess would hide a lapse or invent one.
  tracts_stand_alone: Bool,
  primary_term: PrimaryTerm,
  production: ProductionClause? = none,
  drilling: DrillingClause? = none,
  stoppages: StoppageClause? = none,
  idle_payments: IdlePaymentClause? = none,
}

pub data PrimaryTerm { name: Name, months: Months }

// The days for which a tract stays held after a ground ends. Leases often grant them in a clause of
// their own.
pub data Grace { name: Name, days: Days }

// A well's month counts if its reports' total of oil or of gas is above zero and meets the minimum.
pub data ProductionClause {
  name: Name,
  minimum_barrels: Volume = 0,
  minimum_mcf: Volume = 0,
  grace: Grace? = none,
}

pub data DrillingClause { name: Name, grace: Grace? = none }
pub data StoppageClause { name: Name, cap_days: Days? = none, grace: Grace? = none }

// Each payment of `amount` buys `months`, if it's made within `days_to_pay` of their start.
pub data IdlePaymentClause {
  name: Name,
  amount: Money,
  months: Months,
  days_to_pay: Days = 0,
  cap_days: Days? = none,
  grace: Grace? = none,
}

pub data Production {
  id: Name,
  well: Name,
  month: YearMonth,
  barrels: Volume = 0,
  mcf: Volume = 0,
  // The first and last days of an unbroken run in that month, if they're known. A well that stopped
  // and started again has a report for each run.
  from: Date? = none,
  through: Date? = none,
} where is_within(month, from, through), "from and through must be in order, and in its month"

fn is_within(month: YearMonth, from: Date?, through: Date?) -> Bool {
  month.first_day()
    <= (from else month.first_day())
    <= (through else month.last_day())
    <= month.last_day()
}

// In these two, `through` is none while it's still going on.
pub data Drilling { id: Name, well: Name, from: Date, through: Date? = none }
  where is_in_order(from, through), "ends before it begins"

pub data Stoppage { id: Name, tracts: Names, from: Date, through: Date? = none }
  where is_in_order(from, through), "ends before it begins"

// `from` is the first day of the period that it pays for.
pub data IdlePayment { id: Name, well: Name, from: Date, paid: Date, amount: Money }

// The owners' agreement that some tracts are held, lapsed or not. `clause` is its own clause's
// name.
pub data Ratification {
  id: Name,
  clause: Name,
  tracts: Names,
  from: Date,
  through: Date,
  signed: Date,
} where from <= through, "ends before it begins", from <= signed, "is signed before it begins"

pub type Outcome = held | lapsed

// What legal review decided: that the tracts were held on these days, or that they lapsed on
// `from`, whatever began by `through`.
pub data Finding { id: Name, tracts: Names, outcome: Outcome, from: Date, through: Date }
  where from <= through, "ends before it begins"

fn is_in_order(from: Date, through: Date?) -> Bool { from <= (through else from) }

// A mistake that makes a lease impossible to trace.
pub type Invalid =
  | repeated_tract(Name)
  | repeated_well(Name)
  | repeated_record(Name)
  | repeated_month(record: Name, other: Name)
  | repeated_day(record: Name, other: Name, day: Date)
  | unknown_tract(owner: Name, tract: Name)
  | unknown_well(record: Name, well: Name)

pub Invalid is Shown {
  fn text(self) -> Text {
    match self {
      :repeated_tract(tract) => "the tract {tract} is listed twice"
      :repeated_well(well) => "the well {well} is listed twice"
      :repeated_record(record) => "the id {record} is used twice"
      :repeated_month(record, other) =>
        "{record} reports the same well and month as {other}, so it needs both from and through"
      :repeated_day(record, other, day) => "{record} reports the same well as {other} on {day}"
      :unknown_tract(owner, tract) => "{owner} names the tract {tract}, which isn't in the lease"
      :unknown_well(record, well) => "{record} names the well {well}, which isn't in the lease"
    }
  }
}

// An unknown field is refused, since a misspelled cap would otherwise be no cap.
pub fn Lease.from_json(source: [u8]) -> Lease fails json.Error { json.decode_strict<Lease>(source) }

// No two tracts have the same name, and no two wells have the same id.
internal spec fn Lease.names_each_once(self) -> Bool {
  @tracts.all_distinct(tract => tract) and @wells.all_distinct(well => well.id)
}

// Two reports for the same well and month each give both of their days, and one ends before the
// other begins.
spec fn are_apart(a: Production, b: Production) -> Bool {
  if a.well == b.well and a.month == b.month {
    a.from is some(a_from)
      and a.through is some(a_through)
      and b.from is some(b_from)
      and b.through is some(b_through)
      and (a_through < b_from or b_through < a_from)
  }
}

internal spec fn reports_each_day_once(reports: [Production]) -> Bool {
  every i in 0..reports.size {
    every j in 0..i { are_apart(reports[i], reports[j]) }
  }
}

// Fails unless every name means exactly one thing, and no two of a well's reports share a day.
internal fn Lease.validate(self) {
  claim if succeeds { @names_each_once() and reports_each_day_once(@production) }

  @check_names()
  @check_shared_months()
}

fn Lease.check_names(self) {
  claim if succeeds { @names_each_once() }

  var tracts = Set<Text>(), wells = Set<Text>()
  for tract in @tracts {
    if not tracts.add(tract) { fail Invalid.repeated_tract(tract) }
  }

  for well in @wells {
    if not wells.add(well.id) { fail Invalid.repeated_well(well.id) }
    check_tracts(tracts, well.id, well.tracts)
  }

  for stoppage in @stoppages { check_tracts(tracts, stoppage.id, stoppage.tracts) }
  for record in @ratifications { check_tracts(tracts, record.id, record.tracts) }
  for record in @findings { check_tracts(tracts, record.id, record.tracts) }
  for record in @production { check_well(wells, record.id, record.well) }
  for record in @drilling { check_well(wells, record.id, record.well) }
  for record in @idle_payments { check_well(wells, record.id, record.well) }
  @check_record_ids()
}

fn check_tracts(known: Set<Text>, owner: Name, tracts: [Name]) {
  for tract in tracts {
    if not known.has(tract) { fail Invalid.unknown_tract(owner, tract) }
  }
}

fn check_well(known: Set<Text>, record: Name, well: Name) {
  if not known.has(well) { fail Invalid.unknown_well(record, well) }
}

// The lease's own id is among them, since it's the record that the primary term cites.
fn Lease.check_record_ids(self) {
  var seen = Set<Text>()
  seen.add(@id)
  ids = @production.map(record => record.id)
    + @drilling.map(record => record.id)
    + @stoppages.map(record => record.id)
    + @idle_payments.map(record => record.id)
    + @ratifications.map(record => record.id)
    + @findings.map(record => record.id)
  for id in ids {
    if not seen.add(id) { fail Invalid.repeated_record(id) }
  }
}

// A second report with no days of its own might add to the first or replace it, and only the office
// knows which.
fn Lease.check_shared_months(self) {
  claim succeeds == reports_each_day_once(@production)

  var months = Map<(Text, YearMonth), List<Size>>()
  for at, record in @production {
    invariant reports_each_day_once(@production[..at])
    invariant every i in 0..at {
      months.get((@production[i].well, @production[i].month)) is some(positions)
        and positions.has(i)
    }

    invariant every key, positions in months {
      every i in positions {
        i < at and (@production[i].well, @production[i].month) == key
      }
    }

    // No two of these share a day, so there are at most 31.
    edit earlier = months.get_or_insert((record.well, record.month), [])
    for position in earlier {
      // Going by ids words a refusal the same way, whichever report is listed first.
      other = @production[position]
      if record.id > other.id { check_apart(record, other) } else { check_apart(other, record) }
    }

    earlier.push(at)
  }
}

fn check_apart(record: Production, other: Production) {
  proved require record.well == other.well, record.month == other.month
  claim succeeds == are_apart(record, other)

  (from, through) = record.days() else fail Invalid.repeated_month(record.id, other.id)
  (other_from, other_through) = other.days() else fail Invalid.repeated_month(other.id, record.id)
  day = max(from, other_from)
  if day <= min(through, other_through) { fail Invalid.repeated_day(record.id, other.id, day) }
}

fn Production.days(self) -> (Date, Date)? { (try @from, try @through) }
