import ./samples { date, drilled, paid, produced, ratified, sample_lease, stopped }

// A line for each ground but the primary term, and then one for each record that's set aside.
fn gathered(lease: Lease, as_of: Str = "2030-01-01") -> List<Text> {
  evidence = gather(lease, date(as_of))
  lines = evidence.grounds.filter(ground => ground.basis is not :primary_term).map(ground => {
    "{Date.from_day_number(ground.first)} {Date.from_day_number(ground.last)} {ground.clause}"
  })

  lines + evidence.set_aside.map(each => "{each.reason.name}")
}

fn term_end(effective: Str, months: Int) -> Text {
  var lease = Lease { ..sample_lease(), effective: date(effective) }
  lease.clauses.primary_term.months = months
  "{Date.from_day_number(gather(lease, date(effective)).grounds[0].last)}"
}

test "the primary term ends the day before its anniversary" {
  expect term_end("2020-03-15", 36) == "2023-03-14"
  expect term_end("2020-02-29", 12) == "2021-02-28"
  expect term_end("2020-02-29", 48) == "2024-02-28"
  expect term_end("2021-01-31", 1) == "2021-02-28"
  expect term_end("2021-01-28", 1) == "2021-02-27"
}

test "a term or a grace period that outruns the calendar is refused" {
  expect term_end("2020-01-01", Int.max_value()) fails PastCalendar { record: "L" }

  var lease = Lease { ..sample_lease(), production: [produced("N", "9999-11")] }
  expect gathered(lease, "9999-12-31") fails PastCalendar { record: "N/9999-11" }
  lease.clauses.production = ProductionClause {
    name: "H",
    grace: Grace { name: "G", days: 1 << 56 },
  }

  expect gathered(lease, "9999-12-31") fails PastCalendar { record: "N/9999-11" }
}

test "production holds its month, and then its grace period" {
  expect gathered(Lease { ..sample_lease(), production: [produced("N", "2024-01")] })
    == ["2024-01-01 2024-01-31 Habendum", "2024-02-01 2024-03-31 Cessation"]
}

test "production holds only its own days, where they're known" {
  record = Production {
    ..produced("N", "2024-01"),
    from: date("2024-01-10"),
    through: date("2024-01-20"),
  }

  expect gathered(Lease { ..sample_lease(), production: [record] })
    == ["2024-01-10 2024-01-20 Habendum", "2024-01-21 2024-03-20 Cessation"]
}

test "oil or gas has to meet its minimum, and nothing never does" {
  month = Production { ..produced("N", "2021-01"), barrels: 0 }
  var lease = Lease {
    ..sample_lease(),
    production: [Production { ..month, barrels: 9.999, mcf: 59 }],
  }

  expect gathered(lease) == ["below_minimum"]
  lease.production = [each(Production { ..month, barrels: 10 }, Production { ..month, mcf: 60 })]
  expect gathered(lease).size == 2
  lease.production = [month]
  lease.clauses.production = ProductionClause { name: "Habendum" }
  expect gathered(lease) == ["below_minimum"]
}

test "drilling is known only until the as-of date" {
  lease = Lease {
    ..sample_lease(),
    drilling: [drilled("N", "2021-01-10", each(none, "2021-06-01"))],
  }

  expect gathered(lease, "2021-01-10")
    == ["2021-01-10 2021-01-10 Operations", "2021-01-11 2021-04-10 Dry hole"]
  expect gathered(lease, "2021-01-09") == ["after_as_of"]
}

test "a record from before the lease, or with no clause, is set aside" {
  var lease = Lease {
    ..sample_lease(),
    production: [produced("N", "2019-12")],
    drilling: [drilled("N", "2019-12-01", "2019-12-31")],
    stoppages: [stopped("North", "2019-12-01", "2019-12-31")],
    idle_payments: [paid("N", "2019-01-01", on: "2019-01-01")],
  }

  expect gathered(lease) == ["before_lease"; 4]
  lease.clauses.production = none
  lease.clauses.drilling = none
  lease.clauses.stoppages = none
  lease.clauses.idle_payments = none
  expect gathered(lease) == ["no_clause"; 4]
}

test "a well reaches the whole lease unless tracts stand alone" {
  var lease = Lease { ..sample_lease(), production: [produced("S", "2021-01")] }
  expect gather(lease, date("2022-01-01")).grounds[1].reach == Reach.of([1])
  lease.clauses.tracts_stand_alone = false
  expect gather(lease, date("2022-01-01")).grounds[1].reach == :whole_lease
}

test "a stoppage holds its days, and then its grace period" {
  lease = Lease { ..sample_lease(), stoppages: [stopped("South", "2021-03-01", "2021-03-20")] }
  expect gathered(lease) == ["2021-03-01 2021-03-20 Force majeure", "2021-03-21 2021-03-30 Restart"]
  expect gather(lease, date("2022-01-01")).grounds[1].reach == Reach.of([1])
}

fn gathered_for(payment: IdlePayment, as_of: Str = "2030-01-01") -> List<Text> {
  gathered(Lease { ..sample_lease(), idle_payments: [payment] }, as_of)
}

test "a payment by its due date holds its whole period, even beyond the as-of date" {
  payment = paid("N", "2021-03-01", on: each("2020-06-01", "2021-03-01", "2021-03-31"))
  expect gathered_for(payment, "2021-03-31") == ["2021-03-01 2022-02-28 Shut-in"]
}

test "a payment that's a day late, a cent short or not yet made holds nothing" {
  payment = paid("N", "2021-03-01", on: "2021-03-31")
  expect gathered_for(IdlePayment { ..payment, paid: date("2021-04-01") }) == ["paid_late"]
  expect gathered_for(IdlePayment { ..payment, amount: 639.99 }) == ["paid_short"]
  expect gathered_for(payment, "2021-03-30") == ["after_as_of"]
}

test "a ratification holds all of its days once it's signed, with no grace" {
  record = Ratification {
    ..ratified("South", "2021-03-01", "2021-09-30"),
    signed: date("2021-04-01"),
  }

  lease = Lease { ..sample_lease(), ratifications: [record] }
  expect gathered(lease, "2021-04-01") == ["2021-03-01 2021-09-30 Sec. 1"]
  expect gathered(lease, "2021-03-31") == ["after_as_of"]
  expect gathered(Lease { ..lease, effective: date("2021-09-30") })
    .has("2021-03-01 2021-09-30 Sec. 1")
  expect gathered(Lease { ..lease, effective: date("2021-10-01") }) == ["before_lease"]

  endless = Ratification { ..record, id: "R", through: date("9999-12-31") }
  expect gathered(Lease { ..lease, ratifications: [endless] }) fails PastCalendar { record: "R" }
}
