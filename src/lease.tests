const source = """
  \{"id": "L", "effective": "2020-01-15", "tracts": ["North", "South"],
   "clauses": \{"tracts_stand_alone": true, "primary_term": \{"name": "2", "months": 12},
     "idle_payments": \{"name": "4", "amount": 640.50, "months": 12, "cap_days": 730}},
   "wells": [\{"id": "W1", "tracts": ["North"]}, \{"id": "W2", "tracts": ["South", "North"]}],
   "production": [\{"id": "P1", "well": "W1", "month": "2021-01", "barrels": 12.5},
     \{"id": "P2", "well": "W1", "month": "2021-02", "mcf": 300}],
   "drilling": [\{"id": "D1", "well": "W2", "from": "2020-11-01", "through": "2020-12-01"}],
   "stoppages": [\{"id": "S1", "tracts": ["South"], "from": "2021-03-01"}],
   "idle_payments": [\{"id": "I1", "well": "W1", "from": "2021-03-01", "paid": "2021-03-02",
     "amount": 700}],
   "ratifications": [\{"id": "R1", "clause": "1", "tracts": ["North", "North"],
     "from": "2022-05-02", "through": "2022-06-30", "signed": "2022-07-04"}],
   "findings": [\{"id": "F1", "tracts": ["South", "South"], "outcome": "held",
     "from": "2023-08-02", "through": "2023-09-30"}]}
  """

// Returns the message that the lease is refused with, once `from` is replaced with `to`.
fn refusal(from: Str, to: Str) -> Text {
  expect source.count(from) == 1
  Lease.from_json(source.replace(from, to)).validate() catch e { return "{e}" }
  "accepted"
}

test "a lease is read from JSON" {
  lease = Lease.from_json(source)
  lease.validate()
  expect lease.clauses.idle_payments
    == IdlePaymentClause { name: "4", amount: 640.50, months: 12, cap_days: 730 }
  expect lease.production.map(record => (record.barrels, record.mcf)) == [(12.5, 0), (0, 300)]
  expect lease.stoppages[0].through is none
}

test "a field that's misspelled, missing or out of range is refused" {
  expect refusal("cap_days", "cap_day")
    == `"clauses.idle_payments": line 3: cap_day isn't allowed here. Did you mean cap_days?`
  expect refusal(`"tracts_stand_alone": true,`, "") == `"clauses.tracts_stand_alone": is needed`
  expect refusal("730", "-1")
    == `"clauses.idle_payments.cap_days": must be at least 0, and not too large`
  expect refusal("12.5", "-12.5") == `"production[0].barrels": can't be negative`
  expect refusal(`"months": 12}`, `"months": 0}`)
    == `"clauses.primary_term.months": must be at least 1`
  expect refusal("2020-01-15", "2021-02-29") == `"effective": must be a date, such as 2026-01-02`
  expect refusal("2020-12-01", "2020-10-31") == `"drilling[0]": ends before it begins`
  expect refusal(`"D1"`, `" "`) == `"drilling[0].id": can't be blank`
  expect refusal(`["South"]`, "[]") == `"stoppages[0].tracts": can't be empty`
}

test "a month's production days have to lie in that month" {
  days = each(
    `"from": "2020-12-31"`,
    `"through": "2021-02-01"`,
    `"from": "2021-01-09", "through": "2021-01-08"`,
  )
  expect refusal("12.5", "12.5, {days}")
    == `"production[0]": from and through must be in order, and in its month`
  expect refusal("12.5", `12.5, "from": "2021-01-31", "through": "2021-01-31"`) == "accepted"
}

test "a name that means two things is refused" {
  expect refusal(`["North", "South"]`, `["North", "North"]`) == "the tract North is listed twice"
  expect refusal(`"id": "W2"`, `"id": "W1"`) == "the well W1 is listed twice"
  expect refusal(`"I1"`, `"P1"`) == "the id P1 is used twice"
  expect refusal(`"S1"`, `"L"`) == "the id L is used twice"
  expect refusal("2021-02", "2021-01")
    == "P2 reports the same well and month as P1, so it needs both from and through"
}

test "a name that means nothing is refused" {
  expect refusal(`["North"]`, `["East"]`) == "W1 names the tract East, which isn't in the lease"
  expect refusal(`["South"]`, `["East"]`) == "S1 names the tract East, which isn't in the lease"
  for record in [`"P1", "well": "W1"`, `"D1", "well": "W2"`, `"I1", "well": "W1"`] {
    expect refusal(record, `"X", "well": "W3"`) == "X names the well W3, which isn't in the lease"
  }
}

test "a ratification is refused if its dates are out of order, or its names are wrong" {
  expect refusal("2022-06-30", "2022-05-01") == `"ratifications[0]": ends before it begins`
  expect refusal("2022-07-04", "2022-05-01") == `"ratifications[0]": is signed before it begins`
  expect refusal(each("2022-06-30", "2022-07-04"), "2022-05-02") == "accepted"
  expect refusal(`"R1"`, `"P1"`) == "the id P1 is used twice"
  expect refusal(`["North", "North"]`, `["East"]`)
    == "R1 names the tract East, which isn't in the lease"
}

test "a finding is refused if its dates are out of order, or its outcome or names are wrong" {
  expect refusal("2023-09-30", "2023-08-01") == `"findings[0]": ends before it begins`
  expect refusal("2023-09-30", "2023-08-02") == "accepted"
  expect refusal("held", "waived").starts_with(`"findings[0].outcome": `)
  expect refusal(`"F1"`, `"R1"`) == "the id R1 is used twice"
  expect refusal(`["South", "South"]`, `["East"]`)
    == "F1 names the tract East, which isn't in the lease"
}
