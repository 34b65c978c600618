#!/bin/sh
# Adds the library to a project of its own, as an office would, and calls it from there. The caller
# supplies every kind of clause and record, reads each part of a history, and tells refusals apart.
. "$(dirname "$0")/helpers.sh"

stet new office tool empty > /dev/null
cd office
stet add "$project" royalty/lease_alive
cp "$project/examples/miller.json" src/

cat > src/main.stet <<'END'
import json
import royalty/lease_alive {
  Basis, Cap, CapUse, Clauses, CloseCall, Drilling, DrillingClause, Finding, Grace, History,
  IdlePayment, IdlePaymentClause, Invalid, Lapse, Lease, NotBegun, Outcome, PastCalendar, Period,
  PrimaryTerm, Production, ProductionClause, Ratification, Reason, SetAside, Stoppage,
  StoppageClause, Tract, Well,
}
import time { Date, YearMonth }

const miller: [u8] = embed "miller.json"

fn day(month: Int, number: Int) -> Date { Date.of(2021, month, number) else panic("not a date") }

fn own_lease() -> Lease {
  Lease {
    id: "L",
    effective: day(1, 1),
    tracts: ["A"],
    clauses: Clauses {
      tracts_stand_alone: true,
      primary_term: PrimaryTerm { name: "2", months: 1 },
      production: ProductionClause { name: "3", minimum_barrels: 10 },
      drilling: DrillingClause { name: "4", grace: Grace { name: "4b", days: 5 } },
      stoppages: StoppageClause { name: "5" },
      idle_payments: IdlePaymentClause { name: "6", amount: 100, months: 12, cap_days: 10 },
    },
    wells: [Well { id: "W", tracts: ["A"] }],
    production: [Production { id: "P", well: "W", month: YearMonth { year: 2021, month: 2 } }],
    drilling: [Drilling { id: "D", well: "W", from: day(2, 1), through: day(2, 10) }],
    stoppages: [Stoppage { id: "S", tracts: ["A"], from: day(2, 16), through: day(2, 28) }],
    idle_payments: [
      IdlePayment { id: "I", well: "W", from: day(3, 1), paid: day(3, 1), amount: 100 },
    ],
  }
}

fn show(history: History) {
  tract: Tract = history.tracts[0]
  period: Period = tract.held_on(day(3, 5)) else panic("it's paid for")
  lapse: Lapse = tract.lapse
  use: CapUse = history.caps[1]
  aside: SetAside = history.set_aside[0]
  Console.print("held by {period.record}: {period.basis == Basis.idle_payment}")
  Console.print("lapsed on {lapse.date}: {lapse.caps_used_up == [Cap.idle_payments]}")
  Console.print("used {use.days_used}, and needs review: {history.needs_review()}")
  Console.print("{aside.record} is set aside: {aside.reason == Reason.below_minimum}")
}

fn show_settled(as_of: Date) {
  var lease = Lease.from_json(miller)
  from = Date { year: 2026, month: 10, day: 15 }
  lease.ratifications.push(
    Ratification { id: "R", clause: "1", tracts: ["South"], from, through: as_of, signed: from }
  )
  lease.findings.push(
    Finding { id: "F", tracts: ["South"], outcome: Outcome.held, from: day(1, 1), through: as_of }
  )

  history = History.of(lease, as_of)
  call: CloseCall = history.tracts[1].close_calls[0]
  lapse: Lapse = history.tracts[1].earlier_lapses[0]
  Console.print("cleared by {call.cleared_by else ""}, revived by {lapse.revived_by else ""}")
  Console.print("all held: {history.is_all_held()}, and needs review: {history.needs_review()}")
}

fn show_awaiting(as_of: Date) {
  var lease = Lease.from_json(miller)
  _ = lease.idle_payments.pop()
  history = History.of(lease, as_of)
  due = history.tracts[0].lapse.pay_by else panic("the renewal isn't late")
  Console.print("awaiting payment: {history.is_awaiting_payment()}, by {due}")
  if history.next_lapse is some(date) { Console.print("or else it could lapse on {date}") }
}

fn show_conflict(as_of: Date) {
  from = day(3, 5)
  findings = [Finding { id: "F", tracts: ["A"], outcome: Outcome.lapsed, from, through: from }]
  history = History.of(Lease { ..own_lease(), findings }, as_of)
  Console.print("conflicts: {history.tracts[0].conflicts.join(", ")}")
}

fn refusal(source: [u8], as_of: Date) -> Text {
  _ = History.of(Lease.from_json(source), as_of) catch e {
    return match e {
      json.Error(_) => "unreadable"
      Invalid(invalid) => "invalid: {invalid}"
      NotBegun(early) => "begins on {early.effective}"
      PastCalendar(endless) => "{endless.record} never ends"
    }
  }

  "accepted"
}

fn main() {
  as_of = Date { year: 2026, month: 12, day: 31 }
  if History.of(Lease.from_json(miller), as_of).next_lapse is some(date) { Console.print("{date}") }
  show(History.of(own_lease(), as_of))
  show_settled(as_of)
  show_awaiting(as_of)
  show_conflict(as_of)
  Console.print(refusal("", as_of))
  Console.print(refusal(miller.replace("P-102", "P-101"), as_of))
  Console.print(refusal(miller, day(1, 1)))
  Console.print(refusal(miller.replace(`"months": 36`, `"months": 360000`), as_of))
}
END

stet run > out
diff - out <<'END'
2027-05-10
held by I: true
lapsed on 2021-03-11: true
used 10, and needs review: true
P is set aside: true
cleared by F, revived by R
all held: true, and needs review: false
awaiting payment: true, by 2027-01-30
or else it could lapse on 2027-01-31
conflicts: F
unreadable
invalid: the id P-101 is used twice
begins on 2022-03-15
MILLER-1 never ends
END
