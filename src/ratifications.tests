// A ratification holds its tracts, whether or not they had lapsed.
import ./grounds { SetAside }
import ./history { CloseCall, History, Lapse, Tract }
import ./lease { IdlePayment, Lease, Ratification }
import ./samples {
  date, miller_lease, miller_with, paid, ratified, south_ratified, two_calls_lease,
}
import ./summaries { period_lines }

fn backdated(from: Str, signed: Str = "2026-10-15") -> History {
  miller_with([Ratification { ..south_ratified(from), signed: date(signed) }])
}

fn may_2025() -> CloseCall {
  CloseCall { from: date("2025-05-01"), through: date("2025-05-30") }
}

test "a ratification that's backdated to a lapse prevents it, and to a close call settles that" {
  covered = backdated("2025-05-01")
  expect covered.tracts[1].held_on(date("2025-05-01"))?.record == "R-1"
  expect covered.tracts[1].earlier_lapses.is_empty()
    and covered.tracts[1].lapse.date == date("2027-03-02")
  expect covered.tracts[1].close_calls.is_empty() and not covered.needs_review()

  just = backdated("2025-05-31")
  expect just.tracts[1].earlier_lapses.is_empty()
    and just.tracts[1].lapse.date == date("2027-03-02")
  expect just.tracts[1].close_calls == [may_2025()] and just.needs_review()
}

test "a ratification that's signed after the as-of date is set aside" {
  history = backdated("2025-05-01", signed: "2027-01-04")
  expect history.set_aside.has(SetAside { record: "R-1", reason: :after_as_of })
  expect history.tracts == miller_with([]).tracts
}

fn revived(lapsed: Str, on: Str, record: Str = "R-1") -> Lapse {
  Lapse {
    date: date(lapsed),
    has_come: true,
    caps_used_up: [],
    later_production: [],
    later_records: [],
    revived_on: date(on),
    revived_by: record,
  }
}

test "a ratification revives a lapsed tract on its first day, and records then hold as usual" {
  history = miller_with([south_ratified("2026-10-15")])
  south = history.tracts[1]
  expect period_lines(south)[2..] == [
    "2025-04-01 2025-05-30 Para. 6(b) P-102",
    "2026-10-15 2026-11-30 Sec. 1 R-1",
    "2026-12-01 2026-12-31 Para. 2 P-107",
    "2027-01-01 2027-03-01 Para. 6(b) P-107",
  ]
  expect south.earlier_lapses == [revived("2025-05-31", "2026-10-15")]
  expect not south.earlier_lapses[0].needs_review() and south.lapse.date == date("2027-03-02")
  expect south.next_lapse == date("2027-01-31") and history.next_lapse == south.next_lapse
  expect south.close_calls == [may_2025()] and history.needs_review()
}

test "a ratification that's backdated to the day after a lapse leaves that day unheld" {
  expect backdated("2025-06-01").tracts[1].earlier_lapses == [revived("2025-05-31", "2025-06-01")]
}

test "an earlier lapse lists the records that begin on its unheld days, and then needs review" {
  lapses = miller_with([south_ratified(each("2026-11-02", "2026-11-15"))]).tracts[1].earlier_lapses
  expect lapses[0].later_production == ["P-106"] and lapses[0].needs_review()
  expect miller_with([south_ratified("2026-11-01")]).tracts[1].earlier_lapses
    == [revived("2025-05-31", "2026-11-01")]
}

test "a revived tract shares what's left of a cap, and can lapse again" {
  var lease = Lease {
    ..miller_lease(),
    ratifications: [south_ratified("2025-07-01", "2025-07-31")],
  }

  lease.idle_payments.push(IdlePayment { ..paid("S-1", "2025-07-01", "2025-07-01"), id: "CHK-7" })
  history = History.of(lease, date("2026-12-31"))
  [north, south] = history.tracts else panic("it has two tracts")
  expect south.earlier_lapses == [revived("2025-05-31", "2025-07-01")]
  expect period_lines(south)[3..]
    == ["2025-07-01 2025-07-31 Sec. 1 R-1", "2025-08-01 2026-06-30 Para. 4 CHK-7"]
  expect south.lapse.date == date("2026-07-01") and south.lapse.needs_review()
  expect south.lapse.later_production == ["P-106", "P-107"]
  expect history.caps[1].days_used == 518 and history.caps[1].days_allowed == 540
  expect north.lapse.date == date("2027-01-23") and north.lapse.caps_used_up == [:idle_payments]
}

// The well serves A, and stops from February to May. Only B is ratified, for June.
fn with_b_ratified(tracts_stand_alone: Bool) -> List<Tract> {
  var lease = Lease { ..two_calls_lease(), tracts: ["A", "B"] }
  lease.production.remove_range(2, 4)
  lease.ratifications.push(Ratification { ..ratified("B", "2021-06-01", "2021-06-30"), id: "R-1" })
  lease.clauses.tracts_stand_alone = tracts_stand_alone
  History.of(lease, date("2021-07-31")).tracts
}

test "where tracts don't stand alone, a ratification revives them all" {
  for tract in with_b_ratified(false) {
    expect tract.close_calls
      == [CloseCall { from: date("2021-02-16"), through: date("2021-03-17") }]
    expect tract.earlier_lapses == [revived("2021-03-18", "2021-06-01")]
    expect tract.lapse.date == date("2021-09-15")
  }
}

test "where tracts stand alone, a ratification revives only its own" {
  [a, b] = with_b_ratified(true) else panic("it has two tracts")
  expect a.earlier_lapses.is_empty() and a.lapse.date == date("2021-03-18")
  expect a.lapse.later_production == ["W/2021-06", "W/2021-07"]
  expect b.earlier_lapses == [revived("2021-01-01", "2021-06-01")]
  expect b.lapse.date == date("2021-07-01")
}
