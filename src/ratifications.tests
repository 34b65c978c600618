// A ratification holds its tracts, whether or not they had lapsed.
import ./grounds { SetAside }
import ./history { CloseCall, History }
import ./lease { Lease, Ratification }
import ./samples { date, miller_lease, r_1 }

fn miller_with(ratifications: List<Ratification>) -> History {
  history = History.of(Lease { ..miller_lease(), ratifications }, date("2026-12-31"))
  expect history.tracts[0] == History.of(miller_lease(), history.as_of).tracts[0]
  history
}

fn backdated(from: Str, signed: Str = "2026-10-15") -> History {
  miller_with([Ratification { ..r_1(from), signed: date(signed) }])
}

fn may_2025() -> CloseCall {
  CloseCall { from: date("2025-05-01"), through: date("2025-05-30") }
}

test "a ratification that's backdated to a lapse prevents it, and to a close call settles that" {
  covered = backdated("2025-05-01")
  expect covered.tracts[1].held_on(date("2025-05-01"))?.record == "R-1"
  expect covered.tracts[1].lapse.date == date("2027-03-02")
  expect covered.tracts[1].close_calls.is_empty() and not covered.needs_review()

  just = backdated("2025-05-31")
  expect just.tracts[1].lapse.date == date("2027-03-02")
  expect just.tracts[1].close_calls == [may_2025()] and just.needs_review()
}

test "one that's signed after the as-of date is set aside" {
  history = backdated("2025-05-01", signed: "2027-01-04")
  expect history.set_aside.has(SetAside { record: "R-1", reason: :after_as_of })
  expect history.tracts == miller_with([]).tracts
}
