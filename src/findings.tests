import ./history { CloseCall, History }
import ./lease { Finding, Ratification }
import ./random_leases { renewing_lease, reviewed_lease }
import ./samples {
  date, found_held, found_lapsed, miller_with, ratified, sample_lease, south_found_held,
  south_found_lapsed, south_ratified, two_calls_lease,
}
import ./summaries { reasons }

// The example lease has two records of its own that are set aside.
const miller_reasons: List<Text> = ["P-103 below_minimum", "CHK-5501 paid_late"]

test "a finding that a tract was held clears a close call that lies wholly within its days" {
  cleared = miller_with([south_ratified("2026-10-15")], [south_found_held()])
  expect cleared.tracts[1].close_calls
    == [CloseCall { from: date("2025-05-01"), through: date("2025-05-30"), cleared_by: "F-1" }]
  expect cleared.tracts[1].close_call == date("2027-01-31") and not cleared.needs_review()

  short = miller_with([south_ratified("2026-10-15")], [south_found_held(through: "2025-05-29")])
  expect short == miller_with([south_ratified("2026-10-15")], []) and short.needs_review()
}

fn held_through(days: [Str]) -> History {
  findings = days.map(day => found_held(day, "A", "2021-02-01", day))
  history = History.of(Lease { ..two_calls_lease(), findings }, date("2021-07-31"))
  expect history.next_lapse == date("2021-08-16") and history.set_aside.is_empty()
  history
}

test "each close call needs review until it's cleared, and names the first finding that does so" {
  one = held_through(["2021-03-31"])
  expect one.tracts[0].close_call == date("2021-05-17") and one.needs_review()

  both = held_through(["2021-03-31", "2021-07-31", "2021-06-29"])
  expect both.tracts[0].close_calls.filter_map(call => call.cleared_by)
    == ["2021-03-31", "2021-07-31"]
  expect both.tracts[0].close_call == date("2021-08-16") and not both.needs_review()
}

test "a close call that has outgrown its finding needs review again" {
  lease = Lease {
    ..two_calls_lease(),
    findings: [found_held("F", "A", "2021-02-01", "2021-05-20")],
  }

  expect not History.of(lease, date("2021-05-20")).needs_review()
  expect History.of(lease, date("2021-05-21")).tracts[0].close_call == date("2021-05-17")
}

test "a finding that a tract was held is set aside if it overlaps no close call, or ends too late" {
  history = miller_with(
    [],
    [
      found_held("north", "North", "2025-05-01", "2025-05-30"),
      found_held("before", "South", "2025-04-01", "2025-04-30"),
      found_held("first day", "South", "2025-04-01", "2025-05-01"),
      found_held("last day", "South", "2025-05-30", "2025-06-30"),
      found_held("after", "South", "2025-05-31", "2025-06-30"),
      south_found_held(through: "2027-01-01"),
    ],
  )
  expect reasons(history)
    == miller_reasons + ["north no_match", "before no_match", "after no_match", "F-1 after_as_of"]
  expect history.tracts == miller_with([], []).tracts
}

test "a finding that a tract lapsed accepts that lapse" {
  history =
    miller_with([], [south_found_held(), south_found_lapsed(each("2026-12-01", "2026-12-31"))])
  expect history.tracts[1].lapse.accepted_by == "F-2" and reasons(history) == miller_reasons
  expect not history.needs_review() and not history.is_all_held()
}

fn reasons_while_open(findings: List<Finding>) -> List<Text> {
  history = miller_with([], findings)
  south = history.tracts[1]
  expect south.close_calls[0].cleared_by == "F-1" and south.lapse.accepted_by is none
  expect south.lapse.needs_review() and history.needs_review()
  reasons(history)
}

test "a finding accepts no lapse with newer production, or with the wrong dates or outcome" {
  expect reasons_while_open([south_found_held(), south_found_lapsed("2026-11-30")])
    == miller_reasons
  expect reasons_while_open([
    south_found_held(),
    south_found_lapsed("2026-12-31", from: "2025-06-01"),
  ]) == miller_reasons + ["F-2 no_match"]
  expect reasons_while_open([south_found_held(), south_found_lapsed("2027-01-01")])
    == miller_reasons + ["F-2 after_as_of"]
  expect reasons_while_open([south_found_held(through: "2026-12-31")]) == miller_reasons
}

test "an earlier lapse is accepted in spite of just the records that are listed with it" {
  expect miller_with(
    [south_ratified("2026-11-15")],
    [south_found_held(), south_found_lapsed("2026-10-31")],
  ).needs_review()
  history = miller_with(
    [south_ratified("2026-11-15")],
    [south_found_held(), south_found_lapsed("2026-11-01")],
  )
  expect history.tracts[1].earlier_lapses[0].accepted_by == "F-2" and not history.needs_review()
}

test "a finding that a tract lapsed on its last held day conflicts, and isn't set aside" {
  findings = [south_found_held(), south_found_lapsed("2026-12-31", from: "2025-05-30")]
  expect reasons_while_open(findings) == miller_reasons
  expect miller_with([], findings).tracts[1].conflicts == ["F-2"]
}

// Each tract's conflicts, as of the last day of the sample lease's primary term.
fn conflicts_of(lease: Lease) -> List<Text> {
  History.of(lease, date("2020-12-31")).tracts.map(tract => tract.conflicts.join(" "))
}

test "conflicts come in the order given, on each tract that a finding in effect reaches" {
  var lease = Lease {
    ..sample_lease(),
    findings: [
      found_lapsed("last", "North", "2020-12-31", "2020-12-31"),
      found_lapsed("before", "North", "2019-12-31", "2020-12-31"),
      found_lapsed("unfinished", "North", "2020-06-01", "2021-01-01"),
      found_held("held", "North", "2020-01-01", "2020-12-31"),
      found_lapsed("first", "North", "2020-01-01", "2020-01-01"),
    ],
  }

  expect conflicts_of(lease) == ["last first", ""]
  lease.clauses.tracts_stand_alone = false
  expect conflicts_of(lease) == ["last first", "last first"]
}

test "a ratification ends a conflict on its own tracts and days, even where it isn't cited" {
  finding = found_lapsed("F", "North", "2020-06-01", "2020-06-30")
  lease = Lease { ..sample_lease(), findings: [Finding { ..finding, tracts: ["North", "South"] }] }
  that_day = ratified("North", "2020-06-01", "2020-06-01")
  expect conflicts_of(Lease { ..lease, ratifications: [that_day] }) == ["", "F"]

  around = [
    ratified("North", "2020-05-01", "2020-05-31"),
    ratified("North", "2020-06-02", "2020-06-30"),
  ]
  expect conflicts_of(Lease { ..lease, ratifications: around }) == ["F", "F"]
}

// Leaves out all that a finding may change.
fn unsettled(take tract: Tract) -> Tract {
  for edit call in tract.close_calls { call.cleared_by = none }
  for edit lapse in tract.earlier_lapses { lapse.accepted_by = none }
  tract.lapse.accepted_by = none
  if tract.lapse.pay_by.take() is not none { tract.next_lapse = none }
  Tract { ..tract, close_call: none, conflicts: [] }
}

test "a finding changes no held day, lapse date, next lapse date or days used" {
  var settled = 0
  for seed in 0..1300 {
    (lease, as_of) = if seed < 1000 { reviewed_lease(u64(seed)) } else { renewing_lease(u64(seed)) }
    before = History.of(Lease { ..lease, findings: [] }, as_of)
    after = History.of(lease, as_of)
    expect after.tracts.map(tract => unsettled(tract))
      == before.tracts.map(tract => unsettled(tract))
    expect after.caps == before.caps

    // The one exception is a wait for payment that a finding has ended.
    kept = List.filled_by(before.tracts.size, number => {
      was = before.tracts[number]
      is_ended = was.lapse.pay_by is not none and after.tracts[number].lapse.pay_by is none
      if is_ended { none } else { was.next_lapse }
    })

    expect after.tracts.map(tract => tract.next_lapse) == kept
    expect after.next_lapse == kept.filter_map(next => next).min()
    if after.tracts != before.tracts { settled += 1 }
  }

  expect settled >= 300
}
