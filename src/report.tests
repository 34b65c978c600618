import ./random_leases {
  contested_lease, random_lease, ratified_lease, renewing_lease, reviewed_lease,
}
import ./samples {
  date, found_lapsed, miller_lease, south_found_held, south_found_lapsed, south_ratified,
  unrenewed_miller_lease,
}
import ./summaries { lines_under }

// How each line that a reviewer needs about this tract begins.
fn needed_lines(tract: Tract, as_of: Date, findings: [Finding]) -> List<Text> {
  var lines = List<Text>()
  for lapse in tract.earlier_lapses + [tract.lapse] {
    if lapse.date > as_of or lapse.accepted_by is not none { continue }
    if lapse.pay_by is not none and lapse.later_production.is_empty() { continue }
    if lapse != tract.lapse and (lapse.later_production + lapse.later_records).is_empty() {
      continue
    }

    lines.push("apparent lapse on {lapse.date}")
    for (kind, ids) in [
      ("later production doesn't", lapse.later_production),
      ("other later records don't", lapse.later_records),
    ] {
      if not ids.is_empty() { lines.push("{kind} revive it: {ids.join(", ")}") }
    }
  }

  for call in tract.close_calls {
    if call.cleared_by is not none { continue }
    lines.push("may have lapsed on {call.from}, {depending} (in doubt through {call.through})")
  }

  for finding in findings.filter(each => tract.conflicts.has(each.id)) {
    lines.push("shown as held on {finding.from}, but {finding.id} finds that it lapsed then")
  }

  lines.map(each => "{tract.name}: {each}")
}

type Kind = plain | contested | ratified | reviewed | renewing

fn drawn(seed: u64, kind: Kind) -> Traced {
  (lease, as_of) = match kind {
    :plain => random_lease(seed)
    :contested => contested_lease(seed)
    :ratified => ratified_lease(seed)
    :reviewed => reviewed_lease(seed)
    :renewing => renewing_lease(seed)
  }

  Traced(lease, as_of)
}

test "both reports list all that needs review, and nothing else" (seed: u64, kind: Kind) {
  traced = drawn(seed, kind)
  history = traced.history
  needed = history.tracts.flat_map(tract => needed_lines(tract, history.as_of, traced.findings))
  for printed in [whole(traced), one_day(traced, history.tracts[0].periods[0].from)] {
    lines = lines_under("For legal review", printed)
    expect lines.size == needed.size
    for i, start in needed { expect lines[i].starts_with(start) }

    is_held = history.tracts.all(tract => tract.held_on(history.as_of) is not none)
    expect printed.lines()[0].ends_with(": in force") == (needed.is_empty() and is_held)
    is_held_or_awaiting = history.tracts.all(tract => {
      tract.held_on(history.as_of) is not none or tract.lapse.pay_by is not none
    })

    expect printed.lines()[0].contains(": in force") == (needed.is_empty() and is_held_or_awaiting)
    expect printed.lines()[0].contains(": apparently ") == not needed.is_empty()
    has_only_conflicts =
      not needed.is_empty() and needed.all(each => each.contains("shown as held"))
    expect printed.lines()[0].contains(": apparently in force, with a conflicting finding")
      == (has_only_conflicts and is_held_or_awaiting)
  }
}

test "both reports list each payment that's due, and the headline says so" (seed: u64) {
  traced = drawn(seed, :renewing)
  history = traced.history
  var due = List<Text>()
  for tract in history.tracts {
    day = tract.lapse.pay_by else continue
    last_held = tract.lapse.date.plus_days(-1) else panic("within the calendar")
    period = tract.held_on(last_held) else panic("a payment held it")
    due.push("{tract.name}: renew {period.record} by {day}")
    later = tract.lapse.later_records.join(", ")
    if not later.is_empty() {
      due.push("{tract.name}: later records don't close the gap: {later}")
    }
  }

  for printed in [whole(traced), one_day(traced, history.tracts[0].periods[0].from)] {
    expect lines_under("Payments due", printed) == due
    expect printed.contains("Payments due") == not due.is_empty()
    expect printed.lines()[0].ends_with(", awaiting payment") == not due.is_empty()
  }
}

test "once a lapse has come, both reports name each of its records until it's accepted" {
  var unreviewed = 0
  for seed in 0..1000 {
    traced = drawn(u64(seed), :renewing)
    for printed in [whole(traced), one_day(traced, traced.history.as_of)] {
      to_do = lines_under("For legal review", printed) + lines_under("Payments due", printed)
      for tract in traced.history.tracts {
        named = to_do
          .filter(each => each.starts_with("{tract.name}: "))
          .flat_map(each => each.replace(": ", ", ").split_text(", ").map(id => "{id}"))
        for lapse in tract.lapses().filter(each => each.has_come and each.accepted_by is none) {
          for id in lapse.later_production + lapse.later_records {
            expect named.has(id)
            if not lapse.needs_review() { unreviewed += 1 }
          }
        }
      }
    }
  }

  expect unreviewed >= 20
}

fn titles(printed: Str) -> List<Text> {
  printed.split_text("\n\n").map(part => "{part.lines()[0]}")[1..]
}

test "payments due come after what's for legal review, and before what's settled" {
  traced =
    Traced(Lease { ..unrenewed_miller_lease(), findings: [south_found_held()] }, date("2026-12-31"))
  expect titles(whole(traced))[..4]
    == ["For legal review", "Payments due", "Settled", "Tract North"]
  expect titles(one_day(traced, traced.history.as_of))
    == ["For legal review", "Payments due", "On 2026-12-31"]
}

test "all that's settled is listed, with its dates and its record" (seed: u64) {
  traced = drawn(seed, :reviewed)
  history = traced.history
  var needed = List<List<Text>>()
  for tract in history.tracts {
    for call in tract.close_calls {
      id = call.cleared_by else continue
      needed.push(["{tract.name}: close call", "{call.from}", "{call.through}", id])
    }

    for lapse in tract.lapses() {
      if lapse.accepted_by is some(id) { needed.push(["{tract.name}: lapse", "{lapse.date}", id]) }
      if lapse.revived_by is some(id) and lapse.revived_on is some(day) {
        needed.push(["{tract.name}: revived", "{day}", id])
      }
    }
  }

  lines = lines_under("Settled", whole(traced))
  expect lines.size == needed.size
  for i, parts in needed { expect parts.all(part => lines[i].contains(part)) }
}

test "a tract's section shows each day once, in order, held or not" (seed: u64) {
  traced = drawn(seed, :ratified)
  history = traced.history
  for tract in history.tracts {
    var next = tract.periods[0].from
    for row in lines_under("Tract {tract.name}", whole(traced)) {
      words = row.words().list()
      if words[1] != "to" { continue }
      expect date(words[0]) == next and row.contains("lapsed") == (tract.held_on(next) is none)
      next = date(words[2]).plus_days(1) else panic("within the calendar")
    }

    expect next == tract.lapse.date
  }
}

fn ratified_from(from: Str) -> Traced {
  Traced(Lease { ..miller_lease(), ratifications: [south_ratified(from)] }, date("2026-12-31"))
}

test "unheld days are shown in their place, and the revival as settled" {
  printed = whole(ratified_from("2026-10-15"))
  expect printed.lines()[0].ends_with(": apparently in force, with a close call")
  expect lines_under("Settled", printed)
    == ["South: revived on 2026-10-15 by R-1, after a lapse on 2025-05-31"]
  expect lines_under("Tract South", printed)[2..] == [
    "2025-04-01 to 2025-05-30  grace after production  Para. 6(b)  P-102",
    "2025-05-31 to 2026-10-14  lapsed",
    "or as early as 2025-05-01, depending on which days its wells produced",
    "2026-10-15 to 2026-11-30  ratification            Sec. 1      R-1",
    "2026-12-01 to 2026-12-31  production              Para. 2     P-107",
    "2027-01-01 to 2027-03-01  grace after production  Para. 6(b)  P-107",
    "2027-03-02 could lapse",
    "or as early as 2027-01-31, depending on which days its wells produced",
  ]
}

fn south_on(traced: Traced, day: Str) -> Text {
  lines_under("On {day}", one_day(traced, date(day)))[1]
}

test "on an unheld day a tract is lapsed, or apparently so if that needs review" {
  day = each("2025-05-31", "2026-10-14")
  traced = ratified_from("2026-10-15")
  expect south_on(traced, day) == "South  lapsed"
  expect south_on(traced, "2026-10-15").starts_with("South  ratification")
  expect south_on(traced, "2027-03-02") == "South  not held so far"

  open = ratified_from("2026-11-15")
  expect south_on(open, day) == "South  apparently lapsed"
  expect whole(open).lines()[0].ends_with(": apparently in force, with an earlier lapse")
}

// The history of the example, ratified, reviewed in part and awaiting payment, with `extra` in each
// kind of name that's printed.
fn traced_with(extra: Str) -> Traced {
  var marked = json.encode(Lease {
    ..unrenewed_miller_lease(),
    ratifications: [south_ratified("2025-07-01", "2025-07-31")],
    findings: [
      south_found_held(),
      south_found_lapsed("2025-05-31"),
      found_lapsed("F-3", "North", "2025-05-31", "2025-05-31"),
    ],
  })

  for start in ["MILLER", "North", "South", "Para", "P-", "D-", "FLOOD", "CHK", "Sec", "R-", "F-"] {
    marked = marked.replace("\"{start}", "\"#{start}")
  }

  quoted = json.encode("{extra}")
  source = marked.replace("#", quoted[1..quoted.size - 1])
  Traced(Lease.from_json(source), date("2026-12-31"))
}

fn all_reports(traced: Traced) -> List<Text> {
  [whole(traced), one_day(traced, date("2025-05-30")), as_json(traced.history)]
}

fn expect_safe_with(extra: Str) {
  traced = traced_with(extra)
  plain = all_reports(traced_with(""))
  for i, printed in all_reports(traced) {
    expect printed.lines().size == plain[i].lines().size
    expect printed.chars.all(char => char == '\n' or not char.is_unsafe_to_print())
  }

  expect json.decode_strict<History>(as_json(traced.history)) == traced.history
}

test "no name adds a line or controls the terminal, and the JSON keeps it exactly" (extra: Text) {
  expect_safe_with(extra)
}

test "no character that's unsafe to print gets from a name into a report" {
  for code in 0..=0x10ffff {
    if Char.of(u32(code)) is some(char) and char.is_unsafe_to_print() { expect_safe_with("{char}") }
  }
}
