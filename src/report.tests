import ./lease { Lease }
import ./random_leases { contested_lease, random_lease }
import ./samples { date }

const miller: Str = embed "../examples/miller.json"

// The lines under "For legal review", without their indentation.
fn review_lines(printed: Str) -> List<Text> {
  (_, after) = printed.cut_text("\nFor legal review\n")
  rest = after else return []
  rest.cut_text("\n\n").0.lines().map(each => "{each.trim()}")
}

// How each line that a reviewer needs about this tract begins.
fn needed_lines(tract: Tract, as_of: Date) -> List<Text> {
  lapse = tract.lapse
  var lines = List<Text>()
  if lapse.date <= as_of {
    lines.push("apparent lapse on {lapse.date}")
    for (kind, ids) in [
      ("later production doesn't", lapse.later_production),
      ("other later records don't", lapse.later_records),
    ] {
      if not ids.is_empty() { lines.push("{kind} revive it: {ids.join(", ")}") }
    }
  }

  for call in tract.close_calls {
    lines.push("may have lapsed on {call.from}, {depending} (in doubt through {call.through})")
  }

  lines.map(each => "{tract.name}: {each}")
}

test "both reports list all that needs review, and nothing else" (seed: u64, is_contested: Bool) {
  (lease, as_of) = if is_contested { contested_lease(seed) } else { random_lease(seed) }
  history = History.of(lease, as_of)
  needed = history.tracts.flat_map(tract => needed_lines(tract, as_of))
  for printed in [whole(history), one_day(history, lease.effective)] {
    lines = review_lines(printed)
    expect lines.size == needed.size
    for i, start in needed { expect lines[i].starts_with(start) }

    expect printed.lines()[0].ends_with(": in force") == needed.is_empty()
  }
}

// The example's history, with `extra` in each kind of name that's printed.
fn history_with(extra: Str) -> History {
  var marked: Text = miller
  for start in ["MILLER", "South", "Para", "P-", "D-", "FLOOD", "CHK"] {
    marked = marked.replace("\"{start}", "\"#{start}")
  }

  quoted = json.encode("{extra}")
  source = marked.replace("#", quoted[1..quoted.size - 1])
  History.of(Lease.from_json(source), date("2026-12-31"))
}

fn all_reports(history: History) -> List<Text> {
  [whole(history), one_day(history, date("2025-05-30")), as_json(history)]
}

fn expect_safe_with(extra: Str) {
  history = history_with(extra)
  plain = all_reports(history_with(""))
  for i, printed in all_reports(history) {
    expect printed.lines().size == plain[i].lines().size
    expect printed.chars.all(char => char == '\n' or not char.is_unsafe_to_print())
  }

  expect json.decode_strict<History>(as_json(history)) == history
}

test "no name adds a line or controls the terminal, and the JSON keeps it exactly" (extra: Text) {
  expect_safe_with(extra)
}

test "that's so for each character that's unsafe to print" {
  for code in 0..=0x10ffff {
    if Char.of(u32(code)) is some(char) and char.is_unsafe_to_print() { expect_safe_with("{char}") }
  }
}
