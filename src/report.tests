import ./random_leases { contested_lease, random_lease }

// The lines under "For legal review", without their indentation.
fn review_lines(printed: Str) -> List<Text> {
  (_, after) = printed.cut_text("\nFor legal review\n")
  rest = after else return []
  rest.cut_text("\n\n").0.lines().map(each => "{each.trim()}")
}

// How each line that a reviewer needs about this tract begins.
fn needed_lines(tract: Tract, as_of: Date) -> List<Text> {
  lapse = tract.lapse
  var lines = List<Text>()
  if lapse.date <= as_of {
    lines.push("apparent lapse on {lapse.date}")
    for (kind, ids) in [
      ("later production doesn't", lapse.later_production),
      ("other later records don't", lapse.later_records),
    ] {
      if not ids.is_empty() { lines.push("{kind} revive it: {ids.join(", ")}") }
    }
  }

  if tract.close_call is some(date) and date <= as_of { lines.push("may have lapsed on {date}") }
  lines.map(each => "{tract.name}: {each}")
}

test "both reports list all that needs review, and nothing else" (seed: u64, is_contested: Bool) {
  (lease, as_of) = if is_contested { contested_lease(seed) } else { random_lease(seed) }
  history = History.of(lease, as_of)
  needed = history.tracts.flat_map(tract => needed_lines(tract, as_of))
  for printed in [whole(history), one_day(history, lease.effective)] {
    lines = review_lines(printed)
    expect lines.size == needed.size
    for i, start in needed { expect lines[i].starts_with(start) }

    expect printed.lines()[0].ends_with(": in force") == needed.is_empty()
  }
}
