// Lemmas about counting a timeline's days. None of this runs.
part of timeline

pub spec fn is_spent_on(grounds: [Ground], stretches: [Stretch], cap: Cap, day: Int) -> Bool {
  any stretch in stretches {
    stretch.first <= day <= stretch.last and leans_on(grounds, stretch.holders, cap)
  }
}

// No two stretches share a day, so adding up their lengths counts each calendar day once.
pub proof fn days_add_up(
  grounds: [Ground],
  stretches: [Stretch],
  tract_count: Int,
  start: Int,
  cap: Cap,
  end: Int,
) {
  require skips_no_day(stretches, tract_count, start)
  decreases max(end - start, 0)
  claim range_list(start, end).count(day => is_spent_on(grounds, stretches, cap, day))
    == days_spent_before(grounds, stretches, cap, end)

  if end > start {
    days_add_up(grounds, stretches, tract_count, start, cap, end - 1)
    one_more_day(grounds, stretches, tract_count, start, cap, end - 1)
  }
}

proof fn one_more_day(
  grounds: [Ground],
  stretches: [Stretch],
  tract_count: Int,
  start: Int,
  cap: Cap,
  day: Int,
) {
  require skips_no_day(stretches, tract_count, start)
  claim days_spent_before(grounds, stretches, cap, day + 1)
    == days_spent_before(grounds, stretches, cap, day)
      + if is_spent_on(grounds, stretches, cap, day) { 1 } else { 0 }

  if stretches.size > 0 {
    one_more_day(grounds, stretches[..stretches.size - 1], tract_count, start, cap, day)
  }
}

proof fn earlier_stretches_are_spent(
  grounds: [Ground],
  stretches: [Stretch],
  tract_count: Int,
  start: Int,
  i: Int,
  cap: Cap,
) {
  require skips_no_day(stretches, tract_count, start), 0 <= i < stretches.size
  claim days_spent_before(grounds, stretches, cap, stretches[i].first)
    == days_spent(grounds, stretches[..i], cap)

  // The stretches from this one on begin too late to add anything.
  prove days_spent_before(grounds, stretches[i..], cap, stretches[i].first) == 0
}

pub proof fn only_caps_stand_in_the_way(
  grounds: [Ground],
  stretches: [Stretch],
  tract_count: Int,
  caps: Caps,
  tract: Int,
  day: Int,
) {
  require is_complete(stretches, tract), tract < tract_count, lapses_on(stretches, tract, day)
  require lapses_only_when_it_must(grounds, stretches, tract_count, caps)
  claim every ground in grounds {
    if covers(ground, tract, day, day) {
      ground.basis.cap is some(cap)
        and caps.days(cap) is some(limit)
        and days_spent_before(grounds, stretches, cap, day) == limit
    }
  }

  if range_list(0, stretches.size).first_where(i => lapses_at(stretches, tract, i, day))
      is some(i) {
    prove every cap: Cap {
      days_spent_before(grounds, stretches, cap, day) == days_spent(grounds, stretches[..i], cap)
    } by {
      earlier_stretches_are_spent(
        grounds,
        stretches,
        stretches[0].holders.size,
        stretches[0].first,
        i,
        cap,
      )
    }
  }
}
