// Lemmas about counting a timeline's days. None of this runs.
part of timeline

pub spec fn is_spent_on(grounds: [Ground], stretches: [Stretch], cap: Cap, day: Int) -> Bool {
  any stretch in stretches {
    stretch.first <= day <= stretch.last and leans_on(grounds, stretch.holders, cap)
  }
}

proof fn stretches_rise(stretches: [Stretch], tract_count: Int, start: Int) {
  require skips_no_day(stretches, tract_count, start)
  claim every later in 0..stretches.size {
    start <= stretches[later].first
      and every earlier in 0..later { stretches[earlier].last < stretches[later].first }
  }
}

// No two stretches share a day, so adding up their lengths counts each calendar day once.
pub proof fn days_add_up(
  grounds: [Ground],
  stretches: [Stretch],
  tract_count: Int,
  start: Int,
  cap: Cap,
  end: Int,
) {
  require skips_no_day(stretches, tract_count, start)
  decreases max(end - start, 0)
  claim range_list(start, end).count(day => is_spent_on(grounds, stretches, cap, day))
    == days_spent_before(grounds, stretches, cap, end)

  stretches_rise(stretches, tract_count, start)
  if end > start {
    days_add_up(grounds, stretches, tract_count, start, cap, end - 1)
    one_more_day(grounds, stretches, tract_count, start, cap, end - 1)
  }
}

proof fn one_more_day(
  grounds: [Ground],
  stretches: [Stretch],
  tract_count: Int,
  start: Int,
  cap: Cap,
  day: Int,
) {
  require skips_no_day(stretches, tract_count, start)
  claim days_spent_before(grounds, stretches, cap, day + 1)
    == days_spent_before(grounds, stretches, cap, day)
      + if is_spent_on(grounds, stretches, cap, day) { 1 } else { 0 }

  if stretches.size > 0 {
    stretches_rise(stretches, tract_count, start)
    one_more_day(grounds, stretches[..stretches.size - 1], tract_count, start, cap, day)
  }
}
