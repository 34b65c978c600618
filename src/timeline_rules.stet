// The rules that a timeline obeys, in the terms that the claims use. None of this runs.
part of timeline

pub spec fn is_in_order(grounds: [Ground]) -> Bool {
  every i in 0..grounds.size {
    every j in 0..i { grounds[j].first <= grounds[i].first }
  }
}

pub spec fn Reach.includes(self, tract: Int) -> Bool {
  match self {
    :whole_lease => true
    :tracts(tracts) => Size.of(tract) is some(number) and tracts.has(number)
  }
}

// No tract that it takes in is beyond the lease's last.
pub spec fn Reach.is_within(self, tract_count: Int) -> Bool {
  match self {
    :whole_lease => true
    :tracts(tracts) => every tract in tracts { tract < tract_count }
  }
}

pub spec fn stay_within(grounds: [Ground], tract_count: Int) -> Bool {
  every ground in grounds { ground.reach.is_within(tract_count) }
}

pub spec fn covers(ground: Ground, tract: Int, first: Int, last: Int) -> Bool {
  ground.reach.includes(tract) and ground.first <= first and last <= ground.last
}

pub spec fn leans_on(grounds: [Ground], holders: [Size?], cap: Cap) -> Bool {
  any holder in holders {
    holder is some(at) and at < grounds.size and grounds[at].basis.cap == cap
  }
}

// The number of calendar days on which any tract is held under this cap.
pub spec fn days_spent(grounds: [Ground], stretches: [Stretch], cap: Cap) -> Int {
  stretches.sum(stretch => {
    if leans_on(grounds, stretch.holders, cap) { stretch.last - stretch.first + 1 } else { 0 }
  })
}

// The same, counting only the days before `end`.
pub spec fn days_spent_before(grounds: [Ground], stretches: [Stretch], cap: Cap, end: Int) -> Int {
  stretches.sum(stretch => {
    is_spent = stretch.first < end and leans_on(grounds, stretch.holders, cap)
    if is_spent { min(stretch.last + 1, end) - stretch.first } else { 0 }
  })
}

// Each stretch begins the day after the one before it, and answers for every tract.
pub spec fn skips_no_day(stretches: [Stretch], tract_count: Int, start: Int) -> Bool {
  every i in 0..stretches.size {
    stretches[i].first == (if i == 0 { start } else { stretches[i - 1].last + 1 })
      and stretches[i].first <= stretches[i].last
      and stretches[i].holders.size == tract_count
  }
}

// Whatever is cited for a tract reaches that tract, and covers the whole stretch.
pub spec fn cites_its_grounds(grounds: [Ground], stretches: [Stretch]) -> Bool {
  every stretch in stretches {
    every tract in 0..stretch.holders.size {
      if stretch.holders[tract] is some(at) {
        at < grounds.size and covers(grounds[at], tract, stretch.first, stretch.last)
      }
    }
  }
}

pub spec fn is_held(stretch: Stretch, tract: Int) -> Bool {
  0 <= tract < stretch.holders.size and stretch.holders[tract] is not none
}

pub spec fn is_held_on(stretches: [Stretch], tract: Int, day: Int) -> Bool {
  any stretch in stretches {
    stretch.first <= day <= stretch.last and is_held(stretch, tract)
  }
}

// A tract that's held was held in the stretch before, unless a ratification holds it.
pub spec fn revives_only_if_ratified(grounds: [Ground], stretches: [Stretch]) -> Bool {
  every i in 1..stretches.size {
    every tract, holder in stretches[i].holders {
      if holder is some(at) and not is_held(stretches[i - 1], tract) {
        at < grounds.size and grounds[at].basis is :ratification
      }
    }
  }
}

pub spec fn is_ratified_on(grounds: [Ground], tract: Int, day: Int) -> Bool {
  any ground in grounds {
    ground.basis is :ratification and covers(ground, tract, day, day)
  }
}

// Every ground that covers this tract on this day is under a cap that `before` has used up.
pub spec fn nothing_can_hold(
  grounds: [Ground],
  tract: Int,
  day: Int,
  before: [Stretch],
  caps: Caps,
) -> Bool {
  every ground in grounds {
    if covers(ground, tract, day, day) {
      ground.basis.cap is some(cap)
        and caps.days(cap) is some(limit)
        and days_spent(grounds, before, cap) == limit
    }
  }
}

pub spec fn lapses_only_when_it_must(
  grounds: [Ground],
  stretches: [Stretch],
  tract_count: Int,
  caps: Caps,
) -> Bool {
  every i in 0..stretches.size {
    every tract in 0..tract_count {
      if not is_held(stretches[i], tract) and (i == 0 or is_held(stretches[i - 1], tract)) {
        nothing_can_hold(grounds, tract, stretches[i].first, stretches[..i], caps)
      }
    }
  }
}

// A ground under this cap covers this tract on this day.
pub spec fn is_in_the_way(grounds: [Ground], tract: Int, day: Int, cap: Cap) -> Bool {
  any ground in grounds { ground.basis.cap == cap and covers(ground, tract, day, day) }
}

// The stretches skip no day, and go on until this tract has lapsed.
pub spec fn is_complete(stretches: [Stretch], tract: Int) -> Bool {
  stretches.size > 0
    and 0 <= tract < stretches[0].holders.size
    and skips_no_day(stretches, stretches[0].holders.size, stretches[0].first)
    and not is_held(stretches[stretches.size - 1], tract)
}

// The tract isn't held in this stretch, which begins on this day, but was in any just before it.
pub spec fn lapses_at(stretches: [Stretch], tract: Int, i: Int, day: Int) -> Bool {
  0 <= i < stretches.size
    and stretches[i].first == day
    and not is_held(stretches[i], tract)
    and (i == 0 or is_held(stretches[i - 1], tract))
}

pub spec fn lapses_on(stretches: [Stretch], tract: Int, day: Int) -> Bool {
  any i in 0..stretches.size { lapses_at(stretches, tract, i, day) }
}

// The break begins with a lapse, and ends where its holder takes over from nothing.
pub spec fn Break.is_in(self, stretches: [Stretch], tract: Int) -> Bool {
  lapses_on(stretches, tract, @lapse) and any i in 1..stretches.size {
    stretches[i].first == @revival
      and stretches[i].holders.get(tract) is some(some(at))
      and at == @holder
      and not is_held(stretches[i - 1], tract)
  }
}

// The day after the last of these stretches.
spec fn end_of(stretches: [Stretch], start: Int) -> Int {
  if stretches.size == 0 { start } else { stretches[stretches.size - 1].last + 1 }
}

// Each break ends before the next begins, and before `end`.
pub spec fn are_in_turn(breaks: [Break], end: Int) -> Bool {
  every i in 0..breaks.size {
    breaks[i].lapse < breaks[i].revival < end
      and every j in 0..i { breaks[j].revival < breaks[i].lapse }
  }
}

// The tract is held on just the days from `start` up to `end` that are in no break.
pub spec fn is_held_but_for(
  breaks: [Break],
  stretches: [Stretch],
  tract: Int,
  start: Int,
  end: Int,
) -> Bool {
  every day: Int {
    is_held_on(stretches, tract, day)
      == (start <= day < end and every each in breaks { day < each.lapse or each.revival <= day })
  }
}

pub spec fn Life.is_of(self, stretches: [Stretch], tract: Int, start: Int) -> Bool {
  lapses_on(stretches, tract, @lapse)
    and (every each in @breaks { start <= each.lapse and each.is_in(stretches, tract) })
    and are_in_turn(@breaks, @lapse)
    and is_held_but_for(@breaks, stretches, tract, start, @lapse)
}

// No span is empty, and each begins after the one before it ends.
pub spec fn never_overlap(spans: [Ground]) -> Bool {
  every i in 0..spans.size {
    spans[i].first <= spans[i].last and (i == 0 or spans[i - 1].last < spans[i].first)
  }
}

pub spec fn has_day(spans: [Ground], day: Int) -> Bool {
  any span in spans { span.first <= day <= span.last }
}

pub spec fn is_cut_from(span: Ground, ground: Ground, tract: Int) -> Bool {
  span.basis == ground.basis
    and span.clause == ground.clause
    and span.record == ground.record
    and covers(ground, tract, span.first, span.last)
}

pub spec fn days_under(spans: [Ground], cap: Cap) -> Int {
  spans.sum(span => if span.basis.cap == cap { span.last - span.first + 1 } else { 0 })
}

pub spec fn has_day_under(spans: [Ground], cap: Cap, day: Int) -> Bool {
  any span in spans { span.basis.cap == cap and span.first <= day <= span.last }
}

// On this day, this tract is held under this cap.
pub spec fn spends_on(
  grounds: [Ground],
  stretches: [Stretch],
  tract: Int,
  cap: Cap,
  day: Int,
) -> Bool {
  any stretch in stretches {
    stretch.first <= day <= stretch.last
      and stretch.holders.get(tract) is some(some(at))
      and at < grounds.size
      and grounds[at].basis.cap == cap
  }
}

// A tract's close calls are on days that are shown as held. Its past ones end by today, and its
// next is after today.
pub spec fn CloseCallDays.fit(self, shown: [Stretch], tract: Int, today: Int) -> Bool {
  (if @next is some(next) { today < next and is_held_on(shown, tract, next) })
    and every run in @past {
      run.first <= run.last <= today and every day: Int {
        if run.first <= day <= run.last { is_held_on(shown, tract, day) }
      }
    }
}

pub spec fn close_calls_fit(
  calls: [CloseCallDays],
  shown: [Stretch],
  tract_count: Int,
  today: Int,
) -> Bool {
  calls.size == tract_count
    and every tract in 0..tract_count { calls[tract].fit(shown, tract, today) }
}
