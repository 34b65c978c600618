// Lemmas that carry the grounds' and the timeline's rules over to a history. None of this runs.
part of history

proof fn backing_carries_over(lease: Lease, as_of: Date, all: [Ground], number: Int, tract: Tract) {
  require 0 <= number < lease.tracts.size, grounds.are_backed(lease, as_of.day_number(), all)
  require every period in tract.periods {
    any ground in all { is_drawn_from(period, ground, number) }
  }

  claim cites_the_lease(lease, as_of, number, tract)
}

spec fn is_late_production(ground: Ground, tract: Int, lapse: Int) -> Bool {
  ground.basis is :production
    and ground.last >= lapse
    and timeline.covers(ground, tract, ground.last, ground.last)
}

// The lapse lists the later production among the grounds, and names the caps of those that cover
// its day.
spec fn accounts_for(lapse: Lapse, all: [Ground], tract: Int) -> Bool {
  day = lapse.date.day_number()
  (every ground in all {
    if is_late_production(ground, tract, day) { lapse.later_production.has(ground.record) }
  })
    and every cap: Cap {
      lapse.caps_used_up.has(cap) == timeline.is_in_the_way(all, tract, day, cap)
    }
}

proof fn later_production_carries_over(
  lease: Lease,
  as_of: Date,
  all: [Ground],
  number: Int,
  lapse: Lapse,
) {
  require grounds.are_complete(lease, as_of.day_number(), all), accounts_for(lapse, all, number)
  claim lists_later_production(lease, as_of, number, lapse)
}

proof fn caps_in_the_way_carry_over(
  lease: Lease,
  as_of: Date,
  all: [Ground],
  tracts: [Tract],
  number: Int,
) {
  require 0 <= number < tracts.size, grounds.are_complete(lease, as_of.day_number(), all)
  require accounts_for(tracts[number].lapse, all, number)

  spec day = tracts[number].lapse.date.day_number()

  require every ground in all {
    if timeline.covers(ground, number, day, day) {
      ground.basis.cap is some(cap) and is_used_up(lease, tracts, cap, day)
    }
  }

  claim lapses_only_when_it_must(lease, as_of, tracts, number)
}

proof fn capped_days_carry_over(spans: [Ground], periods: [Period]) {
  require periods.size == spans.size
  require every i in 0..spans.size {
    periods[i].basis == spans[i].basis
      and periods[i].from.day_number() == spans[i].first
      and periods[i].through.day_number() == spans[i].last
  }

  claim every cap: Cap { days_held(periods, cap) == timeline.days_under(spans, cap) }
  claim every cap: Cap {
    every day: Int {
      has_day_under(periods, cap, day) == timeline.has_day_under(spans, cap, day)
    }
  }
}

// The periods show just the capped days that the stretches have for this tract.
spec fn shows_its_spending(
  periods: [Period],
  all: [Ground],
  stretches: [Stretch],
  tract: Int,
) -> Bool {
  every cap: Cap {
    every day: Int {
      has_day_under(periods, cap, day) == timeline.spends_on(all, stretches, tract, cap, day)
    }
  }
}

// Counting the tracts' capped days one by one gives the same total as adding up the stretches.
proof fn shared_days_are_spent(
  tracts: [Tract],
  all: [Ground],
  stretches: [Stretch],
  start: Int,
  cap: Cap,
  end: Int,
) {
  require timeline.skips_no_day(stretches, tracts.size, start)
  require every number, tract in tracts {
    shows_its_spending(tract.periods, all, stretches, number)
  }

  claim shared_days(tracts, cap, start, end) == timeline.days_spent_before(all, stretches, cap, end)

  prove every day in range_list(start, end) {
    is_any_held_under(tracts, cap, day) == timeline.is_spent_on(all, stretches, cap, day)
  }

  timeline.days_add_up(all, stretches, tracts.size, start, cap, end)
}
