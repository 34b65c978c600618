// A lease's grounds, laid end to end. Its periods, lapses and close calls are all read from this.
import ./timeline { Cap, Caps, Day, Ground, Life, Stretch }

pub data Layout {
  // The lease's first day, and the as-of date.
  start: Day,
  today: Day,
  caps: Caps,
  grounds: [Ground],
  // These two kinds of ground are searched for every lapse, so they're picked out once.
  capped: List<Ground>,
  ratifications: List<Ground>,
  stretches: List<Stretch>,
  // There's one for each tract.
  lives: List<Life>,
}

pub fn Layout.new(
  grounds: [Ground],
  tract_count: Size,
  start: Day,
  today: Day,
  caps: Caps,
) -> Layout {
  proved require timeline.is_in_order(grounds), timeline.stay_within(grounds, tract_count)
  claim result.start == start and result.today == today and result.caps == caps
  claim identical(result.grounds, grounds) and result.lives.size == tract_count
  claim result.is_well_formed() and result.holds_all_it_can()

  stretches = timeline.lay_out(grounds, tract_count, start, caps)
  lives = List.filled_by(tract_count, tract => timeline.life_of(stretches, tract))
  capped = grounds.filter(ground => ground.basis.cap is not none)
  ratifications = grounds.filter(ground => ground.basis is :ratification)
  Layout { start, today, caps, grounds, capped, ratifications, stretches, lives }
}

// Returns how many days a capped clause had held by today.
pub fn Layout.days_used(self, cap: Cap) -> Size {
  timeline.days_used(@grounds, @stretches, cap, @today)
}

// Its parts agree with each other, and answer for every tract until its last lapse.
pub spec fn Layout.is_well_formed(self) -> Bool {
  timeline.is_in_order(@grounds)
    and timeline.stay_within(@grounds, @lives.size)
    and identical(@capped, @grounds.filter(ground => ground.basis.cap is not none))
    and identical(@ratifications, @grounds.filter(ground => ground.basis is :ratification))
    and @stretches.size > 0
    and timeline.skips_no_day(@stretches, @lives.size, @start)
    and timeline.cites_its_grounds(@grounds, @stretches)
    and timeline.revives_only_if_ratified(@grounds, @stretches)
    and every tract, life in @lives {
      timeline.is_complete(@stretches, tract) and life.is_of(@stretches, tract, @start)
    }
}

// It holds every ratified day, and lets a tract lapse only when it must, but keeps within the caps.
pub spec fn Layout.holds_all_it_can(self) -> Bool {
  (every tract in 0..@lives.size {
    every day: Int {
      if day >= @start and timeline.is_ratified_on(@grounds, tract, day) {
        timeline.is_held_on(@stretches, tract, day)
      }
    }
  })
    and timeline.lapses_only_when_it_must(@grounds, @stretches, @lives.size, @caps)
    and every cap: Cap {
      if @caps.days(cap) is some(limit) { timeline.days_spent(@grounds, @stretches, cap) <= limit }
    }
}
