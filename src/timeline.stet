// Lays grounds end to end, to find what holds each tract on each day. It knows nothing of wells or
// payments, only which days and tracts each ground covers.
import time

part timeline_rules, timeline_proofs

pub type Day = time.DayNumber

pub const last_date = 2_932_896  // 9999-12-31

// A ground's last day has to be followed by another, on which the tract can lapse.
pub type LastDay = Day where it < last_date

// The clauses that may hold a lease for only so many days of its life.
pub type Cap = stoppages | idle_payments

// Why a ground holds a tract. When several grounds cover a day, those on which the lease sets no
// limit come first, so a capped day is spent only when nothing else will do. Otherwise the first
// basis here is cited.
pub table Basis      | label: Str               | cap: Cap? {
  primary_term       | "primary term"           | none
  ratification       | "ratification"           | none
  production         | "production"             | none
  drilling           | "drilling"               | none
  production_grace   | "grace after production" | none
  drilling_grace     | "grace after drilling"   | none
  stoppage           | "excused stoppage"       | :stoppages
  stoppage_grace     | "grace after stoppage"   | :stoppages
  idle_payment       | "idle-well payment"      | :idle_payments
  idle_payment_grace | "grace after payment"    | :idle_payments
}

// The days that each cap allows, or none if the lease sets no limit.
pub data Caps { stoppages: Size? = none, idle_payments: Size? = none }

pub fn Caps.days(self, cap: Cap) -> Size? {
  match cap {
    :stoppages => @stoppages
    :idle_payments => @idle_payments
  }
}

fn Caps.apply_to(self, basis: Basis) -> Bool { basis.cap is some(cap) and @days(cap) is not none }

// Tracts are numbered from 0, in the lease's order. A pooled well may reach hundreds of them, so
// its grounds share one set.
pub type Reach = whole_lease | tracts(Frozen<Set<Size>>)

pub fn Reach.of(tracts: [Size]) -> Reach { :tracts(Frozen.of(Set.of(tracts))) }

pub fn Reach.has(self, tract: Size) -> Bool {
  match self {
    :whole_lease => true
    :tracts(tracts) => tracts.has(tract)
  }
}

// The days, both included, on which one record can hold some tracts under one clause.
pub data Ground {
  basis: Basis,
  clause: Text,
  record: Text,
  reach: Reach,
  first: Day,
  last: LastDay,
}

pub fn Ground.reaches(self, tract: Size) -> Bool { @reach.has(tract) }

// A run of days in which nothing changes. For each tract, `holders` has the position of the ground
// that holds it, or none while it's lapsed.
pub data Stretch { first: Day, last: Day, holders: List<Size?> }

// Within a basis, the ground that lasts longer wins, so that grace is counted from the latest work.
fn Ground.outranks(self, other: Ground, caps: Caps) -> Bool {
  if @basis == other.basis { return @last > other.last }
  if caps.apply_to(@basis) != caps.apply_to(other.basis) { return caps.apply_to(other.basis) }
  Int(@basis) < Int(other.basis)
}

// Whether a ground under this cap holds any tract. Tracts share the lease's cap, so a day counts
// once, however many of them lean on it.
fn spends(grounds: [Ground], holders: [Size?], cap: Cap) -> Bool {
  claim result == leans_on(grounds, holders, cap)

  holders.any(holder => holder is some(at) and grounds[at].basis.cap == cap)
}

fn is_used_up(ground: Ground, left: Caps) -> Bool {
  ground.basis.cap is some(cap) and left.days(cap) == 0
}

spec fn can_hold(ground: Ground, tract: Int, left: Caps) -> Bool {
  ground.reach.includes(tract) and not is_used_up(ground, left)
}

spec fn costs_nothing(ground: Ground, caps: Caps) -> Bool {
  if ground.basis.cap is some(cap) { caps.days(cap) is none }
}

fn better_of(grounds: [Ground], best: Size?, at: Size, caps: Caps) -> Size {
  if best is some(rival) and not grounds[at].outranks(grounds[rival], caps) { rival } else { at }
}

// Returns the position of the ground to cite for each tract, if any can hold it. Each ground is
// offered to the tracts that it reaches, since asking each tract about each ground is far slower.
fn best_grounds(grounds: [Ground], current: [Size], tract_count: Size, left: Caps) -> List<Size?> {
  proved require every at in current { at < grounds.size }
  proved require stay_within(grounds, tract_count)
  claim never panics
  claim result.size == tract_count
  claim every tract in 0..tract_count {
    match result[tract] {
      some(best) => current.has(best) and can_hold(grounds[best], tract, left)
      none => every at in current { not can_hold(grounds[at], tract, left) }
    }
  }

  // No cap is spent on a tract that a ground with no cap could hold.
  claim every tract in 0..tract_count {
    every at in current {
      if grounds[at].reach.includes(tract) and costs_nothing(grounds[at], left) {
        result[tract] is some(best) and costs_nothing(grounds[best], left)
      }
    }
  }

  var best = List<Size?>.filled(tract_count, none)
  for at in current {
    if is_used_up(grounds[at], left) { continue }
    match grounds[at].reach {
      :whole_lease => for edit holder in best { holder = better_of(grounds, holder, at, left) }
      :tracts(tracts) => for tract in tracts {
        best[tract] = better_of(grounds, best[tract], at, left)
      }
    }
  }

  best
}

// `before` has the holders of the day before, or is empty on the first day. Only a ratification can
// hold a tract that wasn't held then.
fn holders_among(
  grounds: [Ground],
  current: [Size],
  before: [Size?],
  tract_count: Size,
  left: Caps,
) -> List<Size?> {
  proved require before.is_empty() or before.size == tract_count
  proved require every at in current { at < grounds.size }
  proved require stay_within(grounds, tract_count)
  claim never panics
  claim result.size == tract_count
  claim every tract in 0..tract_count {
    has_lapsed = not before.is_empty() and before[tract] is none
    match result[tract] {
      some(best) => current.has(best)
        and can_hold(grounds[best], tract, left)
        and if has_lapsed { grounds[best].basis is :ratification }
      none => every at in current {
        if can_hold(grounds[at], tract, left) {
          has_lapsed and grounds[at].basis is not :ratification
        }
      }
    }
  }

  best = best_grounds(grounds, current, tract_count, left)
  ratifications = current.filter(at => grounds[at].basis is :ratification)
  revivals = best_grounds(grounds, ratifications, tract_count, left)
  List.filled_by(tract_count, tract => {
    has_lapsed = not before.is_empty() and before[tract] is none
    if has_lapsed { revivals[tract] } else { best[tract] }
  })
}

// The grounds that cover one day, and the position of the first that begins after it.
data Cursor { current: List<Size> = [], next: Size = 0 }

// The cursor has passed only grounds that have begun by `day`, and has kept those that haven't
// ended.
spec fn Cursor.is_ready_for(self, grounds: [Ground], day: Int) -> Bool {
  @next <= grounds.size and (every at in @current { at < @next }) and every at in 0..@next {
    grounds[at].first <= day and if grounds[at].last >= day { @current.has(at) }
  }
}

fn Cursor.move_to(edit self, grounds: [Ground], day: Day) {
  proved require is_in_order(grounds), @is_ready_for(grounds, day)
  claim @is_ready_for(grounds, day)
  claim every at in @current { grounds[at].last >= day }
  claim every at in @next..grounds.size { grounds[at].first > day }

  while @next < grounds.size and grounds[@next].first <= day {
    @current.push(@next)
    @next += 1
  }

  @current.retain(at => grounds[at].last >= day)
}

// Returns how many days pass, from `day`, before a ground begins or ends.
fn Cursor.unchanged_days(self, grounds: [Ground], day: Day) -> Size {
  proved require every at in @current { at < grounds.size and grounds[at].last >= day }
  proved require every at in @next..grounds.size { grounds[at].first > day }
  claim result >= 1
  claim every at in @current { day + result - 1 <= grounds[at].last }
  claim if @next < grounds.size { day + result <= grounds[@next].first }

  var last: Int = if @next < grounds.size { grounds[@next].first - 1 } else { last_date }
  for at in @current { last = min(last, grounds[at].last) }

  last - day + 1
}

// Takes up to `wanted` days from the caps that these holders spend, and returns how many it took.
fn Caps.spend(edit self, grounds: [Ground], holders: [Size?], wanted: Size) -> Size {
  proved require wanted >= 1
  proved require every cap: Cap {
    if leans_on(grounds, holders, cap) { @days(cap) != 0 }
  }

  claim 1 <= result <= wanted
  claim every cap: Cap {
    is_left(old self, self, cap, if leans_on(grounds, holders, cap) { result } else { 0 })
  }

  stoppages = if spends(grounds, holders, :stoppages) { @stoppages } else { none }
  idle_payments = if spends(grounds, holders, :idle_payments) { @idle_payments } else { none }
  days = min(stoppages else wanted, min(idle_payments else wanted, wanted))
  if stoppages is some(left) { @stoppages = left - days }
  if idle_payments is some(left) { @idle_payments = left - days }
  days
}

spec fn is_left(caps: Caps, left: Caps, cap: Cap, spent: Int) -> Bool {
  match caps.days(cap) {
    some(limit) => left.days(cap) is some(days) and days == limit - spent
    none => left.days(cap) is none
  }
}

// Returns the stretches from `start` on. The last one is the first day on which no tract is held
// and no ratification is still to begin.
pub fn lay_out(grounds: [Ground], tract_count: Size, start: Day, caps: Caps) -> List<Stretch> {
  proved require is_in_order(grounds), stay_within(grounds, tract_count)
  claim result.size > 0 and every holder in result[result.size - 1].holders { holder is none }
  claim skips_no_day(result, tract_count, start)
  claim cites_its_grounds(grounds, result)
  claim revives_only_if_ratified(grounds, result)
  claim every tract in 0..tract_count {
    every date: Int {
      if date >= start and is_ratified_on(grounds, tract, date) { is_held_on(result, tract, date) }
    }
  }

  claim every cap: Cap {
    if caps.days(cap) is some(limit) { days_spent(grounds, result, cap) <= limit }
  }

  claim lapses_only_when_it_must(grounds, result, tract_count, caps)

  var stretches = List<Stretch>(), cursor = Cursor {}, day = start, left = caps
  var holders = List<Size?>()
  last_revival = grounds.last_where(ground => ground.basis is :ratification)?.first else start
  loop {
    invariant cursor.is_ready_for(grounds, day)
    invariant if stretches.last() is some(latest) {
      day == latest.last + 1 and holders == latest.holders
    } else {
      day == start and holders.is_empty()
    }

    invariant skips_no_day(stretches, tract_count, start)
    invariant cites_its_grounds(grounds, stretches)
    invariant revives_only_if_ratified(grounds, stretches)
    invariant every tract in 0..tract_count {
      every date: Int {
        if start <= date < day and is_ratified_on(grounds, tract, date) {
          is_held_on(stretches, tract, date)
        }
      }
    }

    invariant every cap: Cap {
      is_left(caps, left, cap, days_spent(grounds, stretches, cap))
    }

    invariant lapses_only_when_it_must(grounds, stretches, tract_count, caps)

    cursor.move_to(grounds, day)
    holders = holders_among(grounds, cursor.current, holders, tract_count, left)
    is_over = day >= last_revival and holders.all(holder => holder is none)
    days =
      left.spend(grounds, holders, if is_over { 1 } else { cursor.unchanged_days(grounds, day) })
    stretches.push(Stretch { first: day, last: day + days - 1, holders })
    if is_over { return stretches }
    day += days
  }
}

// Returns the grounds that hold one tract, in order, each cut down to the days for which it's
// cited.
pub fn spans_of(grounds: [Ground], stretches: [Stretch], tract: Size) -> List<Ground> {
  proved require is_complete(stretches, tract), cites_its_grounds(grounds, stretches)
  claim never_overlap(result)
  claim every day: Int { has_day(result, day) == is_held_on(stretches, tract, day) }
  claim every span in result {
    any ground in grounds { is_cut_from(span, ground, tract) }
  }

  claim every cap: Cap {
    days_under(result, cap) <= days_spent(grounds, stretches, cap)
  }

  claim every cap: Cap {
    every day: Int {
      has_day_under(result, cap, day) == spends_on(grounds, stretches, tract, cap, day)
    }
  }

  var spans = List<Ground>()
  for i, stretch in stretches {
    invariant never_overlap(spans)
    invariant every day: Int {
      has_day(spans, day) == is_held_on(stretches[..i], tract, day)
    }

    invariant if spans.size > 0 {
      i > 0 and spans[spans.size - 1].last <= stretches[i - 1].last
    }

    invariant if i > 0 and stretches[i - 1].holders[tract] is some(at) {
      spans.size > 0
        and spans[spans.size - 1].last == stretches[i - 1].last
        and is_cut_from(spans[spans.size - 1], grounds[at], tract)
    }

    invariant every cap: Cap {
      days_under(spans, cap) <= days_spent(grounds, stretches[..i], cap)
    }

    invariant every cap: Cap {
      every day: Int {
        has_day_under(spans, cap, day) == spends_on(grounds, stretches[..i], tract, cap, day)
      }
    }

    at = stretch.holders[tract] else continue
    if i > 0 and stretches[i - 1].holders[tract] == at {
      spans[spans.size - 1].last = stretch.last
    } else {
      spans.push(Ground { ..grounds[at], first: stretch.first, last: stretch.last })
    }
  }

  spans
}

// A lapse, the day on which the tract is held again, and the position of the ground that holds it.
pub data Break { lapse: Day, revival: Day, holder: Size }

// A tract's breaks in order, and its last lapse.
pub data Life { breaks: List<Break>, lapse: Day }

// Whether the tract is held on a day, if its lease began on `start`.
pub fn Life.holds(self, start: Day, day: Day) -> Bool {
  start <= day < @lapse and not @breaks.any(each => each.lapse <= day < each.revival)
}

pub fn life_of(stretches: [Stretch], tract: Size) -> Life {
  proved require is_complete(stretches, tract)

  spec start = stretches[0].first
  claim result.is_of(stretches, tract, start)

  var breaks = List<Break>(), lapsed: Day? = none
  for i, stretch in stretches {
    invariant (lapsed is not none) == (i > 0 and not is_held(stretches[i - 1], tract))
    invariant if lapsed is some(lapse) {
      start <= lapse < end_of(stretches[..i], start) and lapses_on(stretches, tract, lapse)
    }

    invariant are_in_turn(breaks, lapsed else end_of(stretches[..i], start))
    invariant is_held_but_for(
      breaks,
      stretches[..i],
      tract,
      start,
      lapsed else end_of(stretches[..i], start),
    )

    match stretch.holders[tract] {
      none => if lapsed is none { lapsed = stretch.first }
      some(holder) => if lapsed.take() is some(lapse) {
        breaks.push(Break { lapse, revival: stretch.first, holder })
      }
    }
  }

  Life { breaks, lapse: lapsed else panic("the last stretch holds no tract") }
}

// Returns the grounds that begin from a lapse on, and before the revival if there is one.
pub fn begun_after(grounds: [Ground], lapse: Day, revival: Day?) -> [Ground] {
  proved require is_in_order(grounds)
  claim every ground in result {
    any source in grounds { identical(ground, source) }
  }

  claim every ground in grounds {
    if lapse <= ground.first and (if revival is some(end) { ground.first < end }) {
      any found in result { identical(found, ground) }
    }
  }

  later = grounds[grounds.partition_point(ground => ground.first < lapse)..]
  end = revival else return later
  later[..later.partition_point(ground => ground.first < end)]
}

// Returns how many days had been taken from a cap by the end of `today`.
pub fn days_used(grounds: [Ground], stretches: [Stretch], cap: Cap, today: Day) -> Size {
  claim result == days_spent_before(grounds, stretches, cap, today + 1)

  stretches.sum(stretch => {
    is_spent = stretch.first <= today and spends(grounds, stretch.holders, cap)
    if is_spent { min(stretch.last, today) - stretch.first + 1 } else { 0 }
  })
}

// Returns the caps without which a ground would have held a tract on the day of its lapse.
pub fn caps_in_the_way(grounds: [Ground], tract: Size, lapse: Day) -> List<Cap> {
  claim every cap: Cap { result.has(cap) == is_in_the_way(grounds, tract, lapse, cap) }

  Cap.all.filter(cap => grounds.any(ground => {
    ground.basis.cap == cap and ground.first <= lapse <= ground.last and ground.reaches(tract)
  }))
}

// Returns the tracts that are held under a cap.
pub fn Stretch.spenders(self, grounds: [Ground], cap: Cap) -> List<Int> {
  var tracts = List<Int>()
  for tract, holder in @holders {
    if holder is some(at) and grounds[at].basis.cap == cap { tracts.push(tract) }
  }

  tracts
}

// Some days in a row, both included.
pub data Run { first: Day, last: Day }

// The runs of days through today on which a tract is shown as held but may not be, and the first
// such day after today.
pub data CloseCallDays { past: List<Run> = [], next: Day? = none }

pub fn CloseCallDays.first(self) -> Day? { @past.first()?.first else @next }

// Days have to be added in order.
fn CloseCallDays.add(edit self, first: Day, last: Day, today: Day) {
  if last > today and @next is none { @next = max(first, today + 1) }
  if first > today { return }
  if edit @past.last() is some(run) and run.last + 1 == first {
    run.last = min(last, today)
  } else {
    @past.push(Run { first, last: min(last, today) })
  }
}

// Returns each tract's close calls: the days on which `shown` holds it, and these grounds don't. A
// tract goes on spending the shared caps on every day that's shown as held, even after a close
// call: if that turns out to be no lapse, it will have spent days that its neighbors need. From its
// day in `lives_on`, it spends on any day.
pub fn close_calls_in(
  grounds: [Ground],
  shown: [Stretch],
  lives_on: [Day?],
  today: Day,
  caps: Caps,
) -> List<CloseCallDays> {
  proved require is_in_order(grounds), stay_within(grounds, lives_on.size)
  proved require shown.size > 0, skips_no_day(shown, lives_on.size, shown[0].first)
  claim close_calls_fit(result, shown, lives_on.size, today)

  var calls = List.filled(lives_on.size, CloseCallDays {}), cursor = Cursor {}, left = caps
  for i, stretch in shown[..shown.size - 1] {
    invariant cursor.is_ready_for(grounds, shown[i].first)
    invariant close_calls_fit(calls, shown, lives_on.size, today)

    var day = stretch.first
    while day <= stretch.last {
      invariant stretch.first <= day <= stretch.last + 1 and cursor.is_ready_for(grounds, day)

      cursor.move_to(grounds, day)
      var holders = best_grounds(grounds, cursor.current, lives_on.size, left)
      for tract, holder in stretch.holders {
        may_spend = holder is not none or (lives_on[tract] is some(lapse) and lapse <= day)
        if not may_spend { holders[tract] = none }
      }

      wanted = min(cursor.unchanged_days(grounds, day), stretch.last + 1 - day)
      days = left.spend(grounds, holders, wanted)
      for tract, holder in stretch.holders {
        is_close_call = holder is not none and holders[tract] is none
        if is_close_call { calls[tract].add(day, day + days - 1, today) }
      }

      day += days
    }
  }

  calls
}
