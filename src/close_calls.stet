// A monthly report doesn't say on which days a well produced. Counting the whole month could hide a
// lapse: if grace ran out on the 5th and the well came back on the 25th, its production would
// revive the tract unnoticed. So a lease is traced a second time, with only the days that are
// certain.
import time { Date, YearMonth }
import ./layout { Layout }
import ./lease { Lease, Production }
import ./timeline { Cap, Caps, Day, CloseCallDays, Ground, LastDay, Life, Stretch }

// The latest that a month's production can have begun, and the earliest that it can have ended. In
// a month that stands alone, the first of these is after the second.
data Bounds { begun_by: Int, lasted_until: Int }

// Whether a well's reports for a month take in its first day, and its last.
data Edges { has_first_day: Bool = false, has_last_day: Bool = false }

// The months that count as production, by well.
type ProducingMonths { edges: Map<(Text, YearMonth), Edges> }

// `counted` has the ground of each report that counts, by its id.
fn ProducingMonths.new(records: [Production], counted: Map<Text, Ground>) -> ProducingMonths {
  var edges = Map<(Text, YearMonth), Edges>()
  for record in records {
    if not counted.has(record.id) { continue }
    edit own = edges.get_or_insert((record.well, record.month), Edges {})
    if record.from is none or record.from == record.month.first_day() { own.has_first_day = true }
    if record.through is none or record.through == record.month.last_day() {
      own.has_last_day = true
    }
  }

  ProducingMonths { edges }
}

fn ProducingMonths.neighbor(self, record: Production, step: Int) -> Edges? {
  @edges.get((record.well, try record.month.plus_months(step)))
}

// A well is taken to run without a break from one month that counts into the next.
fn ProducingMonths.bounds(
  self,
  record: Production,
  ground: Ground,
  grace_days: Int,
  today: Day,
) -> Bounds {
  was_running = @neighbor(record, -1) is some(before) and before.has_last_day
  runs_on = @neighbor(record, 1) is some(after) and after.has_first_day

  begun_by = if was_running or record.from is not none { ground.first } else { ground.last }
  if runs_on or record.through is not none { return Bounds { begun_by, lasted_until: ground.last } }

  // A report for the as-of month holds that date. Otherwise every lease with a short grace period
  // would be a close call for as long as it produced.
  if ground.last == today {
    return Bounds { begun_by, lasted_until: max(ground.first, today - grace_days) }
  }

  Bounds { begun_by, lasted_until: ground.first }
}

fn narrowed(ground: Ground, first: Int, last: Int) -> Ground? {
  if first > last { none } else { Ground { ..ground, first, last } }
}

// Returns the grounds with production, and the grace that follows it, cut down to the days that are
// held whichever days the wells produced on.
fn certain_grounds(lease: Lease, all: [Ground], today: Day) -> List<Ground> {
  claim every ground in result {
    any source in all { identical(ground.reach, source.reach) }
  }

  counted = Map.of(all.filter(ground => ground.basis is :production), each => (each.record, each))
  months = ProducingMonths(lease.production, counted)
  grace_days = lease.clauses.production?.grace?.days else 0
  var bounds = Map<Text, Bounds>()
  for record in lease.production {
    ground = counted.get(record.id) else continue
    bounds[record.id] = months.bounds(record, ground, grace_days, today)
  }

  start = lease.effective.day_number()
  var certain = all.filter_map(ground => {
    Bounds { begun_by, lasted_until } = bounds.get(ground.record) else return ground
    if lasted_until < start { return none }  // It may all have come before the lease.
    if ground.basis is :production { return narrowed(ground, begun_by, lasted_until) }
    narrowed(ground, max(begun_by, lasted_until + 1), lasted_until + grace_days)
  })

  certain.sort_by_int(ground => ground.first)
  certain
}

// The tracts that spent one day of a cap, if each was already in doubt. Had they all really lapsed,
// that day would have been left for a tract that lapses for want of it.
data Rivals { day: Day, tracts: Set<Int> }

// Each set of tracts is given once, with its earliest day.
fn rivals_for(cap: Cap, layout: Layout, calls: [CloseCallDays]) -> List<Rivals> {
  var groups = List<Rivals>()
  for stretch in layout.stretches {
    spenders = stretch.spenders(layout.grounds, cap)
    if spenders.is_empty() { continue }
    if spenders.all(tract => calls[tract].first() is some(day) and day <= stretch.last) {
      tracts = Set.of(spenders)
      if groups.any(group => group.tracts == tracts) { continue }
      groups.push(Rivals { day: stretch.first, tracts })
    }
  }

  groups
}

// Returns the first day of a tract's latest ratification before `end`.
fn last_ratified(ratifications: [Ground], tract: Size, end: Day) -> Day? {
  ratifications.last_where(ground => ground.first < end and ground.reaches(tract))?.first
}

// Whether a tract could be held although the rivals had all lapsed. If it's one of them, it has to
// have been ratified since.
fn Rivals.could_spare(self, tract: Size, ratified: Day?) -> Bool {
  not @tracts.has(tract) or (ratified is some(day) and day > @day)
}

// A lapse that a tract may have outlived, if these rivals left it a day of a cap that was in its
// way.
data Chance { lapse: Day, rivals: Frozen<Rivals> }

// Returns each tract's chances, in order. Outliving the lease's `end` would affect no tract.
fn chances_by_tract(layout: Layout, calls: [CloseCallDays], end: Day) -> List<List<Chance>> {
  by_cap = Map.of(Cap.all, cap => {
    (cap, rivals_for(cap, layout, calls).map(rivals => Frozen.of(rivals)))
  })

  List.filled_by(layout.lives.size, tract => {
    life = layout.lives[tract]
    lapses = life.breaks.map(each => each.lapse) + [life.lapse]
    lapses.filter(lapse => lapse < end).flat_map(lapse => {
      ratified = last_ratified(layout.ratifications, tract, lapse)
      timeline.caps_in_the_way(layout.capped, tract, lapse)
        .flat_map(cap => by_cap[cap].filter(rivals => rivals.could_spare(tract, ratified)))
        .map(rivals => Chance { lapse, rivals })
    })
  })
}

// Returns the first lapse, if any, that each tract may have outlived with `survivor` still held.
fn outlived_lapses(chances: [List<Chance>], survivor: Size, ratified: Day?) -> List<Day?> {
  chances.map(
    own => own.first_where(chance => chance.rivals.could_spare(survivor, ratified))?.lapse
  )
}

// Returns each tract's close calls through today, and its first after today.
pub fn find(lease: Lease, layout: Layout) -> List<CloseCallDays> {
  proved require layout.is_well_formed()
  claim timeline.close_calls_fit(result, layout.stretches, layout.lives.size, layout.today)

  Layout { today, caps, stretches, lives, .. } = layout
  certain = certain_grounds(lease, layout.grounds, today)
  var traced_with = List<Day?>.filled(lives.size, none)
  var calls = timeline.close_calls_in(certain, stretches, traced_with, today, caps)
  if caps.stoppages is none or caps.idle_payments is none { return calls }

  // A tract that lapsed for want of one cap may really have lived on and spent the other, which
  // brings close calls forward. Most tracts can share one trace of that.
  end = stretches[stretches.size - 1].first
  chances = chances_by_tract(layout, calls, end)
  var traced = List<CloseCallDays>()
  for tract in 0..lives.size {
    invariant traced.is_empty() or timeline.close_calls_fit(traced, stretches, lives.size, today)

    lives_on = outlived_lapses(chances, tract, last_ratified(layout.ratifications, tract, end))
    if lives_on.all(lapse => lapse is none) { continue }
    if lives_on != traced_with {
      traced = timeline.close_calls_in(certain, stretches, lives_on, today, caps)
      traced_with = lives_on
    }

    calls[tract] = traced[tract]
  }

  calls
}
