// Lays grounds end to end, to find what holds each tract on each day. It knows nothing of wells or
// payments, only which days and tracts each ground covers.
import time

pub type Day = time.DayNumber

// A ground's last day has to be followed by another, on which the tract can lapse.
pub type LastDay = Day where it < 2_932_896

// The clauses that may hold a lease for only so many days of its life.
pub type Cap = stoppages | idle_payments

// Why a ground holds a tract. When several grounds cover a day, the first basis here is cited, so
// a capped day is spent only when nothing else will do.
pub table Basis      | label: Str               | cap: Cap? {
  primary_term       | "primary term"           | none
  production         | "production"             | none
  drilling           | "drilling"               | none
  production_grace   | "grace after production" | none
  drilling_grace     | "grace after drilling"   | none
  stoppage           | "excused stoppage"       | :stoppages
  stoppage_grace     | "grace after stoppage"   | :stoppages
  idle_payment       | "idle-well payment"      | :idle_payments
  idle_payment_grace | "grace after payment"    | :idle_payments
}

// The days that each cap allows, or none if the lease sets no limit.
pub data Caps { stoppages: Size? = none, idle_payments: Size? = none }

pub fn Caps.days(self, cap: Cap) -> Size? {
  match cap {
    :stoppages => @stoppages
    :idle_payments => @idle_payments
  }
}

// Tracts are numbered from 0, in the lease's order.
pub type Reach = whole_lease | tracts(List<Size>)

// The days, both included, on which one record can hold some tracts under one clause.
pub data Ground {
  basis: Basis,
  clause: Text,
  record: Text,
  reach: Reach,
  first: Day,
  last: LastDay,
}

pub fn Ground.reaches(self, tract: Int) -> Bool {
  match @reach {
    :whole_lease => true
    :tracts(tracts) => tracts.any(each => each == tract)
  }
}

// A run of days in which nothing changes. For each tract, `holders` has the position of the ground
// that holds it, or none if it has lapsed.
pub data Stretch { first: Day, last: Day, holders: List<Size?> }

// Within a basis, the ground that lasts longer wins, so that grace is counted from the latest work.
fn Ground.outranks(self, other: Ground) -> Bool {
  if @basis == other.basis { @last > other.last } else { Int(@basis) < Int(other.basis) }
}

// Whether a ground under this cap holds any tract in the stretch. Tracts share the lease's cap, so
// a day counts once, however many of them lean on it.
pub fn spends(grounds: [Ground], holders: [Size?], cap: Cap) -> Bool {
  holders.any(holder => holder is some(at) and grounds[at].basis.cap == cap)
}

fn can_hold(ground: Ground, tract: Int, left: Caps) -> Bool {
  is_used_up = ground.basis.cap is some(cap) and left.days(cap) == 0
  ground.reaches(tract) and not is_used_up
}

fn best_ground(grounds: [Ground], current: [Size], tract: Int, left: Caps) -> Size? {
  var best: Size? = none
  for at in current {
    if not can_hold(grounds[at], tract, left) { continue }
    if best is some(rival) and not grounds[at].outranks(grounds[rival]) { continue }
    best = at
  }

  best
}

// `before` has the holders of the day before, or is empty on the first day.
fn holders_among(
  grounds: [Ground],
  current: [Size],
  before: [Size?],
  tract_count: Size,
  left: Caps,
) -> List<Size?> {
  List.filled_by(tract_count, tract => {
    has_lapsed = not before.is_empty() and before[tract] is none
    if has_lapsed { none } else { best_ground(grounds, current, tract, left) }
  })
}

// The grounds that cover one day, and the position of the first that begins after it.
data Cursor { current: List<Size> = [], next: Size = 0 }

fn Cursor.move_to(edit self, grounds: [Ground], day: Day) {
  while @next < grounds.size and grounds[@next].first <= day {
    @current.push(@next)
    @next += 1
  }

  @current.retain(at => grounds[at].last >= day)
}

// Returns the last day before a ground begins or ends.
fn Cursor.unchanged_through(self, grounds: [Ground]) -> Int {
  var last = if @next < grounds.size { grounds[@next].first - 1 } else { Int.max_value() }
  for at in @current { last = min(last, grounds[at].last) }
  last
}

// Cuts a stretch short where a cap runs out, and takes its days from the caps that it spends.
fn Caps.spend(edit self, grounds: [Ground], holders: [Size?], wanted: Size) -> Size {
  stoppages = if spends(grounds, holders, :stoppages) { @stoppages } else { none }
  idle_payments = if spends(grounds, holders, :idle_payments) { @idle_payments } else { none }
  days = min(wanted, min(stoppages else wanted, idle_payments else wanted))
  if stoppages is some(left) { @stoppages = left - days }
  if idle_payments is some(left) { @idle_payments = left - days }
  days
}

// Returns the stretches from `start` on. The last one is the first day on which no tract is held.
pub fn lay_out(grounds: [Ground], tract_count: Size, start: Day, caps: Caps) -> List<Stretch> {
  require every i in 1..grounds.size { grounds[i - 1].first <= grounds[i].first }

  var stretches = List<Stretch>(), cursor = Cursor {}, day = start, left = caps
  var holders = List<Size?>()
  loop {
    cursor.move_to(grounds, day)
    holders = holders_among(grounds, cursor.current, holders, tract_count, left)
    if holders.all(holder => holder is none) {
      stretches.push(Stretch { first: day, last: day, holders })
      return stretches
    }

    days = left.spend(grounds, holders, cursor.unchanged_through(grounds) - day + 1)
    stretches.push(Stretch { first: day, last: day + days - 1, holders })
    day += days
  }
}
