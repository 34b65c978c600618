// Lays grounds end to end, to find what holds each tract on each day. It knows nothing of wells or
// payments, only which days and tracts each ground covers.
import time

pub type Day = time.DayNumber

// A ground's last day has to be followed by another, on which the tract can lapse.
pub type LastDay = Day where it < 2_932_896

// Why a ground holds a tract. When several grounds cover a day, the first basis here is cited.
pub table Basis    | label: Str {
  primary_term     | "primary term"
  production       | "production"
  drilling         | "drilling"
  production_grace | "grace after production"
  drilling_grace   | "grace after drilling"
}

// Tracts are numbered from 0, in the lease's order.
pub type Reach = whole_lease | tracts(List<Size>)

// The days, both included, on which one record can hold some tracts under one clause.
pub data Ground {
  basis: Basis,
  clause: Text,
  record: Text,
  reach: Reach,
  first: Day,
  last: LastDay,
}

pub fn Ground.reaches(self, tract: Int) -> Bool {
  match @reach {
    :whole_lease => true
    :tracts(tracts) => tracts.any(each => each == tract)
  }
}

// A run of days in which nothing changes. For each tract, `holders` has the position of the ground
// that holds it, or none if it has lapsed.
pub data Stretch { first: Day, last: Day, holders: List<Size?> }

// Within a basis, the ground that lasts longer wins, so that grace is counted from the latest work.
fn Ground.outranks(self, other: Ground) -> Bool {
  if @basis == other.basis { @last > other.last } else { Int(@basis) < Int(other.basis) }
}

fn best_ground(grounds: [Ground], current: [Size], tract: Int) -> Size? {
  var best: Size? = none
  for at in current {
    if not grounds[at].reaches(tract) { continue }
    if best is some(rival) and not grounds[at].outranks(grounds[rival]) { continue }
    best = at
  }

  best
}

fn holders_among(grounds: [Ground], current: [Size], before: Stretch?, count: Size) -> List<Size?> {
  List.filled_by(count, tract => {
    has_lapsed = before is some(stretch) and stretch.holders[tract] is none
    if has_lapsed { none } else { best_ground(grounds, current, tract) }
  })
}

// The grounds that cover one day, and the position of the first that begins after it.
data Cursor { current: List<Size> = [], next: Size = 0 }

fn Cursor.move_to(edit self, grounds: [Ground], day: Day) {
  while @next < grounds.size and grounds[@next].first <= day {
    @current.push(@next)
    @next += 1
  }

  @current.retain(at => grounds[at].last >= day)
}

// Returns the last day before a ground begins or ends.
fn Cursor.unchanged_through(self, grounds: [Ground]) -> Int {
  var last = if @next < grounds.size { grounds[@next].first - 1 } else { Int.max_value() }
  for at in @current { last = min(last, grounds[at].last) }
  last
}

// Returns the stretches from `start` on. The last one is the first day on which no tract is held.
pub fn lay_out(grounds: [Ground], tract_count: Size, start: Day) -> List<Stretch> {
  require every i in 1..grounds.size { grounds[i - 1].first <= grounds[i].first }

  var stretches = List<Stretch>(), cursor = Cursor {}, day = start
  loop {
    cursor.move_to(grounds, day)
    holders = holders_among(grounds, cursor.current, stretches.last(), tract_count)
    if holders.all(holder => holder is none) {
      stretches.push(Stretch { first: day, last: day, holders })
      return stretches
    }

    last = cursor.unchanged_through(grounds)
    stretches.push(Stretch { first: day, last, holders })
    day = last + 1
  }
}
