// How a tract stands on the days that a lapse leaves unheld. Every part of a report goes by this.
import time { Date }
import ./history { Lapse, Tract }

pub type Standing =
  // The day is still to come, and a record could yet hold it.
  | not_held_so_far
  | awaiting_payment
  // A renewal would cure the lapse, but production has resumed, so it needs review meanwhile.
  | awaiting_payment_and_review
  | apparently_lapsed
  // Nothing about the lapse is left to review.
  | lapsed

pub table counts_as_lapsed(standing: Standing) -> Bool {
  :not_held_so_far or :awaiting_payment                         => false
  :awaiting_payment_and_review or :apparently_lapsed or :lapsed => true
}

// Returns how a tract stands on a day from one of its lapses until any revival.
pub fn on_day(tract: Tract, lapse: Lapse, day: Date) -> Standing {
  standing_given(lapse.has_come, wait_on(tract, lapse, day), lapse.needs_review())
}

// A wait for payment runs from the lapse until the tract's next lapse date.
type Wait = not_waiting | running | over

fn wait_on(tract: Tract, lapse: Lapse, day: Date) -> Wait {
  if lapse.pay_by is none { return :not_waiting }
  if tract.next_lapse is some(end) and end <= day { :over } else { :running }
}

table standing_given(has_come: Bool, wait: Wait, needs_review: Bool) -> Standing {
  false | _            | _     => :not_held_so_far
  true  | :not_waiting | false => :lapsed
  true  | :not_waiting | true  => :apparently_lapsed
  true  | :running     | false => :awaiting_payment
  true  | :running     | true  => :awaiting_payment_and_review
  true  | :over        | false => :not_held_so_far
  true  | :over        | true  => :apparently_lapsed
}
