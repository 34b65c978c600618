# Notes

## Open questions for the owner

1. **Is a lifetime cap shared by a lease's tracts?** SPEC.md says "the lease's cap", so it is. A
   calendar day counts once, however many tracts lean on the clause that day.
2. **Does a paid day count toward the cap when something else holds the tract too?** It doesn't.
   Grounds without a cap are used first, then excused stoppages, and idle-well payments last.
3. **Does an excused stoppage pause the primary term or a grace period?** It doesn't. It holds its
   own days and its own grace period, and other clocks keep running.
4. **Can a ratification revive a lapsed tract?** SPEC.md lists no such record, so nothing can. Enter
   a ratified lease as a new one.
5. **Are there delay rentals in the primary term?** SPEC.md lists none, so every lease is paid up.

## Rules that must always hold

1. Every day shown as held names the clause and the record that hold it.
2. Days held by idle-well payments never exceed the lease's cap. Nor do days held by excused
   stoppages exceed theirs.
3. Production that resumes after a lapse never silently revives the lease: the tract stays lapsed,
   and the production is flagged for legal review.
4. No day is skipped: a tract is held on every day from the lease's start until its lapse date.
5. A tract is never shown as lapsing on a day when something could still hold it.
6. A late or short payment holds nothing.
