# Notes

## Rules that must always hold

1. Every day shown as held names the clause and the record that hold it.
2. Days held by idle-well payments never exceed the lease's cap. Nor do days held by excused
   stoppages exceed theirs.
3. A tract is held on every day from the lease's start, or from a revival, until it lapses. It's
   revived only from the first day of a ratification that reaches it. Production that resumes after
   a lapse, even within one month, revives nothing, and is flagged for legal review until a finding
   accepts the lapse through a day by which that production had begun.
4. A tract is never shown as lapsing on a day when something could still hold it.
5. A late or short payment holds nothing.
6. Whichever days the wells really produced on, within what's supposed below, no lapse comes without
   warning. None comes before the tract's earliest close call or its first lapse shown, whichever is
   sooner. None falls on a day that's shown as held, through the as-of date, outside its listed
   close calls. If the tract is shown as held on the as-of date, none falls after that date and
   before its next lapse date.
7. A close call on or before the as-of date needs legal review, until a finding clears all of it.
8. Take a report that counts, with a `from` and a `through` between the lease's start and the as-of
   date. Splitting it into reports for the same days and totals, each with some oil or gas, changes
   no lapse date, close call or days used.
9. Neither a finding nor a wait for payment holds a day, moves a lapse or spends any of a cap.
10. A tract that's shown as held on the day that counsel found it lapsed needs review, unless that
    day is ratified. A finding counts once the as-of date has reached its `through`.
11. No tract is awaiting payment once its renewal would be late, or on a lapse that's been reopened.
12. The lease's next lapse date is never later than the day after any date to pay by.

## Other rules that a user would notice

### Records

- There are no delay rentals in the primary term: every lease is paid up.
- A period of months ends the day before its anniversary. If the last month is too short to have
  one, the period runs to that month's end.
- A grace period holds its days whether or not work resumes in time.
- An excused stoppage doesn't pause the primary term or a grace period. It holds its own days and
  its own grace period, and other clocks keep running.
- Production, drilling and stoppages count only through the as-of date. A ratification that's been
  signed holds all of its days, even those still to come.
- A record is set aside if the lease has no clause for it, it ended before the lease began, it's
  later than the as-of date, or it's too little or too late. It earns no grace.
- A lease is refused if a tract or a well is repeated or unknown, the as-of date is before it
  begins, a record ends before it begins, or one would hold it on 9999-12-31 or later.
- Volumes have up to three decimal places, and amounts up to two.

### Production

- A well's month is in "paying quantities" if its oil or its gas is above zero and meets the
  clause's minimum. Oil is added with oil and gas with gas, and if the month's total falls short,
  each of its reports is set aside as too little. Wells aren't added together.
- A report that's later than the as-of date, or that ended before the lease began, adds nothing and
  is set aside for that reason. Any other that has no oil and no gas is too little, whatever its
  month's total. One that has begun by the as-of date adds all of its volume.
- So an as-of date in the middle of a month can show an apparent lapse that goes away, once a later
  run brings the month's total up to the minimum and the earlier runs count.
- Reports that share a well and a month have to give separate days even if they'd be set aside.

### Payments and caps

- A payment is due `days_to_pay` days after its period's first day. A timely one holds the period
  from that first day. Short payments aren't added together. The office's word is taken that the
  well was idle and able to produce.
- While a payment is due but not yet late, a tract is held only if something else holds it. So it
  can show a lapse that goes away when a payment arrives within `days_to_pay`. If the lease itself
  grants those days, give them as a `grace` too.
- Grace after a stoppage or a payment is spent from that clause's cap. A clause with no `cap_days`
  has no cap.

### Close calls

- A month is taken to run on into the next just when one of the next month's reports that count
  begins on its first day. It's taken to have been running already just when one that counts ends on
  the last day of the month before. A report with no `from` begins on its month's first day, and one
  with no `through` ends on its last. A report for the as-of month is taken to hold the as-of date.
- Where caps are involved, next lapse dates err early, as close calls do, and the exact date isn't
  searched for. A tract that's shown as lapsing for want of one cap may have lived on, if third
  tracts spent days of that cap after their own close calls. So a neighbor whose cap it could then
  have used up is listed for review.
- For that purpose, a tract that's ratified after it spent such a day counts as a third tract, even
  to itself: it may really have lapsed, left the day unspent and been revived. Neither a later
  ratification nor a finding takes back the doubt.
- A close call that's still running ends on the as-of date. So a finding that clears it stops doing
  so at a later as-of date, if the close call has grown. Two findings aren't joined to clear one.

### Lapses and the report

- For listing a record with a lapse, and for accepting that lapse, a report with no `from` begins on
  its month's first day, and a payment on its period's. So a lapse that lists a payment for a period
  that's still to come can't be accepted until that period has begun.
- If a lease needs review and no tract counts as lapsed, the headline gives one reason: an earlier
  lapse, or else a close call, or else a conflicting finding.
- Every revival is under "Settled", even if its lapse is still open. `--on` leaves that section out.
