# Notes

## Rules that must always hold

1. Every day shown as held names the clause and the record that hold it.
2. Days held by idle-well payments never exceed the lease's cap. Nor do days held by excused
   stoppages exceed theirs.
3. Production that resumes after a lapse never silently revives the lease, even within one month:
   the tract stays lapsed until it's ratified, and the production is flagged for legal review until
   a finding accepts the lapse through a day by which that production had begun.
4. No day is skipped: a tract is held on every day from the lease's start until its last lapse, but
   for the days from each earlier lapse until its revival.
5. A tract is never shown as lapsing on a day when something could still hold it.
6. A late or short payment holds nothing.
7. Whichever days the wells really produced on, within what's supposed below, no tract that's shown
   as held on the as-of date lapses after that date and before its next lapse date.
8. A close call on or before the as-of date needs legal review, until a finding clears all of it.
9. Whichever days the wells really produced on, within what's supposed below, no tract lapses on a
   day that's shown as held, through the as-of date, outside its listed close calls. Nor does one
   lapse before its earliest close call or its first lapse, whichever is sooner.
10. Take a report that counts, with a `from` and a `through` between the lease's start and the as-of
    date. Splitting it into reports for the same days and totals, each with some oil or gas, changes
    no lapse date, close call or days used.
11. A lapsed tract is held again only from the first day of a ratification that reaches it.
12. A finding changes no held day, lapse date or days used. Nor does it change a next lapse date,
    except that a tract loses its date when a finding ends its wait for payment.
13. Awaiting payment changes no held day, lapse date or days used. It gives the waiting tract a next
    lapse date, and changes no other tract's.
14. No tract is awaiting payment once its renewal would be late.
15. A tract that's shown as held on the day that counsel found it lapsed needs review, unless that
    day is ratified. A finding counts once the as-of date has reached its `through`.
16. A reopened lapse is never awaiting payment.
17. The lease's next lapse date is never later than the day after any date to pay by.

## Other rules that a user would notice

- A lifetime cap is shared by a lease's tracts. A calendar day counts once, however many tracts lean
  on the clause that day.
- A paid day doesn't count toward the cap when something else holds the tract too. Grounds on which
  the lease sets no cap are used first. If both have caps, or neither has, excused stoppages are
  used before idle-well payments.
- An excused stoppage doesn't pause the primary term or a grace period. It holds its own days and
  its own grace period, and other clocks keep running.
- There are no delay rentals in the primary term: every lease is paid up.
- While a payment is due but not yet late, a tract is held only if something else holds it. So it
  can show a lapse that goes away when a payment arrives within `days_to_pay`. If the lease itself
  grants those days, give them as a `grace` too.
- Only a renewal is awaited, and only that of the payment that's cited for the day before the lapse.
  So a first payment isn't awaited, and nor is one for a tract that something else held on that day.
- Later drilling, stoppages and payments stay listed with a lapse that's awaiting payment, but don't
  send it to review. Later production does, and the tract is then shown as both apparently lapsed
  and awaiting payment. It keeps its `pay_by`, since a timely renewal would cure the lapse.
- If a renewal is due after 9999-12-31, its `pay_by` is that date, the last that a payment can have.
- A well's month is in "paying quantities" if its oil or its gas is above zero and meets the
  clause's minimum. Its reports for the month are added together, oil with oil and gas with gas, and
  if the total falls short each is set aside as too little. Wells aren't added together.
- A report that's later than the as-of date, or that ended before the lease began, adds nothing and
  is set aside for that reason. Any other that has no oil and no gas is too little, whatever its
  month's total. One that has begun by the as-of date adds all of its volume.
- So an as-of date in the middle of a month can show an apparent lapse that goes away, once a later
  run brings the month's total up to the minimum and the earlier runs count.
- When several grounds cover a day, the one cited is the first of: primary term, ratification,
  production, drilling, grace after production, grace after drilling, stoppage, its grace, payment,
  its grace. But where stoppages have a cap and payments have none, a payment and its grace come
  before a stoppage. Among records of one kind, it's the one that lasts longest.
- Grace after a stoppage or a payment is spent from that clause's cap. A clause with no `cap_days`
  has no cap.
- A grace period holds its days whether or not work resumes in time.
- A period of months ends the day before its anniversary. If the last month is too short to have
  one, the period runs to that month's end.
- A payment is due `days_to_pay` days after its period's first day. A timely one holds the period
  from that first day. Short payments aren't added together. The office's word is taken that the
  well was idle and able to produce.
- Production, drilling and stoppages count only through the as-of date. The next lapse date supposes
  that they all stop then, and that no more payments arrive. A ratification that's been signed holds
  all of its days, even those still to come.
- A record is set aside, with its reason, if the lease has no clause for it, it ended before the
  lease began, it's later than the as-of date, or it's too little or too late. It earns no grace.
- For close calls, a month is taken to run on into the next just when one of the next month's
  reports that count begins on its first day. It's taken to have been running already just when one
  that counts ends on the last day of the month before. A report with no `from` begins on its
  month's first day, and one with no `through` ends on its last. A report for the as-of month is
  taken to hold the as-of date.
- A tract that's held on the as-of date has a next lapse date. It's the first day after the as-of
  date on which being held depends on which days of a month wells produced, or else its lapse date.
  That's so whatever close calls came before, even one that's still running. The lease's is the
  earliest of its tracts', including those that are awaiting payment.
- Where caps are involved, close calls err early or long, and next lapse dates early. A cap is taken
  to be spent on every day that some tract might need it. That takes in a tract that's shown as
  lapsing for want of one cap, if third tracts spent days of that cap after their own close calls:
  it may have lived on. The exact date isn't searched for.
- For that purpose, a tract that's ratified after it spent such a day counts as a third tract, even
  to itself: it may really have lapsed, left the day unspent and been revived. Neither a later
  ratification nor a finding takes back the doubt.
- So a tract is listed for review if a neighbor that's shown as lapsed may have lived on and used up
  its cap.
- A close call that's still running ends on the as-of date. So a finding that clears it stops doing
  so at a later as-of date, if the close call has grown. Two findings aren't joined to clear one.
- For listing a record with a lapse, and for accepting that lapse, a report with no `from` begins on
  its month's first day, and a payment on its period's. So a lapse that lists a payment for a period
  that's still to come can't be accepted until that period has begun.
- If a lease needs review and no tract counts as lapsed, the headline gives one reason: an earlier
  lapse, or else a close call, or else a conflicting finding.
- Below the headline, a lapse is called "apparent" just while it needs review. Every revival is
  under "Settled", even if its lapse is still open. `--on` leaves that section out.
- A lease is refused if an id is repeated, a tract or a well is unknown, the as-of date is before it
  begins, a record ends before it begins, or one would hold it on 9999-12-31 or later.
- Reports that share a well and a month have to give separate days even if they'd be set aside.
- Volumes have up to three decimal places, and amounts up to two.
