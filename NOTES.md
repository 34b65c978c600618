# Notes

## Open questions for the owner

1. **Is a lifetime cap shared by a lease's tracts?** SPEC.md says "the lease's cap", so it is. A
   calendar day counts once, however many tracts lean on the clause that day.
2. **Does a paid day count toward the cap when something else holds the tract too?** It doesn't.
   Grounds without a cap are used first, then excused stoppages, and idle-well payments last.
3. **Does an excused stoppage pause the primary term or a grace period?** It doesn't. It holds its
   own days and its own grace period, and other clocks keep running.
4. **Can a ratification revive a lapsed tract?** SPEC.md lists no such record, so nothing can. Enter
   a ratified lease as a new one.
5. **Are there delay rentals in the primary term?** SPEC.md lists none, so every lease is paid up.
6. **Is a lease held while a payment is due but not yet late?** Only if something else holds it. So
   a tract can show an apparent lapse that goes away when a payment arrives within `days_to_pay`. If
   the lease itself grants those days, give them as a `grace` too.
7. **What are "paying quantities"?** SPEC.md gives no costs or prices, so a well's month counts if
   its oil or its gas is above zero and meets the clause's minimum. Wells aren't added together.

## Rules that must always hold

1. Every day shown as held names the clause and the record that hold it.
2. Days held by idle-well payments never exceed the lease's cap. Nor do days held by excused
   stoppages exceed theirs.
3. Production that resumes after a lapse never silently revives the lease: the tract stays lapsed,
   and the production is flagged for legal review.
4. No day is skipped: a tract is held on every day from the lease's start until its lapse date.
5. A tract is never shown as lapsing on a day when something could still hold it.
6. A late or short payment holds nothing.

## Other rules that a user would notice

- When several grounds cover a day, the one cited is the first of: primary term, production,
  drilling, grace after production, grace after drilling, stoppage, its grace, payment, its grace.
  Among records of one kind, it's the one that lasts longest.
- Grace after a stoppage or a payment is spent from that clause's cap. A clause with no `cap_days`
  has no cap.
- A grace period holds its days whether or not work resumes in time.
- A period of months ends the day before its anniversary. If the last month is too short to have
  one, the period runs to that month's end.
- A payment is due `days_to_pay` days after its period's first day. A timely one holds the period
  from that first day. Short payments aren't added together. The office's word is taken that the
  well was idle and able to produce.
- Production, drilling and stoppages count only through the as-of date. The next lapse date supposes
  that they all stop then, and that no more payments arrive.
- A record is set aside, with its reason, if the lease has no clause for it, it ended before the
  lease began, it's later than the as-of date, or it's too little or too late. It earns no grace.
- For close calls, a well is taken to run without a break from one month that counts into the next,
  and a report for the as-of month is taken to hold the as-of date.
- A close call on or before the as-of date needs review.
- A tract that hasn't apparently lapsed has a next lapse date. It's the first day after the as-of
  date on which being held depends on which days of a month wells produced, or else its lapse date.
  That's so whatever close calls came before, even one that's still running. The lease's is the
  earliest of its tracts'.
- Where caps are involved, a next lapse date errs early. A cap is taken to be spent on every day
  that some tract might need it. That takes in a tract that's shown as lapsing for want of one cap,
  if third tracts spent days of that cap after their own close calls: it may have lived on.
- A lease is refused if an id is repeated, a well's month is reported twice, a tract or a well is
  unknown, the as-of date is before it begins, or a record would hold it on 9999-12-31 or later.
- Volumes have up to three decimal places, and amounts up to two.
