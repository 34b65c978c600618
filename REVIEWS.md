# Reviews

## 2027-01-07, at eb918b5

One bug was found.

### Bug: a lapse that counsel has ruled on goes back to "in force" when drilling starts

```json
{"id": "L-3", "effective": "2020-01-01", "tracts": ["A"],
 "clauses": {"tracts_stand_alone": true, "primary_term": {"name": "2", "months": 12},
             "drilling": {"name": "5"},
             "idle_payments": {"name": "4", "amount": 100, "months": 12, "days_to_pay": 60}},
 "wells": [{"id": "W", "tracts": ["A"]}],
 "idle_payments": [{"id": "C-1", "well": "W", "from": "2021-01-01", "paid": "2021-01-01",
                    "amount": 100}],
 "findings": [{"id": "F-1", "tracts": ["A"], "outcome": "lapsed",
               "from": "2022-01-01", "through": "2022-01-10"}],
 "drilling": [{"id": "D-1", "well": "W", "from": "2022-01-20"}]}
```

| `--as-of` | What the program says | Exit code |
|-|-|-|
| 2022-01-19 | "lapsed", accepted by F-1 | 4 |
| 2022-01-20, and 2022-03-02 | **"in force, awaiting payment"**, "A: renew C-1 by 2022-03-02" | **5** |
| 2022-03-03 | "apparently lapsed", listed for review | 1 |

**The right answer** from 2022-01-20 on is "apparently lapsed", with the lapse and D-1 listed for
review, and exit code 1. README.md says that an accepted lapse needs no review "until a newer record
reopens it". Drilling after a lapse revives nothing, so it can't make a lapsed lease better off.

**What it did:** for six weeks, it calls the lease in force and tells the office to pay, with
nothing for review, while someone drills on a tract that counsel found had lapsed. Neither F-1 nor
D-1 is in the printed report, and F-1 isn't in the JSON. In the library, `needs_review()` is false.
A stoppage from 2022-01-20, or a payment for a period from that day, does the same as D-1.

The ticket's "no finding accepts it", and the line on later drilling in NOTES.md, allow this if read
to the letter. It's listed as a bug because neither speaks of a reopened lapse, and it silently
overturns counsel's finding.

### For the owner to decide

Each of these follows the ticket, README.md or NOTES.md, but could hurt a user. L-3 is the ticket's
lease, with a production clause where one is needed, as of 2022-01-31 unless it says otherwise.

1. **A renewal overrides a `lapsed` finding, with no review.** Give L-3 the F-1 above, and a renewal
   paid on 2022-01-20. It's "in force" with exit code 0, and F-1 is set aside as matching nothing.
2. **The date to pay by can come after the cap runs out.** With a cap of 396 days, the report gives
   only "renew C-1 by 2022-03-02". Pay then, and the tract has lapsed on 2022-02-01 anyway. That's
   the day after the as-of date, and the report gave no such date.
3. **"Next date it could lapse" leaves out a tract that's awaiting payment.** Add a tract that's
   ratified through 2029. The headline gives 2030-01-01, though A is lost unless it's paid for by
   2022-03-02. `--on 2025-01-01` still shows A as "awaiting payment".
4. **A grace period that outlasts `days_to_pay` hides the due date.** With 90 days of grace, as of
   2022-02-28, the only date given is 2022-04-01. A renewal paid on 2022-03-20 is late, and the
   tract lapses.
5. **Awaiting payment takes no account of doubt about the cap.** With a cap of 370 days and a report
   for 2021-06 with no days, it's "in force, awaiting payment", with no close call. If the well ran
   only on June 1 and 2, it's "apparently lapsed". The close call appears once the renewal is paid.
6. **A finding can't say that a close call was a real lapse.** In the example, a `lapsed` finding
   for South from 2025-05-01 is set aside as matching nothing, and May is still shown as held.
7. **A finding can accept production that began after it.** A `lapsed` finding from 2022-01-01
   through 2022-04-01 settles a report for 2022-04 with no days, as of 2022-04-30 (exit code 4). If
   the report says that the well started on April 25, the lapse needs review.
8. **A minimum that's left out is zero.** With only `minimum_barrels: 10`, a month of 1 barrel and
   0.001 mcf counts as production.
9. **Production that resumes while a payment is awaited goes to counsel,** though the ticket says
   that such a lapse needs no review. That's the open question in NOTES.md. It works as told there.

### What was tried

- 30,000 drawn leases, against a day-by-day model written for this review: held days and their
  bases, days used and `pay_by` all agreed. Eight choices of real production days for each broke
  neither rule 7 nor the first half of rule 9. Findings were tried only by hand.
- Input that's cut short, doubled, empty, deeply nested, not UTF-8, behind a link, or the program's
  own output; repeated keys; the limits of numbers and dates; names with line breaks and control
  characters; bad options and a full disk. None gave a panic or a wrong answer.
- The library, from a project of its own.
- A century of irregular production, stoppages, payments, ratifications and findings under both
  caps: 0.2 s for 50 tracts, and 3.5 s for 300. The slowest was a lease of 300 tracts built so that
  alternate tracts spend different caps: 24 s, against 2 s with its tracts listed in two groups.

## 2027-01-07, at a2b7077

No new bug was found. The code hasn't changed since the review above, so its bug is still open.

### For the owner to decide

Each of these follows a ticket, README.md or NOTES.md, but could hurt a user. L-3 is the ticket's
lease, with the clauses that a case needs, as of 2022-01-31 unless it says otherwise.

1. **A stoppage spends its cap on days that an uncapped payment already holds.** Give L-3 a cap of
   90 days on stoppages, and a stoppage from 2022-01-01. As of 2022-03-15 it's "in force". Add a
   stoppage from 2021-03-01 through 2021-05-29, all within C-1's year, and it "apparently lapsed" on
   2022-01-01 with that cap used up. NOTES.md says both that grounds without a cap are used first
   and that payments are used last, and here the two conflict. If the first is meant, this is a bug.
2. **A lapse between two monthly reports gets no warning.** Take L-3 without C-1, with 30 days of
   grace, and reports with no days for 2020-12, 2021-01 and 2021-02. As of 2021-02-28 it's "in
   force", with no close call and exit code 0. If the well stood from January 6 to February 19, it
   lapsed on 2021-02-05. NOTES.md supposes that a well runs on from month to month, but README.md
   says without that condition that wrong days are shown as a close call.
3. **Doubt about the as-of month shows only on the day after it.** With 10 days of grace, that lease
   is still "in force" as of 2021-02-28, the month's end that README.md suggests. As of 2021-03-01,
   the same records say that it "may have lapsed on 2021-02-12".
4. **Paying what's due can lapse another tract, with no warning.** Give L-3 a cap of 420 days, and a
   tract B that's ratified from 2021-01-01 through 2022-02-28, with its own well prepaid from
   2022-03-01. The report says "A: renew C-1 by 2022-03-02", and that the next lapse could be on
   2022-04-25. Pay on 2022-03-02, and both tracts have lapsed: A on 2022-02-25, and B on 2022-03-01.
5. **A neighbor's days count twice against a tract that's waiting.** With that cap, and B's own well
   paid for through 2021 and 2022, A goes to counsel and has no date to pay by. Yet a renewal paid
   that day holds A and uses no more of the cap: 396 days either way.
6. **A renewal that's dated a day off isn't mentioned.** Add C-2, paid on 2021-12-15 for the period
   from 2022-01-02. The report says "renew C-1", and doesn't print C-2, even as set aside. An office
   that knows it has paid first sees C-2 on 2022-03-03, when it's too late.
7. **Monthly payments dated at each month's end leave a gap.** With one month to a payment, and
   periods from 2020-12-31, 2021-01-31, 2021-02-28 and 2021-03-31, A lapses on 2021-03-28.
8. **A finding for several tracts is dropped silently for those that it doesn't match.** Add a tract
   B, and a `lapsed` finding for A and B from 2021-01-01 through 2021-01-31. As of 2021-06-30, A is
   shown as held, and nothing is set aside or listed for review.
9. **Two slips in entry hold a lease with no warning.** Drilling from 2020-06-01 whose `through` was
   forgotten keeps L-3 "in force" as of 2026-12-31. A `paid` of 1900-01-01, as an export may give
   for a blank, makes C-1 timely.

### What was tried

- 40,000 drawn leases with ratifications and both kinds of cap, and with findings placed on and a
  day beside their lapses and close calls. The records listed with each lapse, the findings named or
  set aside, and the exit code agreed with a checker written for this review. The printed periods,
  the lapses and close calls for review, and `--on` agreed with the JSON. Only 33 exited with 5, so
  awaiting payment was mostly tried by hand.
- On those leases, shuffling the tracts, wells and records changed no lapse date, close call, days
  used or `pay_by`. Splitting reports kept rule 10. Four choices of real production days for each
  kept rule 7 and both halves of rule 9.
- Other spellings of numbers and dates, nulls, wrong types, a byte order mark and UTF-16. Each was
  read exactly or refused. Names with wide, invisible or right-to-left characters forged no line.
- Daily reports under a long grace period: 20 years from 20 wells that each serve 50 tracts took
  0.5 s with no grace, 4 s with 90 days and 8 s with 180.
