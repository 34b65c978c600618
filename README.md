# Is the Lease Still Alive

An oil or gas lease often lasts past its first term only while wells produce or certain payments
arrive. This library, with its small command, tells a royalty office whether a lease has stayed in
force without a break.

A lease covers one or more *tracts* of land. A tract is *held* on a day when something, such as a
producing well, keeps the lease in force there. It *lapses* on the first day that nothing holds it.
You supply the lease's clauses, its records, and the *as-of date*, through which those records are
complete. The program shows what held each tract on every day, finds the next date on which it could
lapse, and lists what a lawyer should review.

## Run the command

From this folder, build the command and trace the example lease:

```sh
stet build
tmp/main examples/miller.json --as-of 2026-12-31
```

It prints [examples/miller.txt](examples/miller.txt), and exits with 1, since a lawyer should look
at the tract called South. The report begins:

```text
Lease MILLER-1 as of 2026-12-31: apparently lapsed on 1 of 2 tracts
Next date it could lapse: 2027-05-10

For legal review
  South: apparent lapse on 2025-05-31
  South: later production doesn't revive it: P-106, P-107
```

## Call the library

From this folder, make a project beside it, and give that the library and the example lease:

```sh
library=$PWD
stet new ../office tool empty
cd ../office
stet add "$library" royalty/lease_alive
cp "$library/examples/miller.json" src/
```

Replace its src/main.stet with this:

```stet
import royalty/lease_alive { History, Lease }
import time { Date }

const source: [u8] = embed "miller.json"

fn main() {
  history = History.of(Lease.from_json(source), Date { year: 2026, month: 12, day: 31 })
  for tract in history.tracts {
    if tract.lapse.has_come { Console.print("{tract.name}: not held since {tract.lapse.date}") }
    if tract.next_lapse is some(date) { Console.print("{tract.name}: could lapse on {date}") }
  }

  if history.needs_review() { Console.print("The lease needs legal review.") }
}
```

Then `stet run` prints:

```text
North: could lapse on 2027-05-10
South: not held since 2025-05-31
The lease needs legal review.
```

`History.of` is the entry point, and the *history* that it returns is the program's whole answer. It
reads no file and no clock. [lease_alive.stet](lease_alive.stet) lists the types that you can
import. You can use any scope in place of `royalty`.

## What you can rely on

Three rules are proved for every history. Every day shown as held names the clause and the record
that hold it. Payments never hold more days than the lease allows. Production that resumes after a
lapse never puts a tract back in force. If it's enough to count under the lease, it goes to review
until a lawyer has ruled on it.

Reading the input, printing the report, and warning of lapses that a monthly total could hide are
only tested. [What's proved](#whats-proved) and [What's only tested](#whats-only-tested) have the
full lists. Read [Limits](#limits) before you act on an answer.

## Terms

These are the *grounds* that can hold a tract:

- The *primary term* is the lease's first term, which holds every tract.
- A production *report* gives what a well produced in a month, in barrels of oil and in *mcf*, or
  thousands of cubic feet, of gas. A *report with no days* doesn't say on which days it did so.
- *Drilling* holds a well's tracts while it goes on.
- A *stoppage* is a halt that the lease excuses, such as for a flood.
- An *idle-well payment* buys a period of some months for a well that isn't producing. Its *renewal*
  is the payment for the next period.
- *Grace* is a number of days for which a tract stays held after one of those four records ends.
- A *ratification* is the owners' signed agreement that a tract is held. Only that can *revive* a
  tract, or make it held again after a lapse.

These limit them:

- A *cap* is the most days that stoppages, or payments, may hold in the lease's whole life. Its
  tracts share it, and a calendar day counts once toward its *days used*, however many need it.
- Tracts *stand alone* if each needs grounds of its own, as under what's called a Pugh clause.
  Otherwise a record that holds one tract *reaches* them all.
- A record that doesn't count, such as a late payment, is *set aside*, and the report says why.

These describe the answer:

- A lapse *has come* once the as-of date has reached it. It's *apparent* while it needs review by
  *counsel*, the office's lawyers.
- The *next lapse date* is the first day after the as-of date on which a tract could lapse, if all
  work stopped and no more payments arrived.
- A *close call* is a run of days that are shown as held, but may not have been, depending on which
  days of a month a well produced.
- A tract is *awaiting payment* when a payment has run out, but its renewal could still be on time.
- A *finding* records counsel's decision that a tract was held, or that it lapsed. A *conflict* is a
  finding of a lapse on a day that's shown as held.

## Options and exit codes

The command takes a file, or `-` for standard input, and these options:

| Option | What it does |
|-|-|
| `--as-of DATE` | Gives the as-of date, usually the end of the last month that's been reported |
| `--on DATE` | Shows what holds each tract on that one date, in place of every date |
| `--json` | Prints the whole history as JSON. It can't be used with `--on` |

The exit code is the first of these that applies:

| Code | Meaning |
|-|-|
| 2 | The input can't be used |
| 3 | The report couldn't be written |
| 1 | Something needs legal review |
| 5 | A tract is awaiting payment |
| 4 | A tract has lapsed |
| 0 | Every tract is held |

## The input

The input is one lease as JSON.
[examples/miller.json](examples/miller.json) has every kind of clause and record but the last two.
Fields marked `?` may be left out, and an unknown field is refused. Both `from` and `through` are
included.

| Field | Holds |
|-|-|
| `id`, `effective`, `tracts` | The lease's id, its first day, and its tracts' names |
| `clauses.tracts_stand_alone` | True under a Pugh clause. If false, what holds one tract holds all |
| `clauses.primary_term` | `name`, `months` |
| `clauses.production?` | `name`, `minimum_barrels?`, `minimum_mcf?`, `grace?` |
| `clauses.drilling?` | `name`, `grace?` |
| `clauses.stoppages?` | `name`, `cap_days?`, `grace?` |
| `clauses.idle_payments?` | `name`, `amount`, `months` that a payment buys, `days_to_pay?`, `cap_days?`, `grace?` |
| any `grace` | `name`, and the `days` that stay held after each record's own days end |
| `wells?` | `id`, and the `tracts` that it serves |
| `production?` | `id`, `well`, `month`, `barrels?`, `mcf?`, and `from?` and `through?` within that month |
| `drilling?` | `id`, `well`, `from`, `through?` (none while it goes on) |
| `stoppages?` | `id`, `tracts`, `from`, `through?` (the same) |
| `idle_payments?` | `id`, `well`, `from` (its period's first day), `paid`, `amount` |
| `ratifications?` | `id`, `clause` (its own clause's name), `tracts`, `from`, `through`, `signed` |
| `findings?` | `id`, `tracts`, `outcome` (`held` or `lapsed`), `from`, `through` |

A well is taken to produce on every day from a report's first day to its last, so one report can't
show a stop. To enter one, give each run a report of its own. This well was idle from March 6 to 24:

```json
{"id": "M1", "well": "W", "month": "2021-03", "barrels": 50,
 "from": "2021-03-01", "through": "2021-03-05"},
{"id": "M2", "well": "W", "month": "2021-03", "barrels": 50,
 "from": "2021-03-25", "through": "2021-03-31"}
```

A well's reports for one month may come in any order. The lease is refused unless each gives both
`from` and `through`, and no day is in two of them. Each holds its own days and earns its own grace
period, and the days between them are like any others without production. The minimums are monthly,
so the reports are added together to meet them.

## Which ground holds a day

When several grounds cover a day, the first of these is used and cited: the primary term, a
ratification, production, drilling, grace after production, grace after drilling, a stoppage, its
grace, a payment, and its grace. But if stoppages have a cap and payments have none, a payment and
its grace come before a stoppage. Among records of one kind, it's the one that lasts longest. Only
the ground that's used spends a day of its cap.

## Close calls

A report with no days holds its whole month. If the wrong days would have let a tract lapse sooner,
that's shown as a close call, except in the two cases that begin [Limits](#limits). To settle one,
give that month's report its `from` and `through`, or record a finding.

A tract's `close_calls` are its unbroken runs of such days through the as-of date, and each needs
review until a finding clears it. Its first such day after the as-of date is its `next_lapse`,
whatever came before. If there's none, a held tract's `next_lapse` is its lapse date. `close_call`
is the first day of its first uncleared close call, or else its first such day after the as-of date.
The tract's section of the report gives the first uncleared one before each lapse, and the next, on
"or as early as" lines.

## Awaiting payment

The renewal of an idle-well payment is due `days_to_pay` days after the day that follows its period.
A tract is awaiting payment when all of these are so:

- Its last lapse has come, and no `lapsed` finding that reaches it and ends by the as-of date is
  dated on that lapse. That's so even if a record has begun since the finding ended.
- The day before that lapse is shown as held by a payment, or by its grace.
- That payment's renewal is due on or after the as-of date.
- Payments have no cap, or what's left of it would cover the days from the lapse through the as-of
  date.

The lapse then gains `pay_by`, the due date, and needs no review. The headline counts the tract as
in force and ends ", awaiting payment", and its unheld days read "awaiting payment". Without
CHK-6012, the example has this section, with `--on` too:

    Payments due
      North: renew CHK-5630 by 2027-01-30

If the lapse lists later drilling, stoppages or payments, a second line names them. They need no
review, but check their dates. Here C-2's period was entered as beginning a day late:

    Payments due
      A: renew C-1 by 2022-03-02
      A: later records don't close the gap: C-2

Waiting holds no day and spends none of the cap. In the library, `is_awaiting_payment` is true and
`is_all_held` is false. Close calls, conflicts and earlier lapses are reviewed as usual.

The tract's next lapse date is the day after `pay_by` or, if sooner, its lapse date plus the days
left of the payments' cap (allowed less used). There's none if that's after 9999-12-31. From that
date on, `--on` shows the tract as "not held so far", or as "apparently lapsed" if its lapse needs
review.

If the lapse lists later production, it still needs review, since production never silently revives
a tract. The payment is listed as due, but the tract counts as apparently lapsed.

## What legal review decided

These records settle all that's flagged in the example. Where tracts don't stand alone, each would
reach every tract.

```json
"ratifications": [{"id": "R-1", "clause": "Sec. 1", "tracts": ["South"],
                   "from": "2026-11-15", "through": "2026-11-30", "signed": "2026-11-15"}],
"findings": [
  {"id": "F-1", "tracts": ["South"], "outcome": "held",
   "from": "2025-05-01", "through": "2025-05-30"},
  {"id": "F-2", "tracts": ["South"], "outcome": "lapsed",
   "from": "2025-05-31", "through": "2026-11-01"}
]
```

The lease is then in force, and the report has a section for them:

    Settled
      South: close call from 2025-05-01 to 2025-05-30 cleared by F-1
      South: lapse on 2025-05-31 accepted by F-2
      South: revived on 2026-11-15 by R-1, after a lapse on 2025-05-31

A ratification holds its tracts from `from` through `through`, with no cap or grace. It can't be
signed before `from`, and is set aside if it was signed after the as-of date or ended before the
lease began.

- Backdated to cover a lapse date, it prevents that lapse. Otherwise it revives a lapsed tract on
  its first day, and the days between stay unheld.
- From then on records hold as usual, even those that began during the lapse, and the tract can
  lapse again. Caps are never reset, and an unheld tract spends nothing.
- A tract's `lapse` is its last, and `earlier_lapses` has the others, each with `revived_on` and
  `revived_by`. An earlier lapse lists only the records that begin on its unheld days, and needs
  review only if it lists any.

A finding holds no day. Where several would do, the first listed is named.

- `held` clears each close call that lies wholly within its days, which gains `cleared_by`. It never
  settles a lapse.
- `lapsed` accepts a lapse dated exactly `from`, if every record listed with that lapse begins by
  `through`. The lapse gains `accepted_by` and needs no review, until a newer record reopens it.
  It then needs review again, even if there would still be time to renew a payment.
- `lapsed` *conflicts* on each of its tracts that's shown as held on `from`, unless a ratification
  that counts covers that tract that day. The tract stays held, but lists the finding's id in
  `conflicts`, in the order given, and needs review.
- It's set aside, and does none of that, if its `through` is later than the as-of date. Otherwise
  it's set aside as `no_match` if it's `held` and overlaps no close call of its tracts, or `lapsed`
  with no conflict and none of them lapses on `from`.

A conflict is the last of its tract's lines for review:

    For legal review
      A: shown as held on 2022-01-01, but F-1 finds that it lapsed then

To resolve one, see what holds that day with `--on`, and take it back to counsel. Then do whichever
of these applies. Adding a `held` finding doesn't resolve it.

- If counsel withdraws the finding or changes its date, remove it or correct it.
- If the finding stands, correct or remove the records that hold that day, so that the tract lapses
  on `from`. For a report with no days, that may just mean giving its `from` and `through`.
- If the owners agree that the tract was held, record their ratification, covering `from`.

## Limits

### A lapse can go without a warning

- Reports with no days, for months that follow each other, are taken as unbroken, so a stop between
  them gets no close call. A well that stood idle from January 6 to February 19 looks steady, unless
  its reports give their days.
- Doubt about the as-of month is listed for review only after that month. With 10 days of grace, and
  a last report for February with no days, a lease is in force as of February 28. As of March 1, the
  same records show a close call from February 12.
- A minimum that's left out is zero. So if only `minimum_barrels` is given, a trace of gas counts as
  production.
- Drilling with no `through` goes on for ever, and a payment's `paid` is timely however early it is.
  So a forgotten end date, or a `paid` of 1900-01-01, can hold a lease.
- A finding takes a report with no days to begin on its month's first day. So a `lapsed` finding
  through April 1 settles such a report for April, even if the well started on April 25.

### Payments need watching

- Grace after a payment that outlasts `days_to_pay` hides the date to pay by. The tract is still
  held when its renewal falls due, so the report gives only the lapse date, which is too late.
- A payment whose period begins too late to prevent a lapse is named in the printed report only once
  the lapse has come.
- Monthly payments dated at each month's end leave unheld days after February. The month from
  February 28 ends on March 27, and the next doesn't begin until March 31.
- Whether a tract is awaiting payment, and until when, goes by the cap's days used as shown. That
  ignores doubt, though a well may have produced on fewer days than are shown. It also counts a
  neighbor's days again, though holding both tracts on one day would spend only that day. So the cap
  can really run out sooner or later.
- A renewal spends the cap that all tracts share, so paying it can bring a neighbor's lapse forward.
- Where stoppages and payments both have caps, using the stoppage first isn't always the order that
  holds a lease longest. It can spend days that a later stoppage needs, so entering one can bring a
  lapse forward.

### A close call can be early

Where a cap is involved, a close call can come before any date on which the tract could really
lapse, or last longer, since the cap is charged for every day on which it might have been needed.
Giving the reports their days settles it. How early it is depends on the lease:

- It's usually about a month for each report, on any tract, that has no days and no production in
  the months beside it. Take a term that ends with 2020, 60 days of grace, a payment for all of 2021
  under a cap of 200 days, and one such report, for March. The close call is 2021-08-20, but no
  choice of days lapses the tract before 2021-09-19.
- That month is in days of the cap, so on the calendar it can be years. If the same well runs
  steadily from September on, the close call stays, though the cap could never have run out.
- Where tracts share both caps, a neighbor that's shown as lapsed may be taken to have lived on. The
  close call is then early by all the days that it would have spent, which can be the whole cap.

### Large leases take time

A century of monthly reports from 100 wells on 50 tracts takes under a second and 110 MB. If every
well serves every tract and each report gives its days, it takes about 3 seconds. The time grows
with tracts times reports: six times as many tracts and wells take about 7 seconds and 750 MB.
With three reports a month, the first lease takes about 2 seconds and 300 MB. With a lapse, a
ratification and two findings for each tract in each year, it still takes under a second. So does a
century of monthly payments for those wells.

These are the two slowest kinds of lease that have been measured:

- A century of records for 300 tracts, where alternate tracts spend different caps, took 24 seconds.
  With its tracts listed in two groups, it took 2.
- Daily reports are slow under long grace. Twenty years of them, from 20 wells that each serve 50
  tracts, took half a second with no grace, 4 seconds with 90 days, and 8 with 180.

## What's proved

These hold for every history that the library returns.

Held days:

- Every day shown as held names a clause and a record that are in the lease, and lies within that
  record's days or its grace period. Where tracts stand alone, the record names that tract, or its
  well serves it.
- No day is held by a payment that's late, short or not yet made, by a ratification that's not yet
  signed, or by a record that ended before the lease began. Nor is one held by a report with no oil
  and no gas, or whose well's total for the month meets neither minimum.
- Days held by idle-well payments never exceed the lease's cap, and nor do days held by stoppages
  exceed theirs. That's so for each tract, and for the calendar days of all tracts together. "Days
  used" counts those calendar days, through the as-of date.
- Reports for the same well and month each give `from` and `through`, and share no day. Reports that
  do so are never refused for sharing a month.

Lapses:

- A tract is held on every day from the lease's start until its last lapse, except from each earlier
  lapse until its revival. It's held on no day from its last lapse on.
- A tract never lapses on a day that one of its good records or grace periods covers, unless that
  clause's cap is used up. The lapse then names the cap.
- A lapsed tract is held again only from the first day of a signed ratification that reaches it, and
  the lapse names such a ratification. Once signed, a ratification holds its tracts on all its days
  from the lease's start on.
- All production that counts for a tract, on a day that a lapse leaves unheld, is listed with that
  lapse.
- A tract whose last lapse hasn't come has a next lapse date, no later than that lapse. One that's
  awaiting payment has the date given under "Awaiting payment", and any other has none. Each is
  after the as-of date. The lease's is the earliest of its tracts', and is never later than the day
  after any `pay_by`.
- A tract's last lapse has a `pay_by` just when the four conditions under "Awaiting payment" hold,
  and no earlier lapse has one. It's the renewal's due date, but at most 9999-12-31, and is never
  before the as-of date. That doesn't mean that the cap will last until then.

Legal review:

- Listed close calls are on days shown as held, through the as-of date. A tract's `close_call` is
  the first day of the first that isn't cleared. If there's no such close call, it's the next lapse
  date when that comes before the tract's lapse date, and is otherwise left out.
- A close call is cleared just when a `held` finding for its tract takes in all of its days, and
  ends by the as-of date. It names such a finding.
- A lapse is accepted only by a `lapsed` finding for its tract and its date. The finding ends by the
  as-of date, and every record listed with the lapse begins by the finding's end.
- A tract's `conflicts` are just the `lapsed` findings that reach it, end by the as-of date, and are
  dated on a day that's shown as held and that no signed ratification covers for it.
- A lease needs review just when some tract has one of these:
  - a close call that isn't cleared
  - an earlier lapse that lists a record and isn't accepted
  - a last lapse that has come and isn't accepted, unless it's awaiting payment and lists no
    production
  - a conflict
- If a `lapsed` finding for a tract is dated on its last lapse and ends by the as-of date, that
  lapse is accepted or needs review. It's never awaiting payment, even once it's reopened.

Once the command has accepted its options, it traces the lease as of the date given. It exits with 2
if it can't, with 3 if it can't write the report, and with 1 if the lease needs review. Otherwise
it exits with 5 if a tract is awaiting payment, or else with 0 if every tract is held on that date,
and with 4 if not.

Where the proofs stop:

- They take a report with no days to cover its whole month. Close calls warn of where that may be
  wrong, and finding them is only tested. So it isn't proved that every doubtful day goes to review,
  or that a next lapse date is early enough.
- Listing later drilling, stoppages and payments with a lapse is only tested, and the rules on
  accepting and reviewing a lapse go by that list.
- Reading the lease's JSON and printing the reports, headline included, are only tested.
- It's proved that the step that chooses each tract's record spends no cap where a record with no
  cap would do. That a whole history follows those choices is only tested.
- It isn't proved that a good lease is never refused. Choosing the record that holds each tract
  never panics, but that isn't proved of the rest of a trace.

## What's only tested

- Random leases are traced and compared, day by day, with a slow model. That covers each tract's
  close calls and next lapse date, which clause, record or finding is named when several apply, the
  other records listed with a lapse, which caps are listed, that a fitting finding does accept a
  lapse, the order of conflicts, and the records set aside and why.
- On random leases, findings change no held day, lapse date, next lapse date or days used. Nor does
  having time left to renew a payment. The one exception is that a lapsed tract has a next lapse
  date only while it's awaiting payment.
- On random leases, a renewal that's paid on its `pay_by` is on time, and one paid a day later is
  late. Where tracts don't stand alone, its cap doesn't run out before the next lapse date shown.
- On random leases with at most one cap and no ratifications, whose tracts don't stand alone,
  entering a stoppage or a payment never brings the lapse forward.
- Wells that stop and start at random are reported run by run, and each lapse is checked against the
  days on which they really produced. Splitting a report that counts into runs changes no lapse
  date, close call or days used.
- Close calls are tested against random choices of the days on which wells really produced, even
  where tracts compete for both caps and are ratified. No tract lapses before its first close call
  or lapse, or on a day shown as held, through the as-of date, outside its listed close calls. None
  that's shown as held lapses after the as-of date and before its next lapse date.
- On random leases without caps, each tract's first close call comes true for some choice of days,
  and some choice leaves it unheld at each end of every other. With caps one may err early or long,
  and only the model and some examples say by how much. A lease whose days are all given has none.
- On random leases, the printed reports list all that needs review, and nothing else, and each
  payment that's due. They name every record listed with a lapse that has come and isn't accepted.
  The full one lists all that's settled, and shows each day once. The rest of their wording, reading
  and writing the JSON, and the command's options are tested by example.
- No name can add a line to a report or control the terminal. The JSON escapes such characters, and
  the other reports replace them or leave them out.

Ranges and names in the input are checked at run time, including that no two records share an id.
