Lease MILLER-1 as of 2026-12-31: apparently lapsed on 1 of 2 tracts
Next date it could lapse: 2027-05-10

For legal review
  South: apparent lapse on 2025-05-31
  South: later production doesn't revive it: P-106, P-107
  South: may have lapsed on 2025-05-01, depending on which days its wells produced (in doubt through 2025-05-30)

Tract North
  2022-03-15 to 2025-03-14  primary term            Para. 2     MILLER-1
  2025-03-15 to 2025-04-20  drilling                Para. 6(a)  D-1
  2025-04-21 to 2025-05-31  grace after drilling    Para. 6(a)  D-1
  2025-06-01 to 2025-06-30  production              Para. 2     P-104
  2025-07-01 to 2025-07-31  production              Para. 2     P-105
  2025-08-01 to 2025-09-29  grace after production  Para. 6(b)  P-105
  2025-09-30 to 2025-10-31  excused stoppage        Para. 11    FLOOD-25
  2025-11-01 to 2025-11-15  grace after stoppage    Para. 11    FLOOD-25
  2025-11-16 to 2026-10-31  idle-well payment       Para. 4     CHK-5630
  2026-11-01 to 2027-05-09  idle-well payment       Para. 4     CHK-6012
  2027-05-10 could lapse, with the cap on idle-well payments used up

Tract South
  2022-03-15 to 2025-03-14  primary term            Para. 2     MILLER-1
  2025-03-15 to 2025-03-31  production              Para. 2     P-102
  2025-04-01 to 2025-05-30  grace after production  Para. 6(b)  P-102
  2025-05-31 apparent lapse
  or as early as 2025-05-01, depending on which days its wells produced

Days used so far
  excused stoppages: 47 of 180
  idle-well payments: 411 of 540

Records set aside
  P-103: the well produced too little
  CHK-5501: it was paid late
