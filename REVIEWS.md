# Reviews

## 2027-01-09, of ba93521

Two bugs were found, and neither is in VAT.

Each case starts with a Hall carpet that cost £1,000 on 2020-01-01, under the usual 8 years. Ann's
tenancy is 2022-01-01 to 2024-01-01, and Bo's is 2024-02-01 to 2026-01-01. Each visit grades the
carpet Good, each defect is a stain, and VAT is 0, unless the case says otherwise.

### Bugs, worst first

**1. A defect is charged twice if its two entries differ by a space or punctuation within a word.**

- Input: visits on 2022-01-01, 2023-01-01 and 2024-01-01. At the second, log "5 cm ink stain",
  quoted at £200. At the third, log "5cm ink stain", at £200 too.
- Right answer: the second entry is refused, and Ann's total is £200.00. SPEC.md says that no defect
  is charged twice, and README.md that case, spacing and punctuation are ignored.
- The page accepts it without a word, and Ann's total is £400.00. It does the same for "Child's
  crayon mark" and "Childs crayon mark", for "T.V." and "TV", and for "door-frame" and "doorframe".
  It does refuse "door frame" after "door-frame".
- It also gets past a settlement. Ann settles "5 cm ink stain" at £100, it's unticked on 2024-02-01,
  and "5cm ink stain" is logged at £100 on 2026-01-01. Bo is then suggested £100.00.

**2. Skipping an item on the day that it was replaced loses its inspection, without asking.**

- Input: visits on 2022-01-01, 2023-01-01, which finds Ink at £200, 2024-01-01 and 2024-02-01. Ink
  stays ticked. Then log a replacement on 2024-02-01, and a visit on 2026-01-01 that finds Wine at
  £200. Bo's total is £0.00, as nobody inspected the new carpet when he came. Open the visit on
  2024-02-01, press "Not inspected", and press "Good" again.
- Right answer: the page asks before it skips. README.md says that it does "if grading it again
  wouldn't bring back the same ticks".
- The page asks nothing. The old carpet's grade and its tick for Ink are gone, and the second press
  grades the new carpet instead. Bo's total is now £200.00, on the strength of a move-in inspection
  that was of the old carpet. Deleting that visit doesn't give the warning about ticks either.

### For the owner to decide

Each of these follows README.md, and could still cost somebody money.

1. **A later settlement doesn't limit an earlier draft.** The carpet is fitted on 2022-01-01. Ann's
   Ink has no quote, and Bo settles his Wine at £500.00. Ink is then quoted at £900, and Ann's draft
   is £750.17. That's £1,250.17 for a £1,000 carpet. She can't be settled until he's reopened, but
   her comparison can be printed, and has no warning.
2. **"Beyond repair" has no date.** Ann leaves Ink, quoted at £200. Marking it as beyond repair at
   Bo's move-out, two years on, raises her draft to £500.00. If some thinning from her time is marked
   so instead, her draft falls to £0.00.
3. **A grade of "Worn out" leaves the value alone.** The carpet is graded Worn out on both of Ann's
   days, with no defect for that. Ink at £900 costs her £500.00, beside "4.0 years" of life left.
4. **Renaming a defect that has been paid for frees its old words.** Ann settles Ink at £100, and
   it's renamed Biro. "Ink" can then be logged in Bo's time, and he's suggested £100.00 for it.
5. **A repair can be dated after its item has gone.** The carpet is replaced on 2024-01-10. A repair
   of Ink in 2027, for £450, is accepted, and takes Ann from £200.00 to £450.00.
6. **Moving a visit can clear a tenant, without asking.** Ink is found on 2023-01-01, and repaired on
   2024-01-15 for £180. Ann's move-out is graded under today's date, so it doesn't offer Ink, and is
   then moved to 2024-01-01. She goes from £180.00 to £0.00, as "an inspection found that it had gone".
7. **So can a failed repair on the day of a visit.** Ink is found on 2023-01-01, and repaired on
   2024-01-01. That day's visit, graded afterwards, leaves it unticked. Logging it again is refused,
   with advice to mark the repair as failed. Doing so asks nothing, and Ink is "Put right", at £0.00.
8. **A new repair's cost starts at the quote, without VAT.** At 20%, saving that form unchanged takes
   Ink from £240.00 to £200.00. The form does say so.
9. **The limit on value wins over VAT.** TICKET.md adds VAT on top of every quote, but £450 at 20% on
   Ann's carpet is suggested at £500.00, since SPEC.md allows no more.
10. **Nobody pays in three cases where a landlord might expect it:** a move-out visit that's one day
    late, a carpet that's fitted on move-in day and logged late, and a mark that Ann cleaned and that
    shows again, in the same words, after Bo's clear move-in.

### What else was tried

This was done by page tests that aren't committed, and in Chromium.

- **VAT and amounts:** odd rates, typed and in backups, amounts with separators, and browsers in
  several languages. No wrong figure was saved. An agreed amount of 92233720368547758 panics the
  settle form, which then carries on. No real clerk would type that, so it isn't counted.
- **Two tabs:** adding or deleting a charge, changing a quote or the rate, and settling, each while
  the other tab had a form open. Nothing was lost or saved wrongly.
- **Twice, and back again:** a double click on Save settlement, removing one of three deductions,
  deleting a settled home and restoring it twice, and a backup with a visit in 2199.
- **Layout:** the settle form at 375 by 760, and a comparison's print styles at the width of A4.
- **Size:** with 30 homes of 60 fittings, 24 visits and 12 tenancies, no step took over 0.2 s. With
  12 defects on each of a home's 60 fittings, Tenancies took 4 s to open, and with 5 it took 0.7 s.
