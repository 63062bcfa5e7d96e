# Reviews

The four bugs below have since been fixed. Moving a visit and ticking a defect at an earlier one now
ask first, too. The owner has let the rest stand.

## 2027-01-09, of ba93521

Two bugs were found, and neither is in VAT.

Each case starts with a Hall carpet that cost £1,000 on 2020-01-01, under the usual 8 years. Ann's
tenancy is 2022-01-01 to 2024-01-01, and Bo's is 2024-02-01 to 2026-01-01. Each visit grades the
carpet Good, each defect is a stain, and VAT is 0, unless the case says otherwise.

### Bugs, worst first

**1. A defect is charged twice if its two entries differ by a space or punctuation within a word.**

- Input: visits on 2022-01-01, 2023-01-01 and 2024-01-01. At the second, log "5 cm ink stain",
  quoted at £200. At the third, log "5cm ink stain", at £200 too.
- Right answer: the second entry is refused, and Ann's total is £200.00. SPEC.md says that no defect
  is charged twice, and README.md that case, spacing and punctuation are ignored.
- The page accepts it without a word, and Ann's total is £400.00. It does the same for "Child's
  crayon mark" and "Childs crayon mark", for "T.V." and "TV", and for "door-frame" and "doorframe".
  It does refuse "door frame" after "door-frame".
- It also gets past a settlement. Ann settles "5 cm ink stain" at £100, it's unticked on 2024-02-01,
  and "5cm ink stain" is logged at £100 on 2026-01-01. Bo is then suggested £100.00.

**2. Skipping an item on the day that it was replaced loses its inspection, without asking.**

- Input: visits on 2022-01-01, 2023-01-01, which finds Ink at £200, 2024-01-01 and 2024-02-01. Ink
  stays ticked. Then log a replacement on 2024-02-01, and a visit on 2026-01-01 that finds Wine at
  £200. Bo's total is £0.00, as nobody inspected the new carpet when he came. Open the visit on
  2024-02-01, press "Not inspected", and press "Good" again.
- Right answer: the page asks before it skips. README.md says that it does "if grading it again
  wouldn't bring back the same ticks".
- The page asks nothing. The old carpet's grade and its tick for Ink are gone, and the second press
  grades the new carpet instead. Bo's total is now £200.00, on the strength of a move-in inspection
  that was of the old carpet. Deleting that visit doesn't give the warning about ticks either.

### For the owner to decide

Each of these follows README.md, and could still cost somebody money.

1. **A later settlement doesn't limit an earlier draft.** The carpet is fitted on 2022-01-01. Ann's
   Ink has no quote, and Bo settles his Wine at £500.00. Ink is then quoted at £900, and Ann's draft
   is £750.17. That's £1,250.17 for a £1,000 carpet. She can't be settled until he's reopened, but
   her comparison can be printed, and has no warning.
2. **"Beyond repair" has no date.** Ann leaves Ink, quoted at £200. Marking it as beyond repair at
   Bo's move-out, two years on, raises her draft to £500.00. If some thinning from her time is marked
   so instead, her draft falls to £0.00.
3. **A grade of "Worn out" leaves the value alone.** The carpet is graded Worn out on both of Ann's
   days, with no defect for that. Ink at £900 costs her £500.00, beside "4.0 years" of life left.
4. **Renaming a defect that has been paid for frees its old words.** Ann settles Ink at £100, and
   it's renamed Biro. "Ink" can then be logged in Bo's time, and he's suggested £100.00 for it.
5. **A repair can be dated after its item has gone.** The carpet is replaced on 2024-01-10. A repair
   of Ink in 2027, for £450, is accepted, and takes Ann from £200.00 to £450.00.
6. **Moving a visit can clear a tenant, without asking.** Ink is found on 2023-01-01, and repaired on
   2024-01-15 for £180. Ann's move-out is graded under today's date, so it doesn't offer Ink, and is
   then moved to 2024-01-01. She goes from £180.00 to £0.00, as "an inspection found that it had gone".
7. **So can a failed repair on the day of a visit.** Ink is found on 2023-01-01, and repaired on
   2024-01-01. That day's visit, graded afterwards, leaves it unticked. Logging it again is refused,
   with advice to mark the repair as failed. Doing so asks nothing, and Ink is "Put right", at £0.00.
8. **A new repair's cost starts at the quote, without VAT.** At 20%, saving that form unchanged takes
   Ink from £240.00 to £200.00. The form does say so.
9. **The limit on value wins over VAT.** TICKET.md adds VAT on top of every quote, but £450 at 20% on
   Ann's carpet is suggested at £500.00, since SPEC.md allows no more.
10. **Nobody pays in three cases where a landlord might expect it:** a move-out visit that's one day
    late, a carpet that's fitted on move-in day and logged late, and a mark that Ann cleaned and that
    shows again, in the same words, after Bo's clear move-in.

### What else was tried

This was done by page tests that aren't committed, and in Chromium.

- **VAT and amounts:** odd rates, typed and in backups, amounts with separators, and browsers in
  several languages. No wrong figure was saved. An agreed amount of 92233720368547758 panics the
  settle form, which then carries on. No real clerk would type that, so it isn't counted.
- **Two tabs:** adding or deleting a charge, changing a quote or the rate, and settling, each while
  the other tab had a form open. Nothing was lost or saved wrongly.
- **Twice, and back again:** a double click on Save settlement, removing one of three deductions,
  deleting a settled home and restoring it twice, and a backup with a visit in 2199.
- **Layout:** the settle form at 375 by 760, and a comparison's print styles at the width of A4.
- **Size:** with 30 homes of 60 fittings, 24 visits and 12 tenancies, no step took over 0.2 s. With
  12 defects on each of a home's 60 fittings, Tenancies took 4 s to open, and with 5 it took 0.7 s.

## 2027-01-09, of a1e865a

This looked where the review above didn't. It found two more bugs, and neither is in a charge. The
code hasn't changed since, so that review's two are still open. Cases start as they do there, unless
they say otherwise.

### Bugs, worst first

**1. If storage fills up during a walk round, nothing in view says so, and a reload loses the work.**

- Input: in the made-up flat, at 375 by 760, start a visit. Fill the site's localStorage from the
  console. Scroll down, grade the oven, the fridge and the bedroom carpet, and log Ink on the carpet
  at £200. Then reload.
- Right answer: the clerk is told at the first press that isn't saved, wherever the page is scrolled
  to. README.md says that "each press is saved at once", and a walk round can't be done again once
  the next tenant is in.
- Each press looks saved, and the bar at the foot says "3 of 14 inspected". The only warning is at
  the top of the page, 1,250 pixels out of sight. The reload asks nothing. It leaves "0 of 14
  inspected", no Ink, and no word that anything was lost. It's the same at 1280 by 900.
- It needs no console. With 84 homes of up to 60 fittings and 25 visits, the log itself filled the
  storage at a visit's 49th grade. The bar went on to "60 of 60", and a reload left 48.
- A clerk who presses Finish or scrolls to the top does see the warning, and can download the log.

**2. The warning before a skip or a deletion reports findings that the visit never made.**

- Input: in the made-up flat, start a visit and grade nothing. Press "Not inspected" on the living
  room's carpet, and cancel. Then press "Delete visit".
- Right answer: the first press asks nothing, and the second says nothing of defects that had gone.
  Nothing was inspected, so nothing can be lost. README.md keeps that warning for a visit whose
  ticks wouldn't come back.
- The first asks "Delete what was found here? This visit noted whether 2 defects had gone. If you log
  it again, tick just what it saw, or a tenant may be blamed." The second says the same of 10 defects.
- It also counts items that had left the home. Ink is found on 2024-01-01, the carpet is replaced on
  2024-01-10, and the new one is graded on 2024-02-01. Deleting that visit says that it "noted whether
  1 defect had gone". So does deleting the made-up flat's last visit. No figure changes, but a clerk
  can't tell these warnings from the ones that matter.

### For the owner to decide

1. **Ticking a defect at an earlier visit can clear both tenants, without asking.** There are visits
   on all four tenancy days and on 2023-01-01, and Wine is logged at £200 on 2026-01-01. A photo then
   shows it in 2023. Logging it there is refused, with advice to tick it. Doing so leaves it unticked
   at the two visits between, which were made before it was in the log. Bo goes to £0.00, and Ann's
   comparison says "A later inspection found that it had gone", at £0.00.
2. **The forecast ignores a repair until the next visit.** A year-old £1,000 appliance is graded Worn
   out because its door is off, and is repaired for £80. It's still due "Now", and is £1,000.00 of
   the next 12 months' budget.
3. **One quiet year can triple a learned life.** Ten walls, painted in 2022, are graded Good on
   2026-01-01 and on 2026-12-31. Paint is then "seen to last" 15.0 years against the agency's 5, and
   none is due until March 2038. Agency says that it's from "0 grades lost", but Forecast doesn't.

### Too small to count

- A room with two fittings can't be corrected from "kitchen" to "Kitchen". The form closes as if it
  had saved, and the name stays.
- "Save tenancy" on a form that's wholly blank does nothing, and says nothing.
- A quote of "n/a" still stops a defect's form after "beyond repair" has hidden that field.
- A home called "Flat 12, The Old Maltings, Great Northern Road" makes the page 8 pixels too wide for
  a phone of 375.

### What else was tried

This was done on the site that `stet release` builds, in Chromium, by scripts that aren't committed.

- **The proved rules, as the browser runs them:** 160 random homes were restored from backups, with
  replacements, repairs, ruined items, changeover days, both curves and VAT, but no settlements or
  second entries. All 684 totals on Tenancies matched a separate model in Python, to the penny.
- **Keeping work:** killing the browser a second after a press, Undo in a tab that Back had brought
  out of the cache, and restoring a backup that's too large to save. Also the forms for a tenancy, a
  visit, a repair and an item, each while another tab changed it. No saved work was lost.
- **Forms:** half-typed and impossible dates, sending a refused form again, adding fittings in a row
  by keyboard, and Back with a form open.
- **Printing:** A4 PDFs of a comparison with 60 fittings, in dark mode, and of one with long names.
- **Dates:** time zones of +14 and -11, and the made-up flat on and after a leap day.
- **Size:** with 30 homes, 121 presses left the heap at 23 MB, and Undo went back 100 of them.
