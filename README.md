# Rental Condition History

Did the carpet stain come with the tenant? This page is an inventory clerk's log that can tell. You
grade a home's fittings at each visit, and it works out which damage is whose, suggests what to
charge at move-out, and forecasts replacements. It runs in the browser, with no server.

- A **fitting** is a place in a home's inventory, such as the hall carpet.
- An **item** is the particular thing in that place. Replacing the carpet starts a new item.
- A **defect** is one mark or fault on an item. It's either damage or fair wear.
- A defect's **window** runs from the last inspection without it to the first one with it. It
  decides whose damage that is.

## Running it

You need Stet, and Node 22.15 or later. Stet's pages are experimental, and this one has only been
tried in Chromium.

    stet run --watch    # serves it at http://127.0.0.1:8080
    stet prove          # proves the claims
    stet test           # runs the tests, some of them in Chromium
    stet release        # writes the site to site/dist

To publish it, serve site/dist at the top of a site, with index.html as the answer to any unknown
path.

## From an empty home to a settled move-out

The page opens on a made-up flat. These steps make a home of your own. Dates are shown in your
browser's language.

1. Press **Add your own home**, type `2 Mill Lane`, and press **Save home**.
2. Press **Add fittings**. Enter the room `Hall`, the fitting `Carpet`, the category Carpets, the
   date January 1, 2020 and the cost `1000`. Press **Add fitting**, and then **Done**.
3. Open **Tenancies**, and press **Add a tenancy**. Enter `Ann`, a move-in on January 1, 2022, a
   move-out on January 1, 2024 and a deposit of `900`. Press **Save tenancy**.
4. Open **Visits**, and press **Log a visit**. Enter January 1, 2022, press **Start the visit**, and
   grade the carpet **Good**. Each press is saved at once.
5. Do the same for January 1, 2024. Then press **New defect**, enter `Ink`, the kind Stain and a
   quote of `600`, and press **Log defect**.
6. Open **Tenancies**, and then **Ann**. This is her move-out comparison, ready to print. The carpet
   had used four of its eight years, so she's suggested **£500.00**, with these reasons:

   > Appeared between Jan 1, 2022 and Jan 1, 2024, wholly within this tenancy. Quoted at £600.00,
   > which is more than the value that's left.
   >
   > Cost £1,000.00 on Jan 1, 2020, over 8 years. Worth £500.00 on Jan 1, 2024.

7. Press **Settle**, and change the agreed amount to `450`. Press **Add another deduction**, enter
   `Cleaning` and `90`, and press **Save settlement**. The settlement shows a deposit of £900.00,
   deductions of £540.00, and **£360.00** to return to the tenant.

**Timeline** draws every grade and window, and opens each fitting, where you log its repairs and
replacements. **Forecast** says what will need replacing, when, and for how much. **Agency** has the
depreciation rules, the wear that has been learned, VAT and backups. The log is kept in this browser
alone, so download a backup now and then.

## What's proved, in short

It's proved that no charge is suggested for damage whose window reaches outside the tenancy, and
that an item which wasn't inspected is never assumed sound. It's also proved that a comparison never
suggests more for an item than its remaining value, and that no entry in the log is suggested twice.

All that the screens show is only tested, and so is each button's calling the right edit. So are
telling that two descriptions are one defect, a settlement's total and balance, the forecast's
figures, saving and Undo.

## The rules

A rule that's **proved** holds for every input, for calls that return. For one that's **checked**,
the page refuses what fails, on every call. It's proved that the edits can't skip that check, but
only tested that restoring a backup runs it. The rest are **only tested**.

### Whose defect it is

These are proved:

- **A defect is attributed to a tenancy only if its whole window lies within it,** and so every day
  on which it could have appeared. That's exactly when it was first seen during the tenancy, after
  an inspection of that item in the same tenancy.
- **A tenancy's dates are taken strictly.** Its first and last days count, so a move-out visit
  that's one day late is outside it. Tenancies never overlap, though two may share a changeover day.
- **An item that wasn't inspected is never assumed sound.** Only a logged inspection of that very
  item can start a window, so being new isn't enough. An item has no grade for a day with no
  inspection, and no date in the forecast until it has had one.

These are only tested:

- A comparison says by how much a window reaches outside the tenancy.
- A visit on the day of a replacement sees the old item if it was graded before the replacement was
  logged, and otherwise the new one. So a carpet that's fitted on move-in day, and logged late, has
  no move-in inspection.

### What's charged

These are proved:

- **Only attributed damage is charged,** and never fair wear. All of a tenancy's damage is listed,
  and the charges that are listed add up to the total.
- **Each defect is charged its price, up to the value that's left,** in the order of the log. The
  exceptions are one that's logged twice, one that another tenancy has paid for, and one that's put
  right, which means found gone for the rest of the tenancy before any repair.
- **A defect's price** is its repair's real cost if it has one, the item's cost if that's beyond
  repair, or else its quote with VAT. A failed repair is never its price.
- **No entry in the log is charged twice.** A comparison lists each item and each entry once at
  most. No entry is charged on two comparisons, even if the tenancies share a day or the rules
  change between the drafts. That the random ids of defects and tenancies differ is only tested.

These are only tested:

- A comparison is a draft until it's settled. Changing the log or an agency rule redrafts past ones
  too, and with them the next tenant's limit.
- A repair can be marked as failed. It stays in the defect's story, with its day and cost, and
  counts for nothing else. "It didn't fail" takes that back, while the defect has no other repair
  and isn't ticked at a later visit.
- A repair can be dated after its item was taken out, and its cost then still replaces the quote.
- Tests also cover which kinds of defect are fair wear, which two visits are compared, and which
  uncharged items and older defects are left off a comparison.

### An item's value

These are proved:

- **A comparison's charges for an item never add up to more than its remaining value.** That's its
  cost times the share of its life that's left, on move-out day (today, if there's none yet) or when
  it was taken out if that was sooner. Under "Faster at first", that share is squared. The value is
  rounded down, by less than a penny, or less than two if it's squared.
- **Value isn't charged for twice.** What earlier tenancies are charged for damage comes off that
  value, to the penny and without being depreciated. It does so until the damage is repaired, even
  if the mark has gone. A settled tenancy counts at what was agreed, though looking up that amount
  is only tested. So an item's tenants are charged no more than it cost between them, for damage
  that's never repaired. That holds under one depreciation rule and one rate of VAT, and while each
  settlement is within the limit that today's log gives it.
- **A later tenant's settlement doesn't come off an earlier tenant's limit.** So if the earlier
  damage is quoted afterwards, the two can come to more than the item cost, with no warning.
- **Nobody pays for an item that may have been ruined when they came.** While the log has it as
  beyond repair, nothing is charged for it, unless an inspection in that tenancy had found it
  without that defect first.
- **Nobody pays for an item that fair wear had put beyond repair by the day it's valued,** going by
  its latest inspection up to that day.
- **Nothing else lowers an item's depreciated value.** So a grade of "Worn out" leaves it alone,
  unless fair wear that's beyond repair is logged too, and learned wear never sets a charge.

These are only tested:

- "Beyond repair" has no date, and counts from the defect's first sighting. Ticking it years later
  can raise that tenant's draft to all the value that was left, or for fair wear take it to nothing.
- An agreed amount follows its defect if a replacement that's logged late moves it to another item.
- Damage to an item that had worn out is listed at nothing, quoted or not. The fitting's own screen
  still shows that item's value by the agency's rule alone.

### VAT

These are proved:

- **VAT is only added to a quote, and only once.** Each quote gets it by itself, at the agency's
  rate, to the nearest penny with a half going up.
- **VAT is part of the charge,** in totals, in settling and in every limit. So a quote of £450 at
  20%, on a carpet that's worth £500, is suggested at £500.
- **Setting the rate changes nothing else in the logbook,** and so no settlement.

These are only tested:

- There's one rate for all homes, from 0 to 100% with up to two decimal places, typed with a point
  or a comma. Anything else is refused, in a backup too. It starts at 0, as do logs and backups from
  before there was one.
- A quote is typed, kept and shown before VAT. While the rate is above 0, its field and its defect's
  story say so, and a charge's reason gives the quote, the VAT and the rate.
- A new repair's cost starts at the quote without VAT, and its form says so.

### One defect under two entries

A **double** is two entries in the same words on one item, unless a repair, and then an inspection
that found neither, came between them. An inspection on the day of the repair counts, unless it saw
the defect. So a mark that went and came back with no repair is the same defect, and a later tenant
isn't charged for it, even after a clear move-in.

This is proved:

- **Comparisons charge one entry of a double at most,** however many repairs of it fail.

This is checked:

- **No edit to a defect or a replacement, or move of a visit, makes a double.** If a fitting has one
  already, this isn't checked.

These are only tested:

- Words are compared without case, spaces or punctuation, even within a word. So "5 cm" is "5cm",
  and "T.V." is "tv". Invisible characters count as spaces, and the marks that get typed for an
  apostrophe (`` ` ``, ´ and ʼ) as punctuation.
- Digits that are parted stay parted, whatever parts them. So "1.5" is "1,5", but isn't "15", and
  "1,000" isn't "1000".
- Any other difference makes a second defect, which could be charged even if the first has been paid
  for. That may be other words, another order, a misspelling, an accent, or a symbol such as + or £.
- Today's words are what count. Renaming one entry of a double parts the two, and renaming a defect
  that has been paid for lets its old words be logged and charged again.
- Logging a known defect again is refused, even on a fitting that has a double. So a double comes
  from a backup or an older log, or from skipping or deleting the only inspection between the two.
- The entry that can be charged is the one that was seen first, or logged first if one visit found
  both. The later double is listed as "Logged twice", or as "Already there" for a tenant who came
  later. Moving a visit can't put it ahead of the first.

### Settling a move-out

These are proved:

- **A defect that one tenancy has paid for is never suggested to another,** earlier or later,
  wherever its window now lies. Nor is its double. Waiving a defect doesn't count as paying.
- **No edit to a home's tenancies changes or removes a settled one, except reopening it.** A tenancy
  is only settled or reopened if no later one is settled, and that changes no other.

These are checked:

- **No agreed amount is above what was suggested for it when it was settled.** So lowering one makes
  no room for another, and one that needs a quote can only be nothing. A settlement has each of that
  moment's suggested charges, at the amount that the clerk gave, and a day from move-out to today.
- **No edit to a home takes a defect on a settlement out of the log,** even a waived one.

These are only tested:

- A fair settlement is accepted. Each agreed charge may have a note. Other deductions each have a
  description and an amount above nothing, and never affect an item's value.
- The balance is the deposit, if there is one, less the agreed charges and the other deductions. Its
  last line stays in view as the form scrolls.
- A settlement keeps its words, its amounts, the home's name and the currency. It only goes by
  reopening, Undo, restoring a backup or deleting its home. The rest of the comparison is marked as
  coming from today's log.
- A refusal names each settlement to reopen. A defect that would have been charged, had another
  tenant not paid for it, is listed as "Already settled", with that tenant's name.
- A notice names each defect that the log would now suggest differently, and warns of any that was
  agreed above today's suggestion. It isn't printed. A defect that isn't among the charges counts as
  suggested at nothing, and needing a quote counts as different from any amount.

### Editing the log

These are proved:

- **An edit makes up no inspection, and loses no sighting that it wasn't asked to.** Grading or
  skipping an item changes just that, in one fitting, except that its first grade at a visit also
  ticks the defects that were still open. An edit to a defect, a repair or a replacement changes
  just what it says. Moving or deleting a visit moves or deletes just that day's grades and
  sightings. A new visit has inspected nothing. None of these touches the tenancies, and saving a
  tenancy keeps the others.
- **Logging a replacement never makes a defect a tenant's if it wasn't before.** Grading an item
  only does so if the visit is in that tenancy, and came before the defect was found. Skipping an
  item, or deleting a visit, only does so if that visit was the first to see the defect. A charge
  can still rise, as when the visit that found a stain gone is deleted.
- **An edit to a home that's refused changes nothing.**

These are checked:

- **A fitting's history could have happened,** whenever it's saved, a visit is moved or a backup is
  restored. Items are only inspected while they're in the home, and defects only seen at
  inspections, never after their repair. A backup also needs a visit for each grade.
- **Moving a visit never changes which visit first saw an entry.**

These are only tested:

- A fair edit is accepted, is saved to the right home and no other, and keeps a fitting in its room.
  Taking an item out and correcting one are proved of the fitting, but not on their way into the
  home.
- A home has one visit a day. Visits and work can't be dated ahead, but can be logged late.
- A refused move names each defect, and the visits to untick it at.
- Skipping an item asks first if grading it again wouldn't bring back the same ticks, as when that
  visit first saw a defect, or found that one had gone. It also asks if the item was replaced after
  its inspection that day, even with no defects, as a fresh grade would be of the new one. Deleting
  a visit gives the same warnings. They only count items that the visit inspected, and "Not
  inspected" does nothing to an item that's already so.
- Removing a replacement gives its inspections to the item before it. If that one had been taken out
  on an earlier day it stays out, and the removal is refused if a visit has graded the new one.

### "Was it still there?"

Some edits would leave a defect unticked at an inspection that has already been made, and so found
gone. They are moving a visit, ticking a defect before its first sighting, logging a defect,
removing a replacement, and removing a repair, failing it or moving it to a later day.

These are proved:

- **None of those edits has a visit newly find a defect gone, unless the clerk has answered No about
  that defect and day.** That's proved of an edit with no question, or with only No for answers. If
  any is Yes, it's proved that the days to ask about are found, and the rest is only tested.
- **An edit that's still waiting for an answer changes nothing.**

These are only tested:

- Each defect has one question, which names its visits. Yes ticks it at just those, No at none, and
  Cancel drops the whole edit. The edit is otherwise passed on unaltered, and one Undo takes back
  both it and its ticks.
- Nothing is asked without need. Unticking asks nothing, and nor does a move that's refused.
- A visit on the day of a repair finds the defect gone if it leaves it unticked, but that lets no
  tenant off. So moving a visit there from a later day asks, and so does moving it from there to an
  earlier one.
- Failing or removing that repair doesn't ask about that visit, so the defect can become "Put
  right", and be charged nothing, with no question.

### Wear and the forecast

This is proved:

- **Wear is only learned from two inspections that saw the same damage.** That's proved of the pairs
  that are picked, and not of the pace that's worked out from them.

These are only tested:

- A category's life is its days of ordinary use for each four grades lost, in all your homes, with
  the agency's rule counted as one item's whole life. So a little evidence can go a long way. Ten
  walls that lose no grade in a year take paint from 5 years to 15.
- The forecast has each fitting's next replacement only, at what it cost last time, with no VAT.
- The forecast goes by the last grade, and a repair doesn't lift that. An item that was graded "Worn
  out" and then mended stays due now, and in the budget, until its next inspection.
- A comparison's "Ordinary wear" goes by the first and last grades of an item that has no damage to
  charge for.

### Saving and backups

These are only tested, apart from the sizes, which were measured:

- Thirty homes with 60 fittings and 24 visits each take 2 MB of the 5 or so that a browser allows. A
  thousand settled charges take another 0.3 MB.
- Undo goes back a hundred changes, until the page is reloaded or another tab saves.
- From the first change that can't be saved, as when storage is full, a warning and a download of
  the log stay along the top of the window, on every screen and above any form. The browser also
  asks before that tab is reloaded or closed. Both stop once a save succeeds. The warning isn't
  printed. A phone's browser may close a tab without asking, so download at once.
- If one tab can't save and another then does, the first can't save again until it's reloaded.
- A backup is refused if it has one entry paid for twice, or if a settlement agrees more than was
  suggested, is dated before move-out, or lists a defect twice or one that isn't in the log. It may
  have days that haven't come.
- The browser's own saved log isn't audited, so one that was made inconsistent by hand is accepted.

## Finding your way round the code

The rules are in site/src/rules/, which has no vars or views. Each other folder has a screen or two.
Start with bracket.stet for windows, charges.stet for one item's charges and statement.stet for a
whole comparison. home.stet has the edits, amendment.stet their questions, and doubles.stet what a
double is.

A claim sits on the function that it's about. charges.stet and statement.stet also have parts that
never run: specs/ defines the terms of their claims, theorems/ has further rules, and lemmas/ has
steps towards those.

Tests are beside the file that they test, and the page tests share steps.tests. A button can change
the logbook without a proved edit, as deleting a fitting does, so every page test audits the logbook
after each event. readme.tests runs the example above, and the limits that no other test shows.

The clerk in rules/clerk.tests makes random edits to two fittings, spells each defect in several
ways, and settles and reopens tenancies. Tests check the rules after its edits, and slow models work
out its comparisons and forecasts a second way, with lives of up to twelve years.

### Stet's parts

The page uses the look, icons, data_table, dialog, toasts, menus, tooltips, combobox, uploads and
undo. These might have fitted, and were left:

- dialog's `confirm` can't tell No from Cancel, so "Was it still there?" uses its `AlertDialog`.
- A toast can be dismissed, and covers the corner where Finish is. So the warning of an unsaved
  change is a strip of its own, which the page makes room for.
- data_table has rows of cells to sort, and a settlement is a fixed statement whose lines are
  paragraphs, like the charges that it takes the place of.
- zoomable scales a picture, but the timeline is rows of links whose names have to stay in place.
- tree_view folds branches away, and a walk round needs every fitting in view.
- tabs switch a panel, and each section here is a screen with an address of its own.
- diff_view compares texts, and a move-out compares grades.

There's no part for charts here, so the three are drawn in HTML and SVG.
