# Rental Condition History

Did the carpet stain come with the tenant? This page is an inventory clerk's log that can tell. It
follows each defect from the last inspection without it to the first one with it, drafts a move-out
comparison by the agency's depreciation rules, and forecasts replacements from the wear it has seen.

It runs in the browser, with no server. It's written in Stet, whose pages are experimental, and has
only been tried in Chromium.

    stet run --watch    # serves it at http://127.0.0.1:8080 (needs Node 22.15 or later)
    stet prove          # proves the claims
    stet test           # runs the tests, some of them in Chromium
    stet release        # writes the site to site/dist

Serve site/dist at the top of a site, with index.html as the answer to any unknown path.

## Using it

It opens on a made-up flat whose tenant has just left. For your own, choose **Add a home**, list its
fittings, add the tenancy, and log a visit on move-in day.

- **Timeline** draws every grade, and every defect's window, over the tenancies. Open a fitting
  there to see its value and its defects' stories, to log a repair or mark one as failed, or to log a
  replacement.
- **Visits** is the walk round. Grade each fitting, untick defects that have gone, and add new ones.
  Each press is saved at once.
- **Tenancies** has each move-out comparison, with a reason for every line, ready to print. Settle
  it there against the deposit, or reopen it.
- **Forecast** says what will need replacing, when, and for how much.
- **Agency** has the depreciation rules beside the wear that has been learned, the rate of VAT on
  quotes, and backups.

The log is kept in this browser alone, so download a backup now and then. Thirty homes with 60
fittings and 24 visits each take 2 MB of the 5 or so that a browser allows, and a thousand settled
charges take another 0.3 MB. Undo goes back a hundred changes, until the page is reloaded or another
tab saves. If one tab can't save and another then does, the first can't save again until it's
reloaded, and offers its changes as a download.

From the first change that can't be saved, as when the browser's storage is full, a warning and that
download stay along the top of the window, on every screen and above any form. The browser also asks
before that tab is reloaded or closed. Both stop once a save succeeds. The warning isn't printed. A
phone's browser may close a tab without asking, so download at once.

## VAT on quotes

Agency has one rate for all homes, from 0 to 100% with up to two decimal places. Anything else is
refused, in a backup too. It can be typed with a point or a comma. It starts at 0, as do logs and
backups from before there was one.

- **A charge that comes from a quote has VAT added,** each by itself, to the nearest penny with a half
  going up. Its reason gives the quote, the VAT and the rate. The VAT is part of the charge in
  totals, in settling, and in what comes off a later tenant's limit.
- **VAT never takes a charge above the value that's left.** The limit applies to the quote and its
  VAT together, so a quote of £450 at 20%, on a carpet that's worth £500, is suggested at £500.
- **Nothing else gets VAT:** not a repair's real cost, an item that's beyond repair, or the forecast.
- **A quote is typed, kept and shown before VAT.** While the rate is above 0, its field and its
  defect's story say so. So does the form for a new repair, whose cost still starts at the quote.
- **Changing the rate** redrafts every comparison, and changes no settlement.

## Settling a move-out

A tenancy may have a deposit, and none counts as nothing. Once move-out day has come, its comparison
can be settled, on a day from then to today.

- **Each suggested charge is agreed** at anything from nothing to its suggestion, with an optional
  note. Lowering one makes no room for another, and one that needs a quote can only be nothing.
- **Other deductions** each have a description and an amount above nothing, and never affect an
  item's value. The balance is the deposit less these and the agreed charges. Its last line stays in
  view as the form scrolls.
- **A settlement never changes.** It keeps its words, its amounts, the home's name and the currency.
  It only goes by reopening, Undo, restoring a backup or deleting its home. The rest of the
  comparison is marked as coming from today's log.
- **A notice names each defect that the log would now suggest differently,** and warns of any that
  was agreed above today's suggestion. It isn't printed. A defect that isn't among the charges counts
  as suggested at nothing, and needing a quote counts as different from any amount.
- **Agreed amounts come off a later tenant's limit,** in place of the suggestions, until the defect
  is repaired. They follow the defect if a replacement that's logged late moves it to another item.
- **A defect that one tenancy has paid for is never suggested to another,** earlier or later. Where
  it would have been charged, it's listed as "Already settled". That covers a second entry, going by
  the words that the two have today. A waived defect can be charged to whoever it belongs to.
- **A tenancy can't be settled or reopened while a later one of that home is settled.**
- **A settled tenancy can't be edited or deleted,** and no defect on a settlement can leave the log,
  even a waived one, unless its home is deleted. The refusal names each settlement to reopen.
- **A backup is refused** if it agrees more than was suggested, or has one entry paid for twice. So
  is one with a settlement that the page couldn't have made: dated before move-out, or listing a
  defect twice or one that isn't in the log.

## The rules, and what's proved

The rules are in site/src/rules/, which has no vars or views. What this calls proved holds for every
input, for calls that return.

Several rules depend on telling that two entries in the log are one defect, and that's only tested.

- **The page goes by their words.** It ignores case, and all spaces and punctuation, even within a
  word. So "5 cm" is "5cm", and "T.V." is "tv". Invisible characters count as spaces, and the marks
  that get typed for an apostrophe (`` ` ``, ´ and ʼ) as punctuation.
- **Digits that are parted stay parted,** whatever parts them. So "1.5" is "1,5", but isn't "15",
  and "1,000" isn't "1000".
- **Any other difference makes a second defect,** which could be charged again, even if the first
  has been paid for. That may be other words, another order, a misspelling, an accent, or a symbol
  such as + or £. Renaming one of two entries parts them in the same way.

### Proved, from the log to the comparison

- **A defect is attributed to a tenancy only if its whole window lies within it.** That happens
  exactly when it was first seen during the tenancy, after an inspection of that item in the same
  tenancy. Every day on which it could have appeared is then one of the tenancy's. (bracket.stet)
- **An item that wasn't inspected is never assumed sound.** Only a logged inspection of that very
  item can start a window. An item has no grade for a day with no inspection, and no date in the
  forecast until it has had one. (bracket.stet, item.stet, forecast.stet)
- **A comparison's charges for an item never add up to more than its remaining value.** That's its
  cost times the share of its life that's left, on move-out day (today, if there's none yet) or when
  it was taken out if that was sooner. Under "Faster at first", that share is squared. The value is
  rounded down, by less than a penny, or less than two if it's squared. (statement.stet, policy.stet)
- **Value isn't paid for twice.** What earlier tenancies are charged for damage that's still
  unrepaired comes off that value, to the penny. A settled tenancy counts at what was agreed, though
  looking up that amount is only tested. So an item's tenants pay no more than it cost between them,
  for damage that's never repaired. That holds under one depreciation rule and one rate of VAT, and
  while each settlement is within the limit that today's log gives it. A later tenant's settlement
  doesn't lower an earlier tenant's draft. (charges.stet)
- **A defect that one tenancy has paid for is never suggested to another,** wherever its window now
  lies. Nor is a second entry for it. Waiving a defect doesn't count as paying. (statement.stet,
  payment.stet)
- **Nobody pays for an item that may have been ruined when they came.** While the log has it as
  beyond repair, nothing is charged for it, unless an inspection in that tenancy had found it without
  that defect first. (charges.stet)
- **Nobody pays for an item that fair wear had put beyond repair by the day it's valued,** going by
  its latest inspection up to that day. Only these two rules and earlier charges take anything off an
  item's depreciated value. (charges.stet)
- **No entry in the log is charged twice.** A comparison lists each item and each entry once at most.
  No entry is charged on two comparisons, even if the tenancies share a day or the rules change
  between the drafts. Tenancies never overlap. (statement.stet, tenancy.stet)
- **One mark is charged once, however many repairs of it fail.** Two entries on one item that have
  the same words are only both charged if a repair, and then an inspection that found neither, came
  between them. A failed repair is never a defect's price. (charges.stet)
- **Only attributed damage is charged,** and never fair wear. All of a tenancy's damage is listed.
  Each defect is charged its price in turn, up to the value that's left, unless it has been put
  right, repeats another entry or was paid for by another tenancy. The charges that are listed add
  up to the total. (charges.stet, statement.stet)
- **VAT is only added to a quote, and only once.** A defect's price is its repair's cost if it has
  one, the item's cost if that's beyond repair, or else its quote and the VAT on it, at the agency's
  rate and to the nearest penny. At a rate of 0 that's just the quote. No charge is above its price,
  and the limits above include the VAT. (vat.stet, statement.stet)
- **Wear is only learned from two inspections that saw the same damage.** That's proved of the pairs
  that are picked. Working out a pace from them is only tested. (wear.stet)

### Proved, of the edits that make the log

- **An edit makes up no inspection, and loses no sighting that it wasn't asked to.** Grading or
  skipping an item changes just that, in one fitting, except that its first grade at a visit also
  ticks the defects that were still open. An edit to a defect, a repair or a replacement changes just
  what it says. Moving or deleting a visit moves or deletes just that day's grades and sightings. A
  new visit has inspected nothing. Saving a tenancy keeps the others. (home.stet, fitting.stet,
  item.stet, defect.stet, tenancy.stet)
- **Logging a replacement never makes a defect a tenant's if it wasn't before.** Grading an item only
  does so if the visit is in that tenancy, and came before the defect was found. Skipping an item, or
  deleting a visit, only does so if that visit was the first to see the defect. A charge can still
  rise, as when the visit that found a stain gone is deleted. (bracket.stet, fitting.stet)
- **No edit to a home's tenancies changes or removes a settled one, except reopening it.** A tenancy
  is only settled or reopened if no later one is settled, and that changes no other. The edits
  above leave the tenancies alone. (tenancy.stet, home.stet)
- **Setting the rate of VAT changes nothing else in the logbook,** and so no settlement.
  (logbook.stet)
- **An edit to a home that's refused changes nothing,** and nor does one that's still waiting for an
  answer. (home.stet, amendment.stet)
- **Moving a visit or ticking a defect never has a visit newly find a defect gone, unless the clerk
  has answered No about that defect and day.** The same goes for the other edits that ask. That's
  proved of an edit with no question, or with only No for answers. If any is Yes, it's proved that
  the days to ask about are found, and the rest is only tested. (amendment.stet)

### Checked on every call

The page checks each of these and refuses what fails. It's proved that these edits can't skip the
check. That restoring a backup runs it is only tested.

- **A fitting's history could have happened,** whenever it's saved, a visit is moved or a backup is
  restored. Items are only inspected while they're in the home, and defects only seen at
  inspections, never after their repair. A backup also needs a visit for each grade. (fitting.stet,
  audit.stet)
- **Correcting a visit's date never changes which visit first saw a defect.** That's proved of each
  entry. That a defect's second entry can't be moved ahead of its first is only tested. (home.stet)
- **No edit to a defect or a replacement, or move of a visit, leaves a defect in the log twice.**
  That means two entries in the same words on one item, without a repair and then a clear inspection
  between them. If a fitting already has such a pair, this isn't checked. Logging a known defect
  again is still refused there, though that isn't proved.
- **No agreed amount is above what was suggested for it when it was settled.** A settlement has each
  of that moment's suggested charges, at the amount that the clerk gave, and a day from move-out to
  today. (settling.stet, settlement.stet)
- **No edit to a home takes a defect on a settlement out of the log.** (home.stet, logbook.stet)

### Where the proofs stop

These are only tested:

- That each button calls the right edit, that it's saved to the right home and no other, and all that
  the screens show. A button can also change the logbook directly, as deleting a fitting does, so
  every page test audits it after each event, and checks that no entry has been paid for twice.
- That each defect and tenancy has an id of its own, which the rules against charging twice rely on.
  The ids are random.
- That a fair settlement is accepted, the words that it keeps, its total and its balance. Also the
  notice of what has changed since, and which tenant a refusal or "Already settled" names.
- Reading a rate of VAT as it's typed, the words that give VAT in a reason, and that the forecast
  ignores it. Also that saving a defect's form keeps its quote as it was typed.
- That a fair edit is accepted, and that an edit keeps a fitting in its room. Taking an item out and
  correcting one are proved of the fitting, but not on their way into the home.
- That an edit which may raise a question is passed on unaltered, that each question is put to the
  clerk, and that Yes ticks just its own days. Also that nothing is asked without need.
- Which kinds of defect are fair wear, which two visits are compared, and which uncharged items and
  older defects are left off a comparison.
- The warnings before a skip or a deletion.
- What a refused move names, and that a failed repair has no effect on the wear that's learned.
- The forecast's dates and sums. Also a comparison's "Ordinary wear", which goes by the first and
  last grades of an item that has no damage to charge for.
- Refusing days that haven't come, saving and the warning when that fails, Undo, and the rest of a
  backup's checks. What the browser itself has saved isn't audited when the page opens.

A clerk in rules/clerk.tests makes random edits to two fittings, spelling each defect in several
ways, and settles and reopens tenancies, under any curve, any rate of VAT and lives of up to twelve
years. audit.tests checks the log, the settlements and the answers' ticks after each edit.
charges_model.tests compares each line of each comparison with a slow model, forecast_model.tests
does so for the pace and the forecast, home.tests for a refused move, and revision.tests for a
settlement's notice. reasons.tests checks the printed reasons against the log, and losses.tests when
a skip asks first and what it reports. defect.tests draws the ways of typing one description, and
app.tests a session in which storage fills.

## Where the brief was silent

- **A tenancy's dates are taken strictly.** Its first and last days count. An inspection on the day
  before move-in, or the day after move-out, is outside it, and the comparison says by how much.
- **Being new isn't an inspection.** A replacement has no clean record until a visit grades it.
- **A visit on the day of a replacement** sees the old item if it was graded before the replacement
  was logged, and otherwise the new one. So a carpet that's fitted on move-in day, and logged late,
  has no move-in inspection.
- **A mark that went and came back is the same defect,** if no repair was logged. So a later tenant
  isn't charged for it, even after a clear move-in, unless it's described in other words.
- **A charge** is the repair's real cost, or else its quote with VAT, or the value that's left if the
  item is beyond repair. Items are valued on move-out day, or when they were taken out if that was
  sooner, and rounded down. Damage that had gone by move-out, with no repair logged, isn't charged.
- **Value isn't paid for twice.** Earlier tenancies' charges for damage that's still unrepaired come
  off what an item can be charged for, without being depreciated. They do so until a repair is logged,
  even if the mark has gone. An item that was beyond repair at move-in, or when the tenancy first
  inspected it, has no value left.
- **An item that has worn out has no value left.** That's one that's beyond repair through a kind of
  fair wear on the day that a comparison values it. Damage from before or after is listed at nothing,
  quoted or not. The fitting's own screen still shows its value by the agency's rule alone.
- **A repair can be marked as failed.** It stays in the defect's story, with its day and cost, and
  counts for nothing else. "It didn't fail" takes that back, while the defect has no other repair and
  isn't ticked at a later visit.
- **A repair isn't an inspection.** A defect can't be logged again until an inspection after its
  repair has found it gone. One on the day of the repair counts, unless it saw the defect.
- **If the log has a defect twice,** only the entry that was seen first can be charged, or the one
  that was logged first if one visit found both. The comparison lists the other as logged twice, or
  as already there for a tenant who came later. Such a pair comes from a backup or an older log, or
  from skipping or deleting the only inspection between the two.
- **Comparisons are drafts until they're settled.** Changing the log or a rule redrafts past ones
  too, and the next tenant's limit comes from the redraft.
- **Learned wear never sets a charge.** A category's life is its days of ordinary use for each four
  grades lost, in all your homes, with the agency's rule counted as one item's whole life.
- **A home has one visit a day.** Visits and work can't be dated ahead, but can be logged late.
- **A visit can't be moved** if a different visit would then be the first to have seen any defect.
  The refusal names each one, and the visits to untick it at. A move that's refused asks nothing.
- **The page asks whether a defect was still there** if an edit would have a visit find it gone,
  when it didn't before. That's moving a visit, ticking a defect before its first sighting, logging
  a defect, removing a replacement, and removing a repair, failing it or moving it to a later day.
  Each defect has one question, which names its visits. Yes ticks it at all of them, No at none, and
  Cancel drops the whole edit. One Undo takes back the edit and its ticks. Unticking asks nothing.
- **A visit on the day of a repair** finds the defect gone if it leaves it unticked, but that lets
  no tenant off. So moving a visit there from a later day asks, and so does moving it from there to
  an earlier one. Failing or removing the repair doesn't ask about that visit.
- **Skipping an item asks first** if grading it again wouldn't bring back the same ticks, as when
  that visit first saw a defect, or found that one had gone. It also asks if the item was replaced
  after its inspection that day, even with no defects, as a fresh grade would be of the new one.
  Deleting a visit gives the same warnings. They only count items that the visit inspected, and "Not
  inspected" does nothing to an item that's already so.
- **Removing a replacement** gives its inspections to the item before it. If that one had been taken
  out on an earlier day it stays out, and the removal is refused if a visit has graded the new one.
- **The forecast** has each fitting's next replacement only, at what it cost last time.
- **Some odd logs are accepted:** a repair that's dated after its item was taken out, a backup with
  days that haven't come, and a log in the browser that was made inconsistent by hand.

## Stet's parts

The page uses the look, icons, data_table, dialog, toasts, menus, tooltips, combobox, uploads and
undo. These might have fitted, and were left:

- dialog's `confirm` can't tell No from Cancel, so "Was it still there?" uses its `AlertDialog`.
- A toast can be dismissed, and covers the corner where Finish is. So the warning of an unsaved
  change is a strip of its own, which the page makes room for.
- data_table has rows of cells to sort, and a settlement is a fixed statement whose lines are
  paragraphs, like the charges that it takes the place of.
- zoomable scales a picture, but the timeline is rows of links whose names have to stay in place.
- tree_view folds branches away, and a walk round needs every fitting in view.
- tabs switch a panel, and each section here is a screen with an address of its own.
- diff_view compares texts, and a move-out compares grades.

There's no part for charts here, so the three are drawn in HTML and SVG.
