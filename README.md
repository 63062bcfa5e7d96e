# Rental Condition History

Did the carpet stain come with the tenant? This page is an inventory clerk's log that can tell. It
follows each defect from the last inspection without it to the first one with it, drafts a move-out
comparison by the agency's depreciation rules, and forecasts replacements from the wear it has seen.

It runs in the browser, with no server. It's written in Stet, whose pages are experimental, and has
only been tried in Chromium.

    stet run --watch    # serves it at http://127.0.0.1:8080 (needs Node 22.15 or later)
    stet prove          # proves the claims
    stet test           # runs the tests, some of them in Chromium
    stet release        # writes the site to site/dist

Serve site/dist at the top of a site, with index.html as the answer to any unknown path.

## Using it

It opens on a made-up flat whose tenant has just left. For your own, choose **Add a home**, list its
fittings, add the tenancy, and log a visit on move-in day.

- **Timeline** draws every grade, and every defect's window, over the tenancies. Open a fitting
  there to see its value and its defects' stories, or to log a repair or a replacement.
- **Visits** is the walk round. Grade each fitting, untick defects that have gone, and add new ones.
  Each press is saved at once.
- **Tenancies** has each move-out comparison, with a reason for every line, ready to print.
- **Forecast** says what will need replacing, when, and for how much.
- **Agency** has the depreciation rules beside the wear that has been learned, and backups.

The log is kept in this browser alone, so download a backup now and then. Thirty homes with 60
fittings and 24 visits each take 2 MB of the 5 or so that a browser allows. Undo goes back a hundred
changes, until the page is reloaded or another tab saves.

## The rules, and what's proved

The rules are in site/src/rules/, which has no vars or views. These are proved for every input, for
calls that return:

- **A defect is attributed to a tenancy only if its whole window lies within it.** That happens
  exactly when it was first seen during the tenancy, after an inspection of that item in the same
  tenancy. Every day on which it could have appeared is then one of the tenancy's. (bracket.stet)
- **An item that wasn't inspected is never assumed sound.** Only a logged inspection of that very
  item can start a window. An item has no grade for a day with no inspection, and no forecast until
  it has had one. (bracket.stet, item.stet, forecast.stet)
- **A comparison's charges for an item never add up to more than its remaining value.** That value
  starts at the item's cost, never rises, and is nothing at the end of its life. The figures in
  between, and the choice of the day on which it's valued, are only tested. (statement.stet,
  policy.stet)
- **No logged defect is charged twice.** It has one line in its item's assessment, and can't be
  charged on two tenancies' comparisons, even if they share a day or the rules change between the
  drafts. Tenancies never overlap. (statement.stet, tenancy.stet)
- **Only attributed damage is charged,** and never a kind of defect that counts as fair wear. An
  item's assessment charges all such damage that has a price and hasn't been put right, up to the
  value that's left. (charges.stet)
- **Two inspections only count as ordinary wear if no damage came or went between them.**
  (wear.stet)

Everything else is only tested. That includes recording what the clerk enters, a defect's price,
telling that it has been put right, taking earlier charges off an item's value, listing each item
once on a comparison and adding that up, the learned pace, the forecast's dates, backups, and all
that the screens show. Random logs are checked against a slow model of the charges, in
rules/audit.tests.

The page can't know that two descriptions are of one stain. It ticks known defects at each visit and
refuses a new one with the same description, but one that's logged again in other words is a second
defect, and could be charged again.

## Where the brief was silent

- **A tenancy's dates are taken strictly.** Its first and last days count. An inspection on the day
  before move-in, or the day after move-out, is outside it, and the comparison says by how much.
- **Being new isn't an inspection.** A replacement has no clean record until a visit grades it.
- **A charge** is the repair's real cost, or else its quote, or the value that's left if the item is
  beyond repair. Items are valued on move-out day, or when they were taken out if that was sooner,
  and rounded down. Damage that had gone by move-out, with no repair logged, isn't charged.
- **Value isn't paid for twice.** Earlier tenancies' charges for damage that's still unrepaired come
  off what an item can be charged for. One that was beyond repair at move-in has no value left.
- **Comparisons are drafts.** Nothing records what a tenant really paid, and changing the log or a
  rule redrafts past comparisons too. Print one to keep it.
- **Learned wear never sets a charge.** A category's life is its days of ordinary use for each four
  grades lost, in all your homes, with the agency's rule counted as one item's whole life.
- **A home has one visit a day.** Visits and work can't be dated ahead, but can be logged late.
- **The forecast** has each fitting's next replacement only, at what it cost last time.

## Stet's parts

The page uses the look, icons, data_table, dialog, toasts, menus, tooltips, combobox, uploads and
undo. These might have fitted, and were left:

- zoomable scales a picture, but the timeline is rows of links whose names have to stay in place.
- tree_view folds branches away, and a walk round needs every fitting in view.
- tabs switch a panel, and each section here is a screen with an address of its own.
- diff_view compares texts, and a move-out compares grades.

There's no part for charts here, so the three are drawn in HTML and SVG.
