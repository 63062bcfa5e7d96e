import ./defect { Kind, Repair }
import ./examples { day, inspected, let_to, mark }

// The item cost 1,000 in 2020 and lasts eight years, so it's worth 500 when Ann leaves. Cy moves
// in on that same day.
const rule = Rule { life: 8 }
const ann_tenancy = let_to("Ann", "2022-01-01", "2024-01-01", id: 1)
const cy_tenancy = let_to("Cy", "2024-01-01", "2025-01-01", id: 2)
const today = day("2026-01-01")
const visits: List<Str> = ["2022-01-01", "2023-01-01", "2024-01-01", "2025-01-01"]

// No tenancy here is settled, so nothing has been paid for.
fn assessed(
  item: Item,
  tenancy: Tenancy,
  after: [Tenancy] = [],
  vat_rate: VatRate = 0,
) -> Assessment {
  assess(Basis { item, rule, today, vat_rate, payments: [] }, after, tenancy)
}

fn outcome(assessment: Assessment) -> List<(Verdict, Money)> {
  assessment.lines.map(line => (line.verdict, line.charge))
}

fn for_ann(defects: List<Defect>, vat_rate: VatRate = 0) -> List<(Verdict, Money)> {
  outcome(assessed(inspected(visits, defects), ann_tenancy, vat_rate: vat_rate))
}

test "damage is charged at its quote, and wear isn't charged at all" {
  expect for_ann([mark(["2024-01-01"], :quoted(80)), mark(["2024-01-01"], :quoted(80), :fading)])
    == [(:damage, 80), (:fair_wear, 0)]
}

test "several defects share one item's remaining value" {
  defects = [Price.units(30000), 300, 300].map(price => mark(["2024-01-01"], :quoted(price)))
  expect for_ann(defects) == [(:damage, 300), (:damage, 200), (:damage, 0)]
}

test "two entries in the same words are charged once, unless a repair was found to have worked" {
  (early, late) =
    (mark(["2023-01-01", "2024-01-01"], :quoted(80)), mark(["2024-01-01"], :quoted(80)))
  again = Defect { ..late, id: 2 }
  mended = Defect { ..mark(["2023-01-01"]), repair: Repair { date: day("2023-02-01"), cost: 65 } }
  expect for_ann([again, early]) == [(:later_double, 0), (:damage, 80)]
  expect for_ann([late, again]) == [(:damage, 80), (:later_double, 0)]
  expect for_ann([mended, again]) == [(:damage, 65), (:later_double, 0)]

  // A visit on the day of the repair counts, unless it saw the stain.
  checks = visits + ["2023-02-01"]
  seen_that_day = Defect { ..mended, seen: mended.seen + [day("2023-02-01")] }
  expect assessed(inspected(checks, [mended, again]), ann_tenancy).total() == 145
  expect assessed(inspected(checks, [seen_that_day, again]), ann_tenancy).total() == 65
}

test "a later double is listed as one even if its window runs past move-out" {
  mended = Defect { ..mark(["2023-01-01"]), repair: Repair { date: day("2023-02-01"), cost: 65 } }
  again = Defect { ..mark(["2025-01-01"]), id: 2 }
  item = inspected(["2022-01-01", "2023-01-01", "2025-01-01"], [mended, again])
  expect outcome(assessed(item, ann_tenancy)) == [(:damage, 65), (:later_double, 0)]
}

test "an item that's beyond repair costs what it was still worth, and not a new one" {
  expect for_ann([mark(["2024-01-01"], :beyond_repair)]) == [(:damage, 500)]
}

test "damage that nobody has priced isn't charged yet" {
  expect for_ann([mark(["2024-01-01"])]) == [(:damage, 0)]
}

test "damage that has gone by move-out is only charged if the landlord paid for that" {
  stain = mark(["2023-01-01"], :quoted(80))
  cleaned = Defect { ..stain, repair: Repair { date: day("2023-02-01"), cost: 65 } }
  expect for_ann([stain, cleaned]) == [(:gone, 0), (:damage, 65)]
}

test "damage isn't taken to have gone just because the item was skipped at move-out" {
  item = inspected(["2022-01-01", "2023-01-01"], [mark(["2023-01-01"], :quoted(80))])
  expect outcome(assessed(item, ann_tenancy)) == [(:damage, 80)]
}

test "the next tenant isn't charged for the same defect, or for value that an earlier one was" {
  old_burn = mark(["2024-01-01", "2025-01-01"], :quoted(300))
  item = inspected(visits, [old_burn, mark(["2025-01-01"], :beyond_repair, id: 2)])
  expect outcome(assessed(item, ann_tenancy)) == [(:damage, 300), (:came_later, 0)]

  // 1,095 of 2,922 days are left, which is 374.74, and Ann's 300 comes off that.
  assessment = assessed(item, cy_tenancy, after: [ann_tenancy])
  expect (assessment.value, assessment.written_off) == (374.74, 300)
  expect outcome(assessment) == [(:already_there, 0), (:damage, 74.74)]
}

test "a repair gives the item back the value that was charged for" {
  repair = Repair { date: day("2024-01-05"), cost: 300 }
  mended = Defect { ..mark(["2024-01-01"]), repair }
  item = inspected(visits, [mended, mark(["2025-01-01"], :beyond_repair, id: 2)])
  expect assessed(item, cy_tenancy, after: [ann_tenancy]).total() == 374.74
}

test "an item is valued when it's taken out, or today if the tenancy is still running" {
  item = inspected([])
  removed = Item { ..item, removed: day("2023-03-01") }
  expect valuation_day(removed, ann_tenancy, today) == day("2023-03-01")
  expect valuation_day(item, ann_tenancy, today) == day("2024-01-01")
  expect valuation_day(item, let_to("Di", "2025-02-01"), today) == today
}

test "a mark that had gone by move-out isn't charged because it came back for the next tenant" {
  expect for_ann([mark(["2023-01-01", "2025-01-01"], :quoted(80))]) == [(:gone, 0)]
}

test "damage that one visit overlooked is still charged if the move-out found it" {
  checks: List<Str> = ["2022-01-01", "2022-06-01", "2023-01-01", "2024-01-01"]
  item = inspected(checks, [mark(["2022-06-01", "2024-01-01"], :quoted(80))])
  expect assessed(item, ann_tenancy).total() == 80
}

test "an item that was beyond repair at move-in has no value left to charge for" {
  ruin = mark(["2022-01-01", "2023-01-01", "2024-01-01"], :beyond_repair)
  expect for_ann([ruin, mark(["2024-01-01"], :quoted(80), id: 2)])
    == [(:already_there, 0), (:damage, 0)]
}

test "an item has no value left if it's first inspected a day after move-in, and is beyond repair" {
  checks: List<Str> = ["2022-01-02", "2024-01-01"]
  item =
    inspected(checks, [mark(checks, :beyond_repair), mark(["2024-01-01"], :beyond_repair, id: 2)])
  expect outcome(assessed(item, ann_tenancy)) == [(:cannot_place, 0), (:damage, 0)]
}

test "an item that has worn out has no value, even for damage that the landlord had repaired" {
  cleaned = Defect { ..mark(["2023-01-01"]), repair: Repair { date: day("2023-02-01"), cost: 65 } }
  worn = mark(["2024-01-01"], :beyond_repair, each(Kind.all.filter(kind => kind.is_wear)), id: 2)
  assessment = assessed(inspected(visits, [cleaned, worn]), ann_tenancy)
  expect (assessment.had_worn_out, assessment.value, assessment.written_off) == (true, 0, 0)
  expect outcome(assessment) == [(:damage, 0), (:fair_wear, 0)]
}

test "an item that wore out keeps its value if the wear was repaired or gone by the day it's valued" {
  worn = mark(["2023-01-01"], :beyond_repair, :thinning, id: 2)
  rewoven = Defect { ..worn, repair: Repair { date: day("2023-02-01"), cost: 200 } }
  expect for_ann([mark(["2024-01-01"], :quoted(900)), each(worn, rewoven)])[0] == (:damage, 500)
}

test "VAT is added to a quote, but not to a repair, a ruin or a defect with no price" {
  ink = mark(["2024-01-01"], :quoted(200))
  cleaned = Defect { ..ink, repair: Repair { date: day("2024-01-15"), cost: 180 } }
  expect for_ann([ink], vat_rate: 20) == [(:damage, 240)]
  expect for_ann([cleaned], vat_rate: 20) == [(:damage, 180)]
  expect for_ann([cleaned.with_repair_failed()], vat_rate: 20) == [(:damage, 240)]
  expect for_ann([mark(["2024-01-01"], :beyond_repair)], vat_rate: 20) == [(:damage, 500)]
  expect for_ann([mark(["2024-01-01"])], vat_rate: 20) == [(:damage, 0)]
}

test "VAT counts towards the item's remaining value, and never takes a charge above it" {
  (ink, oil) = (mark(["2024-01-01"], :quoted(250)), mark(["2024-01-01"], :quoted(200), id: 2))
  expect for_ann([ink, oil], vat_rate: 20) == [(:damage, 300), (:damage, 200)]
  expect for_ann([mark(["2024-01-01"], :quoted(1_000_000))], vat_rate: 100) == [(:damage, 500)]
}

test "an earlier tenant's VAT comes off the next one's limit" {
  old_burn = mark(["2024-01-01", "2025-01-01"], :quoted(300))
  item = inspected(visits, [old_burn, mark(["2025-01-01"], :quoted(50), id: 2)])
  assessment = assessed(item, cy_tenancy, after: [ann_tenancy], vat_rate: 20)
  expect (assessment.written_off, assessment.total()) == (360, 14.74)
}
