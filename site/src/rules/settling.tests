import ./clerk { Start, Step, all_defects, opening_home, take_step }
import ./examples { ann_id, ann_and_bo, bo_id, day, let_to, mark, settle_at, today }
import ./tenancy { Tenancy }

fn settle_ann(edit home: Home, offer: Offer) {
  settle(edit home, ann_id, offer, Policy {}, :gbp, today, it => ["It's number {it.id}."])
}

fn ink_at(amount: Money, on: Str = "2024-01-10") -> Offer {
  Offer { day: day(on), agreements: [Agreement { defect_id: 1, amount, note: "Faint" }] }
}

test "a settlement records what was suggested and agreed, and reopening takes it away" {
  var home = ann_and_bo()
  deductions: List<Deduction> = [Deduction { description: "Cleaning", amount: 90 }]
  settle_ann(edit home, Offer { ..ink_at(150), deductions })
  ink = AgreedCharge {
    defect_id: 1,
    fitting: "Hall · Carpet",
    description: "Mark 1",
    reasons: ["It's number 1."],
    suggested: 200,
    agreed: 150,
    note: "Faint",
  }

  settlement = Settlement {
    day: day("2024-01-10"),
    home: "Flat 1",
    currency: :gbp,
    charges: [ink],
    deductions,
  }

  expect home.tenancies.all[0].settlement == settlement
  expect settlement.total() == 240 and home.tenancies.all[0].balance_after(240) == 660
  expect home.tenancies.all[1].balance_after(240) == -240
  reopen(edit home, ann_id)
  expect home == ann_and_bo()
}

test "a charge is agreed at from nothing to its suggestion, on a day from move-out to today" {
  var home = ann_and_bo()
  expect settle_ann(edit home, ink_at(each(200.01, -0.01))) fails :beyond_suggestion("Mark 1", _)
  expect settle_ann(edit home, ink_at(150, on: "2023-12-31")) fails :before_move_out(_)
  expect settle_ann(edit home, ink_at(150, on: "2026-06-02")) fails :after_today
  expect home == ann_and_bo()
  expect settle_ann(edit home, ink_at(each(0, 200), on: each("2024-01-01", "2026-06-01"))) succeeds
}

test "a tenancy can't be settled before its move-out day" {
  var home = ann_and_bo()
  home.tenancies.save(let_to("Bo", "2024-02-01", each(none, some("2026-06-02")), id: bo_id))
  expect settle_at(edit home, bo_id, [0]) fails :not_moved_out
  home.tenancies.save(let_to("Bo", "2024-02-01", "2026-06-01", id: bo_id))
  expect settle_at(edit home, bo_id, [0]) succeeds
}

test "lowering one charge makes no room for another, and one with no quote can only be nothing" {
  seen: List<Str> = ["2024-01-01", "2024-02-01", "2026-01-01"]
  var home = ann_and_bo([mark(seen, :quoted(400), id: 3), mark(seen, id: 4)])
  expect settle_at(edit home, ann_id, [0, 300.01, 0]) fails :beyond_suggestion("Mark 3", some(300))
  expect settle_at(edit home, ann_id, [0, 300, 1]) fails :beyond_suggestion("Mark 4", none)
  expect settle_at(edit home, ann_id, [0, 300, 0]) succeeds
}

test "an offer for other charges than the draft's is refused" {
  var home = ann_and_bo()
  (ink, wine) = (Agreement { defect_id: 1, amount: 0 }, Agreement { defect_id: 2, amount: 0 })
  agreements = each<List<Agreement>>([], [wine], [ink, ink])
  expect settle_ann(edit home, Offer { day: today, agreements }) fails :charges_changed
}

test "a settled tenancy can't be settled again, edited or deleted" {
  var home = ann_and_bo()
  settle_at(edit home, ann_id, [150])
  expect settle_at(edit home, ann_id, [100]) fails :settled("Ann")
  expect home.tenancies.save(Tenancy { ..home.tenancies.all[0], deposit: 1 }) fails :settled("Ann")
  expect home.tenancies.remove(ann_id) fails :settled("Ann")
  expect home.tenancies.remove(bo_id) succeeds
}

test "a tenancy can't be settled or reopened while a later one is settled" {
  var home = ann_and_bo()
  settle_at(edit home, bo_id, [49.82])
  expect settle_at(edit home, ann_id, [150]) fails :later_settled(["Bo"])
  reopen(edit home, bo_id)
  settle_at(edit home, ann_id, [150])
  settle_at(edit home, bo_id, [0])
  home.tenancies.add(let_to("Cy", "2026-01-01", "2026-02-01", id: 3))
  settle_at(edit home, 3, [])
  expect reopen(edit home, ann_id) fails :later_settled(["Cy", "Bo"])
  for id in [3, bo_id, ann_id] { expect reopen(edit home, id) succeeds }
}

test "no edit takes a settled defect out of the log, even one that was waived" {
  var home = ann_and_bo()
  settle_at(edit home, ann_id, [each(0, 150)])
  settle_at(edit home, bo_id, [10])
  was = copy home
  expect home.change(it => it.remove_defect(1, 1)) fails :loses_defect(["Ann"])
  expect home.change(it => it.skip(1, day("2026-01-01"))) fails :loses_defect(["Bo"])
  expect home.change(it => it.remove_visit(day("2026-01-01"))) fails :loses_defect(["Bo"])
  expect home.change(it => it.fittings.clear()) fails :loses_defect(["Bo", "Ann"])
  expect home == was
  expect home.change(it => it.remove_visit(day("2024-01-01"))) succeeds
}

test "whatever a clerk does, a settlement only goes by reopening, and its defects stay in the log" (
  start: Start,
  steps: List<Step>,
) {
  var home = opening_home(start)
  for step in steps {
    settled = home.tenancies.all.filter(it => it.settlement is not none)
    take_step(edit home, step) catch _ { continue }
    for tenancy in settled {
      if step == :reopen(settled[settled.size - 1].id) and tenancy == settled.last() { continue }
      expect home.tenancies.all.has(tenancy)
      for charge in tenancy.settled_charges() {
        expect all_defects(home).any(defect => defect.id == charge.defect_id)
      }
    }
  }
}
