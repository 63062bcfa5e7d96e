// Short ways to write the records that the rules' tests need.
import time
import ./defect { Defect, Kind, Remedy }
import ./fitting { Fitting }
import ./home { Home, Visit }
import ./item { Check, Grade, Item }
import ./policy { Policy }
import ./settling { Agreement, Offer, settle }
import ./statement { draft }
import ./tenancy { Tenancy }
import ./units { Day, Id, Money, Price }

pub fn day(text: Str) -> Day { time.Date.parse(text) else panic("that isn't a date") }

pub fn let_to(tenant: Str, start: Str, end: Str? = none, id: Id = 1) -> Tenancy {
  Tenancy { id, tenant, start: day(start), end: end.map(text => day(text)) }
}

pub fn mark(seen: [Str], remedy: Remedy = :unpriced, kind: Kind = :stain, id: Id = 1) -> Defect {
  Defect { id, kind, description: "Mark {id}", seen: seen.map(text => day(text)), remedy }
}

// An item that was fitted on the first day of 2020, and graded good at each inspection.
pub fn inspected(dates: [Str], defects: List<Defect> = [], cost: Price = 1000) -> Item {
  checks = dates.map(text => Check { date: day(text), grade: :good })
  Item { fitted: day("2020-01-01"), cost, checks, defects }
}

pub fn carpet(item: Item, room: Str = "Hall", id: Id = 1) -> Fitting {
  Fitting { id, room, name: "Carpet", category: :carpet, items: [item] }
}

pub fn home_with(visits: [Str], fittings: List<Fitting>) -> Home {
  Home { id: 1, name: "Flat 1", visits: visits.map(text => Visit { date: day(text) }), fittings }
}

pub fn graded(grades: [(Str, Grade)], defects: List<Defect> = [], cost: Price = 1000) -> Item {
  checks = grades.map(((text, grade)) => Check { date: day(text), grade })
  Item { ..inspected([], defects, cost), checks }
}

// These are the two tenancies in `ann_and_bo`.
pub const ann_id: Id = 1
pub const bo_id: Id = 2
pub const today: Day = day("2026-06-01")

// The carpet is worth 500 when Ann leaves, and 249.82 when Bo does. Mark 1 is hers and Mark 2 is
// his, and each is quoted at 200.
pub fn ann_and_bo(other_defects: List<Defect> = []) -> Home {
  visits: List<Str> = ["2022-01-01", "2024-01-01", "2024-02-01", "2026-01-01"]
  defects = [mark(visits[1..], :quoted(200), id: 1), mark(visits[3..], :quoted(200), id: 2)]
  var home = home_with(visits, [carpet(inspected(visits, defects + other_defects))])
  home.tenancies.add(Tenancy {
    ..let_to("Ann", "2022-01-01", "2024-01-01", id: ann_id),
    deposit: 900,
  })

  home.tenancies.add(let_to("Bo", "2024-02-01", "2026-01-01", id: bo_id))
  home
}

// Settles today, with an amount for each suggested charge in turn.
pub fn settle_at(edit home: Home, id: Id, amounts: [Money]) {
  position = home.tenancies.position_of(id) else panic("there's no such tenancy")
  charged = draft(home, position, Policy {}, today).charged()
  agreements =
    List.filled_by(amounts.size, i => Agreement { defect_id: charged[i].id, amount: amounts[i] })
  settle(edit home, id, Offer { day: today, agreements }, Policy {}, :gbp, today, _ => [])
}

// Mark 1 is found at the second of two visits.
pub fn stained_hall() -> Home {
  visits: List<Str> = ["2021-01-01", "2021-06-01"]
  home_with(visits, [carpet(inspected(visits, [mark(["2021-06-01"])]))])
}
