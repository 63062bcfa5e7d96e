// Short ways to write the records that the rules' tests need.
import time
import ./defect { Defect, Kind, Remedy }
import ./fitting { Fitting }
import ./home { Home, Visit }
import ./item { Check, Grade, Item }
import ./tenancy { Tenancy }
import ./units { Day, Id, Price }

pub fn day(text: Str) -> Day { time.Date.parse(text) else panic("that isn't a date") }

pub fn let_to(tenant: Str, start: Str, end: Str? = none, id: Id = 1) -> Tenancy {
  Tenancy { id, tenant, start: day(start), end: end.map(text => day(text)) }
}

pub fn mark(seen: [Str], remedy: Remedy = :unpriced, kind: Kind = :stain, id: Id = 1) -> Defect {
  Defect { id, kind, description: "Mark {id}", seen: seen.map(text => day(text)), remedy }
}

// An item that was fitted on the first day of 2020, and graded good at each inspection.
pub fn inspected(dates: [Str], defects: List<Defect> = [], cost: Price = 1000) -> Item {
  checks = dates.map(text => Check { date: day(text), grade: :good })
  Item { fitted: day("2020-01-01"), cost, checks, defects }
}

pub fn carpet(item: Item, room: Str = "Hall", id: Id = 1) -> Fitting {
  Fitting { id, room, name: "Carpet", category: :carpet, items: [item] }
}

pub fn home_with(visits: [Str], fittings: List<Fitting>) -> Home {
  Home { id: 1, name: "Flat 1", visits: visits.map(text => Visit { date: day(text) }), fittings }
}

pub fn graded(grades: [(Str, Grade)], defects: List<Defect> = [], cost: Price = 1000) -> Item {
  checks = grades.map(((text, grade)) => Check { date: day(text), grade })
  Item { ..inspected([], defects, cost), checks }
}
