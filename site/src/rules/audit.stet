// A check of a whole logbook, for one that comes from a file and so may have been edited by hand.
import ./fitting { Fitting }
import ./home { Home }
import ./logbook { Logbook }
import ./tenancy { Tenancy }
import ./units { Id }

pub fn is_consistent(book: Logbook) -> Bool {
  // A file can't bring in an inspection with no visit, or a sighting with no inspection.
  claim if result {
    every home in book.homes {
      every fitting in home.fittings { is_witnessed(fitting, home) }
    }
  }

  are_distinct(book.homes.map(home => home.id)) and book.homes.all(is_consistent_home)
}

spec fn is_witnessed(fitting: Fitting, home: Home) -> Bool {
  fitting.could_have_happened() and every item in fitting.items {
    every check in item.checks { home.visits.any(visit => visit.date == check.date) }
  }
}

fn is_consistent_home(home: Home) -> Bool {
  days = home.visits.map(visit => visit.date)
  defect_ids = home.defect_ids()
  paid = home.tenancies.all.flat_map(it => it.settled_charges().filter(charge => charge.agreed > 0))
  are_distinct(days)
    and days == days.sorted()
    and are_distinct(home.tenancies.all.map(tenancy => tenancy.id))
    and are_distinct(home.fittings.map(fitting => fitting.id))
    and are_distinct(defect_ids)
    and are_distinct(paid.map(charge => charge.defect_id))
    and home.tenancies.all.all(tenancy => has_consistent_settlement(tenancy, defect_ids))
    and home.fittings.all(fitting => is_consistent_fitting(fitting, home))
}

// One that agrees more than was suggested can't even be read.
fn has_consistent_settlement(tenancy: Tenancy, defect_ids: [Id]) -> Bool {
  settlement = tenancy.settlement else return true
  listed = settlement.charges.map(charge => charge.defect_id)
  tenancy.moved_out_by(settlement.day) is not none
    and are_distinct(listed)
    and listed.all(id => defect_ids.has(id))
}

fn is_consistent_fitting(fitting: Fitting, home: Home) -> Bool {
  claim if result { is_witnessed(fitting, home) }

  fitting.check_history() catch _ { return false }
  days = fitting.items.flat_map(item => item.checks).map(check => check.date)
  prove every item in fitting.items {
    every check in item.checks { days.has(check.date) }
  }

  are_distinct(days) and days.all(day => home.visit_on(day) is not none)
}

fn are_distinct<T: Key + Copy + Owned>(values: [T]) -> Bool { Set.of(values).size == values.size }
