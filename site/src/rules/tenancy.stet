// Who had the home, and when.
import json { Json }
import ./units { Day, Id, Name, Price }

// A tenancy includes its first and last days. One with no end is still running.
pub data Tenancy { key id: Id, tenant: Name, start: Day, end: Day? = none, deposit: Price? = none }

pub fn Tenancy.covers(self, day: Day) -> Bool {
  claim result == not (day < @start or @end is some(end) and end < day)

  @start <= day and (@end is none or @end is some(end) and day <= end)
}

// The next tenant may move in on the day that this one leaves.
pub fn Tenancy.is_before(self, next: Tenancy) -> Bool { @end is some(end) and end <= next.start }

fn Tenancy.has_length(self) -> Bool { @end is none or @end is some(end) and @start < end }

pub type TenancyError = ends_too_soon | overlaps(tenant: Text)

// A home's tenancies, oldest first. No two of them overlap.
pub type Tenancies { pub readonly all: List<Tenancy> = [] }
  claim every tenancy in @all { tenancy.has_length() }
  // allow(slow-guard): one home has a few dozen tenancies at most.
  claim every later in 0..@all.size {
    every earlier in 0..later { @all[earlier].is_before(@all[later]) }
  }

// The claims are checked as a saved list is read.
pub Tenancies is Json

pub fn Tenancies.new() -> Tenancies { Tenancies {} }

pub fn Tenancies.add(edit self, tenancy: Tenancy) {
  spec is_free = every other in old @all { other.is_before(tenancy) or tenancy.is_before(other) }
  claim succeeds == (tenancy.has_length() and is_free)
  claim if fails { identical(self, old self) } else { is_permutation(@all, old @all + [tenancy]) }

  if not tenancy.has_length() { fail TenancyError.ends_too_soon }
  for other in @all {
    if not other.is_before(tenancy) and not tenancy.is_before(other) {
      fail TenancyError.overlaps(other.tenant)
    }
  }

  position = @all.find_where(other => tenancy.is_before(other)) else @all.size
  @all.insert(position, tenancy)
}

pub fn Tenancies.remove(edit self, id: Id) {
  claim match (old @all).find_where(tenancy => tenancy.id == id) {
    some(position) => @all == (old @all).without(position)
    none => identical(self, old self)
  }

  position = @all.find_where(tenancy => tenancy.id == id) else return
  @all.remove(position)
}

// Adds the tenancy, in place of any that has its id. If that's refused, nothing changes.
pub fn Tenancies.save(edit self, tenancy: Tenancy) {
  claim if fails { identical(self, old self) } else { @all.has(tenancy) }
  claim every other in old @all { other.id == tenancy.id or @all.has(other) }
  claim every other in @all { other == tenancy or (old @all).has(other) }

  var changed = self
  changed.remove(tenancy.id)
  changed.add(tenancy)
  self = changed
}
