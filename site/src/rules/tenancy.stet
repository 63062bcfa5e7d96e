// Who had the home, and when.
import json { Json }
import ./settlement { AgreedCharge, Settlement, SettlementError }
import ./units { Day, Id, Money, Name, Price }

// A tenancy includes its first and last days. One with no end is still running.
pub data Tenancy {
  key id: Id,
  tenant: Name,
  start: Day,
  end: Day? = none,
  deposit: Price? = none,
  settlement: Settlement? = none,
}

pub fn Tenancy.covers(self, day: Day) -> Bool {
  claim result == not (day < @start or @end is some(end) and end < day)

  @start <= day and (@end is none or @end is some(end) and day <= end)
}

// The next tenant may move in on the day that this one leaves.
pub fn Tenancy.is_before(self, next: Tenancy) -> Bool { @end is some(end) and end <= next.start }

// This is the move-out day, if that has come.
pub fn Tenancy.moved_out_by(self, today: Day) -> Day? {
  claim if @end is some(end) and end <= today { result == end } else { result is none }

  if @end is some(end) and end <= today { end } else { none }
}

// What's to be returned to the tenant. It's negative if they still owe something.
pub fn Tenancy.balance_after(self, deducted: Money) -> Money { (@deposit else 0) - deducted }

pub fn Tenancy.settled_charges(self) -> [AgreedCharge] {
  if @settlement is some(settlement) { settlement.charges } else { [] }
}

// This is nothing if the defect was waived, or isn't on a settlement of this tenancy.
pub fn Tenancy.agreed_for(self, defect_id: Id) -> Money {
  claim result >= 0
  claim (result > 0)
    == any charge in @settled_charges() { charge.defect_id == defect_id and charge.agreed > 0 }

  @settled_charges().sum(charge => if charge.defect_id == defect_id { charge.agreed } else { 0 })
}

fn Tenancy.check_unsettled(self) {
  if @settlement is not none { fail SettlementError.settled(@tenant) }
}

fn Tenancy.has_length(self) -> Bool { @end is none or @end is some(end) and @start < end }

pub type TenancyError = ends_too_soon | overlaps(tenant: Text)

// A home's tenancies, oldest first. No two of them overlap.
pub type Tenancies { pub readonly all: List<Tenancy> = [] }
  claim every tenancy in @all { tenancy.has_length() }
  // allow(slow-guard): one home has a few dozen tenancies at most.
  claim every later in 0..@all.size {
    every earlier in 0..later { @all[earlier].is_before(@all[later]) }
  }
  // Only reopening it can change or remove a settled tenancy.
  claim every method except [reopen] {
    every tenancy in old @all { tenancy.settlement is none or @all.has(tenancy) }
  }

// The claims are checked as a saved list is read.
pub Tenancies is Json

pub fn Tenancies.new() -> Tenancies { Tenancies {} }

pub fn Tenancies.position_of(self, id: Id) -> Size? { @all.find_where(tenancy => tenancy.id == id) }

pub fn Tenancies.add(edit self, tenancy: Tenancy) {
  spec is_free = every other in old @all { other.is_before(tenancy) or tenancy.is_before(other) }
  claim succeeds == (tenancy.has_length() and is_free)
  claim if fails { identical(self, old self) } else { is_permutation(@all, old @all + [tenancy]) }

  if not tenancy.has_length() { fail TenancyError.ends_too_soon }
  for other in @all {
    if not other.is_before(tenancy) and not tenancy.is_before(other) {
      fail TenancyError.overlaps(other.tenant)
    }
  }

  position = @all.find_where(other => tenancy.is_before(other)) else @all.size
  @all.insert(position, tenancy)
}

pub fn Tenancies.remove(edit self, id: Id) {
  claim match (old @all).find_where(tenancy => tenancy.id == id) {
    some(position) if old @all[position].settlement is none =>
      succeeds and @all == (old @all).without(position)
    some(_) => fails and identical(self, old self)
    none => succeeds and identical(self, old self)
  }

  position = @position_of(id) else return
  @all[position].check_unsettled()
  @all.remove(position)
}

// Adds the tenancy, in place of any that has its id. If that's refused, nothing changes.
pub fn Tenancies.save(edit self, tenancy: Tenancy) {
  claim if fails { identical(self, old self) } else { @all.has(tenancy) }
  claim every other in old @all { other.id == tenancy.id or @all.has(other) }
  claim every other in @all { other == tenancy or (old @all).has(other) }

  var changed = self
  changed.remove(tenancy.id)
  changed.add(tenancy)
  self = changed
}

// A later tenant's limit came from what this one was charged, so the later one has to be reopened
// before that can be settled or unsettled.
pub fn Tenancies.check_none_settled_after(self, position: Size) {
  require position < @all.size
  claim succeeds == every later in @all[position + 1..] { later.settlement is none }

  settled = @all[position + 1..].filter(tenancy => tenancy.settlement is not none)
  if not settled.is_empty() {
    fail SettlementError.later_settled(settled.reversed().map(tenancy => tenancy.tenant))
  }
}

pub fn Tenancies.settle(edit self, position: Size, settlement: Settlement) {
  require position < @all.size
  claim succeeds == every tenancy in old @all[position..] { tenancy.settlement is none }
  claim if fails {
    identical(self, old self)
  } else {
    @has_set_settlement(old self, position, settlement)
  }

  @all[position].check_unsettled()
  @check_none_settled_after(position)
  @all[position].settlement = settlement
}

pub fn Tenancies.reopen(edit self, position: Size) {
  require position < @all.size
  claim succeeds == every later in old @all[position + 1..] { later.settlement is none }
  claim if fails {
    identical(self, old self)
  } else {
    @has_set_settlement(old self, position, none)
  }

  @check_none_settled_after(position)
  @all[position].settlement = none
}

pub spec fn Tenancies.has_set_settlement(
  self,
  was: Tenancies,
  position: Size,
  settlement: Settlement?,
) -> Bool {
  @all.size == was.all.size and every i, tenancy in was.all {
    @all[i] == if i == position { Tenancy { ..tenancy, settlement } } else { tenancy }
  }
}
