// A defect is one mark or fault, which is followed from visit to visit.
import ./units { Day, Id, Name, Price }

// Fair wear is recorded and followed as damage is, but nobody is charged for it.
pub table Kind | label: Str          | is_wear: Bool {
  stain        | "Stain"             | false
  burn         | "Burn"              | false
  tear         | "Tear or hole"      | false
  gouge        | "Dent or gouge"     | false
  crack        | "Crack or chip"     | false
  broken       | "Broken or missing" | false
  scuffing     | "Light scuffing"    | true
  fading       | "Fading"            | true
  thinning     | "Thinning"          | true
  ageing       | "Failing with age"  | true
}

// What it would take to put a defect right.
pub type Remedy = unpriced | quoted(Price) | beyond_repair

pub data Repair { date: Day, cost: Price }

pub data Defect {
  key id: Id,
  kind: Kind,
  description: Name,
  // The days of the visits at which it was seen, in any order.
  seen: List<Day>,
  remedy: Remedy = :unpriced,
  repair: Repair? = none,
  // These are kept for its story, and count for nothing else.
  failed_repairs: List<Repair> = [],
} where not seen.is_empty()

pub fn Defect.first_seen(self) -> Day {
  claim @seen.has(result) and every day in @seen { result <= day }

  @seen.min() else panic("a defect has been seen at least once")
}

pub fn Defect.last_seen(self) -> Day {
  claim @seen.has(result) and every day in @seen { day <= result }

  @seen.max() else panic("a defect has been seen at least once")
}

pub fn Defect.is_repaired_by(self, day: Day) -> Bool {
  @repair is some(repair) and repair.date <= day
}

pub fn Defect.with_repair_failed(self) -> Defect {
  claim result == Defect { ..self, repair: none, failed_repairs: result.failed_repairs }
  claim match @repair {
    some(repair) => result.failed_repairs == @failed_repairs + [repair]
    none => result.failed_repairs == @failed_repairs
  }

  var failed = copy self
  if failed.repair.take() is some(repair) { failed.failed_repairs.push(repair) }
  failed
}

// Takes back marking this repair as failed. That can't displace another repair.
pub fn Defect.with_repair_restored(self, repair: Repair) -> Defect {
  claim if @repair is none and @failed_repairs.has(repair) {
    result == Defect { ..self, repair, failed_repairs: result.failed_repairs }
      and is_permutation(result.failed_repairs + [repair], @failed_repairs)
  } else {
    result == self
  }

  var restored = copy self
  if @repair is none and @failed_repairs.find(repair) is some(position) {
    restored.repair = restored.failed_repairs.remove(position)
  }

  restored
}

pub spec fn Defect.is_same_apart_from_sightings(self, other: Defect) -> Bool {
  self == Defect { ..other, seen: @seen }
}

// Returns none if that was its only sighting.
pub fn Defect.without_sighting(self, day: Day) -> Defect? {
  claim (result is none) == every seen in @seen { seen == day }
  claim if result is some(rest) {
    rest.is_same_apart_from_sightings(self) and rest.seen == @seen.filter(seen => seen != day)
  }

  seen = @seen.filter(other => other != day)
  if seen.is_empty() { return none }
  Defect { ..self, seen }
}

// A defect's only sighting can't be taken back. It has to be deleted instead.
pub fn Defect.set_seen(edit self, day: Day, is_seen: Bool) {
  claim @is_ticked_from(old self, day, is_seen)

  if @seen.has(day) == is_seen { return }
  if is_seen { @seen.push(day) } else if @without_sighting(day) is some(rest) { self = rest }
}

pub spec fn Defect.is_ticked_from(self, was: Defect, day: Day, is_seen: Bool) -> Bool {
  @is_same_apart_from_sightings(was)
    and @seen.has(day) == (is_seen or was.seen.all(seen => seen == day))
    and every other: Day { other == day or @seen.has(other) == was.seen.has(other) }
}

// A repair may follow a visit on the same day.
pub fn Defect.could_be_seen_on(self, day: Day) -> Bool {
  @repair is none or @repair is some(repair) and day <= repair.date
}

pub fn Defect.quote(self) -> Price? {
  if @remedy is :quoted(price) { price } else { none }
}
