// All that the page saves: the agency's rules, and every home that it looks after.
import json { Json }
import ./home { Home, HomeError }
import ./policy { Policy }
import ./units { Currency, Id }
import ./vat { VatRate }
import ./wear { Wear, learn }

// `homes` has no default, so that some other JSON file isn't taken for an empty logbook.
pub data Logbook { homes: List<Home>, policy: Policy = Policy {}, currency: Currency = :gbp }
pub Logbook is Json { is_saved = true }

pub fn Logbook.home(self, id: Id) -> read Home? { @homes.first_where(home => home.id == id) }

pub fn Logbook.change_home<E>(edit self, id: Id, change: fn(edit Home) fails E) {
  claim @homes.size == old @homes.size
  claim every i, home in old @homes { @homes[i].has_kept_settled_defects(home) }

  position = @homes.find_where(home => home.id == id) else fail HomeError.gone
  @homes[position].change(home => change(edit home))
}

pub fn Logbook.set_vat_rate(edit self, rate: VatRate) {
  // The settlements are in the homes, so a new rate changes none of them.
  claim identical(self, Logbook { ..old self, policy: Policy { ..old @policy, vat_rate: rate } })

  @policy.vat_rate = rate
}

// A home learns from all the agency's others, but the made-up example teaches a real one nothing.
pub fn Logbook.wear_for(self, home: Home) -> Wear {
  learn(@homes.filter(other => other.is_example == home.is_example), @policy)
}
