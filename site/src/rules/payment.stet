// Which of an item's defects have been paid for, and by whom.
import ./defect { Defect }
import ./doubles { is_double, is_self_or_double }
import ./item { Item }
import ./tenancy { Tenancy }
import ./units { Id }

pub data Payment { defect_id: Id, tenancy_id: Id, tenant: Text }

// Paying for one entry of a double pays for both. Waiving it pays for neither.
pub fn payments_for(item: Item, tenancies: [Tenancy]) -> List<Payment> {
  claim every tenancy in tenancies {
    every defect in item.defects {
      if has_paid_for(tenancy, item, defect) {
        result.has(Payment { defect_id: defect.id, tenancy_id: tenancy.id, tenant: tenancy.tenant })
      }
    }
  }

  // Nobody is let off on account of a payment that wasn't made.
  claim every payment in result {
    any tenancy in tenancies {
      (tenancy.id, tenancy.tenant) == (payment.tenancy_id, payment.tenant)
        and any defect in item.defects {
          defect.id == payment.defect_id and has_paid_for(tenancy, item, defect)
        }
    }
  }

  var payments = List<Payment>()
  for tenancy in tenancies {
    for defect in paid_for_by(tenancy, item) {
      payments.push(Payment {
        defect_id: defect.id,
        tenancy_id: tenancy.id,
        tenant: tenancy.tenant,
      })
    }
  }

  payments
}

fn paid_for_by(tenancy: Tenancy, item: Item) -> List<Defect> {
  claim every defect in result {
    item.defects.has(defect) and has_paid_for(tenancy, item, defect)
  }

  claim every defect in item.defects {
    if has_paid_for(tenancy, item, defect) { result.has(defect) }
  }

  paid = item.defects.filter(entry => tenancy.agreed_for(entry.id) > 0)
  item.defects.filter(defect => paid.any(entry => is_self_or_double(item, entry, defect)))
}

pub spec fn has_paid_for(tenancy: Tenancy, item: Item, defect: Defect) -> Bool {
  any entry in item.defects {
    tenancy.agreed_for(entry.id) > 0 and (entry.id == defect.id or is_double(item, entry, defect))
  }
}

// The name of a tenant other than this one who has paid for the defect.
pub fn other_payer(payments: [Payment], defect: Defect, tenancy: Tenancy) -> Text? {
  claim (result is none)
    == every it in payments { it.defect_id != defect.id or it.tenancy_id == tenancy.id }

  payments.first_where(it => it.defect_id == defect.id and it.tenancy_id != tenancy.id)?.tenant
}
