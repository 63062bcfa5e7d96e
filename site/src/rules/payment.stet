// Which of an item's defects have been paid for, and by whom.
import ./defect { Defect }
import ./item { Item }
import ./tenancy { Tenancy }
import ./units { Id }

pub data Payment { defect_id: Id, tenancy_id: Id, tenant: Text }

// Paying for one entry of a defect that's in the log twice pays for both. Waiving it pays for
// neither.
pub fn payments_for(item: Item, tenancies: [Tenancy]) -> List<Payment> {
  tenancies.flat_map(tenancy => {
    paid = item.defects.filter(entry => tenancy.agreed_for(entry.id) > 0)
    item.defects
      .filter(defect => paid.any(entry => item.is_same_defect(entry, defect)))
      .map(defect => Payment {
        defect_id: defect.id,
        tenancy_id: tenancy.id,
        tenant: tenancy.tenant,
      })
  })
}

// The name of a tenant other than this one who has paid for the defect.
pub fn other_payer(payments: [Payment], defect: Defect, tenancy: Tenancy) -> Text? {
  payments.first_where(it => it.defect_id == defect.id and it.tenancy_id != tenancy.id)?.tenant
}
