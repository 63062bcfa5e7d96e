// Where today's log and rules would suggest something other than a settlement has.
import ./statement { Finding, Statement }
import ./units { Id, Price }

// A suggestion is none if it needs a quote, and is nothing if the defect isn't among the charges.
pub data Revision {
  key defect_id: Id,
  fitting: Text,
  description: Text,
  then: Price?,
  now: Price?,
  agreed: Price,
}

pub fn Revision.is_overpaid(self) -> Bool { @agreed > (@now else 0) }

// The `statement` is today's draft for a settled tenancy.
pub fn revisions(statement: Statement) -> List<Revision> {
  (settled, charged) = (statement.tenancy.settled_charges(), statement.charged())
  known = settled.map(charge => Revision {
    defect_id: charge.defect_id,
    fitting: charge.fitting,
    description: charge.description,
    then: charge.suggested,
    now: suggestion_for(charge.defect_id, charged),
    agreed: charge.agreed,
  })

  new = charged
    .filter(finding => not settled.any(charge => charge.defect_id == finding.id))
    .map(finding => Revision {
      defect_id: finding.id,
      fitting: finding.entry.placed.title(),
      description: finding.line.defect.description,
      then: 0,
      now: finding.suggestion(),
      agreed: 0,
    })

  (known + new).filter(revision => revision.then != revision.now)
}

fn suggestion_for(defect_id: Id, charged: [Finding]) -> Price? {
  finding = charged.first_where(it => it.id == defect_id) else return 0
  finding.suggestion()
}
