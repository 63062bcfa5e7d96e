// Tells the clerk, and not the tenant, where the log has moved on from a settlement.
import ../rules/home { Home }
import ../rules/revision { Revision, revisions }
import ../rules/statement { Statement }
import ../rules/units { Currency, Price }
import ../state
import ../words { money_in }

// `currency` is the settlement's.
pub view RevisionNotice(home: Home, statement: Statement, currency: Currency) {
  live found = revisions(statement)

  if @found.is_empty() { return }
  <div class="alert screen-only revisions" class.warning={@found.any(it => it.is_overpaid())}>
    <div>
      <p>"Today's log would suggest something different. The settlement stays as it was."</p>
      <ul>
        for revision in @found {
          <li>
            "{name_of(revision, home)} on {revision.fitting}: {amount(revision.then, currency)} then, "
            "and {amount(revision.now, state.book.currency)} now."
            if revision.is_overpaid() {
              " "
              <strong>
                "It was agreed at {money_in(revision.agreed, currency)}, which is above today's suggestion."
              </strong>
            }
          </li>
        }
      </ul>
    </div>
  </div>
}

fn name_of(revision: Revision, home: Home) -> Text {
  defects = home.fittings.flat_map(fitting => fitting.items).flat_map(item => item.defects)
  match defects.first_where(defect => defect.id == revision.defect_id) {
    some(defect) if defect.description != revision.description =>
      "“{revision.description}” (now “{defect.description}”)"
    else => "“{revision.description}”"
  }
}

fn amount(suggestion: Price?, currency: Currency) -> Text {
  if suggestion is some(price) { money_in(price, currency) } else { "in need of a quote" }
}
