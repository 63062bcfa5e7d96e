// The form that settles a move-out against the deposit.
import calls { Edit }
import editing { Draft }
import form_state
import icons { Icon }
import unicode
import ../forms { FormButtons, FormDialog, PriceField }
import ../rules/home { Home }
import ../rules/settlement { Deduction, Outlay }
import ../rules/settling { Agreement, Offer, settle }
import ../rules/statement { Finding, Statement }
import ../rules/units { Day, Id, Name }
import ../state
import ../words { money }
import ./balance { Balance }
import ./reasons

data DeductionRow { key id: Id, description: Name, amount: Outlay }
data Entries { day: Day, agreements: List<Agreement>, deductions: List<DeductionRow> = [] }

pub view SettleDialog(home: Home, statement: Statement, on.close) {
  live tenancy = statement.tenancy
  live charged = statement.charged()
  var draft = Draft.of(Entries {
    day: state.today,
    agreements: @charged.map(it => Agreement { defect_id: it.id, amount: it.line.charge }),
  })

  // Another tab's edit may take away a charge that has been typed in.
  live deducted = @draft.deductions.sum(row => row.amount.value() else 0)
    + @draft.agreements
      .filter(row => @charged.any(it => it.id == row.defect_id.value()))
      .sum(row => row.amount.value() else 0)

  fn save(change: Edit<Entries>) {
    Entries { day, agreements, deductions } = form_state.typed(change)
    offer = Offer {
      day,
      agreements: @charged
        .filter_map(finding => agreements.first_where(it => it.defect_id == finding.id))
        .map(it => Agreement { ..it, note: unicode.trim(it.note) }),
      deductions: deductions.map(it => Deduction {
        description: unicode.trim(it.description),
        amount: it.amount,
      }),
    }

    state.change_home(home.id, "settled the tenancy of {@tenancy.tenant}", edited => {
      (policy, currency) = (state.book.policy, state.book.currency)
      settle(edit edited, @tenancy.id, offer, policy, currency, state.today, finding => {
        reasons.of_charge(finding, @tenancy, home)
      })
    })

    on.close()
  }

  <FormDialog title="Settle with {@tenancy.tenant}" on.close={on.close()}>
    <form edits={edit @draft} key={@tenancy.id} on.submit={save(form)}>
      <label>"Day of settlement" <input type="date" value={edit @draft.day}/></label>
      for i, row in @draft.agreements {
        finding = @charged.first_where(it => it.id == row.defect_id.value()) else continue
        <AgreementFields finding={finding} agreement={edit @draft.agreements[i]}/>
      }
      for i, row in @draft.deductions {
        <DeductionFields
          number={i + 1}
          deduction={edit @draft.deductions[i]}
          on.remove={_ = @draft.deductions.remove(i)}
        />
      }
      <button
        type="button"
        class="link add"
        on.click={@draft.deductions.add().id.set(state.new_id())}
      >
        <Icon name={icons.plus}/>"Add another deduction"
      </button>
      <div role="status">
        <Balance
          tenancy={@tenancy}
          deducted={@deducted}
          currency={state.book.currency}
          is_pinned={true}
        />
      </div>
      <FormButtons label="Save settlement" on.cancel={on.close()}/>
    </form>
  </FormDialog>
}

view AgreementFields(finding: Finding, edit agreement: Draft<Agreement>) {
  live description = finding.line.defect.description
  live title = "{@description} on {finding.entry.placed.title()}"

  <div class="entry">
    <p>
      <strong>{@description}</strong>
      <small class="muted">
        "{finding.entry.placed.title()} · "
        if finding.suggestion() is some(amount) {
          "Suggested at {money(amount)}"
        } else {
          "Needs a quote"
        }
      </small>
    </p>
    <div>
      <label>
        "Note (optional)"
        <input aria-label="Note for {@title}" autocomplete="off" value={edit @agreement.note}/>
      </label>
    </div>
    <div>
      <PriceField label="Agreed" aria-label="Agreed for {@title}" value={edit @agreement.amount}/>
    </div>
  </div>
}

view DeductionFields(number: Int, edit deduction: Draft<DeductionRow>, on.remove) {
  <div class="entry">
    <p>
      <strong>"Other deduction"</strong>
      <button
        type="button"
        class="link"
        aria-label="Remove deduction {number}"
        on.click={on.remove()}
      >
        "Remove"
      </button>
    </p>
    <div>
      <label>
        "Description"
        <input
          aria-label="Description of deduction {number}"
          autocomplete="off"
          placeholder="Cleaning, keys…"
          value={edit @deduction.description}
        />
      </label>
    </div>
    <div>
      <PriceField
        label="Amount"
        aria-label="Amount of deduction {number}"
        value={edit @deduction.amount}
      />
    </div>
  </div>
}
