// The form that adds a tenancy, or corrects or deletes one.
import calls { Edit }
import editing { Draft }
import form_state
import router
import unicode
import ../forms { FormButtons, FormDialog, PriceField, confirm_deletion }
import ../rules/tenancy { Tenancy }
import ../rules/units { Day, Id, Name, Price }
import ../state

data Terms { tenant: Name, start: Day, end: Day?, deposit: Price? }

pub view TenancyDialog(home_id: Id, existing: read Tenancy?, on.close) {
  var draft = Draft.of(existing.map(it => Terms {
    tenant: it.tenant,
    start: it.start,
    end: it.end,
    deposit: it.deposit,
  }))

  fn save(change: Edit<Terms?>) {
    Terms { tenant, start, end, deposit } = form_state.typed(change) else return
    id = existing?.id else state.new_id()
    tenancy = Tenancy { id, tenant: unicode.trim(tenant), start, end, deposit }
    state.change_home(
      home_id,
      "saved the tenancy of {tenancy.tenant}",
      home => home.tenancies.save(tenancy),
    )
    on.close()
  }

  action delete(tenancy: Tenancy) {
    skip if running

    detail = "Its visits and defects stay in the log, but are no longer attributed to anyone."
    if not await confirm_deletion("Delete the tenancy of {tenancy.tenant}?", detail) { return }
    state.change_home(home_id, "deleted a tenancy", home => home.tenancies.remove(tenancy.id))
    router.replace("/homes/{home_id}/tenancies")
    await on.close()
  }

  <FormDialog
    title={if existing is none { "Add a tenancy" } else { "Edit this tenancy" }}
    on.close={on.close()}
  >
    <form edits={edit @draft} key={existing?.id else 0} on.submit={save(form)}>
      <label>
        "Tenant's name" <input autocomplete="off" value={edit @draft.tenant}/>
      </label>
      <label>"Move-in day" <input type="date" value={edit @draft.start}/></label>
      <label>"Move-out day" <input type="date" value={edit @draft.end}/></label>
      <small class="muted">"Leave this blank until it's known."</small>
      <PriceField label="Deposit" value={edit @draft.deposit}/>
      <small class="muted">"Leave this blank if there's none."</small>
      <FormButtons label="Save tenancy" on.cancel={on.close()}>
        if existing is some(tenancy) {
          <button type="button" class="ghost" on.click={delete(tenancy)}>"Delete tenancy"</button>
        }
      </FormButtons>
    </form>
  </FormDialog>
}
