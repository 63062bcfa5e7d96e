// The form that adds a tenancy, or corrects or deletes one.
import router
import unicode
import ../forms { FormButtons, FormDialog, Name, confirm_deletion }
import ../rules/tenancy { Tenancy }
import ../rules/units { Day, Id }
import ../state

pub view TenancyDialog(home_id: Id, existing: Tenancy?, on.close) {
  fn save(tenant: Name, start: Day, end: Day?) {
    id = existing?.id else state.new_id()
    tenancy = Tenancy { id, tenant: unicode.trim(tenant), start, end }
    state.change_home(
      home_id,
      "saved the tenancy of {tenancy.tenant}",
      home => home.tenancies.save(tenancy),
    )
    on.close()
  }

  action delete(tenancy: Tenancy) {
    skip if running

    detail = "Its visits and defects stay in the log, but are no longer attributed to anyone."
    if not await confirm_deletion("Delete the tenancy of {tenancy.tenant}?", detail) { return }
    state.change_home(home_id, "deleted a tenancy", home => home.tenancies.remove(tenancy.id))
    router.replace("/homes/{home_id}/tenancies")
    await on.close()
  }

  <FormDialog
    title={if existing is none { "Add a tenancy" } else { "Edit this tenancy" }}
    on.close={on.close()}
  >
    <form on.submit={save(form)}>
      <label>
        "Tenant's name" <input name="tenant" autocomplete="off" value={existing?.tenant}/>
      </label>
      <label>"Move-in day" <input name="start" type="date" value={existing?.start}/></label>
      <label>"Move-out day" <input name="end" type="date" value={existing?.end}/></label>
      <small class="muted">"Leave this blank until it's known."</small>
      <FormButtons label="Save tenancy" on.cancel={on.close()}>
        if existing is some(tenancy) {
          <button type="button" class="ghost" on.click={delete(tenancy)}>"Delete tenancy"</button>
        }
      </FormButtons>
    </form>
  </FormDialog>
}
