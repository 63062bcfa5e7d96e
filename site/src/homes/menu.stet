// Choosing, adding, renaming and deleting homes.
import icons { Icon }
import router
import unicode
import widgets/menus
import ../forms { FormButtons, FormDialog, confirm_deletion }
import ../rules/home { Home }
import ../rules/units { Id, Name }
import ../state

type Naming = new_home | existing(id: Id, name: Text)

var naming: Naming? = none

pub view HomeMenu() {
  <menus.Menu class="ghost home-menu" aria-label="Homes">
    view label() {
      <span>{state.open_home?.name else "No homes yet"}</span>
      <Icon name={icons.chevron_down}/>
    }

    for home in state.book.homes {
      <menus.MenuLink href="/homes/{home.id}"><Icon name={icons.house}/>{home.name}</menus.MenuLink>
    }
    if not state.book.homes.is_empty() { <hr/> }
    <menus.MenuItem on.click={@naming = :new_home}>"Add a home"</menus.MenuItem>
    if state.open_home is some(home) {
      <menus.MenuItem on.click={@naming = :existing(home.id, home.name)}>
        "Rename this home"
      </menus.MenuItem>
      <menus.MenuItem on.click={delete(home.id, home.name)}>"Delete this home"</menus.MenuItem>
    }
  </menus.Menu>
  if @naming is some(target) { <NameDialog target={target}/> }
}

view NameDialog(target: Naming) {
  <FormDialog
    title={if target == :new_home { "Add a home" } else { "Rename this home" }}
    on.close={@naming = none}
  >
    <form on.submit={save_name(target, form)}>
      <label>
        "Name or address"
        <input
          name="name"
          autocomplete="off"
          value={if target is :existing(_, name) { name } else { "" }}
        />
      </label>
      <FormButtons label="Save home" on.cancel={@naming = none}/>
    </form>
  </FormDialog>
}

fn save_name(target: Naming, name: Name) {
  match target {
    :new_home => {
      home = Home { id: state.new_id(), name: unicode.trim(name) }
      state.change("added {home.name}", book => book.homes.push(home))
      router.push("/homes/{home.id}")
    }
    :existing(id, _) =>
      state.change_home(id, "renamed a home", home => home.name = unicode.trim(name))
  }

  @naming = none
}

action delete(id: Id, name: Text) {
  skip if running

  if not await confirm_deletion(
    "Delete {name}?",
    "Its fittings, visits, tenancies and settlements go with it.",
  ) {
    return
  }

  state.change("deleted {name}", book => book.homes.retain(home => home.id != id))
  router.push("/")
}

pub view ExampleNotice() {
  <p class="example-notice">
    "This is a made-up flat to explore, and you can change anything in it. "
    <button class="link" on.click={@naming = :new_home}>"Add your own home"</button>
  </p>
}

pub view Welcome() {
  <title>"Rental Condition History"</title>
  <div class="empty">
    <h1>"Did the stain come with the tenant?"</h1>
    <p>"Log each fitting at every visit, and by move-out day you'll know."</p>
    <button class="primary" on.click={@naming = :new_home}>"Add your first home"</button>
  </div>
}
