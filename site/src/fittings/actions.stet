// The buttons at the top of a fitting's screen.
import icons { Icon }
import router
import widgets/menus
import ../defects/questions { QuestionDialog, amender }
import ../forms { confirm_deletion }
import ../rules/fitting { Fitting }
import ../rules/home { Home }
import ../state
import ./inventory_forms { EditFittingDialog }
import ./item_forms { ReplaceDialog, TakeOutDialog }

type Form = details | replacement | removal

pub view FittingActions(home: Home, fitting: Fitting) {
  var open_form: Form? = none
  live amendments = amender()

  fn put_back() {
    state.change_fitting(
      home.id,
      fitting.id,
      "put back {fitting.title()}",
      it => it.set_removed(none),
    )
  }

  fn unreplace() {
    @amendments.save(home.id, "removed a replacement", :unreplace(fitting.id))
  }

  action delete() {
    skip if running

    detail = "Its whole history goes, and with it any charge for it on past comparisons."
    if not await confirm_deletion("Delete {fitting.title()}?", detail) { return }
    state.change_home(
      home.id,
      "deleted {fitting.title()}",
      it => it.fittings.retain(other => other.id != fitting.id),
    )
    router.replace("/homes/{home.id}")
  }

  <menus.Menu class="ghost">
    view label() { "More" <Icon name={icons.chevron_down}/> }

    <menus.MenuItem on.click={@open_form = :details}>
      "Edit its name, room or category"
    </menus.MenuItem>
    if fitting.latest().removed is none {
      <menus.MenuItem on.click={@open_form = :removal}>"Take out without replacing"</menus.MenuItem>
    } else {
      <menus.MenuItem on.click={put_back()}>"It wasn't taken out"</menus.MenuItem>
    }
    if fitting.items.size > 1 {
      <menus.MenuItem on.click={unreplace()}>"Remove the last replacement"</menus.MenuItem>
    }
    <menus.MenuItem on.click={delete()}>"Delete this fitting"</menus.MenuItem>
  </menus.Menu>
  <button class="primary" on.click={@open_form = :replacement}>
    <Icon name={icons.refresh_cw}/>"Log a replacement"
  </button>
  <QuestionDialog amendments={@amendments}/>
  match @open_form {
    some(:details) => <EditFittingDialog
      home={home}
      fitting={fitting}
      on.close={@open_form = none}
    />
    some(:replacement) => <ReplaceDialog
      home_id={home.id}
      fitting={fitting}
      on.close={@open_form = none}
    />
    some(:removal) => <TakeOutDialog
      home_id={home.id}
      fitting={fitting}
      on.close={@open_form = none}
    />
    none => {}
  }
}
