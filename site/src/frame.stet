// The bar and the menu that go round every screen.
import icons { Icon }
import router
import widgets/dialog
import widgets/toasts
import widgets/tooltips
import ./homes/menu { HomeMenu }
import ./state
import ./storage_warnings { UnreadableWarning, UnsavedWarning }

pub view Frame(children: view()) {
  <UnsavedWarning/>
  <div class="shell">
    <header>
      <a class="brand" href="/" aria-label="Condition History">
        <Icon name={icons.key_round}/><span>"Condition History"</span>
      </a>
      <HomeMenu/>
      <nav>
        if state.open_home is some(home) {
          <Section name="" href="/homes/{home.id}">
            <Icon name={icons.chart_gantt}/>"Timeline"
          </Section>
          <Section name="visits" href="/homes/{home.id}/visits">
            <Icon name={icons.clipboard_check}/>"Visits"
          </Section>
          <Section name="tenancies" href="/homes/{home.id}/tenancies">
            <Icon name={icons.users}/>"Tenancies"
          </Section>
          <Section name="forecast" href="/homes/{home.id}/forecast">
            <Icon name={icons.calendar_clock}/>"Forecast"
          </Section>
        }
        <Section name="agency" href="/agency"><Icon name={icons.scale}/>"Agency"</Section>
      </nav>
      <button class="ghost" disabled={not state.can_undo} on.click={state.undo_last_change()}>
        <Icon name={icons.undo_2}/>"Undo"
      </button>
    </header>
    <main class="flow">
      <UnreadableWarning/>
      children()
    </main>
    <dialog.ConfirmDialog/>
    <toasts.ToastList/>
    <tooltips.Tooltips/>
  </div>
}

// `name` is the part of the address that follows the home's id, or the first part if there's no
// home.
view Section(name: Str, href: Href, children: view()) {
  live current = match router.segments() {
    ["homes", _, "fittings", ..] => ""
    ["homes", _, section, ..] => section
    ["homes", ..] | [] => ""
    [section, ..] => section
  }

  <a href={href} aria-current={if @current == name { "page" }}>
    children()
  </a>
}

pub view NotFound(what: Str) {
  <title>"Not found"</title>
  <div class="empty">
    <h1>"That {what} isn't in this logbook"</h1>
    <p>"It may have been deleted, or logged in another browser."</p>
    <a class="button" href="/">"Back to the start"</a>
  </div>
}
