// The bar and the menu that go round every screen.
import icons { Icon }
import router
import widgets/tooltips
import ./state

pub view Frame(children: view()) {
  live section = router.segments().get(2) else ""

  <div class="shell">
    <header>
      <a class="brand" href="/"><Icon name={icons.key_round}/>"Condition History"</a>
      <nav>
        if state.open_home is some(home) {
          <a href="/homes/{home.id}" aria-current={if @section == "" { "page" }}>
            <Icon name={icons.chart_gantt}/>"Timeline"
          </a>
        }
      </nav>
    </header>
    <main class="flow">children()</main>
    <tooltips.Tooltips/>
  </div>
}

pub view NotFound(what: Str) {
  <title>"Not found"</title>
  <div class="empty">
    <h1>"That {what} isn't in this logbook"</h1>
    <p>"It may have been deleted, or logged in another browser."</p>
    <a class="button" href="/">"Back to the start"</a>
  </div>
}
