// A home's first screen.
import icons { Icon }
import ../fittings/inventory_forms { AddFittingDialog }
import ../frame { Frame, NotFound }
import ../homes/menu { ExampleNotice }
import ../rules/home { Home }
import ../rules/units { Id }
import ../state
import ../visits/visit_form { LogVisitButton }
import ./chart { Chart, Legend }
import ./headlines { Headlines }

view TimelineScreen(home_id: Id) at "/homes/{home_id}" in Frame {
  if state.book.home(home_id) is some(home) {
    <Timeline home={home}/>
  } else {
    <NotFound what="home"/>
  }
}

pub view Timeline(home: Home) {
  var is_adding = false

  <title>"{home.name} · Rental Condition History"</title>
  if home.is_example { <ExampleNotice/> }
  <header>
    <hgroup>
      <h1>{home.name}</h1>
      <p>
        if home.visits.is_empty() {
          "Three steps start this home's history."
        } else {
          "Each bar runs from the last inspection without a defect to the first one with it."
        }
      </p>
    </hgroup>
    <button on.click={@is_adding = true}><Icon name={icons.plus}/>"Add fittings"</button>
    <LogVisitButton home={home}/>
  </header>
  <Headlines home={home}/>
  if not home.fittings.is_empty() {
    <div class="stack">
      <Legend/>
      <Chart home={home}/>
    </div>
  }
  if @is_adding {
    <AddFittingDialog home={home} on.close={@is_adding = false}/>
  }
}
