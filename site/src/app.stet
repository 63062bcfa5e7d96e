// Rental Condition History. The rules are in rules/, and each other folder has a screen or two.
import calls { CallError }
import ./agency/settings
import ./fittings/history
import ./forecast/replacements
import ./frame { Frame, NotFound }
import ./homes/menu { Welcome }
import ./state
import ./tenancies/move_out
import ./tenancies/tenancy_list
import ./timeline/screen { Timeline }
import ./visits/visit_list
import ./visits/walkthrough

view Start() at "/" in Frame {
  if state.open_home is some(home) { <Timeline key={home.id} home={home}/> } else { <Welcome/> }
}

view Unknown(_error: CallError) at else in Frame { <NotFound what="page"/> }
