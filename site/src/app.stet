// Rental Condition History. The rules are in rules/, and each other folder has a screen or two.
import calls { CallError }
import ./frame { Frame, NotFound }
import ./state
import ./timeline/screen { Timeline }

view Start() at "/" in Frame {
  if state.open_home is some(home) { <Timeline home={home}/> }
}

view Unknown(_error: CallError) at else in Frame { <NotFound what="page"/> }
