// One visit, room by room. Each press is saved at once, so there's no form to lose on the way
// round.
import icons { Icon }
import router
import ../forms { confirm_deletion }
import ../frame { Frame, NotFound }
import ../rules/home { Home, Visit }
import ../rules/units { Day, Id }
import ../state
import ../words
import ./inspection { Inspection }
import ./losses { losses }
import ./visit_form { VisitDialog }

view VisitScreen(home_id: Id, date: Day) at "/homes/{home_id}/visits/{date}" in Frame {
  if state.book.home(home_id) is some(home) and home.visit_on(date) is some(visit) {
    <Walkthrough home={home} visit={visit}/>
  } else {
    <NotFound what="visit"/>
  }
}

view Walkthrough(home: Home, visit: Visit) {
  var is_editing = false
  live tally = home.tally(visit.date)

  <title>"Visit on {words.date(visit.date)} · {home.name}"</title>
  <header>
    <hgroup>
      <h1>{words.visit_name(home, visit.date)}</h1>
      <p>
        {words.date(visit.date)} if visit.clerk != "" { " · {visit.clerk}" }
      </p>
    </hgroup>
    <button class="ghost" on.click={@is_editing = true}>
      <Icon name={icons.pencil}/>"Edit visit"
    </button>
    <button class="ghost" on.click={delete(home, visit.date)}>
      <Icon name={icons.trash}/>"Delete visit"
    </button>
  </header>
  if visit.note != "" { <p class="note">{visit.note}</p> }
  if @tally.in_place == 0 {
    <p class="empty">
      "Nothing in the inventory had been fitted by this day. Add fittings from the timeline."
    </p>
  }
  for room in home.rooms() if room.fittings.any(it => it.item_on(visit.date) is not none) {
    <div class="room">
      <h2>{room.name}</h2>
      <ul>
        for fitting in room.fittings {
          item = fitting.item_on(visit.date) else continue
          <Inspection home_id={home.id} fitting={fitting} item={item} day={visit.date}/>
        }
      </ul>
    </div>
  }
  <div class="progress-bar">
    <progress
      aria-label="Fittings inspected"
      max={max(1, @tally.in_place)}
      value={@tally.inspected}
    ></progress>
    <p role="status">
      <strong>"{@tally.inspected} of {@tally.in_place} inspected."</strong>
      if @tally.inspected < @tally.in_place { " What you skip isn't assumed sound." }
    </p>
    <a class="button primary" href="/homes/{home.id}">"Finish"</a>
  </div>
  if @is_editing {
    <VisitDialog home={home} existing={visit} on.close={@is_editing = false}/>
  }
}

action delete(home: Home, day: Day) {
  skip if running

  var warnings = losses(home.fittings, day)
  warnings.insert(0, "Its grades go with it, and so does any defect that no other visit saw.")
  detail = warnings.join(" ")
  if not await confirm_deletion("Delete the visit on {words.date(day)}?", detail) { return }
  state.change_home(home.id, "deleted a visit", it => it.remove_visit(day))
  router.replace("/homes/{home.id}/visits")
}
