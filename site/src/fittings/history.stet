// One fitting's screen: each item that has stood in its place, newest first.
import ../defects/story { DefectStory }
import ../frame { Frame, NotFound }
import ../rules/fitting { Fitting }
import ../rules/home { Home }
import ../rules/item { Item }
import ../rules/units { Id }
import ../state
import ../words { date, money }
import ./actions { FittingActions }
import ./item_forms { CorrectItemDialog }
import ./life { Life }

view FittingScreen(home_id: Id, id: Id) at "/homes/{home_id}/fittings/{id}" in Frame {
  if state.book.home(home_id) is some(home) and home.fitting(id) is some(fitting) {
    <History home={home} fitting={fitting}/>
  } else {
    <NotFound what="fitting"/>
  }
}

view History(home: Home, fitting: Fitting) {
  <title>"{fitting.title()} · {home.name}"</title>
  <header>
    <hgroup>
      <h1>{fitting.title()}</h1>
      <p>{fitting.category.label}</p>
    </hgroup>
    <FittingActions home={home} fitting={fitting}/>
  </header>
  if fitting.latest().removed is none {
    <Life
      item={fitting.latest()}
      rule={state.book.policy.rule(fitting.category)}
      pace={state.book.wear_for(home).pace(fitting.category)}
    />
  }
  for position, item in reverse fitting.items key position {
    <ItemSheet home={home} fitting={fitting} position={position} item={item}/>
  }
}

view ItemSheet(home: Home, fitting: Fitting, position: Size, item: Item) {
  var is_correcting = false

  <div class="sheet item">
    <div class="title">
      <h2>
        "Fitted on {date(item.fitted)} for {money(item.cost)}"
        if item.removed is some(day) { ", and taken out on {date(day)}" }
      </h2>
      <button class="ghost small" on.click={@is_correcting = true}>"Correct"</button>
    </div>
    if item.defects.is_empty() {
      <p class="muted">
        if item.checks.is_empty() {
          "Nobody has inspected it, so its condition isn't known."
        } else {
          "No inspection has found a defect."
        }
      </p>
    }
    <ul class="stories">
      for defect in item.defects {
        <DefectStory home={home} fitting_id={fitting.id} item={item} defect={defect}/>
      }
    </ul>
  </div>
  if @is_correcting {
    <CorrectItemDialog
      home_id={home.id}
      fitting_id={fitting.id}
      position={position}
      item={item}
      on.close={@is_correcting = false}
    />
  }
}
