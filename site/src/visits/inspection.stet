// One fitting's row in a visit.
import ../forms { confirm_deletion }
import ../grade_mark { GradeMark, grade_label }
import ../rules/fitting { Fitting }
import ../rules/item { Grade, Item }
import ../rules/units { Day, Id }
import ../state
import ../words
import ./losses { losses }
import ./sightings { Sightings }

pub view Inspection(home_id: Id, fitting: Fitting, item: Item, day: Day) {
  live chosen = item.grade_on(day)

  fn grade(choice: Grade) {
    state.change_home(
      home_id,
      "graded {fitting.title()}",
      home => home.grade(fitting.id, day, choice),
    )
  }

  action skip_item() {
    skip if running

    if @chosen is none { return }
    detail = losses([fitting], day).join(" ")
    if detail != "" and not await confirm_deletion("Delete what was found here?", detail) { return }
    state.change_home(home_id, "skipped {fitting.title()}", home => home.skip(fitting.id, day))
  }

  <li data-fitting={fitting.title()}>
    <div class="name">
      <strong>{fitting.name}</strong>
      <small class="muted">
        match item.last_check_before(day) {
          some(check) => "{check.grade.label} on {words.date(check.date)}"
          none => "No earlier inspection"
        }
      </small>
    </div>
    <div class="grades" role="group" aria-label="Condition of {fitting.title()}">
      for choice in Grade.all {
        <GradeButton grade={choice} is_chosen={@chosen == choice} on.click={grade(choice)}/>
      }
      <GradeButton grade={none} is_chosen={@chosen is none} on.click={skip_item()}/>
    </div>
    if @chosen is not none {
      <Sightings home_id={home_id} fitting={fitting} item={item} day={day}/>
    }
  </li>
}

view GradeButton(grade: Grade?, is_chosen: Bool, on.click) {
  <button aria-pressed={is_chosen} class.skipped={grade is none} on.click={on.click()}>
    <GradeMark grade={grade}/>
    {grade_label(grade)}
  </button>
}
