// The edits that can put a defect on the list of an inspection that has already been made. Left
// unticked, it would count as found gone there, so the clerk has to say whether it was.
import ./defect { Defect, Repair }
import ./fitting { Fitting }
import ./home { Home, HomeError }
import ./item { Item }
import ./units { Day, Id }

pub type Amendment =
  | add_defect(fitting_id: Id, defect: Defect)
  | set_repair(fitting_id: Id, defect_id: Id, repair: Repair?)
  | fail_repair(fitting_id: Id, defect_id: Id)
  | unreplace(fitting_id: Id)

// Was this defect still there on these days?
pub data Question { fitting_id: Id, fitting: Text, defect_id: Id, description: Text, days: List<Day> }

pub data Answer { question: Question, was_there: Bool }

// Makes the edit and the ticks that its answers call for, as one change. If it raises a question
// that hasn't been answered, it changes nothing and returns that question.
pub fn amend(edit home: Home, amendment: Amendment, answers: [Answer]) -> Question? {
  claim if fails or result is not none { identical(home, old home) }

  var changed = copy home
  match amendment {
    :add_defect(id, defect) => changed.add_defect(id, defect)
    :set_repair(id, defect_id, repair) => changed.set_repair(id, defect_id, repair)
    :fail_repair(id, defect_id) => changed.fail_repair(id, defect_id)
    :unreplace(id) => changed.unreplace(id)
  }

  var raised = List<Question>()
  for fitting in changed.fittings {
    was = home.fitting(fitting.id) else fail HomeError.gone
    if was != fitting { raised.extend(questions(was, fitting)) }
  }

  for question in raised {
    if not answers.any(answer => answer.question == question) { return question }
  }

  for question in raised.filter(it => answers.has(Answer { question: it, was_there: true })) {
    for day in question.days { changed.tick(question.fitting_id, day, question.defect_id, true) }
  }

  home = changed
  none
}

// There's one for each defect that an edit has left unticked at later inspections that never
// offered it.
fn questions(was: Fitting, now: Fitting) -> List<Question> {
  claim every item in now.items {
    every defect in item.defects {
      every day: Day {
        if is_unasked(was, item, defect, day) {
          result.any(it => it.defect_id == defect.id and it.days.has(day))
        }
      }
    }
  }

  now.items.flat_map(item => item.defects.filter_map(defect => {
    days = unoffered_days(was, item, defect)
    if days.is_empty() { return none }
    Question { fitting_id: now.id, fitting: now.title(), defect_id: defect.id, description: defect.description, days }
  }))
}

fn unoffered_days(was: Fitting, item: Item, defect: Defect) -> List<Day> {
  claim every day: Day { result.has(day) == is_unasked(was, item, defect, day) }

  item.checks
    .map(check => check.date)
    .filter(day => {
      defect.first_seen() < day
        and defect.could_be_seen_on(day)
        and not defect.seen.has(day)
        and not offers(was, defect.id, day)
    })
    .sorted()
}

// The visit on that day has a box to tick for the defect.
fn offers(fitting: Fitting, defect_id: Id, day: Day) -> Bool {
  fitting.items.any(item => {
    item.defects.any(defect => defect.id == defect_id and defect.could_be_seen_on(day))
      and item.was_inspected(day)
  })
}

// The log would have the defect as gone at that day's inspection, though nobody could have said so.
spec fn is_unasked(was: Fitting, item: Item, defect: Defect, day: Day) -> Bool {
  item.was_inspected(day)
    and defect.seen.any(seen => seen < day)
    and not defect.seen.has(day)
    and not (defect.repair is some(repair) and repair.date < day)
    and not offers(was, defect.id, day)
}
