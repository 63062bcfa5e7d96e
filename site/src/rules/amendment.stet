// The edits that can leave a defect unticked at an inspection that has already been made. It would
// count as found gone there, so the clerk has to say whether it was.
import ./defect { Defect, Repair }
import ./fitting { Fitting }
import ./home { Home, Visit }
import ./item { Item }
import ./units { Day, Id }

pub type Amendment =
  | add_defect(fitting_id: Id, defect: Defect)
  | set_repair(fitting_id: Id, defect_id: Id, repair: Repair?)
  | fail_repair(fitting_id: Id, defect_id: Id)
  | unreplace(fitting_id: Id)
  | tick(fitting_id: Id, day: Day, defect_id: Id)
  | correct_visit(day: Day, visit: Visit)

// Was this defect still there on these days?
pub data Question {
  fitting_id: Id,
  fitting: Text,
  defect_id: Id,
  description: Text,
  days: List<Day>,
}

pub data Answer { question: Question, was_there: Bool }

// Makes the edit and the ticks that its answers call for, as one change. If it raises a question
// that hasn't been answered, it changes nothing and returns that question.
pub fn amend(edit home: Home, amendment: Amendment, answers: [Answer]) -> Question? {
  claim if fails or result is not none { identical(home, old home) }

  // If no answer is Yes, each visit that newly finds a defect gone was named in a No.
  claim if succeeds and result is none and not answers.any(answer => answer.was_there) {
    every fitting in home.fittings {
      is_all_asked(old home, fitting, amendment, answers.map(answer => answer.question))
    }
  }

  var changed = copy home
  match amendment {
    :add_defect(fitting_id, defect) => changed.add_defect(fitting_id, defect)
    :set_repair(fitting_id, defect_id, repair) => changed.set_repair(fitting_id, defect_id, repair)
    :fail_repair(fitting_id, defect_id) => changed.fail_repair(fitting_id, defect_id)
    :unreplace(fitting_id) => changed.unreplace(fitting_id)
    :tick(fitting_id, day, defect_id) => changed.tick(fitting_id, day, defect_id, true)
    :correct_visit(day, visit) => changed.correct_visit(day, visit)
  }

  raised = questions(home, changed, amendment)
  for question in raised {
    if not answers.any(answer => answer.question == question) { return question }
  }

  // Each question that was raised has an answer, so the answers cover all that had to be asked.
  // Without this step, the prover needs a long search to see that.
  prove every fitting in changed.fittings {
    is_all_asked(home, fitting, amendment, answers.map(answer => answer.question))
  }

  confirmed = raised.filter(it => answers.has(Answer { question: it, was_there: true }))
  for question in confirmed {
    for day in question.days {
      changed.tick(question.fitting_id, day, question.defect_id, true)
    }
  }

  home = changed
  none
}

// There's one for each defect that some visit finds gone, and didn't before the edit.
fn questions(was: Home, now: Home, amendment: Amendment) -> List<Question> {
  claim every fitting in now.fittings { is_all_asked(was, fitting, amendment, result) }

  now.fittings.flat_map(fitting => questions_about(was, fitting, amendment))
}

fn questions_about(was: Home, fitting: Fitting, amendment: Amendment) -> List<Question> {
  claim is_all_asked(was, fitting, amendment, result)

  fitting.items.flat_map(item => item.defects.filter_map(defect => {
    days = newly_gone_days(was, fitting.id, item, defect, amendment)
    if days.is_empty() { return none }
    Question {
      fitting_id: fitting.id,
      fitting: fitting.title(),
      defect_id: defect.id,
      description: defect.description,
      days,
    }
  }))
}

fn newly_gone_days(
  was: Home,
  fitting_id: Id,
  item: Item,
  defect: Defect,
  amendment: Amendment,
) -> List<Day> {
  claim every day: Day {
    result.has(day) == is_newly_gone(was, fitting_id, item, defect, amendment, day)
  }

  item.checks
    .map(check => check.date)
    .filter(day => {
      finds_gone(item, defect, day)
        and not had_found_gone(was, fitting_id, defect.id, amendment, day)
    })
    .sorted()
}

// That day's visit has a box for the defect, which says "No longer there".
fn finds_gone(item: Item, defect: Defect, day: Day) -> Bool {
  claim result
    == (item.was_inspected(day)
      and defect.seen.any(seen => seen < day)
      and not defect.seen.has(day)
      and not (defect.repair is some(repair) and repair.date < day))

  not defect.seen.has(day)
    and defect.first_seen() < day
    and defect.could_be_seen_on(day)
    and item.was_inspected(day)
}

// The visit that's now on `day` had already found the defect gone, before the edit.
fn had_found_gone(
  was: Home,
  fitting_id: Id,
  defect_id: Id,
  amendment: Amendment,
  day: Day,
) -> Bool {
  fitting = was.fitting(fitting_id) else return false
  former_day = if amendment is :correct_visit(from, visit) and visit.date == day {
    from
  } else {
    day
  }

  fitting.items.any(item => item.defects.any(defect => {
    if defect.id != defect_id or not finds_gone(item, defect, former_day) { return false }

    // A visit on the day of a repair may have come after it, so its empty box lets no tenant off.
    // On an earlier day the same box would, so a move from the repair's day has to ask.
    has_left_repair_day = former_day != day and defect.is_repaired_by(former_day)
    not has_left_repair_day
  }))
}

// The log has the defect as gone at that day's inspection, and that visit hadn't said so before.
spec fn is_newly_gone(
  was: Home,
  fitting_id: Id,
  item: Item,
  defect: Defect,
  amendment: Amendment,
  day: Day,
) -> Bool {
  finds_gone(item, defect, day)
    and not (was.fitting(fitting_id) is some(fitting) and any before in fitting.items {
      any entry in before.defects {
        entry.id == defect.id and match amendment {
          :correct_visit(from, visit) if visit.date == day and from != day =>
            finds_gone(before, entry, from) and entry.repair?.date != from
          else => finds_gone(before, entry, day)
        }
      }
    })
}

spec fn is_all_asked(was: Home, fitting: Fitting, amendment: Amendment, asked: [Question]) -> Bool {
  every item in fitting.items {
    every defect in item.defects {
      every day: Day {
        if is_newly_gone(was, fitting.id, item, defect, amendment, day) {
          asked.any(it => it.defect_id == defect.id and it.days.has(day))
        }
      }
    }
  }
}
