// How quickly things ordinarily wear, as learned from the inspections. This informs the forecast
// and the comparison, but never a charge, which follows the agency's rules alone.
import time
import ./home { Home }
import ./item { Check, Grade, Item }
import ./policy { Category, Policy }
import ./units { years_in_days }

const grades_in_a_life = Grade.as_new.points
const longest_life = years_in_days(100)

// The stretch between one inspection of an item and its next.
pub data Span { from: Check, to: Check }

// New damage drags a grade down and a repair lifts it, so neither says anything about ordinary
// wear. Nor does an item that had no grade left to lose. Old damage weighs on both grades alike.
fn is_ordinary(span: Span, item: Item) -> Bool {
  span.from.grade != :worn_out and item.defects.all(defect => {
    came_or_went = defect.seen.has(span.from.date) != defect.seen.has(span.to.date)
    was_repaired = defect.repair is some(repair) and span.from.date <= repair.date <= span.to.date
    not was_repaired and (defect.kind.is_wear or not came_or_went)
  })
}

pub fn ordinary_spans(item: Item) -> List<Span> {
  // Wear is only learned from two real inspections, between which no damage came or went.
  claim every span in result {
    item.checks.has(span.from) and item.checks.has(span.to) and every defect in item.defects {
      defect.kind.is_wear or defect.seen.has(span.from.date) == defect.seen.has(span.to.date)
    }
  }

  var spans = List<Span>()
  for to in item.checks {
    span = Span { from: item.last_check_before(to.date) else continue, to }
    if is_ordinary(span, item) { spans.push(span) }
  }

  spans
}

// What's known of one category: the agency's life for it, and what the inspections have shown.
pub data Pace { key category: Category, agency_life: Int, days_watched: Int, grades_lost: Int }

// The agency's rule counts as one item that was watched through its whole life. So it stands until
// there's evidence, and one odd grade can't swing the answer far.
pub fn Pace.life_in_days(self) -> Int {
  grades = grades_in_a_life + max(0, @grades_lost)
  ((@agency_life + @days_watched) * grades_in_a_life / grades).clamp(1, longest_life)
}

pub fn Pace.days_to_wear_out(self, grade: Grade) -> Int {
  @life_in_days() * grade.points / grades_in_a_life
}

pub fn Pace.grades_lost_in(self, days: Int) -> F64 {
  F64(days * grades_in_a_life) / F64(@life_in_days())
}

pub data Wear { paces: List<Pace> } where paces.size == Category.all.size

pub fn Wear.pace(self, category: Category) -> Pace { @paces[Int(category)] }

pub fn learn(homes: [Home], policy: Policy) -> Wear {
  Wear { paces: Category.all.map(category => pace_of(category, homes, policy)) }
}

fn pace_of(category: Category, homes: [Home], policy: Policy) -> Pace {
  var spans = List<Span>()
  for home in homes {
    for fitting in home.fittings {
      if fitting.category == category { spans.append(fitting.items.flat_map(ordinary_spans)) }
    }
  }

  Pace {
    category,
    agency_life: policy.rule(category).life_in_days(),
    days_watched: spans.sum(span => time.days_between(span.from.date, span.to.date)),
    grades_lost: spans.sum(span => span.from.grade.points - span.to.grade.points),
  }
}

// How an item's change between two inspections compares with others of its category.
pub type Change = no_worse | ordinary | beyond_ordinary

// Grades are coarse, so it takes a whole grade more than was expected to stand out.
pub fn Pace.judge(self, span: Span) -> Change {
  lost = span.from.grade.points - span.to.grade.points
  expected = @grades_lost_in(time.days_between(span.from.date, span.to.date))
  if lost <= 0 {
    :no_worse
  } else if F64(lost) < expected + 1.0 {
    :ordinary
  } else {
    :beyond_ordinary
  }
}
