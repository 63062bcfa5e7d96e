// The small dial that stands for a grade, wherever one is shown.
import ./rules/item { Grade }

pub fn grade_label(grade: Grade?) -> Str { grade?.label else "Not inspected" }

// The dial empties by a quarter for each grade. A dashed ring is an item that nobody looked at.
pub view GradeMark(grade: Grade?) {
  <span class="grade-mark" data-grade={grade?.name else "skipped"} aria-hidden="true"></span>
}

pub view GradeLabel(grade: Grade?) {
  <span class="grade-label" class.muted={grade is none}>
    <GradeMark grade={grade}/>{grade_label(grade)}
  </span>
}
