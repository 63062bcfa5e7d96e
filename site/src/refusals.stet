// What the page says when the rules turn a change down.
import ./rules/fitting { Contradiction }
import ./rules/home { HomeError }
import ./rules/tenancy { TenancyError }
import ./words { date }

pub table of_home(error: HomeError) -> Str {
  :gone                  => "That's no longer in the logbook. It may have been deleted in another tab."
  :day_has_visit         => "There's already a visit on that day. Add to that one instead."
  :name_taken            => "That room already has a fitting with this name."
  :defect_logged_already => "That defect is already in the log. Tick it, or describe how this one differs."
  :defects_alike         => "That would leave one defect in the log twice. Delete one of the two, or describe how they differ."
}

pub fn of_history(error: Contradiction) -> Text {
  match error {
    :fitted_too_soon(some(day)) => "The one before it wasn't taken out until {date(day)}."
    :fitted_too_soon(none) => "The one before it was never taken out."
    :removed_too_soon(day) => "That's before the item was fitted, on {date(day)}."
    :inspected_while_absent(day) =>
      "An item would be inspected on {date(day)}, when it wasn't in the home."
    :seen_without_inspection(day) =>
      "One of its defects was still seen on {date(day)}. If that's wrong, untick it at that visit."
    :seen_after_repair(day) => "A defect would be seen on {date(day)}, after its repair. If it had gone by then, untick it at that visit."
  }
}

pub fn of_tenancy(error: TenancyError) -> Text {
  match error {
    :ends_too_soon => "Move-out has to come after move-in."
    :overlaps(tenant) => "That overlaps the tenancy of {tenant}. One may start on the day that another ends, but no sooner."
  }
}
