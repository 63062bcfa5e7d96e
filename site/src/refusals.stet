// What the page says when the rules turn a change down.
import locale
import ./rules/fitting { Contradiction }
import ./rules/home { HomeError, Overtaken }
import ./rules/settlement { SettlementError }
import ./rules/tenancy { TenancyError }
import ./rules/units { Day }
import ./words { date, dates, money }

pub fn of_home(error: HomeError) -> Text {
  match error {
    :gone => "That's no longer in the logbook. It may have been deleted in another tab."
    :day_has_visit => "There's already a visit on that day. Add to that one instead."
    :name_taken => "That room already has a fitting with this name."
    :defect_logged_already =>
      "That defect is already in the log. Tick it, or describe how this one differs."
    :defect_outlasted_repair => "That defect is already in the log, and no inspection between its repair and this visit found it gone. Mark the repair as failed, on the fitting's page, or describe how this one differs."
    :makes_double => "That would leave one defect in the log twice. Delete one of the two, or describe how they differ."
    :changes_first_sightings(moved_from, defects) =>
      "That would change which visit first saw a defect. "
        + defects.map(defect => where_to_untick(defect, moved_from)).join(" ")
  }
}

fn where_to_untick(defect: Overtaken, moved_from: Day) -> Text {
  visits = match defect.days {
    [day] if day == moved_from => "this visit"
    [day] => "the visit on {date(day)}"
    else => "the visits on {dates(defect.days)}"
  }

  // An entry's only sighting can't be unticked.
  otherwise = if defect.is_later_double {
    " It's in the log twice, so that entry could be deleted instead."
  } else {
    ""
  }

  "If “{defect.description}” on {defect.fitting} wasn't there, untick it at {visits}.{otherwise}"
}

pub fn of_history(error: Contradiction) -> Text {
  match error {
    :fitted_too_soon(some(day)) => "The one before it wasn't taken out until {date(day)}."
    :fitted_too_soon(none) => "The one before it was never taken out."
    :removed_too_soon(day) => "That's before the item was fitted, on {date(day)}."
    :inspected_while_absent(day) =>
      "An item would be inspected on {date(day)}, when it wasn't in the home."
    :seen_without_inspection(day) =>
      "One of its defects was still seen on {date(day)}. If that's wrong, untick it at that visit."
    :seen_after_repair(day) => "A defect would be seen on {date(day)}, after its repair. If it had gone by then, untick it at that visit."
  }
}

pub fn of_tenancy(error: TenancyError) -> Text {
  match error {
    :ends_too_soon => "Move-out has to come after move-in."
    :overlaps(tenant) => "That overlaps the tenancy of {tenant}. One may start on the day that another ends, but no sooner."
  }
}

pub fn of_settlement(error: SettlementError) -> Text {
  match error {
    :not_moved_out => "A tenancy can't be settled until its move-out day has come."
    :before_move_out(day) => "It can't be settled before move-out day, which was {date(day)}."
    :after_today => "The day of settlement hasn't come yet."
    :charges_changed => "The suggested charges have just changed. Check them, and try again."
    :beyond_suggestion(description, some(suggested)) => "“{description}” has to be agreed at an amount from nothing to the {money(suggested)} that's suggested."
    :beyond_suggestion(description, none) =>
      "“{description}” needs a quote, so it can only be agreed at nothing."
    :settled(tenant) => "This tenancy has been settled. {reopen_first([tenant])}"
    :later_settled(tenants) => "A later tenancy has been settled. {reopen_first(tenants)}"
    :loses_defect(tenants) =>
      "That would take a settled defect out of the log. {reopen_first(tenants)}"
  }
}

fn reopen_first(tenants: [Text]) -> Text {
  "Reopen the {if tenants.size == 1 { "settlement" } else { "settlements" }} of {locale.list(tenants)} first."
}
