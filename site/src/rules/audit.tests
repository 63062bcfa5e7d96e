import ./clerk {
  Step, changeover, first_tenancy, home_after, on, opening_home, oven_ruin, oven_stain,
  oven_stain_again, second_tenancy,
}
import ./doubles { has_double }
import ./examples { carpet, home_with, inspected, let_to }
import ./item { Check }
import ./tenancy { Tenancies }

fn is_sound(home: Home) -> Bool { is_consistent(Logbook { homes: [copy home] }) }

test "a log isn't consistent if it has a grade from a visit that never happened" {
  home = home_with([], [carpet(inspected(["2021-01-01"]))])
  expect not is_consistent(Logbook { homes: [home] })
}

type Tampering =
  | second_visit_in_a_day
  | visits_out_of_order
  | second_grade_in_a_day
  | sighting_with_no_grade
  | grade_before_fitting
  | defect_on_two_fittings
  | fittings_with_one_id
  | tenancies_with_one_id

test "a log isn't consistent if its visits, grades or ids have been tampered with" {
  var home = opening_home()
  expect is_sound(home)
  match each(Tampering.all) {
    :second_visit_in_a_day => home.visits.insert(0, home.visits[0])
    :visits_out_of_order => home.visits.swap(0, 1)
    :second_grade_in_a_day =>
      home.fittings[0].items[0].checks.push(Check { date: on(0), grade: :worn })
    :sighting_with_no_grade => home.fittings[0].items[0].defects[0].seen.push(on(1))
    :grade_before_fitting => home.fittings[0].items[0].fitted = on(1)
    :defect_on_two_fittings => home.fittings[1].items[0].defects[0].id = 0
    :fittings_with_one_id => home.fittings[1].id = 1
    :tenancies_with_one_id => home.tenancies.add(let_to("Di", "2018-01-01", "2019-01-01", id: 0))
  }

  expect not is_sound(home)
}

type Forgery = paid_twice | listed_twice | defect_missing | before_move_out | no_move_out

test "a log isn't consistent if it has a settlement that the page couldn't have made" {
  var home = opening_home(:settled)
  expect is_sound(home)
  var tenancies = copy home.tenancies.all
  (stain, unpriced) = (tenancies[0].settled_charges()[0], tenancies[0].settled_charges()[1])
  var settlement = copy (tenancies[1].settlement else panic("it's settled"))
  match each(Forgery.all) {
    :paid_twice => settlement.charges.push(stain)
    :listed_twice => settlement.charges.extend([unpriced, unpriced])
    :defect_missing => settlement.charges[0].defect_id = 99
    :before_move_out => settlement.day = on(4)
    :no_move_out => {
      tenancies.truncate(2)
      tenancies[1].end = none
    }
  }

  tenancies[1].settlement = settlement
  home.tenancies = Tenancies()
  for tenancy in tenancies { home.tenancies.add(tenancy) }
  expect not is_sound(home)
}

test "a log is consistent if two tenancies paid for entries that have since become a double" {
  steps: List<Step> = [
    :delete_defect(:oven, oven_ruin),
    :settle(first_tenancy, :half),
    :settle(second_tenancy, :half),
    :skip(:oven, changeover),
  ]
  home = home_after(steps, :stained_again)
  expect home.tenancies.all[0].agreed_for(oven_stain) == 50
  expect home.tenancies.all[1].agreed_for(oven_stain_again) == 50
  expect is_sound(home) and has_double(home.fittings[1].items)
}

expect not is_consistent(Logbook { homes: [opening_home(), opening_home()] })
