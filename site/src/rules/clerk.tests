// A clerk who does things at random to a small home, by the same calls as the page.
import ./amendment { Amendment, Answer, amend }
import ./defect { Defect, Kind, Remedy, Repair }
import ./examples { carpet, day, home_with, inspected }
import ./fitting { Fitting }
import ./home { Home, Visit }
import ./item { Grade }
import ./policy { Curve, Policy, Rule }
import ./settling { Agreement, Offer, reopen, settle }
import ./statement { draft }
import ./tenancy { Tenancy }
import ./units { Day, Money, Name, Price }
import ./vat { VatRate }

// With few days to choose from, visits, repairs and changeovers often fall on the same one.
pub type When = Int where 0 <= it <= 8
pub type Hundreds = Int where 0 <= it <= 9

// This picks a defect or a tenancy by its id, or a description by its number.
pub type Which = Int where 0 <= it <= 5

// These are the two fittings' ids.
pub table Spot | id: Int {
  carpet       | 1
  oven         | 2
}

pub type Pricing = unpriced | quoted(hundreds: Hundreds) | beyond_repair

pub table Spelling | text: Str {
  spaced           | "Mark "
  run_together     | "mark"
  dotted           | "M.A.R.K. "
  broken           | "Ma rk-"
}

// Defects with the same `words` have the same description, however it's spelled.
pub data Note { words: Which, spelling: Spelling = :spaced, kind: Kind = :stain, pricing: Pricing }

// How much of each suggestion is agreed.
pub type Bargain = in_full | half | waived | first_waived

fn Bargain.amount(self, position: Int, suggested: Money) -> Money {
  match self {
    :in_full => suggested
    :half => Money.units(suggested.units / 2)
    :waived => 0
    :first_waived => if position == 0 { 0 } else { suggested }
  }
}

pub type Step =
  | inspect(Spot, When, Grade)
  | skip(Spot, When)
  | find(Spot, When, Note)
  | tick(Spot, When, Which, is_seen: Bool)
  | describe(Spot, Which, Note)
  | repair(Spot, Which, When, hundreds: Hundreds)
  | unrepair(Spot, Which)
  | fail_repair(Spot, Which)
  | restore_repair(Spot, Which)
  | delete_defect(Spot, Which)
  | replace(Spot, When, Hundreds)
  | unreplace(Spot)
  | take_out(Spot, When?)
  | correct_latest(Spot, When, Hundreds)
  | move_visit(When, When)
  | delete_visit(When)
  | let_home(Which, When, When?)
  | delete_tenancy(Which)
  | settle(Which, Bargain)
  | reopen(Which)

pub fn on(when: When) -> Day {
  day("2020-01-01").plus_days(200 * when) else panic("that's a near date")
}

fn price(hundreds: Hundreds) -> Price { Price.units(hundreds * 10_000) }

fn Note.description(self) -> Name { "{@spelling.text}{@words}" }

// This tells the models which words the clerk meant, without reading them as the rules do.
pub fn has_same_note(a: Defect, b: Defect) -> Bool {
  a.description.bytes.last() == b.description.bytes.last()
}

fn Note.remedy(self) -> Remedy {
  match @pricing {
    :unpriced => :unpriced
    :quoted(hundreds) => :quoted(price(hundreds))
    :beyond_repair => :beyond_repair
  }
}

pub fn all_defects(home: Home) -> List<Defect> {
  home.fittings.flat_map(fitting => fitting.items).flat_map(item => item.defects)
}

// A new defect gets the lowest id that's free, so that later steps often name it.
fn free_id(home: Home) -> Int {
  defects = all_defects(home)
  var id = 0
  while defects.any(defect => defect.id == id) { id += 1 }
  id
}

fn amend_and_answer(edit home: Home, amendment: Amendment, was_there: Bool) {
  var answers = List<Answer>()
  while amend(edit home, amendment, answers) is some(question) {
    answers.push(Answer { question, was_there })
  }
}

// This is done on the last day, under the usual rules.
fn settle_by(edit home: Home, id: Which, bargain: Bargain) {
  position = home.tenancies.position_of(id) else return
  charged = draft(home, position, Policy {}, on(last_day)).charged()
  agreements = List.filled_by(charged.size, i => Agreement {
    defect_id: charged[i].id,
    amount: bargain.amount(i, charged[i].line.charge),
  })

  settle(
    edit home,
    id,
    Offer { day: on(last_day), agreements },
    Policy {},
    :gbp,
    on(last_day),
    _ => [],
  )
}

// `was_there` is the clerk's answer to any question that the step raises.
pub fn take_step(edit home: Home, step: Step, was_there: Bool = false) {
  home.change(changed => make_edit(edit changed, step, was_there))
}

fn make_edit(edit home: Home, step: Step, was_there: Bool) {
  match step {
    :inspect(spot, when, grade) => {
      if home.visit_on(on(when)) is none { home.add_visit(Visit { date: on(when) }) }
      home.grade(spot.id, on(when), grade)
    }
    :skip(spot, when) => home.skip(spot.id, on(when))
    :find(spot, when, note) => {
      defect = Defect {
        id: free_id(home),
        kind: note.kind,
        description: note.description(),
        seen: [on(when)],
        remedy: note.remedy(),
      }

      amend_and_answer(edit home, :add_defect(spot.id, defect), was_there)
    }
    :tick(spot, when, defect_id, true) =>
      amend_and_answer(edit home, :tick(spot.id, on(when), defect_id), was_there)
    :tick(spot, when, defect_id, false) => home.tick(spot.id, on(when), defect_id, false)
    :describe(spot, defect_id, note) =>
      home.describe_defect(spot.id, defect_id, note.description(), note.kind, note.remedy())
    :repair(spot, defect_id, when, hundreds) => {
      repair = Repair { date: on(when), cost: price(hundreds) }
      amend_and_answer(edit home, :set_repair(spot.id, defect_id, repair), was_there)
    }
    :unrepair(spot, defect_id) =>
      amend_and_answer(edit home, :set_repair(spot.id, defect_id, none), was_there)
    :fail_repair(spot, defect_id) =>
      amend_and_answer(edit home, :fail_repair(spot.id, defect_id), was_there)
    :restore_repair(spot, defect_id) => {
      defect = all_defects(home).first_where(it => it.id == defect_id) else return
      home.restore_repair(spot.id, defect_id, defect.failed_repairs.first() else return)
    }
    :delete_defect(spot, defect_id) => home.remove_defect(spot.id, defect_id)
    :replace(spot, when, hundreds) => home.replace(spot.id, on(when), price(hundreds))
    :unreplace(spot) => amend_and_answer(edit home, :unreplace(spot.id), was_there)
    :take_out(spot, when) =>
      home.change_fitting(spot.id, fitting => fitting.set_removed(when.map(it => on(it))))
    :correct_latest(spot, when, hundreds) => home.change_fitting(spot.id, fitting => {
      fitting.correct_item(fitting.items.size - 1, on(when), price(hundreds))
    })
    :move_visit(from, to) =>
      amend_and_answer(edit home, :correct_visit(on(from), Visit { date: on(to) }), was_there)
    :delete_visit(when) => home.remove_visit(on(when))
    :let_home(id, start, end) => {
      tenancy = Tenancy { id, tenant: "Tenant {id}", start: on(start), end: end.map(it => on(it)) }
      home.tenancies.save(tenancy)
    }
    :delete_tenancy(id) => home.tenancies.remove(id)
    :settle(id, bargain) => settle_by(edit home, id, bargain)
    :reopen(id) => reopen(edit home, id)
  }
}

// The opening log has three tenancies, and the last is still running.
pub const first_tenancy: Which = 0
pub const second_tenancy: Which = 1
const third_tenancy: Which = 2

// These are all nine of its days.
const first_move_in: When = 0
const early_in_first: When = 1
const late_in_first: When = 2
pub const changeover: When = 3
const during_second: When = 4
const second_move_out: When = 5
const third_move_in: When = 6
const during_third: When = 7
pub const last_day: When = 8

// Its defects get these ids, in the order that they're found. Only some starts have the last.
pub const first_carpet_stain: Which = 0
pub const second_carpet_stain: Which = 1
pub const oven_stain: Which = 2
pub const oven_ruin: Which = 3
pub const oven_stain_again: Which = 4

// Starting from a full log means that most runs have something to charge for. The carpet gets a
// quoted stain in each of two tenancies. The oven gets one with no price, and is ruined later. It
// isn't inspected after that, so it can be taken out or replaced.
const opening_steps: List<Step> = [
  :let_home(first_tenancy, first_move_in, changeover),
  :let_home(second_tenancy, changeover, second_move_out),
  :let_home(third_tenancy, third_move_in, none),
  :inspect(:carpet, first_move_in, :good),
  :inspect(:carpet, late_in_first, :good),
  :find(:carpet, late_in_first, Note { words: 0, pricing: :quoted(hundreds: 4) }),
  :inspect(:carpet, changeover, :good),
  :inspect(:carpet, second_move_out, :fair),
  :find(:carpet, second_move_out, Note { words: 1, pricing: :quoted(hundreds: 5) }),
  :inspect(:carpet, third_move_in, :fair),
  :inspect(:carpet, during_third, :fair),
  :inspect(:carpet, last_day, :worn),
  :inspect(:oven, first_move_in, :as_new),
  :inspect(:oven, early_in_first, :good),
  :find(:oven, early_in_first, Note { words: 0, pricing: :unpriced }),
  :inspect(:oven, changeover, :fair),
  :inspect(:oven, during_second, :worn),
  :find(:oven, during_second, Note { words: 1, pricing: :beyond_repair }),
]

// Random steps would seldom reach these logs, so a run can start from one.
pub type Start =
  // This is just the opening log.
  | plain
  // The oven's stain is cleaned, found gone and found again, so one edit could make a double.
  | stained_again
  // The inspection between those two stains has been skipped, so the log has a double already.
  | doubled
  // The first two tenancies are settled, so edits meet the refusals that protect a settlement.
  | settled
  // The first tenant has paid for a stain whose window now lies in the second tenancy.
  | passed_on
  // The second tenant has paid for a stain whose window now lies in the first tenancy.
  | passed_back
  // The first tenant has paid for the oven's stain. Its other entry now comes first, and lies in
  // the second tenancy, so only that payment keeps it from being charged again.
  | double_paid_for

fn Start.steps(self) -> List<Step> {
  match self {
    :plain => opening_steps
    :stained_again => opening_steps + [
      :tick(:oven, changeover, oven_stain, is_seen: false),
      :tick(:oven, during_second, oven_stain, is_seen: false),
      :repair(:oven, oven_stain, late_in_first, hundreds: 1),
      :find(:oven, during_second, Note {
        words: 0,
        spelling: :run_together,
        pricing: :quoted(hundreds: 1),
      }),
    ]
    :doubled => Start.stained_again.steps() + [:skip(:oven, changeover)]
    :settled => opening_steps + [:settle(first_tenancy, :half), :settle(second_tenancy, :in_full)]
    :passed_on => opening_steps + [
      :settle(first_tenancy, :half),
      :tick(:carpet, late_in_first, first_carpet_stain, is_seen: false),
      :tick(:carpet, changeover, first_carpet_stain, is_seen: false),
    ]
    :passed_back => opening_steps + [
      :settle(second_tenancy, :half),
      :tick(:carpet, changeover, second_carpet_stain, is_seen: true),
    ]
    :double_paid_for => Start.doubled.steps() + [
      :settle(first_tenancy, :half),
      :unrepair(:oven, oven_stain),
      :inspect(:oven, second_move_out, :worn),
      :tick(:oven, second_move_out, oven_stain, is_seen: true),
      :tick(:oven, early_in_first, oven_stain, is_seen: false),
      :inspect(:oven, changeover, :fair),
    ]
  }
}

pub fn opening_home(start: Start = :plain) -> Home {
  oven = inspected([], cost: 333.33)
  var home = home_with(
    [],
    [
      carpet(inspected([])),
      Fitting { id: 2, room: "Kitchen", name: "Oven", category: :appliance, items: [oven] },
    ],
  )

  for step in start.steps() {
    take_step(edit home, step) catch _ { panic("that's a fair step") }
  }

  home
}

pub fn home_after(steps: [Step], start: Start = :plain) -> Home {
  var home = opening_home(start)
  for step in steps {
    take_step(edit home, step) catch _ { continue }
  }

  home
}

// The log spans four and a half years, so the shorter of these lives run out within it.
pub type Life = Int where 1 <= it <= 12

// What the agency has set for each of the two categories, if anything, and for VAT.
pub data Terms { carpet: (Life, Curve)? = none, oven: (Life, Curve)? = none, vat_rate: VatRate = 0 }

pub fn Terms.policy(self) -> Policy {
  var policy = Policy { vat_rate: @vat_rate }
  if @carpet is some((life, curve)) { policy.rules[:carpet] = Rule { life, curve } }
  if @oven is some((life, curve)) { policy.rules[:appliance] = Rule { life, curve } }
  policy
}

// Both categories usually last eight years, in a straight line.
pub fn Terms.of(self, fitting: Fitting) -> (Life, Curve) {
  (if fitting.id == Spot.carpet.id { @carpet } else { @oven }) else (8, :straight)
}
