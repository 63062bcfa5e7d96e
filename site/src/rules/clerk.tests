// A clerk who does things at random to a small home, by the same calls as the page.
import ./amendment { Amendment, Answer, amend }
import ./defect { Defect, Kind, Remedy, Repair }
import ./examples { carpet, day, home_with, inspected }
import ./fitting { Fitting }
import ./home { Home, Visit }
import ./item { Grade }
import ./policy { Curve, Policy, Rule }
import ./settling { Agreement, Offer, reopen, settle }
import ./statement { draft }
import ./tenancy { Tenancy }
import ./units { Day, Money, Name, Price }
import ./vat { VatRate }

// With few days to choose from, visits, repairs and changeovers often fall on the same one.
pub type When = Int where 0 <= it <= 8
pub type Hundreds = Int where 0 <= it <= 9
pub type Which = Int where 0 <= it <= 5

// These are the two fittings' ids.
pub table Spot | id: Int {
  carpet       | 1
  oven         | 2
}

pub type Pricing = unpriced | quoted(Hundreds) | beyond_repair

pub table Spelling | text: Str {
  spaced           | "Mark "
  run_together     | "mark"
  dotted           | "M.A.R.K. "
  broken           | "Ma rk-"
}

// Defects with the same `words` have the same description, however it's spelled.
pub data Note { words: Which, spelling: Spelling = :spaced, kind: Kind = :stain, pricing: Pricing }

// How much of each suggestion is agreed.
pub type Bargain = in_full | half | waived | first_waived

fn Bargain.amount(self, position: Int, suggested: Money) -> Money {
  match self {
    :in_full => suggested
    :half => Money.units(suggested.units / 2)
    :waived => 0
    :first_waived => if position == 0 { 0 } else { suggested }
  }
}

pub type Step =
  | inspect(Spot, When, Grade)
  | skip(Spot, When)
  | find(Spot, When, Note)
  | tick(Spot, When, Which, Bool)
  | describe(Spot, Which, Note)
  | repair(Spot, Which, When, Hundreds)
  | unrepair(Spot, Which)
  | fail_repair(Spot, Which)
  | restore_repair(Spot, Which)
  | delete_defect(Spot, Which)
  | replace(Spot, When, Hundreds)
  | unreplace(Spot)
  | take_out(Spot, When?)
  | correct_latest(Spot, When, Hundreds)
  | move_visit(When, When)
  | delete_visit(When)
  | let_home(Which, When, When?)
  | delete_tenancy(Which)
  | settle(Which, Bargain)
  | reopen(Which)

pub fn on(when: When) -> Day {
  day("2020-01-01").plus_days(200 * when) else panic("that's a near date")
}

fn price(hundreds: Hundreds) -> Price { Price.units(hundreds * 10_000) }

fn Note.description(self) -> Name { "{@spelling.text}{@words}" }

// This tells the models which words the clerk meant, without reading them as the rules do.
pub fn has_same_note(a: Defect, b: Defect) -> Bool {
  a.description.bytes.last() == b.description.bytes.last()
}

fn Note.remedy(self) -> Remedy {
  match @pricing {
    :unpriced => :unpriced
    :quoted(hundreds) => :quoted(price(hundreds))
    :beyond_repair => :beyond_repair
  }
}

pub fn all_defects(home: Home) -> List<Defect> {
  home.fittings.flat_map(fitting => fitting.items).flat_map(item => item.defects)
}

// A new defect gets the lowest id that's free, so that later steps often name it.
fn free_id(home: Home) -> Int {
  defects = all_defects(home)
  var id = 0
  while defects.any(defect => defect.id == id) { id += 1 }
  id
}

fn amend_and_answer(edit home: Home, amendment: Amendment, was_there: Bool) {
  var answers = List<Answer>()
  while amend(edit home, amendment, answers) is some(question) {
    answers.push(Answer { question, was_there })
  }
}

// This is done on the last day, under the usual rules.
fn settle_by(edit home: Home, id: Which, bargain: Bargain) {
  position = home.tenancies.position_of(id) else return
  charged = draft(home, position, Policy {}, on(8)).charged()
  agreements = List.filled_by(charged.size, i => Agreement {
    defect_id: charged[i].id,
    amount: bargain.amount(i, charged[i].line.charge),
  })

  settle(edit home, id, Offer { day: on(8), agreements }, Policy {}, :gbp, on(8), _ => [])
}

// `was_there` is the clerk's answer to any question that the step raises.
pub fn take_step(edit home: Home, step: Step, was_there: Bool = false) {
  home.change(changed => make_edit(edit changed, step, was_there))
}

fn make_edit(edit home: Home, step: Step, was_there: Bool) {
  match step {
    :inspect(spot, when, grade) => {
      if home.visit_on(on(when)) is none { home.add_visit(Visit { date: on(when) }) }
      home.grade(spot.id, on(when), grade)
    }
    :skip(spot, when) => home.skip(spot.id, on(when))
    :find(spot, when, note) => {
      defect = Defect {
        id: free_id(home),
        kind: note.kind,
        description: note.description(),
        seen: [on(when)],
        remedy: note.remedy(),
      }

      amend_and_answer(edit home, :add_defect(spot.id, defect), was_there)
    }
    :tick(spot, when, id, true) =>
      amend_and_answer(edit home, :tick(spot.id, on(when), id), was_there)
    :tick(spot, when, id, false) => home.tick(spot.id, on(when), id, false)
    :describe(spot, id, note) =>
      home.describe_defect(spot.id, id, note.description(), note.kind, note.remedy())
    :repair(spot, id, when, hundreds) => {
      repair = Repair { date: on(when), cost: price(hundreds) }
      amend_and_answer(edit home, :set_repair(spot.id, id, repair), was_there)
    }
    :unrepair(spot, id) => amend_and_answer(edit home, :set_repair(spot.id, id, none), was_there)
    :fail_repair(spot, id) => amend_and_answer(edit home, :fail_repair(spot.id, id), was_there)
    :restore_repair(spot, id) => {
      defect = all_defects(home).first_where(it => it.id == id) else return
      home.restore_repair(spot.id, id, defect.failed_repairs.first() else return)
    }
    :delete_defect(spot, id) => home.remove_defect(spot.id, id)
    :replace(spot, when, hundreds) => home.replace(spot.id, on(when), price(hundreds))
    :unreplace(spot) => amend_and_answer(edit home, :unreplace(spot.id), was_there)
    :take_out(spot, when) =>
      home.change_fitting(spot.id, fitting => fitting.set_removed(when.map(it => on(it))))
    :correct_latest(spot, when, hundreds) => home.change_fitting(spot.id, fitting => {
      fitting.correct_item(fitting.items.size - 1, on(when), price(hundreds))
    })
    :move_visit(from, to) =>
      amend_and_answer(edit home, :correct_visit(on(from), Visit { date: on(to) }), was_there)
    :delete_visit(when) => home.remove_visit(on(when))
    :let_home(id, start, end) => {
      tenancy = Tenancy { id, tenant: "Tenant {id}", start: on(start), end: end.map(it => on(it)) }
      home.tenancies.save(tenancy)
    }
    :delete_tenancy(id) => home.tenancies.remove(id)
    :settle(id, bargain) => settle_by(edit home, id, bargain)
    :reopen(id) => reopen(edit home, id)
  }
}

// Starting from a full log means that most runs have something to charge for. The carpet gets a
// quoted stain in each of two tenancies. The oven gets one with no price, and is ruined later. It
// isn't inspected after that, so it can be taken out or replaced.
const opening_steps: List<Step> = [
  :let_home(0, 0, 3),
  :let_home(1, 3, 5),
  :let_home(2, 6, none),
  :inspect(:carpet, 0, :good),
  :inspect(:carpet, 2, :good),
  :find(:carpet, 2, Note { words: 0, pricing: :quoted(4) }),
  :inspect(:carpet, 3, :good),
  :inspect(:carpet, 5, :fair),
  :find(:carpet, 5, Note { words: 1, pricing: :quoted(5) }),
  :inspect(:carpet, 6, :fair),
  :inspect(:carpet, 7, :fair),
  :inspect(:carpet, 8, :worn),
  :inspect(:oven, 0, :as_new),
  :inspect(:oven, 1, :good),
  :find(:oven, 1, Note { words: 0, pricing: :unpriced }),
  :inspect(:oven, 3, :fair),
  :inspect(:oven, 4, :worn),
  :find(:oven, 4, Note { words: 1, pricing: :beyond_repair }),
]

// Random steps would seldom bring a stain back after its repair, or pass a settled one to another
// tenant, so a log can start out that way.
pub type Start =
  | plain
  | stained_again
  | doubled
  | settled
  | passed_on
  | passed_back
  | double_paid_for

// The oven's first stain is cleaned, found gone, and then found again.
const restaining_steps: List<Step> = [
  :tick(:oven, 3, 2, false),
  :tick(:oven, 4, 2, false),
  :repair(:oven, 2, 2, 1),
  :find(:oven, 4, Note { words: 0, spelling: :run_together, pricing: :quoted(1) }),
]

// The carpet's first stain now falls in the second tenancy.
const passing_on_steps: List<Step> = [:tick(:carpet, 2, 0, false), :tick(:carpet, 3, 0, false)]

// The first tenant pays for the oven's stain. Its second entry is left as the one that came first,
// in the second tenancy.
const paying_steps: List<Step> = [
  :settle(0, :half),
  :unrepair(:oven, 2),
  :inspect(:oven, 5, :worn),
  :tick(:oven, 5, 2, true),
  :tick(:oven, 1, 2, false),
]

fn Start.steps(self) -> List<Step> {
  match self {
    :plain => opening_steps
    :stained_again => opening_steps + restaining_steps
    :doubled => opening_steps + restaining_steps + [:skip(:oven, 3)]
    :settled => opening_steps + [:settle(0, :half), :settle(1, :in_full)]
    :passed_on => opening_steps + [:settle(0, :half)] + passing_on_steps
    :passed_back => opening_steps + [:settle(1, :half), :tick(:carpet, 3, 1, true)]
    :double_paid_for => Start.doubled.steps() + paying_steps + [:inspect(:oven, 3, :fair)]
  }
}

pub fn opening_home(start: Start = :plain) -> Home {
  oven = inspected([], cost: 333.33)
  var home = home_with(
    [],
    [
      carpet(inspected([])),
      Fitting { id: 2, room: "Kitchen", name: "Oven", category: :appliance, items: [oven] },
    ],
  )

  for step in start.steps() {
    take_step(edit home, step) catch _ { panic("that's a fair step") }
  }

  home
}

pub fn home_after(steps: [Step], start: Start = :plain) -> Home {
  var home = opening_home(start)
  for step in steps {
    take_step(edit home, step) catch _ { continue }
  }

  home
}

// The log spans four and a half years, so the shorter of these lives run out within it.
pub type Life = Int where 1 <= it <= 12

// What the agency has set for each of the two categories, if anything, and for VAT.
pub data Terms { carpet: (Life, Curve)? = none, oven: (Life, Curve)? = none, vat_rate: VatRate = 0 }

pub fn Terms.policy(self) -> Policy {
  var policy = Policy { vat_rate: @vat_rate }
  if @carpet is some((life, curve)) { policy.rules[:carpet] = Rule { life, curve } }
  if @oven is some((life, curve)) { policy.rules[:appliance] = Rule { life, curve } }
  policy
}

// Both categories usually last eight years, in a straight line.
pub fn Terms.of(self, fitting: Fitting) -> (Life, Curve) {
  (if fitting.id == Spot.carpet.id { @carpet } else { @oven }) else (8, :straight)
}
