import ./clerk {
  Bargain, Start, Step, Terms, Which, all_defects, first_tenancy, home_after, on, second_tenancy,
  take_step,
}
import ./home { Home }
import ./policy { Policy }
import ./statement { draft }

// What the draft has beside each of the home's defects.
fn suggestions(home: Home, position: Size, policy: Policy) -> Map<Id, Price?> {
  var found = Map<Id, Price?>()
  for entry in draft(home, position, policy, on(8)).entries {
    for line in entry.assessment.lines {
      is_unpriced =
        line.verdict == :damage and line.asked is none and not entry.assessment.had_worn_out
      found[line.defect.id] = if is_unpriced { none } else { line.charge }
    }
  }

  found
}

test "whatever a clerk does after settling, the revisions are just the suggestions that differ" (
  start: Start,
  bargain: Bargain,
  steps: List<Step>,
  terms: Terms,
) {
  id: Which = each(first_tenancy, second_tenancy)
  var home = home_after([:reopen(second_tenancy), :reopen(id)], start)
  then = suggestions(home, id, Policy {})
  take_step(edit home, :settle(id, bargain))
  expect revisions(draft(home, id, Policy {}, on(8))) == []

  for step in steps {
    if step is :reopen(_) { continue }
    take_step(edit home, step) catch _ { continue }
  }

  position = home.tenancies.position_of(id) else panic("a settled tenancy stays")
  now = suggestions(home, position, terms.policy())
  expected = all_defects(home)
    .map(it => (it.id, then.get(it.id) else some(0), now.get(it.id) else some(0)))
    .filter(it => it.1 != it.2)
  found = revisions(draft(home, position, terms.policy(), on(8)))
  expect found.map(it => (it.defect_id, it.then, it.now)).sorted_by(it => it.0)
    == expected.sorted_by(it => it.0)
}
