// Facts about lists that statement.stet's proofs need. None of them is a rule in itself.
part of statement

proof fn placing_keeps_items(fittings: [Fitting]) {
  claim fittings
      .flat_map(fitting => fitting.items.map(item => place(item, fitting)))
      .map(placed => placed.item)
    == fittings.flat_map(fitting => fitting.items)
}

proof fn filtering_keeps_items(all: [Placed], tenancy: Tenancy) {
  claim all.filter(placed => was_let_with(placed.item, tenancy)).map(placed => placed.item)
    == all.map(placed => placed.item).filter(item => was_let_with(item, tenancy))
}

proof fn a_line_for_each_defect(lines: [Line], defects: [Defect], id: Id) {
  require lines.size == defects.size and every i, line in lines { line.defect == defects[i] }
  claim lines.count(line => line.defect.id == id) == defects.count(defect => defect.id == id)

  if lines.size > 0 { a_line_for_each_defect(lines[1..], defects[1..], id) }
}

proof fn lines_of_entries(entries: [Entry], id: Id) {
  require every entry in entries {
    entry.assessment.lines.count(line => line.defect.id == id)
      == times_logged(entry.placed.item, id)
  }

  claim entries.sum(entry => entry.assessment.lines.count(line => line.defect.id == id))
    == entries.map(entry => entry.placed.item).sum(item => times_logged(item, id))
}

proof fn let_items_are_fewer(items: [Item], tenancy: Tenancy, id: Id) {
  claim items.filter(item => was_let_with(item, tenancy)).sum(item => times_logged(item, id))
    <= items.sum(item => times_logged(item, id))
}

proof fn one_id_one_defect(items: [Item], a: Item, b: Item, on_a: Defect, on_b: Defect) {
  require items.has(a) and items.has(b) and a.defects.has(on_a) and b.defects.has(on_b)
  require on_a.id == on_b.id and items.sum(item => times_logged(item, on_a.id)) <= 1
  claim a == b and on_a == on_b
}
