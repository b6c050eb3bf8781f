// The rules about a measure's name and unit.
part of state

fn corrects_as_lead(before: State, after: State, tx: Tx) -> Bool {
  after.measures.all_changes(before.measures, (_, old_row, new_row) => {
    old_row is none or (new_row is not none and tx.role >= Role.lead.rank())
  })
}

fn keeps_measures_apart(before: State, after: State) -> Bool {
  after.measures.all_changes(before.measures, (id, _, row) => {
    measure = row else return true
    not after.is_measure_name_taken(measure.name, other_than: id)
  })
}

// A condition has only its measure's number. So another unit would move it, and another name would
// change what it measures. Even case can do that, as from MW to mW.
fn keeps_measures_in_use(before: State, after: State) -> Bool {
  after.measures.all_changes(before.measures, (id, old_row, new_row) => {
    (some(was), some(measure)) = (old_row, new_row) else return true
    measure == was or not after.has_condition_on(id)
  })
}
