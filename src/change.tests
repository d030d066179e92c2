import ./random_case { random_land }

// Returns the changes' positions, by going round their list until each has been made.
fn going_round(changes: [Change], originals: [Name]) -> List<Size> {
  var formed = Set.of(originals), made = List<Size>()
  while made.size < changes.size {
    for at, change in changes {
      if made.has(at) or not change.old_plots().all(plot => formed.has(plot)) { continue }
      made.push(at)
      formed.extend(change.new_plots())
    }
  }

  made
}

test "an agenda gives the changes in the order of going round and round their list" (seed: u64) {
  file = random_land(seed)
  changes = file.divisions.map(each => Change.division(each))
    + file.mergers.map(each => Change.merger(each))
  var agenda = Agenda.new(changes, plot => file.plots.has(plot)), made = List<Size>()
  while agenda.next() is some(at) {
    made.push(at)
    agenda.note_made(changes[at])
  }

  expect made == going_round(changes, file.plots)
}
