// What follows for whole runs of firings, given that each state's fate is right.
part of fates

// A state that's sure of an outcome can't leave what was explored, loop, or settle elsewhere.
internal proof fn sure_states_end_there(
  fates: Fates,
  found: Exploration,
  run: [StateId],
  outcome: StateId,
) {
  require fates.are_right(found), found.is_run(run), fates.of(run[0]).is_sure_of(outcome)

  claim found.firings[run[run.size - 1]] is not none
  claim run.size == 1 or run[0] != run[run.size - 1]
  claim if found.is_settled(run[run.size - 1]) { run[run.size - 1] == outcome }

  along_run(fates, found, run)
}

// With no faulty fate, no run comes back, and all that start together and settle end together.
internal proof fn no_fault_is_missed(fates: Fates, found: Exploration) {
  require fates.are_right(found), not fates.by_component.any(fate => fate.is_faulty())

  claim found.has_no_loop() and found.has_no_conflict()

  prove every run: List<StateId> {
    if found.is_run(run) { keeps_to_fate(fates, run) }
  } by {
    along_run(fates, found, run)
  }
}

spec fn keeps_to_fate(fates: Fates, run: [StateId]) -> Bool {
  labels = fates.components.labels
  run.size > 0 and run[0] < labels.size and run[run.size - 1] < labels.size and {
    (first, last) = (labels[run[0]], labels[run[run.size - 1]])
    first < fates.by_component.size
      and last < fates.by_component.size
      and fates.by_component[first].covers(fates.by_component[last])
      and (run.size == 1 or fates.by_component[first].may_loop or last < first)
  }
}

proof fn along_run(fates: Fates, found: Exploration, run: [StateId]) {
  require fates.are_right(found), found.is_run(run)

  claim keeps_to_fate(fates, run)

  if run.size > 1 { along_run(fates, found, run[..run.size - 1]) }
}
