// What follows for whole runs of firings, given that the check holds at each state.
part of assurance

spec fn is_vouched_for(
  state: Int,
  found: Exploration,
  results: [StateId?],
  heights: [Height],
  ranking: Ranking,
  order: Order,
) -> Bool {
  0 <= state < found.firings.size
    and state < results.size
    and found.firings[state] is some(firings)
    and is_sound_at(state, firings, results, heights, ranking, order)
}

spec fn is_sound_at(
  state: Int,
  firings: [Firing],
  results: [StateId?],
  heights: [Height],
  ranking: Ranking,
  order: Order,
) -> Bool {
  0 <= state < results.size
    and (not firings.is_empty() or (results[state] is some(end) and end == state))
    and every firing in firings {
      keeps_result = firing.target < results.size and results[firing.target] == results[state]
      goes_down =
        max(state, firing.target) < heights.size and heights[firing.target] < heights[state]
      (has_to_wait(firing, firings, order.ranking) or keeps_result)
        and (has_to_wait(firing, firings, ranking)
          or results[state] is none
          or (keeps_result and goes_down))
    }
}

proof fn along_intended_run(
  run: [StateId],
  found: Exploration,
  results: [StateId?],
  heights: [Height],
  ranking: Ranking,
  order: Order,
) {
  require every state in 0..found.firings.size {
    is_vouched_for(state, found, results, heights, ranking, order)
  }

  require is_run_under(order.ranking, run, found)

  claim results[run[0]] == results[run[run.size - 1]]

  if run.size > 1 {
    along_intended_run(run[..run.size - 1], found, results, heights, ranking, order)
  }
}

proof fn along_allowed_run(
  run: [StateId],
  found: Exploration,
  results: [StateId?],
  heights: [Height],
  ranking: Ranking,
  order: Order,
) {
  require every state in 0..found.firings.size {
    is_vouched_for(state, found, results, heights, ranking, order)
  }

  require is_run_under(ranking, run, found), results[run[0]] is not none
  require heights.size == found.firings.size

  claim results[run[0]] == results[run[run.size - 1]]
  claim every at in 0..run.size - 1 { heights[run[run.size - 1]] < heights[run[at]] }

  if run.size > 1 {
    along_allowed_run(run[..run.size - 1], found, results, heights, ranking, order)
  }
}
