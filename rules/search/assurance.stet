// Checks that a ranking keeps every state of a finished exploration to its intended result. It
// shares nothing with the choosing of the priorities, and takes no proposed result on trust.
part assurance_lemmas

import graph { Graph }
import ../order { Order }
import ../ranking { Ranking }
import ./exploration { Exploration, Firing, StateId }

// A number for each state that goes down with each firing, unless the firing is on a cycle.
type Height = u32

spec fn has_to_wait(firing: Firing, firings: [Firing], ranking: Ranking) -> Bool {
  firings.any(other => ranking.is_over(other.rule, firing.rule))
}

// One or more states, each reached from the one before by a firing that needn't wait.
spec fn is_run_under(ranking: Ranking, run: [StateId], found: Exploration) -> Bool {
  run.size > 0 and run.all(state => state < found.firings.size) and every at in 1..run.size {
    found.firings[run[at - 1]] is some(firings) and any firing in firings {
      firing.target == run[at] and not has_to_wait(firing, firings, ranking)
    }
  }
}

// The run doesn't come back to a state that it has passed, and if it settles then it's at `end`.
spec fn heads_for(end: StateId, run: [StateId], found: Exploration) -> Bool {
  run.size > 0 and {
    last = run[run.size - 1]
    last < found.firings.size
      and (last == end or not found.is_settled(last))
      and every at in 0..run.size - 1 { run[at] != last }
  }
}

// Where a state's intended run settles, each run that the ranking allows from it heads there.
internal spec fn keeps_intentions(found: Exploration, ranking: Ranking, order: Order) -> Bool {
  every intended: List<StateId> {
    every run: List<StateId> {
      if is_run_under(order.ranking, intended, found)
          and found.is_settled(intended[intended.size - 1])
          and is_run_under(ranking, run, found)
          and run[0] == intended[0] {
        heads_for(intended[intended.size - 1], run, found)
      }
    }
  }
}

// Each state has one end, and each run that the ranking allows from it heads there.
internal spec fn has_one_end_each(found: Exploration, ranking: Ranking) -> Bool {
  every start in 0..found.firings.size {
    any end: StateId {
      every run: List<StateId> {
        if is_run_under(ranking, run, found) and run[0] == start { heads_for(end, run, found) }
      }
    }
  }
}

// `results` proposes where each state's intended run settles.
internal fn is_assured(
  found: Exploration,
  results: [StateId?],
  ranking: Ranking,
  order: Order,
) -> Bool {
  claim if result {
    found.is_complete() and keeps_intentions(found, ranking, order)
  }

  claim if result and results.all(each => each is not none) { has_one_end_each(found, ranking) }

  allowed = Graph.filled_by(found.firings.size, (edges, state) => {
    for firing in unhindered(found.firings_from(StateId(state)), ranking) {
      edges.add(firing.target)
    }
  })

  heights = allowed.strongly_connected_components().labels
  for state, firings in found.firings {
    invariant every earlier in 0..state {
      is_vouched_for(earlier, found, results, heights, ranking, order)
    }

    known = firings else return false
    if not holds_at(state, known, results, heights, ranking, order) { return false }
  }

  prove every run: List<StateId> {
    if is_run_under(order.ranking, run, found) { results[run[0]] == results[run[run.size - 1]] }
  } by {
    along_intended_run(run, found, results, heights, ranking, order)
  }

  prove every run: List<StateId> {
    if is_run_under(ranking, run, found) and results[run[0]] is some(end) {
      heads_for(end, run, found)
    }
  } by {
    along_allowed_run(run, found, results, heights, ranking, order)
  }

  true
}

// An intended firing keeps its state's result, or lack of one. If there is one, so does each firing
// that the ranking allows, and it also goes down in height, so that no run can come back.
fn holds_at(
  state: Size,
  firings: [Firing],
  results: [StateId?],
  heights: [Height],
  ranking: Ranking,
  order: Order,
) -> Bool {
  claim if result {
    is_sound_at(state, firings, results, heights, ranking, order)
  }

  own = results[state]
  if firings.is_empty() { return own is some(end) and end == state }

  unhindered(firings, order.ranking).all(firing => results[firing.target] == own)
    and (own is none or unhindered(firings, ranking).all(firing => {
      results[firing.target] == own and heights[firing.target] < heights[state]
    }))
}

// The firings that needn't wait for one of the others.
fn unhindered(firings: [Firing], ranking: Ranking) -> List<Firing> {
  claim every firing in firings { result.has(firing) or has_to_wait(firing, firings, ranking) }

  ready = Set.of(ranking.foremost(firings.map(firing => firing.rule)))
  firings.filter(firing => ready.has(firing.rule))
}
