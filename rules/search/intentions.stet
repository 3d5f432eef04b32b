// Follows the intended run of each state that was explored. The earliest rule that can fire never
// has to wait, so its firing is always among those that the exploration found.
import ../order { Order }
import ./exploration { Exploration, Firing, StateId }

// `firings` has each state's intended firing. `results` has where its intended run settles, or none
// if that loops or leaves what was explored. `loops` has a state on each loop of those runs.
internal type Intentions {
  internal readonly firings: List<Firing?>,
  internal readonly results: List<StateId?>,
  internal readonly loops: List<StateId>,
}

internal fn Intentions.new(found: Exploration, order: Order) -> Intentions {
  firings = List.filled_by<Firing?>(found.states.size, state => {
    found.firings_from(StateId(state)).min_by(firing => order.places[firing.rule])
  })

  // Each run is followed until it meets one that's known. If that's itself, it has found a loop.
  var results = List<StateId?>.filled(firings.size, none), loops = List<StateId>()
  var reached_from = List<StateId?>.filled(firings.size, none)
  for start in 0..firings.size {
    var path = List<StateId>(), state = StateId(start)
    while reached_from[state] is none and firings[state] is some(firing) {
      reached_from[state] = StateId(start)
      path.push(state)
      state = firing.target
    }

    if found.is_settled(state) { results[state] = state }
    if reached_from[state] == StateId(start) { loops.push(state) }
    for passed in path { results[passed] = results[state] }
  }

  Intentions { firings, results, loops }
}

// The firings of a state's intended run, until it stops or comes back to a state that it passed.
internal fn Intentions.run_from(self, start: StateId) -> List<Firing> {
  var run = List<Firing>(), passed = Set<StateId>(), state = start
  while passed.add(state) and @firings[state] is some(firing) {
    run.push(firing)
    state = firing.target
  }

  run
}
