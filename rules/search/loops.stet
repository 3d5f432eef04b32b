// Picks the loops that are worth reporting.
import ../rules { RuleId }
import ./exploration { Exploration, Firing, StateId }

// The firings lead from the state back to it.
internal data Cycle { start: StateId, firings: List<Firing> }

// The rules of the loops that have been shown.
internal type LoopingRules { rules: Set<RuleId> }

internal fn LoopingRules.new() -> LoopingRules { LoopingRules { rules: Set() } }

internal fn LoopingRules.has(self, rule: RuleId) -> Bool { @rules.has(rule) }

// After the first, a loop is only shown if it has a rule that no earlier one had.
internal fn LoopingRules.admits(self, rules: [RuleId]) -> Bool {
  @rules.is_empty() or rules.any(rule => not @has(rule))
}

// Takes note of a loop with these rules, and returns whether to show it.
internal fn LoopingRules.admit(edit self, rules: [RuleId]) -> Bool {
  if not @admits(rules) { return false }
  @rules.extend(rules)
  true
}

// Returns a cycle for each rule that can fire endlessly and isn't in an earlier cycle.
//
// Rules that were blamed earlier are left out altogether. A rule that just follows a field
// which others keep flipping then isn't blamed for their loop.
internal fn find_loops(found: Exploration, blamed_earlier: Set<RuleId>) -> List<Cycle> {
  components =
    found.graph_of(firing => not blamed_earlier.has(firing.rule)).strongly_connected_components()

  var cycles = List<Cycle>(), blamed = Set<RuleId>()
  for state, component in components.labels {
    for first in found.firings_from(StateId(state)) {
      if components.labels[first.target] != component { continue }
      if blamed_earlier.has(first.rule) or blamed.has(first.rule) { continue }
      way_back = found.shortest_route(first.target, StateId(state), firing => {
        components.labels[firing.target] == component and not blamed_earlier.has(firing.rule)
      })

      firings = [first] + way_back
      for firing in firings { blamed.add(firing.rule) }
      cycles.push(Cycle { start: StateId(state), firings })
    }
  }

  cycles
}
