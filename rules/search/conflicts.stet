// Picks the conflicts that are worth reporting.
//
// Most states with several outcomes just lead to another such state, by a rule that has no part in
// the conflict. A fork is where the outcome is decided: no firing that leaves it for good still has
// several outcomes. It's one state, unless a loop runs through it, and then it's that component.
import ./exploration { Exploration, Firing, StateId }
import ./fates { Fates }

// The firings lead from a fork's state to the settled state `outcome`.
internal data Branch { firings: List<Firing>, outcome: StateId }

// `rules` are the ones whose firing decides among the branches, each of which has its own outcome.
internal data Fork { state: StateId, rules: List<Size>, branches: List<Branch> }

// A firing that leaves a fork, and the only outcome that's known to follow it.
type Exit { from: StateId, firing: Firing, outcome: StateId }

// Returns the first fork for each pair of rules that isn't yet in `disputes`, and adds the pair.
internal fn find_forks(
  found: Exploration,
  fates: Fates,
  edit disputes: Set<(u32, u32)>,
) -> List<Fork> {
  var chosen = List<List<Exit>>(), examined = Set<u32>()
  for component in fates.components.labels {
    if fates.by_component[component].outcomes is not :several { continue }
    if not examined.add(component) { continue }
    exits = exits_of(component, found, fates) else continue
    if add_disputes(exits, edit disputes) { chosen.push(exits) }
  }

  if chosen.is_empty() { return [] }
  nearness = nearness_to_outcomes(found)
  chosen.map(exits => fork_of(exits, found, fates, nearness))
}

// The exits of a component that has several outcomes, or none if it isn't a fork. Two for each rule
// are enough to show every dispute, and a long loop could have thousands.
fn exits_of(component: u32, found: Exploration, fates: Fates) -> List<Exit>? {
  var exits = List<Exit>(), kept = Map<u32, List<StateId>>()
  for from in fates.components.members(component).sorted() {
    for firing in found.firings_from(from) {
      if fates.components.labels[firing.target] == component { continue }
      match fates.of(firing.target).outcomes {
        :unseen => {}
        :several => return none
        :one(outcome) => {
          edit outcomes = kept.get_or_insert(firing.rule, [])
          if outcomes.size == 2 or outcomes.has(outcome) { continue }
          outcomes.push(outcome)
          exits.push(Exit { from, firing, outcome })
        }
      }
    }
  }

  exits
}

// Adds each pair of rules that lead to different outcomes, and returns whether any was new.
fn add_disputes(exits: [Exit], edit disputes: Set<(u32, u32)>) -> Bool {
  known = disputes.size
  for position, exit in exits {
    for other in exits[..position] {
      (a, b) = (exit.firing.rule, other.firing.rule)
      if exit.outcome != other.outcome { disputes.add((min(a, b), max(a, b))) }
    }
  }

  disputes.size > known
}

fn fork_of(exits: [Exit], found: Exploration, fates: Fates, nearness: [Size?]) -> Fork {
  state = exits[0].from
  labels = fates.components.labels
  var branches = List<Branch>(), outcomes = Set<StateId>()
  for exit in exits {
    if not outcomes.add(exit.outcome) { continue }
    within =
      found.shortest_route(state, exit.from, firing => labels[firing.target] == labels[state])
    firings = within + [exit.firing] + route_to_outcome(exit.firing.target, found, nearness)
    branches.push(Branch { firings, outcome: exit.outcome })
  }

  Fork { state, rules: Set.of(exits.map(exit => Size(exit.firing.rule))).keys().sorted(), branches }
}

// Each state's place in a search backward from the settled states, if it leads to one. This one
// search serves all of the forks.
fn nearness_to_outcomes(found: Exploration) -> List<Size?> {
  var settled = List<Int>(), nearness = List<Size?>.filled(found.states.size, none)
  for state in 0..found.states.size {
    if found.is_settled(u32(state)) { settled.push(state) }
  }

  for place, state in found.graph_of(_ => true).reversed().reachable(settled) {
    nearness[state] = place
  }

  nearness
}

// The fewest firings that settle a state which is known to have an outcome.
fn route_to_outcome(from: StateId, found: Exploration, nearness: [Size?]) -> List<Firing> {
  var route = List<Firing>(), state = from
  while not found.is_settled(state) {
    ways = found.firings_from(state).filter_map(firing => (try nearness[firing.target], firing))
    (_, firing) = ways.min_by(way => way.0) else panic("the state leads to an outcome")
    route.push(firing)
    state = firing.target
  }

  route
}
