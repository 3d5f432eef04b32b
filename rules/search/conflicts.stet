// Picks the conflicts that are worth reporting.
//
// Most states with several outcomes just lead to another such state, by a rule that has no part in
// the conflict. A fork is where the outcome is decided: no firing that leaves it for good still has
// several outcomes. It's one state, unless a loop runs through it, and then it's that component.
import ../rules { RuleId }
import ./exploration { Exploration, Firing, StateId }
import ./fates { ComponentId, Fates }

// The firings lead from a fork's state to the settled state `outcome`.
internal data Branch { firings: List<Firing>, outcome: StateId }

// `rules` are the ones whose firing decides the outcome. Each branch leads to a different one.
internal data Fork { state: StateId, rules: List<RuleId>, branches: List<Branch>, news: News }

// Two rules that are in conflict, the lower number first.
internal type Dispute = (RuleId, RuleId)

// The pairs of rules that a fork is the first to set against each other, and the rules whose
// outcomes it's the first to show.
internal data News { pairs: List<Dispute> = [], shown_rules: List<RuleId> = [] }

// A firing that leaves a fork, and the only outcome that's known to follow it.
type Exit { from: StateId, firing: Firing, outcome: StateId }

// What has been reported so far.
internal type Disputes { pairs: Set<Dispute>, shown_rules: Set<RuleId> }

internal fn Disputes.new() -> Disputes { Disputes { pairs: Set(), shown_rules: Set() } }

internal fn Disputes.add(edit self, news: News) {
  @pairs.extend(news.pairs)
  @shown_rules.extend(news.shown_rules)
}

internal fn Disputes.has(self, pair: Dispute) -> Bool { @pairs.has(pair) }

// Returns the first fork for each pair of rules that isn't among the `earlier` disputes.
internal fn find_forks(found: Exploration, fates: Fates, earlier: Disputes) -> List<Fork> {
  if not fates.by_component.any(fate => fate.outcomes is :several) { return [] }

  nearness = nearness_to_outcomes(found)
  var forks = List<Fork>(), examined = Set<ComponentId>(), disputes = Disputes()
  for component in fates.components.labels {
    if fates.by_component[component].outcomes is not :several { continue }
    if not examined.add(component) { continue }
    exits = exits_of(component, found, fates) else continue
    (shown, news) = disputes.add_exits(exits, earlier) else continue
    rules = Set.of(exits.map(exit => exit.firing.rule)).keys().sorted()
    forks.push(Fork {
      state: shown[0].from,
      rules,
      branches: branches_of(shown, found, fates, nearness),
      news,
    })
  }

  forks
}

// The exits of a component that has several outcomes, or none if it isn't a fork. Two for each rule
// are enough to show every dispute, and a long loop could have thousands.
fn exits_of(component: ComponentId, found: Exploration, fates: Fates) -> List<Exit>? {
  var exits = List<Exit>(), kept = Map<RuleId, List<StateId>>()
  for from in fates.components.members(component).sorted() {
    for firing in found.firings_from(from) {
      if fates.components.labels[firing.target] == component { continue }
      match fates.of(firing.target).outcomes {
        :unseen => {}
        :several => return none
        :one(outcome) => {
          edit outcomes = kept.get_or_insert(firing.rule, [])
          if outcomes.size == 2 or outcomes.has(outcome) { continue }
          outcomes.push(outcome)
          exits.push(Exit { from, firing, outcome })
        }
      }
    }
  }

  exits
}

// Adds the pairs of rules that lead to different outcomes. If any is new, it returns the exits that
// are worth showing: the first new pair's, and those of rules that haven't been shown before.
// Showing them all would repeat so much that a report could grow with the cube of the rules.
fn Disputes.add_exits(edit self, exits: [Exit], earlier: Disputes) -> (List<Exit>, News)? {
  var first_new = List<Exit>(), news = News {}
  for position, exit in exits {
    for other in exits[..position] {
      if exit.outcome == other.outcome { continue }
      (a, b) = (exit.firing.rule, other.firing.rule)
      pair = (min(a, b), max(a, b))
      if earlier.pairs.has(pair) or not @pairs.add(pair) { continue }
      news.pairs.push(pair)
      if first_new.is_empty() { first_new = [other, exit] }
    }
  }

  if first_new.is_empty() { return none }
  var shown = List<Exit>()
  for exit in exits {
    rule = exit.firing.rule
    is_new = not earlier.shown_rules.has(rule) and @shown_rules.add(rule)
    if is_new { news.shown_rules.push(rule) }
    if is_new or first_new.has(exit) { shown.push(exit) }
  }

  (shown, news)
}

// A way to each of the exits' outcomes, from the state that the first exit leaves.
fn branches_of(exits: [Exit], found: Exploration, fates: Fates, nearness: [Size?]) -> List<Branch> {
  state = exits[0].from
  labels = fates.components.labels
  var branches = List<Branch>(), outcomes = Set<StateId>()
  for exit in exits {
    if not outcomes.add(exit.outcome) { continue }
    within =
      found.shortest_route(state, exit.from, firing => labels[firing.target] == labels[state])
    firings = within + [exit.firing] + route_to_outcome(exit.firing.target, found, nearness)
    branches.push(Branch { firings, outcome: exit.outcome })
  }

  branches
}

// Each state's place in a search backward from the settled states, if it leads to one. This one
// search serves all of the forks.
fn nearness_to_outcomes(found: Exploration) -> List<Size?> {
  var settled = List<Int>(), nearness = List<Size?>.filled(found.states.size, none)
  for state in 0..found.states.size {
    if found.is_settled(StateId(state)) { settled.push(state) }
  }

  for place, state in found.graph_of(_ => true).reversed().reachable(settled) {
    nearness[state] = place
  }

  nearness
}

// The fewest firings that settle a state which is known to have an outcome.
fn route_to_outcome(from: StateId, found: Exploration, nearness: [Size?]) -> List<Firing> {
  var route = List<Firing>(), state = from
  while not found.is_settled(state) {
    ways = found.firings_from(state).filter_map(firing => (try nearness[firing.target], firing))
    (_, firing) = ways.min_by(way => way.0) else panic("the state leads to an outcome")
    route.push(firing)
    state = firing.target
  }

  route
}
