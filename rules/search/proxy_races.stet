// Finds the starts for which a proxy can't stand in after all.
//
// If rules race over whether to assign a constant, they're in conflict on a record that has its
// proxy, but needn't be on one that has the constant already. Their conflict then hides an earlier
// one that the second record would show. So the states that lead to such a race are tried with the
// constant too, and no conflict is lost.
import ./classes { Classes, Code }
import ./exploration { Exploration, StateId }
import ./fates { Fates }
import ./machine { State }

// A slot, and a constant that may or may not replace its proxy there.
type Stake = (Size, Code)

// Those that haven't been found yet.
internal fn starts_without_proxy(
  found: Exploration,
  fates: Fates,
  classes: Classes,
) -> List<State> {
  var stakes_of = Map<Int, Set<Stake>>(), starts = List<State>()

  // A component comes after those that it leads to, so their stakes are known by then.
  for component, fate in fates.by_component {
    if fate.outcomes is not :several { continue }

    members = fates.components.members(component)
    var stakes = Set<Stake>()
    for state in members {
      for firing in found.firings_from(state) {
        if fates.of(firing.target).outcomes is :one(outcome) {
          stakes.extend(replacements(state, outcome, found, classes))
        } else if stakes_of.get(fates.components.labels[firing.target]) is some(later) {
          stakes.add_all(later)
        }
      }
    }

    if stakes.is_empty() { continue }
    for state in members {
      for (slot, constant) in stakes {
        var start = copy found.states.key_at(state)
        start[slot] = constant
        if not found.states.has(start) { starts.push(start) }
      }
    }

    stakes_of[component] = stakes
  }

  starts
}

// The constants that the outcome has where the state has their proxies.
fn replacements(
  state: StateId,
  outcome: StateId,
  found: Exploration,
  classes: Classes,
) -> List<Stake> {
  before = found.states.key_at(state)
  var stakes = List<Stake>()
  for slot, code in found.states.key_at(outcome) {
    if code != before[slot] and classes.proxies[slot].get(code) == before[slot] {
      stakes.push((slot, code))
    }
  }

  stakes
}
