// Works out what can become of each state that was explored.
part fate_lemmas

import graph { Components }
import ./exploration { Exploration, StateId }

// The settled states that a state is known to lead to.
internal type Outcomes = unseen | one(StateId) | several

internal data Fate {
  outcomes: Outcomes = :unseen,
  may_loop: Bool = false,
  may_leave_explored: Bool = false,
}

internal fn Fate.is_faulty(self) -> Bool { @may_loop or @outcomes is :several }

// Whether every order of firing ends in this outcome.
internal fn Fate.is_sure_of(self, outcome: StateId) -> Bool {
  @outcomes == :one(outcome) and not @may_loop and not @may_leave_explored
}

// All that the other fate allows for, this one does too.
spec fn Fate.covers(self, other: Fate) -> Bool {
  (other.outcomes is :unseen or other.outcomes == @outcomes or @outcomes is :several)
    and (@may_loop or not other.may_loop)
    and (@may_leave_explored or not other.may_leave_explored)
}

// The fate of a state that can go either way.
fn Fate.or_else(self, other: Fate) -> Fate {
  claim result.covers(self) and result.covers(other)

  outcomes: Outcomes = if @outcomes is :unseen {
    other.outcomes
  } else if other.outcomes is :unseen or other.outcomes == @outcomes {
    @outcomes
  } else {
    :several
  }

  Fate {
    outcomes,
    may_loop: @may_loop or other.may_loop,
    may_leave_explored: @may_leave_explored or other.may_leave_explored,
  }
}

// A component's position in `Fates.by_component`.
internal type ComponentId = u32

// States that lead to each other form a component, and have the same fate.
internal data Fates { components: Components, by_component: List<Fate> }

// The graph library lists each state among its component's members. It has no claim that says so.
internal spec fn lists_every_state(components: Components) -> Bool {
  every state, label in components.labels {
    label < components.count and components.members(label).any(member => member == state)
  }
}

// Each state's fate allows for all that can happen on it.
internal spec fn Fates.are_right(self, found: Exploration) -> Bool {
  @components.labels.size == found.firings.size and every state, label in @components.labels {
    label < @by_component.size
      and accounts_for(@by_component[label], label, state, found, @components.labels, @by_component)
  }
}

spec fn accounts_for(
  fate: Fate,
  component: Int,
  state: Int,
  found: Exploration,
  labels: [ComponentId],
  fates: [Fate],
) -> Bool {
  0 <= state < found.firings.size and match found.firings[state] {
    none => fate.may_leave_explored
    some(firings) => {
      (not firings.is_empty()
          or fate.outcomes is :several
          or (fate.outcomes is :one(end) and end == state))
        and every firing in firings {
          accounts_for_firing(fate, component, firing.target, labels, fates)
        }
    }
  }
}

// A firing either stays in its component, which then may loop, or goes to an earlier one.
spec fn accounts_for_firing(
  fate: Fate,
  component: Int,
  target: StateId,
  labels: [ComponentId],
  fates: [Fate],
) -> Bool {
  target < labels.size
    and if labels[target] == component {
      fate.may_loop
    } else {
      labels[target] < component
        and labels[target] < fates.size
        and fate.covers(fates[labels[target]])
    }
}

internal fn Fates.new(found: Exploration) -> Fates {
  claim if lists_every_state(result.components) { result.are_right(found) }

  components = found.graph_of(_ => true).strongly_connected_components()

  // A component comes after those that it leads to, so their fates are known by then.
  var by_component = List<Fate>()
  for component in 0..components.count {
    invariant by_component.size == component
    invariant if lists_every_state(components) {
      every state, label in components.labels {
        if label < component {
          accounts_for(by_component[label], label, state, found, components.labels, by_component)
        }
      }
    }

    var fate = Fate {}
    members = components.members(component)
    for done, state in members {
      invariant every earlier in members[..done] {
        accounts_for(fate, component, earlier, found, components.labels, by_component)
      }

      fate = fate.or_else(fate_of(state, found, components.labels, by_component))
    }

    by_component.push(fate)
  }

  Fates { components, by_component }
}

// What a state adds to the fate of its component, which is the first whose fate isn't `known`.
fn fate_of(state: StateId, found: Exploration, labels: [ComponentId], known: [Fate]) -> Fate {
  claim accounts_for(result, known.size, state, found, labels, known)

  firings = found.firings[state] else return Fate { may_leave_explored: true }
  if firings.is_empty() { return Fate { outcomes: :one(state) } }

  var fate = Fate {}
  for firing in firings {
    next = labels[firing.target]
    fate = fate.or_else(if next == known.size { Fate { may_loop: true } } else { known[next] })
  }

  fate
}

internal fn Fates.of(self, state: StateId) -> Fate { @by_component[@components.labels[state]] }
