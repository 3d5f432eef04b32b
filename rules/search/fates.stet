// Works out what can become of each state that was explored.
import graph { Components }
import ./exploration { Exploration, StateId }

// The settled states that a state is known to lead to.
internal type Outcomes = unseen | one(StateId) | several

internal data Fate {
  outcomes: Outcomes = :unseen,
  may_loop: Bool = false,
  may_leave_explored: Bool = false,
}

internal fn Fate.is_faulty(self) -> Bool { @may_loop or @outcomes is :several }

// Whether every order of firing ends in this outcome.
internal fn Fate.is_sure_of(self, outcome: StateId) -> Bool {
  @outcomes == :one(outcome) and not @may_loop and not @may_leave_explored
}

// The fate of a state that can go either way.
fn Fate.or_else(self, other: Fate) -> Fate {
  outcomes: Outcomes = if @outcomes is :unseen {
    other.outcomes
  } else if other.outcomes is :unseen or other.outcomes == @outcomes {
    @outcomes
  } else {
    :several
  }

  Fate {
    outcomes,
    may_loop: @may_loop or other.may_loop,
    may_leave_explored: @may_leave_explored or other.may_leave_explored,
  }
}

// States that lead to each other form a component, and have the same fate.
internal data Fates { components: Components, by_component: List<Fate> }

internal fn Fates.new(found: Exploration) -> Fates {
  components = found.graph_of(_ => true).strongly_connected_components()

  // A component comes after those that it leads to, so their fates are known by then.
  var by_component = List<Fate>()
  for component in 0..components.count {
    var fate = Fate {}
    for state in components.members(component) {
      if found.firings[state] is none { fate.may_leave_explored = true }
      if found.is_settled(state) { fate.outcomes = :one(state) }
      for firing in found.firings_from(state) {
        next = components.labels[firing.target]
        if next == component {
          fate.may_loop = true
        } else {
          fate = fate.or_else(by_component[next])
        }
      }
    }

    by_component.push(fate)
  }

  Fates { components, by_component }
}

internal fn Fates.of(self, state: StateId) -> Fate { @by_component[@components.labels[state]] }
