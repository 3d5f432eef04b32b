// Finds the priorities that make a fork always take one of its branches.
//
// A priority only takes firings away, and never a state's last one. So a state that's sure of its
// outcome stays sure whatever is added, and it's enough to steer the fork to such a state.
import ../ranking { Precedence, Ranking }
import ../rules { RuleId }
import ./conflicts { Branch }
import ./exploration { Exploration, Firing, StateId, rules_of }
import ./fates { Fates }

// At each of the branch's firings, its rule is put over every other that might lead anywhere else.
//
// Unless a loop or the edge of the exploration is in reach, the first firing is enough. Otherwise a
// later one may need the opposite of an earlier priority, and then the result is none.
internal fn priorities_for(
  fork: StateId,
  branch: Branch,
  found: Exploration,
  fates: Fates,
  ranking: Ranking,
) -> List<Precedence>? {
  claim if result is some(pairs) { forces(pairs, fork, branch, found, fates, ranking) }

  var added = List<Precedence>(), state = fork
  for done, chosen in branch.firings {
    invariant state == state_before(done, fork, branch)
    invariant every at in 0..done { steers(added, at, fork, branch, found, fates, ranking) }

    if fates.of(state).is_sure_of(branch.outcome) { break }

    firings = found.firings_from(state)
    ready = still_ready(firings, ranking, added)
    if not ready.has(chosen.rule) { return none }

    strays = firings.filter(firing => {
      ready.has(firing.rule) and not fates.of(firing.target).is_sure_of(branch.outcome)
    })

    spec before = added
    rivals = strays.filter(stray => stray != chosen)
    added.extend(rivals.map(rival => Precedence { higher: chosen.rule, lower: rival.rule }))
    proof still_wait(before, added, ranking)

    state = chosen.target
  }

  added
}

// The pairs keep the record on the branch until it ends, or is sure of the branch's outcome.
spec fn forces(
  pairs: [Precedence],
  fork: StateId,
  branch: Branch,
  found: Exploration,
  fates: Fates,
  ranking: Ranking,
) -> Bool {
  any end in 0..=branch.firings.size {
    (end == branch.firings.size or is_sure(state_before(end, fork, branch), branch, fates))
      and every at in 0..end { steers(pairs, at, fork, branch, found, fates, ranking) }
  }
}

// Where the branch takes its firing at that position, each other firing is harmless or has to wait.
spec fn steers(
  pairs: [Precedence],
  at: Int,
  fork: StateId,
  branch: Branch,
  found: Exploration,
  fates: Fates,
  ranking: Ranking,
) -> Bool {
  state = state_before(at, fork, branch)
  0 <= at < branch.firings.size
    and state < found.firings.size
    and if found.firings[state] is some(firings) {
      every firing in firings {
        firing == branch.firings[at]
          or is_sure(firing.target, branch, fates)
          or pairs.any(pair => pair.higher == branch.firings[at].rule and pair.lower == firing.rule)
          or waits(firing.rule, firings, pairs, ranking)
      }
    }
}

// The first few pairs were enough to make the rule wait for another of the firings.
spec fn waits(rule: RuleId, firings: [Firing], pairs: [Precedence], ranking: Ranking) -> Bool {
  any count in 0..=pairs.size { not still_ready(firings, ranking, pairs[..count]).has(rule) }
}

proof fn still_wait(pairs: [Precedence], more: [Precedence], ranking: Ranking) {
  require pairs.is_prefix_of(more)

  claim every rule: RuleId {
    every firings: List<Firing> {
      if waits(rule, firings, pairs, ranking) { waits(rule, firings, more, ranking) }
    }
  }
}

spec fn state_before(at: Int, fork: StateId, branch: Branch) -> StateId {
  if 0 < at <= branch.firings.size { branch.firings[at - 1].target } else { fork }
}

spec fn is_sure(state: StateId, branch: Branch, fates: Fates) -> Bool {
  state < fates.components.labels.size
    and fates.components.labels[state] < fates.by_component.size
    and fates.of(state).is_sure_of(branch.outcome)
}

// Which of the rules that were ready together still are, once these priorities are added.
fn still_ready(firings: [Firing], ranking: Ranking, added: [Precedence]) -> Set<RuleId> {
  rules = rules_of(firings)
  if added.is_empty() or rules.size == 1 { return Set.of(rules) }
  extended = ranking.with_more(added) catch _ {
    panic("a priority is only added between rules that are ready together, so have none")
  }

  Set.of(extended.foremost(rules))
}
