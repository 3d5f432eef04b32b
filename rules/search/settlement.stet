// Finds the priorities that make a fork always take one of its branches.
//
// A priority only takes firings away, and never a state's last one. So a state that's sure of its
// outcome stays sure whatever is added, and it's enough to steer the fork to such a state.
import ../ranking { Ranking }
import ./conflicts { Branch }
import ./exploration { Exploration, StateId }
import ./fates { Fates }

// Returns pairs of a higher rule and a lower one. At each of the branch's firings, its rule is put
// over every other that might lead anywhere else.
//
// Unless a loop or the edge of the exploration is in reach, the first firing is enough. Otherwise a
// later one may need the opposite of an earlier priority, and then the result is none.
internal fn priorities_for(
  fork: StateId,
  branch: Branch,
  found: Exploration,
  fates: Fates,
  ranking: Ranking,
) -> List<(Int, Int)>? {
  var added = List<(Int, Int)>(), state = fork
  for chosen in branch.firings {
    if fates.of(state).is_sure_of(branch.outcome) { break }

    firings = found.firings_from(state)
    ready = still_ready(firings.map(firing => Size(firing.rule)), ranking, added)
    if not ready.has(chosen.rule) { return none }

    strays = firings.filter(firing => {
      ready.has(firing.rule) and not fates.of(firing.target).is_sure_of(branch.outcome)
    })

    for stray in strays {
      if stray != chosen { added.push((chosen.rule, stray.rule)) }
    }

    state = chosen.target
  }

  added
}

// Which of the rules that were ready together still are, once these priorities are added.
fn still_ready(rules: [Size], ranking: Ranking, added: [(Int, Int)]) -> Set<Size> {
  if added.is_empty() or rules.size == 1 { return Set.of(rules) }
  extended = ranking.with_more(added) catch _ {
    panic("a priority is only added between rules that are ready together, so have none")
  }

  Set.of(extended.foremost(rules))
}
