// Shares the budget among the groups, and explores each.
import ../report { Report, Verdict }
import ../rule_set { RuleSet }
import ./classes { classes_of }
import ./exploration { Exploration, explore }
import ./fates { Fates }
import ./groups { Group, groups_of }
import ./machine { Machine }

// The smallest groups go first, and each may use an equal share of what's left. So one that's too
// large to finish can't starve the others, and gets whatever they didn't need.
pub fn examine(rule_set: RuleSet, budget: Int) -> Report {
  groups = groups_of(rule_set)
  var summaries = Map<Size, report.Group>(), left = budget
  for done, number in smallest_first(rule_set, groups) {
    group = groups[number]
    found = explore(Machine(rule_set, group), rule_set.ranking, left / (groups.size - done))
    left -= found.steps
    summaries[number] = summarize(rule_set, group, found, Fates(found))
  }

  Report { groups: List.filled_by(groups.size, number => summaries[number]) }
}

// The groups' positions. A group has more rules than any that feeds it, and no fewer states.
fn smallest_first(rule_set: RuleSet, groups: [Group]) -> List<Size> {
  sizes = groups.map(group => (classes_of(rule_set, group).most_states(), group.rules.size))
  List.filled_by(groups.size, number => Size(number)).sorted_by(number => sizes[number])
}

fn summarize(rule_set: RuleSet, group: Group, found: Exploration, fates: Fates) -> report.Group {
  own = Set.of(group.own)
  report.Group {
    rules: rule_set.names_of(group.own),
    fed_by: rule_set.names_of(group.rules.filter(rule => not own.has(rule))),
    verdict: verdict_of(found, fates),
    is_finished: found.is_finished,
    steps: found.steps,
  }
}

fn verdict_of(found: Exploration, fates: Fates) -> Verdict {
  if fates.by_component.any(fate => fate.is_faulty()) { return :faulty }
  if found.is_finished { :order_independent } else { :undecided }
}
