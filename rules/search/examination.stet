// Shares the budget among the groups, and explores each.
import ../report { Loop, Report, Verdict }
import ../rule_set { RuleSet }
import ./classes { classes_of }
import ./exploration { Exploration, Firing, explore }
import ./fates { Fates }
import ./groups { Group, groups_of }
import ./loops { find_loops }
import ./machine { Machine }

// The smallest groups go first, and each may use an equal share of what's left. So one that's too
// large to finish can't starve the others, and gets whatever they didn't need.
pub fn examine(rule_set: RuleSet, budget: Int) -> Report {
  groups = groups_of(rule_set)
  var summaries = Map<Size, report.Group>(), left = budget
  var loops = List<Loop>(), looping_rules = Set<u32>()
  for done, number in smallest_first(rule_set, groups) {
    group = groups[number]
    machine = Machine(rule_set, group)
    found = explore(machine, rule_set.ranking, left / (groups.size - done))
    left -= found.steps
    summaries[number] = summarize(rule_set, group, found, Fates(found))
    for cycle in find_loops(found, edit looping_rules) {
      record = machine.record(found.states.key_at(cycle.start))
      loops.push(Loop { record, firings: names_of(cycle.firings, rule_set) })
    }
  }

  Report { groups: List.filled_by(groups.size, number => summaries[number]), loops }
}

fn names_of(firings: [Firing], rule_set: RuleSet) -> List<Text> {
  firings.map(firing => rule_set.rules[firing.rule].name)
}

// The groups' positions. A group has more rules than any that feeds it, and no fewer states.
fn smallest_first(rule_set: RuleSet, groups: [Group]) -> List<Size> {
  sizes = groups.map(group => (classes_of(rule_set, group).most_states(), group.rules.size))
  List.filled_by(groups.size, number => Size(number)).sorted_by(number => sizes[number])
}

fn summarize(rule_set: RuleSet, group: Group, found: Exploration, fates: Fates) -> report.Group {
  own = Set.of(group.own)
  report.Group {
    rules: rule_set.names_of(group.own),
    fed_by: rule_set.names_of(group.rules.filter(rule => not own.has(rule))),
    verdict: verdict_of(found, fates),
    is_finished: found.is_finished,
    steps: found.steps,
  }
}

fn verdict_of(found: Exploration, fates: Fates) -> Verdict {
  if fates.by_component.any(fate => fate.is_faulty()) { return :faulty }
  if found.is_finished { :order_independent } else { :undecided }
}
