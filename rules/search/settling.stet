// Settles a rule set. The groups are explored, priorities are proposed for those that finish, and
// the answer is written and checked.
part proposals, settling_shares

import ../order { Order }
import ../rule_set { RuleSet }
import ../rules { RuleId }
import ../settlement { Settlement }
import ./budget { Extent, reserve_of, smallest_first, steps_taken }
import ./groups { RuleGroup, groups_of }
import ./intended_loops { Examples, IntendedLoops }
import ./intentions { Intentions }
import ./machine { Machine }
import ./reasons { reason_for }
import ./remedies { Remedy, Survey, remedies_for }
import ./searches { Search }
import ./sufficiency { is_enough }
import ./walks { Walk }

pub fn settle(rule_set: RuleSet, order: Order, budget: Int) -> Settlement {
  require budget >= 0

  // It counts every search and walk, and nothing else looks at a state or fires a rule.
  claim 0 <= result.steps <= budget and result.steps == steps_taken()
  claim never uses Machine.able_rules except [Search.resume, Walk.resume]
  claim never uses Machine.fire except [Search.resume, Walk.resume]
  claim result.unfinished.is_empty() or budget - result.steps <= rule_set.rules.size

  // It's only settled if as many searches finished as there are groups.
  claim if result.verdict() == :settled { searches_finished() == groups_of(rule_set).size }

  Tally { explored, proposal, steps } = take_turns(rule_set, order, budget)
  found = proposal.settlement(explored, steps, rule_set, order)
  if not is_enough(found, explored.surveys[..proposal.survey_count], rule_set, order) {
    panic("the priorities leave a record free to miss its intended result")
  }

  found
}

fn Proposal.settlement(
  self,
  explored: Explorations,
  steps: Int,
  rule_set: RuleSet,
  order: Order,
) -> Settlement {
  proved require explored.groups.all(group => not group.own.is_empty())

  claim result.steps == steps and (@examples.loops.is_empty() or not result.loops.is_empty())
  claim result.unfinished.is_empty() == (@unexplored.is_empty() and @examples.incomplete.is_empty())

  Settlement {
    order: rule_set.names_of(order.rules),
    reasons: @remedies.map(remedy => reason_for(remedy, explored.surveys, rule_set)),
    loops: @examples.shown(rule_set),
    unfinished: rule_set.names_of(own_rules(@unexplored + @examples.incomplete, explored.groups)),
    steps,
  }
}

// The own rules of the groups with these numbers, as they're listed.
fn own_rules(numbers: [Size], groups: [RuleGroup]) -> List<RuleId> {
  claim if groups.all(group => not group.own.is_empty()) { result.is_empty() == numbers.is_empty() }

  var rules = Set<RuleId>()
  for number in numbers { rules.extend(groups[number].own) }
  rules.keys().sorted()
}
