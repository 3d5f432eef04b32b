// How a budget is counted, and what its two ways of being shared have in common. In both, the
// smallest group goes first, and half of the steps are reserved for the groups equally.
//
// `examine` takes many short turns that don't depend on the budget (examining_turns.stet), because
// it promises that a larger budget never takes back a rule's independence. It can complete an
// example as soon as it's met, since the priorities that it waits for are already known.
//
// `settle` takes a few long turns that are worked out from the budget (settling_shares.stet), and
// makes no such promise. Its loops wait for the priorities that it adds, so before it completes
// them it has to choose those afresh for every finished group. That's too much for each short turn.
import ../rule_set { RuleSet }
import ./classes { classes_of }
import ./groups { RuleGroup }
import ./searches { Search }
import ./walks { Walk }

internal data Extent { fewest_states: F64, most_starts: F64 }

internal fn Extent.new(rule_set: RuleSet, group: RuleGroup) -> Extent {
  classes = classes_of(rule_set, group)
  Extent { fewest_states: classes.fewest_states(), most_starts: classes.most_starts() }
}

// The groups' numbers, in the order of their turns. That puts a group after those that feed it, so
// that a fault is reported with the fewest fields.
internal fn smallest_first(groups: [RuleGroup], sizes: [Extent]) -> List<Size> {
  List
    .filled_by(groups.size, number => Size(number))
    .sorted_by(number => (sizes[number].most_starts, groups[number].rules.size))
}

// The steps that each group is sure of.
internal fn reserve_of(budget: Int, group_count: Size) -> Int { budget / 2 / max(group_count, 1) }

// The steps of every turn that any search or walk has had in this call, even one that wasn't kept.
internal spec fn steps_taken() -> Int {
  Search.resume.calls.sum(call => call.result else 0)
    + Walk.resume.calls.sum(call => call.result else 0)
}
