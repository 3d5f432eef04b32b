// What an examination found.
import ./records { Record }
import ./rule_set { Priority }

pub type Verdict =
  | order_independent  // Every record settles, and in the same way whatever the order of firing.
  | faulty             // Some record can loop, or has two outcomes.
  | undecided          // The budget ran out, and no fault had been found.

// Rules that were explored together. Each rule is in the `rules` of just one group, with those that
// it both feeds and is fed by. The verdict covers `fed_by` too, so a group can be faulty although
// its own rules aren't to blame.
pub data Group {
  rules: List<Text>,
  fed_by: List<Text>,
  verdict: Verdict,
  is_finished: Bool,
  steps: Int,
}

// Firing these rules in turn brings the record back to how it was, so they can go on forever. The
// record has just the fields of one group, and any others may hold anything.
pub data Loop { record: Record, firings: List<Text> }

// The firings lead from a conflict's record to this one, on which no rule can fire.
//
// With `priorities` added to the rule set's own, the conflict's record always ends here. They may
// be none only if that record can loop too, or the budget ran out.
pub data Outcome { firings: List<Text>, record: Record, priorities: List<Priority>? }

// A record with two or more outcomes, and the rules whose order decides among them. As in a loop,
// the record has just the fields of one group.
pub data Conflict { rules: List<Text>, record: Record, outcomes: List<Outcome> }

pub data Report { groups: List<Group>, loops: List<Loop>, conflicts: List<Conflict> }

// The verdict on all of the rules together.
pub fn Report.verdict(self) -> Verdict {
  if @groups.any(group => group.verdict == :faulty) { return :faulty }
  if @groups.any(group => group.verdict == :undecided) { :undecided } else { :order_independent }
}
