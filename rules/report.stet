// What an examination found.
import json
import ./records { Record }
import ./rule_set { Priority }

pub type Verdict =
  | order_independent  // Every record settles, and in the same way whatever the order of firing.
  | faulty             // Some record can loop, or has two outcomes.
  | undecided          // The budget ran out before a fault could be shown.

// In the first two cases, the group's own fields always end in one way.
pub type GroupVerdict =
  | order_independent           // So do those of every group that it feeds.
  | feeds_faulty_or_unfinished  // Its order may still matter to a group that it feeds.
  | faulty                      // Some record can loop, or has two outcomes.
  | undecided                   // The budget ran out before a fault could be shown.

// Rules that were explored together. Each rule is in the `rules` of just one group, with those that
// it both feeds and is fed by. The verdict covers `fed_by` too, so a group can be faulty although
// its own rules aren't to blame. It's finished once it's fully explored and its examples are
// complete, and is only left unfinished when the budget is spent.
pub data Group {
  rules: List<Text>,
  fed_by: List<Text>,
  verdict: GroupVerdict,
  is_finished: Bool,
  steps: Int,
}

// Firing these rules in turn brings the record back to how it was, so they can go on forever.
//
// The record has just the fields that the example needs. The firings go the same way whatever the
// others hold, once no rule that uses them and has priority over a firing can fire.
pub data Loop { record: Record, firings: List<Text> }

// The firings lead from a conflict's record to this one, on which no rule can fire.
//
// With `priorities` added to the rule set's own, the conflict's record always ends here. They may
// be none only if that record can loop too, or the budget ran out.
pub data Outcome { firings: List<Text>, record: Record, priorities: List<Priority>? }

// A record with two or more outcomes, and the rules whose order decides among them. The outcome of
// a rule that an earlier conflict showed may be left out. As in a loop, the record has just the
// fields that the example needs.
pub data Conflict { rules: List<Text>, record: Record, outcomes: List<Outcome> }

pub data Report { groups: List<Group>, loops: List<Loop>, conflicts: List<Conflict> }

// The verdict on all of the rules together.
pub fn Report.verdict(self) -> Verdict {
  claim (result == :order_independent) == @groups.all(group => group.verdict == :order_independent)

  if @groups.any(group => group.verdict == :faulty) { return :faulty }
  if @groups.any(group => group.verdict != :order_independent) { return :undecided }
  :order_independent
}

Report is Shown {
  fn text(self) -> Text {
    var parts = @loops.map(each => "{each}") + @conflicts.map(each => "{each}")
    var summary = List<Text>()
    for (heading, names) in [
      ("Independent of order", @rules_where(group => group.verdict == :order_independent)),
      (
        "Feeding rules that are faulty or not fully explored",
        @rules_where(group => group.verdict == :feeds_faulty_or_unfinished),
      ),
      ("In a fault or fed by one", @rules_where(group => group.verdict == :faulty)),
      ("Not fully explored within the budget", @rules_where(group => not group.is_finished)),
    ] {
      if not names.is_empty() { summary.push("{heading}: {quoted(names)}") }
    }

    parts.push(if summary.is_empty() { "There are no rules." } else { summary.join("\n") })
    parts.join("\n\n")
  }
}

fn Report.rules_where(self, matches: fn(Group) -> Bool) -> List<Text> {
  @groups.filter(matches).flat_map(group => group.rules)
}

Loop is Shown {
  fn text(self) -> Text {
    "Loop\n  record: {@record}\n  comes back after firing {quoted(@firings)}"
  }
}

Conflict is Shown {
  fn text(self) -> Text {
    var lines: List<Text> = ["Conflict between {quoted(@rules)}", "  record: {@record}"]
    for outcome in @outcomes {
      changes = outcome.record.changes_from(@record)
      lines.push("  firing {quoted(outcome.firings)} ends with {changes}")
      lines.push(match outcome.priorities {
        some(priorities) => "    to choose this, put {priorities.map(each => "{each}").join(", ")}"
        none => "    no priorities were found: mend the loops or raise the budget first"
      })
    }

    lines.join("\n")
  }
}

internal fn quoted(names: [Text]) -> Text { names.map(name => json.quote(name)).join(", ") }
