// What settling a rule set found.
import ./records { Record }
import ./report { Loop, quoted }
import ./rule_set { Priority }

pub type SettlementVerdict =
  | settled       // With the priorities added, every record ends in its intended result.
  | loops_remain  // Some record's intended run loops.
  | undecided     // The budget ran out before a loop could be shown.

// The firings lead from a reason's record to this one. No rule can fire on it, or else the run has
// passed it before and `comes_back` is true.
pub data Run { firings: List<Text>, record: Record, comes_back: Bool = false }

// A priority to add, and a record that needs it. With all of the priorities, the record always ends
// as its `intended` run does. Take just this one away, and the `other` run is possible too.
//
// The record has just its group's fields, and leaves out any other rules that it would wait for.
pub data Reason { priority: Priority, record: Record, intended: Run, other: Run }

// `reasons` is sorted by the higher rule's place in `order`, and then by the lower's. `loops`
// reproduce with the priorities added. `unfinished` has the rules of the groups that the budget
// didn't cover, without those that feed them.
pub data Settlement {
  order: List<Text>,
  reasons: List<Reason>,
  loops: List<Loop>,
  unfinished: List<Text>,
  steps: Int,
}

// The priorities to add, all together and beside the rule set's own.
pub fn Settlement.priorities(self) -> List<Priority> { @reasons.map(reason => reason.priority) }

pub fn Settlement.verdict(self) -> SettlementVerdict {
  claim (result == :settled) == (@loops.is_empty() and @unfinished.is_empty())
  claim (result == :loops_remain) == not @loops.is_empty()

  if not @loops.is_empty() { return :loops_remain }
  if @unfinished.is_empty() { :settled } else { :undecided }
}

Settlement is Shown {
  fn text(self) -> Text {
    var summary = List<Text>()
    if not @unfinished.is_empty() {
      summary.push("Not fully explored within the budget: {quoted(@unfinished)}")
    }

    summary.push(match @verdict() {
      :settled => "Verdict: settled"
      :loops_remain => "Verdict: loops remain"
      :undecided => "Verdict: undecided"
    })

    parts = @reasons.map(each => "{each}") + @loops.map(each => "{each}")
    (parts + [summary.join("\n")]).join("\n\n")
  }
}

Reason is Shown {
  fn text(self) -> Text {
    lines: List<Text> = [
      "Put {@priority}",
      "  record: {@record}",
      "  with it, {@intended.described(@record)}",
      "  without it, {@other.described(@record)}",
    ]

    lines.join("\n")
  }
}

fn Run.described(self, start: Record) -> Text {
  ending = if not @comes_back {
    "ends with {@record.changes_from(start)}"
  } else if @record == start {
    "comes back to that record"
  } else {
    "comes back to {@record}"
  }

  "firing {quoted(@firings)} {ending}"
}
