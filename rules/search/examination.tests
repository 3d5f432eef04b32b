import ../fields { Field }
import ../rules { Rule }

// The arguments are the steps that are left, the groups that are waiting, and each one's reserve.
test second_allowance {
  100, 4, 10 => 25
  100, 4, 30 => 10
  100, 4, 40 => 0
  100, 1, 40 => 100
}

test "a conflict that one turn sees only part of is shown once, and whole" {
  rules = List.filled_by(10, i => Rule("v{i}").if_blank("a").set("a", "v{i}"))
  rule_set = RuleSet([Field.category("a")], rules)
  var inquiry = Inquiry(0, groups_of(rule_set)[0], rule_set), findings = Findings {}
  _ = inquiry.explore(each(0..=22), edit findings, rule_set)
  _ = inquiry.explore(22, edit findings, rule_set)
  expect inquiry.is_finished() and inquiry.steps == 22 and inquiry.drafts.is_empty()
  expect findings.conflicts == examine(rule_set, 22).conflicts
  expect findings.conflicts.map(each => each.outcomes.size) == [10]
}
