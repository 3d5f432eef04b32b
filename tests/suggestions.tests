// Adds the priorities that are suggested for each outcome, and tries every order that's left.
import fixfight { Conflict, Field, Record, Rule, RuleSet, examine }
import ./samples { fill }

// The settled records that this one can lead to.
fn ends_of(rule_set: RuleSet, start: Record) -> List<Record> {
  var ends = List<Record>(), seen = Set<Text>(), pending: List<Record> = [start]
  while pending.pop() is some(record) {
    if not seen.add("{record}") { continue }
    ready = rule_set.ready(record)
    if ready.is_empty() { ends.push(record) }
    for name in ready { pending.push(rule_set.replay(record, [name])) }
  }

  ends
}

fn expect_forced(fields: [Field], rules: [Rule], conflict: Conflict) {
  for outcome in conflict.outcomes {
    added = outcome.priorities else panic("each outcome has priorities")
    expect ends_of(RuleSet(fields, rules, added), conflict.record) == [outcome.record]
  }
}

test "however many rules fill one blank, each outcome's priorities force it" {
  count = each(2, 10, 33, 130)
  fields = [Field.category("a")]
  rules = List.filled_by(count, i => fill("v{i}", "a", "v{i}"))
  [only] = examine(RuleSet(fields, rules)).conflicts else panic("there's one conflict")
  expect "{only.record}" == "a = blank" and only.outcomes.size == count
  expect only.outcomes.all(outcome => outcome.priorities is some(list) and list.size == count - 1)
  expect "{only}".count(" over ") == count * (count - 1)
  expect_forced(fields, rules, only)
}

// Each stage of the way to "end" has a turning back to the start, and needs a priority of its own.
test "however long the way out of a loop, its priorities force it" {
  stages = each(2, 10, 70)
  var rules: List<Rule> = [Rule("quit").if_is("a", "0").set("a", "quit")]
  for i in 0..stages {
    next = if i + 1 == stages { "end" } else { "{i + 1}" }
    rules.push(Rule("on {i}").if_is("a", "{i}").set("a", next))
    rules.push(Rule("back {i}").if_is("a", "{i}").set("a", "0"))
  }

  fields = [Field.category("a")]
  [only] = examine(RuleSet(fields, rules)).conflicts else panic("there's one conflict")
  expect only.outcomes.map(each => "{each.record}") == [`a = "quit"`, `a = "end"`]
  expect_forced(fields, rules, only)
}
