// Who gets the budget of `settle`, above all when loops have to wait for the priorities it adds.
import fixfight { Priority, Rule, RuleSet, Settlement, examine, settle }
import ./samples { chain, flips, joined, over, part_of, rivals, rule_set_of, widened }

// These loop if the switch is on.
fn switched_loop() -> List<Rule> {
  var rules = flips("f", "a", "b")
  rules[1] = rules[1].if_is("switch", "on")
  rules
}

// It's meant to see f before the flips do, so it's put over them. Each test doubles its group.
fn note(tests: Size) -> Rule {
  widened(Rule("note").if_blank("g").set_from("g", "f"), tests)
}

fn expect_spent(found: Settlement, rule_set: RuleSet, budget: Int) {
  expect found.steps <= budget
  expect found.unfinished.is_empty() or budget - found.steps <= rule_set.rules.size
}

test "a small group is settled beside groups that use up the budget" {
  rule_set = joined([chain("f", 12), part_of(rivals("a", ["x", "y"]))])
  found = settle(rule_set, budget: 1_000)
  expect found.verdict() == :undecided and found.priorities() == [over("x", "y")]
  expect not found.unfinished.has("x") and not found.unfinished.has("y")
  expect found.unfinished
    == examine(rule_set, 1_000).groups
      .filter(each => not each.is_finished)
      .flat_map(each => each.rules)
  expect 986 <= found.steps <= 1_000
}

test "a loop includes the rules that the added priorities make it wait for" {
  rules = [note(0)] + switched_loop()
  found = settle(rule_set_of(rules))
  expect found.priorities() == [over("note", "f to b")]
  [only] = found.loops else panic("there's one loop")
  expect only.record.values.has("g")
  expect rule_set_of(rules, found.priorities()).replay(only.record, only.firings) == only.record

  // The walk is paid for, and the loop isn't shown without it.
  expect found.steps > examine(rule_set_of(rules)).groups.sum(group => group.steps)
}

test "a loop is completed beside groups that use up the budget" {
  rule_set = rule_set_of(chain("c", 12).rules + [note(0)] + switched_loop())
  budget = 2_000 + 137 * each(0..20)
  found = settle(rule_set, budget: budget)
  expect found.loops.size == 1 and found.reasons.size == 1
  expect found.unfinished.all(name => name.starts_with("link")) and not found.unfinished.is_empty()
  expect_spent(found, rule_set, budget)
}

// The note's group needs more than its reserve, and the wide rule's would take all that's left.
test "a group that finishes late leaves steps for the waits that it adds" {
  var wide = Rule("wide").set("w", "x")
  for i in 0..20 { wide = wide.if_blank("w{i}") }
  rule_set = rule_set_of([note(4), wide] + switched_loop())
  found = settle(rule_set, budget: 2_000)
  expect found.loops.map(each => each.record.values.has("g")) == [true]
  expect found.reasons.size == 1 and found.unfinished == ["wide"]
  expect_spent(found, rule_set, 2_000)
}

test "a group that finishes with the last of the steps doesn't cost a smaller one its loop" {
  rule_set = rule_set_of([note(4)] + switched_loop())
  needed = settle(rule_set).steps
  for budget in needed - 30..=needed {
    found = settle(rule_set, budget: budget)
    expect found.loops.map(each => each.record.values.has("g")) == [budget == needed]
    expect found.reasons.is_empty() == (budget < needed)
    expect found.unfinished == if budget < needed { ["note"] } else { [] }
    expect_spent(found, rule_set, budget)
  }
}

// The ring's group is the smaller, so it goes first, and each of its firings waits for 100 copies.
test "a loop with many waits doesn't starve one with few" {
  ring = List.filled_by(20, i => Rule("{i}").if_is("r", "{i}").set("r", "{(i + 1) % 20}"))
  copies = List.filled_by(100, i => Rule("r{i}").set_from("r{i}", "r"))
  var priorities = copies.flat_map(each => { ring.map(rule => over(each.name, rule.name)) })

  small = switched_loop().map(rule => rule.if_blank("t0").if_blank("t1"))
  priorities.push(over("note", "f to b"))
  rule_set = rule_set_of(ring + copies + small + [note(0)], priorities)
  found = settle(rule_set, budget: 7_200)
  expect found.loops.map(each => each.firings.has("f to a")) == [true]
  expect found.unfinished.has("0")
  expect_spent(found, rule_set, 7_200)
}

test "a loop is shown from a group that's too large to finish" {
  var rules = switched_loop()
  for i in 0..30 {
    rules.push(Rule("idle {i}").if_is("t{i}", "x").if_is("f", "z").set("f", "y"))
  }

  found = settle(rule_set_of(rules), budget: 10_000)
  expect found.unfinished.size == 32 and found.verdict() == :loops_remain
}

// With some of these budgets the loop's group seems to have a chance to finish, but doesn't.
test "a loop that has to wait is shown, however much its group would take" {
  set_time_limit(120s)
  var idle = Rule("idle").if_is("f", "z").set("f", "y")
  for i in 0..each(7, 8, 30) { idle = idle.if_is("t{i}", "x") }
  follow = Rule("follow").set_from("g", "f")
  rule_set = rule_set_of(switched_loop() + [idle, follow], [over("follow", "f to a")])
  for budget in 500..5_000 by 50 {
    expect (budget, settle(rule_set, budget: budget).loops.size) == (budget, 1)
  }
}
