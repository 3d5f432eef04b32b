// How the budget is counted, and who gets it.
import fixfight { Field, Priority, Report, Rule, RuleSet, default_budget, examine, settle }
import ./samples {
  categories, fill, flips, over, race_and_bystander, rename, rivals, rule_set_of, summary_of,
  widened,
}

// A rule set, in a form that can be joined to another.
type Part { fields: List<Field>, rules: List<Rule>, priorities: List<Priority> = [] }

fn joined(parts: [Part]) -> RuleSet {
  RuleSet(
    parts.flat_map(part => part.fields),
    parts.flat_map(part => part.rules),
    parts.flat_map(part => part.priorities),
  )
}

fn steps_of(found: Report) -> Int { found.groups.sum(group => group.steps) }

// Each rule copies a field to the next.
fn chain(prefix: Str, length: Size, only_fills: Bool = false) -> Part {
  rules = List.filled_by(length, i => {
    target = "{prefix}{i + 1}"
    link = Rule("to {target}").set_from(target, "{prefix}{i}")
    if only_fills { link.if_blank(target) } else { link }
  })

  Part { fields: List.filled_by(length + 1, i => Field.category("{prefix}{i}")), rules }
}

// Each rule fills a blank with its own name.
fn fillers(names: [Str]) -> Part {
  Part { fields: categories(["a"]), rules: rivals("a", names) }
}

// "a to b" is in conflict with "a to c", and then "b to d" has to wait for the followers.
fn waiting_conflict(count: Size) -> Part {
  copies = List.filled_by(count, i => Field.category("copy {i}"))
  Part {
    fields: [Field.category("f")] + copies,
    rules: [rename("f", "a", "b"), rename("f", "a", "c"), rename("f", "b", "d")]
      + copies.map(field => Rule(field.name).set_from(field.name, "f")),
    priorities: copies.map(field => over(field.name, "b to d")),
  }
}

test "a group's steps cover its first search, its walks and its second search" {
  found = examine(joined([waiting_conflict(1)]))
  expect found.groups[0].rules.has("a to b") and found.groups[0].steps == 80
}

test "sound rules are shown to be so by any budget that covers their steps" {
  set_time_limit(120s)
  rule_set = joined([chain("f", 8), chain("g", 8, only_fills: true)])
  found = examine(rule_set, each(default_budget, 1_415_732))
  expect found.verdict() == :order_independent and steps_of(found) == 1_415_732
}

test "one step short, they're undecided and the budget is spent" {
  set_time_limit(120s)
  found = examine(joined([chain("f", 8), chain("g", 8, only_fills: true)]), 1_415_731)
  expect found.verdict() == :undecided and 1_415_715 <= steps_of(found) <= 1_415_731
}

test "a conflict is shown beside groups that use up the budget" {
  found = examine(joined([chain("f", 12), fillers(["x", "y"])]), 1_000)
  expect found.verdict() == :faulty and found.conflicts.map(each => each.rules) == [["x", "y"]]
  expect 986 <= steps_of(found) <= 1_000
}

fn expect_waiting_conflict(found: Report) {
  [only] = found.conflicts else panic("there's one conflict")
  expect found.verdict() == :faulty and only.rules == ["a to b", "a to c"]
  expect only.outcomes.map(each => each.record.values["f"]) == [:category("d"), :category("c")]
  expect only.outcomes.all(each => each.priorities is not none)
}

test "completing a conflict may take more than an equal share" {
  set_time_limit(120s)
  found = examine(joined([waiting_conflict(200)]))
  expect_waiting_conflict(found)
  expect found.groups.all(group => group.is_finished and group.verdict == :faulty)
}

test "a group whose example is complete is finished, although its second search isn't" {
  found = examine(joined([waiting_conflict(each(8, 9))]))
  expect_waiting_conflict(found)
  expect found.conflicts[0].outcomes.map(each => each.priorities)
    == [some([over("a to b", "a to c")]), some([over("a to c", "a to b")])]

  expect found.groups.all(group => group.is_finished) and steps_of(found) <= 250_000
}

// The conflict takes more than half of this budget, and the chain would take all of it.
test "completing a conflict comes before exploring further" {
  found = examine(joined([chain("g", 12), waiting_conflict(100)]), 30_000)
  expect_waiting_conflict(found)
  expect found.groups[12].is_finished and found.groups[12].steps > 15_000
  expect 30_000 - 115 <= steps_of(found) <= 30_000
}

// The loop waits for one rule, and its group is explored after the conflict's.
test "a conflict that can't be completed leaves each later group its reserve" {
  small = Part {
    fields: categories(["s", "t", "u"]),
    rules: flips("s").map(rule => rule.if_is_not("u", "p")) + [Rule("follow").set_from("t", "s")],
    priorities: [over("follow", "s to x")],
  }

  found = examine(joined([waiting_conflict(200), small]), 40_000)
  expect found.conflicts.is_empty() and found.groups[0].verdict == :undecided
  expect found.loops.size == 1 and found.groups.last_items(2).all(group => group.is_finished)
  expect 40_000 - 206 <= steps_of(found) <= 40_000
}

test "a conflict that's completed over several turns has all of its outcomes" {
  var part = waiting_conflict(12)
  part.rules.extend([rename("f", "a", "e"), rename("f", "a", "g")])
  found = examine(joined([part]), 1_500 + 50 * each(0..30))
  expect found.conflicts.map(each => each.outcomes.size) == [4] and found.groups[0].is_finished
}

// The conflict keeps each of the chain's groups to its reserve, and the fifth needs more than that.
test "groups that can finish get what's left before those that are too large" {
  rule_set = joined([chain("g", 24), waiting_conflict(30)])
  found = examine(rule_set, 30_000)
  expect_waiting_conflict(found)
  expect found.groups.first_items(5).all(group => group.is_finished)
  expect 30_000 - rule_set.rules.size <= steps_of(found) <= 30_000
}

fn independent_rules(found: Report) -> Set<Text> {
  groups = found.groups.filter(group => group.verdict == :order_independent)
  Set.of(groups.flat_map(group => group.rules))
}

test "more steps for a conflict don't cost sound rules their verdict" {
  rule_set = joined([chain("g", 2, only_fills: true), waiting_conflict(1)])
  var before = Set<Text>()
  for budget in 0..400 {
    now = independent_rules(examine(rule_set, budget))
    expect (budget, before.difference(now).keys()) == (budget, [])
    before = now
  }

  expect before.size == 2
}

test "the largest budget gives the same answers as the default, and a budget of 0 gives none" {
  rule_set = race_and_bystander()
  expect examine(rule_set, Int.max_value()) == examine(rule_set)
  expect settle(rule_set, budget: Int.max_value()) == settle(rule_set)
  expect "{settle(rule_set, budget: 0)}" == """
    Not fully explored within the budget: "a", "b", "c", "d"
    Verdict: undecided
    """
}

test "a group can be both faulty and not fully explored" {
  rules = [fill("x", "a", "x"), fill("y", "a", "y"), widened(fill("wide", "a", "z"), 30)]
  expect summary_of(examine(rule_set_of(rules), 1_000)) == [
    `In a fault or fed by one: "x", "y", "wide"`,
    `Not fully explored within the budget: "x", "y", "wide"`,
  ]
}
