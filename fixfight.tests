fn categories(names: [Str]) -> List<Field> { names.map(name => Field.category(name)) }

fn examined(field_names: [Str], rule_list: [Rule], budget: Budget = default_budget) -> Report {
  examine(RuleSet(categories(field_names), rule_list), budget)
}

fn verdicts(found: Report) -> List<Verdict> { found.groups.map(group => group.verdict) }

fn default_rule(field: Str, category: Str) -> Rule {
  Rule("{field} is {category}").if_blank(field).set(field, category)
}

// Each rule copies a field to the next, so together they have far too many states to explore.
fn copy_chain(length: Size) -> (List<Field>, List<Rule>) {
  links = List.filled_by(length, i => Rule("link {i}").set_from("f{i + 1}", "f{i}"))
  (List.filled_by(length + 1, i => Field.category("f{i}")), links)
}

test "no rules are independent of order" {
  expect examined([], [], 0).verdict() == :order_independent
}

test "a chain of copies is independent of order" {
  (chain_fields, links) = copy_chain(3)
  expect verdicts(examine(RuleSet(chain_fields, links)))
    == List.filled(3, Verdict.order_independent)
}

test "a fault spoils the rules that it feeds, and no others" {
  found = examined(
    ["a", "b", "c"],
    [
      Rule("follow").set_from("b", "a"),
      default_rule("a", "x"),
      default_rule("c", "x"),
      default_rule("a", "y"),
    ],
  )

  expect found.groups.map(group => group.rules) == [["follow"], ["a is x", "a is y"], ["c is x"]]
  expect found.groups[0].fed_by == ["a is x", "a is y"]
  expect verdicts(found) == [:faulty, :faulty, :order_independent]
  expect found.verdict() == :faulty
}

test "one step short of finishing, rules are undecided" {
  rule_list = [default_rule("a", "x")]
  needed = examined(["a"], rule_list).groups[0].steps
  expect examined(["a"], rule_list, needed).verdict() == :order_independent
  expect examined(["a"], rule_list, needed - 1).verdict() == :undecided
}

test "groups that are too large don't starve a small one" {
  (chain_fields, links) = copy_chain(12)
  rule_set = RuleSet(chain_fields + categories(["a"]), links + [default_rule("a", "x")])
  found = examine(rule_set, 1_000)
  expect found.groups[11].verdict == :undecided and found.groups[12].verdict == :order_independent
  expect found.verdict() == :undecided
  expect 980 < found.groups.sum(group => group.steps) <= 1_000
}

test "rules that follow from one field don't multiply each other's states" {
  followers = List.filled_by(40, i => Rule("follow {i}").if_is("a", "x").set("f{i}", "y"))
  field_list = categories(["a"]) + List.filled_by(40, i => Field.category("f{i}"))
  rule_set = RuleSet(field_list, followers + [default_rule("a", "x")])
  expect examine(rule_set, 1_000).verdict() == :order_independent
}
