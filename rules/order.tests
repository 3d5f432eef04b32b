import ../tests/samples { ranks, rivals, rule_set_of }
import ../tests/worlds { Shape, World, names_of }

fn ordered(first: [Text], last: [Text], pairs: [(Str, Str)] = []) -> Text {
  rule_set = rule_set_of(rivals("f", ["a", "b", "c", "d"]), ranks(pairs))
  rule_set.names_of(Order(rule_set, first, last).rules).join("")
}

test "the rules that aren't named stay as they're listed, between the two lists" {
  expect ordered([], []) == "abcd"
  expect ordered(["d", "c"], []) == "dcab"
  expect ordered([], ["b", "a"]) == "cdba"
  expect ordered(["c"], ["a"]) == "cbda"
}

test "a rule waits for those that are over it, and doesn't pull them forward" {
  expect ordered([], [], [("c", "a")]) == "bcad"
  expect ordered(["d"], ["a"], [("a", "b"), ("b", "d"), ("b", "d")]) == "cabd"
}

test "a name that isn't a rule, or is given twice, is refused" {
  expect ordered(["a", "e"], []) fails InvalidPreference.unknown_rule("e")
  expect ordered([], [""]) fails InvalidPreference.unknown_rule("")
  expect ordered(["a", "b", "a"], []) fails InvalidPreference.repeated_rule("a")
  expect ordered([], ["b", "b"]) fails InvalidPreference.repeated_rule("b")
  expect ordered(["c"], ["c", "e"]) fails InvalidPreference.repeated_rule("c")
}

test "a refusal names the rule" {
  expect "{InvalidPreference.unknown_rule("e")}" == `the preference names "e", which isn't a rule`
  expect "{InvalidPreference.repeated_rule("a")}" == `the preference names "a" twice`
}

test "the order is the model's" (shape: Shape, seed: u32) {
  world = World(shape, seed)
  (first, last) = world.preference(seed)
  order = Order(world.rule_set(), names_of(first), names_of(last))
  expect order.rules.map(rule => Int(rule)) == world.model.order(first, last)
  expect every place, rule in order.rules { order.places[rule] == place }
}
