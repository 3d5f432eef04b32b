import ../../tests/samples { categories, over }
import ../rule_set { Priority }

fn grouped(rules: [Rule], priorities: [Priority] = []) -> List<RuleGroup> {
  groups_of(RuleSet(categories(["a", "b", "c", "d"]), rules, priorities))
}

test "rules that only read the same field are apart, whatever their priorities" {
  rules = [Rule("0").if_blank("a").set("b", "x"), Rule("1").if_blank("a").set("c", "x")]
  expect grouped(rules, [over("0", "1")]) == [
    RuleGroup { own: [0], rules: [0], fields: ["a", "b"] },
    RuleGroup { own: [1], rules: [1], fields: ["a", "c"] },
  ]
}

test "rules that assign the same field are together" {
  rules = [Rule("0").set("b", "x"), Rule("1").set("d", "x"), Rule("2").set_from("b", "a")]
  expect grouped(rules).map(group => group.own) == [[0, 2], [1]]
}

test "rules that feed each other through others are together" {
  rules = [Rule("0").set_from("a", "b"), Rule("1").set_from("b", "c"), Rule("2").set_from("c", "a")]
  expect grouped(rules) == [RuleGroup { own: [0, 1, 2], rules: [0, 1, 2], fields: ["a", "b", "c"] }]
}

test "a group has the rules that feed it, and not the ones that it feeds" {
  rules = [
    Rule("0").if_blank("b").set("c", "x"),
    Rule("1").set_from("b", "a"),
    Rule("2").set("a", "x"),
    Rule("3").set_from("d", "a"),
  ]

  expect grouped(rules).map(group => group.rules) == [[0, 1, 2], [1, 2], [2], [2, 3]]
}
