import ../fields { Field }
import ../rule_set { Priority, RuleSet }
import ../rules { Rule }
import ./groups { groups_of }
import ./machine { Machine }

// Each priority, and the firings that it stops.
fn described(fields: [Field], rules: [Rule], pairs: [(Str, Str)] = []) -> List<Text> {
  rule_set = RuleSet(fields, rules, pairs.map(((higher, lower)) => Priority { higher, lower }))
  order = Order(rule_set, [], [])
  surveys = groups_of(rule_set).map(group => {
    var search = Search(Machine(rule_set, group))
    _ = search.resume(rule_set.ranking, 10_000)
    Survey { intentions: Intentions(search.found, order), search }
  })

  remedies_for(surveys, rule_set.ranking, order).map(remedy => {
    fired = remedy.harm.firings.map(firing => rules[firing.rule].name).join(" ")
    "{rules[remedy.higher].name} > {rules[remedy.lower].name}: {fired}"
  })
}

// Fills f with its own name, if n is in the range.
fn tier(name: Str, low: Int, high: Int) -> Rule {
  Rule(name).if_between("n", low, high).if_blank("f").set("f", name)
}

fn of_tiers(rules: [Rule], pairs: [(Str, Str)] = []) -> List<Text> {
  described([Field.number("n"), Field.category("f")], rules, pairs)
}

test "only rules that can fire together and disagree get a priority" {
  expect of_tiers([tier("a", 1, 2), tier("b", 3, 4), tier("c", 4, 5)]) == ["b > c: c"]
  expect of_tiers([tier("a", 1, 2), Rule("b").if_blank("f").set("f", "a")]).is_empty()
}

test "a priority that follows from the others isn't given" {
  expect of_tiers([tier("a", 3, 9), tier("b", 2, 9), tier("c", 1, 9)]) == ["a > b: b", "b > c: c"]
}

test "the set's own priorities count, even through a rule that can't fire" {
  rules = [tier("a", 1, 1), Rule("idle"), tier("c", 1, 1)]
  expect of_tiers(rules, [("a", "idle"), ("idle", "c")]).is_empty()
}

test "a rule needs nothing if it's under one that's given the priorities" {
  rules = [tier("a", 1, 1), tier("b", 2, 2), tier("c", 1, 2), tier("d", 1, 2)]
  expect of_tiers(rules, [("c", "d")]) == ["a > c: c", "b > c: c"]
}
