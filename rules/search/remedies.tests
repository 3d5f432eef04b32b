import ../../tests/samples { categories, fill, moves, ranks }
import ../fields { Field }
import ../rule_set { RuleSet }
import ../rules { Rule }
import ./groups { groups_of }
import ./machine { Machine }

// Each priority, and the firings that it stops.
fn described(fields: [Field], rules: [Rule], pairs: [(Str, Str)] = []) -> List<Text> {
  rule_set = RuleSet(fields, rules, ranks(pairs))
  order = Order(rule_set, [], [])
  surveys = groups_of(rule_set).map(group => {
    var search = Search(Machine(rule_set, group))
    _ = search.resume(rule_set.ranking, 10_000)
    Survey { intentions: Intentions(search.found, order), search }
  })

  remedies_for(surveys, rule_set.ranking, order).map(remedy => {
    fired = remedy.harm.firings.map(firing => rules[firing.rule].name).join(" ")
    "{rules[remedy.pair.higher].name} > {rules[remedy.pair.lower].name}: {fired}"
  })
}

// Fills f with its own name, if n is in the range.
fn tier(name: Str, low: Int, high: Int) -> Rule {
  Rule(name).if_between("n", low, high).if_blank("f").set("f", name)
}

fn of_tiers(rules: [Rule], pairs: [(Str, Str)] = []) -> List<Text> {
  described([Field.number("n"), Field.category("f")], rules, pairs)
}

test "only rules that can fire together and disagree get a priority" {
  expect of_tiers([tier("a", 1, 2), tier("b", 3, 4), tier("c", 4, 5)]) == ["b > c: c"]
  expect of_tiers([tier("a", 1, 2), fill("b", "f", "a")]).is_empty()
}

test "a priority that follows from the others isn't given" {
  expect of_tiers([tier("a", 3, 9), tier("b", 2, 9), tier("c", 1, 9)]) == ["a > b: b", "b > c: c"]
}

test "the set's own priorities count, even through a rule that can't fire" {
  rules = [tier("a", 1, 1), Rule("idle"), tier("c", 1, 1)]
  expect of_tiers(rules, [("a", "idle"), ("idle", "c")]).is_empty()
}

test "a rule needs nothing if it's under one that's given the priorities" {
  rules = [tier("a", 1, 1), tier("b", 2, 2), tier("c", 1, 2), tier("d", 1, 2)]
  expect of_tiers(rules, [("c", "d")]) == ["a > c: c", "b > c: c"]
}

fn of_moves(names: [Str]) -> List<Text> { described(categories(["f"]), moves(names)) }

test "a firing that keeps the result is stopped only if it can come back" {
  expect of_moves(["bc", "ab", "ba"]) == ["bc > ba: ba ab"]
  expect of_moves(["bc", "ac", "ba"]).is_empty()
}

test "one priority is enough for a cycle of several firings that aren't intended" {
  expect of_moves(["az", "bz", "cz", "ab", "bc", "ca"]) == ["cz > ca: ca ab bc"]
}

test "a cycle through two firings of one rule needs just one of them stopped" {
  ends = ["a", "b"].map(name => Rule("{name}z").if_is("f", name).set("f", "z").set("g", "z"))
  exchange = Rule("swap").if_in("f", ["a", "b"]).if_in("g", ["a", "b"])
  rules = ends + [exchange.set_from("f", "g").set_from("g", "f")]
  expect described(categories(["f", "g"]), rules) == ["az > swap: swap swap"]
}

test "a firing is stopped if its target's intended run loops" {
  expect of_moves(["az", "ab", "bc", "cb"]) == ["az > ab: ab bc cb"]
}
