import ../../tests/samples { moves }
import ../fields { Field }
import ../rule_set { RuleSet }
import ./groups { groups_of }
import ./machine { Machine }
import ./searches { Search }

// What's intended for each category. Then come the loops.
fn described(rules: [Str], first: [Text] = [], budget: Int = 100) -> List<Text> {
  rule_set = RuleSet([Field.one_of("f", ["a", "b", "c"]).never_blank()], moves(rules))
  var search = Search(Machine(rule_set, groups_of(rule_set)[0]))
  _ = search.resume(rule_set.ranking, budget)
  intentions = Intentions(search.found, Order(rule_set, first, []))

  names =
    search.found.states.map(state => "{search.machine.record(state).values["f"]}".replace(`"`, ""))
  runs = List.filled_by(names.size, state => {
    fired = intentions.run_from(u32(state)).map(firing => rules[firing.rule]).join(" ")
    "{names[state]}: [{fired}] {intentions.results[state].map(end => names[end]) else "-"}"
  })

  runs.sorted() + intentions.loops.map(state => "loop at {names[state]}")
}

test "an intended run fires the earliest rule that can fire" {
  expect described(["ab", "ac", "bc"]) == ["a: [ab bc] c", "b: [bc] c", "c: [] c"]
  expect described(["ab", "ba", "bc"], ["bc"]) == ["a: [ab bc] c", "b: [bc] c", "c: [] c"]
  expect described(["ab", "ac"], ["ac"]) == ["a: [ac] c", "b: [] b", "c: [] c"]
}

test "a run that reaches a loop has no result, and the loop is found once" {
  expect described(["ab", "bc", "cb"])
    == ["a: [ab bc cb] -", "b: [bc cb] -", "c: [cb bc] -", "loop at b"]
}

test "a run that leaves what was explored has no result, and isn't a loop" {
  expect described(["ab", "bc", "ca"], budget: 4) == ["a: [ab bc] -", "b: [bc] -", "c: [] -"]
}
