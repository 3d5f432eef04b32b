import ../../tests/samples { moves, ranks, rule_set_of }
import ./groups { groups_of }
import ./intentions { Intentions }
import ./machine { Machine }

// With `forgets`, only the settled states are said to have results.
fn accepts(names: [Str], pairs: [(Str, Str)], budget: Int = 100, forgets: Bool = false) -> Bool {
  rule_set = rule_set_of(moves(names))
  ranked = rule_set.with_more(ranks(pairs)) else panic("they're in order")
  order = Order(rule_set, [], [])
  var found = Exploration()
  found.resume(Machine(rule_set, groups_of(rule_set)[0]), rule_set.ranking, budget)
  var results = copy Intentions(found, order).results
  if forgets {
    for state in 0..results.size {
      if not found.is_settled(u32(state)) { results[state] = none }
    }
  }

  is_assured(found, results, ranked.ranking, order)
}

test "a firing that changes the result has to be stopped" {
  expect not accepts(["ab", "ac"], [])
  expect accepts(["ab", "ac"], [("ab", "ac")])
  expect not accepts(["ab", "ac"], [("ac", "ab")])
}

test "a cycle has to be stopped, unless its intended run loops" {
  expect not accepts(["bc", "ab", "ba"], [])
  expect accepts(["bc", "ab", "ba"], [("bc", "ba")])
  expect accepts(["ab", "ba", "bc"], [])
}

test "a result that's left out, or a state that wasn't explored, is noticed" {
  expect not accepts(["ab", "ac"], [], forgets: true)
  expect not accepts(["ab", "bc", "cd"], [], budget: 4)
}
