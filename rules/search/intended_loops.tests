import ../../tests/samples { categories, moves, ranks }
import ../rules { Rule }
import ./groups { groups_of }

fn follower() -> Rule { Rule("follow").set_from("g", "f") }

type Sample { rules: List<Rule>, examples: Examples = Examples {}, steps: Int = 0 }

// Finds the loops with no priorities, and completes them with these.
fn Sample.complete(edit self, pairs: [(Str, Str)], allowance: Int = 1_000) -> List<Text> {
  fields = categories(["f", "g", "h"])
  plain = RuleSet(fields, @rules)
  ranked = RuleSet(fields, @rules, ranks(pairs))
  (order, groups) = (Order(ranked, [], []), groups_of(plain))
  var loops = IntendedLoops()
  for number in List.filled_by(groups.size, at => Size(at)).sorted_by(at => groups[at].rules.size) {
    var search = Search(Machine(plain, groups[number]))
    _ = search.resume(plain.ranking, 10_000)
    loops.add_from(number, groups[number], search, Intentions(search.found, order))
  }

  (@examples, @steps) = loops.complete(@examples, allowance, groups, ranked, order)
  expect @examples.shown(ranked).all(example => reproduces_loop(ranked, example))
  @examples.shown(ranked).map(example => example.firings.sorted().join(" "))
}

test "a rule that only follows a loop isn't named, unless the loop waits for it" {
  var sample = Sample { rules: [follower()] + moves(["ab", "ba"]) }
  expect sample.complete([]) == ["ab ba"] and sample.steps == 0
  expect sample.complete([("follow", "ab"), ("follow", "ba")]) == ["ab ba follow follow"]
  expect sample.steps == 14 and sample.examples.incomplete.is_empty()
}

test "a loop isn't shown without its waits, and isn't walked again while it still reproduces" {
  var sample = Sample { rules: [follower()] + moves(["ab", "ba"]) }
  waits = [("follow", "ab"), ("follow", "ba")]
  expect sample.complete(waits, 13).is_empty() and sample.steps == 12
  expect sample.examples.incomplete == [1]
  expect sample.complete(waits, 14).size == 1
  expect sample.complete(waits, 0).size == 1
}

// While f is "a", the last two keep changing g unless it's "done". That's undone while f is "b".
fn restless() -> List<Rule> {
  [
    Rule("undo").if_is("f", "b").if_is("g", "done").set("g", "y"),
    Rule("to x").if_is("f", "a").if_not_in("g", ["x", "done"]).set("g", "x"),
    Rule("to y").if_is("f", "a").if_is("g", "x").set("g", "y"),
  ]
}

test "if the waits loop by themselves, the intended run is shown" {
  waits = ["undo", "to x", "to y"].flat_map(name => ["ab", "ba"].map(flip => (name, flip)))
  stop = Rule("stop").if_is("f", "a").if_is("g", "x").set("g", "done")
  var ending = Sample { rules: [stop] + restless() + moves(["ab", "ba"]) }
  expect ending.complete(waits) == ["ab ba stop to x undo"]

  var endless = Sample { rules: restless() + moves(["ab", "ba"]) }
  expect endless.complete(waits) == ["to x to y"] and endless.examples.incomplete.is_empty()
}

test "loops that share a rule are both shown, if each has one of its own" {
  backs = ["x", "y"].map(key => Rule("back {key}").if_is("g", key).if_is("f", "b").set("f", "a"))
  var sample = Sample { rules: moves(["ab"]) + backs }
  expect sample.complete([]) == ["ab back x", "ab back y"]
}
