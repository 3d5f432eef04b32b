// Examples whose firings set off a rule outside their group, and then have to wait for it.
import fixfight { Field, Priority, Record, Rule, RuleSet, examine }
import ./samples { categories, fill, flips, over, rename }

fn switch(name: Str) -> Field { Field.one_of(name, ["x", "y"]).never_blank() }

// Two rules flip f, and each has to wait while g catches up with it.
fn loop_that_waits() -> RuleSet {
  followers = [
    Rule("D").if_is("f", "y").set_number("g", 1),
    Rule("E").if_is("f", "x").set_number("g", 2),
  ]
  fields = [switch("f"), Field.number("g", 1, 2).never_blank()]
  RuleSet(fields, flips("f") + followers, [over("D", "f to x"), over("E", "f to y")])
}

test "a loop includes the rules that it has to wait for" {
  rule_set = loop_that_waits()
  [only] = examine(rule_set).loops else panic("there's one loop")
  expect "{only.record}" == `f = "x", g = 1` and only.firings == ["E", "f to y", "D", "f to x"]
  expect rule_set.replay(only.record, only.firings) == only.record
}

test "completing an example is paid for, and one that isn't complete isn't shown" {
  budget = each(0..=40)
  found = examine(loop_that_waits(), budget)
  expect found.groups.sum(group => group.steps) <= budget
  expect found.loops.all(each => each.firings.size == 4)
  expect found.verdict() == if found.loops.is_empty() { :undecided } else { :faulty }

  // Two states and two firings without g, and then four of each with it.
  if found.groups[0].is_finished { expect found.groups[0].steps == 12 }
  if budget == 40 { expect found.groups[0].is_finished and found.loops.size == 1 }
}

test "a rule with priority stays out of an example that doesn't set it off" {
  rules = flips("f") + [Rule("unrelated").set("g", "x")]
  found = examine(RuleSet([switch("f"), switch("g")], rules, [over("unrelated", "f to y")]))
  expect found.loops.map(each => "{each.record}") == [`f = "x"`]
}

fn race() -> List<Rule> {
  [fill("direct", "f", "x"), fill("detour", "f", "y"), Rule("note").if_is("f", "y").set("g", "y")]
}

test "a conflict includes a rule that comes between two of its firings" {
  rules = race() + [Rule("finish").if_is("f", "y").set("f", "z")]
  rule_set = RuleSet([Field.category("f"), switch("g")], rules, [over("note", "finish")])
  [only] = examine(rule_set).conflicts else panic("there's one conflict")
  expect "{only.record}" == `f = blank, g = "x"` and only.rules == ["direct", "detour"]
  expect only.outcomes.map(each => each.firings) == [["direct"], ["detour", "note", "finish"]]
}

test "a conflict leaves out a rule that only its last firing sets off" {
  rule_set = RuleSet([Field.category("f"), switch("g")], race(), [over("note", "detour")])
  expect examine(rule_set).conflicts.map(each => "{each.record}") == ["f = blank"]
}

// The loop needs one exact value in each of 8 fields, and waits for 30 others.
test "an example is completed although the rules that it waits for have too many states" {
  var fields = [switch("f")] + List.filled_by(8, i => switch("key {i}"))
  var rules = flips("f"), priorities = List<Priority>()
  for edit rule in rules {
    for i in 0..8 { rule = rule.if_is("key {i}", "y") }
  }

  for i in 0..30 {
    fields.push(switch("g{i}"))
    rules.push(Rule("follow {i}").set_from("g{i}", "f"))
    priorities.extend([over("follow {i}", "f to y"), over("follow {i}", "f to x")])
  }

  rule_set = RuleSet(fields, rules, priorities)
  [only] = examine(rule_set, 200_000).loops else panic("there's one loop")
  expect only.record.values.size == fields.size and only.firings.size == 62
}

// The loop waits for the rule that follows f, which waits for the rule that follows it.
test "a loop includes what its interrupters have to wait for" {
  followers = [Rule("follow").set_from("g", "f"), Rule("echo").set_from("h", "g")]
  priorities = [over("echo", "follow"), over("follow", "f to y"), over("follow", "f to x")]
  rule_set = RuleSet(["f", "g", "h"].map(name => switch(name)), flips("f") + followers, priorities)
  expect examine(rule_set).loops.map(each => each.firings)
    == [["follow", "echo", "f to y", "follow", "echo", "f to x"]]
}

// "note" names the same two categories as "left", and in the other order.
test "an example keeps its values when it's completed" {
  rules = [
    Rule("note").if_in("key", ["q", "p"]).set_from("g", "f"),
    Rule("left").if_in("key", ["p", "q"]).if_is("f", "x").set("f", "y"),
    Rule("right").if_is("f", "y").set("f", "x"),
  ]

  rule_set =
    RuleSet([Field.category("key"), switch("f"), switch("g")], rules, [over("note", "right")])
  expect examine(rule_set).loops.map(each => "{each.record}") == [`key = "p", f = "x", g = "y"`]
}

// Each loop needs all of the keys to be its own letter, and the budget won't stretch to finding
// both again among the followers' states.
test "each of a group's examples is completed" {
  var fields = [switch("f")] + List.filled_by(6, i => Field.category("key {i}"))
  var rules = List<Rule>()
  for i in 0..20 {
    fields.push(switch("g{i}"))
    rules.push(Rule("follow {i}").set_from("g{i}", "f"))
  }

  for letter in ["p", "q"] {
    for flip in flips("f") {
      var rule = Rule { ..flip, name: "{flip.name} {letter}" }
      for i in 0..6 { rule = rule.if_is("key {i}", letter) }
      rules.push(rule)
    }
  }

  in_order = List.filled_by(rules.size - 1, i => over(rules[i].name, rules[i + 1].name))
  expect examine(RuleSet(fields, rules, in_order), 100_000).loops.size == 2
}

// Adds 20 rules that copy f in any order, each with priority over the `waiting` rules.
fn with_followers(rules: [Rule], waiting: [Str], more: [Priority] = []) -> RuleSet {
  followers = List.filled_by(20, i => Rule("follow {i}").set_from("g{i}", "f"))
  fields = categories(["f", "key"]) + List.filled_by(20, i => Field.category("g{i}"))
  priorities = followers.flat_map(follower => waiting.map(name => over(follower.name, name)))
  RuleSet(fields, rules + followers, priorities + more)
}

test "a conflict that waits for nothing is shown beside one that does" {
  rules = [
    rename("f", "a", "b"),
    rename("f", "a", "c"),
    rename("f", "b", "d"),
    rename("f", "p", "q"),
    rename("f", "p", "r"),
  ]
  found = examine(with_followers(rules, ["b to d"]))
  expect found.conflicts.any(each => each.rules == ["p to q", "p to r"])
}

test "a second loop is completed although the first one's waits have too many orders" {
  rules = flips("f") + [rename("f", "p", "q"), rename("f", "q", "p")]
  found = examine(with_followers(rules, rules.map(rule => rule.name[..])))
  expect found.loops.map(each => each.firings.filter(name => not name.starts_with("follow")))
    == [["f to y", "f to x"], ["p to q", "q to p"]]
  expect found.groups.all(group => group.is_finished)
}

test "a loop doesn't name followers just because they share a field with a rule that has priority" {
  followers = ["x", "y", "z"].map(name => Rule("note {name}").if_is("f", name).set("g", name))
  fields = [Field.category("f"), Field.category("g")]
  found = examine(RuleSet(fields, flips("f") + followers, [over("note z", "f to y")]))
  expect found.loops.map(each => each.firings) == [["f to y", "f to x"]]
}

// Once f is y, g goes from x to y and back for ever, unless "stop" gets in first.
test "a loop is searched for if the first order of its waits never ends" {
  waits = [("x", "y"), ("y", "x"), ("y", "z")].map(((from, to)) => {
    Rule(if to == "z" { "stop" } else { "spin to {to}" })
      .if_is("f", "y")
      .if_is("g", from)
      .set("g", to)
  })

  rules = flips("f") + waits + [Rule("reset").if_is("f", "x").set("g", "x")]
  priorities = waits.map(rule => over(rule.name, "f to x")) + [over("reset", "f to y")]
  fields = [switch("f"), Field.one_of("g", ["x", "y", "z"]).never_blank()]
  found = examine(RuleSet(fields, rules, priorities))
  expect found.loops.map(each => each.firings)
    == [["reset", "f to y", "spin to y", "stop", "f to x"], ["spin to x", "spin to y"]]
}

test "a conflict is completed although its first outcome's waits have too many orders" {
  rules = [rename("f", "a", "b"), rename("f", "a", "c"), rename("f", "b", "d")]
  found = examine(with_followers(rules, ["b to d"]))
  expect found.verdict() == :faulty
  expect found.conflicts.map(each => each.rules) == [["a to b", "a to c"]]
}

// "mend" has priority over a firing too, but it's a party to the conflict.
test "a feeder with priority isn't taken for a wait" {
  rules = [
    Rule("early").if_is("key", "old").if_blank("f").set("f", "b"),
    Rule("earlier").if_is("key", "old").if_blank("f").set("f", "c"),
    Rule("mend").if_is("key", "old").set("key", "new"),
    rename("f", "b", "d"),
  ]

  found = examine(with_followers(rules, ["b to d"], [over("mend", "b to d")]))
  expect found.conflicts.map(each => each.rules) == [["early", "earlier", "mend"]]
}
