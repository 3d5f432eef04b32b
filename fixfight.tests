import ./tests/samples { categories, chain, fill, joined, rename, rivals, rule_set_of }

fn examined(field_names: [Str], rule_list: [Rule], budget: Budget = default_budget) -> Report {
  examine(RuleSet(categories(field_names), rule_list), budget)
}

fn verdicts(found: Report) -> List<GroupVerdict> { found.groups.map(group => group.verdict) }

test "no rules are independent of order" {
  expect examined([], [], 0).verdict() == :order_independent
}

test "rules that can never change a record are independent of order, and settled" {
  rule_set = rule_set_of([Rule("idle").if_blank("a"), Rule("self").set_from("a", "a")])
  expect "{examine(rule_set)}" == `Independent of order: "idle", "self"`
  expect "{settle(rule_set)}" == "Verdict: settled"
}

test "a chain of copies is independent of order" {
  expect verdicts(examine(joined([chain("f", 3)])))
    == List.filled(3, GroupVerdict.order_independent)
}

test "a fault spoils the rules that it feeds, and no others" {
  found = examined(
    ["a", "b", "c"],
    [
      Rule("follow").set_from("b", "a"),
      fill("x", "a", "x"),
      fill("apart", "c", "x"),
      fill("y", "a", "y"),
    ],
  )

  expect found.groups.map(group => group.rules) == [["follow"], ["x", "y"], ["apart"]]
  expect found.groups[0].fed_by == ["x", "y"]
  expect verdicts(found) == [:faulty, :faulty, :order_independent]
  expect found.verdict() == :faulty
}

test "two rules that undo each other are one loop" {
  found = examined(["a"], [rename("a", "UK", "GB"), rename("a", "GB", "UK")])
  expect found.loops
    == [Loop { record: Record([("a", :category("UK"))]), firings: ["UK to GB", "GB to UK"] }]
}

test "one rule can loop by itself, on values that no rule names" {
  swapping = Rule("swap").if_not_blank("a").if_not_blank("b").set_from("a", "b").set_from("b", "a")
  [only] = examined(["a", "b"], [swapping]).loops else panic("there's one loop")
  expect "{only.record}" == `a = "other 1", b = "other 2"`
  expect only.firings == ["swap", "swap"]
}

test "a loop that needs one exact number is found" {
  rule_set = RuleSet(
    [Field.number("n")],
    [
      Rule("cap").if_at_least("n", 1_000_000).set_number("n", 999_999),
      Rule("round").if_between("n", 999_999, 999_999).set_number("n", 1_000_000),
    ],
  )

  expect examine(rule_set).loops.map(each => "{each.record}") == ["n = 999999"]
}

test "a rule that only follows a loop isn't blamed for it" {
  rule_list = [Rule("follow").set_from("b", "a"), rename("a", "x", "y"), rename("a", "y", "x")]
  expect examined(["a", "b"], rule_list).loops.map(each => each.firings) == [["x to y", "y to x"]]
}

// A conflict's record, and then how it reaches each outcome.
fn story(conflict: Conflict) -> List<Text> {
  endings = conflict.outcomes.map(each => "{each.firings.join(", ")} => {each.record}")
  ["{conflict.record}"] + endings
}

test "a default races with a copy" {
  from_region = Rule("from region").if_blank("country").set_from("country", "region")
  found = examined(["country", "region"], [from_region, fill("default", "country", "US")])
  expect found.conflicts.map(each => story(each)) == [
    [
      `country = blank, region = "other 1"`,
      `from region => country = "other 1", region = "other 1"`,
      `default => country = "US", region = "other 1"`,
    ],
  ]
}

test "two copies conflict only on values that differ within a class" {
  field_list = [
    Field.category("a"),
    Field.category("b").never_blank(),
    Field.category("c").never_blank(),
  ]
  copies = ["b", "c"].map(source => Rule(source).if_blank("a").set_from("a", source))
  expect examine(RuleSet(field_list, copies)).conflicts.map(each => "{each.record}")
    == [`a = blank, b = "other 1", c = "other 2"`]
}

test "rules that race and then agree are no conflict" {
  rule_list = [fill("x", "a", "x"), fill("y", "a", "y"), rename("a", "y", "x")]
  expect examined(["a"], rule_list).verdict() == :order_independent
}

test "a rule that reads a field before it's corrected is in conflict with the correction" {
  early = Rule("early").if_is("a", "UK").set("b", "flagged")
  found = examined(["a", "b"], [early, rename("a", "UK", "GB")])
  expect found.conflicts.map(each => story(each)) == [
    [
      `a = "UK", b = blank`,
      `early, UK to GB => a = "GB", b = "flagged"`,
      `UK to GB => a = "GB", b = blank`,
    ],
  ]
}

test "rules that lead to a conflict or follow from it aren't blamed" {
  found = examined(
    ["a", "b"],
    [
      Rule("clear").if_is("a", "n/a").set_blank("a"),
      fill("x", "a", "x"),
      fill("y", "a", "y"),
      Rule("follow").set_from("b", "a"),
    ],
  )

  expect found.conflicts.map(each => each.rules) == [["x", "y"]]
  expect "{found.conflicts[0].record}" == "a = blank"
}

test "three rules that want one blank are one conflict" {
  found = examined(["a"], rivals("a", ["x", "y", "z"]))
  expect found.conflicts.map(each => each.outcomes.size) == [3]
}

test "a conflict doesn't repeat every outcome that earlier ones showed" {
  tiers = List.filled_by(4, i => Rule("{i}").if_at_least("n", i).if_blank("a").set("a", "tier {i}"))
  found = examine(RuleSet([Field.number("n"), Field.category("a")], tiers))
  expect found.conflicts.map(each => each.rules.join(" ")) == ["0 1", "0 1 2", "0 1 2 3"]
  expect found.conflicts.map(each => each.outcomes.flat_map(outcome => outcome.firings).join(" "))
    == ["0 1", "0 2", "0 3"]
}

fn loop_with_two_ways_out() -> List<Rule> {
  [rename("a", "p", "q"), rename("a", "q", "p"), rename("a", "p", "x"), rename("a", "q", "y")]
}

test "a loop with two ways out is a conflict too" {
  found = examined(["a"], loop_with_two_ways_out())
  expect found.loops.size == 1
  expect found.conflicts.map(each => story(each))
    == [[`a = "p"`, `p to x => a = "x"`, `p to q, q to y => a = "y"`]]
}

test "a conflict that a loop runs through may name just the rule that leaves it" {
  rules = [
    Rule("to GB").if_is("country", "UK").if_blank("locked").set("country", "GB"),
    Rule("to UK").if_is("country", "GB").if_blank("locked").set("country", "UK"),
    fill("lock", "locked", "yes"),
  ]

  found = examine(rule_set_of(rules))
  expect found.loops.map(each => each.firings.sorted()) == [["to GB", "to UK"]]
  [only] = found.conflicts else panic("there's one conflict")
  expect only.rules == ["lock"]
  expect only.outcomes.map(each => "{each.record.values["country"]}").sorted() == [`"GB"`, `"UK"`]
}

// The priorities for each outcome of the first conflict.
fn remedies(found: Report) -> List<Text> {
  found.conflicts[0].outcomes.map(outcome => {
    outcome.priorities.map(list => list.map(each => "{each}").join(", ")) else "none"
  })
}

test "each outcome has the priorities that choose it" {
  rule_list = rivals("a", ["x", "y", "z"])
  expect remedies(examined(["a"], rule_list))
    == [`"x" over "y", "x" over "z"`, `"y" over "x", "y" over "z"`, `"z" over "x", "z" over "y"`]

  chosen = examined(["a"], rule_list).conflicts[0].outcomes[1].priorities else panic("no loops")
  settled = RuleSet(categories(["a"]), rule_list, chosen)
  expect settled.ready(Record([("a", :blank)])) == ["y"]
  expect examine(settled).verdict() == :order_independent
}

test "a rule that leads to the same outcome isn't outranked" {
  rule_list = [fill("x", "a", "x"), Rule("too").if_blank("a").set("a", "x"), fill("y", "a", "y")]
  expect remedies(examined(["a"], rule_list)) == [`"x" over "y"`, `"y" over "x", "y" over "too"`]
}

test "priorities can steer a record through a loop and out of it" {
  expect remedies(examined(["a"], loop_with_two_ways_out()))
    == [`"p to x" over "p to q"`, `"p to q" over "p to x", "q to y" over "q to p"`]
}

// The budget runs out before q is looked at, so nothing shows that p can end in y too.
test "priorities steer a record away from what wasn't explored" {
  rule_list = [
    fill("y", "a", "y"),
    fill("p", "a", "p"),
    rename("a", "p", "x"),
    rename("a", "p", "q"),
    rename("a", "q", "y"),
  ]
  expect remedies(examined(["a"], rule_list, 9))
    == [`"y" over "p"`, `"p" over "y", "p to x" over "p to q"`]
}

// To finish, "left" has to fire before "right" and then after it. Any other order starts a loop.
test "an outcome that needs opposite priorities has none" {
  rule_list = [
    Rule("left").if_in("a", ["start", "middle"]).set_from("a", "b").set("b", "trap"),
    Rule("right").if_in("a", ["start", "middle"]).set_from("a", "c"),
    Rule("arm").if_is("a", "armed").set("a", "middle").set("c", "done"),
    Rule("quit").if_is("a", "start").if_is("b", "armed").if_is("c", "trap").set("a", "quit"),
    rename("a", "trap", "spin"),
    rename("a", "spin", "trap"),
  ]

  field_list = [
    Field.one_of("a", ["start", "armed", "middle", "done", "quit", "trap", "spin"]),
    Field.one_of("b", ["armed", "trap"]).never_blank(),
    Field.one_of("c", ["trap", "done"]).never_blank(),
  ]

  conflict = examine(RuleSet(field_list, rule_list)).conflicts
      .first_where(each => "{each.record}" == `a = "start", b = "armed", c = "trap"`)
    else panic("it's reported")
  expect conflict.outcomes.map(each => (each.firings, each.priorities is none))
    == [(["left", "arm", "right"], true), (["quit"], false)]
  expect "{conflict}".contains("no priorities were found")
}

test "a report says when it has nothing to go on" {
  expect "{examined([], [])}" == "There are no rules."
  expect "{examined(["a"], [fill("x", "a", "x")], 0)}"
    == `Not fully explored within the budget: "x"`
}

// Two rules fill one blank differently, but only on the one record whose other fields are `hiding`.
fn hidden_conflict(hiding: [Text]) -> RuleSet {
  var field_list = categories(["a"]), rule_list = rivals("a", ["x", "y"])
  for i, category in hiding {
    field_list.push(Field.one_of("f{i}", ["x", "y"]))
    for edit rule in rule_list { rule = rule.if_is("f{i}", category) }
  }

  RuleSet(field_list, rule_list)
}

test "a conflict is found although it needs one exact value in each of many fields" {
  hiding = List<Text>.filled(each(0..=12), each("", "x", "y"))
  [only] = examine(hidden_conflict(hiding)).conflicts else panic("there's one conflict")
  expect only.record.values.values() == [Value.blank] + hiding.map(each => records.value_of(each))
}
