import ./fields { Field }
import ./records { value_of }
import ./report { Outcome }
import ./rule_set { Priority }
import ./rules { Rule }

// A blank becomes x or y, and x becomes z. p and q turn into each other, whatever b holds.
fn sample() -> RuleSet {
  moves = [("", "x"), ("", "y"), ("x", "z"), ("p", "q"), ("q", "p")]
  rules = moves.map(((from, to)) => Rule("to {to}").if_is("a", from).set("a", to))
  RuleSet([Field.category("a"), Field.number("b", 0, 9)], rules)
}

fn holding(category: Str) -> Record { Record([("a", value_of(category))]) }

fn accepts_loop(record: Record, firings: List<Text>) -> Bool {
  reproduces(sample(), Report { groups: [], loops: [Loop { record, firings }], conflicts: [] })
}

fn accepts_conflict(ways: [(List<Text>, Str)], rule_set: RuleSet = sample()) -> Bool {
  outcomes =
    ways.map(((firings, end)) => Outcome { firings, record: holding(end), priorities: none })
  conflict = Conflict { rules: [], record: holding(""), outcomes }
  reproduces(rule_set, Report { groups: [], loops: [], conflicts: [conflict] })
}

test "a loop has to fire something, and come back to a record that the fields allow" {
  expect accepts_loop(holding("p"), ["to q", "to p"])
  expect not accepts_loop(holding("p"), [])
  expect not accepts_loop(holding("p"), ["to q"])
  expect not accepts_loop(holding("q"), ["to q", "to p"])
  expect not accepts_loop(Record([("a", :category("p")), ("b", :number(10))]), ["to q", "to p"])
}

test "a conflict has to reach two different records, and settle on each" {
  expect accepts_conflict([(["to x", "to z"], "z"), (["to y"], "y")])
  expect not accepts_conflict([])
  expect not accepts_conflict([(["to y"], "y"), (["to y"], "y")])
  expect not accepts_conflict([(["to x"], "x"), (["to y"], "y")])
  expect not accepts_conflict([(["to x"], "z"), (["to y"], "y")])
}

// "note" uses a field that the examples leave out, and is set off by whatever changes a.
fn watched(lower: Str) -> RuleSet {
  rules = sample().rules + [Rule("note").if_is("a", "x").set_number("b", 0)]
  RuleSet(sample().fields.values(), rules, [Priority { higher: "note", lower }])
}

test "an example can't leave out a rule that it may set off and then have to wait for" {
  whole = Record([("a", :category("p")), ("b", :number(0))])
  for (lower, record, is_accepted) in [
    ("to p", holding("p"), false),
    ("to p", whole, true),
    ("to x", holding("p"), true),
  ] {
    loops = [Loop { record, firings: ["to q", "to p"] }]
    expect reproduces(watched(lower), Report { groups: [], loops, conflicts: [] }) == is_accepted
  }

  ways: List<(List<Text>, Str)> = [(["to x", "to z"], "z"), (["to y"], "y")]
  expect not accepts_conflict(ways, watched("to z"))
  expect accepts_conflict(ways, watched("to y"))
}

test "a conflict can't leave out a rule that would change its outcomes" {
  rules = sample().rules + [Rule("agree").if_at_least("b", 0).if_is("a", "y").set("a", "z")]
  ways: List<(List<Text>, Str)> = [(["to x", "to z"], "z"), (["to y"], "y")]
  expect not accepts_conflict(ways, RuleSet(sample().fields.values(), rules))
}
