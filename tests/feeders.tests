// Rules whose own fields always end in one way, but whose order matters to the rules they feed.
import fixfight { Field, Priority, Report, Rule, RuleSet, default_budget, examine }

fn fills(name: Str, field: Str, category: Str) -> Rule {
  Rule(name).if_blank(field).set(field, category)
}

fn over(higher: Str, lower: Str) -> Priority { Priority { higher, lower } }

fn examined(rules: [Rule], priorities: [Priority] = [], budget: Int = default_budget) -> Report {
  names = Set.of(rules.flat_map(rule => rule.fields().keys()))
  examine(RuleSet(names.map(name => Field.category(name)), rules, priorities), budget)
}

// The lines that come after the examples.
fn summary_of(found: Report) -> List<Text> {
  "{found}".split_text("\n\n").last().map(part => part.lines().map(line => copy line)) else []
}

test "two defaults whose order decides a flag aren't independent" {
  rules = [
    fills("default ship", "ship", "US"),
    fills("default bill", "bill", "US"),
    fills("flag", "review", "yes").if_not_blank("ship").if_differs_from("ship", "bill"),
  ]

  found = examined(rules, [over("flag", "default bill")])
  expect found.conflicts.map(each => each.rules) == [["default ship", "default bill"]]
  expect summary_of(found) == [
    `Feeding rules that are faulty or not fully explored: "default ship", "default bill"`,
    `In a fault or fed by one: "flag"`,
  ]
}

fn shipping_rules() -> List<Rule> {
  [
    fills("fill", "ship", "US"),
    fills("unknown", "zone", "?").if_blank("ship"),
    fills("label", "label", "domestic").if_is("ship", "US"),
  ]
}

test "a rule that's fed by the feeder of a fault is still independent" {
  found = examined(shipping_rules())
  expect found.conflicts.map(each => each.rules) == [["fill", "unknown"]]
  expect summary_of(found) == [
    `Independent of order: "label"`,
    `Feeding rules that are faulty or not fully explored: "fill"`,
    `In a fault or fed by one: "unknown"`,
  ]

  expect found.groups.map(group => group.verdict)
    == [:feeds_faulty_or_unfinished, :faulty, :order_independent]
  expect found.groups.all(group => group.is_finished)
}

test "a rule isn't independent while one that it feeds through others is unfinished" {
  var wide = fills("wide", "note", "x").if_is("label", "domestic")
  for i in 0..30 { wide = wide.if_blank("other {i}") }
  found = examined(shipping_rules() + [wide], [over("fill", "unknown")], 2_000)
  expect found.verdict() == :undecided
  expect summary_of(found) == [
    `Independent of order: "unknown"`,
    `Feeding rules that are faulty or not fully explored: "fill", "label"`,
    `Not fully explored within the budget: "wide"`,
  ]
}

test "once the fault is mended, its feeder is independent" {
  expect "{examined(shipping_rules(), [over("fill", "unknown")])}"
    == `Independent of order: "fill", "unknown", "label"`
}

// The conflict has to wait for "label", and "empty" makes its group far too large to finish.
test "a conflict is shown although it has to wait, and its group can't finish" {
  set_time_limit(120s)
  var empty = fills("empty", "zone", "none").if_is("ship", "none")
  for i in 0..30 { empty = empty.if_blank("other {i}") }
  rules = shipping_rules() + [fills("home", "zone", "home").if_is("ship", "US"), empty]
  found = examined(rules, [over("label", "home")], each(2_000, default_budget))
  expect found.verdict() == :faulty

  conflict =
    found.conflicts.first_where(each => each.rules == ["fill", "unknown"]) else panic("it's shown")
  expect conflict.outcomes.all(outcome => outcome.priorities is not none)
  expect summary_of(found)[0] == `Independent of order: "label"`
}
