// Rules whose own fields always end in one way, but whose order matters to the rules they feed.
import fixfight { examine, settle }
import ./samples {
  fill, over, race_and_bystander, rule_set_of, shipping_rules, summary_of, widened,
}

test "two defaults whose order decides a flag aren't independent" {
  rules = [
    fill("default ship", "ship", "US"),
    fill("default bill", "bill", "US"),
    fill("flag", "review", "yes").if_not_blank("ship").if_differs_from("ship", "bill"),
  ]

  found = examine(rule_set_of(rules, [over("flag", "default bill")]))
  expect found.conflicts.map(each => each.rules) == [["default ship", "default bill"]]
  expect summary_of(found) == [
    `Feeding rules that are faulty or not fully explored: "default ship", "default bill"`,
    `In a fault or fed by one: "flag"`,
  ]
}

test "a rule that's fed by the feeder of a fault is still independent" {
  found = examine(rule_set_of(shipping_rules()))
  expect found.conflicts.map(each => each.rules) == [["fill", "unknown"]]
  expect summary_of(found) == [
    `Independent of order: "label"`,
    `Feeding rules that are faulty or not fully explored: "fill"`,
    `In a fault or fed by one: "unknown"`,
  ]

  expect found.groups.map(group => group.verdict)
    == [:feeds_faulty_or_unfinished, :faulty, :order_independent]
  expect found.groups.all(group => group.is_finished)
}

test "a rule isn't independent while one that it feeds through others is unfinished" {
  wide = widened(fill("wide", "note", "x").if_is("label", "domestic"), 30)
  found = examine(rule_set_of(shipping_rules() + [wide], [over("fill", "unknown")]), 2_000)
  expect found.verdict() == :undecided
  expect summary_of(found) == [
    `Independent of order: "unknown"`,
    `Feeding rules that are faulty or not fully explored: "fill", "label"`,
    `Not fully explored within the budget: "wide"`,
  ]
}

test "a rule that feeds a fault through another isn't independent, and gets a priority too" {
  found = examine(race_and_bystander())
  expect found.conflicts.map(each => each.rules) == [["b", "c"]]
  expect summary_of(found) == [
    `Independent of order: "d"`,
    `Feeding rules that are faulty or not fully explored: "a", "b"`,
    `In a fault or fed by one: "c"`,
  ]

  settlement = settle(race_and_bystander())
  expect settlement.priorities() == [over("a", "c"), over("b", "c")]
  expect settlement.verdict() == :settled
}

test "once the fault is mended, its feeder is independent" {
  expect "{examine(rule_set_of(shipping_rules(), [over("fill", "unknown")]))}"
    == `Independent of order: "fill", "unknown", "label"`
}
