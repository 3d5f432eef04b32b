// Settling, on rule sets that are written out.
import fixfight {
  Field, InvalidPreference, Priority, Record, Rule, RuleSet, Settlement, examine, settle,
}
import ./samples { categories, fill, over, rename, rivals }

fn pairs(found: Settlement) -> List<Text> {
  found.priorities().map(each => "{each.higher} > {each.lower}")
}

// The only way in which a record can end, once the priorities are added.
fn only_end(fields: [Field], rules: [Rule], found: Settlement, start: Record) -> Record {
  rule_set = RuleSet(fields, rules, found.priorities())
  expect found.verdict() == :settled and examine(rule_set).verdict() == :order_independent
  var record = start
  while rule_set.ready(record).last() is some(name) { record = rule_set.replay(record, [name]) }
  record
}

fn country_rules() -> List<Rule> {
  [
    Rule("from region").if_blank("country").set_from("country", "region"),
    fill("default", "country", "US"),
  ]
}

fn countries(priorities: [Priority] = []) -> RuleSet {
  RuleSet(categories(["country", "region"]), country_rules(), priorities)
}

test "no rules are settled, with no steps" {
  found = settle(RuleSet([], []), budget: 0)
  expect found == Settlement { order: [], reasons: [], loops: [], unfinished: [], steps: 0 }
  expect found.verdict() == :settled
}

test "a conflict is settled for the rule that's preferred" {
  as_listed = settle(countries())
  expect as_listed.verdict() == :settled and pairs(as_listed) == ["from region > default"]
  turned = settle(countries(), first: ["default"])
  expect turned.verdict() == :settled and pairs(turned) == ["default > from region"]
}

test "the set's own priorities outrank the preference" {
  found = settle(countries([over("from region", "default")]), ["default"])
  expect found.order == ["from region", "default"]
  expect found.verdict() == :settled and found.reasons.is_empty()
}

test "a misspelled or repeated name is refused" {
  expect settle(countries(), ["defualt"]) fails InvalidPreference.unknown_rule("defualt")
  expect settle(countries(), ["default"], ["default"]) fails InvalidPreference.repeated_rule(
    "default"
  )
}

test "rules that agree get no priority, and a reason has just its group's fields" {
  rules = [
    Rule("bad age").if_outside("age", 0, 120).set_blank("age"),
    Rule("spell").if_is("country", "USA").set("country", "US"),
    fill("default", "country", "US"),
    Rule("ship").if_blank("ship").set_from("ship", "country"),
  ]

  found = settle(RuleSet([Field.number("age")] + categories(["country", "ship"]), rules))
  expect found.verdict() == :settled and pairs(found) == ["spell > ship"]
  reason = found.reasons[0]
  expect reason.record == Record([("country", :category("USA")), ("ship", :blank)])
  expect reason.intended.firings == ["spell", "ship"] and reason.other.firings == ["ship", "spell"]
  expect reason.intended.record.values["ship"] == :category("US")
  expect reason.other.record.values["ship"] == :category("USA") and not reason.other.comes_back
}

test "a default waits for the rules that lead to another value" {
  fields = categories(["region", "country", "currency"])
  rules = [
    fill("default country", "country", "US"),
    fill("default currency", "currency", "USD"),
    fill("Ontario", "country", "CA").if_is("region", "ON"),
    fill("Canada", "currency", "CAD").if_is("country", "CA"),
  ]

  found = settle(RuleSet(fields, rules), last: ["default country", "default currency"])
  expect pairs(found)
    == ["Ontario > default country", "Ontario > default currency", "Canada > default currency"]
  start = Record([("region", :category("ON")), ("country", :blank), ("currency", :blank)])
  expect "{only_end(fields, rules, found, start)}"
    == `region = "ON", country = "CA", currency = "CAD"`
}

test "a priority chains through the set's own" {
  rules = rivals("f", ["a", "b", "c"])
  found = settle(RuleSet(categories(["f"]), rules, [over("c", "a")]))
  expect found.order == ["b", "c", "a"] and pairs(found) == ["b > c"]
  expect found.verdict() == :settled
}

test "ten rivals are settled by nine priorities" {
  (fields, rules) = (categories(["f"]), List.filled_by(10, i => fill("v{i}", "f", "v{i}")))
  found = settle(RuleSet(fields, rules), ["v7"])
  expect found.reasons.size == 9
  expect only_end(fields, rules, found, Record([("f", :blank)])).values["f"] == :category("v7")
}

test "a loop remains unless the preference leaves it" {
  rules = [rename("f", "a", "b"), rename("f", "b", "a"), rename("f", "b", "c")]
  rule_set = RuleSet(categories(["f"]), rules)
  looping = settle(rule_set)
  expect looping.verdict() == :loops_remain and looping.reasons.is_empty()
  expect looping.loops.map(each => each.firings.sorted()) == [["a to b", "b to a"]]

  found = settle(rule_set, ["b to c"])
  expect found.verdict() == :settled and pairs(found) == ["b to c > b to a"]
  other = found.reasons[0].other
  expect other.comes_back and other.firings == ["b to a", "a to b"]
  expect other.record == found.reasons[0].record
}

test "a loop in one group doesn't stop another from being settled" {
  tiers = [
    Rule("gold").if_at_least("spend", 1_000).set("tier", "gold"),
    Rule("silver").if_between("spend", 200, 1_000).set("tier", "silver"),
  ]

  fields = [Field.number("spend")] + categories(["tier", "country", "region"])
  found = settle(RuleSet(fields, tiers + country_rules()))
  expect found.verdict() == :loops_remain and pairs(found) == ["from region > default"]
  expect found.loops.map(each => each.record.values["spend"]) == [:number(1_000)]
}

test "only the rows that disagree with a default are put over it" {
  rows = List.filled_by(1_000, i => {
    fill("row {i}", "country", if i % 2 == 0 { "US" } else { "CA" }).if_is("postcode", "p{i}")
  })

  rule_set = RuleSet(categories(["postcode", "country"]), [fill("default", "country", "US")] + rows)
  found = settle(rule_set, last: ["default"])
  expect found.verdict() == :settled
  expect pairs(found) == List.filled_by(500, i => "row {2 * i + 1} > default")
}

const printed = """
  Put "a to z" over "a to b"
    record: f = "a"
    with it, firing "a to z" ends with f = "z"
    without it, firing "a to b", "b to c", "c to b" comes back to f = "b"

  Put "p to z" over "p to q"
    record: f = "p"
    with it, firing "p to z" ends with f = "z"
    without it, firing "p to q", "q to p" comes back to that record

  Put "from region" over "default"
    record: country = blank, region = "other 1"
    with it, firing "from region" ends with country = "other 1"
    without it, firing "default" ends with country = "US"

  Loop
    record: f = "b"
    comes back after firing "b to c", "c to b"

  Not fully explored within the budget: "wide"
  Verdict: loops remain
  """

test "it prints each priority with its reason, then the loops, unfinished rules and verdict" {
  changes = [("a", "z"), ("a", "b"), ("b", "c"), ("c", "b"), ("p", "z"), ("q", "p"), ("p", "q")]
  renames = changes.map(((from, to)) => rename("f", from, to))
  others = List.filled_by(12, i => Field.category("g{i}"))
  var wide = Rule("wide").set("g0", "x")
  for field in others { wide = wide.if_blank(field.name) }

  fields = categories(["f", "country", "region"]) + others
  expect "{settle(RuleSet(fields, renames + country_rules() + [wide]), budget: 300)}" == printed
  expect "{settle(RuleSet(fields, []))}" == "Verdict: settled"
  expect "{settle(RuleSet(fields, [wide]), budget: 9)}"
    == "Not fully explored within the budget: \"wide\"\nVerdict: undecided"
}
