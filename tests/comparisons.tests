// Rules that compare two fields, on rule sets that are written out.
import fixfight { Field, Priority, Record, Rule, RuleSet, Value, Verdict, examine, settle }
import ./samples { categories, fill, flips, over }

fn flag(field: Str, other: Str) -> Rule {
  Rule("flag").if_blank("review").if_differs_from(field, other).set("review", "yes")
}

fn order(ship: Value, bill: Value, review: Value = :blank) -> Record {
  Record([("ship", ship), ("bill", bill), ("review", review)])
}

test "an order is flagged if it ships to one country and is billed to another" {
  rule_set = RuleSet(categories(["ship", "bill", "review"]), [flag("ship", "bill")])
  (us, ca) = (Value.category("US"), Value.category("CA"))
  for bill in [ca, :category("us"), :blank] { expect rule_set.ready(order(us, bill)) == ["flag"] }

  expect rule_set.ready(order(us, us)).is_empty()
  expect rule_set.ready(order(:blank, :blank)).is_empty()
  expect rule_set.ready(order(:blank, :category(""))).is_empty()
  expect rule_set.ready(Record([("ship", us), ("review", :blank)])).is_empty()
  expect rule_set.replay(order(us, ca), ["flag"]) == order(us, ca, :category("yes"))
}

fn paid_up() -> Rule {
  Rule("paid up").if_same_as("paid", "due").if_not_blank("due").set("status", "paid")
}

fn invoice_fields() -> List<Field> {
  [Field.number("paid"), Field.number("due"), Field.category("status")]
}

fn open_invoice(paid: Value, due: Value) -> Record {
  Record([("paid", paid), ("due", due), ("status", :category("open"))])
}

test "an invoice is paid up if the amount paid is the amount due" {
  rule_set = RuleSet(invoice_fields(), [paid_up()])
  expect rule_set.ready(open_invoice(:number(500), :number(500))) == ["paid up"]
  expect rule_set.ready(open_invoice(:number(499), :number(500))).is_empty()
  expect rule_set.ready(open_invoice(:blank, :number(0))).is_empty()
  expect rule_set.ready(open_invoice(:blank, :blank)).is_empty()
}

// What's wrong with comparing these fields, as the refusal puts it after naming the rule.
fn refusal(field: Str, other: Str) -> Text {
  fields = categories(["ship", "bill", "review"]) + [Field.number("due")]
  _ = RuleSet(fields, [flag(field, other)]) catch e {
    return "{e}".strip_prefix(`in the rule "flag", `) else panic("the rule isn't named in: {e}")
  }

  "accepted"
}

test "a comparison needs two declared fields of the same kind" {
  expect refusal("ship", "bil") == `the field "bil" isn't declared`
  expect refusal("bil", "ship") == `the field "bil" isn't declared`
  expect refusal("ship", "due")
    == `the field "due" holds numbers, so it can't be compared with the categories in "ship"`
  expect refusal("ship", "ship") == `the field "ship" is compared with itself`
}

fn fill_zone(name: Str, zone: Str) -> Rule { fill(name, "zone", zone) }

fn home() -> Rule { fill_zone("home", "home").if_same_as("ship", "bill") }

fn zones(rules: [Rule], priorities: [Priority] = []) -> RuleSet {
  RuleSet(categories(["ship", "bill", "zone"]), rules, priorities)
}

test "rules for the same and for different fields are independent of order" {
  rule_set = zones([home(), fill_zone("abroad", "abroad").if_differs_from("ship", "bill")])
  expect examine(rule_set).verdict() == :order_independent
  expect settle(rule_set).verdict() == :settled and settle(rule_set).priorities().is_empty()
}

test "a default is in conflict with a comparison, until that has priority" {
  rules = [home(), fill_zone("default", "abroad")]
  found = examine(zones(rules))
  expect "{found}" == """
    Conflict between "home", "default"
      record: ship = blank, bill = blank, zone = blank
      firing "home" ends with zone = "home"
        to choose this, put "home" over "default"
      firing "default" ends with zone = "abroad"
        to choose this, put "default" over "home"

    In a fault or fed by one: "home", "default"
    """

  settlement = settle(zones(rules))
  expect settlement.verdict() == :settled
  expect settlement.priorities() == [over("home", "default")]
  expect examine(zones(rules, settlement.priorities())).verdict() == :order_independent
}

test "dropping a nickname that repeats the name loops with restoring it" {
  rules = [
    Rule("drop").if_same_as("nickname", "name").set_blank("nickname"),
    Rule("restore").if_blank("nickname").set_from("nickname", "name"),
  ]

  rule_set = RuleSet(categories(["name", "nickname"]), rules)
  found = examine(rule_set)
  expect found.loops.map(each => each.firings.sorted()) == [["drop", "restore"]]
  expect found.conflicts.is_empty()

  settlement = settle(rule_set)
  expect settlement.priorities().is_empty() and settlement.verdict() == :loops_remain
}

test "a rule that assigns either of the compared fields feeds the comparison" {
  field = each("ship", "bill")
  found = examine(zones([home(), fill("fill", field, "US")]))
  expect found.groups.map(group => group.fed_by) == [["fill"], []]
  expect found.conflicts.map(each => each.rules) == [["home", "fill"]]
}

test "listed fields are only ever the same on a value that both allow" {
  (billed, verdict) = each(("CA", Verdict.faulty), ("MX", Verdict.order_independent))
  fields = [
    Field.one_of("ship", ["US", "CA"]).never_blank(),
    Field.one_of("bill", ["FR", billed]),
    Field.category("zone"),
  ]

  expect examine(RuleSet(fields, [home(), fill_zone("default", "abroad")])).verdict() == verdict
}

test "an example includes a comparison that it sets off and has to wait for" {
  rules = flips("ship", "US", "CA") + [
    Rule("home").if_same_as("bill", "ship").set("zone", "home"),
    Rule("abroad").if_differs_from("bill", "ship").set("zone", "abroad"),
  ]

  rule_set = zones(rules, [over("abroad", "ship to US")])
  loops = each(examine(rule_set).loops, settle(rule_set).loops)
  expect loops[0].record.values.keys() == ["ship", "bill", "zone"]
  expect rule_set.replay(loops[0].record, loops[0].firings) == loops[0].record
}

// Whether some record can hold a different number in each of these fields and pass the rule's other
// tests, going by whether the rule is then in conflict with a default.
fn can_all_differ(fields: [Field], take rule: Rule) -> Bool {
  for at, field in fields {
    for earlier in fields[..at] { rule = rule.if_differs_from(field.name, earlier.name) }
  }

  rule_set = RuleSet(fields + categories(["zone"]), [rule, fill_zone("default", "abroad")])
  found = examine(rule_set)
  expect found.verdict() != :undecided
  expect settle(rule_set).priorities().size == found.conflicts.size
  found.verdict() == :faulty
}

test "numbers can all differ just if there are enough to go round" {
  (count, room) = (each(2..=6), each(1..=7))
  low = each(Int.min_value(), -100, -2, 100, Int.max_value() - (room - 1))
  fields = List.filled_by(count, i => Field.number("n{i}", low, low + (room - 1)).never_blank())
  expect can_all_differ(fields, fill_zone("apart", "home")) == (count <= room)
}

test "numbers can all differ within a range that a rule tests" {
  (count, high) = (5, each(103, 104, 1_000_000, Int.max_value()))
  fields = List.filled_by(count, i => Field.number("n{i}"))
  var rule = fill_zone("apart", "home")
  for field in fields { rule = rule.if_between(field.name, 100, high) }
  expect can_all_differ(fields, rule) == (high >= 104)
}

test "amounts are only ever the same where their limits overlap" {
  lowest_due = each(499, 500, 501)
  fields = [Field.number("paid", 0, 500), Field.number("due", lowest_due), Field.category("status")]
  rules = [paid_up().if_blank("status"), fill("default", "status", "open")]
  expect examine(RuleSet(fields, rules)).conflicts.size == if lowest_due <= 500 { 1 } else { 0 }
}
