// Rules that compare two fields, on rule sets that are written out.
import fixfight { Field, Record, Rule, RuleSet, Value }

fn categories(names: [Str]) -> List<Field> { names.map(name => Field.category(name)) }

fn flag(field: Str, other: Str) -> Rule {
  Rule("flag").if_blank("review").if_differs_from(field, other).set("review", "yes")
}

fn order(ship: Value, bill: Value, review: Value = :blank) -> Record {
  Record([("ship", ship), ("bill", bill), ("review", review)])
}

test "an order is flagged if it ships to one country and is billed to another" {
  rule_set = RuleSet(categories(["ship", "bill", "review"]), [flag("ship", "bill")])
  (us, ca) = (Value.category("US"), Value.category("CA"))
  for bill in [ca, :category("us"), :blank] { expect rule_set.ready(order(us, bill)) == ["flag"] }

  expect rule_set.ready(order(us, us)).is_empty()
  expect rule_set.ready(order(:blank, :blank)).is_empty()
  expect rule_set.ready(order(:blank, :category(""))).is_empty()
  expect rule_set.ready(Record([("ship", us), ("review", :blank)])).is_empty()
  expect rule_set.replay(order(us, ca), ["flag"]) == order(us, ca, :category("yes"))
}

fn paid_up() -> Rule {
  Rule("paid up").if_same_as("paid", "due").if_not_blank("due").set("status", "paid")
}

fn invoice_fields() -> List<Field> {
  [Field.number("paid"), Field.number("due"), Field.category("status")]
}

fn open_invoice(paid: Value, due: Value) -> Record {
  Record([("paid", paid), ("due", due), ("status", :category("open"))])
}

test "an invoice is paid up if the amount paid is the amount due" {
  rule_set = RuleSet(invoice_fields(), [paid_up()])
  expect rule_set.ready(open_invoice(:number(500), :number(500))) == ["paid up"]
  expect rule_set.ready(open_invoice(:number(499), :number(500))).is_empty()
  expect rule_set.ready(open_invoice(:blank, :number(0))).is_empty()
  expect rule_set.ready(open_invoice(:blank, :blank)).is_empty()
}

// What's wrong with comparing these fields, as the refusal puts it after naming the rule.
fn refusal(field: Str, other: Str) -> Text {
  fields = categories(["ship", "bill", "review"]) + [Field.number("due")]
  _ = RuleSet(fields, [flag(field, other)]) catch e {
    return "{e}".strip_prefix(`in the rule "flag", `) else panic("the rule isn't named in: {e}")
  }

  "accepted"
}

test "a comparison needs two declared fields of the same kind" {
  expect refusal("ship", "bil") == `the field "bil" isn't declared`
  expect refusal("bil", "ship") == `the field "bil" isn't declared`
  expect refusal("ship", "due")
    == `the field "due" holds numbers, so it can't be compared with the categories in "ship"`
  expect refusal("ship", "ship") == `the field "ship" is compared with itself`
}
