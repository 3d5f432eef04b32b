// Examines the corrections that a customer import has collected, and then mends them.
import fixfight { Field, Rule, RuleSet }

fn customer_fields() -> List<Field> {
  [
    Field.category("country"),
    Field.category("region"),
    Field.one_of("currency", ["EUR", "GBP", "USD"]),
    Field.number("age"),
    Field.one_of("ticket", ["child", "adult"]),
  ]
}

fn corrections() -> List<Rule> {
  [
    Rule("country from region").if_blank("country").set_from("country", "region"),
    Rule("dollars mean US").if_blank("country").if_is("currency", "USD").set("country", "US"),
    Rule("impossible age").if_outside("age", 0, 120).set_blank("age"),
    Rule("minors").if_between("age", 0, 18).set("ticket", "child"),
    Rule("adults").if_between("age", 18, 120).set("ticket", "adult"),
  ]
}

fn main() {
  fields = customer_fields()
  var rules = corrections()
  report = fixfight.examine(RuleSet(fields, rules))
  Console.print("{report}")

  // A loop is mended by changing a rule, and a conflict by choosing one of its outcomes.
  rules[3] = Rule("minors").if_between("age", 0, 17).set("ticket", "child")
  priorities = report.conflicts[0].outcomes[0].priorities else panic("this record can't loop")
  Console.print("\nAfter mending them:")
  Console.print("{fixfight.examine(RuleSet(fields, rules, priorities))}")
}
