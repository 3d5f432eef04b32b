fn place(country: Str, region: Str) -> Record {
  Record([("country", value_of(country)), ("region", value_of(region))])
}

fn passes(rule: Rule, value: Value) -> Bool {
  rule.set("mark", "x").fire(Record([("a", value), ("mark", :blank)])) is not none
}

test "a rule fires when its tests pass and it changes something" {
  rule = Rule("fill").if_blank("country").set_from("country", "region")
  expect rule.fire(place("", "FR")) == place("FR", "FR")
  expect rule.fire(place("DE", "FR")) is none
  expect rule.fire(place("", "")) is none
}

test "a rule's assignments are made together" {
  rule = Rule("swap").set_from("country", "region").set_from("region", "country")
  expect rule.fire(place("DE", "FR")) == place("FR", "DE")
}

test "a rule doesn't apply to a record that lacks one of its fields" {
  record = Record([("country", :category("FR"))])
  expect Rule("tests").if_blank("region").set_blank("country").fire(record) is none
  expect Rule("copies").set_from("country", "region").fire(record) is none
  expect Rule("assigns").set_blank("country").set("region", "EU").fire(record) is none
}

test "a range includes its ends" (number: Int) {
  value = Value.number(number)
  expect passes(Rule("r").if_between("a", 1, 3), value) == (1 <= number <= 3)
  expect passes(Rule("r").if_outside("a", 1, 3), value) == (number < 1 or number > 3)
  expect passes(Rule("r").if_at_least("a", 1), value) == (number >= 1)
  expect passes(Rule("r").if_at_most("a", 3), value) == (number <= 3)
}

test "a blank is no category, and is neither in a range nor outside it" {
  expect passes(Rule("r").if_is_not("a", "FR"), :blank)
  expect passes(Rule("r").if_is("a", ""), :blank)
  expect not passes(Rule("r").if_not_blank("a"), :blank)
  expect not passes(Rule("r").if_between("a", -1, 1), :blank)
  expect not passes(Rule("r").if_outside("a", 1, 3), :blank)
}

test "a record tells a blank from a category of that name" {
  record = Record([("a", :blank), ("b", :category("blank")), ("c", :number(-4))])
  expect "{record}" == `a = blank, b = "blank", c = -4`
}
