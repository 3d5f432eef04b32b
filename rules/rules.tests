fn place(country: Str, region: Str) -> Record {
  Record([("country", value_of(country)), ("region", value_of(region))])
}

fn passes(rule: Rule, value: Value) -> Bool {
  rule.set("mark", "x").fire(Record([("a", value), ("mark", :blank)])) is not none
}

test "a rule fires when its tests pass and it changes something" {
  rule = Rule("fill").if_blank("country").set_from("country", "region")
  expect rule.fire(place("", "FR")) == place("FR", "FR")
  expect rule.fire(place("DE", "FR")) is none
  expect rule.fire(place("", "")) is none
}

test "a rule's assignments are made together" {
  rule = Rule("swap").set_from("country", "region").set_from("region", "country")
  expect rule.fire(place("DE", "FR")) == place("FR", "DE")
}

test "a rule doesn't apply to a record that lacks one of its fields" {
  record = Record([("country", :category("FR"))])
  expect Rule("tests").if_blank("region").set_blank("country").fire(record) is none
  expect Rule("copies").set_from("country", "region").fire(record) is none
  expect Rule("assigns").set_blank("country").set("region", "EU").fire(record) is none
}

test "a range includes its ends" (number: Int) {
  value = Value.number(number)
  expect passes(Rule("r").if_between("a", 1, 3), value) == (1 <= number <= 3)
  expect passes(Rule("r").if_outside("a", 1, 3), value) == (number < 1 or number > 3)
  expect passes(Rule("r").if_at_least("a", 1), value) == (number >= 1)
  expect passes(Rule("r").if_at_most("a", 3), value) == (number <= 3)
}

test "a blank is no category, and is neither in a range nor outside it" {
  expect passes(Rule("r").if_is_not("a", "FR"), :blank)
  expect passes(Rule("r").if_is("a", ""), :blank)
  expect not passes(Rule("r").if_not_blank("a"), :blank)
  expect not passes(Rule("r").if_between("a", -1, 1), :blank)
  expect not passes(Rule("r").if_outside("a", 1, 3), :blank)
}

// Whether "a" is the same as "b", and whether it differs, with either of them named first.
fn compared(take values: List<(Text, Value)>) -> (Bool, Bool) {
  record = Record(values + [("mark", Value.blank)])
  (field, other) = each(("a", "b"), ("b", "a"))
  marking = Rule("r").set("mark", "x")
  same = marking.if_same_as(field, other).fire(record)
  different = marking.if_differs_from(field, other).fire(record)
  (same is not none, different is not none)
}

test "two fields are the same or differ, and an empty category is a blank" {
  // Each value differs from those in the other lists. The last two categories both look like "é".
  alike: List<List<Value>> = [
    [:blank, :category("")],
    [:number(0)],
    [:number(-1)],
    [:category("US")],
    [:category("us")],
    [:category(" ")],
    [:category("\u{e9}")],
    [:category("e\u{301}")],
  ]

  (i, j) = (each(0..alike.size), each(0..alike.size))
  expect compared([("a", each(alike[i])), ("b", each(alike[j]))]) == (i == j, i != j)
}

test "neither comparison passes on a record that lacks one of its fields" {
  expect compared([("a", each(Value.blank, :category("US")))]) == (false, false)
  expect compared([]) == (false, false)
}

test "all of a rule's tests and comparisons have to pass" {
  (x, y, z) = (each(0..3), each(0..3), each(0..3))
  rule = Rule("r").if_same_as("x", "y").if_at_least("x", 1).if_differs_from("y", "z")
  record = Record([("x", :number(x)), ("y", :number(y)), ("z", :number(z))])
  expect (rule.set_blank("z").fire(record) is not none) == (x == y and x >= 1 and y != z)
}

test "a record tells a blank from a category of that name" {
  record = Record([("a", :blank), ("b", :category("blank")), ("c", :number(-4))])
  expect "{record}" == `a = blank, b = "blank", c = -4`
}
