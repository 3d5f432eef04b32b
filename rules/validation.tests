fn declared() -> Map<Text, Field> {
  fields = [
    Field.category("note"),
    Field.category("name").never_blank(),
    Field.one_of("country", ["FR", "DE"]),
    Field.one_of("region", ["FR", "DE", "EU"]),
    Field.number("age", 0, 150),
    Field.number("year", 1900, 2100).never_blank(),
  ]

  Map.of(fields, field => (field.name, field))
}

fn refusal(rule: Rule) -> Text {
  validate(rule, declared()) catch e { return "{e}".trim_prefix(`in the rule "r", the field `) }
  "accepted"
}

test "a misspelled field is refused wherever it's used" {
  rule = each(
    Rule("r").if_blank("contry"),
    Rule("r").if_same_as("contry", "note"),
    Rule("r").if_differs_from("note", "contry"),
    Rule("r").if_same_as("contry", "contry"),
    Rule("r").set_blank("contry"),
    Rule("r").set_from("note", "contry"),
  )

  expect refusal(rule) == `"contry" isn't declared`
}

test "a value that its field can't hold is refused" {
  expect refusal(Rule("r").if_is("country", "fr")) == `"country" can't be "fr"`
  expect refusal(Rule("r").if_not_in("country", ["FR", "UK"])) == `"country" can't be "UK"`
  expect refusal(Rule("r").if_is("age", "7")) == `"age" can't be "7"`
  expect refusal(Rule("r").set_number("age", 151)) == `"age" can't be 151`
  expect refusal(Rule("r").set_number("note", 1)) == `"note" can't be 1`
  expect refusal(Rule("r").set_blank("name")) == `"name" can't be blank`
  expect refusal(Rule("r").if_not_blank("name").set_number("age", 150)) == "accepted"
}

test "a range has to run upward, over a number" {
  expect refusal(Rule("r").if_at_least("note", 1)) == `"note" holds categories, so it has no ranges`
  expect refusal(Rule("r").if_outside("age", 2, 1))
    == `"age" is tested with a range that ends before it starts`
  expect refusal(Rule("r").if_between("age", 2, 2)) == "accepted"
}

fn comparing(field: Str, other: Str) -> Rule {
  (a, b) = each((field, other), (other, field))
  each(Rule("r").if_same_as(a, b), Rule("r").if_differs_from(a, b))
}

test "a field isn't compared with itself" {
  name = each("note", "age")
  expect refusal(comparing(name, name)) == "\"{name}\" is compared with itself"
}

test "a category isn't compared with a number" {
  expect refusal(comparing("note", "age"))
    == `"age" holds numbers, so it can't be compared with the categories in "note"`
}

test "fields that are compared needn't allow the same values" {
  (field, other) = each(("country", "region"), ("name", "country"), ("age", "year"))
  expect refusal(comparing(field, other)) == "accepted"
}

test "a rule assigns a field once" {
  expect refusal(Rule("r").set("note", "a").set("note", "b")) == `"note" is assigned twice`
}

test "a number isn't copied" {
  rule = each(Rule("r").set_from("note", "age"), Rule("r").set_from("age", "note"))
  expect refusal(rule) == `"age" holds numbers, and only categories can be copied`
}

test "a copy is refused if its target may not hold the value" {
  expect refusal(Rule("r").set_from("country", "region"))
    == `"country" can't hold all that may be copied from "region"`
  expect refusal(Rule("r").if_is_not("note", "EU").set_from("country", "note"))
    == `"country" can't hold all that may be copied from "note"`
  expect refusal(Rule("r").set_from("name", "note"))
    == `"name" can't hold all that may be copied from "note"`
}

test "a copy is accepted if the fields or the rule's tests make it fit" {
  rule = each(
    Rule("r").set_from("region", "country"),
    Rule("r").set_from("note", "name"),
    Rule("r").if_is_not("region", "EU").set_from("country", "region"),
    Rule("r").if_in("note", ["FR", "DE"]).set_from("country", "note"),
    Rule("r").if_not_blank("note").set_from("name", "note"),
  )

  expect refusal(rule) == "accepted"
}

test "a comparison plays no part in whether a copy is accepted" {
  expect refusal(comparing("region", "country").set_from("country", "region"))
    == `"country" can't hold all that may be copied from "region"`
  expect refusal(comparing("note", "name").set_from("name", "note"))
    == `"name" can't hold all that may be copied from "note"`
  expect refusal(comparing("region", "country").set_from("region", "country")) == "accepted"
}

// No field or test below names "other", so it stands for all the categories that they leave out.
const small_world: List<Text> = ["", "x", "y", "other"]

fn small_field(name: Str) -> Field {
  field = each(Field.category(name), Field.one_of(name, ["x"]), Field.one_of(name, ["x", "y"]))
  each(field, field.never_blank())
}

type Listing = nothing | blank | x | both | blank_and_x

table categories_in(listing: Listing) -> List<Text> {
  :nothing     => []
  :blank       => [""]
  :x           => ["x"]
  :both        => ["x", "y", "x"]
  :blank_and_x => ["", "x"]
}

test "a copy is accepted just if its target can hold all that passes" (tests: [(Bool, Listing)]) {
  (source, target) = (small_field("source"), small_field("target"))
  var rule = Rule("r"), passing = small_world.filter(text => source.allows(value_of(text)))
  for (is_in, listing) in tests.first_items(3) {
    listed = categories_in(listing).filter(text => text == "" or source.allows(value_of(text)))
    names = listed.map(text => text[..])
    rule = if is_in { rule.if_in("source", names) } else { rule.if_not_in("source", names) }
    passing.retain(text => listed.has(text) == is_in)
  }

  rule = rule.set_from("target", "source")
  fields = Map.of([source, target], field => (field.name, field))
  if passing.all(text => target.allows(value_of(text))) {
    expect validate(rule, fields) succeeds
  } else {
    expect validate(rule, fields) fails InvalidRule { mistake: :copy_may_not_fit("source"), .. }
  }
}
