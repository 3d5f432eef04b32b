import ../../tests/samples { rivals }
import ../fields { Field }
import ../rules { Rule }
import ./groups { groups_of }

fn last_classes(fields: [Field], rules: [Rule]) -> Classes {
  rule_set = RuleSet(fields, rules)
  classes_of(rule_set, groups_of(rule_set).last() else panic("there's a rule"))
}

// The values that stand for each field of the last rule's group.
fn stand_ins(fields: [Field], rules: [Rule]) -> List<Text> {
  classes = last_classes(fields, rules)
  List.filled_by(classes.choices.size, slot => {
    classes.codes(slot).sorted().map(code => "{classes.values[code]}").join(" ")
  })
}

// Each constant of that group's first field that no start holds, and its proxy.
fn proxies_of(fields: [Field], rules: [Rule]) -> List<Text> {
  classes = last_classes(fields, rules)
  classes.proxies[0].map((code, proxy) => "{classes.values[code]} by {classes.values[proxy]}")
}

test "categories that no test tells apart share a class" {
  fields = [Field.one_of("a", ["FR", "DE", "US", "CA", "JP"]), Field.category("b")]
  rules = [
    Rule("0").if_in("a", ["FR", "DE", "DE"]).set("b", "x"),
    Rule("1").if_in("a", ["FR", "DE", "US", "CA"]).if_blank("b").set("b", "y"),
  ]

  expect stand_ins(fields, rules) == [`blank "FR" "US"`, `blank "x" "y" "other 1"`]
}

test "ranges and constants divide the numbers" {
  rules = [
    Rule("0").if_between("n", 10, 20).set_number("n", 15),
    Rule("1").if_outside("n", -5, 17).set_blank("n"),
  ]

  expect stand_ins([Field.number("n")], rules) == ["blank 0 -6 10 15 18"]
  expect stand_ins([Field.number("n", 12, 19)], rules) == ["blank 12 15 18"]
}

test "the largest and smallest numbers can be classes of their own" {
  rules = [
    Rule("0").if_at_most("n", Int.min_value()).set_number("n", 0),
    Rule("1").if_at_least("n", Int.max_value()).set_number("n", 0),
  ]

  expect stand_ins([Field.number("n").never_blank()], rules)
    == ["0 1 {Int.max_value()} {Int.min_value()}"]
}

test "fields that a copy connects can differ within a class" {
  fields = [Field.category("a").never_blank(), Field.category("b").never_blank()]
  expect stand_ins(fields, [Rule("0").set_from("b", "a")])
    == [`"other 1" "other 2"`, `"other 1" "other 2"`]
}

test "a test of a copy's target divides its source too" {
  fields = [Field.one_of("a", ["FR", "DE", "US", "JP"]).never_blank(), Field.category("b")]
  expect stand_ins(fields, [Rule("0").if_is_not("b", "JP").set_from("b", "a")])[0]
    == `"FR" "DE" "JP"`
}

test "fields that are compared share their classes, though they needn't allow the same values" {
  fields = [Field.one_of("a", ["FR", "DE", "US", "JP"]).never_blank(), Field.category("b")]
  expect stand_ins(fields, [Rule("0").if_same_as("a", "b").set_blank("b")])
    == [`"FR" "DE"`, `blank "FR" "DE" "other 1" "other 2"`]
}

test "numbers that are compared have a stand-in each in every class that has room" {
  fields = ["a", "b", "c"].map(name => Field.number(name).never_blank())
  rule = Rule("0").if_same_as("a", "b").if_same_as("b", "c").if_at_least("a", 10)
  expect stand_ins(fields, [rule.if_between("c", 10, 11).set_number("b", -50)])
    == List.filled(3, "0 1 -1 10 11 12 13 14 -50")
}

test "a made-up category isn't one that a rule names" {
  rules = [Rule("0").if_is_not("a", "other 1").set_blank("a")]
  expect stand_ins([Field.category("a")], rules) == [`blank "other 1" "other 2"`]
}

fn filling_a() -> List<Rule> { rivals("a", ["x", "y", "z"]) }

test "a constant's proxy passes the same tests, and is never assigned" {
  fields = [Field.category("a"), Field.category("b")]
  reader = Rule("reader").if_in("a", ["y", "w"]).if_is_not("a", "z").set("b", "x")
  expect proxies_of(fields, filling_a() + [reader]) == [`"y" by "w"`, `"x" by "other 1"`]
}

test "a constant has no proxy if its field is copied or compared, or can hold nothing like it" {
  rule = each(Rule("r").set_from("b", "a"), Rule("r").if_same_as("a", "b").set_blank("b"))
  expect proxies_of([Field.category("a"), Field.category("b")], filling_a() + [rule]) == []
  expect proxies_of([Field.one_of("a", ["x", "y", "z"])], filling_a()) == []
}
