import ../tests/samples { categories, ranks }

fn marking_fields() -> List<Field> { categories(["a", "b", "c"]) }

// Each rule marks the field that it's named after.
fn marking_rules() -> List<Rule> { ["a", "b", "c"].map(name => Rule(name).set(name, "done")) }

fn ranked(pairs: [(Str, Str)]) -> RuleSet {
  RuleSet(marking_fields(), marking_rules(), ranks(pairs))
}

fn unmarked() -> Record { Record([("c", :blank), ("b", :blank), ("a", :blank)]) }

test "with no priorities, any rule that can fire is ready" {
  rules = ranked([])
  expect rules.ready(unmarked()) == ["a", "b", "c"]
  expect rules.ready(rules.replay(unmarked(), ["c", "a"])) == ["b"]
  expect rules.ready(rules.replay(unmarked(), ["c", "a", "b"])).is_empty()
}

test "a rule waits only while a higher one can fire" {
  rules = ranked([("b", "a")])
  expect rules.ready(unmarked()) == ["b", "c"]
  expect rules.ready(rules.replay(unmarked(), ["b"])) == ["a", "c"]
}

test "priorities chain, even through a rule that can't fire" {
  rules = ranked([("b", "a"), ("c", "b")])
  expect rules.ready(Record([("a", :blank), ("b", :category("done")), ("c", :blank)])) == ["c"]
}

test "a replay stops at a rule that's waiting, spent or unknown" {
  rules = ranked([("b", "a")])
  expect rules.replay(unmarked(), ["a"]) fails CannotFire { position: 0, rule: "a" }
  expect rules.replay(unmarked(), ["b", "b"]) fails CannotFire { position: 1, rule: "b" }
  expect rules.replay(unmarked(), ["z"]) fails CannotFire { position: 0, rule: "z" }
  expect "{CannotFire { position: 1, rule: "b" }}" == `"b" can't fire at position 1`
}

fn refusal(fields: [Field], rules: [Rule], pairs: [(Str, Str)] = []) -> Text {
  _ = RuleSet(fields, rules, ranks(pairs)) catch e { return "{e}" }
  "accepted"
}

test "names have to be distinct, and each rule valid" {
  expect refusal([Field.category("a"), Field.number("a")], []) == `two fields are named "a"`
  expect refusal([], [Rule("r"), Rule("r")]) == `two rules are named "r"`
  expect refusal([], [Rule("r").set_blank("a")]) == `in the rule "r", the field "a" isn't declared`
}

test "a field has to have a value to hold" {
  field = each(Field.number("a", 1, 0), Field.one_of("a", [""]).never_blank())
  expect refusal([field], []) == `the field "a" has an empty list or range`
}

test "priorities have to name rules, and not go in a circle" {
  expect refusal(marking_fields(), marking_rules(), [("a", "z")])
    == `a priority names "z", which isn't a rule`
  expect refusal(marking_fields(), marking_rules(), [("a", "a")])
    == `the priorities go in a circle: "a" over "a"`
  expect refusal(marking_fields(), marking_rules(), [("a", "b"), ("b", "c"), ("c", "a")])
    == `the priorities go in a circle: "b" over "c" over "a" over "b"`
}

test "an empty cell in a caller's record is a blank" {
  rules = [Rule("fill").if_blank("a").set("a", "x"), Rule("keep").if_not_blank("a").set("a", "y")]
  expect RuleSet(marking_fields(), rules).ready(Record([("a", :category(""))])) == ["fill"]
}
