// A long list of categories should cost about the same, whatever a rule does with it.
import fixfight { Field, InvalidRule, Rule, RuleSet }

fn codes(count: Size) -> List<Text> { List.filled_by(count, i => "SKU{i.zero_pad(7)}") }

// The verdict, or why the rules are refused, and how long it took to tell.
fn timed_answer(fields: [Field], rules: [Rule]) -> (Text, Duration) {
  start = Clock.monotonic()
  answer = "{fixfight.examine(RuleSet(fields, rules)).verdict()}" catch InvalidRule(e) { "{e}" }
  (answer, Clock.monotonic() - start)
}

// How long it takes to examine a rule that tests for the codes, and assigns a constant.
fn time_for_constant(skus: [Str]) -> Duration {
  rule = Rule("c").if_in("sku", skus).if_blank("parent").set("parent", "x")
  timed_answer([Field.category("sku"), Field.category("parent")], [rule]).1
}

// It has three tries, since a busy machine can slow any one of them.
fn check(name: Str, skus: [Str], fields: [Field], rules: [Rule], expected: Str) {
  for _ in 0..3 {
    usual = time_for_constant(skus)
    (answer, time) = timed_answer(fields, rules)
    Console.print("{name}: {time}, and {usual} with a constant")
    if answer != expected { panic("{name}: expected {expected}, but got {answer}") }
    if time < usual * 5 { return }
  }

  panic("{name}: the list takes far longer than it does with a constant")
}

const refusal = `in the rule "c", the field "parent" can't hold all that may be copied from "sku"`

fn check_copy(skus: [Str]) {
  rules = [Rule("c").if_in("sku", skus).if_blank("parent").set_from("parent", "sku")]
  for (name, parent, expected) in [
    ("copy", Field.category("parent"), "order_independent"),
    ("refused copy", Field.one_of("parent", skus[..skus.size - 1]), refusal),
  ] {
    check(name, skus, [Field.category("sku"), parent], rules, expected)
  }
}

type Listing = none_of_them | these | all_but_these | these_twice | these_but_half
type Action = assigning | copying | comparing

fn rule_with(listing: Listing, action: Action, skus: [Str]) -> Rule {
  rule = match action {
    :assigning => Rule("c").set_blank("parent")
    :copying => Rule("c").set_from("parent", "sku")
    :comparing => Rule("c").if_differs_from("parent", "sku").set_blank("parent")
  }

  match listing {
    :none_of_them => rule
    :these => rule.if_in("sku", skus)
    :all_but_these => rule.if_not_in("sku", skus)
    :these_twice => rule.if_in("sku", skus).if_in("sku", skus.reversed())
    :these_but_half => rule.if_in("sku", skus).if_not_in("sku", skus[..skus.size / 2])
  }
}

// Each way to test for the list and to act on it, on fields that hold any text or just the list.
fn check_every_use(skus: [Str]) {
  for (kind, fields) in [
    ("any text", [Field.category("sku"), Field.category("parent")]),
    ("listed", [Field.one_of("sku", skus), Field.one_of("parent", skus)]),
  ] {
    for listing in Listing.all {
      for action in Action.all {
        rules = [rule_with(listing, action, skus)]
        check("{kind}, {listing}, {action}", skus, fields, rules, "order_independent")
      }
    }
  }
}

// The table tells many of the field's values apart, and the list is a test of each of them.
fn check_beside_table(skus: [Str]) {
  rows = List.filled_by(5_000, i => Rule("row {i}").if_is("sku", "old {i}").set("kind", "old"))
  rules = rows + [Rule("c").if_in("sku", skus).set("kind", "new")]
  fields = [Field.category("sku"), Field.category("kind")]
  check("beside a table", skus, fields, rules, "order_independent")
}

fn main() {
  all = codes(200_000)
  skus = all.map(code => code[..])
  check_every_use(skus[..40_000])
  check_beside_table(skus)
  check_copy(skus)
}
