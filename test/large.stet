// Examines and settles large rule sets of several shapes with the default budget, and checks each
// answer.
import fixfight { Field, Priority, Rule, RuleSet }
import ../tests/samples { fill, flips, joined, over, waiting_conflict }

fn numbered_fields(count: Size) -> List<Field> {
  List.filled_by(count, i => Field.category("f{i}"))
}

// Many small groups, each with one conflict.
fn separate_pairs(count: Size) -> RuleSet {
  var rules = List<Rule>()
  for i in 0..count {
    for value in ["x", "y"] { rules.push(fill("{value} {i}", "f{i}", value)) }
  }

  RuleSet(numbered_fields(count), rules)
}

// A lookup table written as rules, and a default that races with every row of it.
fn lookup_table(rows: Size) -> RuleSet {
  var rules = List.filled_by(rows, i => {
    Rule("row {i}").if_is("f0", "region {i}").if_blank("f1").set("f1", "country {i % 50}")
  })

  rules.push(fill("default", "f1", "unknown"))
  RuleSet(numbered_fields(2), rules)
}

// Every rule wants the same blank. With `is_ranked`, each has priority over the next.
fn one_blank(count: Size, is_ranked: Bool) -> RuleSet {
  rules = List.filled_by(count, i => fill("{i}", "f0", "value {i}"))
  ranks = List.filled_by(count - 1, i => over("{i}", "{i + 1}"))
  RuleSet(numbered_fields(1), rules, if is_ranked { ranks } else { [] })
}

// Each threshold is in conflict with all of the lower ones.
fn overlapping_tiers(count: Size) -> RuleSet {
  rules =
    List.filled_by(count, i => Rule("{i}").if_at_least("n", i).if_blank("f0").set("f0", "tier {i}"))
  RuleSet([Field.number("n"), Field.category("f0")], rules)
}

// Each rule fills a field from the one before. In a ring they're one group, and otherwise each
// group holds all of the earlier ones.
fn copies(count: Size, is_ring: Bool) -> RuleSet {
  rules = List.filled_by(if is_ring { count } else { count - 1 }, i => {
    next = "f{(i + 1) % count}"
    Rule("{i}").if_blank(next).set_from(next, "f{i}")
  })

  RuleSet(numbered_fields(count), rules)
}

// One loop that runs through every rule.
fn long_loop(count: Size) -> RuleSet {
  rules =
    List.filled_by(count, i => Rule("{i}").if_between("n", i, i).set_number("n", (i + 1) % count))
  RuleSet([Field.number("n")], rules)
}

// Each rule has priority over the next, as in an import that runs from the top down.
fn ranked_in_order(fields: [Field], rules: [Rule]) -> RuleSet {
  ranks = List.filled_by(rules.size - 1, i => over(rules[i].name, rules[i + 1].name))

  RuleSet(fields, rules, ranks)
}

// Many small loops, each outranked by all of the earlier ones.
fn ranked_loops(count: Size) -> RuleSet {
  fields = numbered_fields(count)
  ranked_in_order(fields, fields.flat_map(field => flips(field.name)))
}

// One loop, which has to wait for all of its followers after each firing.
fn waiting_loop(followers: Size) -> RuleSet {
  rules = List.filled_by(followers, i => {
    Rule("{i}").if_is("f0", if i % 2 == 0 { "x" } else { "y" }).set("f{i / 2 + 1}", "{i % 2}")
  })

  ranked_in_order(numbered_fields(followers / 2 + 1), rules + flips("f0"))
}

// Two lookup tables that fill the same blank, and disagree on half of their pairs of rows.
fn two_tables(rows: Size) -> RuleSet {
  rules = ["f0", "f1"].flat_map(key => List.filled_by(rows, i => {
    Rule("{key} {i}").if_is(key, "{i}").if_blank("f2").set("f2", "value {i % 2}")
  }))

  RuleSet(numbered_fields(3), rules)
}

// Each rule raises a number to its own level, and the last takes it back from just below the top.
// So every firing is on a cycle, and one priority ends them all.
fn climb(levels: Size) -> RuleSet {
  rules = List.filled_by(levels, i => Rule("{i}").if_between("n", 0, i).set_number("n", i + 1))
  fall = Rule("fall").if_between("n", levels - 1, levels - 1).set_number("n", 0)
  RuleSet([Field.number("n")], rules + [fall])
}

// Every rule can undo each of the others, until the first one stops them all.
fn free_for_all(count: Size) -> RuleSet {
  rules = List.filled_by(count, i => Rule("{i}").if_is_not("f0", "done").set("f0", "value {i}"))
  RuleSet(numbered_fields(1), [Rule("stop").set("f0", "done")] + rules)
}

// Each field is compared with one that they all share, and that races with a default.
fn many_comparisons(count: Size) -> RuleSet {
  var fields = numbered_fields(count + 1), rules = List<Rule>()
  for i in 1..=count {
    mark = "mark {i}"
    fields.push(Field.category(mark))
    rules.push(Rule("same {i}").if_same_as("f0", "f{i}").if_blank(mark).set(mark, "same"))
    rules.push(fill("default {i}", mark, "unknown"))
  }

  RuleSet(fields, rules)
}

// A table of ranges, and a comparison that makes a second number share all of its classes.
fn compared_tiers(rows: Size) -> RuleSet {
  rules = List.filled_by(rows, i => {
    Rule("{i}").if_between("due", i * 100, i * 100 + 99).if_blank("f0").set("f0", "tier {i % 5}")
  })

  paid_up = Rule("paid up").if_same_as("paid", "due").if_blank("f0").set("f0", "paid")
  RuleSet([Field.number("due"), Field.number("paid"), Field.category("f0")], rules + [paid_up])
}

// One rule compares each number with the first.
fn compared_numbers(count: Size) -> RuleSet {
  var rule = Rule("apart").set("f0", "apart")
  for i in 1..count { rule = rule.if_differs_from("n0", "n{i}") }
  RuleSet(List.filled_by(count, i => Field.number("n{i}")) + numbered_fields(1), [rule])
}

fn check_settling(name: Str, rule_set: RuleSet, expected: Str, first: [Text] = []) {
  start = Clock.monotonic()
  found = fixfight.settle(rule_set, first)
  Console.print("settling {name}: {found.steps} steps in {Clock.monotonic() - start}")

  counts = "{found.reasons.size} priorities, {found.loops.size} loops"
  summary = "{found.verdict()}, {counts}, {found.unfinished.size} unfinished"
  if summary != expected { panic("{name}: expected {expected}, but got {summary}") }
}

fn settle_all() {
  for (name, rule_set, priorities) in [
    ("separate pairs", separate_pairs(5_000), 5_000),
    ("lookup table", lookup_table(2_000), 2_000),
    ("one blank", one_blank(1_000, false), 999),
    ("ranked", one_blank(5_000, true), 0),
    ("two tables", two_tables(200), 20_000),
    ("climb", climb(500), 1),
    ("free for all", free_for_all(500), 499),
    ("waiting conflict", joined([waiting_conflict(500)]), 1),
    ("comparisons", many_comparisons(5_000), 5_000),
    ("compared tiers", compared_tiers(250), 250),
    ("ten numbers", compared_numbers(10), 0),
  ] {
    check_settling(name, rule_set, "settled, {priorities} priorities, 0 loops, 0 unfinished")
  }

  highest_first = List.filled_by(500, i => "{499 - i}")
  expected = "settled, 499 priorities, 0 loops, 0 unfinished"
  check_settling("tiers", overlapping_tiers(500), expected, highest_first)

  for (name, rule_set, loops) in [
    ("long loop", long_loop(5_000), 1),
    ("ranked loops", ranked_loops(5_000), 5_000),
    ("waiting loop", waiting_loop(500), 1),
  ] {
    check_settling(name, rule_set, "loops_remain, 0 priorities, {loops} loops, 0 unfinished")
  }

  check_settling("chain", copies(200, false), "undecided, 0 priorities, 0 loops, 192 unfinished")
  check_settling("ring", copies(40, true), "undecided, 0 priorities, 0 loops, 40 unfinished")
}

fn check(name: Str, rule_set: RuleSet, expected: Str) {
  start = Clock.monotonic()
  report = fixfight.examine(rule_set)
  steps = report.groups.sum(group => group.steps)
  Console.print("{name}: {steps} steps in {Clock.monotonic() - start}")

  unfinished = report.groups.count(group => not group.is_finished)
  counts = "{report.loops.size} loops, {report.conflicts.size} conflicts, {unfinished} unfinished"
  found = "{report.verdict()}, {counts}"
  if found != expected { panic("{name}: expected {expected}, but got {found}") }
}

fn main() {
  check("separate pairs", separate_pairs(5_000), "faulty, 0 loops, 5000 conflicts, 0 unfinished")
  check("lookup table", lookup_table(2_000), "faulty, 0 loops, 2000 conflicts, 0 unfinished")
  check("one blank", one_blank(1_000, false), "faulty, 0 loops, 1 conflicts, 0 unfinished")
  check("ranked", one_blank(5_000, true), "order_independent, 0 loops, 0 conflicts, 0 unfinished")
  check("tiers", overlapping_tiers(500), "faulty, 0 loops, 499 conflicts, 0 unfinished")
  check("chain", copies(200, false), "undecided, 0 loops, 0 conflicts, 193 unfinished")
  check("ring", copies(40, true), "undecided, 0 loops, 0 conflicts, 1 unfinished")
  check("long loop", long_loop(5_000), "faulty, 1 loops, 0 conflicts, 0 unfinished")
  check("ranked loops", ranked_loops(5_000), "faulty, 5000 loops, 0 conflicts, 0 unfinished")
  check("waiting loop", waiting_loop(500), "faulty, 1 loops, 0 conflicts, 0 unfinished")
  check(
    "waiting conflict",
    joined([waiting_conflict(500)]),
    "faulty, 0 loops, 1 conflicts, 0 unfinished",
  )
  check("comparisons", many_comparisons(5_000), "faulty, 0 loops, 5000 conflicts, 0 unfinished")
  check("compared tiers", compared_tiers(250), "faulty, 0 loops, 250 conflicts, 0 unfinished")
  check(
    "ten numbers",
    compared_numbers(10),
    "order_independent, 0 loops, 0 conflicts, 0 unfinished",
  )
  check("forty numbers", compared_numbers(40), "undecided, 0 loops, 0 conflicts, 1 unfinished")
  settle_all()
}
