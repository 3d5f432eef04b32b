// Examines and settles lookup tables that have many results, and rules that read those results.
import fixfight { Rule }
import ../tests/samples { over, rule_set_of }

fn overwriting(rows: Size) -> List<Rule> {
  List.filled_by(rows, i => Rule("row {i}").if_is("sku", "S{i}").set("name", "N{i}"))
}

fn filling(rows: Size) -> List<Rule> { overwriting(rows).map(rule => rule.if_blank("name")) }

fn require_that(is_true: Bool, name: Str) {
  if not is_true { panic("wrong answer for {name}") }
}

fn check_independent(name: Str, rules: [Rule], groups: Size) {
  rule_set = rule_set_of(rules)
  start = Clock.monotonic()
  report = fixfight.examine(rule_set)
  steps = report.groups.sum(group => group.steps)
  Console.print("{name}: {steps} steps in {Clock.monotonic() - start}")
  require_that(report.verdict() == :order_independent and report.groups.size == groups, name)

  settlement = fixfight.settle(rule_set)
  require_that(settlement.verdict() == :settled and settlement.reasons.is_empty(), name)
}

fn check_repeated_key(rows: Size) {
  (row, key) = ("row {rows - 5}", "S{rows - 5}")
  repeat = Rule("repeat").if_is("sku", key).if_blank("name").set("name", "oops")
  rule_set = rule_set_of(filling(rows) + [repeat])
  report = fixfight.examine(rule_set)
  require_that(report.groups[0].is_finished, "a repeated key")
  require_that(report.conflicts.map(each => each.rules) == [[row, "repeat"]], "its conflict")

  settlement = fixfight.settle(rule_set)
  require_that(settlement.verdict() == :settled, "settling it")
  require_that(settlement.priorities() == [over(row, "repeat")], "its priority")
}

fn check_retired_result(rows: Size) {
  retire = Rule("retire").if_is("name", "N7").set_blank("name")
  report = fixfight.examine(rule_set_of(filling(rows) + [retire]))
  require_that(report.groups[0].is_finished and report.conflicts.is_empty(), "a retired result")
  require_that(report.loops.map(each => each.firings.sorted()) == [["retire", "row 7"]], "its loop")
}

fn check_readers(rows: Size, count: Size) {
  table_rows = List.filled_by(rows, i => {
    Rule("row {i}").if_is("zip", "Z{i}").if_blank("state").set("state", "s{i % 50}")
  })

  readers = List.filled_by(count, j => {
    Rule("reader {j}").if_is("state", "s{j}").if_blank("mark {j}").set("mark {j}", "yes")
  })

  check_independent("{count} readers of {rows} rows", table_rows + readers, count + 1)
}

fn main() {
  check_readers(2_000, 20)
  for rows in [2_000, 10_000] {
    check_independent("{rows} filling rows", filling(rows), 1)
    check_independent("{rows} overwriting rows", overwriting(rows), 1)
    check_repeated_key(rows)
    check_retired_result(rows)
  }
}
