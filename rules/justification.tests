import ../tests/samples { moves, ranks, rule_set_of }
import ./records { value_of }
import ./report { Loop }
import ./rule_set { Priority }

// The rules are listed in the order that's meant.
const names: List<Text> = ["az", "ay", "ab", "bz", "ba", "pq", "qp"]

fn holding(category: Str) -> Record { Record([("f", value_of(category))]) }

fn run(firings: List<Text>, end: Str, comes_back: Bool = false) -> Run {
  Run { firings, record: holding(end), comes_back }
}

fn reason(higher: Str, lower: Str, other: Run, intended: Run = run(["az"], "z")) -> Reason {
  Reason { priority: Priority { higher, lower }, record: holding("a"), intended, other }
}

fn accepts(reasons: List<Reason>, own: [(Str, Str)] = [], loops: List<Loop> = []) -> Bool {
  found = Settlement { order: names, reasons, loops, unfinished: [], steps: 0 }
  is_justified(rule_set_of(moves(names.map(name => name[..])), ranks(own)), found)
}

fn stray() -> Reason { reason("az", "ay", run(["ay"], "y")) }

test "the other run has to settle elsewhere, or come back" {
  expect accepts([stray(), reason("bz", "ba", run(["ab", "ba"], "a", true))])
  expect not accepts([reason("az", "ab", run(["ab", "bz"], "z"))])
  expect not accepts([reason("az", "ab", run(["ab"], "b"))])
  expect not accepts([reason("az", "ab", run(["ab"], "b", true))])
  expect not accepts([reason("az", "ab", run([], "a", true))])
  expect not accepts([reason("az", "ay", run(["ay"], "p"))])
  expect not accepts([reason("az", "ay", run(["pq", "qp"], "a", true))])
}

test "the intended run has to fire the earliest rule, and settle" {
  expect not accepts([reason("az", "ay", run(["ay"], "y"), run(["ab", "bz"], "z"))])
  expect not accepts([reason("az", "ay", run(["ay"], "y"), run([], "a"))])
  endless = run(["pq", "qp"], "p", true)
  expect not accepts([Reason { ..reason("pq", "qp", endless, endless), record: holding("p") }])
}

test "a priority is needless if the other run has to wait without it" {
  expect not accepts([stray()], [("az", "ay")])
  expect not accepts([stray(), stray()])
  looping = reason("az", "ab", run(["ab", "ba"], "a", true))
  expect accepts([looping])
  expect not accepts([looping], [("ay", "ab")])
  expect not accepts([looping], [("bz", "ba")])
  expect not accepts([reason("bz", "ba", looping.other)], [("az", "ay"), ("ay", "ab")])
}

test "a priority has to follow the order, and be accepted" {
  expect not accepts([reason("bz", "ay", run(["ay"], "y"))])
  expect not accepts([stray()], [("ay", "az")])
  expect not accepts([reason("az", "unknown", run(["ay"], "y"))])
}

test "a loop has to reproduce with the priorities added" {
  loops = [Loop { record: holding("a"), firings: ["ab", "ba"] }]
  expect accepts([stray()], [], loops)
  expect not accepts([reason("az", "ab", run(["ab", "ba"], "a", true))], [], loops)
}
