import ./records { Record }
import ./report { Loop, Outcome }
import ./rule_set { Priority }
import ./settlement { Reason, Run }

// The last rule is all that links the first two, and "apart" shares no field with any other.
fn sample() -> List<Rule> {
  [
    Rule("left").if_blank("a").set("b", "x"),
    Rule("right").set_from("c", "d"),
    Rule("apart").set("e", "x"),
    Rule("bridge").if_blank("a").if_blank("d").set("f", "x"),
  ]
}

fn accepts_loop(rules: [Rule], firings: List<Text>) -> Bool {
  loops = [Loop { record: Record([]), firings }]
  blames_only_linked(rules, Report { groups: [], loops, conflicts: [] })
}

fn accepts_conflict(rule: Str, firing: Str, higher: Str, lower: Str) -> Bool {
  outcome = Outcome {
    firings: [firing],
    record: Record([]),
    priorities: [Priority { higher, lower }],
  }

  conflict = Conflict { rules: ["left", rule], record: Record([]), outcomes: [outcome] }
  blames_only_linked(sample(), Report { groups: [], loops: [], conflicts: [conflict] })
}

test "a loop's rules have to be linked, if only through another rule" {
  expect accepts_loop(sample(), ["left", "right"])
  expect not accepts_loop(sample()[..3], ["left", "right"])
  expect not accepts_loop(sample(), ["left", "right", "apart"])
  expect not accepts_loop(sample(), ["unknown"])
}

test "a conflict's rules, firings and priorities all have to be linked" {
  (rule, firing) = (each("right", "apart"), each("right", "apart"))
  (higher, lower) = (each("right", "apart"), each("left", "apart"))
  expect accepts_conflict(rule, firing, higher, lower)
    == not [rule, firing, higher, lower].has("apart")
}

test "a settlement's priorities, runs and loops all have to be linked" {
  names = List.filled_by<Text>(5, _ => each("right", "apart"))
  reason = Reason {
    priority: Priority { higher: names[2], lower: names[3] },
    record: Record([]),
    intended: Run { firings: ["left", names[0]], record: Record([]) },
    other: Run { firings: [names[1]], record: Record([]) },
  }

  loops = [Loop { record: Record([]), firings: ["left", names[4]] }]
  found = Settlement { order: [], reasons: [reason], loops, unfinished: [], steps: 0 }
  expect settles_only_linked(sample(), found) == not names.has("apart")
}
