// A group's rules, translated to run on the codes of values and not on names and text.
import bitset { BitSet }
import ../records { Record, Value }
import ../rule_set { RuleSet }
import ../rules { Condition, Rule, RuleId }
import ./classes { Classes, Code, classes_of }
import ./groups { RuleGroup }

// A record, as a code for each of the group's fields. A field's position in it is its slot.
internal type State = List<Code>

// `examples` has a state for each of the records that it was made with.
internal type Machine {
  fields: List<Text>,
  internal readonly classes: Classes,
  rules: Map<RuleId, CodedRule>,
  quiet: State,
  internal readonly examples: List<State>,
}
  claim @quiet.size == @fields.size

type CodedRule {
  tests: List<CodedTest>,
  comparisons: List<CodedComparison>,
  assignments: List<CodedAssignment>,
}

type CodedTest { slot: Size, accepted: BitSet }
type CodedComparison { slot: Size, other: Size, is_same: Bool }
type CodedAssignment { slot: Size, source: CodedSource }
type CodedSource = constant(Code) | slot(Size)

// It has a code for each value of the examples.
internal fn Machine.new(rule_set: RuleSet, group: RuleGroup, examples: [Record] = []) -> Machine {
  claim result.rule_count() <= rule_set.rules.size

  classes = classes_of(rule_set, group, examples)
  var slots = Map<Text, Size>()
  for slot, name in group.fields { slots[name] = slot }
  codes = List.filled_by(group.fields.size, slot => codes_by_value(slot, classes))
  rules = Map.of(group.rules, number => (number, encode(rule_set.rules[number], slots, codes)))
  proof pigeonhole_in_range(rules.keys(), number => number, 0, rule_set.rules.size)
  quiet = quietest(group.fields.size, rules, classes)
  states = examples.map(example => state_of(example, slots, codes, quiet))
  Machine { fields: group.fields, classes, rules, quiet, examples: states }
}

// The code of each value that was picked for one field.
type Codes = Map<Value, Code>

fn codes_by_value(slot: Size, classes: Classes) -> Codes {
  Map.of(classes.codes(slot), code => (classes.values[code], code))
}

// The state that has an example's values, and is otherwise quiet.
fn state_of(example: Record, slots: Map<Text, Size>, codes: [Codes], quiet: State) -> State {
  var state = copy quiet
  for field, value in example.values {
    state[slots[field]] =
      codes[slots[field]].get(value) else panic("each value of an example stands for its class")
  }

  state
}

fn encode(rule: Rule, slots: Map<Text, Size>, codes: [Codes]) -> CodedRule {
  tests = rule.tests.map(check => {
    slot = slots[check.field]
    CodedTest { slot, accepted: accepted_by(check.condition, codes[slot]) }
  })

  comparisons = rule.comparisons.map(comparison => CodedComparison {
    slot: slots[comparison.field],
    other: slots[comparison.other],
    is_same: comparison.relation == :same,
  })

  assignments = rule.assignments.map(assignment => {
    slot = slots[assignment.field]
    source: CodedSource = match assignment.source {
      :field(name) => :slot(slots[name])
      :constant(value) => :constant(codes[slot][value])
    }

    CodedAssignment { slot, source }
  })

  CodedRule { tests, comparisons, assignments }
}

// A list is gone over once, and not once for each code.
fn accepted_by(condition: Condition, codes: Codes) -> BitSet {
  var accepted = BitSet()
  match condition {
    :one_of(values) => for value in values {
      if codes.get(value) is some(code) { accepted.add(code) }
    }
    :none_of(values) => {
      for _, code in codes { accepted.add(code) }
      for value in values {
        if codes.get(value) is some(code) { accepted.remove(code) }
      }
    }
    :between(_) | :outside(_) => for value, code in codes {
      if condition.accepts(value) { accepted.add(code) }
    }
  }

  accepted
}

internal fn Machine.rule_count(self) -> Size { @rules.size }

internal fn Machine.rule_numbers(self) -> List<RuleId> { @rules.keys() }

// The rules whose tests pass and that would change the state, whatever their priorities.
internal fn Machine.able_rules(self, state: [Code]) -> List<RuleId> {
  claim result.size <= @rule_count()

  var able = List<RuleId>()
  for number, rule in @rules {
    passes = rule.tests.all(check => check.accepted.has(state[check.slot]))
      and rule.comparisons.all(comparison => comparison.holds_on(state))
    if passes and rule.assignments.any(each => each.code_from(state) != state[each.slot]) {
      able.push(number)
    }
  }

  able
}

internal fn Machine.fire(self, rule: RuleId, state: [Code]) -> State {
  var after = copy state
  for assignment in @rules[rule].assignments {
    after[assignment.slot] = assignment.code_from(state)
  }

  after
}

// The two fields are in one pool, so they have the same code just if they have the same value.
fn CodedComparison.holds_on(self, state: [Code]) -> Bool {
  (state[@slot] == state[@other]) == @is_same
}

fn CodedAssignment.code_from(self, state: [Code]) -> Code {
  match @source {
    :constant(code) => code
    :slot(slot) => state[slot]
  }
}

// The state whose fields each pass the fewest tests, so that few rules are likely to fire on it.
internal fn Machine.quiet_state(self) -> State {
  claim result.size == @fields.size

  @quiet
}

fn quietest(width: Size, rules: Map<RuleId, CodedRule>, classes: Classes) -> State {
  claim result.size == width

  var passes = classes.choices.map(_ => Map<Size, Int>())
  for _, rule in rules {
    for check in rule.tests {
      for code in check.accepted.iter() { passes[check.slot].increment(code) }
    }
  }

  List.filled_by(width, slot => {
    firsts = classes.choices[slot].filter(choice => choice.follows is none).map(each => each.code)
    firsts.min_by(code => passes[slot].get(code) else 0) else panic("each field can hold something")
  })
}

// A start has one of its field's choices in each slot. A class's values are brought in in order,
// since any other order gives a state that behaves like one of those.
internal spec fn Machine.is_start(self, state: [Code]) -> Bool {
  state.size == @fields.size
    and every slot in 0..state.size { @offers(state[..slot], slot, state[slot]) }
}

internal spec fn Machine.offers(self, earlier: [Code], slot: Int, code: Code) -> Bool {
  0 <= slot < @classes.choices.size and any choice in @classes.choices[slot] {
    choice.code == code and if choice.follows is some(previous) { earlier.has(previous) }
  }
}

// What a start may hold in a slot, given its earlier slots.
internal fn Machine.choices_after(self, earlier: [Code], slot: Size) -> List<Code> {
  claim every code: Code { result.has(code) == @offers(earlier, slot, code) }

  @classes.choices[slot].filter_map(choice => {
    if choice.follows is some(previous) and not earlier.has(previous) { none } else { choice.code }
  })
}

internal fn Machine.record(self, state: [Code]) -> Record {
  Record(List.filled_by(@fields.size, slot => (@fields[slot], @classes.values[state[slot]])))
}
