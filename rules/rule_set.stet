// A set of rules that has been checked against its fields, and how it runs on a real record.
import json
import ./fields { Field }
import ./ranking { Precedence, Ranking }
import ./records { Record }
import ./rule_index { RuleIndex }
import ./rules { Rule, RuleId }
import ./validation { InvalidRule, is_well_spelled, validate }

// The lower rule waits for as long as the higher one can fire. Priorities chain, so if A is over B
// and B is over C, then C waits for A too.
pub data Priority { higher: Text, lower: Text }

Priority is Shown {
  fn text(self) -> Text { "{json.quote(@higher)} over {json.quote(@lower)}" }
}

// A rule's number is its position in `rules`, and in `names`.
pub type RuleSet {
  pub readonly fields: Map<Text, Field>,
  pub readonly rules: List<Rule>,
  internal readonly ranking: Ranking,
  names: Set<Text>,
  writers: Map<Text, List<RuleId>>,
  users: Map<Text, List<RuleId>>,
  index: RuleIndex,
}
  claim every rule in @rules { is_well_spelled(rule, @fields) }
  claim are_writers(@writers, @rules)
  claim @index.covers(@rules)

// A rule is listed under a field just if it assigns it.
spec fn are_writers(writers: Map<Text, List<RuleId>>, rules: [Rule]) -> Bool {
  every field, numbers in writers {
    every number in numbers { number < rules.size and rules[number].assigns(field) }
  } and lists_all(writers, rules)
}

spec fn lists_all(writers: Map<Text, List<RuleId>>, rules: [Rule]) -> Bool {
  every number, rule in rules {
    every assignment in rule.assignments { is_listed(writers, assignment.field, number) }
  }
}

spec fn is_listed(writers: Map<Text, List<RuleId>>, field: Str, number: Int) -> Bool {
  writers.get(field) is some(numbers) and numbers.any(each => each == number)
}

pub type InvalidRuleSet =
  | duplicate_field(Text)
  | impossible_field(Text)
  | duplicate_rule(Text)
  | unknown_rule(Text)
  | circular_priorities(List<Text>)

InvalidRuleSet is Shown {
  fn text(self) -> Text {
    match self {
      :duplicate_field(name) => "two fields are named {json.quote(name)}"
      :impossible_field(name) => "the field {json.quote(name)} has an empty list or range"
      :duplicate_rule(name) => "two rules are named {json.quote(name)}"
      :unknown_rule(name) => "a priority names {json.quote(name)}, which isn't a rule"
      :circular_priorities(names) => {
        circle = names.map(name => json.quote(name))
        "the priorities go in a circle: {(circle + circle.first_items(1)).join(" over ")}"
      }
    }
  }
}

// The firing at this position in the list, counting from 0, wasn't possible.
pub data CannotFire { position: Size, rule: Text }

CannotFire is Shown {
  fn text(self) -> Text { "{json.quote(@rule)} can't fire at position {@position}" }
}

// The order of the rules gives them no priority.
pub fn RuleSet.new(fields: [Field], rules: [Rule], priorities: [Priority] = []) -> RuleSet
    fails InvalidRuleSet | InvalidRule {
  // No rule is dropped, and the fields that they were checked against are the caller's.
  claim if succeeds { identical(result.rules, rules) }
  claim if succeeds {
    every name, field in result.fields { field.name == name and fields.has(field) }
  }

  var declared = Map<Text, Field>()
  for field in fields {
    if declared.has(field.name) { fail InvalidRuleSet.duplicate_field(field.name) }
    if field.is_impossible() { fail InvalidRuleSet.impossible_field(field.name) }
    declared[field.name] = field
  }

  var names = Set<Text>()
  for rule in rules {
    if not names.add(rule.name) { fail InvalidRuleSet.duplicate_rule(rule.name) }
    validate(rule, declared)
  }

  RuleSet {
    fields: declared,
    rules,
    ranking: rank(names, priorities),
    names,
    writers: writers_in(rules),
    users: users_in(rules),
    index: RuleIndex(rules),
  }
}

// The same rules with more priorities, or none if those would be refused.
internal fn RuleSet.with_more(self, priorities: [Priority]) -> RuleSet? {
  ranking = @ranking.with_more(pairs_of(priorities, @names)) catch _ { return none }
  RuleSet { ..self, ranking }
}

fn writers_in(rules: [Rule]) -> Map<Text, List<RuleId>> {
  claim are_writers(result, rules)

  var writers = Map<Text, List<RuleId>>()
  for number, rule in rules {
    for assignment in rule.assignments {
      writers.get_or_insert(assignment.field, []).push(RuleId(number))
    }
  }

  writers
}

fn users_in(rules: [Rule]) -> Map<Text, List<RuleId>> {
  var users = Map<Text, List<RuleId>>()
  for number, rule in rules {
    for field in rule.fields() { users.get_or_insert(field, []).push(RuleId(number)) }
  }

  users
}

fn rank(names: Set<Text>, priorities: [Priority]) -> Ranking fails InvalidRuleSet {
  pairs = pairs_of(priorities, names)
  Ranking(names.size, pairs) catch cycle {
    fail :circular_priorities(cycle.nodes.reversed().map(rule => copy names.key_at(rule)))
  }
}

fn pairs_of(priorities: [Priority], names: Set<Text>) -> List<Precedence> fails InvalidRuleSet {
  priorities.map(each => {
    Precedence { higher: number_of(each.higher, names), lower: number_of(each.lower, names) }
  })
}

fn number_of(name: Str, names: Set<Text>) -> RuleId fails InvalidRuleSet {
  position = names.position(name) else fail :unknown_rule(name)
  RuleId(position)
}

// The numbers of the rules that assign a field.
internal fn RuleSet.writers_of(self, field: Str) -> [RuleId] {
  claim every number in result { number < @rules.size and @rules[number].assigns(field) }
  claim every number, rule in @rules {
    if rule.assigns(field) { result.any(each => each == number) }
  }

  if @writers.get(field) is some(numbers) { numbers } else { [] }
}

// The rules that `writers` can set off or stop, by assigning a field that they use, and that have
// priority over one of `waiting`.
internal fn RuleSet.interrupters(self, writers: [RuleId], waiting: [RuleId]) -> Set<RuleId> {
  higher = @ranking.above_any(waiting)
  var found = Set<RuleId>(), assigned = Set<Text>()
  if higher.is_empty() { return found }
  for writer in writers {
    for assignment in @rules[writer].assignments {
      if not assigned.add(assignment.field) { continue }
      found.extend(@users[assignment.field].filter(user => higher.has(user)))
    }
  }

  found
}

internal fn RuleSet.number_named(self, name: Str) -> RuleId? { RuleId(try @names.position(name)) }

internal fn RuleSet.numbers_of(self, names: [Text]) -> List<RuleId> fails InvalidRuleSet {
  names.map(name => number_of(name, @names))
}

internal fn RuleSet.names_of(self, numbers: [RuleId]) -> List<Text> {
  numbers.map(number => @rules[number].name)
}

internal fn RuleSet.priority_of(self, pair: Precedence) -> Priority {
  Priority { higher: @rules[pair.higher].name, lower: @rules[pair.lower].name }
}

// The names of the rules that may fire next, in the order that they were given. If there are none,
// the record is settled.
pub fn RuleSet.ready(self, record: Record) -> List<Text> { @names_of(@ready_numbers(record)) }

fn RuleSet.ready_numbers(self, record: Record) -> List<RuleId> { @ranking.foremost(@able(record)) }

// The rules that can fire, whatever their priorities.
internal fn RuleSet.able(self, record: Record) -> List<RuleId> {
  claim every number, rule in @rules {
    result.any(each => each == number) == (rule.fire(record) is not none)
  }

  @index.candidates(record).filter(number => @rules[number].fire(record) is not none)
}

// Fires the named rules in turn, and returns what becomes of the record. Each has to be ready.
pub fn RuleSet.replay(self, record: Record, firings: [Text]) -> Record fails CannotFire {
  var current = record
  for position, name in firings {
    ready = @ready_numbers(current)
    number = ready.first_where(each => @rules[each].name == name)
      else fail CannotFire { position, rule: name }
    current = @rules[number].fire(current) else panic("a rule that's ready can fire")
  }

  current
}
