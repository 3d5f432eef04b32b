// Divides a group's values into classes that behave alike, and picks a few to stand for each.
//
// Fields that copies or comparisons connect form a pool. Two values of a pool are alike if the same
// fields allow them, the same tests accept them, and no rule assigns either. Swapping them
// throughout a record then changes nothing about how it runs. It still matters whether two fields
// are equal, since that decides whether a copy fires or a comparison passes, so a class keeps a
// different value for each field of its pool. That's just enough for every record to have a
// stand-in that runs exactly as it does. Fewer would miss a rule that needs them all to differ.
//
// In a field that's alone in its pool, a constant needn't be a starting value if the same tests
// accept a value that no rule assigns, which is called its proxy. A record with the proxy runs as
// one with the constant does, until a rule assigns the field and the two become the same. So it
// loops or has several outcomes whenever that one does, and a table's rows needn't each be tried
// with all of its results.
import graph { UnionFind }
import ../fields { Field }
import ../records { Record, Value, value_of }
import ../rule_set { RuleSet }
import ../rules { Condition, Range }
import ./groups { RuleGroup }

// A position in `Classes.values`.
internal type Code = u32

// A value that a field can hold. `follows` is the previous value of its class, if there is one.
internal data Choice { code: Code, follows: Code? }

// For each field of the group, `choices` has what a start can hold, and `proxies` has the other
// constants, each with its proxy. Pools have no codes in common.
internal data Classes {
  values: List<Value>,
  choices: List<List<Choice>>,
  proxies: List<Map<Code, Code>>,
}

// All that the field in this slot can come to hold.
internal fn Classes.codes(self, slot: Size) -> List<Code> {
  @choices[slot].map(choice => choice.code) + @proxies[slot].keys()
}

// An upper bound on the group's starts, which may be far too large for an integer.
internal fn Classes.most_starts(self) -> F64 {
  var product = 1.0
  for choices in @choices { product *= F64(choices.size) }
  product
}

// A lower bound on them. Every combination of the classes' first values is a start.
internal fn Classes.fewest_states(self) -> F64 {
  var product = 1.0
  for choices in @choices {
    product *= F64(choices.count(choice => choice.follows is none))
  }

  product
}

// Some fields, with the conditions that rules test them for and the constants that rules assign.
// The `favored` values are the first to stand for their classes.
type Pool {
  fields: List<Field> = [],
  conditions: List<Condition> = [],
  constants: List<Value> = [],
  favored: List<Value> = [],
}

// `examples` are records from the search of a smaller group within this one, and their values are
// among those that are picked. There's room for them, since that group's classes are no finer and
// its pools no larger.
internal fn classes_of(rule_set: RuleSet, group: RuleGroup, examples: [Record] = []) -> Classes {
  var values = List<Value>(), choices = Map.of(group.fields, name => (name, List<Choice>()))
  var proxies = Map.of(group.fields, name => (name, Map<Code, Code>()))
  for pool in pools_of(rule_set, group, examples) {
    (classes, first_code) = (pool.classes(), values.size)
    for key, class in classes {
      // A lone field's classes have one code each.
      if pool.fields is [lone]
          and key.constant is not none
          and classes.position(ClassKey { signature: copy key.signature, constant: none })
            is some(proxy) {
        proxies[lone.name][Code(values.size)] = Code(first_code + proxy)
        values.push(class[0])
        continue
      }

      for rank, value in class.first_items(pool.fields.size) {
        code = Code(values.size)
        values.push(value)
        for field in pool.fields {
          if not field.allows(value) { continue }
          choices[field.name].push(Choice { code, follows: if rank > 0 { code - 1 } else { none } })
        }
      }
    }
  }

  Classes { values, choices: choices.values(), proxies: proxies.values() }
}

fn pools_of(rule_set: RuleSet, group: RuleGroup, examples: [Record]) -> List<Pool> {
  labels = pool_labels(rule_set, group)
  var pools = Map<Size, Pool>()
  for name, label in labels {
    pools.get_or_insert(label, Pool {}).fields.push(rule_set.fields[name])
  }

  for number in group.rules {
    rule = rule_set.rules[number]
    for check in rule.tests { pools[labels[check.field]].conditions.push(check.condition) }
    for assignment in rule.assignments {
      if assignment.source is :constant(value) {
        pools[labels[assignment.field]].constants.push(value)
      }
    }
  }

  for example in examples {
    for field, value in example.values { pools[labels[field]].favored.push(value) }
  }

  pools.values()
}

// Gives the same label to fields that copies or comparisons connect.
fn pool_labels(rule_set: RuleSet, group: RuleGroup) -> Map<Text, Size> {
  var labels = Map<Text, Size>(), pools = UnionFind()
  for position, name in group.fields { labels[name] = position }
  for number in group.rules {
    rule = rule_set.rules[number]
    for comparison in rule.comparisons {
      _ = pools.union(labels[comparison.field], labels[comparison.other])
    }

    for assignment in rule.assignments {
      if assignment.source is :field(source) {
        _ = pools.union(labels[source], labels[assignment.field])
      }
    }
  }

  for name in group.fields { labels[name] = pools.find(labels[name]) }
  labels
}

// Which fields and tests single out a class's values. A constant is in a class of its own.
type ClassKey { signature: List<Size>, constant: Value? }

// The candidates, with those that no distinction separates in the same list.
fn Pool.classes(self) -> Map<ClassKey, List<Value>> {
  distinct = Set.of(@favored + @candidates()).keys()
  candidates = distinct.filter(value => @fields.any(field => field.allows(value)))
  var signatures = Signatures { of: Map.of(candidates, value => (value, List<Size>())) }
  for field in @fields {
    signatures.separate(candidates.filter(value => field.allows(value)))
  }

  for condition in @conditions {
    match condition {
      :one_of(values) | :none_of(values) => signatures.separate(values)
      :between(_) | :outside(_) => {
        signatures.separate(candidates.filter(value => condition.accepts(value)))
      }
    }
  }

  constants = Set.of(@constants)
  var classes = Map<ClassKey, List<Value>>()
  for value, signature in signatures.of {
    key = ClassKey { signature, constant: if constants.has(value) { value } else { none } }
    classes.get_or_insert(key, []).push(value)
  }

  classes
}

// For each value, the numbers of the distinctions that have singled it out.
type Signatures { of: Map<Value, List<Size>>, distinctions: Size = 0 }

fn Signatures.separate(edit self, values: [Value]) {
  for value in values {
    // A test may name a blank that its field never holds, and may name a value twice.
    if edit @of.get(value) is some(signature) and signature.last() != @distinctions {
      signature.push(@distinctions)
    }
  }

  @distinctions += 1
}

// Enough values to find every class, with those that make the plainest examples first.
fn Pool.candidates(self) -> List<Value> {
  var named = Set.of<Value>([:blank]), ranges = List<Range>()
  for field in @fields {
    match field.kind {
      :any_category => {}
      :categories(names) => named.extend(names.map(name => value_of(name)))
      :numbers(range) => ranges.push(range)
    }
  }

  for condition in @conditions {
    match condition {
      :one_of(values) | :none_of(values) => named.extend(values)
      :between(range) | :outside(range) => ranges.push(range)
    }
  }

  named.extend(@constants)
  if @fields.any(field => field.is_numeric()) {
    numbers_around(ranges, named.keys(), @fields.size)
  } else {
    with_others(named, @fields.size)
  }
}

// A blank, and `count` numbers from each stretch that the ranges and the named numbers mark out, or
// all that it has. They include those nearest to zero, which are around zero or at one of its ends.
fn numbers_around(ranges: [Range], named: [Value], count: Size) -> List<Value> {
  require count >= 1

  // Every Int has a stand-in that's in the same ranges, and that equals the same named values.
  claim result.has(:blank)
  claim every number: Int {
    any value in result {
      value is :number(other)
        and ranges.all(range => range.has(other) == range.has(number))
        and named.has(value) == named.has(:number(number))
        and (other == number or not named.has(value))
    }
  }

  // One that's left out has `count` such stand-ins, so each field of its pool can hold another.
  claim every number: Int {
    result.has(:number(number))
      or any first: Int { are_alike_in(result, number, first, count, ranges, named) }
  }

  var marks = named.filter_map(value => if value is :number(number) { number } else { none })
  for range in ranges { marks.extend([range.low, range.high]) }

  prove every range in ranges { marks.has(range.low) and marks.has(range.high) }

  picked = beside(marks, count)
  nearest_first = picked.keys().sorted_by(number => (i128(number).abs(), number < 0))

  values = [Value.blank] + nearest_first.map(number => Value.number(number))
  prove every number: Int {
    if picked.has(number) { values.has(:number(number)) }
  }

  prove every number: Int {
    every first: Int {
      if stand_in_for(number, first, count, picked, marks) {
        are_alike_in(values, number, first, count, ranges, named)
      }
    }
  }

  values
}

// The `count` numbers from `first` up are among the values, and nothing tells them from the number.
spec fn are_alike_in(
  values: [Value],
  number: Int,
  first: Int,
  count: Int,
  ranges: [Range],
  named: [Value],
) -> Bool {
  first + count - 1 <= Int.max_value() and every other: Int {
    if first <= other < first + count {
      values.has(:number(other))
        and ranges.all(range => range.has(other) == range.has(number))
        and named.all(value => if value is :number(mark) { mark != other and mark != number })
    }
  }
}

// The numbers around zero, and each mark with `count` neighbors on either side.
fn beside(marks: [Int], count: Size) -> Set<Int> {
  require count >= 1

  claim every number: Int { has_room_for(number, count, result, marks) }

  var numbers = Set<Int>()
  add_around(edit numbers, 0, count - 1)
  for done, mark in marks {
    // Each mark splits a stretch, and brings enough numbers for both parts.
    invariant every number: Int { has_room_for(number, count, numbers, marks[..done]) }

    spec before = numbers
    add_around(edit numbers, mark, count)
    prove every number: Int { has_room_for(number, count, numbers, marks[..done + 1]) } by {
      room_is_kept(number, count, before, numbers, marks[..done + 1])
    }
  }

  numbers
}

// Adds each Int that's at most `reach` away from the center.
fn add_around(edit numbers: Set<Int>, center: Int, reach: Size) {
  claim is_widened(old numbers, numbers, center, reach)

  for offset in -reach..reach + 1 {
    invariant every number: Int {
      if center - reach <= number < center + offset { numbers.has(number) }
    }

    if center.checked_add(offset) is some(number) { numbers.add(number) }
  }
}

spec fn is_widened(before: Set<Int>, after: Set<Int>, center: Int, reach: Int) -> Bool {
  every number: Int {
    if before.has(number) or center - reach <= number <= center + reach { after.has(number) }
  }
}

// The number was picked itself, or `count` from its stretch were.
spec fn has_room_for(number: Int, count: Int, picked: Set<Int>, marks: [Int]) -> Bool {
  picked.has(number) or any first: Int { stand_in_for(number, first, count, picked, marks) }
}

// The `count` numbers from `first` up were picked, and are in the same stretch as the number.
spec fn stand_in_for(number: Int, first: Int, count: Int, picked: Set<Int>, marks: [Int]) -> Bool {
  last = first + count - 1
  last <= Int.max_value()
    and marks.all(mark => mark < min(number, first) or mark > max(number, last))
    and every other: Int {
      if first <= other <= last { picked.has(other) }
    }
}

// If the last mark comes between a number and its stand-ins, its neighbors on that side take over.
proof fn room_is_kept(number: Int, count: Size, before: Set<Int>, after: Set<Int>, marks: [Int]) {
  require count >= 1, marks.size > 0, Int.min_value() <= number <= Int.max_value()
  require has_room_for(number, count, before, marks[..marks.size - 1])
  require is_widened(before, after, marks[marks.size - 1], count)

  claim has_room_for(number, count, after, marks)

  mark = marks[marks.size - 1]
  prove every first: Int {
    if not after.has(number)
        and stand_in_for(number, first, count, before, marks[..marks.size - 1]) {
      if number > mark {
        stand_in_for(number, max(first, mark + 1), count, after, marks)
      } else {
        stand_in_for(number, min(first, mark - count), count, after, marks)
      }
    }
  }
}

// Adds `count` categories that aren't among the values, to stand for all that nobody has named.
fn with_others(take values: Set<Value>, count: Size) -> List<Value> {
  wanted = values.size + count
  var suffix = 1
  while values.size < wanted {
    values.add(:category("other {suffix}"))
    suffix += 1
  }

  values.keys()
}
