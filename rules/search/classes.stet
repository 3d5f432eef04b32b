// Picks a few values to stand for each class of a group's values, and gives each a code.
//
// Values of one class behave alike (pools.stet). It still matters whether two fields are equal,
// since that decides whether a copy fires or a comparison passes, so a class keeps a different
// value for each field of its pool. That's just enough for every record to have a stand-in that
// runs exactly as it does. Fewer would miss a rule that needs them all to differ.
import ../records { Record, Value }
import ../rule_set { RuleSet }
import ./groups { RuleGroup }
import ./pools { Partition, Pool, pools_of }
import ./proxies { proxies_in }

// A position in `Classes.values`.
internal type Code = u32

// A value that a field can hold. `follows` is the previous value of its class, if there is one.
internal data Choice { code: Code, follows: Code? }

// For each field of the group, `choices` has what a start can hold, and `proxies` has the other
// constants, each with its proxy. Pools have no codes in common.
internal data Classes {
  values: List<Value>,
  choices: List<List<Choice>>,
  proxies: List<Map<Code, Code>>,
}

// All that the field in this slot can come to hold.
internal fn Classes.codes(self, slot: Size) -> List<Code> {
  @choices[slot].map(choice => choice.code) + @proxies[slot].keys()
}

// An upper bound on the group's starts, which may be far too large for an integer.
internal fn Classes.most_starts(self) -> F64 {
  var product = 1.0
  for choices in @choices { product *= F64(choices.size) }
  product
}

// A lower bound on them. Every combination of the classes' first values is a start.
internal fn Classes.fewest_states(self) -> F64 {
  var product = 1.0
  for choices in @choices {
    product *= F64(choices.count(choice => choice.follows is none))
  }

  product
}

// `examples` are records from the search of a smaller group within this one, and their values are
// among those that are picked. There's room for them, since that group's classes are no finer and
// its pools no larger.
internal fn classes_of(rule_set: RuleSet, group: RuleGroup, examples: [Record] = []) -> Classes {
  var classes = Classes {
    values: [],
    choices: group.fields.map(_ => List<Choice>()),
    proxies: group.fields.map(_ => Map<Code, Code>()),
  }

  for pool in pools_of(rule_set, group, examples) {
    (partition, first_code) = (pool.partition(), classes.values.size)
    for _, class in partition { classes.add(class, pool) }
    if pool.slots is [lone] { classes.use_proxies(lone, partition, first_code) }
  }

  classes
}

// Picks one of the class's values for each field of its pool, and offers each to all that allow it.
fn Classes.add(edit self, class: [Value], pool: Pool) {
  for rank, value in class.first_items(pool.fields.size) {
    code = Code(@values.size)
    @values.push(value)
    choice = Choice { code, follows: if rank > 0 { code - 1 } else { none } }
    for at, field in pool.fields {
      if field.allows(value) { @choices[pool.slots[at]].push(choice) }
    }
  }
}

// Takes the constants that have proxies out of a lone field's choices. Its classes have one code
// each, from `first_code` up.
fn Classes.use_proxies(edit self, slot: Size, partition: Partition, first_code: Size) {
  for (constant, proxy) in proxies_in(partition) {
    @proxies[slot][Code(first_code + constant)] = Code(first_code + proxy)
  }

  @choices[slot].retain(choice => not @proxies[slot].has(choice.code))
}
