// Picks a few values to stand for each class of a group's values, and gives each a code.
//
// Values of one class behave alike (pools.stet). It still matters whether two fields are equal,
// since that decides whether a copy fires or a comparison passes, so a class keeps a different
// value for each field of its pool. That's just enough for every record to have a stand-in that
// runs exactly as it does. Fewer would miss a rule that needs them all to differ.
//
// In a field that's alone in its pool, a constant needn't be a starting value if the same tests
// accept a value that no rule assigns, which is called its proxy. A record with the proxy runs as
// one with the constant does, until a rule assigns the field and the two become the same. So it
// loops or has several outcomes whenever that one does, and a table's rows needn't each be tried
// with all of its results.
import ../records { Record, Value }
import ../rule_set { RuleSet }
import ./groups { RuleGroup }
import ./pools { ClassKey, pools_of }

// A position in `Classes.values`.
internal type Code = u32

// A value that a field can hold. `follows` is the previous value of its class, if there is one.
internal data Choice { code: Code, follows: Code? }

// For each field of the group, `choices` has what a start can hold, and `proxies` has the other
// constants, each with its proxy. Pools have no codes in common.
internal data Classes {
  values: List<Value>,
  choices: List<List<Choice>>,
  proxies: List<Map<Code, Code>>,
}

// All that the field in this slot can come to hold.
internal fn Classes.codes(self, slot: Size) -> List<Code> {
  @choices[slot].map(choice => choice.code) + @proxies[slot].keys()
}

// An upper bound on the group's starts, which may be far too large for an integer.
internal fn Classes.most_starts(self) -> F64 {
  var product = 1.0
  for choices in @choices { product *= F64(choices.size) }
  product
}

// A lower bound on them. Every combination of the classes' first values is a start.
internal fn Classes.fewest_states(self) -> F64 {
  var product = 1.0
  for choices in @choices {
    product *= F64(choices.count(choice => choice.follows is none))
  }

  product
}

// `examples` are records from the search of a smaller group within this one, and their values are
// among those that are picked. There's room for them, since that group's classes are no finer and
// its pools no larger.
internal fn classes_of(rule_set: RuleSet, group: RuleGroup, examples: [Record] = []) -> Classes {
  var values = List<Value>(), choices = Map.of(group.fields, name => (name, List<Choice>()))
  var proxies = Map.of(group.fields, name => (name, Map<Code, Code>()))
  for pool in pools_of(rule_set, group, examples) {
    (classes, first_code) = (pool.classes(), values.size)
    for key, class in classes {
      // A lone field's classes have one code each.
      if pool.fields is [lone]
          and key.constant is not none
          and classes.position(ClassKey { signature: copy key.signature, constant: none })
            is some(proxy) {
        proxies[lone.name][Code(values.size)] = Code(first_code + proxy)
        values.push(class[0])
        continue
      }

      for rank, value in class.first_items(pool.fields.size) {
        code = Code(values.size)
        values.push(value)
        for field in pool.fields {
          if not field.allows(value) { continue }
          choices[field.name].push(Choice { code, follows: if rank > 0 { code - 1 } else { none } })
        }
      }
    }
  }

  Classes { values, choices: choices.values(), proxies: proxies.values() }
}
