// The order that priorities put on rules, which are known here by their numbers.
import bitset { BitSet }
import graph { Graph }
import ./rules { RuleId }

// A priority, by its rules' numbers.
internal data Precedence { higher: RuleId, lower: RuleId }

// `over` and `above` both say, for each rule, which rules have priority over it. The first is as
// it was given, and the second adds those that have it through other rules.
internal type Ranking { over: List<List<RuleId>>, above: List<BitSet> }

// A cycle lists each rule before one that's over it.
internal fn Ranking.new(rule_count: Size, pairs: [Precedence]) -> Ranking fails graph.Cycle {
  Ranking { over: List.filled(rule_count, List<RuleId>()), above: [] }.with_more(pairs)
}

internal fn Ranking.with_more(self, pairs: [Precedence]) -> Ranking fails graph.Cycle {
  var over = @over
  for pair in pairs { over[pair.lower].push(pair.higher) }

  edges_to_higher = Graph.filled_by(over.size, (edges, rule) => {
    for higher in over[rule] { edges.add(higher) }
  })

  var above = List.filled(over.size, BitSet())
  for rule in edges_to_higher.reverse_toposort() {
    var all = BitSet()
    for higher in over[rule] {
      all.add(higher)
      all.add_all(above[higher])
    }

    above[rule] = all
  }

  Ranking { over, above }
}

internal fn Ranking.directly_over(self, rule: RuleId) -> [RuleId] { @over[rule] }

// The rules that have priority over any of these.
internal fn Ranking.above_any(self, rules: [RuleId]) -> BitSet {
  var all = BitSet()
  for rule in rules { all.add_all(@above[rule]) }
  all
}

// Whether the lower rule would wait for one of the `able` ones if the higher weren't put over it.
// If it was put there twice, only one is taken away.
internal fn Ranking.waits_without(self, higher: RuleId, lower: RuleId, able: [RuleId]) -> Bool {
  (taken, contenders) = (@over[lower].find(higher), bits_of(able))
  any at, other in @over[lower] {
    at != taken and (contenders.has(other) or @above[other].has_any(contenders))
  }
}

internal spec fn Ranking.is_over(self, higher: Int, lower: Int) -> Bool {
  0 <= lower < @above.size and @above[lower].has(higher)
}

// Of the rules that could fire, those that needn't wait for one of the others.
internal fn Ranking.foremost(self, rules: [RuleId]) -> List<RuleId> {
  claim every rule in rules {
    result.has(rule) or rules.any(other => @is_over(other, rule))
  }

  contenders = bits_of(rules)
  rules.filter(rule => not @above[rule].has_any(contenders))
}

internal fn bits_of(rules: [RuleId]) -> BitSet {
  claim every number: Int { result.has(number) == rules.any(rule => rule == number) }

  var bits = BitSet()
  for rule in rules { bits.add(rule) }
  bits
}
