// Chooses the priorities that keep each state to its intended result, with none to spare.
//
// A priority puts an earlier rule over a later one. So it never stops an intended firing, and what
// a rule waits for depends only on its own priorities and those of earlier rules. The rules are
// therefore taken in order, and each gets just what its own firings need. Nothing that's added for
// a later rule can make one of those needless.
import bitset { BitSet }
import ../order { Order }
import ../ranking { Ranking }
import ./exploration { Firing, StateId }
import ./intentions { Intentions }
import ./searches { Search }

// A group that has been fully explored.
internal data Survey { search: Search, intentions: Intentions }

// A priority, and what could happen without it.
internal data Remedy { higher: Size, lower: Size, harm: Harm }

// Firings that keep a state from its intended result.
internal data Harm { spot: Spot, firings: List<Firing> }

// A state, in the survey at that position.
internal data Spot { survey: Size, state: StateId }

// A firing that changes its state's intended result. `leader` is the rule that's meant to fire.
type Hazard { spot: Spot, firing: Firing, leader: Size }

// `above` has all that each rule waits for, as far as that's been decided.
type Choice { surveys: [Survey], above: List<BitSet> }

// They're sorted by the higher rule's place in the order, and then by the lower's.
internal fn remedies_for(surveys: [Survey], ranking: Ranking, order: Order) -> List<Remedy> {
  hazards = hazards_by_rule(surveys, order)
  var choice = Choice { surveys, above: order.rules.map(_ => BitSet()) }, remedies = List<Remedy>()
  for rule in order.rules {
    for higher in ranking.directly_over(rule) { choice.put_over(higher, rule) }
    remedies.append(choice.restrain(rule, hazards[rule]))
  }

  remedies.sort_by(remedy => (order.places[remedy.higher], order.places[remedy.lower]))
  remedies
}

// Of each rule's hazards, those with the latest leaders come first.
fn hazards_by_rule(surveys: [Survey], order: Order) -> List<List<Hazard>> {
  var hazards = order.rules.map(_ => List<Hazard>())
  for position, survey in surveys {
    for state, result in survey.intentions.results {
      if result is none { continue }
      spot = Spot { survey: position, state: u32(state) }
      intended = survey.intentions.firings[state] else continue
      for firing in survey.search.found.firings_from(spot.state) {
        if survey.intentions.results[firing.target] == result { continue }
        hazards[firing.rule].push(Hazard { spot, firing, leader: intended.rule })
      }
    }
  }

  for edit of_rule in hazards { of_rule.sort_by_int(hazard => -order.places[hazard.leader]) }
  hazards
}

// Puts each leader over the rule if its hazards can still do harm. No rule that's earlier than a
// hazard's leader can fire there, so the leaders that follow can't make that priority needless.
fn Choice.restrain(edit self, rule: Size, hazards: [Hazard]) -> List<Remedy> {
  var remedies = List<Remedy>()
  for hazard in hazards {
    harm = @harm_from(hazard) else continue
    @put_over(hazard.leader, rule)
    remedies.push(Remedy { higher: hazard.leader, lower: rule, harm })
  }

  remedies
}

fn Choice.put_over(edit self, higher: Int, lower: Size) {
  inherited = copy @above[higher]
  @above[lower].add(higher)
  @above[lower].add_all(inherited)
}

// A rule that can fire and isn't ready is under one that is, so only the ready ones are looked at.
fn Choice.waits(self, rule: Size, spot: Spot) -> Bool {
  ready = @surveys[spot.survey].search.found.firings_from(spot.state)
  ready.any(firing => @above[rule].has(firing.rule))
}

fn Choice.harm_from(self, hazard: Hazard) -> Harm? {
  if @waits(hazard.firing.rule, hazard.spot) { return none }

  rest = @surveys[hazard.spot.survey].intentions.run_from(hazard.firing.target)
  Harm { spot: hazard.spot, firings: [hazard.firing] + rest }
}
