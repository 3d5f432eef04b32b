// Chooses the priorities that keep each state to its intended result, with none to spare.
//
// A priority puts an earlier rule over a later one. So it never stops an intended firing, and what
// a rule waits for depends only on its own priorities and those of earlier rules. The rules are
// therefore taken in order, and each gets just what its own firings need. Nothing that's added for
// a later rule can make one of those needless.
import bitset { BitSet }
import ../order { Order }
import ../ranking { Precedence, Ranking }
import ../rules { RuleId }
import ./exploration { Firing, StateId }
import ./intentions { Intentions }
import ./searches { Search }

// A group that has been fully explored.
internal data Survey { search: Search, intentions: Intentions }

// A priority, and what could happen without it.
internal data Remedy { pair: Precedence, harm: Harm }

// Firings that keep a state from its intended result.
internal data Harm { spot: Spot, firings: List<Firing> }

// A state, in the survey at that position.
internal data Spot { survey: Size, state: StateId }

// A firing that isn't intended, and that changes its state's intended result or may be on a cycle.
// `leader` is the rule that's meant to fire in its place.
type Hazard { spot: Spot, firing: Firing, leader: RuleId }

fn Survey.strays(self, state: StateId, firing: Firing) -> Bool {
  @intentions.results[firing.target] != @intentions.results[state]
}

fn Survey.may_come_back(self, state: StateId, firing: Firing) -> Bool {
  labels = @search.fates.components.labels
  labels[firing.target] == labels[state] and not @strays(state, firing)
}

// The priorities so far. `above` has all that each rule waits for, as far as that's been decided.
type Restraints { surveys: [Survey], places: [Size], above: List<BitSet> }

// They're sorted by the higher rule's place in the order, and then by the lower's.
internal fn remedies_for(surveys: [Survey], ranking: Ranking, order: Order) -> List<Remedy> {
  hazards = hazards_by_rule(surveys, order)
  var restraints = Restraints {
    surveys,
    places: order.places,
    above: order.rules.map(_ => BitSet()),
  }

  var remedies = List<Remedy>()
  for rule in order.rules {
    for higher in ranking.directly_over(rule) { restraints.put_over(higher, rule) }
    remedies.append(restraints.restrain(rule, hazards[rule]))
  }

  remedies.sort_by(remedy => (order.places[remedy.pair.higher], order.places[remedy.pair.lower]))
  remedies
}

// Of each rule's hazards, those with the latest leaders come first.
fn hazards_by_rule(surveys: [Survey], order: Order) -> List<List<Hazard>> {
  var hazards = order.rules.map(_ => List<Hazard>())
  for position, survey in surveys {
    for state, result in survey.intentions.results {
      if result is none { continue }
      spot = Spot { survey: position, state: StateId(state) }
      intended = survey.intentions.firings[state] else continue
      for firing in survey.search.found.firings_from(spot.state) {
        if firing == intended { continue }
        if survey.strays(spot.state, firing) or survey.may_come_back(spot.state, firing) {
          hazards[firing.rule].push(Hazard { spot, firing, leader: intended.rule })
        }
      }
    }
  }

  for edit of_rule in hazards { of_rule.sort_by_int(hazard => -order.places[hazard.leader]) }
  hazards
}

// Lets the rule's hazards fire, one leader's after another, and puts a leader over the rule if its
// hazards then do harm. No rule that's earlier than a hazard's leader can fire there, so the
// leaders that follow can't stop that harm, and the priority stays necessary.
fn Restraints.restrain(edit self, rule: RuleId, hazards: [Hazard]) -> List<Remedy> {
  // A search for a cycle can be long, so it covers many leaders at once while it finds none.
  batches = hazards.chunks_by(hazard => hazard.leader).list()
  var remedies = List<Remedy>(), done = 0, span = batches.size
  while done < batches.size {
    span = min(span, batches.size - done)
    match @first_harm(batches[done..done + span]) {
      none => (done, span) = (done + span, span * 2)
      some(_) if span > 1 => span /= 2
      some(harm) => {
        leader = batches[done][0].leader
        @put_over(leader, rule)
        remedies.push(Remedy { pair: Precedence { higher: leader, lower: rule }, harm })
        done += 1
      }
    }
  }

  remedies
}

fn Restraints.put_over(edit self, higher: RuleId, lower: RuleId) {
  inherited = copy @above[higher]
  @above[lower].add(higher)
  @above[lower].add_all(inherited)
}

// A rule that can fire and isn't ready is under one that is, so only the ready ones are looked at.
fn Restraints.waits(self, rule: RuleId, spot: Spot) -> Bool {
  ready = @surveys[spot.survey].search.found.firings_from(spot.state)
  ready.any(firing => @above[rule].has(firing.rule))
}

fn Restraints.first_harm(self, batches: [[Hazard]]) -> Harm? {
  newest = batches[batches.size - 1][0]
  var searched = Set<Spot>()
  for batch in batches {
    for hazard in batch {
      if @waits(hazard.firing.rule, hazard.spot) { continue }
      survey = @surveys[hazard.spot.survey]
      firings = if survey.strays(hazard.spot.state, hazard.firing) {
        [hazard.firing] + survey.intentions.run_from(hazard.firing.target)
      } else {
        @way_to_cycle(hazard, newest, edit searched) else continue
      }

      return Harm { spot: hazard.spot, firings }
    }
  }

  none
}

// Searches depth first for firings that begin with the hazard's, and come back to a state that they
// have passed. There's none from the states that were `searched` before.
fn Restraints.way_to_cycle(
  self,
  hazard: Hazard,
  newest: Hazard,
  edit searched: Set<Spot>,
) -> List<Firing>? {
  survey = @surveys[hazard.spot.survey]

  // Each firing on the path comes with how many of its target's have been tried.
  var path: List<(Firing, Size)> = [(hazard.firing, 0)]
  var passed = Set.of([hazard.spot.state, hazard.firing.target])
  if searched.has(Spot { ..hazard.spot, state: hazard.firing.target }) { return none }
  while path.last() is some((arrival, tried)) {
    spot = Spot { ..hazard.spot, state: arrival.target }
    firing = survey.search.found.firings_from(spot.state).get(tried) else {
      searched.add(spot)
      _ = passed.swap_remove(spot.state)
      path.pop()
      continue
    }

    path[path.size - 1].1 += 1
    if not survey.may_come_back(spot.state, firing) or not @lets_fire(spot, firing, newest) {
      continue
    }

    if searched.has(Spot { ..spot, state: firing.target }) { continue }
    path.push((firing, 0))
    if not passed.add(firing.target) { return path.map(step => step.0) }
  }

  none
}

// Whether the firing is intended, or is one that has been let through by the time of the `newest`
// hazard. The others may yet be stopped, so a reason can't rely on them.
fn Restraints.lets_fire(self, spot: Spot, firing: Firing, newest: Hazard) -> Bool {
  intended = @surveys[spot.survey].intentions.firings[spot.state] else panic("a rule is ready")
  if firing == intended { return true }

  @turn_of(firing.rule, intended.rule) <= @turn_of(newest.firing.rule, newest.leader)
    and not @waits(firing.rule, spot)
}

// When a rule's hazards with this leader are decided.
fn Restraints.turn_of(self, rule: RuleId, leader: RuleId) -> (Int, Int) {
  (@places[rule], -@places[leader])
}
