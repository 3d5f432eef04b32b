// Keeps an exploration together with its machine and its fates, from one turn to the next.
import ../ranking { Ranking }
import ../records { Record }
import ./exploration { Exploration, StateId }
import ./fates { Fates, lists_every_state, no_fault_is_missed }
import ./machine { Machine, State }
import ./proxy_races { starts_without_proxy }

// One group's exploration, and what can become of each of its states. Working that out goes over
// them all, so it's only done when the exploration finishes, or on request. `assessed_at` is how
// many steps had been taken at the last request.
internal type Search {
  internal readonly machine: Machine,
  internal readonly found: Exploration,
  internal readonly fates: Fates,
  assessed_at: Int = 0,
}
  claim @found.is_on_course(@machine)
  claim @found.is_finished or @found.next_cost <= 1 + @machine.rule_count()
  claim if @found.is_finished and lists_every_state(@fates.components) { @fates.are_right(@found) }

internal fn Search.new(take machine: Machine) -> Search {
  found = Exploration()
  Search { machine, fates: Fates(found), found }
}

// Explores further, and returns the steps that it took.
internal fn Search.resume(
  edit self,
  ranking: Ranking,
  allowance: Int,
  starts: [State] = [],
) -> Int {
  require allowance >= 0

  claim 0 <= result <= allowance and @found.steps == old @found.steps + result
  claim @found.is_finished or allowance - result <= @machine.rule_count()
  claim @machine.rule_count() == old @machine.rule_count()
  claim if old @found.is_finished { @found.is_finished and result == 0 }

  before = @found.steps
  while @can_go_on(allowance - (@found.steps - before)) {
    @found.resume(@machine, ranking, allowance - (@found.steps - before), starts)
    if not @found.is_finished { break }

    // Some starts were left to their proxies, and only the fates show which of those can hide a
    // conflict (proxy_races.stet). The search isn't finished until it has tried those too.
    @fates = Fates(@found)
    more = starts_without_proxy(@found, @fates, @machine.classes)
    if more.is_empty() { break }
    @found.reopen(more, @machine)
  }

  @found.steps - before
}

internal fn Search.can_go_on(self, allowance: Int) -> Bool {
  not @found.is_finished and allowance >= @found.next_cost
}

// Brings the fates up to date.
internal fn Search.assess(edit self) {
  claim identical(@found, old @found) and identical(@machine, old @machine)
  claim if lists_every_state(@fates.components) { @fates.are_right(@found) }

  if not @found.is_finished { @fates = Fates(@found) }
  @assessed_at = @found.steps
}

// A search that has to be assessed as it goes is run in stages. This is the length of the first,
// and each later one doubles its steps, so that assessing it costs at most twice as much in all.
const first_stage = 256

fn Search.end_of_stage(self) -> Int { max(first_stage, @assessed_at * 2) }

// How many steps it may take in this stage. That's never less than the next record is known to
// cost.
internal fn Search.rest_of_stage(self) -> Int {
  max(@end_of_stage() - @found.steps, max(@found.next_cost, 1))
}

internal fn Search.has_ended_stage(self) -> Bool { @found.steps >= @end_of_stage() }

internal fn Search.is_assessed(self) -> Bool { @assessed_at == @found.steps }

internal fn Search.is_faulty(self) -> Bool { @fates.by_component.any(fate => fate.is_faulty()) }

internal fn Search.record(self, state: StateId) -> Record {
  @machine.record(@found.states.key_at(state))
}

// A sound group's own fields always end in one way. Its order may still matter to one that it
// feeds.
internal type Soundness = sound | faulty | undecided

internal fn Search.soundness(self) -> Soundness {
  // Every start was visited and every firing followed, and none led to a loop or to two outcomes.
  claim if result == :sound {
    @found.has_every_start(@machine)
      and @found.is_complete()
      and if lists_every_state(@fates.components) {
        @found.has_no_loop() and @found.has_no_conflict()
      }
  }

  if @is_faulty() { return :faulty }
  proof if @found.is_finished and lists_every_state(@fates.components) {
    no_fault_is_missed(@fates, @found)
  }

  if @found.is_finished { :sound } else { :undecided }
}
