// Checks that a ranking keeps every state of a finished exploration to its intended result. It
// shares nothing with the choosing of the priorities, and takes no proposed result on trust.
import graph { Graph }
import ../order { Order }
import ../ranking { Ranking }
import ./exploration { Exploration, Firing, StateId }

// `results` proposes where each state's intended run settles.
internal fn is_assured(
  found: Exploration,
  results: [StateId?],
  ranking: Ranking,
  order: Order,
) -> Bool {
  allowed = Graph.filled_by(found.firings.size, (edges, state) => {
    for firing in unhindered(found.firings_from(u32(state)), ranking) { edges.add(firing.target) }
  })

  heights = allowed.strongly_connected_components().labels
  every state, firings in found.firings {
    firings is some(known) and holds_at(state, known, results, heights, ranking, order)
  }
}

// An intended firing keeps its state's result, or lack of one. If there is one, so does each firing
// that the ranking allows, and it also goes down in height, so that no run can come back.
fn holds_at(
  state: Size,
  firings: [Firing],
  results: [StateId?],
  heights: [u32],
  ranking: Ranking,
  order: Order,
) -> Bool {
  result = results[state]
  if firings.is_empty() { return result is some(end) and end == state }

  unhindered(firings, order.ranking).all(firing => results[firing.target] == result)
    and (result is none or unhindered(firings, ranking).all(firing => {
      results[firing.target] == result and heights[firing.target] < heights[state]
    }))
}

// The firings that needn't wait for one of the others.
fn unhindered(firings: [Firing], ranking: Ranking) -> List<Firing> {
  ready = Set.of(ranking.foremost(firings.map(firing => Size(firing.rule))))
  firings.filter(firing => ready.has(firing.rule))
}
