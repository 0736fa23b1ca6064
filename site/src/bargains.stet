// Finds the lowest price that a haggle can end at, by trying every way to play it.
import ./haggle { Haggle, Move, stride, walking_cost }
import ./ladders { Ladders }
import ./merchant { concession }
import ./neighbors { neighbors_of }
import ./prices { Prices }
import ./words { Word }

// The haggle, played out to its lowest price in the fewest moves.
pub fn best_ending(start: Haggle) -> Haggle {
  claim result.is_agreed() and result.prices == start.prices

  // The search only proposes moves. Playing them by the real rules shows that the price can be had.
  var haggle = start
  for move in cheapest_moves(start) {
    haggle.play(move) catch _ { panic("the search proposed a move that isn't allowed") }
  }

  if not haggle.is_agreed() { panic("the search stopped short of a deal") }
  haggle
}

// All that decides how a haggle can go on. It's much cheaper to copy than a Haggle is.
data Standing { ask: Word, offer: Word, patience: Size }

type Search { prices: Prices, ladders: Map<Word, Ladders> = Map() }

fn cheapest_moves(start: Haggle) -> List<Move> {
  first = Standing { ask: start.ask, offer: start.offer, patience: start.patience }
  var search = Search { prices: start.prices }
  var seen = Set.of([first])
  var waiting = Deque<(Standing, List<Move>)>()
  var deals = List<(Int, List<Move>)>()
  waiting.push_back((first, []))
  while waiting.pop_front() is some((standing, moves)) {
    if standing.ask == standing.offer {
      deals.push((start.prices.of_word(standing.ask), moves))
      continue
    }

    for (move, next) in search.rounds_from(standing) {
      if seen.add(next) { waiting.push_back((next, moves + [move])) }
    }
  }

  // The deals were found in order of length, so the first of the cheapest is the shortest.
  (_, moves) = deals.min_by(deal => deal.0) else panic("every haggle can end")
  moves
}

// Each move that the merchant would put up with, and where things stand after the answer to it.
fn Search.rounds_from(edit self, standing: Standing) -> List<(Move, Standing)> {
  Standing { ask, offer, patience } = standing
  var rounds = List<(Move, Standing)>()
  if walking_cost <= patience {
    rounds.push((:walk_away, @answered(Standing { ask, offer, patience: patience - walking_cost })))
  }

  gap = @steps_between(offer, ask)
  for word in neighbors_of(offer) {
    cost = stride(gap, @steps_between(word, ask)).cost
    if cost > patience { continue }
    rounds.push((:offer(word), @answered(Standing { ask, offer: word, patience: patience - cost })))
  }

  rounds
}

fn Search.answered(edit self, standing: Standing) -> Standing {
  if standing.ask == standing.offer { return standing }
  @measure(standing.offer)
  Standing { ..standing, ask: concession(@prices, @ladders[standing.offer], standing.ask) }
}

fn Search.steps_between(edit self, word: Word, goal: Word) -> Size {
  @measure(goal)
  @ladders[goal].steps_from(word) else panic("a haggle always has a ladder")
}

fn Search.measure(edit self, goal: Word) {
  if not @ladders.has(goal) { @ladders[goal] = Ladders.to(goal) }
}
