// Finds the lowest price that a haggle can end at, by trying every way to play it.
import ./distances { is_between, ladders_measure_distance, next_rungs }
import ./haggle { Haggle, Move, Standing, stride, walking_cost }
import ./ladders { Ladders }
import ./merchant { dearest, is_concession }
import ./neighbors { neighbors_of }
import ./prices { Prices }
import ./words { Word, is_step }

// The haggle, played out to its lowest price in the fewest moves.
pub fn best_ending(start: Haggle) -> Haggle {
  claim result.is_agreed() and result.prices == start.prices

  // The search only proposes moves. Playing them by the real rules shows that the price can be had.
  var haggle = start
  for move in cheapest_moves(start) {
    haggle.play(move) catch _ { panic("the search proposed a move that isn't allowed") }
  }

  if not haggle.is_agreed() { panic("the search stopped short of a deal") }
  haggle
}

fn cheapest_moves(start: Haggle) -> List<Move> {
  first = start.standing()
  var ladders = Map<Word, Ladders>()
  var seen = Set.of([first])
  var waiting = Deque<(Standing, List<Move>)>()
  var deals = List<(Int, List<Move>)>()
  waiting.push_back((first, []))
  while waiting.pop_front() is some((standing, moves)) {
    if standing.ask == standing.offer {
      deals.push((start.prices.of_word(standing.ask), moves))
      continue
    }

    if not ladders.has(standing.ask) { ladders[standing.ask] = Ladders.to(standing.ask) }
    for (move, next) in rounds_from(standing, start.prices, ladders[standing.ask]) {
      if seen.add(next) { waiting.push_back((next, moves + [move])) }
    }
  }

  // The deals were found in order of length, so the first of the cheapest is the shortest.
  (_, moves) = deals.min_by(deal => deal.0) else panic("every haggle can end")
  moves
}

// Each move that the merchant would put up with, and where things stand after the answer to it.
fn rounds_from(standing: Standing, prices: Prices, to_ask: Ladders) -> List<(Move, Standing)> {
  gap = steps(to_ask, standing.offer)
  var options: List<(Move, Word, Size)> = [(:walk_away, standing.offer, walking_cost)]
  for word in neighbors_of(standing.offer) {
    options.push((:offer(word), word, stride(gap, steps(to_ask, word)).cost))
  }

  var rounds = List<(Move, Standing)>()
  for (move, offer, cost) in options {
    if cost > standing.patience { continue }
    ask = predict_answer(prices, to_ask, offer)
    rounds.push((move, Standing { ask, offer, patience: standing.patience - cost }))
  }

  rounds
}

// Gives the same word as `merchant.concession`, by following every shortest ladder from the offer
// until it's one step from the ask. A search meets about ten offers for each ask, so this saves
// most of the time that measuring from every offer would take.
fn predict_answer(prices: Prices, to_ask: Ladders, offer: Word) -> Word {
  spec ask = to_ask.goal
  claim if offer == ask { result == ask } else { is_concession(prices, ask, offer, result) }

  if offer == to_ask.goal { return offer }
  proof ladders_measure_distance(to_ask)
  proof ladders_measure_distance(Ladders.to(offer))
  var rungs: List<Word> = [offer]
  for left in reverse 1..steps(to_ask, offer) {
    invariant every word: Word { rungs.has(word) == is_between(ask, offer, word, left) }

    rungs = steps_nearer(to_ask, rungs, left)
    prove every word: Word { rungs.has(word) == is_between(ask, offer, word, left) } by {
      if to_ask.steps_from(word) == left { next_rungs(ask, offer, word, left) }
    }
  }

  dearest(prices, rungs)
}

// The words that are one step from one of these rungs, and `left` steps from the ask.
fn steps_nearer(to_ask: Ladders, rungs: [Word], left: Size) -> List<Word> {
  claim every word: Word {
    result.has(word)
      == (to_ask.steps_from(word) == left and any rung in rungs { is_step(rung, word) })
  }

  var nearer = List<Word>()
  for done, rung in rungs {
    invariant every word: Word {
      nearer.has(word)
        == (to_ask.steps_from(word) == left
          and any earlier in rungs[..done] { is_step(earlier, word) })
    }

    spec before = nearer
    neighbors = neighbors_of(rung)
    for tried, word in neighbors {
      invariant every other: Word {
        nearer.has(other)
          == (before.has(other)
            or (to_ask.steps_from(other) == left and neighbors[..tried].has(other)))
      }

      if to_ask.steps_from(word) == left and not nearer.has(word) { nearer.push(word) }
    }
  }

  nearer
}

fn steps(to_ask: Ladders, word: Word) -> Size {
  to_ask.steps_from(word) else panic("a haggle always has a ladder")
}
