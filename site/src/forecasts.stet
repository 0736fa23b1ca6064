// Every round that could come next in a haggle, worked out without playing it.
import ./distances { is_between, ladders_measure_distance, next_rungs }
import ./haggle { Move, Round, Standing, stride, walking_cost }
import ./ladders { Ladders }
import ./merchant { dearest, is_concession, shortens }
import ./neighbors { neighbors_of }
import ./prices { Prices }
import ./rules { is_allowed, keeps_the_rules, offer_after, standing_after, tea_for }
import ./words { Word, is_step }

// Each move that the merchant would put up with, and where things stand after the answer to it.
pub fn rounds_from(standing: Standing, prices: Prices, to_ask: Ladders) -> List<(Move, Standing)> {
  proved require to_ask.goal == standing.ask
  claim every round: Round {
    if keeps_the_rules(prices, standing, round) {
      result.has((round.move, standing_after(standing, round)))
    }
  }

  var rounds = List<(Move, Standing)>()
  options = options_at(standing, to_ask)
  for done, (move, offer, cost) in options {
    invariant every round: Round {
      if keeps_the_rules(prices, standing, round)
          and options[..done].has((round.move, offer_after(standing, round.move), round.cost)) {
        rounds.has((round.move, standing_after(standing, round)))
      }
    }

    if cost > standing.patience { continue }
    ask = predict_answer(prices, to_ask, offer)
    rounds.push((move, Standing { ask, offer, patience: standing.patience - cost }))
  }

  rounds
}

// Each move, with the shopper's word after it and the tea that it costs.
fn options_at(standing: Standing, to_ask: Ladders) -> List<(Move, Word, Size)> {
  proved require to_ask.goal == standing.ask
  claim every move: Move {
    if is_allowed(standing, move) {
      result.has((move, offer_after(standing, move), tea_for(standing, move)))
    }
  }

  proof ladders_measure_distance(to_ask)
  gap = steps(to_ask, standing.offer)
  var options: List<(Move, Word, Size)> = [(:walk_away, standing.offer, walking_cost)]
  neighbors = neighbors_of(standing.offer)
  for done, word in neighbors {
    invariant options.has((:walk_away, standing.offer, 1))
    invariant every earlier in neighbors[..done] {
      options.has((:offer(earlier), earlier, tea_for(standing, :offer(earlier))))
    }

    options.push((:offer(word), word, stride(gap, steps(to_ask, word)).cost))
  }

  options
}

// Gives the same word as `merchant.concession`, by following every shortest ladder from the offer
// until it's one step from the ask. A search meets about ten offers for each ask, so this saves
// most of the time that measuring from every offer would take.
fn predict_answer(prices: Prices, to_ask: Ladders, offer: Word) -> Word {
  spec ask = to_ask.goal
  claim if offer == ask { result == ask } else { is_concession(prices, ask, offer, result) }

  if offer == to_ask.goal { return offer }
  proof ladders_measure_distance(to_ask)
  proof ladders_measure_distance(Ladders.to(offer))
  var rungs: List<Word> = [offer]
  for left in reverse 1..steps(to_ask, offer) {
    invariant every word: Word { rungs.has(word) == is_between(ask, offer, word, left) }

    rungs = steps_nearer(to_ask, rungs, left)
    prove every word: Word { rungs.has(word) == is_between(ask, offer, word, left) } by {
      if to_ask.steps_from(word) == left { next_rungs(ask, offer, word, left) }
    }
  }

  prove every word: Word { rungs.has(word) == shortens(ask, offer, word) }
  dearest(prices, rungs)
}

// The words that are one step from one of these rungs, and `left` steps from the ask.
fn steps_nearer(to_ask: Ladders, rungs: [Word], left: Size) -> List<Word> {
  claim every word: Word {
    result.has(word)
      == (to_ask.steps_from(word) == left and any rung in rungs { is_step(rung, word) })
  }

  var nearer = List<Word>()
  for rung in rungs {
    spec before = nearer
    neighbors = neighbors_of(rung)
    for tried, word in neighbors {
      invariant every other: Word {
        nearer.has(other)
          == (before.has(other)
            or (to_ask.steps_from(other) == left and neighbors[..tried].has(other)))
      }

      if to_ask.steps_from(word) == left and not nearer.has(word) { nearer.push(word) }
    }
  }

  nearer
}

fn steps(to_ask: Ladders, word: Word) -> Size {
  to_ask.steps_from(word) else panic("a haggle always has a ladder")
}
