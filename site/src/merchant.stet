// How a merchant chooses the next word to ask for.
import ./distances { is_nearer, ladders_measure_distance }
import ./ladders { Ladders }
import ./neighbors { neighbors_of }
import ./prices { Prices }
import ./words { Word, is_step }

// Whether changing `ask` to `word` is one step, and leaves a shorter ladder to the offer.
pub spec fn shortens(ask: Word, offer: Word, word: Word) -> Bool {
  is_step(ask, word) and is_nearer(offer, word, ask)
}

// The merchant's rule: the dearest word that shortens the ladder, and of equals the first in the
// alphabet.
pub spec fn is_concession(prices: Prices, ask: Word, offer: Word, word: Word) -> Bool {
  shortens(ask, offer, word) and every other: Word {
    if shortens(ask, offer, other) {
      prices.of_word(other) < prices.of_word(word)
        or (prices.of_word(other) == prices.of_word(word) and word <= other)
    }
  }
}

pub fn concession(prices: Prices, to_offer: Ladders, ask: Word) -> Word {
  require to_offer.steps_from(ask) is some(gap) and gap > 0
  claim is_concession(prices, ask, to_offer.goal, result)

  proof ladders_measure_distance(to_offer)
  nearer = to_offer.steps_from(ask).map(gap => gap - 1)
  dearest(prices, neighbors_of(ask).filter(word => to_offer.steps_from(word) == nearer))
}

pub fn dearest(prices: Prices, choices: [Word]) -> Word {
  choices.max_by(word => (prices.of_word(word), -word)) else panic("a ladder has a first step")
}
