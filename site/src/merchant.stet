// How a merchant chooses the next word to ask for.
import ./ladders { Ladders }
import ./neighbors { neighbors_of }
import ./prices { Prices }
import ./words { Word, is_step }

// Whether changing `ask` to `word` is one step, and leaves a shorter ladder to the offer.
pub spec fn shortens(to_offer: Ladders, ask: Word, word: Word) -> Bool {
  is_step(ask, word)
    and to_offer.steps_from(ask) is some(before)
    and to_offer.steps_from(word) is some(after)
    and after < before
}

// The merchant's rule: the dearest word that shortens the ladder, and of equals the first in the
// alphabet.
pub spec fn is_concession(prices: Prices, to_offer: Ladders, ask: Word, word: Word) -> Bool {
  shortens(to_offer, ask, word) and every other: Word {
    if shortens(to_offer, ask, other) {
      prices.of_word(other) < prices.of_word(word)
        or (prices.of_word(other) == prices.of_word(word) and word <= other)
    }
  }
}

pub fn concession(prices: Prices, to_offer: Ladders, ask: Word) -> Word {
  require to_offer.steps_from(ask) is some(gap) and gap > 0
  claim is_concession(prices, to_offer, ask, result)

  nearer = to_offer.steps_from(ask).map(gap => gap - 1)
  dearest(prices, neighbors_of(ask).filter(word => to_offer.steps_from(word) == nearer))
}

pub fn dearest(prices: Prices, choices: [Word]) -> Word {
  choices.max_by(word => (prices.of_word(word), -word)) else panic("a ladder has a first step")
}
