// The rules of a round, for claims. They're written apart from the code in haggle.stet and
// bargains.stet, and with their own figures, so that a slip in that code can't change them too.
import ./distances { is_nearer }
import ./haggle { Move, Round, Standing }
import ./merchant { is_concession }
import ./prices { Prices }
import ./words { Word, is_step }

// A step closer is free, and a step back costs two glasses. A step sideways costs one, and so does
// walking away.
pub spec fn tea_for(before: Standing, move: Move) -> Size {
  match move {
    :offer(word) if is_nearer(before.ask, word, before.offer) => 0
    :offer(word) if is_nearer(before.ask, before.offer, word) => 2
    else => 1
  }
}

// Until there's a deal, the shopper may walk away or change one letter, if there's the tea for it.
pub spec fn is_allowed(before: Standing, move: Move) -> Bool {
  before.ask != before.offer
    and tea_for(before, move) <= before.patience
    and if move is :offer(word) { is_step(before.offer, word) }
}

pub spec fn offer_after(before: Standing, move: Move) -> Word {
  if move is :offer(word) { word } else { before.offer }
}

// The merchant answers with a concession, unless the shopper has named the asking word.
pub spec fn keeps_the_rules(prices: Prices, before: Standing, round: Round) -> Bool {
  offer = offer_after(before, round.move)
  is_allowed(before, round.move)
    and round.cost == tea_for(before, round.move)
    and match round.answer {
      some(word) => is_concession(prices, before.ask, offer, word)
      none => offer == before.ask
    }
}

pub spec fn standing_after(before: Standing, round: Round) -> Standing {
  require round.cost <= before.patience

  Standing {
    ask: round.answer else before.ask,
    offer: offer_after(before, round.move),
    patience: before.patience - round.cost,
  }
}

// Where these rounds lead, or none if one of them breaks the rules.
pub spec fn replay(prices: Prices, start: Standing, rounds: [Round]) -> Standing? {
  round = rounds.last() else return start
  before = try replay(prices, start, rounds[..rounds.size - 1])
  if keeps_the_rules(prices, before, round) { standing_after(before, round) } else { none }
}

pub proof fn every_beginning_keeps_the_rules(
  prices: Prices,
  start: Standing,
  rounds: [Round],
  count: Size,
) {
  require replay(prices, start, rounds) is not none and count <= rounds.size
  claim replay(prices, start, rounds[..count]) is not none

  if count < rounds.size {
    every_beginning_keeps_the_rules(prices, start, rounds[..rounds.size - 1], count)
  }
}

pub spec fn have_the_same_moves(rounds: [Round], others: [Round]) -> Bool {
  rounds.size == others.size and every i, round in rounds { round.move == others[i].move }
}

// The shopper's moves decide all the rest, which is why a saved day needs nothing else.
pub proof fn moves_decide_the_rounds(
  prices: Prices,
  start: Standing,
  rounds: [Round],
  others: [Round],
) {
  require replay(prices, start, rounds) is not none and replay(prices, start, others) is not none
  require have_the_same_moves(rounds, others)
  claim rounds == others

  if rounds.size > 0 {
    moves_decide_the_rounds(prices, start, rounds[..rounds.size - 1], others[..others.size - 1])
  }
}
