// A haggle as one ladder, with the merchant's words coming down it and the shopper's going up.
import ./haggle { Haggle }
import ./words { Word }

pub type Side = merchant | shopper | both

// `round` is when the word was named, counting from 1, or 0 for an opening word. `tea` is the
// patience that was spent to get it named, and `is_walked` says that the merchant named it because
// the shopper walked away.
pub data Rung { side: Side, word: Word, round: Size = 0, tea: Size = 0, is_walked: Bool = false }

// The ladder from top to bottom, with none for each rung that nobody has reached yet.
pub fn rungs_of(opening: Haggle, haggle: Haggle) -> List<Rung?> {
  var upper = asks(opening, haggle)
  var lower = offers(opening, haggle)
  var middle = List<Rung?>.filled(max(haggle.gap - 1, 0), none)
  if haggle.is_agreed() and upper.pop() is some(ask) and lower.pop() is some(offer) {
    middle.push(Rung {
      side: :both,
      word: ask.word,
      round: haggle.rounds.size,
      tea: ask.tea + offer.tea,
      is_walked: ask.is_walked,
    })
  }

  upper.map(rung => some(rung)) + middle + lower.reversed().map(rung => some(rung))
}

fn asks(opening: Haggle, haggle: Haggle) -> List<Rung> {
  var rungs: List<Rung> = [Rung { side: :merchant, word: opening.ask }]
  for index, round in haggle.rounds {
    word = round.answer else continue
    is_walked = round.move is :walk_away
    tea = if is_walked { round.cost } else { 0 }
    rungs.push(Rung { side: :merchant, word, round: index + 1, tea, is_walked })
  }

  rungs
}

fn offers(opening: Haggle, haggle: Haggle) -> List<Rung> {
  var rungs: List<Rung> = [Rung { side: :shopper, word: opening.offer }]
  for index, round in haggle.rounds {
    :offer(word) = round.move else continue
    rungs.push(Rung { side: :shopper, word, round: index + 1, tea: round.cost })
  }

  rungs
}
