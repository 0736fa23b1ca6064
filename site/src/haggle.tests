import ./fixtures { counting_prices, offer, opening }
import ./neighbors { neighbors_of }
import ./words { spell }

fn standing(haggle: Haggle) -> Text {
  "{spell(haggle.ask)} {spell(haggle.offer)}, gap {haggle.gap}, patience {haggle.patience}"
}

test "the two take turns until they meet, and that word's value is the price" {
  var haggle = opening("GOLD", "SAND", 3)
  haggle.play(offer("BAND"))
  expect standing(haggle) == "BOLD BAND, gap 2, patience 3"
  expect haggle.price_agreed() is none
  haggle.play(offer("BALD"))
  expect standing(haggle) == "BALD BALD, gap 0, patience 3"
  expect haggle.price_agreed() == 10
  expect haggle.play(each(offer("BALL"), Move.walk_away)) fails Refusal.already_agreed
}

test "naming the asking word ends it with no answer" {
  var haggle = opening("GOLD", "BOLD", 0)
  haggle.play(offer("GOLD"))
  expect haggle.rounds == [Round { move: offer("GOLD"), cost: 0, answer: none }]
  expect haggle.price_agreed() == 20
}

test "walking away wins a concession while patience lasts" {
  var haggle = opening("BOLD", "SAND", 1)
  haggle.play(:walk_away)
  expect standing(haggle) == "BOND SAND, gap 2, patience 0"
  expect haggle.play(:walk_away) fails Refusal.out_of_patience
}

test "a step sideways takes one patience, and a step back takes two" {
  var haggle = opening("BOND", "SAND", 3)
  haggle.play(offer("LAND"))
  expect standing(haggle) == "BAND LAND, gap 1, patience 2"
  haggle.play(offer("LANK"))
  expect standing(haggle) == "LAND LANK, gap 1, patience 0"
  expect haggle.play(offer(each("LANE", "SANK"))) fails Refusal.out_of_patience
}

test "an offer has to change exactly one letter" {
  var haggle = opening("GOLD", "SAND", 3)
  expect haggle.play(offer(each("SAND", "BOND", "GOLD"))) fails Refusal.not_one_letter
}

test "a shopper can always reach a deal, even with no patience left" (ask: Word, first: Word) {
  var haggle = Haggle.open(counting_prices, ask, first, 0) else panic("there's no ladder")
  while not haggle.is_agreed() {
    to_ask = Ladders.to(haggle.ask)
    nearest = neighbors_of(haggle.offer).min_by(word => to_ask.steps_from(word) else 99)
    haggle.play(:offer(nearest else panic("there's no step")))
  }
}
