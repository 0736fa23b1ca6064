import ./fixtures { offer, opening }
import ./merchant { concession }

// Tries every move by the real rules, and remembers nothing.
fn lowest_price_slowly(haggle: Haggle) -> Int {
  if haggle.price_agreed() is some(price) { return price }
  var lowest = Int.max_value()
  for move in neighbors_of(haggle.offer).map(word => Move.offer(word)) + [:walk_away] {
    var next = copy haggle
    next.play(move) catch _ { continue }
    lowest = min(lowest, lowest_price_slowly(next))
  }

  lowest
}

test "with no patience, the best way from SAND to GOLD is by BAND and BALD" {
  best = best_ending(opening("GOLD", "SAND", 0))
  expect best.rounds.map(round => round.move) == [offer("BAND"), offer("BALD")]
  expect best.price_agreed() == 10
}

test "a haggle that's over is its own best ending" {
  expect best_ending(opening("GOLD", "GOLD", 3)).rounds.is_empty()
}

test "the search finds the price that trying everything does" {
  (ask, first_offer) = each(("GOLD", "SAND"), ("RUBY", "DUST"), ("MOON", "WORM"), ("STAR", "TWIG"))
  start = opening(ask, first_offer, each(0..=2))
  expect best_ending(start).price_agreed() == lowest_price_slowly(start)
}

test "the search predicts the merchant's answer" (prices: Prices, ask: Word, word: Word) {
  answer = if ask == word { ask } else { concession(prices, Ladders.to(word), ask) }
  expect predict_answer(prices, Ladders.to(ask), word) == answer
}
