import ./fixtures { offer, opening }
import ./ladders { Ladders }
import ./market { Market }
import ./merchant { concession }
import ./neighbors { neighbors_of }

// Tries every move by the real rules, and remembers nothing.
fn lowest_price_slowly(haggle: Haggle) -> Int {
  if haggle.price_agreed() is some(price) { return price }
  var lowest = Int.max_value()
  for move in neighbors_of(haggle.offer).map(word => Move.offer(word)) + [:walk_away] {
    var next = copy haggle
    next.play(move) catch _ { continue }
    lowest = min(lowest, lowest_price_slowly(next))
  }

  lowest
}

test "with no patience, the best way from SAND to GOLD is by BAND and BALD" {
  best = best_ending(opening("GOLD", "SAND", 0))
  expect best.rounds.map(round => round.move) == [offer("BAND"), offer("BALD")]
  expect best.price_agreed() == 10
}

test "a haggle that's over is its own best ending" {
  expect best_ending(opening("GOLD", "GOLD", 3)).rounds.is_empty()
}

test "the search finds the price that trying everything does" {
  (ask, first_offer) = each(("GOLD", "SAND"), ("RUBY", "DUST"), ("MOON", "WORM"), ("STAR", "TWIG"))
  start = opening(ask, first_offer, each(0..=2))
  expect best_ending(start).price_agreed() == lowest_price_slowly(start)
}

// Trying every move takes too long at three or four glasses of tea, so this remembers its answers.
// Unlike the search, it goes depth first, measures from the offer and asks the real merchant.
type PlainSearch {
  prices: Prices,
  ladders: Map<Word, Ladders> = Map(),
  known: Map<Standing, (Int, Int)> = Map(),
}

// The lowest price, and the fewest moves that reach it.
fn PlainSearch.best_from(edit self, now: Standing) -> (Int, Int) {
  if now.ask == now.offer { return (@prices.of_word(now.ask), 0) }
  if @known.get(now) is some(answer) { return answer }

  var best = (Int.max_value(), 0)
  gap = @gap(now.ask, now.offer)

  // Walking away is like offering the same word again: it's no closer, and costs one glass.
  for word in neighbors_of(now.offer) + [now.offer] {
    patience = now.patience - (@gap(now.ask, word) - gap + 1)
    if patience < 0 { continue }
    ask = if word == now.ask { word } else { concession(@prices, @ladders[word], now.ask) }
    (price, moves) = @best_from(Standing { ask, offer: word, patience })
    if (price, moves + 1) < best { best = (price, moves + 1) }
  }

  @known[now] = best
  best
}

fn PlainSearch.gap(edit self, ask: Word, word: Word) -> Int {
  if not @ladders.has(word) { @ladders[word] = Ladders.to(word) }
  @ladders[word].steps_from(ask) else panic("there's no ladder")
}

test "at real stalls, the search finds the lowest price in the fewest moves" {
  set_time_limit(120s)
  for start in Market(each(1, 8, 61, 100, 654_321)).openings {
    var plain = PlainSearch { prices: start.prices }
    best = best_ending(start)
    expect (start.prices.of_word(best.ask), best.rounds.size) == plain.best_from(start.standing())
  }
}
