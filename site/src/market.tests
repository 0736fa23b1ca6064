import ./bargains { best_ending }
import ./words { spell }

fn opening_words(market: Market) -> List<Text> {
  market.openings.map(haggle => "{spell(haggle.ask)} {spell(haggle.offer)}")
}

expect market_on(time.Date { year: 2027, month: 1, day: 8 }) == 8
expect market_on(time.Date { year: 2028, month: 1, day: 1 }) == 366
expect market_on(time.Date { year: 1999, month: 12, day: 31 }) == 1

// Links and saved days rely on a number always giving the same market.
test "market 8 doesn't change" {
  expect opening_words(Market(8))
    == ["GOLD SAND", "PONY RAGS", "MOON OATS", "SILK SPUD", "SHIP SALT"]
  expect Market(8).openings[0].prices.posted
    == [1, 8, 7, 1, 8, 7, 7, 4, 5, 3, 9, 9, 2, 8, 6, 9, 5, 1, 6, 2, 3, 3, 4, 6, 4, 2]
}

test "every market has five different haggles, on one list of prices" (number: MarketNumber) {
  market = Market(number)
  expect opening_words(market)[0] == "GOLD SAND"
  expect market.openings.map(haggle => haggle.gap) == [4, 5, 5, 6, 7]
  expect market.openings.map(haggle => haggle.patience) == [3, 2, 4, 3, 4]
  expect Set.of(market.openings.map(haggle => haggle.offer)).size == 5
  expect market.openings.all(haggle => haggle.prices == market.openings[0].prices)
}

test "a merchant opens above the shopper's offer" (number: MarketNumber) {
  for haggle in Market(number).openings {
    expect markup(haggle.prices, haggle.ask, haggle.offer) > 0
  }
}

test "every merchant in the first month can be beaten down" {
  for haggle in Market(each(1..=31)).openings {
    expect markup(haggle.prices, haggle.ask, best_ending(haggle).ask) > 0
  }
}

test "market 100 has a markup at every stall, though its first prices don't" {
  expect Market(100).openings.all(haggle => markup(haggle.prices, haggle.ask, haggle.offer) >= 6)
}
