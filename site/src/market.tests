import codec
import sha256 { Sha256 }
import ./bargains { best_ending }
import ./words { spell }

fn opening_words(market: Market) -> List<Text> {
  market.openings.map(haggle => "{spell(haggle.ask)} {spell(haggle.offer)}")
}

expect market_on(time.Date { year: 2027, month: 1, day: 8 }) == 8
expect market_on(time.Date { year: 2028, month: 1, day: 1 }) == 366
expect market_on(time.Date { year: 1999, month: 12, day: 31 }) == 1

// Links and saved days rely on a number always giving the same market.
test "market 8 doesn't change" {
  expect opening_words(Market(8))
    == ["GOLD SAND", "PONY RAGS", "MOON OATS", "SILK SPUD", "SHIP SALT"]
  expect Market(8).openings[0].prices.posted
    == [1, 8, 7, 1, 8, 7, 7, 4, 5, 3, 9, 9, 2, 8, 6, 9, 5, 1, 6, 2, 3, 3, 4, 6, 4, 2]
}

fn fingerprint(numbers: [Int]) -> Text {
  var hash = Sha256()
  for number in numbers {
    market = Market(number)
    posted = market.prices().posted.map(price => "{price}").join("")
    hash.add("{posted} {opening_words(market).join(" ")}\n")
  }

  codec.hex(hash.digest()[..8])
}

// In each of these, the first layout with a fair markup has a merchant who can't be beaten down.
const once_unbeatable: List<Int> = [
  61, 185, 331, 415, 618, 791, 874, 918, 1244, 1287, 1574, 1638, 1852, 2165, 2523, 2713, 2819, 2882,
  2924,
]

test "the first year's markets don't change" {
  set_time_limit(120s)
  year = List.filled_by(365, day => day + 1)
  expect fingerprint(year.filter(number => not once_unbeatable.has(number))) == "cf142113d3c445d8"
}

test "markets that are centuries away don't change" {
  numbers = List.filled_by(30, step => 100_000 + 30_000 * step) + [Int.max_value()]
  expect fingerprint(numbers) == "5a7341cd415bdc2d"
}

test "the markets that were laid out again don't change" {
  expect opening_words(Market(61))
    == ["GOLD SAND", "PONY DUST", "SOUL CLAY", "SILK SPUD", "LOOT TWIG"]
  expect fingerprint(once_unbeatable) == "54ab4ef89af2b10e"
}

test "every market has five different haggles, on one list of prices" (number: MarketNumber) {
  market = Market(number)
  expect opening_words(market)[0] == "GOLD SAND"
  expect market.openings.map(haggle => haggle.gap) == [4, 5, 5, 6, 7]
  expect market.openings.map(haggle => haggle.patience) == [3, 2, 4, 3, 4]
  expect Set.of(market.openings.map(haggle => haggle.offer)).size == 5
  expect market.openings.all(haggle => haggle.prices == market.openings[0].prices)
}

test "a merchant opens above the shopper's offer" (number: MarketNumber) {
  for haggle in Market(number).openings {
    expect markup(haggle.prices, haggle.ask, haggle.offer) > 0
  }
}

test "every merchant in the first month can be beaten down" {
  for haggle in Market(each(1..=31)).openings {
    expect markup(haggle.prices, haggle.ask, best_ending(haggle).ask) > 0
  }
}

test "a market is laid out again if one of its merchants can't be beaten down" {
  for haggle in Market(each(once_unbeatable)).openings {
    expect markup(haggle.prices, haggle.ask, best_ending(haggle).ask) > 0
  }
}

test "market 100 has a markup at every stall, though its first prices don't" {
  expect Market(100).openings.all(haggle => markup(haggle.prices, haggle.ask, haggle.offer) >= 6)
}
