import ./fixtures { best_moves_at, saved_purchases }
import ./market { date_of }
import ./scores { Reckoning }

fn weeks_around(today: MarketNumber) -> List<Text> {
  weeks = in_weeks(squares_of(date_of(today).year_month(), Diary {}, Scores(), today))
  weeks.map(week => week.map(square => square.map(it => "{it.date.day}") else "-").join(" "))
}

test "a month has four to six weeks, from Monday" {
  (january, february, may) = (weeks_around(31), weeks_around(32), weeks_around(121))
  expect january.size == 5 and january[0] == "- - - - 1 2 3"
  expect february.size == 4 and february[3] == "22 23 24 25 26 27 28"
  expect may.size == 6 and may[5] == "31 - - - - - -"
  expect weeks_around(365 + 60)[4] == "28 29 - - - - -"
}

test "a month has no totals until all its finished days are worked out" {
  var diary = Diary {}, scores = Scores()
  february = date_of(58).year_month()
  for market in 58..=60 {
    diary.markets[market] = saved_purchases(best_moves_at(market))
  }

  for market in 58..=59 {
    expect totals_of(squares_of(february, diary, scores, 60)) is none
    scores.add(Reckoning(market, diary.visits_to(market)))
  }

  expect totals_of(squares_of(february, diary, scores, 60))
    == Totals { stars: 30, most_stars: 30, paid: 136, best: 136 }
  expect totals_of(squares_of(february, diary, scores, 58))?.paid == 66
}
