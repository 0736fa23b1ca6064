import ./market { date_of }

fn weeks_around(today: MarketNumber) -> List<Text> {
  weeks = in_weeks(squares_of(date_of(today).year_month(), Diary {}, today))
  weeks.map(week => week.map(square => square.map(it => "{it.date.day}") else "-").join(" "))
}

test "a month has four to six weeks, from Monday" {
  (january, february, may) = (weeks_around(31), weeks_around(32), weeks_around(121))
  expect january.size == 5 and january[0] == "- - - - 1 2 3"
  expect february.size == 4 and february[3] == "22 23 24 25 26 27 28"
  expect may.size == 6 and may[5] == "31 - - - - - -"
  expect weeks_around(365 + 60)[4] == "28 29 - - - - -"
}
