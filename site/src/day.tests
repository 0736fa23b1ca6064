import ./fixtures { best_moves, play_all }

test "nothing is paid for without a deal, or paid for twice" {
  var day = Day(8)
  day.pay()
  expect day.purchases.is_empty()
  play_all(edit day, best_moves[0])
  day.pay()
  day.pay()
  expect day.purchases.size == 1 and day.visit?.stall == :teapot
}

test "starting over restores the opening, and counts as a try only after a move" {
  var day = Day(8)
  day.start_over()
  expect day.visit?.tries == 1
  play_all(edit day, "walk BAND")
  day.start_over()
  expect day.visit?.tries == 2 and day.visit?.haggle == day.market.openings[0]
}

test "the day ends after the fifth stall" {
  var day = Day(8)
  for moves in best_moves {
    play_all(edit day, moves)
    day.pay()
  }

  expect day.visit is none and day.purchases.size == 5
  expect day.play(:walk_away) fails Refusal.already_agreed
}
