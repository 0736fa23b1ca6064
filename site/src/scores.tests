import ./fixtures { best_moves_at, saved_purchases }

test "a day is flawless only with all its stars, no tip and no second try" {
  var visits = saved_purchases(best_moves_at(59))
  flawless = Score { stars: 15, paid: 70, best: 70, is_flawless: true }
  expect work_out(59, visits) == :scored(flawless)
  if each(true, false) { visits[4].has_tip = true } else { visits[2].tries = 2 }
  expect work_out(59, visits) == :scored(Score { ..flawless, is_flawless: false })
}

test "a day's figures are forgotten if other moves are saved at its market" {
  best = saved_purchases(best_moves_at(59))
  dearer = saved_purchases(["BAND BALD"]) + best[1..]
  var scores = Scores()
  scores.add(Reckoning(59, dearer))
  expect scores.look_up(59, dearer)
    == :scored(Score { stars: 13, paid: 76, best: 70, is_flawless: false })
  expect scores.look_up(59, best) == :pending and scores.look_up(58, dearer) == :pending
}
