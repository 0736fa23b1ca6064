import ./fixtures { Step, Steps, best_moves, play_all, take_step }

test "nothing is paid for without a deal, or paid for twice" {
  var day = Day(8)
  day.pay()
  expect day.purchases.is_empty()
  play_all(edit day, best_moves[0])
  day.pay()
  day.pay()
  expect day.purchases.size == 1 and day.visit?.stall == :teapot
}

test "starting over restores the opening, and counts as a try only after a move" {
  var day = Day(8)
  day.start_over()
  expect day.visit?.tries == 1
  play_all(edit day, "walk BAND")
  day.start_over()
  expect day.visit?.tries == 2 and day.visit?.haggle == day.market.openings[0]
}

test "the day ends after the fifth stall" {
  var day = Day(8)
  for moves in best_moves {
    play_all(edit day, moves)
    day.pay()
  }

  expect day.visit is none and day.purchases.size == 5
  expect day.play(:walk_away) fails Refusal.already_agreed
}

test "taking back leaves the haggle exactly as it was before any move" (
  market: MarketNumber,
  steps: Steps,
) {
  set_time_limit(120s)
  var day = Day(market)
  for step in steps {
    before = day.visit else break
    take_step(edit day, step)
    if day.visit?.haggle.rounds.size != before.haggle.rounds.size + 1 { continue }
    var undone = copy day
    expect undone.take_back() == not before.has_taken_back
    expect undone.visit
      == if before.has_taken_back { day.visit } else { Visit { ..before, has_taken_back: true } }
  }
}

test "one move is taken back at a stall, however often it's started over" {
  var day = Day(8)
  play_all(edit day, "BAND BARD walk")
  expect day.take_back()
  if each(false, true) {
    day.start_over()
    play_all(edit day, "BAND")
  }

  before = copy day
  expect not day.take_back() and day == before
}

test "the next stall has one take-back, whether or not the last was used" {
  var day = Day(8)
  if each(false, true) {
    play_all(edit day, "walk")
    expect day.take_back()
  }

  play_all(edit day, best_moves[0])
  day.pay()
  play_all(edit day, "RAMS walk")
  expect day.take_back() and not day.take_back()
}

test "a tip, a start over and a payment aren't taken back, and trying doesn't use it up" {
  var day = Day(8)
  steps: List<Step> =
    each([], [:take_tip], [:walk, :start_over], [:buy(0)], List.filled(5, :buy(0)))
  for step in steps { take_step(edit day, step) }
  before = copy day
  expect not day.take_back() and day == before
}
