import ./day { Day }
import ./fixtures { Steps, take_step }
import ./market { MarketNumber }
import ./words { is_step }

fn check_ladder(opening: Haggle, haggle: Haggle) {
  ladder = rungs_of(opening, haggle)
  named = ladder.filter_map(rung => rung)
  expect named.first()?.word == opening.ask and named.last()?.word == opening.offer
  expect named.last_where(rung => rung.side != :shopper)?.word == haggle.ask
  expect named.first_where(rung => rung.side != :merchant)?.word == haggle.offer
  expect named.count(rung => rung.side == :both) == Int(haggle.is_agreed())
  expect named.sum(rung => rung.tea) == opening.patience - haggle.patience
  expect named.map(rung => rung.round).max() == haggle.rounds.size
  expect ladder.size - named.size == if haggle.is_agreed() { 0 } else { haggle.gap - 1 }

  walks = haggle.rounds.filter(round => round.move == :walk_away)
  walked = named.filter(rung => rung.is_walked)
  expect walked.map(rung => some(rung.word)) == walks.map(round => round.answer)
  expect walked.all(rung => rung.side != :shopper and rung.tea > 0)
  for index in 1..ladder.size {
    if ladder[index - 1] is some(above) and ladder[index] is some(below) {
      expect is_step(above.word, below.word)
    }
  }
}

test "the ladder joins the opening words a letter at a time, and shows all the tea spent" (
  market: MarketNumber,
  steps: Steps,
) {
  set_time_limit(120s)
  var day = Day(market)
  for step in steps {
    take_step(edit day, step)
    visit = day.visit else break
    check_ladder(visit.opening, visit.haggle)
    check_ladder(visit.opening, visit.best)
  }
}
