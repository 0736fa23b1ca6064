// A month of the ledger: its dates, how far each one's shopping got, and what it all came to.
import time
import ./market { Market, MarketNumber, market_on }
import ./saving { Diary, count_bought, is_begun, is_finished }
import ./scores { Figures, Score, Scores, stars_a_day, work_out }
import ./streaks { outcome }

pub type Progress =
  | to_come
  | unplayed
  | unfinished(bought: Int)
  | finished(is_late: Bool, figures: Figures)

// Only the figures need a day to be resumed. The rest goes by what was saved.
fn progress_at(
  diary: Diary,
  scores: Scores,
  market: MarketNumber,
  today: MarketNumber,
) -> Progress {
  claim (result == :to_come) == (market > today)
  claim (result is :finished(_, _)) == (market <= today and is_finished(diary.visits_to(market)))

  claim if result is :finished(_, figures) {
    figures == :pending or figures == work_out(market, diary.visits_to(market))
  }

  // The calendar calls late just the finished days that the streak leaves out.
  claim if result is :finished(is_late, _) {
    is_late == (outcome(diary.entry_at(market), market, today) != :on_time)
  }

  if market > today { return :to_come }
  entry = diary.entry_at(market)
  if is_finished(entry.visits) {
    return :finished(entry.is_late, scores.look_up(market, entry.visits))
  }

  if is_begun(entry.visits) { :unfinished(count_bought(entry.visits)) } else { :unplayed }
}

pub data Square { date: time.Date, market: MarketNumber, progress: Progress }

pub fn squares_of(
  month: time.YearMonth,
  diary: Diary,
  scores: Scores,
  today: MarketNumber,
) -> List<Square> {
  claim never uses Market.new
  claim every square in result {
    square.market == market_on(square.date)
      and square.progress == progress_at(diary, scores, square.market, today)
  }

  month.first_day().through(month.last_day()).map(date => {
    market = market_on(date)
    Square { date, market, progress: progress_at(diary, scores, market, today) }
  })
}

// Weeks run from Monday, and have none in place of another month's dates.
pub fn in_weeks(squares: [Square]) -> List<List<Square?>> {
  var weeks = List<List<Square?>>()
  for square in squares {
    column = square.date.weekday() - 1
    if column == 0 or weeks.is_empty() { weeks.push(List.filled(7, none)) }
    weeks[weeks.size - 1][column] = square
  }

  weeks
}

pub fn Square.figures(self) -> Figures? {
  if @progress is :finished(_, figures) { figures } else { none }
}

spec fn Square.score(self) -> Score? {
  if @figures() is some(:scored(score)) { score } else { none }
}

pub data Totals { stars: Int, most_stars: Int, paid: Int, best: Int }

// There are no totals until every finished day has been worked out, since a part would be wrong.
pub fn totals_of(squares: [Square]) -> Totals? {
  claim (result is none) == any square in squares { square.progress is :finished(_, :pending) }
  claim if result is some(totals) {
    totals.stars == squares.sum(square => square.score()?.stars else 0)
      and totals.most_stars
        == 15 * squares.count(square => square.progress is :finished(_, :scored(_)))
      and totals.paid == squares.sum(square => square.score()?.paid else 0)
      and totals.best == squares.sum(square => square.score()?.best else 0)
  }

  var totals = Totals { stars: 0, most_stars: 0, paid: 0, best: 0 }
  for square in squares {
    if square.figures() == :pending { return none }
    :finished(_, :scored(score)) = square.progress else continue
    totals.stars += score.stars
    totals.most_stars += stars_a_day
    totals.paid += score.paid
    totals.best += score.best
  }

  totals
}
