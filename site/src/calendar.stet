// A month of the ledger: its dates, and how far each one's shopping got, by what was saved.
import time
import ./market { Market, MarketNumber, market_on }
import ./saving { Diary, count_bought, is_begun, is_finished }
import ./streaks { outcome }

pub type Progress = to_come | unplayed | unfinished(bought: Int) | finished(is_late: Bool)

pub fn progress_at(diary: Diary, market: MarketNumber, today: MarketNumber) -> Progress {
  claim (result == :to_come) == (market > today)
  claim (result is :finished(_)) == (market <= today and is_finished(diary.visits_to(market)))

  // The calendar calls late just the finished days that the streak leaves out.
  claim if result is :finished(is_late) {
    is_late == (outcome(diary.entry_at(market), market, today) != :on_time)
  }

  if market > today { return :to_come }
  entry = diary.entry_at(market)
  if is_finished(entry.visits) { return :finished(entry.is_late) }
  if is_begun(entry.visits) { :unfinished(count_bought(entry.visits)) } else { :unplayed }
}

pub data Square { date: time.Date, market: MarketNumber, progress: Progress }

pub fn squares_of(month: time.YearMonth, diary: Diary, today: MarketNumber) -> List<Square> {
  claim never uses Market.new

  month.first_day().through(month.last_day()).map(date => {
    market = market_on(date)
    Square { date, market, progress: progress_at(diary, market, today) }
  })
}

// Weeks run from Monday, and have none in place of another month's dates.
pub fn in_weeks(squares: [Square]) -> List<List<Square?>> {
  var weeks = List<List<Square?>>()
  for square in squares {
    column = square.date.weekday() - 1
    if column == 0 or weeks.is_empty() { weeks.push(List.filled(7, none)) }
    weeks[weeks.size - 1][column] = square
  }

  weeks
}
