// Which days were on time, and how many in a row. This goes by what was saved, and resumes nothing,
// so that years of days are quick to count.
import ./market { Market, MarketNumber }
import ./saving { Diary, Entry, SavedVisit, is_begun, is_finished }

// An open day isn't finished, but can still be on time.
pub type Outcome = on_time | open | missed

pub fn outcome(entry: Entry, market: MarketNumber, today: MarketNumber) -> Outcome {
  // Today's date has no say in whether a finished day was on time.
  claim (result == :on_time) == (is_finished(entry.visits) and not entry.is_late)

  if entry.is_late { return :missed }
  if is_finished(entry.visits) { return :on_time }
  days_of_grace = if is_begun(entry.visits) { 1 } else { 0 }
  if today - market <= days_of_grace { :open } else { :missed }
}

// A day is missed just when it can no longer be on time: no later step brings it back, and any
// other day would be on time if it were finished today.
pub proof fn missed_means_too_late(
  entry: Entry,
  visits: List<SavedVisit>,
  market: MarketNumber,
  today: MarketNumber,
  later: MarketNumber,
) {
  claim if outcome(entry, market, today) == :missed and later >= today {
    outcome(entry, market, later) == :missed
      and outcome(entry.after_step(visits, market, later), market, later) == :missed
  }

  claim if outcome(entry, market, today) != :missed and is_finished(visits) {
    outcome(entry.after_step(visits, market, today), market, today) == :on_time
  }
}

pub data Streaks { current: Size, longest: Size }

pub fn Streaks.new(diary: Diary, today: MarketNumber) -> Streaks {
  claim never uses Market.new
  claim any first in 1..=today + 1 { is_unbroken_run(diary, today, first, result.current) }
  claim any first in 1..=today + 1 { is_run(diary, today, first, result.longest) }
  claim every first in 1..=today {
    every length in 0..=today {
      (not is_unbroken_run(diary, today, first, length) or length <= result.current)
        and (not is_run(diary, today, first, length) or length <= result.longest)
    }
  }

  var run: Size = 0, current: Size = 0, longest: Size = 0
  for market in 1..=today {
    match outcome(diary.entry_at(market), market, today) {
      :on_time => run += 1
      :open => run = 0
      :missed => (run, current) = (0, 0)
    }

    (current, longest) = (max(current, run), max(longest, run))
  }

  Streaks { current, longest }
}

// These consecutive days have all come, and were all on time.
spec fn is_run(diary: Diary, today: MarketNumber, first: Int, length: Int) -> Bool {
  first + length <= today + 1 and every market in 1..=today {
    if first <= market < first + length {
      outcome(diary.entry_at(market), market, today) == :on_time
    }
  }
}

// A run that no missed day comes after.
spec fn is_unbroken_run(diary: Diary, today: MarketNumber, first: Int, length: Int) -> Bool {
  is_run(diary, today, first, length) and every market in 1..=today {
    if market >= first { outcome(diary.entry_at(market), market, today) != :missed }
  }
}

// The line for today's receipt. One day alone is nothing to boast of.
pub fn Streaks.boast(self) -> Text? {
  if @current >= 2 { "Streak: {@current} days" } else { none }
}
