// Which days were on time, and how many in a row. This goes by what was saved, and resumes nothing,
// so that years of days are quick to count.
import ./market { Market, MarketNumber }
import ./saving { Diary, Entry, SavedVisit, is_begun, is_finished }

// An open day isn't finished, but can still be on time.
pub type Outcome = on_time | open | missed

pub fn outcome(entry: Entry, market: MarketNumber, today: MarketNumber) -> Outcome {
  // Today's date has no say in whether a finished day was on time.
  claim (result == :on_time) == (is_finished(entry.visits) and not entry.is_late)

  if entry.is_late { return :missed }
  if is_finished(entry.visits) { return :on_time }
  days_of_grace = if is_begun(entry.visits) { 1 } else { 0 }
  if today - market <= days_of_grace { :open } else { :missed }
}

// A day is missed just when it can no longer be on time: no later step brings it back, and any
// other day would be on time if it were finished today.
pub proof fn missed_means_too_late(
  entry: Entry,
  visits: List<SavedVisit>,
  market: MarketNumber,
  today: MarketNumber,
  later: MarketNumber,
) {
  claim if outcome(entry, market, today) == :missed and later >= today {
    outcome(entry, market, later) == :missed
      and outcome(entry.after_step(visits, market, later), market, later) == :missed
  }

  claim if outcome(entry, market, today) != :missed and is_finished(visits) {
    outcome(entry.after_step(visits, market, today), market, today) == :on_time
  }
}

pub data Streaks { current: Size, longest: Size }

pub fn Streaks.new(diary: Diary, today: MarketNumber) -> Streaks {
  claim never uses Market.new
  claim is_longest_run(outcomes_until(diary, today), today, result.longest)
  claim is_streak(outcomes_until(diary, today), today, result.current)

  days = outcomes_until(diary, today)
  var run: Size = 0, current: Size = 0, longest: Size = 0
  for place, day in days {
    invariant run <= place and is_run(days, place - run, place)
    invariant run == place or days[place - run - 1] != :on_time
    invariant is_longest_run(days, place, longest)
    invariant is_streak(days, place, current)

    match day {
      :on_time => run += 1
      :open => run = 0
      :missed => (run, current) = (0, 0)
    }

    (current, longest) = (max(current, run), max(longest, run))
  }

  Streaks { current, longest }
}

// Each day's outcome, from the first market's to today's.
fn outcomes_until(diary: Diary, today: MarketNumber) -> List<Outcome> {
  claim result.size == today
  claim every place, day in result { day == outcome(diary.entry_at(place + 1), place + 1, today) }

  List.filled_by(today, place => outcome(diary.entry_at(place + 1), place + 1, today))
}

// The first `count` days have a run of this length, and none that's longer.
spec fn is_longest_run(days: [Outcome], count: Int, length: Int) -> Bool {
  (any from in 0..=count - length { is_run(days, from, from + length) })
    and every from in 0..count {
      every to in from..=count {
        if is_run(days, from, to) { to - from <= length }
      }
    }
}

// The same, of just the runs that no missed day comes after.
spec fn is_streak(days: [Outcome], count: Int, length: Int) -> Bool {
  (any from in 0..=count - length {
    is_run(days, from, from + length) and none_missed(days, from, count)
  })
    and every from in 0..count {
      every to in from..=count {
        if is_run(days, from, to) and none_missed(days, from, count) { to - from <= length }
      }
    }
}

spec fn is_run(days: [Outcome], from: Int, to: Int) -> Bool {
  every place in from..to { days.get(place) == :on_time }
}

spec fn none_missed(days: [Outcome], from: Int, to: Int) -> Bool {
  every place in from..to { days.get(place) != :missed }
}

// The line for today's receipt. One day alone is nothing to boast of.
pub fn Streaks.boast(self) -> Text? {
  if @current >= 2 { "Streak: {@current} days" } else { none }
}
