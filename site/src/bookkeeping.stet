// The ledger's state: whether it's open, at which month, and which days have been worked out.
import time
import worker
import ./calendar { squares_of }
import ./market { date_of }
import ./scores { Reckoning, Scores }
import ./shopping

pub const earliest_month = date_of(1).year_month()
pub live latest_month = date_of(shopping.today).year_month()

pub var is_open = false
var turned_to: time.YearMonth = earliest_month
var scores = Scores()

// The clock may be set back while the ledger is open.
pub live month = if @latest_month < @turned_to { @latest_month } else { @turned_to }
pub live squares = squares_of(@month, shopping.known_days, @scores, shopping.today)

// A day takes about a tenth of a second to work out, so several cores share a month.
const days_at_once = 4

live pending = @squares.filter(square => square.figures() == :pending).map(square => square.market)

task fill_in_figures {
  run while @is_open and not @pending.is_empty()

  claim never uses Storage.set

  while not @pending.is_empty() {
    markets = @pending[..min(@pending.size, days_at_once)]
    days = markets.map(market => (market, shopping.known_days.visits_to(market)))
    answers =
      await all_of(days, ((market, visits)) => await worker.run(() => Reckoning(market, visits)))
    for place, (market, visits) in days {
      // A worker can't be loaded once the device is offline. The page then draws between two days.
      if answers[place] is none { await sleep(20ms) }
      @scores.add(answers[place] else Reckoning(market, visits))
    }
  }
}

pub fn open() {
  claim never uses Storage.set

  shopping.read_calendar()
  (@is_open, @turned_to) = (true, @latest_month)
}

pub fn close() { @is_open = false }

pub fn turn(months: Int) {
  next = @month.plus_months(months) else return
  if earliest_month <= next <= @latest_month { @turned_to = next }
}
