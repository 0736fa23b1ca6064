// The ledger's state: whether it's open, at which month, and which days have been worked out.
import time
import worker
import ./calendar { squares_of }
import ./market { date_of }
import ./scores { Reckoning, Scores }
import ./shopping

pub const earliest_month = date_of(1).year_month()
pub live latest_month = date_of(shopping.today).year_month()

pub var is_open = false
var turned_to: time.YearMonth = earliest_month
var scores = Scores()

// The clock may be set back while the ledger is open.
pub live month = if @latest_month < @turned_to { @latest_month } else { @turned_to }
pub live squares = squares_of(@month, shopping.known_days, @scores, shopping.today)

live next_pending = @squares.first_where(square => square.figures() == :pending)?.market

task fill_in_figures {
  run while @is_open and @next_pending is not none

  claim never uses Storage.set

  while @next_pending is some(market) {
    visits = shopping.known_days.visits_to(market)
    if await worker.run(() => Reckoning(market, visits)) is some(reckoning) {
      @scores.add(reckoning)
    } else {
      // A worker can't be loaded once the device is offline. The page draws between two days.
      await sleep(20ms)
      @scores.add(Reckoning(market, visits))
    }
  }
}

pub fn open() {
  claim never uses Storage.set

  shopping.read_calendar()
  (@is_open, @turned_to) = (true, @latest_month)
}

pub fn close() { @is_open = false }

pub fn turn(months: Int) {
  next = @month.plus_months(months) else return
  if earliest_month <= next <= @latest_month { @turned_to = next }
}
