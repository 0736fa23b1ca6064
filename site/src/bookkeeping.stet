// The ledger's state: whether it's open, and at which month.
import time
import ./calendar { squares_of }
import ./market { date_of }
import ./shopping

pub const earliest_month = date_of(1).year_month()
pub live latest_month = date_of(shopping.today).year_month()

pub var is_open = false
var turned_to: time.YearMonth = earliest_month

// The clock may be set back while the ledger is open.
pub live month = if @latest_month < @turned_to { @latest_month } else { @turned_to }
pub live squares = squares_of(@month, shopping.known_days, shopping.today)

pub fn open() {
  claim never uses Storage.set

  shopping.read_calendar()
  (@is_open, @turned_to) = (true, @latest_month)
}

pub fn close() { @is_open = false }

pub fn turn(months: Int) {
  next = @month.plus_months(months) else return
  if earliest_month <= next <= @latest_month { @turned_to = next }
}
