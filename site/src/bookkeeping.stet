// The ledger's state: whether it's open, at which month, and which days have been worked out.
import time
import worker
import ./calendar { squares_of }
import ./market { date_of }
import ./scores { Reckoning, Scores }
import ./shopping

pub const earliest_month = date_of(1).year_month()
pub live latest_month = date_of(shopping.today).year_month()

pub var is_open = false
var turned_to: time.YearMonth = earliest_month
var scores = Scores()

// The clock may be set back while the ledger is open.
pub live month = if @latest_month < @turned_to { @latest_month } else { @turned_to }
pub live squares = squares_of(@month, shopping.known_days, @scores, shopping.today)

// A day takes about a tenth of a second to work out, so several cores share a month.
const days_at_once = 4

// A worker's script has to be downloaded, which may fail or never end. So the workers only have a
// head start, and the page does whatever they leave.
const head_start = 1s
var have_workers_failed = false

live pending = @squares.filter(square => square.figures() == :pending).map(square => square.market)
live is_filling_in = @is_open and not @pending.is_empty()

task fill_in_by_workers {
  run while @is_filling_in

  claim never uses Storage.set

  @have_workers_failed = false
  while not @pending.is_empty() and not @have_workers_failed {
    markets = @pending[..min(@pending.size, days_at_once)]
    days = markets.map(market => (market, shopping.known_days.visits_to(market)))
    answers =
      await all_of(days, ((market, visits)) => await worker.run(() => Reckoning(market, visits)))
    @have_workers_failed = answers.any(answer => answer is none)
    for place, (market, visits) in days {
      // A late answer may be for moves that have since been replaced, and worked out again.
      if answers[place] is some(reckoning) and visits == shopping.known_days.visits_to(market) {
        @scores.add(reckoning)
      }
    }
  }
}

// This starts from the end of the month that the workers don't, and draws between two days.
task fill_in_here {
  run while @is_filling_in

  claim never uses Storage.set

  await race(() => await sleep(head_start), () => await until @have_workers_failed)
  loop {
    await sleep(20ms)
    market = @pending.last() else return
    @scores.add(Reckoning(market, shopping.known_days.visits_to(market)))
  }
}

pub fn open() {
  claim never uses Storage.set

  shopping.read_calendar()
  (@is_open, @turned_to) = (true, @latest_month)
}

pub fn close() { @is_open = false }

pub fn turn(months: Int) {
  next = @month.plus_months(months) else return
  if earliest_month <= next <= @latest_month { @turned_to = next }
}
