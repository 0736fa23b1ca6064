// The ledger: the streaks, a calendar of the shopper's days, and the month's totals.
import icons { Icon }
import time
import widgets/dialog
import ../bookkeeping
import ../calendar { Square, totals_of }
import ../shopping
import ./dates { Dates }

pub view Ledger() {
  claim never uses Storage.set

  <dialog.Dialog class="ledger light" aria-label="Ledger" on.close={bookkeeping.close()}>
    <div class="title">
      <h2 tabindex="-1" autofocus>"Ledger"</h2>
      <button class="plain" aria-label="Close" on.click={bookkeeping.close()}>
        <Icon name={icons.x}/>
      </button>
    </div>
    <dl class="streaks">
      <Streak label="Streak" days={shopping.streaks.current}/>
      <Streak label="Longest streak" days={shopping.streaks.longest}/>
    </dl>
    <Months month={bookkeeping.month}/>
    <Dates squares={bookkeeping.squares}/>
    <MonthTotals squares={bookkeeping.squares}/>
  </dialog.Dialog>
}

view Streak(label: Str, days: Int) {
  <div><dt>{label}</dt><dd>{days.with_noun("day", "days")}</dd></div>
}

// A button that was really disabled would drop the focus, on turning to the first or last month.
view Months(month: time.YearMonth) {
  <div class="months">
    <button
      class="plain"
      aria-label="Previous month"
      aria-disabled={month == bookkeeping.earliest_month}
      on.click={bookkeeping.turn(-1)}
    >
      <Icon name={icons.chevron_left}/>
    </button>
    <h3 id="ledger-month" aria-live="polite">"{time.month_names[month.month - 1]} {month.year}"</h3>
    <button
      class="plain"
      aria-label="Next month"
      aria-disabled={month == bookkeeping.latest_month}
      on.click={bookkeeping.turn(1)}
    >
      <Icon name={icons.chevron_right}/>
    </button>
  </div>
}

view MonthTotals(squares: List<Square>) {
  totals = totals_of(squares)
  lost = squares.count(square => square.figures() == :no_receipt)

  <dl class="sums" aria-label="The month’s totals" aria-busy={totals is none}>
    <Sum label="Days finished" figure="{squares.count(square => square.figures() is not none)}"/>
    <Sum label="Stars" figure={totals.map(it => "{it.stars} of {it.most_stars}")}/>
    <Sum label="Coins paid" figure={totals.map(it => "{it.paid}")}/>
    <Sum label="Best possible" figure={totals.map(it => "{it.best}")}/>
  </dl>
  if lost > 0 {
    <small>"Stars and coins leave out {lost.with_noun("day", "days")} with no receipt."</small>
  }
}

view Sum(label: Str, figure: Text?) {
  <div><dt>{label}</dt><dd>{figure else "…"}</dd></div>
}
