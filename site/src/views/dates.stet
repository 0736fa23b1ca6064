// The ledger's calendar of one month.
import time
import ../bookkeeping
import ../calendar { Square, in_weeks }
import ../market { Stall }
import ../scores { Figures, stars_a_day }
import ../shopping
import ./clicks { is_for_this_tab }

const weekdays = ["Monday", "Tuesday", "Wednesday", "Thursday", "Friday", "Saturday", "Sunday"]

pub view Dates(squares: List<Square>) {
  <table aria-labelledby="ledger-month">
    <thead>
      <tr>
        for weekday in weekdays {
          <th scope="col" aria-label={weekday}>{weekday.first_bytes(3)}</th>
        }
      </tr>
    </thead>
    <tbody>
      for row, week in in_weeks(squares) key row {
        <tr>
          for column, place in week key column {
            <td>
              if place is some(square) {
                if square.progress == :to_come {
                  <span class="date">"{square.date.day}"</span>
                } else {
                  <DateLink square={square}/>
                }
              }
            </td>
          }
        </tr>
      }
    </tbody>
  </table>
}

view DateLink(square: Square) {
  is_today = square.market == shopping.today

  <a
    href="?market={square.market}"
    class.on-time={square.progress is :finished(false, _)}
    aria-label={spoken(square, is_today)}
    aria-current={if is_today { "date" }}
    on.click={if is_for_this_tab(event) { bookkeeping.close() }}
  >
    <span class="date">"{square.date.day}"</span>
    if square.progress is :unfinished(bought) {
      <span class="bought">"{bought} of {Stall.all.size}"</span>
    }
    if square.progress is :finished(is_late, figures) {
      <Rating figures={figures}/>
      if is_late { <span class="stamp late">"late"</span> }
    }
  </a>
}

view Rating(figures: Figures) {
  match figures {
    :pending => <span>"…"</span>
    :no_receipt => <span class="stamp">"no receipt"</span>
    :scored(score) => {
      <span class="stars"><i>"★"</i><b>"{score.stars}"</b>"/{stars_a_day}"</span>
      if score.is_flawless { <span class="stamp flawless">"flawless"</span> }
    }
  }
}

fn spoken(square: Square, is_today: Bool) -> Text {
  var parts: List<Text> = ["{square.date.day} {time.month_names[square.date.month - 1]}"]
  if is_today { parts.push("today") }
  if square.progress is :unfinished(bought) { parts.push("{bought} of {Stall.all.size} bought") }
  if square.progress is :finished(is_late, figures) {
    parts.push(match figures {
      :pending => "finished"
      :no_receipt => "finished, no receipt"
      :scored(score) => "{score.stars} of {stars_a_day} stars"
    })

    if figures is :scored(score) and score.is_flawless { parts.push("flawless") }
    if is_late { parts.push("late") }
  }

  parts.join(", ")
}
