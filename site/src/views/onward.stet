// What there is to do once the day is over.
import browser
import icons { Icon }
import widgets/toasts
import ../shopping
import ./clicks { is_first_click }

pub view Onward() {
  <div class="row">
    <button class="primary" on.click={copy_result()}>
      <Icon name={icons.clipboard_copy}/>"Copy for a friend"
    </button>
    <button class="end" on.click={if is_first_click(event) { shopping.go_to_another_market() }}>
      <Icon name={icons.tent}/>"Another market"
    </button>
  </div>
}

action copy_result() {
  skip if running

  link = "{window.origin}{window.location.pathname}?market={shopping.receipt.market}"
  streak = shopping.streak_line.map(line => "{line}\n") else ""
  if await Clipboard.write("{shopping.receipt.boast()}\n{streak}{link}") {
    toasts.show("Copied, with a link to this market.", kind: :success)
  } else {
    toasts.show("This browser wouldn’t copy it.", kind: :error)
  }
}
