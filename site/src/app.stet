import icons { Icon }
import site
import widgets/shortcuts
import widgets/toasts
import ./bookkeeping
import ./day { Day, Visit }
import ./market { MarketNumber }
import ./safekeeping
import ./saving
import ./shopping
import ./views/basket { Basket }
import ./views/clicks { is_first_click, is_for_this_tab }
import ./views/closing { Closing }
import ./views/counter { Counter }
import ./views/deal { Deal }
import ./views/help { Help }
import ./views/keys
import ./views/ledger { Ledger }
import ./views/scene { Scene }
import ./views/standing { Standing }
import ./views/warning { Warning }

const config = site.Config { base: "./" }

// Nothing is paid for by the second half of a double click. The only other way to pay is to resume
// a saved day.
claim before shopping.pay() { is_first_click returned true }
claim never uses Day.pay except [shopping.pay, saving.resume]

// The count of tries is set only from a saved day, and so is a take-back that takes nothing back.
claim never uses Day.restore_tries except [saving.resume]
claim never uses Day.restore_take_back except [saving.resume]

view Page() {
  var listener = shortcuts.Listener()

  fn hear(event: KeyEvent) {
    // A dialog keeps its keys to itself only while something in it has the focus.
    if event.repeat or bookkeeping.is_open or help.is_open { return }
    commands = if shopping.is_haggling { keys.commands } else { keys.commands_at_a_deal }
    if @listener.press(event, commands) is some(chosen) { keys.perform(chosen) }
  }

  <div class="page dark" on.keydown={hear(event)}>
    <header>
      <hgroup>
        <h1>"Meet Me at a Word"</h1>
        <p>
          <span>"Night market no. {shopping.day.market.number}"</span>
          if not shopping.is_today {
            " · " <LinkToToday/>
          } else if shopping.market_to_finish is some(number) {
            " · " <LinkToFinish number={number}/>
          }
        </p>
      </hgroup>
      <Basket/>
      <button class="to-ledger" aria-haspopup="dialog" on.click={bookkeeping.open()}>
        <Icon name={icons.calendar_days}/>"Ledger"
      </button>
      <Help/>
    </header>
    if safekeeping.has_lost_days { <Warning is_at_stall={shopping.day.visit is not none}/> }
    if shopping.day.visit is some(visit) {
      <AtStall key={visit.stall} visit={visit}/>
    } else {
      <Closing purchases={shopping.day.purchases}/>
    }
    if bookkeeping.is_open { <Ledger/> }
    <toasts.ToastList/>
  </div>
}

// Each of these two links brings up the other in its place, so a double click would come right
// back.
view LinkToToday() {
  claim never uses Storage.set

  fn follow(event: PointerEvent) {
    if not is_first_click(event) { return event.prevent_default() }

    // After midnight, this tab may be at the plain address already, and then the link changes
    // nothing by itself.
    if is_for_this_tab(event) { shopping.open_addressed_market() }
  }

  <a href="./" on.click={follow(event)}>"Go to today’s"</a>
}

view LinkToFinish(number: MarketNumber) {
  claim never uses Storage.set

  <a href="?market={number}" on.click={if not is_first_click(event) { event.prevent_default() }}>
    "Finish market no. {number}"
  </a>
}

view AtStall(visit: Visit) {
  <main class="stall-{visit.stall.name}">
    <div class="booth">
      <Scene visit={visit}/>
      if visit.haggle.price_agreed() is some(price) {
        <Deal visit={visit} price={price}/>
      } else {
        <Counter visit={visit}/>
      }
    </div>
    <Standing visit={visit}/>
  </main>
}
