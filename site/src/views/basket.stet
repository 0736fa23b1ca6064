// The day's shopping list, with the price of each thing that's been bought.
import ../market { Stall }
import ../shopping
import ./wares { WareIcon }

pub view Basket() {
  <ol class="basket" aria-label="Shopping list">
    for place, stall in Stall.all key stall {
      line = shopping.receipt.lines.get(place)
      <li
        class.bought={line is not none}
        aria-current={if shopping.day.visit?.stall == stall { "step" }}
      >
        <WareIcon stall={stall}/>
        if line is some(bought) { <b>"{bought.paid}"</b> }
      </li>
    }
  </ol>
}
