// The receipt, as a slip of paper.
import ../prices { Prices }
import ../receipt { Line, Receipt }
import ../words { Word, letters, spell }
import ./deal { Stars }

pub view Slip(receipt: Receipt, prices: Prices, streak: Text?) {
  <section class="slip" aria-label="Receipt" tabindex="-1" autofocus>
    <h2>"Receipt"</h2>
    <p>"Night market no. {receipt.market}"</p>
    <ol>
      for line in receipt.lines { <Item line={line} prices={prices}/> }
    </ol>
    <div class="totals">
      <div class="total"><Amount label="Total paid" coins={receipt.paid}/></div>
      <Amount label="First asked" coins={receipt.asked}/>
      <Amount
        label={if receipt.paid <= receipt.asked { "Haggled off" } else { "Haggled up" }}
        coins={(receipt.asked - receipt.paid).abs()}
      />
      <Amount label="Best possible" coins={receipt.best}/>
    </div>
    if streak is some(line) { <p class="streak">{line}</p> }
    <p class="thanks">
      if receipt.paid == receipt.best {
        "Please never come back."
      } else {
        "Thank you! No refunds."
      }
    </p>
  </section>
}

view Item(line: Line, prices: Prices) {
  <li>
    <b><Amount label="{line.stall.item} at {spell(line.agreed)}" coins={line.paid}/></b>
    <div class="working">
      <span>{letter_sum(line.agreed, prices)}</span><Stars rating={line.verdict()}/>
    </div>
    <small>
      "Asked {spell(line.ask)} {line.asked}, best {line.best}"
      if not line.help().is_empty() { ", {line.help()}" }
    </small>
  </li>
}

view Amount(label: Str, coins: Int) {
  <span class="amount"><span>{label}</span><i></i><span>"{coins}"</span></span>
}

fn letter_sum(word: Word, prices: Prices) -> Text {
  letters(word).map(letter => "{Char(letter)}{prices.of_letter(letter)}").join(" + ")
}
