import icons { Icon }
import widgets/dialog
import widgets/shortcuts
import ./keys { named_commands }

pub var is_open = false

pub view Help() {
  <button on.click={@is_open = true}><Icon name={icons.scroll_text}/>"How to haggle"</button>
  if @is_open {
    <dialog.Dialog class="help" aria-label="How to haggle" on.close={@is_open = false}>
      <h2 tabindex="-1" autofocus>"How to haggle"</h2>
      <Rules/>
      <Keyboard/>
      <button class="primary" on.click={@is_open = false}>"Let’s haggle"</button>
    </dialog.Dialog>
  }
}

view Keyboard() {
  <p>"With a keyboard, type a letter and press Enter to offer it."</p>
  <shortcuts.Sheet commands={named_commands}/>
}

view Rules() {
  <ol>
    <li>
      <b>"Meet at a word. "</b>
      "You and the merchant take turns changing one letter of your own word. "
      "When you both name the same word, you pay the sum of its letters."
    </li>
    <li>
      <b>"Merchants are predictable. "</b>
      "They always shorten the ladder between you, by the dearest word that does. "
      "That can put the price up, so lead them where every step is cheap."
    </li>
    <li>
      <b>"Patience is measured in tea. "</b>
      "Stepping closer is free. A step sideways costs one glass, and a step back costs two. "
      "Once the tea is gone, you can only step closer."
    </li>
    <li>
      <b>"Walk away "</b>
      "for one glass, and the merchant has to move while you stand still."
    </li>
    <li>
      <b>"Take back one slip "</b>
      "at each stall, until you pay. Take back, or Ctrl+Z (⌘Z on a Mac), undoes your last offer or "
      "walk, with the merchant’s answer and any tea it cost. It isn’t a try, and the receipt won’t "
      "tell. Starting over doesn’t give you another."
    </li>
    <li>
      <b>"Aim for the best price, "</b>
      "the green line on the ladder. You can start over or ask for a tip, but the receipt will tell."
    </li>
    <li>
      <b>"Keep up a streak "</b>
      "of days in a row that are on time. Begin each market by the end of its own date, with a move "
      "or a tip, and pay for all five things by the end of the next. Miss one, and the streak starts "
      "again. You can still play it from the ledger, where it’s marked late."
    </li>
  </ol>
}
