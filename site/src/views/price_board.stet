// The posted prices, which are also the keys for changing a letter.
import ../haggle { Stride }
import ../prices { Prices }
import ../shopping
import ../words { Letter, alphabet, spell }

pub view PriceBoard(prices: Prices) {
  <div role="group" aria-label="Letter prices">
    <div class="legend">
      <h2>"Letter prices"</h2>
      for stride in Stride.all {
        <span class="stride-{stride.name}">
          "{arrow(stride)} {stride.name}: "
          if stride.cost == 0 { "free" } else { "{stride.cost} tea" }
        </span>
      }
    </div>
    <div class="keys">
      for letter in alphabet { <Key letter={letter} prices={prices}/> }
    </div>
  </div>
}

view Key(letter: Letter, prices: Prices) {
  choice = shopping.choices.first_where(
    it => it.draft.position == shopping.draft.position and it.draft.letter == letter
  )
  is_picked = shopping.draft.letter == letter

  <button
    id="key-{Char(letter)}"
    class="plain key stride-{choice?.stride.name else "none"}"
    class.lit={choice?.is_allowed else false}
    aria-pressed={is_picked}
    on.click={if is_picked { shopping.offer_draft() } else { shopping.pick_letter(letter) }}
  >
    <span class="letter">"{Char(letter)}"<sub>"{prices.of_letter(letter)}"</sub></span>
    if choice is some(made) {
      <span class="makes">
        <span role="img" aria-label={made.stride.name}>{arrow(made.stride)}</span>{spell(made.word)}
      </span>
    }
  </button>
}

// The merchant is at the top of the ladder, so closer is up.
table arrow(stride: Stride) -> Str {
  :closer   => "↑"
  :sideways => "→"
  :back     => "↓"
}
