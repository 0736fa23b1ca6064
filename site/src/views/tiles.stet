// A word as a row of letter tiles, each with its price in the corner.
import ../prices { Prices }
import ../words { Letter, Word, letters, spell }

pub view Tile(letter: Letter, prices: Prices) {
  // The key gives a changed letter a new tile, which flips into place.
  <span class="tile" key={letter}>"{Char(letter)}"<sub>"{prices.of_letter(letter)}"</sub></span>
}

pub view Coins(amount: Int) {
  <span class="coins">"{amount}"<span class="sr-only">" coins"</span></span>
}

pub view PricedWord(word: Word, prices: Prices) {
  price = prices.of_word(word)

  <span class="priced-word" role="img" aria-label="{spell(word)}, {price} coins">
    for position, letter in letters(word) key position { <Tile letter={letter} prices={prices}/> }
    <Coins amount={price}/>
  </span>
}
