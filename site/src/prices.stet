// The posted price of each letter, and so of each word.
import random { Rng }
import ./words { Letter, Word, letters }

pub type LetterPrice = Int where 1 <= it <= 9

// The letters' prices in coins, from A to Z.
pub data Prices { posted: [LetterPrice; 26] }

// Every market hangs the same tags on different letters, so that no day is all cheap or all dear.
const tags: [LetterPrice; 26] = [
  1, 1, 1, 2, 2, 2, 3, 3, 3, 4, 4, 4, 5, 5, 6, 6, 6, 7, 7, 7, 8, 8, 8, 9, 9, 9,
]

pub fn Prices.shuffled(edit rng: Rng) -> Prices {
  var posted = tags
  rng.shuffle(edit posted)
  Prices { posted }
}

pub fn Prices.of_letter(self, letter: Letter) -> LetterPrice { @posted[letter - 'A'] }

pub fn Prices.of_word(self, word: Word) -> Int {
  claim result == letters(word).sum(letter => @posted[letter - 'A'])

  // Nothing is ever free.
  claim result > 0

  [a, b, c, d] = letters(word)
  @of_letter(a) + @of_letter(b) + @of_letter(c) + @of_letter(d)
}
