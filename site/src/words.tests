import codec
import sha256 { Sha256 }

expect spell(listed("GOLD")) == "GOLD"
expect read_word(each("", "GOL", "GOLDS", "gold", "GOLQ", "GÖL")) is none

expect is_step(listed("GOLD"), listed("BOLD"))
expect not is_step(listed("GOLD"), listed(each("GOLD", "BALD", "SAND")))

expect write(with_letter(listed("SAND"), 2, 'Q')) == "SAQD"

test "every entry of words.txt is a word, and they're in alphabetical order" {
  expect word_count == word_list.words().list().size
  for word, entry in word_list.words().list() { expect spell(word).bytes == entry }
  for word in 1..word_count { expect spell(word - 1) < spell(word) }
}

test "a word is found by its spelling" (word: Word) { expect read_word(spell(word)) == word }

// One more word can change a merchant's answers, and so a saved day, though no opening changes.
test "the list doesn't change" {
  var hash = Sha256()
  for word in 0..word_count { hash.add(spell(word)) }
  expect word_count == 2032 and codec.hex(hash.digest()[..8]) == "8b51e852d29d0c3f"
}
