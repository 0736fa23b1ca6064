import ./fixtures { counting_prices }
import ./words { listed }

expect counting_prices.of_word(listed("GOLD")) == 7 + 6 + 3 + 4
expect counting_prices.of_word(listed("MAMA")) == 4 + 1 + 4 + 1
expect counting_prices.of_word(listed("MAZE")) == 4 + 1 + 8 + 5

test "a shuffle uses each tag once" (seed: Int) {
  var rng = random.new(seed)
  expect Prices.shuffled(edit rng).posted.sorted() == tags
}
