import ./merchant { concession }

test "the search predicts the merchant's answer" (prices: Prices, ask: Word, word: Word) {
  answer = if ask == word { ask } else { concession(prices, Ladders.to(word), ask) }
  expect predict_answer(prices, Ladders.to(ask), word) == answer
}
