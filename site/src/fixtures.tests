import ./day { Day }
import ./haggle { Haggle, Move }
import ./prices { Prices }
import ./words { listed }

// These are easy to work out by hand: A to I cost 1 to 9, and so do J to R, and S to Z cost 1 to 8.
pub const counting_prices = Prices {
  posted: [1, 2, 3, 4, 5, 6, 7, 8, 9, 1, 2, 3, 4, 5, 6, 7, 8, 9, 1, 2, 3, 4, 5, 6, 7, 8],
}

pub fn opening(ask: Str, offer: Str, patience: Size) -> Haggle {
  Haggle.open(counting_prices, listed(ask), listed(offer), patience) else panic("there's no ladder")
}

pub fn offer(word: Str) -> Move { :offer(listed(word)) }

// Plays moves such as "BAND BARD walk".
pub fn play_all(edit day: Day, moves: Str) {
  for move in moves.words() {
    day.play(if move == "walk" { :walk_away } else { offer(move) })
  }
}

// The moves that reach the best price at each stall of market 8.
pub const best_moves: List<Text> = [
  "BAND BARD walk",
  "walk RUGS RUNS",
  "CATS MATS walk MARS",
  "SPED SEED SLED SLID SAID",
  "HALT walk walk HART DART",
]
