import ./haggle { Haggle, Move }
import ./prices { Prices }
import ./words { listed }

// These are easy to work out by hand: A to I cost 1 to 9, and so do J to R, and S to Z cost 1 to 8.
pub const counting_prices = Prices {
  posted: [1, 2, 3, 4, 5, 6, 7, 8, 9, 1, 2, 3, 4, 5, 6, 7, 8, 9, 1, 2, 3, 4, 5, 6, 7, 8],
}

pub fn opening(ask: Str, offer: Str, patience: Size) -> Haggle {
  Haggle.open(counting_prices, listed(ask), listed(offer), patience) else panic("there's no ladder")
}

pub fn offer(word: Str) -> Move { :offer(listed(word)) }
