import ./prices { Prices }

// These are easy to work out by hand: A to I cost 1 to 9, and so do J to R, and S to Z cost 1 to 8.
pub const counting_prices = Prices {
  posted: [1, 2, 3, 4, 5, 6, 7, 8, 9, 1, 2, 3, 4, 5, 6, 7, 8, 9, 1, 2, 3, 4, 5, 6, 7, 8],
}
