import ./day { Day }
import ./drafts { choices_in }
import ./haggle { Haggle, Move }
import ./prices { Prices }
import ./saving { SavedVisit }
import ./words { listed }

// These are easy to work out by hand: A to I cost 1 to 9, and so do J to R, and S to Z cost 1 to 8.
pub const counting_prices = Prices {
  posted: [1, 2, 3, 4, 5, 6, 7, 8, 9, 1, 2, 3, 4, 5, 6, 7, 8, 9, 1, 2, 3, 4, 5, 6, 7, 8],
}

pub fn opening(ask: Str, offer: Str, patience: Size) -> Haggle {
  Haggle.open(counting_prices, listed(ask), listed(offer), patience) else panic("there's no ladder")
}

pub fn offer(word: Str) -> Move { :offer(listed(word)) }

// Plays moves such as "BAND BARD walk".
pub fn play_all(edit day: Day, moves: Str) {
  for move in moves.words() {
    day.play(if move == "walk" { :walk_away } else { offer(move) })
  }
}

// Something that a shopper might do. Each number picks one of the offers that can be drafted.
pub type Step =
  | try_offer(u8)
  | walk
  | start_over
  | take_back
  | take_tip
  | pay
  | settle(u8)
  | buy(u8)

pub type Steps = List<Step> where it.size <= 24

pub fn take_step(edit day: Day, step: Step) {
  match step {
    :try_offer(pick) => try_offer(edit day, pick)
    :walk => day.play(:walk_away) catch _ {}
    :start_over => day.start_over()
    :take_back => _ = day.take_back()
    :take_tip => day.take_tip()
    :pay => day.pay()
    :settle(pick) => settle(edit day, pick)
    :buy(pick) => {
      settle(edit day, pick)
      day.pay()
    }
  }
}

fn try_offer(edit day: Day, pick: Int) {
  choices = day.visit.map(visit => choices_in(visit.haggle)) else []
  if not choices.is_empty() {
    day.play(:offer(choices[pick % choices.size].word)) catch _ {}
  }
}

// Tries one offer after another until there's a deal.
fn settle(edit day: Day, first_pick: Int) {
  var pick = first_pick
  while day.visit?.haggle.is_agreed() == false {
    try_offer(edit day, pick)
    pick += 1
  }
}

// The moves that reach the best price at each stall of market 8.
pub const best_moves: List<Text> = [
  "BAND BARD walk",
  "walk RUGS RUNS",
  "CATS MATS walk MARS",
  "SPED SEED SLED SLID SAID",
  "HALT walk walk HART DART",
]

// The same for the markets from 27 February to 2 March 2027.
pub fn best_moves_at(market: Int) -> List<Text> {
  stalls = match market {
    58 => "SEND FEND FOND; BUNK BANK walk; BUCK RUCK RICK RINK; DEAN MEAN MOAN walk; LEAN LOAN LOIN JOIN"
    59 => "SANE SINE SIRE SORE; SODS SONS SINS; CLOY CLAY CLOY walk; MOBS BOBS BOWS SOWS; OAFS OAKS OARS WARS WARY"
    60 => "SEND FEND FOND; BEAN BEAK BECK BACK; BUNK BANK BACK RACK; WEAN WEAK PEAK PERK PORK; FLED FEED FEND FIND walk"
    61 => "BAND BEND walk; BUST BUNT HUNT; CLAD CLAM CLAP FLAP; SPED SEED FEED FEND FUND; TWIN THIN CHIN CHIC CHIT"
    else => panic("that market's moves aren't written down")
  }

  stalls.split(';').list().map(moves => "{moves.trim()}")
}

// What's saved after making each list of moves at a stall, and paying.
pub fn saved_purchases(haggles: [Text]) -> List<SavedVisit> {
  haggles.map(haggle => {
    moves = haggle.words().list().map(move => move.replace("walk", "-"))
    SavedVisit { moves, tries: 1, has_tip: false, is_paid: true }
  })
}
